// A shortcut for the commonest quotation, which has double marks with the usual spacing. It's
// proved to give both marks the roles that quote_marks.stet would.

import ./chars
import ./lexicon { Lexicon }
import ./quote_marks { Mark, mark_before }

const common_spaces = ascii_set(" \n\r\t")
const before_closing = ascii_set_where(c => c is 'a'..='z' | 'A'..='Z' | ',' | '.' | '?' | '!')

// If two marks that end at these offsets are both double, and the first surely opens and the second
// surely closes, returns where the first starts.
pub inline fn start_of(text: [u8], first_end: Size, second_end: Size) -> Size? {
  if not (4 <= first_end < second_end <= text.size) { return none }
  (first_size, before_first) = size_and_previous(text.load_le32(first_end - 4))
  (second_size, before_second) = size_and_previous(text.load_le32(second_end - 4))
  is_common = first_size > 0
    and second_size > 0
    and common_spaces.has(before_first)
    and ' ' < text[first_end] < 0x80
    and before_closing.has(before_second)
    and (second_end == text.size or common_spaces.has(text[second_end]))

  if is_common { first_end - first_size } else { none }
}

// If four little-endian bytes end in " “ or ”, returns that mark's size and the byte before it.
// Otherwise the size is 0.
inline fn size_and_previous(bytes: u32) -> (Size, u8) {
  is_curly = (bytes & 0xfeff_ff00) == 0x9c80_e200
  size = Int((bytes >> 24) == '"') + 3 * Int(is_curly)
  (size, u8.wrap(if is_curly { bytes } else { bytes >> 16 }))
}

pub proof fn has_right_roles(
  text: Str,
  lexicon: Lexicon,
  first_end: Size,
  second_end: Size,
  start: Size,
) {
  require text.size <= Size.max_items()
  require start_of(text, first_end, second_end) == start
  claim chars.holding(text, start - 1).is_space()
  claim mark_before(text, first_end, lexicon)
    == Mark { kind: :double, role: :opens, start, end: first_end }
  claim mark_before(text, second_end, lexicon) is some(mark)
    and mark.kind is :double
    and mark.role is :closes
    and mark.end == second_end

  size_and_previous_are_right(text, first_end)
  size_and_previous_are_right(text, second_end)
}

proof fn size_and_previous_are_right(text: Str, end: Size) {
  require 4 <= end <= text.size

  spec found = size_and_previous(text.bytes.load_le32(end - 4))
  spec mark = chars.holding(text, end - 1)

  require found.0 > 0

  claim mark is '"' | '“' | '”'
    and found.0 == mark.utf8_size()
    and chars.is_one(text, end - found.0, end)
  claim found.1 == text[end - found.0 - 1]

  prove (found.0 == 1 and text[end - 1] == '"')
    or (found.0 == 3
      and text[end - 3] == 0xe2
      and text[end - 2] == 0x80
      and text[end - 1] is 0x9c | 0x9d)
}
