// Judges one quotation mark by its shape and its neighbors.

import ./chars
import ./lexicon { Lexicon }

// Straight and curly marks are one kind, since pasted copy mixes them.
pub type Kind = double | single | angled

pub type Role =
  | opens
  | closes
  // It faces neither way, so it closes a quotation if there's one to close.
  | toggles
  // It's more likely an elision, as in '08 or 'em.
  | may_open
  // It may be a possessive or a unit, as in players' and 12".
  | may_close
  | apostrophe

pub inline fn kind_of(mark: Char) -> Kind {
  match mark {
    '"' | '“' | '”' => :double
    '«' | '»' => :angled
    else => :single
  }
}

pub inline fn role_of(text: Str, at: Size, lexicon: Lexicon) -> Role {
  mark = chars.at(text, at)
  previous = chars.before(text, at)
  next = chars.at(text, at + mark.utf8_size())
  match kind_of(mark) {
    :double => double_role(previous, mark, next)
    :angled => if mark == '«' { :opens } else { :closes }
    :single if chars.is_in_word(next) => role_before_word(text, at, lexicon)
    :single if text[..at].ends_with("S.") and mark != '‘' => :may_close  // As in "the U.S.' role".
    :single => single_role(previous, mark, next)
  }
}

// Spacing counts for more than shape, since word processors often curl a mark the wrong way.
inline fn double_role(previous: Char, mark: Char, next: Char) -> Role {
  if previous is '0'..='9' and mark != '“' { return :may_close }
  if is_before_opening(previous) != next.is_space() {
    return if next.is_space() { :closes } else { :opens }
  }

  match mark {
    '“' => :opens
    '”' => :closes
    else => if next is '.' | ',' | ';' | ':' | '!' | '?' | ')' | ']' { :closes } else { :toggles }
  }
}

// The role of a single mark that has no letter or digit after it.
fn single_role(previous: Char, mark: Char, next: Char) -> Role {
  if is_before_opening(previous) {
    if mark == '’' { return :may_close }
    return if mark == '\'' and next.is_space() { :toggles } else { :opens }
  }

  if mark == '‘' and not next.is_space() { return :opens }
  if previous is 's' | 'S' | '0'..='9' { return :may_close }
  if chars.is_in_word(previous) and next.is_space() { :may_close } else { :closes }
}

// The role of a single mark that has a letter or a digit after it.
fn role_before_word(text: Str, at: Size, lexicon: Lexicon) -> Role {
  mark = chars.at(text, at)
  previous = chars.before(text, at)
  if mark == '’' or chars.is_in_word(previous) { return :apostrophe }

  // As in Jr.'s.
  if mark == '\'' and previous is '.' | '!' | '?' | ')' | ']' { return :apostrophe }
  if mark == '\'' and previous == ',' { return :toggles }

  word = at + mark.utf8_size()
  end = chars.word_end(text, word)

  // As in '90s.
  if text[word].is_digit() and text[word..end].ends_with("0s") { return :apostrophe }
  is_elided = text[word].is_digit() or lexicon.has(:elision, text, end)
  if is_elided { :may_open } else { :opens }
}

inline fn is_before_opening(char: Char) -> Bool { char.is_space() or char is '(' | '[' }

const plain_spaces = ascii_set(" \n\r\t")
const before_closing = ascii_set_where(c => c is 'a'..='z' | 'A'..='Z' | ',' | '.' | '?' | '!')

// If two marks that end at these offsets are both double, and the first surely opens and the second
// surely closes, returns where the first starts.
pub inline fn plain_pair_start(text: [u8], first_end: Size, second_end: Size) -> Size? {
  if not (4 <= first_end < second_end <= text.size) { return none }
  (first_size, before_first) = double_mark(text.load_le32(first_end - 4))
  (second_size, before_second) = double_mark(text.load_le32(second_end - 4))
  is_plain = first_size > 0
    and second_size > 0
    and plain_spaces.has(before_first)
    and ' ' < text[first_end] < 0x80
    and before_closing.has(before_second)
    and (second_end == text.size or plain_spaces.has(text[second_end]))

  if is_plain { first_end - first_size } else { none }
}

// Returns the size of the " “ or ” that ends four little-endian bytes, or 0, and the byte before
// it.
inline fn double_mark(bytes: u32) -> (Size, u8) {
  is_curly = (bytes & 0xfeff_ff00) == 0x9c80_e200
  size = Int((bytes >> 24) == '"') + 3 * Int(is_curly)
  (size, u8.wrap(if is_curly { bytes } else { bytes >> 16 }))
}
