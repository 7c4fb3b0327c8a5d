// Matches a title a character at a time, since its capitals and apostrophes needn't have the size
// of those that were listed.

part proofs/titles

import unicode
import ./chars
import ./words

// Where title[..size] starts, if it ends at this offset of the text.
pub spec fn start_of(title: Str, size: Int, text: Str, end: Int) -> Int? {
  if size <= 0 { return end }
  (listed, written) = (chars.holding(title, size - 1), chars.holding(text, end - 1))
  if end <= 0 or not are_alike(listed, written) { return none }
  start_of(title, size - listed.utf8_size(), text, end - written.utf8_size())
}

// Returns where the title starts, if it ends at the anchor.
pub fn match_before(text: Str, anchor: Size, title: Str) -> Size? {
  proved require text.is_boundary(anchor)
  claim result == start_of(title, title.size, text, anchor)
  claim if result is some(start) { text.is_boundary(start) }
  claim never panics
  claim terminates

  var size = title.size, start = anchor
  while size > 0 {
    decreases size
    invariant start_of(title, size, text, start) == start_of(title, title.size, text, anchor)

    (listed, written) = (chars.before(title, size), chars.before(text, start))
    if start == 0 or not are_alike(listed, written) { return none }
    size -= listed.utf8_size()
    start -= written.utf8_size()
  }

  start
}

// Words are looked up by their ASCII letters, so those only match each other. That leaves out the
// likes of the Kelvin sign.
inline fn are_alike(listed: Char, written: Char) -> Bool {
  if listed is '\'' | '’' { return written is '\'' | '’' }
  if Int(listed) < 0x80 or Int(written) < 0x80 {
    return listed.lower_ascii() == written.lower_ascii()
  }

  unicode.fold_char(listed) == unicode.fold_char(written)
}

// Whether a period or & alone joins a word to the one before it, as in WEATHER.GOV and M&Ms. An
// initial's period doesn't count.
pub inline fn is_joined(text: Str, start: Size) -> Bool {
  proved require text.is_boundary(start)

  text.get(start - 1) is some('.' | '&')
    and chars.is_in_word(chars.before(text, start - 1))
    and not (text[start - 1] == '.' and chars.is_initial(text, start - 1))
}

// If the title that ends at this offset is joined to a word, this is where that word ends.
pub spec fn joint_before(title: Str, text: Str, end: Int) -> Int? {
  require text.size <= Size.max_items()

  start = try start_of(title, title.size, text, end)
  if text.is_boundary(start) and is_joined(text, start) { start - 1 } else { none }
}

// The title in capitals, if that may have other letters, as ß has SS.
pub fn respelled(title: Str) -> Text? {
  if title.is_ascii() { return none }
  capitals = unicode.upper(title)

  // The capital of ǰ has a separate accent, which no word ends in.
  if chars.is_in_word(chars.before(capitals, capitals.size)) { capitals } else { none }
}
