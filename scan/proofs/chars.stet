// Lemmas about UTF-8.

part of chars

// Whether a whole character is at text[start..end].
pub spec fn is_one(text: Str, start: Int, end: Int) -> Bool {
  0 <= start < end <= text.size
    and text.is_boundary(start)
    and text.is_boundary(end)
    and utf8_whole(text, start)
    and end == start + utf8_width(text[start])
    and Int(holding(text, start)) == utf8_point(text, start)
    and every index in start + 1..end {
      not text.is_boundary(index) and holding(text, index) == holding(text, start)
    }
}

pub proof fn is_whole(text: [u8], start: Int) {
  require is_utf8(text), text.is_boundary(start), start < text.size
  claim utf8_whole(text, start) and text.is_boundary(start + utf8_width(text[start]))
}

pub proof fn starts_at(text: Str, start: Int) {
  require text.is_boundary(start), start < text.size
  claim is_one(text, start, start + holding(text, start).utf8_size())

  is_whole(text, start)
}

pub proof fn ends_at(text: Str, end: Int) {
  require text.is_boundary(end), end > 0
  claim is_one(text, end - holding(text, end - 1).utf8_size(), end)

  starts_at(text, start_of(text, end - 1))
}

spec fn start_of(text: Str, offset: Int) -> Int {
  require 0 <= offset < text.size
  claim result <= offset and text.is_boundary(result)
  claim every index in result + 1..=offset { not text.is_boundary(index) }

  if text.is_boundary(offset) { offset } else { start_of(text, offset - 1) }
}

// How far it is from this offset to one that's between characters.
pub spec fn rest_size(text: [u8], offset: Int) -> Int {
  require 0 <= offset <= text.size
  decreases text.size - offset
  claim result >= 0 and (result == 0) == text.is_boundary(offset)

  if text.is_boundary(offset) { 0 } else { 1 + rest_size(text, offset + 1) }
}

pub proof fn stay_in_step(a: [u8], at_a: Int, b: [u8], at_b: Int) {
  require is_utf8(a), is_utf8(b), 0 <= at_a < a.size, 0 <= at_b < b.size
  require rest_size(a, at_a) == rest_size(b, at_b), a[at_a].lower_ascii() == b[at_b].lower_ascii()
  claim rest_size(a, at_a + 1) == rest_size(b, at_b + 1)

  if a.is_boundary(at_a) { is_whole(b, at_b) }
}

// The prover can't search Unicode's tables, so the build does.
const marks_are_no_words: Bool = not (is_in_word('…')
  or is_in_word('“')
  or is_in_word('”')
  or is_in_word('‘')
  or is_in_word('’')
  or is_in_word('«')
  or is_in_word('»'))

pub proof fn no_mark_is_in_a_word() {
  claim every char: Char {
    if char is '…' | '“' | '”' | '‘' | '’' | '«' | '»' { not is_in_word(char) }
  }

  prove marks_are_no_words
}

// A piece of a text has that text's characters.
pub proof fn same_chars(text: Str, start: Int, piece: Str) {
  require 0 <= start <= text.size - piece.size,
    every index in 0..piece.size { piece[index] == text[start + index] }
  claim every index in start..start + piece.size {
    holding(text, index) == holding(piece, index - start)
  }
}

const spaces_are_no_words: Bool = every point in 0..0x3001 {
  not (Char.of(u32(point)) is some(char) and char.is_space() and is_in_word(char))
}

pub proof fn no_space_is_in_a_word(char: Char) {
  claim not (char.is_space() and is_in_word(char))

  prove spaces_are_no_words
}
