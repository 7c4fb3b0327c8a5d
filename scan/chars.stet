// Reads the characters around a byte offset. What lies outside the text counts as a space.

import unicode

pub inline fn at(text: Str, offset: Size) -> Char {
  if offset >= text.size { return ' ' }
  if text[offset] < 0x80 { return Char(text[offset]) }
  (char, _) = text.bytes.decode_char(offset) else panic("offsets are between characters")
  char
}

pub inline fn before(text: Str, offset: Size) -> Char {
  if offset == 0 { return ' ' }
  if text[offset - 1] < 0x80 { return Char(text[offset - 1]) }
  var head = text[..offset]
  head.next_back() else panic("the text before a later offset isn't empty")
}

// Returns the end of the run of matching characters that starts at `from`.
pub inline fn skip(text: Str, from: Size, matches: fn(Char) -> Bool) -> Size {
  var offset = from
  while offset < text.size {
    decreases text.size - offset

    // With its own branch, a step over ASCII doesn't wait for the byte's size to be worked out.
    if text[offset] < 0x80 {
      if not matches(Char(text[offset])) { break }
      offset += 1
    } else {
      char = at(text, offset)
      if not matches(char) { break }
      offset += char.utf8_size()
    }
  }

  offset
}

// Returns the start of the run of matching characters that ends at `from`, or `floor` if that's
// later.
pub inline fn skip_back(text: Str, from: Size, floor: Size, matches: fn(Char) -> Bool) -> Size {
  var offset = from
  while offset > floor {
    decreases offset

    if text[offset - 1] < 0x80 {
      if not matches(Char(text[offset - 1])) { break }
      offset -= 1
    } else {
      char = before(text, offset)
      if not matches(char) { break }
      offset -= char.utf8_size()
    }
  }

  offset
}

pub inline fn skip_spaces(text: Str, from: Size) -> Size {
  skip(text, from, char => char.is_space())
}

pub inline fn skip_spaces_back(text: Str, from: Size) -> Size {
  skip_back(text, from, 0, char => char.is_space())
}

pub inline fn word_end(text: Str, from: Size) -> Size { skip(text, from, char => is_in_word(char)) }

// Words are runs of letters and digits, in any script.
pub inline fn is_in_word(char: Char) -> Bool {
  if Int(char) < 0x80 { return char is 'a'..='z' | 'A'..='Z' | '0'..='9' }
  unicode.is_letter(char) or unicode.is_digit(char)
}

// Whether a byte is a capital, a lowercase letter or a digit, in a form that suits a vector's lane.
pub inline fn is_ascii_in_word(byte: u8) -> Bool {
  ((byte | 0x20) -% 'a' <= 25) | (byte -% '0' <= 9)
}

pub inline fn is_lowercase(char: Char) -> Bool {
  if Int(char) < 0x80 { char is 'a'..='z' } else { unicode.is_lower(char) }
}

pub inline fn is_capital(char: Char) -> Bool {
  if Int(char) < 0x80 { char is 'A'..='Z' } else { unicode.is_upper(char) }
}

pub inline fn is_stop(char: Char) -> Bool { char is '.' | '!' | '?' | '…' }
pub inline fn is_closer(char: Char) -> Bool { char is '"' | '\'' | '”' | '’' | '»' | ')' | ']' }

// Whether a run of spaces separates paragraphs, by a blank line or an indented one. A bare line
// break doesn't, since wire copy is often wrapped.
pub inline fn breaks_paragraph(spaces: Str) -> Bool {
  spaces.size >= 2 and (spaces[0] == '\n' or spaces.bytes[..spaces.size - 1].has('\n'))
}

// Whether only spaces come between the start of a line and this offset.
pub fn starts_line(text: Str, offset: Size) -> Bool {
  start = skip_spaces_back(text, offset)
  start == 0 or text[start..offset].has('\n')
}

// Returns the start of the first paragraph after this offset, or else the end of the text.
pub fn next_paragraph(text: Str, from: Size) -> Size {
  var offset = from
  while text.bytes[offset..].find('\n') is some(distance) {
    line_feed = offset + distance
    offset = skip_spaces(text, line_feed)
    if breaks_paragraph(text[line_feed..offset]) { return offset }
  }

  text.size
}
