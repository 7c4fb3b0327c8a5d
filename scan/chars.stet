// Reads the characters around a byte offset. What lies outside the text counts as a space.

part proofs/chars

import unicode

// The character that this byte is part of.
pub spec fn holding(text: Str, offset: Int) -> Char {
  opaque

  claim if not (0 <= offset < text.size) { result == ' ' }
  claim if 0 <= offset < text.size {
    if text[offset] < 0x80 { Int(result) == text[offset] } else { Int(result) >= 0x80 }
  }

  if not (0 <= offset < text.size) { return ' ' }
  if not text.is_boundary(offset) { return holding(text, offset - 1) }
  proof is_whole(text, offset)
  Char.of(u32(utf8_point(text, offset))) else ' '
}

pub spec fn are_spaces(text: Str, from: Int, to: Int) -> Bool {
  every index in from..to { holding(text, index).is_space() }
}

pub spec fn has_no_word(text: Str, from: Int, to: Int) -> Bool {
  every index in from..to { not is_in_word(holding(text, index)) }
}

pub inline fn at(text: Str, offset: Size) -> Char {
  proved require text.is_boundary(offset)
  claim result == holding(text, offset)
  claim never panics

  if offset >= text.size { return ' ' }
  if text[offset] < 0x80 { return Char(text[offset]) }
  var tail = text[offset..]
  tail.next_char() else never
}

pub inline fn before(text: Str, offset: Size) -> Char {
  proved require text.is_boundary(offset)
  claim result == holding(text, offset - 1)
  claim never panics

  if offset == 0 { return ' ' }
  if text[offset - 1] < 0x80 { return Char(text[offset - 1]) }
  var head = text[..offset]
  head.next_back() else never
}

// Returns the end of the run of matching characters that starts at `from`.
pub inline fn skip(text: Str, from: Size, matches: fn(Char) -> Bool) -> Size {
  proved require text.is_boundary(from)
  claim from <= result and text.is_boundary(result)
  claim every index in from..result { matches(holding(text, index)) }
  claim result == text.size or not matches(holding(text, result))
  claim never panics

  var offset = from
  while offset < text.size {
    decreases text.size - offset
    invariant text.is_boundary(offset)

    // With its own branch, a step over ASCII doesn't wait for the byte's size to be worked out.
    if text[offset] < 0x80 {
      if not matches(Char(text[offset])) { break }
      offset += 1
    } else {
      char = at(text, offset)
      if not matches(char) { break }
      offset += char.utf8_size()
    }
  }

  offset
}

// Returns the start of the run of matching characters that ends at `from`, or `floor` if that's
// later.
pub inline fn skip_back(text: Str, from: Size, floor: Size, matches: fn(Char) -> Bool) -> Size {
  proved require text.is_boundary(from)
  claim result <= from and text.is_boundary(result)
  claim if floor <= from and text.is_boundary(floor) { floor <= result }
  claim every index in result..from { matches(holding(text, index)) }
  claim result <= floor or not matches(holding(text, result - 1))

  var offset = from
  while offset > floor {
    decreases offset

    if text[offset - 1] < 0x80 {
      if not matches(Char(text[offset - 1])) { break }
      offset -= 1
    } else {
      char = before(text, offset)
      if not matches(char) { break }
      offset -= char.utf8_size()
    }
  }

  offset
}

// Whether a character of text[from..to] matches.
pub inline fn has_any(text: Str, from: Size, to: Size, matches: fn(Char) -> Bool) -> Bool {
  proved require text.is_boundary(to) and (from > to or text.is_boundary(from))
  claim result == any index in from..to { matches(holding(text, index)) }

  from < to and skip(text[..to], from, char => not matches(char)) < to
}

pub inline fn skip_spaces(text: Str, from: Size) -> Size {
  proved require text.is_boundary(from)

  skip(text, from, char => char.is_space())
}

pub inline fn skip_spaces_back(text: Str, from: Size) -> Size {
  proved require text.is_boundary(from)

  skip_back(text, from, 0, char => char.is_space())
}

pub inline fn word_end(text: Str, from: Size) -> Size {
  proved require text.is_boundary(from)

  skip(text, from, char => is_in_word(char))
}

// Returns where the last word before this offset ends, or 0 if there's none.
pub inline fn last_word_end(text: Str, from: Size) -> Size {
  proved require text.is_boundary(from)

  skip_back(text, from, 0, char => not is_in_word(char))
}

pub inline fn skip_closers(text: Str, from: Size) -> Size {
  proved require text.is_boundary(from)

  skip(text, from, char => is_closer(char))
}

// Passes over opening marks and the like, to a word or a space.
pub inline fn skip_marks(text: Str, from: Size) -> Size {
  proved require text.is_boundary(from)

  skip(text, from, char => not (is_in_word(char) or char.is_space()))
}

// Words are runs of letters and digits, in any script.
pub inline fn is_in_word(char: Char) -> Bool {
  if Int(char) < 0x80 { return char is 'a'..='z' | 'A'..='Z' | '0'..='9' }
  unicode.is_letter(char) or unicode.is_digit(char)
}

// Whether a byte is a capital, a lowercase letter or a digit, in a form that suits a vector's lane.
pub inline fn is_ascii_in_word(byte: u8) -> Bool {
  ((byte | 0x20) -% 'a' <= 25) | (byte -% '0' <= 9)
}

pub inline fn is_lowercase(char: Char) -> Bool {
  if Int(char) < 0x80 { char is 'a'..='z' } else { unicode.is_lower(char) }
}

pub inline fn is_capital(char: Char) -> Bool {
  if Int(char) < 0x80 { char is 'A'..='Z' } else { unicode.is_upper(char) }
}

pub inline fn is_dash(char: Char) -> Bool { char is '-' | '–' | '—' }
pub inline fn is_stop(char: Char) -> Bool { char is '.' | '!' | '?' | '…' }
pub inline fn is_closer(char: Char) -> Bool { char is '"' | '\'' | '”' | '’' | '»' | ')' | ']' }

// Whether a period follows a lone letter, as in "John F.", "U.S." and "p.m.", but not "AT&T.".
pub inline fn is_initial(text: Str, period: Size) -> Bool {
  proved require text.is_boundary(period)

  letter = before(text, period)
  has_case = is_lowercase(letter) or is_capital(letter)
  if not (has_case and is_in_word(letter)) { return false }
  previous = before(text, period - letter.utf8_size())
  if is_in_word(previous) or previous == '&' { return false }
  is_capital(letter) or previous == '.'
}

// What a desk's lines are. Wire copy is often wrapped, and then a bare line break means nothing.
pub type Lines = wrapped | paragraphs

// Whether a run of spaces separates paragraphs. A blank line or an indented one always does.
pub inline fn breaks_paragraph(spaces: Str, lines: Lines) -> Bool {
  if lines is :paragraphs { return spaces.bytes.has('\n') }
  spaces.size >= 2 and (spaces[0] == '\n' or spaces.bytes[..spaces.size - 1].has('\n'))
}

// Whether only spaces come between the start of a line and this offset.
pub fn starts_line(text: Str, offset: Size) -> Bool {
  proved require text.is_boundary(offset)

  start = skip_spaces_back(text, offset)
  start == 0 or text[start..offset].has('\n')
}

// Whether a paragraph that has words starts at this offset.
pub fn starts_worded_paragraph(text: Str, offset: Size, lines: Lines) -> Bool {
  proved require text.is_boundary(offset)
  claim if result { holding(text, offset - 1).is_space() }
  claim never panics
  claim terminates

  above = skip_spaces_back(text, offset)
  (above == 0 or breaks_paragraph(text[above..offset], lines))
    and has_any(text, offset, next_paragraph(text, offset, lines), char => is_in_word(char))
}

// Returns the start of the first paragraph after this offset, or else the end of the text.
pub fn next_paragraph(text: Str, from: Size, lines: Lines) -> Size {
  require text.is_boundary(from)
  claim text.is_boundary(result) and (from < result or result == text.size)
  claim never panics
  claim terminates

  var offset = from
  while text.bytes[offset..].find('\n') is some(distance) {
    line_feed = offset + distance
    offset = skip_spaces(text, line_feed)
    if breaks_paragraph(text[line_feed..offset], lines) { return offset }
  }

  text.size
}

// Returns the start of the last paragraph in text[from..to].
pub fn last_paragraph(text: Str, from: Size, to: Size, lines: Lines) -> Size {
  proved require text.is_boundary(from) and text.is_boundary(to)
  claim from <= result and text.is_boundary(result)
  claim terminates

  var start = from
  while start < to {
    decreases to - start

    next = next_paragraph(text[..to], start, lines)
    if next >= to { break }
    start = next
  }

  start
}
