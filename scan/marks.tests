// The same marks, found a byte at a time.
fn plain_find(text: [u8]) -> Marks {
  var marks = Marks {}
  for at, byte in text {
    rest = text[at..]
    next = byte_or_space(text, at + 1)
    runs_on = is_in_word(next)
      or next is '.' | '!' | '?'
      or (next == ' ' and byte_or_space(text, at + 2) is 'a'..='z')

    if (byte is '.' | '!' | '?' and not runs_on) or rest.starts_with("…") { marks.stops.push(at) }
    if ["\"", "“", "”", "«", "»"].any(mark => rest.starts_with(mark)) { marks.quotes.push(at) }
    for mark in ["'", "‘", "’"] {
      is_apostrophe =
        is_in_word(byte_or_space(text, at - 1)) and is_in_word(byte_or_space(text, at + mark.size))

      if rest.starts_with(mark) and not is_apostrophe { marks.quotes.push(at) }
    }
  }

  marks
}

fn byte_or_space(text: [u8], at: Int) -> u8 { text.get(at) else ' ' }
fn is_in_word(byte: u8) -> Bool { byte.is_letter() or byte.is_digit() }

expect find("") == Marks {}
expect find("Up 3.5 at Acme Inc. today. Why?").stops == [25, 30]
expect find(`"Don't," he said. ‘It’s’`).quotes == [0, 7, 18, 27]

test "a mark is judged the same in every lane, and at both ends of the text" {
  sample = each("a. B", "a. b", "3.5", "?!", "a'b", "a' b", "a’b", "a’ b", "‘a", "“a”", "«a»", "a…")
  for before in 0..130 {
    for after in [0, 1, 70] {
      text = "x".repeat(before) + sample + "y".repeat(after)
      expect find(text) == plain_find(text)
    }
  }
}

test "every byte is classed as a plain scan classes it" {
  for value in 0..256 {
    byte = u8(value)
    text: List<u8> = [
      byte,
      '.',
      byte,
      '.',
      ' ',
      byte,
      '\'',
      'a',
      '\'',
      byte,
      0xc2,
      byte,
      0xe2,
      0x80,
      byte,
      0xe2,
      byte,
      0x9c,
      byte,
      0x80,
      0xa6,
      byte,
      0xab,
    ]

    expect find(text) == plain_find(text)
  }
}

const pieces: List<Text> = [
  ".", "!", "?", "…", " ", "a", "Z", "7", "\"", "'", "’", "“", "»", "é", "—",
]

test "the masks agree with a plain scan" (picks: List<u8>, repeats: u8) {
  text = picks.map(pick => pieces[pick % pieces.size]).join("").repeat(repeats % 8 + 1)
  expect find(text) == plain_find(text)
}
