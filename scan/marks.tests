// Where each mark ends.
data Marks { stops: List<Size> = [], quotes: List<Size> = [] }

fn find(text: [u8]) -> Marks {
  var marks = Marks {}, batch = Batch.new(text)
  loop {
    for end in batch.stops.all() { marks.stops.push(batch.base + end) }
    for end in batch.quotes.all() { marks.quotes.push(batch.base + end) }
    if batch.is_last { return marks }
    batch.advance(text)
  }
}

// The same marks, found a byte at a time.
fn plain_find(text: [u8]) -> Marks {
  var marks = Marks {}
  for at, byte in text {
    // Only the bytes of its own block are seen.
    start = max(min(at - at % block_size, text.size - block_size), 0)
    block = text[start..min(start + block_size, text.size)]
    lane = at - start
    next = byte_or_space(block, lane + 1)
    if byte is '.' | '!' | '?' | 0xa6 and next is not '*'..='\\' | '^'..=0x7f {
      marks.stops.push(at + 1)
    }

    if byte >= 0x80 and lane > 0 and block[lane - 1] is not 0x80 | 0xc2 { continue }
    is_after_word = is_in_word(byte_or_space(block, lane - 1))
      or (byte >= 0x80 and is_in_word(byte_or_space(block, lane - 3)))
    match byte {
      '\'' | 0x98 | 0x99 if not (is_in_word(next) and is_after_word) => marks.quotes.push(at + 1)
      '"' | '`' | 0x9c | 0x9d | 0xab | 0xbb => marks.quotes.push(at + 1)
      else => {}
    }
  }

  marks
}

fn byte_or_space(text: [u8], at: Int) -> u8 { text.get(at) else ' ' }
fn is_in_word(byte: u8) -> Bool { byte.is_letter() or byte.is_digit() }

expect find("") == Marks {}
expect find("Up 3.5 at Acme Inc. today. Why?").stops == [19, 26, 31]
expect find(`"Don't," he said. ‘It’s’`).quotes == [1, 8, 21, 30]
expect find("«a» “b”…") == Marks { stops: [16], quotes: [2, 5, 9, 13] }

test "a mark is found in every lane, and at both ends of the text" {
  sample = each("a. B", "a. b", "3.5", "?!", "a'b", "a' b", "a’b", "a’ b", "‘a", "“a”", "«a»", "a…")
  for before in 0..130 {
    for after in [0, 1, 70] {
      text = "x".repeat(before) + sample + "y".repeat(after)
      expect find(text) == plain_find(text)
    }
  }
}

test "every byte is classed as a plain scan classes it" {
  for value in 0..256 {
    byte = u8(value)
    text: List<u8> = [
      byte,
      '.',
      byte,
      '.',
      ' ',
      byte,
      '\'',
      'a',
      '\'',
      byte,
      0xc2,
      byte,
      0xe2,
      0x80,
      byte,
      0xe2,
      byte,
      0x9c,
      byte,
      0x80,
      0xa6,
      byte,
      0xab,
    ]

    expect find(text) == plain_find(text)
  }
}

const pieces: List<Text> = [
  ".", "!", "?", "…", " ", "a", "Z", "7", "\"", "'", "’", "“", "»", "é", "—", "`",
]

test "the masks agree with a plain scan" (picks: List<u8>, repeats: u8) {
  text = picks.map(pick => pieces[pick % pieces.size]).join("").repeat(repeats % 8 + 1)
  expect find(text) == plain_find(text)
}

test "no mark is lost where a batch fills up" {
  part = each(".", "\"", ".”")
  for size in 180..400 {
    text = part.repeat(size)
    expect find(text) == plain_find(text)
  }
}

test "no mark is lost where a long stretch ends" {
  for extra in -70..70 by 3 {
    text = "x".repeat(max_span + extra - 90) + "a.’ ".repeat(15)
    expect find(text) == plain_find(text)
  }
}
