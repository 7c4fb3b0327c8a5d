// A table of what usually lies between a period and the next word, such as `."` and a blank line.

part proofs/gaps

import ./chars { Lines }

// A gap is closing marks, spaces and opening marks. These say where the first two end.
pub data Shape { closers_end: u8 = 0, spaces_end: u8 = 0 }

// A gap's clues. A wide one has more than two bytes.
pub const wide: u8 = 0x40
pub const breaks_paragraph: u8 = 0x80

// The commonest come first. A gap that's left out is only slower to judge.
const closers = ["", "\"", "”", "'", "’", ")", "'\"", "’”", "»"]

const spaces = [
  " ", "\n\n", "\n", "  ", "\r\n", "\r\n\r\n", "\n\t", "\r\n\t", "\n  ", "\n   ", "\n    ",
  "\r\n    ", " \n", " \n\n",
]

const openers = ["", "\"", "“", "'", "‘", "(", "$", "«"]

const slot_bits = 9
const slot_count = 1 << slot_bits
pub type Slot = u16 where it < slot_count

// A key can only be in the slot that `slot_of` gives.
pub type Table {
  pub readonly keys: [u64; slot_count],
  pub readonly shapes: [Shape; slot_count],
  pub readonly clues: [Clues; slot_count],
}
  claim every slot in 0..slot_count { is_right(@keys[slot], @shapes[slot], @clues[slot]) }

// It has an item for each case of Lines.
pub type Clues = [u8; 2]

pub const known = fill_table()

// No gap has this key, since its bytes are letters.
const unused: u64 = 0x6161_6161_6161_6161

fn fill_table() -> Table {
  var table = Table {
    keys: [unused; slot_count],
    shapes: [Shape {}; slot_count],
    clues: [[0; 2]; slot_count],
  }

  for closer in closers {
    for opener in openers {
      for space in spaces { table.add(closer, space, opener) }
    }
  }

  table
}

fn Table.add(edit self, closer: Str, space: Str, opener: Str) {
  whole = closer + space + opener
  is_break = chars.breaks_paragraph(space, :wrapped)

  // A key of eight bytes doesn't show that a word comes next. That can't matter once a paragraph
  // has started.
  if whole.size > (if is_break and not opener.is_empty() { 8 } else { 7 }) { return }
  key = key_of(whole)
  slot = slot_of(key)
  if @keys[slot] != unused { return }

  shape = Shape { closers_end: u8(closer.size), spaces_end: u8(closer.size + space.size) }
  var clues: Clues = [if whole.size > 2 { wide } else { 0 }; 2]
  for lines in Lines.all {
    if chars.breaks_paragraph(space, lines) { clues[Int(lines)] = breaks_paragraph }
  }

  if not is_right(key, shape, clues) { return }
  (@keys[slot], @shapes[slot], @clues[slot]) = (key, shape, clues)
}

// Whether a slot says what the full rules would find. Only the build runs this.
fn is_right(key: u64, shape: Shape, clues: Clues) -> Bool {
  bytes = key.le_bytes()
  key == unused
    or (bytes[..bytes.find_or_end(0xff)].utf8() is some(gap)
      and describes(gap, shape, clues, :wrapped)
      and describes(gap, shape, clues, :paragraphs))
}

fn describes(gap: Str, shape: Shape, clues: Clues, lines: Lines) -> Bool {
  Shape { closers_end, spaces_end } = shape
  closers_end < spaces_end < 8
    and closers_end == chars.skip_closers(gap, 0)
    and spaces_end == chars.skip_spaces(gap, closers_end)
    and gap.size == chars.skip_marks(gap, spaces_end)
    and if chars.breaks_paragraph(gap[closers_end..spaces_end], lines) {
      clues[Int(lines)] == breaks_paragraph
    } else {
      gap.size < 8 and clues[Int(lines)] == if gap.size > 2 { wide } else { 0 }
    }
}

// A key is a gap's bytes, padded to eight with 0xff, which text never has.
fn key_of(gap: [u8]) -> u64 {
  require gap.size <= 8

  var bytes = [u8(0xff); 8]
  bytes[..gap.size].copy_from(gap)
  bytes.load_le64(0)
}

// A search found this multiplier, which keeps the commonest gaps apart.
pub inline fn slot_of(key: u64) -> Slot { u16((key *% 0x5a5a_8461_c050_b1d3) >> (64 - slot_bits)) }
