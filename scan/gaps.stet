// A table of what usually lies between a period and the next word, such as `."` and a blank line.

import ./chars

// A gap is closing marks, spaces and opening marks. Its shape has where the first two end, and
// whether the spaces separate paragraphs.
pub type Shape = u8

pub const paragraph_bit: Shape = 0x80
pub inline fn closers_size(shape: Shape) -> Size { shape & 7 }
pub inline fn spaces_end(shape: Shape) -> Size { (shape >> 3) & 15 }

// The commonest come first. A gap that's left out is only slower to judge.
const closers = ["", "\"", "”", "'", "’", ")", "'\"", "’”", "»"]

const spaces = [
  " ", "\n\n", "\n", "  ", "\r\n", "\r\n\r\n", "\n\t", "\r\n\t", "\n  ", "\n   ", "\n    ",
  "\r\n    ", " \n", " \n\n",
]

const openers = ["", "\"", "“", "'", "‘", "(", "$", "«"]

pub const max_size = 8
const slot_bits = 9
const table = fill_table()

// No gap has this key, since its bytes are letters.
const unused: u64 = 0x6161_6161_6161_6161

data Table { keys: [u64; 1 << slot_bits], shapes: [Shape; 1 << slot_bits] }

fn fill_table() -> Table {
  var keys = [unused; 1 << slot_bits], shapes = [Shape(0); 1 << slot_bits]
  for closer in closers {
    for opener in openers {
      for space in spaces {
        whole = "{closer}{space}{opener}"
        if whole.size > max_size { continue }
        key = key_of(whole.bytes.load_le64_padded(), whole.size)
        if keys[slot_of(key)] != unused { continue }
        keys[slot_of(key)] = key
        shapes[slot_of(key)] = u8(closer.size | ((closer.size + space.size) << 3))
        if chars.breaks_paragraph(space) { shapes[slot_of(key)] |= paragraph_bit }
      }
    }
  }

  Table { keys, shapes }
}

// Looks up the gap that's the first `size` of these little-endian bytes.
pub inline fn find(bytes: u64, size: Size) -> Shape? {
  key = key_of(bytes, size)
  if table.keys[slot_of(key)] == key { table.shapes[slot_of(key)] } else { none }
}

// A search found this multiplier, which keeps the commonest gaps apart.
inline fn slot_of(key: u64) -> Int { Int((key *% 0x5a5a_8461_c050_b1d3) >> (64 - slot_bits)) }

// A key is a gap's bytes and then 0xff, which text never has. If the gap is too long, it's all
// 0xff.
pub inline fn key_of(bytes: u64, size: Size) -> u64 { bytes | paddings[size] }

const paddings: [u64; 10] = [
  ~u64(0),
  ~u64(0xff),
  ~u64(0xffff),
  ~u64(0xff_ffff),
  ~u64(0xffff_ffff),
  ~u64(0xff_ffff_ffff),
  ~u64(0xffff_ffff_ffff),
  ~u64(0xff_ffff_ffff_ffff),
  0,
  ~u64(0),
]
