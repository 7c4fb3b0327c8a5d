// A table of what usually lies between a period and the next word, such as `."` and a blank line.

import ./chars

// Sizes in bytes of the closing marks, and of those with the spaces after them. Opening marks may
// follow the spaces.
pub data Gap { key: u64, closers_size: u8, size: u8, breaks_paragraph: Bool }

// The commonest come first. A gap that's left out is only slower to judge.
const closers = ["", "\"", "”", "'", "’", ")", "'\"", "’”", "»"]

const spaces = [
  " ", "\n\n", "\n", "  ", "\r\n", "\r\n\r\n", "\n\t", "\r\n\t", "\n  ", "\n   ", "\n    ",
  "\r\n    ", " \n", " \n\n",
]

const openers = ["", "\"", "“", "'", "‘", "(", "$", "«"]

pub const max_size = 8
const slot_bits = 9
const slots = fill_slots()

// No gap has this key, since its bytes are letters.
const unused = Gap { key: 0x6161_6161_6161_6161, closers_size: 0, size: 0, breaks_paragraph: false }

fn fill_slots() -> [Gap; 1 << slot_bits] {
  var table = [unused; 1 << slot_bits]
  for closer in closers {
    for opener in openers {
      for space in spaces {
        whole = "{closer}{space}{opener}"
        if whole.size > max_size { continue }
        key = key_of(whole.bytes.load_le64_padded(), whole.size)
        if table[slot_of(key)] != unused { continue }
        table[slot_of(key)] = Gap {
          key,
          closers_size: u8(closer.size),
          size: u8(closer.size + space.size),
          breaks_paragraph: chars.breaks_paragraph(space),
        }
      }
    }
  }

  table
}

// Returns the only gap in the table that could have this key.
pub inline fn slot(key: u64) -> read Gap { slots[slot_of(key)] }

// A search found this multiplier, which keeps the commonest gaps apart.
inline fn slot_of(key: u64) -> Int { Int((key *% 0x5a5a_8461_c050_b1d3) >> (64 - slot_bits)) }

// A key is a gap's bytes and then 0xff, which text never has. If the gap is too long, it's all
// 0xff.
pub inline fn key_of(bytes: u64, size: Size) -> u64 { bytes | paddings[size] }

const paddings: [u64; 10] = [
  ~u64(0),
  ~u64(0xff),
  ~u64(0xffff),
  ~u64(0xff_ffff),
  ~u64(0xffff_ffff),
  ~u64(0xff_ffff_ffff),
  ~u64(0xffff_ffff_ffff),
  ~u64(0xff_ffff_ffff_ffff),
  0,
  ~u64(0),
]
