// Finds ASCII words in eight bytes at once. There are no branches or tables here, so a loop of
// these can be vectorized. A byte's flag is its top bit.

import ./chars

pub const ones: u64 = 0x0101_0101_0101_0101
pub const flags = ones * 0x80

// Flags the capitals, the lowercase letters and the digits.
pub inline fn in_words(bytes: u64) -> u64 {
  claim every k in 0..8 {
    byte_of(result, k) == if chars.is_ascii_in_word(byte_of(bytes, k)) { 0x80 } else { 0 }
  } by bits

  (within(bytes | (ones * 0x20), 'a', 'z') | within(bytes, '0', '9')) & ~bytes & flags
}

// Flags the ASCII characters that are above the space.
pub inline fn visible(bytes: u64) -> u64 { within(bytes, '!', 0x7f) & ~bytes & flags }

// Flags each byte whose low seven bits are in the range, and leaves noise in the other bits. No sum
// carries out of its byte.
inline fn within(bytes: u64, low: u8, high: u8) -> u64 {
  seven_bits = bytes & ~flags
  (seven_bits + ones * u64(0x80 - low)) & ~(seven_bits + ones * u64(0x7f - high))
}

// Returns a 1 in the lowest byte that's flagged, or 0 if none is. One less than that is a mask of
// the bytes below it.
pub inline fn first_flagged(flagged: u64) -> u64 { (flagged & (0 -% flagged)) >> 7 }

// Mixes a word's bytes into the top bits.
pub inline fn hash(key: u64) -> u64 { key *% 0x9e37_79b9_7f4a_7c15 }

// How many ASCII letters and digits come right before this offset.
pub spec fn last_size(text: [u8], end: Int) -> Int {
  opaque

  require 0 <= end <= text.size
  claim 0 <= result <= end
  claim every index in end - result..end { chars.is_ascii_in_word(text[index]) }
  claim result == end or not chars.is_ascii_in_word(text[end - result - 1])

  if end > 0 and chars.is_ascii_in_word(text[end - 1]) { last_size(text, end - 1) + 1 } else { 0 }
}

// Whether those are the letters and digits that the entry ends with, in any case.
pub spec fn ends_like(text: [u8], end: Int, entry: [u8]) -> Bool {
  require 0 <= end <= text.size

  size = last_size(entry, entry.size)
  last_size(text, end) == size and every index in end - size..end {
    text[index].lower_ascii() == entry[index - end + entry.size].lower_ascii()
  }
}

pub proof fn same_bytes(a: u64, b: u64) {
  require every k in 0..8 { byte_of(a, k) == byte_of(b, k) }
  claim a == b by bits
}
