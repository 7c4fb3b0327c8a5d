// Finds ASCII words in eight bytes at once. There are no branches or tables here, so a loop of
// these can be vectorized. A byte's flag is its top bit.

pub const ones: u64 = 0x0101_0101_0101_0101
pub const flags = ones * 0x80

// Flags the capitals, the lowercase letters and the digits.
pub inline fn in_words(bytes: u64) -> u64 {
  (within(bytes | (ones * 0x20), 'a', 'z') | within(bytes, '0', '9')) & ~bytes & flags
}

// Flags the ASCII characters that are above the space.
pub inline fn visible(bytes: u64) -> u64 { within(bytes, '!', 0x7f) & ~bytes & flags }

// Flags each byte whose low seven bits are in the range, and leaves noise in the other bits. No sum
// carries out of its byte.
inline fn within(bytes: u64, low: u8, high: u8) -> u64 {
  seven_bits = bytes & ~flags
  (seven_bits + ones * u64(0x80 - low)) & ~(seven_bits + ones * u64(0x7f - high))
}

// Returns a 1 in the lowest byte that's flagged, or 0 if none is. One less than that is a mask of
// the bytes below it.
pub inline fn first_flagged(flagged: u64) -> u64 { (flagged & (0 -% flagged)) >> 7 }

// Mixes a word's bytes into the top bits.
pub inline fn hash(key: u64) -> u64 { key *% 0x9e37_79b9_7f4a_7c15 }
