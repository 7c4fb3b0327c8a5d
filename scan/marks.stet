// The first pass over a story. It finds the few places that need judging, 64 bytes at a time, so
// that the later passes never look at most of the text.

import masks
import ./chars

const block_size = 64

// How far ahead the text is fetched from memory.
const lookahead = 2048

// The most marks of one sort that a batch holds, and the most text that it covers.
pub const capacity = 192
const max_span = 1 << 15

// A batch with more marks than this may have no room for another block's.
const nearly_full = capacity - block_size

// Where some marks end, in rising order and counted from their batch's `base`.
pub type Places { ends: [u16; capacity] = [0; capacity], count: Count = 0 }
type Count = Int where 0 <= it <= capacity

pub inline fn Places.all(self) -> [u16] { @ends[..@count] }

// The marks in one stretch of a story, which is the whole of most. It has every mark that matters,
// but also the odd byte that only looks like the end of one, so check a place before you trust it.
pub type Batch {
  pub readonly base: Size = 0,
  // Each . ! ? or … that might end a sentence.
  pub readonly stops: Places = Places {},
  // Each quotation mark, apart from plain apostrophes.
  pub readonly quotes: Places = Places {},
  pub readonly is_last: Bool = false,
  marked_to: Size = 0,
}

// Marks the first stretch of a text.
pub inline fn Batch.new(text: [u8]) -> Batch {
  var batch = Batch {}
  if text.size < block_size {
    var padded = [u8(' '); block_size]
    padded[..text.size].copy_from(text)
    batch.advance(padded)
  } else {
    batch.advance(text)
  }

  batch
}

// Marks the next stretch. A small edit can cost this its version for AVX-512, and a story 4% of its
// speed, so see that `stet build -v` still lists one.
pub simd fn Batch.advance(edit self, text: [u8]) {
  require text.size >= block_size

  // The last block ends where the text does, and so may overlap the one before it.
  last_block = text.size - block_size
  @base = min(@marked_to, last_block)
  stretch = text[@base..min(@base + max_span, text.size)]
  for ahead in 0..min(lookahead, stretch.size) by block_size { stretch.prefetch(ahead) }

  // Most blocks have no quotation mark, so those that may have one are only listed at first.
  var quoting = [u16(0); capacity], quoting_count: Count = 0, most_quotes: Size = 0
  var from: Size = @marked_to - @base, stops: Size = 0
  while from + block_size < stretch.size and stops <= nearly_full and most_quotes <= nearly_full {
    stretch.prefetch(from + lookahead)
    block = stretch[from..from + block_size]
    stops += write_ends(edit @stops.ends[stops..stops + block_size], stops_in(block), from, 2)
    possible = possible_quotes_in(block)
    quoting[quoting_count] = u16(from)
    quoting_count += Int(possible != 0)
    most_quotes += possible.count_ones()
    from += block_size
  }

  var quotes: Size = 0
  for start in quoting[..quoting_count] {
    found = quotes_in(stretch[start..Int(start) + block_size])
    quotes += write_ends(edit @quotes.ends[quotes..quotes + block_size], found, start, 2)
  }

  @marked_to = @base + from
  @is_last = @marked_to >= last_block and max(stops, quotes) <= nearly_full
  if @is_last {
    block = text[last_block..]
    overlap = @marked_to - last_block
    (last_stops, last_quotes) = (stops_in(block) >> overlap, quotes_in(block) >> overlap)
    stops += write_ends(edit @stops.ends[stops..stops + block_size], last_stops, from, 3)
    quotes += write_ends(edit @quotes.ends[quotes..quotes + block_size], last_quotes, from, 3)
  }

  (@stops.count, @quotes.count) = (stops, quotes)
}

// Writes where each of a block's marks ends, and returns how many it has. The `usual` number is
// written even if it has fewer, since a branch on that would often be guessed wrongly.
inline fn write_ends(edit ends: [u16], mask: u64, from: Size, usual: Size) -> Size {
  var left = mask
  for index in 0..usual {
    ends[index] = u16(from + 1 + masks.first_set_bit(left))
    left = masks.clear_first_set_bit(left)
  }

  var index = usual
  while left != 0 {
    ends[index] = u16(from + 1 + masks.first_set_bit(left))
    left = masks.clear_first_set_bit(left)
    index += 1
  }

  mask.count_ones()
}

// A mask has a bit at each mark's last byte. In UTF-8, ‘ ’ “ ” and … are E2 80 and then 98, 99, 9C,
// 9D and A6. « is C2 AB, and » is C2 BB. A mark is kept if it would take a byte outside the block
// to rule it out.
const stop_bytes = byte_set(['.', '!', '?', 0xa6])
const quote_bytes = byte_set(['"', '\'', 0x98, 0x99, 0x9c, 0x9d, 0xab])
const single_quote_bytes = byte_set(['\'', 0x98, 0x99])
const leading_bytes = byte_set([0x80, 0xc2])

// An ending has a space or a closing mark next, and in ASCII only ] is above ). So this drops a
// stop before a capital, a lowercase letter, a digit or a comma, as in "U.S", "3.5" and "Ore.,".
inline fn stops_in(block: [u8]) -> u64 {
  require block.size == block_size

  runs_on = masks.bitmask_x64(k => (i8.wrap(block[k]) > 0x29) & (block[k] != ']'))
  any_of(block, stop_bytes) & ~(runs_on >> 1)
}

inline fn possible_quotes_in(block: [u8]) -> u64 {
  require block.size == block_size

  any_of(block, quote_bytes) | masks.bitmask_x64(k => block[k] == 0xbb)
}

// This drops the apostrophe of "don't", and most other characters that end in a mark's last byte.
inline fn quotes_in(block: [u8]) -> u64 {
  require block.size == block_size

  high = masks.bitmask_x64(k => block[k] >= 0x80)
  lookalikes = high & (~any_of(block, leading_bytes) <<% 1)
  in_words = masks.bitmask_x64(k => chars.is_ascii_in_word(block[k]))
  after_word = (in_words <<% 1) | (high & (in_words <<% 3))
  apostrophes = any_of(block, single_quote_bytes) & after_word & (in_words >> 1)
  possible_quotes_in(block) & ~(lookalikes | apostrophes)
}

// Bytes whose low four bits differ, each at the index of those bits, so that one shuffle tests for
// them all. The other indexes hold a byte that doesn't belong there, and so matches nothing.
type ByteSet = [u8; 16]

fn byte_set(bytes: [u8]) -> ByteSet {
  var set = [u8(0); 16]
  for index in 0..16 {
    set[index] = bytes.first_where(byte => (byte & 15) == index) else u8(index ^ 1)
  }

  set
}

inline fn any_of(block: [u8], set: ByteSet) -> u64 {
  require block.size == block_size

  masks.bitmask_x64(k => set[Int(block[k] & 15)] == block[k])
}
