// The first pass over a story. It finds the few places that need judging, 64 bytes at a time, so
// that the later passes never look at most of the text.

part proofs/marks

import masks
import ./chars

const block_size = 64

// How far ahead the text is fetched from memory.
const lookahead = 2048

// The most marks of one sort that a batch holds, and the most text that it covers.
pub const capacity = 192
const max_span = 1 << 15

// A batch with more marks than this may have no room for another block's.
const nearly_full = capacity - block_size

// Where some marks end, in rising order and counted from their batch's `base`.
pub type Places { ends: [u16; capacity] = [0; capacity], count: Count = 0 }
type Count = Int where 0 <= it <= capacity

pub inline fn Places.all(self) -> [u16] { @ends[..@count] }

// The marks in one stretch of a story, which is the whole of most. It has every mark that matters,
// but also the odd byte that only looks like the end of one, so check a place before you trust it.
pub type Batch {
  pub readonly base: Size = 0,
  // Where its stretch starts, which is where the one before it ended.
  pub readonly start: ProofOnly<Size> = proof_only(0),
  // Each . ! ? or … that might end a sentence.
  pub readonly stops: Places = Places {},
  // Each quotation mark or backtick, apart from an apostrophe inside a word.
  pub readonly quotes: Places = Places {},
  pub readonly is_last: Bool = false,
  pub readonly marked_to: Size = 0,
}

pub type Sort = stop | quote

// Whether a mark of this sort that needs judging may end at this offset. endings.stet and
// quotations.stet prove that their rules pass over every other place.
pub spec fn Sort.matters(self, text: [u8], after: Int) -> Bool {
  opaque

  byte = byte_at(text, after - 1)
  next = byte_at(text, after)
  if self is :stop {
    return byte is '.' | '!' | '?' | 0xa6 and (next <= ')' or next == ']' or next >= 0x80)
  }

  if byte >= 0x80 and byte_at(text, after - 2) is not 0x80 | 0xc2 { return false }
  previous = byte_at(text, if byte >= 0x80 { after - 4 } else { after - 2 })
  is_mid_word = chars.is_ascii_in_word(previous) and chars.is_ascii_in_word(next)
  byte is '"' | '`' | 0x9c | 0x9d | 0xab | 0xbb or (byte is '\'' | 0x98 | 0x99 and not is_mid_word)
}

spec fn byte_at(text: [u8], offset: Int) -> u8 { text.get(offset) else ' ' }

pub spec fn rise(ends: [u16]) -> Bool {
  every later in 0..ends.size {
    every earlier in 0..later { ends[earlier] < ends[later] }
  }
}

// Whether the ends rise, lie in text[from..to], and leave out no mark there that matters.
pub spec fn Sort.is_listed(self, ends: [u16], base: Int, text: [u8], from: Int, to: Int) -> Bool {
  rise(ends)
    and (every end in ends {
      from < base + end <= to and byte_at(text, base + end - 1) != ' '
    })
    and every after in from + 1..to + 1 {
      if @matters(text, after) {
        any end in ends { base + end == after }
      }
    }
}

// Where its stretch ends.
pub spec fn Batch.end(self, text: [u8]) -> Int {
  if @is_last { text.size } else { @marked_to }
}

// Whether it has all the marks of its stretch.
pub spec fn Batch.covers(self, text: [u8]) -> Bool {
  @base <= @start <= @end(text)
    and (@is_last or (@start < @marked_to < text.size and text.size >= block_size))
    and Sort.stop.is_listed(@stops.all(), @base, text, @start, @end(text))
    and Sort.quote.is_listed(@quotes.all(), @base, text, @start, @end(text))
}

// Marks the first stretch of a text.
pub inline fn Batch.new(text: [u8]) -> Batch {
  claim result.start == 0 and result.covers(text)
  claim terminates

  var batch = Batch {}
  if text.size < block_size {
    var padded = [u8(' '); block_size]
    padded[..text.size].copy_from(text)
    batch.advance(padded)
  } else {
    batch.advance(text)
  }

  batch
}

// Marks the next stretch. A small edit can cost this its version for AVX-512, and a story 4% of its
// speed, so see that `stet build -v` still lists one.
pub simd fn Batch.advance(edit self, text: [u8]) {
  require text.size >= block_size, @marked_to < text.size
  proved require @end(text) < text.size
  claim @start == (old self).end(text) and @covers(text)
  claim @is_last or old @marked_to < @marked_to < text.size
  claim if text.size == block_size { @is_last }
  claim terminates

  // The last block ends where the text does, and so may overlap the one before it.
  last_block = text.size - block_size
  @base = min(@marked_to, last_block)
  stretch = text[@base..min(@base + max_span, text.size)]
  for ahead in 0..min(lookahead, stretch.size) by block_size { stretch.prefetch(ahead) }

  // Most blocks have no quotation mark, so those that may have one are only listed at first.
  var quoting = [u16(0); capacity], quoting_count: Count = 0, most_quotes: Size = 0
  var from: Size = @marked_to - @base, stops: Size = 0
  spec first = @marked_to
  @start = proof_only(first)
  spec of_stops = Scope { sort: :stop, text, base: @base, from: first }
  spec of_quotes = Scope { sort: :quote, text, base: @base, from: first }
  spec var totals: List<Int> = [0]
  while from + block_size < stretch.size and stops <= nearly_full and most_quotes <= nearly_full {
    invariant first <= @base + from and from < stretch.size and stops <= capacity
    invariant first < @base + from or (stops == 0 and most_quotes == 0)

    // No stop is missing so far, and every quotation mark so far is in a listed block.
    invariant Sort.stop.is_listed(@stops.ends[..stops], @base, text, first, @base + from)
    invariant has_quoting_blocks(quoting[..quoting_count], @base, text, first, @base + from)
    invariant are_running_totals(totals, quoting[..quoting_count], stretch)
      and totals[quoting_count] == most_quotes

    stretch.prefetch(from + lookahead)
    block = stretch[from..from + block_size]
    proof masks_are_right(text, @base + from, block)
    stops = append(edit @stops.ends, stops, stops_in(block), from, 2, proof_only(of_stops))
    possible = possible_quotes_in(block)
    quoting[quoting_count] = u16(from)
    quoting_count += Int(possible != 0)
    most_quotes += possible.count_ones()
    spec totals = if possible != 0 { totals + [most_quotes] } else { totals }
    proof bounds_the_quotes(block)
    from += block_size
  }

  var quotes: Size = 0
  spec var listed_to: Int = first
  for done, start in quoting[..quoting_count] {
    invariant quotes <= totals[done] and quotes <= capacity
    invariant listed_to == if done == 0 { first } else { @base + quoting[done - 1] + block_size }
    invariant Sort.quote.is_listed(@quotes.ends[..quotes], @base, text, first, listed_to)

    proof masks_are_right(text, @base + start, stretch[start..Int(start) + block_size])
    found = quotes_in(stretch[start..Int(start) + block_size])
    quotes = append(edit @quotes.ends, quotes, found, start, 2, proof_only(of_quotes))
    spec listed_to = @base + start + block_size
  }

  @marked_to = @base + from
  @is_last = @marked_to >= last_block and max(stops, quotes) <= nearly_full
  if @is_last {
    block = text[last_block..]
    overlap = @marked_to - last_block
    (last_stops, last_quotes) = (stops_in(block) >> overlap, quotes_in(block) >> overlap)
    proof masks_are_right(text, last_block, block)
    proof drops_overlap(:stop, stops_in(block), text, last_block, overlap)
    proof drops_overlap(:quote, quotes_in(block), text, last_block, overlap)
    stops = append(edit @stops.ends, stops, last_stops, from, 3, proof_only(of_stops))
    quotes = append(edit @quotes.ends, quotes, last_quotes, from, 3, proof_only(of_quotes))
  }

  (@stops.count, @quotes.count) = (stops, quotes)
}

// Adds the marks of the block at `from` to the first `count` ends, and returns the new count.
inline fn append(
  edit ends: [u16; capacity],
  count: Size,
  mask: u64,
  from: Size,
  usual: Size,
  scope: ProofOnly<Scope>,
) -> Size {
  proved require count <= nearly_full and from < max_span and usual <= block_size
  proved require scope.from <= scope.base + from <= scope.text.size
  proved require scope.is_listed_to(ends[..count], scope.base + from)
  proved require is_mask(scope.sort, mask, scope.text, scope.base + from)
  claim result == count + mask.count_ones()
  claim scope.is_listed_to(ends[..result], min(scope.base + from + block_size, scope.text.size))

  added = write_ends(edit ends[count..count + block_size], mask, from, usual)
  proof lists_join(scope, (old ends)[..count], ends[count..count + block_size][..added], mask, from)
  count + added
}

// Writes where each of a block's marks ends, and returns how many it has. The `usual` number is
// written even if it has fewer, since a branch on that would often be guessed wrongly.
inline fn write_ends(edit ends: [u16], mask: u64, from: Size, usual: Size) -> Size {
  proved require usual <= ends.size and ends.size == block_size and from < max_span
  claim result == mask.count_ones() and lists_bits(ends[..result], mask, from, block_size)

  var left = mask
  for index in 0..usual {
    invariant is_written(ends[..min(index, mask.count_ones())], mask, left, from)

    spec written = ends[..min(index, mask.count_ones())]
    proof writes_next(written, mask, left, from)
    ends[index] = u16(from + 1 + masks.first_set_bit(left))
    prove ends[..min(index + 1, mask.count_ones())]
      == if left == 0 { written } else { written + [ends[index]] }
    left = masks.clear_first_set_bit(left)
  }

  var index = usual
  while left != 0 {
    decreases left
    invariant is_written(ends[..min(index, mask.count_ones())], mask, left, from)

    spec written = ends[..min(index, mask.count_ones())]
    proof writes_next(written, mask, left, from)
    ends[index] = u16(from + 1 + masks.first_set_bit(left))
    prove ends[..index + 1] == written + [ends[index]]
    left = masks.clear_first_set_bit(left)
    index += 1
  }

  mask.count_ones()
}

// A mask has a bit at each mark's last byte. In UTF-8, ‘ ’ “ ” and … are E2 80 and then 98, 99, 9C,
// 9D and A6. « is C2 AB, and » is C2 BB. A mark is kept if it would take a byte outside the block
// to rule it out.
const stop_bytes = byte_set(['.', '!', '?', 0xa6])
const quote_bytes = byte_set(['"', '\'', '`', 0x98, 0x99, 0x9c, 0x9d, 0xab])
const single_quote_bytes = byte_set(['\'', 0x98, 0x99])
const leading_bytes = byte_set([0x80, 0xc2])

// An ending has a space or a closing mark next, and in ASCII only ] is above ). So this drops a
// stop before a capital, a lowercase letter, a digit or a comma, as in "U.S", "3.5" and "Ore.,".
inline fn stops_in(block: [u8]) -> u64 {
  require block.size == block_size

  runs_on = masks.bitmask_x64(k => (i8.wrap(block[k]) > 0x29) & (block[k] != ']'))
  any_of(block, stop_bytes) & ~(runs_on >> 1)
}

inline fn possible_quotes_in(block: [u8]) -> u64 {
  require block.size == block_size

  any_of(block, quote_bytes) | masks.bitmask_x64(k => block[k] == 0xbb)
}

// This drops the apostrophe of "don't", and most other characters that end in a mark's last byte.
inline fn quotes_in(block: [u8]) -> u64 {
  require block.size == block_size

  high = masks.bitmask_x64(k => block[k] >= 0x80)
  lookalikes = high & (~any_of(block, leading_bytes) <<% 1)
  in_words = masks.bitmask_x64(k => chars.is_ascii_in_word(block[k]))
  after_word = (in_words <<% 1) | (high & (in_words <<% 3))
  apostrophes = any_of(block, single_quote_bytes) & after_word & (in_words >> 1)
  possible_quotes_in(block) & ~(lookalikes | apostrophes)
}

// Bytes whose low four bits differ, each at the index of those bits, so that one shuffle tests for
// them all. The other indexes hold a byte that doesn't belong there, and so matches nothing.
type ByteSet = [u8; 16]

fn byte_set(bytes: [u8]) -> ByteSet {
  var set = [u8(0); 16]
  for index in 0..16 {
    set[index] = bytes.first_where(byte => (byte & 15) == index) else u8(index ^ 1)
  }

  set
}

inline fn any_of(block: [u8], set: ByteSet) -> u64 {
  require block.size == block_size

  masks.bitmask_x64(k => set[Int(block[k] & 15)] == block[k])
}
