// Counts the characters up to the end of each sentence.

import masks
import ./sentence { Sentence }

const block_size = 64

// The text is counted in stretches of this many blocks, which is the whole of most stories.
const block_count = 128
const stretch_size = block_size * block_count

pub simd fn up_to_each(text: [u8], sentences: [Sentence]) -> List<Size> {
  proved require sentence.are_in_order(sentences)
  proved require every sentence in sentences { sentence.end <= text.size }
  claim result.size == sentences.size
  claim every index, sentence in sentences { result[index] == text[..sentence.end].char_count() }

  var counts = List<Size>(), blocks = Blocks {}, base: Size = 0, before: Size = 0
  counts.reserve_exact(sentences.size)
  loop {
    decreases text.size - base
    invariant before == text[..base].char_count()

    stretch = text[base..min(base + stretch_size, text.size)]
    blocks.fill(stretch)
    for index in counts.size..sentences.size {
      invariant every done in 0..index { counts[done] == text[..sentences[done].end].char_count() }

      end: Size = sentences[index].end - base
      if end > stretch.size { break }
      proof counts_add_up(text, base, base + end)
      counts.push(before + blocks.count_to(stretch, end))
    }

    if stretch.size < stretch_size { break }
    proof counts_add_up(text, base, base + stretch.size)
    before += blocks.count_to(stretch, stretch.size)
    base += stretch.size
  }

  counts
}

// For each block of a stretch, a bit for each byte that starts a character, and how many characters
// come before the block. The last block isn't full, and may be empty.
type Blocks {
  starts: [u64; block_count + 1] = [0; block_count + 1],
  earlier: [u16; block_count + 1] = [0; block_count + 1],
}

spec fn Blocks.describes(self, stretch: [u8], block: Int) -> Bool {
  @earlier[block] == stretch[..block * block_size].char_count()
    and marks_starts(@starts[block], stretch[block * block_size..])
}

spec fn marks_starts(mask: u64, text: [u8]) -> Bool {
  every k in 0..min(text.size, block_size) { has_bit(mask, k) == ((text[k] & 0xc0) != 0x80) }
}

inline fn Blocks.fill(edit self, stretch: [u8]) {
  require stretch.size <= stretch_size
  claim every block in 0..=stretch.size / block_size { @describes(stretch, block) }

  full_blocks = stretch.size / block_size
  var count: Size = 0
  for block in 0..full_blocks {
    invariant count == stretch[..block * block_size].char_count()
    invariant every done in 0..block { @describes(stretch, done) }

    starts = starts_in(stretch[block * block_size..(block + 1) * block_size])
    (@starts[block], @earlier[block]) = (starts, u16(count))
    proof bits_count_chars(starts, stretch, block * block_size, block_size)
    count += starts.count_ones()
  }

  @starts[full_blocks] = starts_in_last(stretch, stretch.size % block_size)
  @earlier[full_blocks] = u16(count)
}

inline fn Blocks.count_to(self, stretch: [u8], end: Size) -> Size {
  proved require end <= stretch.size <= stretch_size and @describes(stretch, end / block_size)
  claim result == stretch[..end].char_count()

  block = end / block_size
  proof bits_count_chars(@starts[block], stretch, block * block_size, end % block_size)
  Int(@earlier[block]) + (@starts[block] & ((u64(1) << (end % block_size)) - 1)).count_ones()
}

inline fn starts_in(block: [u8]) -> u64 {
  require block.size == block_size
  claim marks_starts(result, block)

  masks.bitmask_x64(k => i8.wrap(block[k]) >= -0x40)
}

// The same for the text's last few bytes.
inline fn starts_in_last(text: [u8], size: Size) -> u64 {
  require size < block_size, size <= text.size
  claim marks_starts(result, text[text.size - size..])

  if size == 0 { return 0 }
  if text.size >= block_size {
    return starts_in(text[text.size - block_size..]) >> (block_size - size)
  }

  var padded = [u8(0); block_size]
  padded[..size].copy_from(text[text.size - size..])
  starts_in(padded)
}

spec fn ones_below(mask: u64, size: Int) -> Int {
  if 0 <= size < 64 { (mask & ((u64(1) << size) - 1)).count_ones() } else { mask.count_ones() }
}

proof fn one_more_bit(mask: u64, k: u8) {
  require k < 64
  claim ones_below(mask, Int(k) + 1) == ones_below(mask, k) + Int(has_bit(mask, k)) by bits
}

proof fn bits_count_chars(mask: u64, text: [u8], from: Int, size: Int) {
  require 0 <= from, 0 <= size <= block_size, from + size <= text.size
  require marks_starts(mask, text[from..])
  claim text[..from + size].char_count() == text[..from].char_count() + ones_below(mask, size)

  if size > 0 {
    bits_count_chars(mask, text, from, size - 1)
    one_more_bit(mask, u8(size - 1))
  }
}

pub proof fn counts_add_up(text: [u8], middle: Int, end: Int) {
  claim if 0 <= middle <= end <= text.size {
    text[..end].char_count() == text[..middle].char_count() + text[middle..end].char_count()
  }

  if 0 <= middle < end <= text.size { counts_add_up(text, middle, end - 1) }
}
