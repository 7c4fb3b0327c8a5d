// Counts the characters up to the end of each sentence.

import masks
import ./sentence { Sentence }

const block_size = 64

// The text is counted in stretches of this many blocks, which is the whole of most stories.
const block_count = 128
const stretch_size = block_size * block_count

// The sentences have to be in order, and inside the text.
pub simd fn up_to_each(text: [u8], sentences: [Sentence]) -> List<Size> {
  tested claim result == sentences.map(sentence => text[..sentence.end].char_count())

  // For each block, a bit for each byte that starts a character, and how many come before it.
  var starts = [u64(0); block_count + 1], earlier = [u16(0); block_count + 1]
  var counts = List<Size>(), before: Size = 0
  counts.reserve_exact(sentences.size)
  var base: Size = 0
  while counts.size < sentences.size {
    stretch = text[base..min(base + stretch_size, text.size)]
    whole_blocks = stretch.size / block_size
    var count = 0
    for block in 0..whole_blocks {
      starts[block] = first_bytes(stretch[block * block_size..(block + 1) * block_size])
      earlier[block] = u16(count)
      count += starts[block].count_ones()
    }

    starts[whole_blocks] = last_first_bytes(stretch, stretch.size % block_size)
    earlier[whole_blocks] = u16(count)
    for sentence in sentences[counts.size..] {
      end: Size = sentence.end - base
      if end > stretch.size { break }
      in_block = starts[end / block_size] & ((u64(1) << (end % block_size)) - 1)
      counts.push(before + earlier[end / block_size] + in_block.count_ones())
    }

    before += count
    base += stretch_size
  }

  counts
}

inline fn first_bytes(block: [u8]) -> u64 {
  require block.size == block_size

  masks.bitmask_x64(k => i8.wrap(block[k]) >= -0x40)
}

// The same for the text's last few bytes.
inline fn last_first_bytes(text: [u8], size: Size) -> u64 {
  if size == 0 { return 0 }
  if text.size >= block_size {
    return first_bytes(text[text.size - block_size..]) >> (block_size - size)
  }

  var padded = [u8(0); block_size]
  padded[..size].copy_from(text[text.size - size..])
  first_bytes(padded)
}
