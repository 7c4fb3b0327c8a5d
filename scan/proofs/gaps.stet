// Why a gap that's found in the table is read as the full rules would read it.

part of gaps

// Whether these are the shape and the clues of the gap at text[start..start + size].
pub spec fn is_gap(
  text: Str,
  start: Size,
  size: Int,
  shape: Shape,
  clues: u8,
  lines: Lines,
) -> Bool {
  require text.size <= Size.max_items()
  require text.is_boundary(start)

  end = chars.skip_closers(text, start)
  next_start = chars.skip_spaces(text, end)
  end == start + shape.closers_end
    and next_start == start + shape.spaces_end
    and end < next_start < start + 8
    and if chars.breaks_paragraph(text[end..next_start], lines) {
      clues == breaks_paragraph
    } else {
      size < 8
        and chars.skip_marks(text, next_start) == start + size
        and clues == if size > 2 { wide } else { 0 }
    }
}

// Whether this many of the eight bytes at `start` come before an ASCII letter or digit.
pub spec fn is_gap_size(text: [u8], start: Int, size: Int) -> Bool {
  0 <= start <= text.size - 8
    and 0 <= size <= 8
    and (every k in 0..size { not chars.is_ascii_in_word(text[start + k]) })
    and (size == 8 or chars.is_ascii_in_word(text[start + size]))
}

pub proof fn found_gap_is_right(text: Str, start: Size, size: Int, slot: Slot, lines: Lines) {
  require text.size <= Size.max_items()
  require text.is_boundary(start), is_gap_size(text, start, size)
  require every k in 0..8 {
    byte_of(known.keys[slot], k) == if k < size { text[start + k] } else { 0xff }
  }

  claim is_gap(text, start, size, known.shapes[slot], known.clues[slot][Int(lines)], lines)

  key_is_right(text, start, size, known.keys[slot], known.shapes[slot], known.clues[slot], lines)
}

proof fn key_is_right(
  text: Str,
  start: Size,
  size: Int,
  key: u64,
  shape: Shape,
  clues: Clues,
  lines: Lines,
) {
  require text.size <= Size.max_items()
  require text.is_boundary(start), is_gap_size(text, start, size), is_right(key, shape, clues)
  require every k in 0..8 {
    byte_of(key, k) == if k < size { text[start + k] } else { 0xff }
  }

  claim is_gap(text, start, size, shape, clues[Int(lines)], lines)

  bytes = key.le_bytes()
  prove every k in 0..size { text[start + k] != 0xff } by {
    if text.is_boundary(start + k) { chars.is_whole(text, start + k) }
  }

  prove bytes.find_or_end(0xff) == size
  if bytes[..size].utf8() is some(gap) {
    match lines {
      :wrapped => reads_alike(text, start, gap, shape, clues, :wrapped)
      :paragraphs => reads_alike(text, start, gap, shape, clues, :paragraphs)
    }
  }
}

proof fn reads_alike(text: Str, start: Size, gap: Str, shape: Shape, clues: Clues, lines: Lines) {
  require text.size <= Size.max_items()
  require text.is_boundary(start),
    is_gap_size(text, start, gap.size),
    describes(gap, shape, clues, lines)
  require every index in 0..gap.size { gap[index] == text[start + index] }
  claim is_gap(text, start, gap.size, shape, clues[Int(lines)], lines)

  chars.same_chars(text, start, gap)
  end = chars.skip_closers(text, start)
  next_start = chars.skip_spaces(text, end)
  prove chars.holding(text, start + shape.closers_end).is_space()
  prove end == start + shape.closers_end
  prove not chars.holding(text, start + shape.spaces_end).is_space()
  prove text[end..next_start] == gap[shape.closers_end..shape.spaces_end]
  prove gap.size == 8 or chars.is_in_word(chars.holding(text, start + gap.size))
}
