// How the sizes of two texts add up, in each unit.

part of limit

pub proof fn sizes_add_up(limit: Limit, text: Str, suffix: Str) {
  require not chars.holding(text, text.size - 1).is_space()
  claim limit.size_of(text + suffix) == limit.size_of(text) + limit.size_of_suffix(suffix)

  char_counts.counts_add_up(text + suffix, text.size, text.size + suffix.size)
  utf16_join(text, suffix)
  words_of_piece(text + suffix, 0, text, text.size)
  words_of_piece(text + suffix, text.size, suffix, suffix.size)
  chars.same_chars(text + suffix, 0, text)
}

// A piece of a text has that text's words, and perhaps the end of one that starts before it.
proof fn words_of_piece(text: Str, start: Int, piece: Str, size: Int) {
  require 0 <= start <= text.size - piece.size, 0 <= size <= piece.size
  require every index in 0..piece.size { piece[index] == text[start + index] }

  spec splits_word = size > 0
    and not chars.holding(text, start - 1).is_space()
    and not chars.holding(piece, 0).is_space()
  claim words_before(text, start + size) + Int(splits_word)
    == words_before(text, start) + words_before(piece, size)

  chars.same_chars(text, start, piece)
  if size > 0 { words_of_piece(text, start, piece, size - 1) }
}

proof fn no_word_starts(text: Str, from: Int, to: Int) {
  require 0 <= from <= to, every offset in from..to { not starts_word(text, offset) }
  claim words_before(text, to) == words_before(text, from)

  if from < to { no_word_starts(text, from, to - 1) }
}
