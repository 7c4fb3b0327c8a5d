// What a glance's bit tricks find, in terms of single bytes.

part of glance

proof fn loads_backward(text: [u8], after: Int) {
  require 8 <= after <= text.size
  claim every k in 0..8 { byte_of(text.load_be64(after - 8), k) == text[after - 1 - k] }
}

// Whether the word before the stop has this many bytes, where 7 stands for more too.
spec fn has_word_size(behind: u64, size: u8) -> Bool {
  size <= 7 and every k in 1..8 {
    if k <= size + 1 { chars.is_ascii_in_word(byte_of(behind, k)) == (k <= size) }
  }
}

// What a key keeps of the byte that's `k` before the end of a word of this size.
spec fn key_byte(byte: u8, k: Int, size: Int) -> u8 {
  if k == 0 or k > size { 0 } else if k == size and size < 7 { byte } else { byte & 0x5f }
}

proof fn key_has_bytes(behind: u64, size: u8) {
  require has_word_size(behind, size)
  claim every k in 0..8 {
    byte_of(word_key(behind), k) == key_byte(byte_of(behind, k), k, size)
  } by bits

  claim word_key(behind) < 1 << 63 and word_key(behind) % 256 == 0 by bits
}

spec fn byte_before(text: [u8], end: Int, k: Int) -> u8 { text.get(end - k) else 0 }

spec fn is_key_of(key: u64, text: [u8], end: Int) -> Bool {
  require 0 <= end <= text.size

  every k in 0..8 {
    byte_of(key, k) == key_byte(byte_before(text, end, k), k, words.last_size(text, end))
  }
}

proof fn finds_key(behind: u64, text: [u8], end: Int) {
  require 0 <= end <= text.size, every k in 1..8 { byte_of(behind, k) == byte_before(text, end, k) }

  spec size = u8(min(words.last_size(text, end), 7))
  claim has_word_size(behind, size)
  claim is_key_of(word_key(behind), text, end)
  claim word_key(behind) < 1 << 63 and word_key(behind) % 256 == 0

  key_has_bytes(behind, size)
}

proof fn has_an_entrys_key(key: u64, text: [u8], end: Int, entry: [u8]) {
  require entry.size <= Size.max_items()
  require 0 <= end <= text.size, is_key_of(key, text, end), words.ends_like(text, end, entry)

  spec first = byte_before(text, end, words.last_size(text, end))
  claim key == key_of(if first is 'a'..='z' { entry.lower_ascii() } else { entry.upper_ascii() })

  cased = if first is 'a'..='z' { entry.lower_ascii() } else { entry.upper_ascii() }
  size = words.last_size(text, end)
  prove words.last_size(cased, cased.size) == size
  prove every k in 0..8 {
    key_byte(byte_before(text, end, k), k, size)
      == key_byte(byte_before(cased, cased.size, k), k, size)
  } by {
    case_is_one_bit(byte_before(text, end, k), byte_before(cased, cased.size, k))
  }

  words.same_bytes(key, u64.wrap(key_of(cased)))
}

proof fn short_key_spells(key: u64, text: [u8], end: Int, entry: [u8]) {
  require entry.size <= Size.max_items()
  require 0 <= end <= text.size, is_key_of(key, text, end)
  require fits_key(entry), not entry.is_empty(), key == key_of(entry)
  claim words.last_size(text, end) == entry.size and text[end - entry.size] == entry[0]
  claim words.ends_like(text, end, entry)

  size = words.last_size(text, end)
  prove every k in 1..8 { (byte_of(key, k) != 0) == (k <= size) } by {
    case_is_one_bit(byte_before(text, end, k), 'a')
  }

  prove every k in 1..8 { (byte_of(key, k) != 0) == (k <= entry.size) } by {
    case_is_one_bit(byte_before(entry, entry.size, k), 'a')
  }

  prove size == entry.size
  prove every index in end - size..end {
    text[index].lower_ascii() == entry[index - end + size].lower_ascii()
  } by {
    prove byte_of(key, end - index) == key_byte(text[index], end - index, size)
    case_is_one_bit(text[index], entry[index - end + size])
  }
}

proof fn case_is_one_bit(a: u8, b: u8) {
  claim if chars.is_ascii_in_word(a) and chars.is_ascii_in_word(b) {
    (a & 0x5f) != 0 and (a.lower_ascii() == b.lower_ascii()) == ((a & 0x5f) == (b & 0x5f))
  } by bits
}

// The sense of a word of this size on a desk with no entries, from its last two bytes.
spec fn sense_by_shape(size: Int, last: u8, previous: u8) -> Sense {
  if size == 1 and last is 'A'..='Z' { return :abbreviation }
  if size == 1 and last is 'a'..='z' { return :small_letter }
  if last is '0'..='9' and (size == 1 or (size == 2 and previous is '0'..='9')) {
    :number
  } else {
    :ordinary
  }
}

proof fn finds_basic_sense(behind: u64, size: u8) {
  require has_word_size(behind, size)
  claim basic_sense(Int.wrap(word_key(behind)))
    == sense_by_shape(size, byte_of(behind, 1), byte_of(behind, 2)) by bits
}

// The edge of a word of this size, from the two bytes before it.
spec fn edge_by_bytes(size: Int, previous: u8, earlier: u8) -> Edge {
  if size >= 7 or previous == '&' or previous >= 0x80 { return :odd }
  if previous == '.' { return :period }
  if size < 6 and previous != '\n' and ' ' < earlier < 0x80 { :mid_line } else { :may_start_line }
}

proof fn finds_edge(behind: u64, size: u8) {
  require has_word_size(behind, size)
  claim edge_clue(behind)
    == 8 * Int(
      edge_by_bytes(size, byte_of(behind, min(size + 1, 7)), byte_of(behind, min(size + 2, 7)))
    ) by bits
}

proof fn finds_gap(behind: u64, ahead: u64, size: u8) {
  require size <= 8,
    every k in 0..8 {
      if k <= size { chars.is_ascii_in_word(byte_of(ahead, k)) == (k == size) }
    }

  claim every k in 0..8 {
    byte_of(gap_key(ahead), k) == if k < size { byte_of(ahead, k) } else { 0xff }
  } by bits

  claim direct_clues(behind, ahead)
    == edge_clue(behind)
      + (if size < 8 and byte_of(ahead, size) is 'a'..='z' { u64(lowercase_next) } else { 0 })
      + (if byte_of(behind, 0) == '.' { 0 } else { u64(Sense.other_stop.clue()) }) by bits
}

// `word` is an entry's last `size` bytes, padded with zeros.
proof fn finds_opener(ahead: u64, gap: u8, word: u64, size: u8) {
  require gap is 1 | 2, size > 0, chars.is_ascii_in_word(byte_of(ahead, gap))
  require gap == 1 or not chars.is_ascii_in_word(byte_of(ahead, 1))
  require every k in 0..6 {
    if k < size {
      byte_of(ahead, gap + k).lower_ascii() == byte_of(word, k).lower_ascii()
    }
  }

  require every k in 0..6 {
    if k == size {
      byte_of(word, k) == 0 and not chars.is_ascii_in_word(byte_of(ahead, gap + k))
    }
  }

  claim opener_key(ahead) == opener_key(word <<% 8)

  opener_has_bytes(ahead, gap)
  prove every k in 0..7 { byte_of(word <<% 8, 1 + k) == byte_of(word, k) } by bits
  opener_has_bytes(word <<% 8, 1)
  prove every k in 0..6 {
    k > size
      or chars.is_ascii_in_word(byte_of(ahead, gap + k))
        == chars.is_ascii_in_word(byte_of(word <<% 8, 1 + k))
  }

  prove every k in 0..8 { opener_byte(ahead, gap, k) == opener_byte(word <<% 8, 1, k) } by {
    if k < 6 {
      case_is_one_bit(byte_of(ahead, gap + k), byte_of(word, k))
      prove word_reaches(ahead, gap, k) == word_reaches(word <<% 8, 1, k) by { cases k }
      prove k < size or not word_reaches(ahead, gap, k)
    }
  }

  words.same_bytes(opener_key(ahead), opener_key(word <<% 8))
}

// Whether the word after the gap has more than `k` bytes.
spec fn word_reaches(ahead: u64, gap: u8, k: Int) -> Bool {
  require gap is 1 | 2

  every index in 0..6 {
    index > k or chars.is_ascii_in_word(byte_of(ahead, gap + index))
  }
}

spec fn opener_byte(ahead: u64, gap: u8, k: Int) -> u8 {
  require gap is 1 | 2, k >= 0

  if k < 6 and word_reaches(ahead, gap, k) { byte_of(ahead, gap + k) & 0x5f } else { 0 }
}

proof fn opener_has_bytes(ahead: u64, gap: u8) {
  require gap == if chars.is_ascii_in_word(byte_of(ahead, 1)) { 1 } else { 2 }
  claim every k in 0..8 { byte_of(opener_key(ahead), k) == opener_byte(ahead, gap, k) } by bits
}
