// What a glance's bit tricks find, in terms of single bytes.

part of glance

proof fn loads_backward(text: [u8], after: Int) {
  require 8 <= after <= text.size
  claim every k in 0..8 { byte_of(text.load_be64(after - 8), k) == text[after - 1 - k] }

  word = text.load_le64(after - 8)
  loaded_word_has_bytes(text, after - 8)
  prove every k in 0..8 { byte_of(word.swap_bytes(), k) == byte_of(word, 7 - k) } by bits
}

// Whether the word before the stop has this many bytes, where 7 stands for more too.
spec fn has_word_size(behind: u64, size: u8) -> Bool {
  size <= 7 and every k in 1..8 {
    if k <= size + 1 { chars.is_ascii_in_word(byte_of(behind, k)) == (k <= size) }
  }
}

// What a key keeps of the byte that's `k` before the end of a word of this size.
spec fn key_byte(byte: u8, k: Int, size: Int) -> u8 {
  if k == 0 or k > size { 0 } else if k == size and size < 7 { byte } else { byte & 0x5f }
}

proof fn key_has_bytes(behind: u64, size: u8) {
  require has_word_size(behind, size)
  claim every k in 0..8 {
    byte_of(word_key(behind), k) == key_byte(byte_of(behind, k), k, size)
  } by bits

  claim word_key(behind) < 1 << 63 and word_key(behind) % 256 == 0 by bits
}

spec fn byte_before(text: [u8], end: Int, k: Int) -> u8 { text.get(end - k) else 0 }

spec fn is_key_of(key: u64, text: [u8], end: Int) -> Bool {
  require 0 <= end <= text.size

  every k in 0..8 {
    byte_of(key, k) == key_byte(byte_before(text, end, k), k, words.last_size(text, end))
  }
}

proof fn finds_key(behind: u64, text: [u8], end: Int) {
  require 0 <= end <= text.size, every k in 1..8 { byte_of(behind, k) == byte_before(text, end, k) }

  spec size = u8(min(words.last_size(text, end), 7))
  claim has_word_size(behind, size)
  claim is_key_of(word_key(behind), text, end)
  claim word_key(behind) < 1 << 63 and word_key(behind) % 256 == 0

  key_has_bytes(behind, size)
}
