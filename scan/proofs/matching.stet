// The terms of the claims about matching a pattern that has spaces in it.

part of matching

// Where the part of a pattern after its last space starts.
spec fn tail_start(pattern: [u8]) -> Int {
  opaque

  claim 0 <= result <= pattern.size and (result == 0 or pattern[result - 1] == ' ')
  claim every index in result..pattern.size { pattern[index] != ' ' }

  if pattern.is_empty() or pattern[pattern.size - 1] == ' ' { return pattern.size }
  tail_start(pattern[..pattern.size - 1])
}

// Whether text[..end] ends with pattern[from..], in any case.
spec fn ends_with_part(text: [u8], end: Int, pattern: [u8], from: Int) -> Bool {
  require 0 <= from <= pattern.size, end <= text.size

  start = end - pattern.size
  start + from >= 0 and every index in start + from..end {
    text[index].lower_ascii() == pattern[index - start].lower_ascii()
  }
}

// Whether text[start..] starts with pattern[..size], in any case.
spec fn starts_with_part(text: [u8], start: Int, pattern: [u8], size: Int) -> Bool {
  require 0 <= size <= pattern.size, 0 <= start

  start + size <= text.size and every index in 0..size {
    text[start + index].lower_ascii() == pattern[index].lower_ascii()
  }
}
