// The first pass over a story. It finds the few places that need judging, 64 bytes at a time, so
// that the later passes never look at most of the text.

import masks

// Byte offsets, in rising order.
pub data Marks {
  // Each . ! ? or … that might end a sentence.
  stops: List<Size> = [],
  // Each quotation mark, apart from plain apostrophes.
  quotes: List<Size> = [],
}

// A mark is judged by the byte before it and the three after it. Windows overlap by that much, so
// no mask has to carry bits into the next one.
const window_size = 64
const bytes_before = 1
const stride = 60
const judged_lanes: u64 = ((1 << stride) - 1) << bytes_before

// Bit k is about byte k of a window.
data WindowMarks { stops: u64, quotes: u64 }

pub simd fn find(text: [u8]) -> Marks {
  var marks = Marks {}
  for at in 0..text.size by stride {
    from = at - bytes_before
    found = if from >= 0 and from + window_size <= text.size {
      mark_window(text[from..from + window_size])
    } else {
      mark_window(padded_window(text, from))
    }

    push_offsets(edit marks.stops, found.stops, from)
    push_offsets(edit marks.quotes, found.quotes, from)
  }

  marks
}

// Returns a window that overhangs the text, with spaces for what's outside it.
fn padded_window(text: [u8], from: Int) -> [u8; window_size] {
  var window = [u8(' '); window_size]
  start = max(from, 0)
  end = min(from + window_size, text.size)
  window[start - from..end - from].copy_from(text[start..end])
  window
}

inline fn mark_window(window: [u8]) -> WindowMarks {
  require window.size == window_size

  periods = masks.bitmask_x64(k => (window[k] == '.') | (window[k] == '!') | (window[k] == '?'))
  capitals = within(window, 'A', 'Z')
  lowercase = within(window, 'a', 'z')
  digits = within(window, '0', '9')
  in_words = capitals | lowercase | digits

  // This drops the periods of "3.5", "example.com" and "Inc. said", and the apostrophe of "don't".
  runs_on = ((in_words | periods) >> 1) | ((equal_to(window, ' ') >> 1) & (lowercase >> 2))
  apostrophes = (in_words <<% 1) & (in_words >> 1)
  var stops = periods & ~runs_on
  var quotes = equal_to(window, '"') | (equal_to(window, '\'') & ~apostrophes)

  if within(window, 0x80, 0xff) != 0 {
    // In UTF-8, ‘ ’ “ ” and … are E2 80 and then 98, 99, 9C, 9D and A6.
    // « is C2 AB, and » is C2 BB.
    punctuation = equal_to(window, 0xe2) & (equal_to(window, 0x80) >> 1)
    curly_apostrophes = (in_words <<% 1) & (in_words >> 3)
    singles = (within(window, 0x98, 0x99) >> 2) & ~curly_apostrophes
    doubles = within(window, 0x9c, 0x9d) >> 2
    angles = masks.bitmask_x64(k => (window[k] | 0x10) == 0xbb) >> 1
    stops |= punctuation & (equal_to(window, 0xa6) >> 2)
    quotes |= (punctuation & (singles | doubles)) | (equal_to(window, 0xc2) & angles)
  }

  WindowMarks { stops: stops & judged_lanes, quotes: quotes & judged_lanes }
}

inline fn equal_to(window: [u8], byte: u8) -> u64 {
  require window.size == window_size

  masks.bitmask_x64(k => window[k] == byte)
}

inline fn within(window: [u8], low: u8, high: u8) -> u64 {
  require window.size == window_size, low <= high

  masks.bitmask_x64(k => window[k] -% low <= high - low)
}

inline fn push_offsets(edit offsets: List<Size>, mask: u64, from: Int) {
  var left = mask
  while left != 0 {
    offsets.push(from + masks.first_set_bit(left))
    left = masks.clear_first_set_bit(left)
  }
}
