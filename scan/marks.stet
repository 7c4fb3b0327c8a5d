// The first pass over a story. It finds the few places that need judging, 64 bytes at a time, so
// that the later passes never look at most of the text.

import masks
import ./chars

// A mark is judged by the three bytes before its last one, and the byte after. Windows overlap by
// that much, so no mask has to carry bits into the next one.
const window_size = 64
const bytes_before = 3
const stride = 60
const judged_lanes: u64 = ((1 << stride) - 1) << bytes_before

// How far ahead the text is fetched from memory.
const lookahead = 1024

// The most marks of one sort that a batch holds, and the most text that it covers.
pub const capacity = 256
const max_span = 1 << 15

// Where some marks end, in rising order and counted from their batch's `base`.
pub type Places { ends: [u16; capacity] = [0; capacity], count: Count = 0 }
type Count = Int where 0 <= it <= capacity

pub inline fn Places.all(self) -> [u16] { @ends[..@count] }

// The marks in one stretch of a story, which is the whole of most. Now and then a place is some
// other character, or part of one, with the same two bytes as a mark ends in.
pub type Batch {
  pub readonly base: Size = 0,
  // Each . ! ? or … that might end a sentence.
  pub readonly stops: Places = Places {},
  // Each quotation mark, apart from plain apostrophes.
  pub readonly quotes: Places = Places {},
  pub readonly is_last: Bool = false,
  next_window: Size = 0,
}

pub inline fn Batch.new() -> Batch { Batch {} }

// Bit k is about byte k of a window.
data WindowMarks { stops: u64, quotes: u64 }

// Moves on to the next stretch of the text.
pub simd fn Batch.advance(edit self, text: [u8]) {
  for ahead in 0..min(lookahead, text.size - @next_window) by window_size {
    text.prefetch(@next_window + ahead)
  }

  // The last window ends where the text does, and so may start before the one that it stands for.
  last_window = max(text.size - window_size, 0)
  @base = min(@next_window, last_window)
  stretch = text[@base..min(@base + max_span, text.size)]
  var from = @next_window - @base, stops: Count = 0, quotes: Count = 0
  var lanes = if @next_window == 0 { ~u64(0) >> 1 } else { judged_lanes }
  while from + window_size < stretch.size
      and stops <= capacity - window_size
      and quotes <= capacity - window_size {
    stretch.prefetch(from + lookahead)
    found = mark_window(stretch[from..from + window_size])
    stops += write_ends(edit @stops.ends[stops..stops + window_size], found.stops & lanes, from, 3)
    quotes += write_ends(
      edit @quotes.ends[quotes..quotes + window_size],
      found.quotes & lanes,
      from,
      2,
    )
    from += stride
    lanes = judged_lanes
  }

  @next_window = @base + from
  @is_last = @next_window >= last_window and max(stops, quotes) <= capacity - window_size
  if @is_last {
    found = if text.size >= window_size {
      mark_window(text[last_window..last_window + window_size])
    } else {
      mark_window(padded(text))
    }

    lanes = if @next_window == 0 {
      ~u64(0)
    } else {
      ~u64(0) <<% (@next_window + bytes_before - last_window)
    }

    stops += write_ends(
      edit @stops.ends[stops..stops + window_size],
      found.stops & lanes,
      last_window - @base,
      3,
    )
    quotes += write_ends(
      edit @quotes.ends[quotes..quotes + window_size],
      found.quotes & lanes,
      last_window - @base,
      2,
    )
  }

  (@stops.count, @quotes.count) = (stops, quotes)
}

// Writes where each of a window's marks ends, and returns how many it has. The `usual` number is
// written even if it has fewer, since a branch on that would often be guessed wrongly.
inline fn write_ends(edit ends: [u16], mask: u64, from: Size, usual: Size) -> Size {
  var left = mask
  for index in 0..usual {
    ends[index] = u16(from + 1 + masks.first_set_bit(left))
    left = masks.clear_first_set_bit(left)
  }

  var index = usual
  while left != 0 {
    ends[index] = u16(from + 1 + masks.first_set_bit(left))
    left = masks.clear_first_set_bit(left)
    index += 1
  }

  mask.count_ones()
}

fn padded(text: [u8]) -> [u8; window_size] {
  var window = [u8(' '); window_size]
  window[..text.size].copy_from(text)
  window
}

inline fn mark_window(window: [u8]) -> WindowMarks {
  require window.size == window_size

  // In UTF-8, ‘ ’ “ ” and … are E2 80 and then 98, 99, 9C, 9D and A6.
  // « is C2 AB, and » is C2 BB.
  stops = any_of(window, stop_bytes)
  singles = any_of(window, single_bytes)
  doubles = any_of(window, double_bytes) | masks.bitmask_x64(k => window[k] == 0xbb)
  high = masks.bitmask_x64(k => window[k] >= 0x80)
  complete = ~high | (any_of(window, leading_bytes) <<% 1)

  // Capitals, lowercase letters and digits drop the periods of "3.5" and "example.com", and the
  // apostrophe of "don't".
  in_words = masks.bitmask_x64(k => chars.is_ascii_in_word(window[k]))
  before_word = in_words >> 1
  after_word = (in_words <<% 1) | (high & (in_words <<% 3))
  WindowMarks {
    stops: stops & complete & ~before_word,
    quotes: (doubles | (singles & ~(after_word & before_word))) & complete,
  }
}

// Bytes whose low four bits differ, each at the index of those bits.
type ByteSet = [u8; 16]

const stop_bytes = byte_set(['.', '!', '?', 0xa6])
const single_bytes = byte_set(['\'', 0x98, 0x99])
const double_bytes = byte_set(['"', 0x9c, 0x9d, 0xab])
const leading_bytes = byte_set([0x80, 0xc2])

fn byte_set(bytes: [u8]) -> ByteSet {
  var set = [u8(0); 16]
  for index in 0..16 {
    set[index] = bytes.first_where(byte => (byte & 15) == index) else u8(index ^ 1)
  }

  set
}

inline fn any_of(window: [u8], set: ByteSet) -> u64 {
  require window.size == window_size

  masks.bitmask_x64(k => set[Int(window[k] & 15)] == window[k])
}
