// Trims a story whose sentences and ties are known.

part sending, proofs/openings

import ./char_counts
import ./limit { Limit, sizes_add_up }
import ./outlet { Answer, Cause, Message, Outlet, TooLong, broken_limits, lists_broken }
import ./scan/chars
import ./sentence { Sentence, Span }

// A story that a Desk has read. It borrows the text, and so do the openings that it returns.
pub type Story {
  pub readonly text: Str,
  pub readonly sentences: List<Sentence>,
  // An opening needs every character that starts before this offset, other than white space.
  pub readonly essential_end: Size,
  // How many characters the text has up to the end of each sentence.
  char_counts: List<Size>,
}
  claim sentence.divide(@text, @sentences) and @essential_end <= @text.size
  claim @char_counts.size == @sentences.size
  claim every index, sentence in @sentences {
    sentence.end <= @text.size
      and @text.is_boundary(sentence.end)
      and @char_counts[index] == @text[..sentence.end].char_count()
  }

  claim every later in 0..@sentences.size {
    every earlier in 0..later {
      @sentences[earlier].end <= @sentences[later].end
        and @char_counts[earlier] <= @char_counts[later]
    }
  }

pub spec fn Story.has_essential_part(self, opening_size: Int) -> Bool {
  chars.are_spaces(@text, opening_size, @essential_end)
}

// Whether the opening that ends with this sentence is acceptable.
pub spec fn Story.may_end_with(self, last: Sentence) -> Bool {
  last.tie is none and @has_essential_part(last.end)
}

pub spec fn Story.never_splits(self, spans: [Span]) -> Bool {
  every sentence in @sentences {
    every span in spans {
      if span.is_split_after(sentence) { sentence.tie is not none }
    }
  }
}

pub fn new(text: Str, take sentences: List<Sentence>, essential_end: Size) -> Story {
  proved require sentence.divide(text, sentences) and essential_end <= text.size
  claim result.text == text and result.sentences == old sentences
  claim result.essential_end == essential_end

  prove every later in 0..sentences.size {
    every earlier in 0..later {
      text[..sentences[earlier].end].char_count() <= text[..sentences[later].end].char_count()
    }
  } by {
    char_counts.counts_add_up(text, sentences[earlier].end, sentences[later].end)
  }

  Story { text, char_counts: char_counts.up_to_each(text, sentences), sentences, essential_end }
}

// Returns the longest acceptable opening that's within the limit, or none if none of them fits. An
// opening is acceptable if it ends with an untied sentence, and has the essential part.
pub fn Story.trim(self, limit: Limit) -> Str? {
  claim never panics
  claim if result is some(opening) { @text.starts_with(opening) and limit.allows(opening) }
  claim if result is some(opening) {
    any sentence in @sentences { sentence.end == opening.size and @may_end_with(sentence) }
  }

  claim every sentence in @sentences {
    if @may_end_with(sentence) and limit.allows(@text[..sentence.end]) {
      result is some(opening) and opening.size >= sentence.end
    }
  }

  @longest_opening(@count_fitting(limit, 0))
}

// Returns what `trim` does for each limit, in the same order.
pub fn Story.trim_each(self, limits: [Limit]) -> List<Str?> {
  claim result.size == limits.size
  claim every index, limit in limits { result[index] == @trim(limit) }

  limits.map(limit => @trim(limit))
}

// Returns the longest acceptable opening that has at most this many sentences.
inline fn Story.longest_opening(self, count: Size) -> Str? {
  proved require count <= @sentences.size

  // If this one lacks some of the essential part, so does any that's shorter.
  last = try @sentences[..count].last_where(sentence => sentence.tie is none)
  if @is_acceptable(last) { @text[..last.end] } else { none }
}

inline fn Story.is_acceptable(self, last: Sentence) -> Bool {
  claim if @sentences.has(last) { result == @may_end_with(last) }

  last.tie is none and @essential_end <= last.next_start
}

// Whether the openings that fit are just those with at most this many sentences.
spec fn Story.fits_up_to(self, count: Int, limit: Limit, reserved: Int) -> Bool {
  every index, sentence in @sentences {
    (index < count) == (limit.size_of(@text[..sentence.end]) + reserved <= limit.most())
  }
}

// Returns how many sentences fit the limit, when this much of it is reserved for a suffix.
inline fn Story.count_fitting(self, limit: Limit, reserved: Size) -> Size {
  claim result <= @sentences.size
  claim @fits_up_to(result, limit, reserved)

  match limit {
    :bytes(most) => @sentences.partition_point(sentence => sentence.end + reserved <= most)
    :characters(most) => @char_counts.partition_point(count => count + reserved <= most)
    :utf16_units(_) | :words(_) => @measure_fitting(limit, reserved)
  }
}

// Does the same by measuring each sentence in turn. These sizes aren't kept as the characters' are,
// since that would slow the reading of every story.
fn Story.measure_fitting(self, limit: Limit, reserved: Size) -> Size {
  claim result <= @sentences.size
  claim @fits_up_to(result, limit, reserved)

  var size: Size = 0, measured_to: Size = 0
  for index, sentence in @sentences {
    invariant measured_to == if index == 0 { 0 } else { @sentences[index - 1].end }
    invariant size == limit.size_of(@text[..measured_to])
    invariant every earlier in 0..index {
      limit.size_of(@text[..@sentences[earlier].end]) + reserved <= limit.most()
    }

    proof if index > 0 { openings_grow(self, limit, index - 1, index) }
    prove every later in index + 1..@sentences.size {
      limit.size_of(@text[..sentence.end]) <= limit.size_of(@text[..@sentences[later].end])
    } by {
      openings_grow(self, limit, index, later)
    }

    // A space follows each sentence, so no word is counted twice.
    size += limit.measure(@text[measured_to..sentence.end])
    if size + reserved > limit.most() { return index }
    measured_to = sentence.end
  }

  @sentences.size
}
