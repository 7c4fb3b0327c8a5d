// Trims a story whose sentences and ties are known.

import ./char_counts
import ./limit { Limit }
import ./sentence { Sentence, Span }

// A story that a Desk has read. It borrows the text, and so do the openings that it returns.
pub type Story {
  pub readonly text: Str,
  pub readonly sentences: List<Sentence>,
  // How many characters the text has up to the end of each sentence.
  char_counts: List<Size>,
}
  claim @char_counts.size == @sentences.size
  claim every index, sentence in @sentences {
    sentence.end <= @text.size
      and @text.is_boundary(sentence.end)
      and @char_counts[index] == @text[..sentence.end].char_count()
  }

  claim every later in 0..@sentences.size {
    every earlier in 0..later {
      @sentences[earlier].end <= @sentences[later].end
        and @char_counts[earlier] <= @char_counts[later]
    }
  }

pub spec fn Story.never_splits(self, spans: [Span]) -> Bool {
  every sentence in @sentences {
    every span in spans {
      if span.is_split_after(sentence) { sentence.tie is not none }
    }
  }
}

pub fn new(text: Str, take sentences: List<Sentence>) -> Story {
  proved require sentence.divide(text, sentences)
  claim result.text == text and result.sentences == old sentences

  prove every later in 0..sentences.size {
    every earlier in 0..later {
      text[..sentences[earlier].end].char_count() <= text[..sentences[later].end].char_count()
    }
  } by {
    char_counts.counts_add_up(text, sentences[earlier].end, sentences[later].end)
  }

  Story { text, char_counts: char_counts.up_to_each(text, sentences), sentences }
}

// Returns the longest opening that's within the limit and ends with an untied sentence, or none if
// no such opening fits.
pub fn Story.trim(self, limit: Limit) -> Str? {
  claim never panics
  claim if result is some(opening) { @text.starts_with(opening) and limit.allows(opening) }
  claim if result is some(opening) {
    any sentence in @sentences { sentence.end == opening.size and sentence.tie is none }
  }

  claim every sentence in @sentences {
    if sentence.tie is none and limit.allows(@text[..sentence.end]) {
      result is some(opening) and opening.size >= sentence.end
    }
  }

  fitting = match limit {
    :bytes(most) => @sentences.partition_point(sentence => sentence.end <= most)
    :characters(most) => @char_counts.partition_point(count => count <= most)
    :utf16_units(_) | :words(_) => @measure_fitting(limit)
  }

  last = try @sentences[..fitting].last_where(sentence => sentence.tie is none)
  @text[..last.end]
}

// Returns what `trim` does for each limit, in the same order.
pub fn Story.trim_each(self, limits: [Limit]) -> List<Str?> {
  claim result.size == limits.size
  claim every index, limit in limits { result[index] == @trim(limit) }

  limits.map(limit => @trim(limit))
}

// Returns how many sentences fit, by measuring each in turn. These sizes aren't kept as the
// characters' are, since that would slow the reading of every story.
fn Story.measure_fitting(self, limit: Limit) -> Size {
  var size: Size = 0, measured_to: Size = 0
  for index, sentence in @sentences {
    // A space follows each sentence, so no word is counted twice.
    size += limit.measure(@text[measured_to..sentence.end])
    if size > limit.most() { return index }
    measured_to = sentence.end
  }

  @sentences.size
}
