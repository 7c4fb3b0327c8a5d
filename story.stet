// Trims a story whose sentences and ties are known.

import ./sentence { Sentence }

// An outlet's limit. Bytes are UTF-8's, and characters are Unicode code points.
pub type Limit = bytes(Int) | characters(Int)

// A story that a Desk has read. It borrows the text, and so do the openings that it returns.
pub type Story {
  pub readonly text: Str,
  pub readonly sentences: List<Sentence>,
  // How many characters the text has up to the end of each sentence.
  char_counts: List<Size>,
}

pub fn new(text: Str, take sentences: List<Sentence>) -> Story {
  var char_counts = List<Size>(), counted_to: Size = 0, count: Size = 0
  char_counts.reserve(sentences.size)
  for sentence in sentences {
    count += text[counted_to..sentence.end].char_count()
    counted_to = sentence.end
    char_counts.push(count)
  }

  Story { text, sentences, char_counts }
}

// Returns the longest opening that's within the limit and ends with an untied sentence, or none if
// no such opening fits.
pub fn Story.trim(self, limit: Limit) -> Str? {
  fitting = match limit {
    :bytes(most) => @sentences.partition_point(sentence => sentence.end <= most)
    :characters(most) => @char_counts.partition_point(count => count <= most)
  }

  last = try @sentences[..fitting].last_where(sentence => sentence.tie is none)
  @text[..last.end]
}

// Returns what `trim` does for each limit, in the same order.
pub fn Story.trim_each(self, limits: [Limit]) -> List<Str?> { limits.map(limit => @trim(limit)) }
