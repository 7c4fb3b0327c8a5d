// Checks the endings that an editor gives, and splits a story's sentences at them.

import ../sentence { Sentence }
import ./chars
import ./lexicon { Lexicon }

// An offset at which no sentence can end, as one made for an earlier update may be.
pub data BadEnding { offset: Int, story_size: Size }

BadEnding is Shown {
  fn text(self) -> Text {
    "no sentence can end at offset {@offset} in this story of {@story_size} bytes"
  }
}

// Returns the endings in rising order, with no repeats. Fails at the list's first bad one.
pub fn checked(text: Str, endings: [Int]) -> List<Int> fails BadEnding {
  // A repeat isn't checked again, since it may follow a long row of closing marks.
  var seen = Set<Int>()
  for offset in endings {
    if seen.add(offset) and not may_end(text, offset) {
      fail BadEnding { offset, story_size: text.size }
    }
  }

  seen.keys().sorted()
}

fn may_end(text: Str, offset: Int) -> Bool {
  if not text.is_boundary(offset) or chars.before(text, offset).is_space() { return false }

  // The last sentence needs no stop.
  next_start = chars.skip_spaces(text, offset)
  if next_start == text.size { return true }
  stop_end = chars.skip_back(text, offset, 0, char => chars.is_closer(char))
  next_start > offset and chars.is_stop(chars.before(text, stop_end))
}

// Returns the sentences that were found, each split at the checked endings that are inside it.
pub fn split(text: Str, found: [Sentence], endings: [Int]) -> List<Sentence> {
  var sentences = List<Sentence>(), next: Size = 0
  for whole in found {
    var start = whole.start
    while endings.get(next) is some(end) and end <= whole.end {
      if end < whole.end {
        next_start = chars.skip_spaces(text, end)
        sentences.push(Sentence { start, end, next_start })
        start = next_start
      }

      next += 1
    }

    sentences.push(Sentence { ..whole, start })
  }

  sentences
}

// Ties each sentence whose last word is a title. That reason comes before any that it had.
pub fn tie_titles(edit sentences: List<Sentence>, text: Str, lexicon: Lexicon) {
  var searched_to: Size = 0, word_end: Size = 0
  for edit cut in sentences {
    // Stopping at the sentence before keeps a long row of periods from being read again for each.
    reached = chars.skip_back(text, cut.end, searched_to, char => not chars.is_in_word(char))
    if reached > searched_to { word_end = reached }
    searched_to = cut.end
    if lexicon.has(:title, text, word_end) { cut.tie = :title }
  }
}
