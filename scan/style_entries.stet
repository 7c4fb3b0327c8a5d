// Tidies the entries of a Style's lists, and refuses those that could never match.

import unicode
import ./chars

// An entry of a Style that could never match, which would silently leave copy unprotected.
pub data BadEntry { entry: Text, reason: Text }

pub BadEntry is Shown {
  fn text(self) -> Text { "the style's entry \"{@entry}\" {@reason}" }
}

// An entry without its optional period.
pub fn bare(entry: Str) -> Str { entry.trim().trim_suffix(".") }

// An elision without its optional apostrophe.
pub fn elided(entry: Str) -> Str {
  entry.trim().trim_prefix("'").trim_prefix("‘").trim_prefix("’")
}

// Returns the entry's word. Every entry but an exception has to be just one.
pub fn read_word(entry: Str) -> Str fails BadEntry {
  word = bare(entry)
  if not chars.is_in_word(chars.before(word, word.size)) {
    fail BadEntry {
      entry,
      reason: "has to end in a letter or a digit, with at most a period after it",
    }
  }

  if chars.skip(word, 0, char => not char.is_space()) < word.size {
    fail BadEntry { entry, reason: "has a space, so list each of its words" }
  }

  word
}

const has_inner_mark = "has a mark inside it, so it could never match"

// Only a sentence's first word is looked up, so an opener's marks have to come first, as in 'Tis.
pub fn check_opener(entry: Str) fails BadEntry {
  word = bare(entry)
  if chars.word_end(word, chars.skip_marks(word, 0)) != word.size {
    fail BadEntry { entry, reason: has_inner_mark }
  }
}

// Only the word after a single mark that would open a quotation is looked up. So an elision's last
// mark has to be such a one, as in rock-'n.
pub fn check_elision(entry: Str) fails BadEntry {
  word = bare(elided(entry))
  var lead = word[..chars.skip_back(word, word.size, 0, char => chars.is_in_word(char))]
  mark = lead.next_back() else return
  previous = lead.next_back() else ' '
  would_open = not chars.is_in_word(previous)
    and (mark == '‘' or (mark == '\'' and previous is not '.' | '!' | '?' | ')' | ']' | ','))
  if not would_open { fail BadEntry { entry, reason: has_inner_mark } }
}

// An exception with one space between its words, and the offset of each of its stops.
pub data Exception { phrase: Text, stops: List<Size> }

pub fn read_exception(entry: Str) -> Exception fails BadEntry {
  phrase = unicode.words(entry).join(" ")
  var stops = List<Size>()
  for (offset, char) in unicode.char_indices(phrase) {
    if chars.is_stop(char) { stops.push(offset) }
  }

  if stops.is_empty() {
    fail BadEntry { entry, reason: "has no mark that could end a sentence" }
  }

  Exception { phrase, stops }
}
