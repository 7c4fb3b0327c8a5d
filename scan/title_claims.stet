// The terms of the claims about titles.

part of titles

// Where title[..size] starts, if it ends at this offset of the text.
pub spec fn start_of(title: Str, size: Int, text: Str, end: Int) -> Int? {
  if size <= 0 { return end }
  (listed, written) = (chars.holding(title, size - 1), chars.holding(text, end - 1))
  if end <= 0 or not are_alike(listed, written) { return none }
  start_of(title, size - listed.utf8_size(), text, end - written.utf8_size())
}

// Whether a spelling of this title ends at this offset, as a whole word.
pub spec fn spells_title(title: Str, text: Str, end: Int) -> Bool {
  start_of(title, title.size, text, end) is some(start)
    and matching.is_whole(title, text, start, end)
}

// If the title that ends at this offset is joined to a word, this is where that word ends.
pub spec fn joint_before(title: Str, text: Str, end: Int) -> Int? {
  require text.size <= Size.max_items()

  start = try start_of(title, title.size, text, end)
  if text.is_boundary(start) and is_joined(text, start) { start - 1 } else { none }
}

pub spec fn spells_real(title: Str, text: Str, end: Int, lexicon: Lexicon) -> Bool {
  require text.size <= Size.max_items()

  spells_title(title, text, end)
    and (joint_before(title, text, end) is not some(joint) or lexicon.lists(:title, text, joint))
}

// What `is_real` answers, with no hashing.
pub spec fn lists_real(text: Str, end: Int, lexicon: Lexicon) -> Bool {
  opaque

  require text.size <= Size.max_items()

  text.is_boundary(end) and any listing in lexicon.all() {
    listing.kind is :title and spells_real(listing.before, text, end, lexicon)
  }
}

// Whether the last word of text[..end] is a real title, whatever marks follow it. This goes by the
// lexicon's entries, as the code does. `Desk.ends_in_title` says the same of a desk's titles as
// words, and `finds_every_title` proves that the two agree.
pub spec fn ends_in_title(text: Str, end: Size, lexicon: Lexicon) -> Bool {
  opaque

  require text.size <= Size.max_items()

  text.is_boundary(end) and lists_real(text, chars.last_word_end(text, end), lexicon)
}

pub spec fn has_last_word(text: Str, end: Size, word: Str) -> Bool {
  require text.size <= Size.max_items()

  text.is_boundary(end) and spells_title(word, text, chars.last_word_end(text, end))
}

// If that word is joined to the one before it, this is where that one ends.
pub spec fn last_joint(text: Str, end: Size, word: Str) -> Int? {
  require text.size <= Size.max_items()

  if not text.is_boundary(end) { return none }
  joint_before(word, text, chars.last_word_end(text, end))
}
