// An editor may give an ending after a title, as after the Dr. of `Dr. Lee said so.` The story is
// never cut there, but the passage that it leaves is only the start of a sentence, and may lack the
// speech verb. Both rules allow for that, so that such an ending can't part a quotation from its
// speaker.

part of attribution

// Whether an editor ended it after a title. The last passage may just have broken off there.
fn Scan.is_split_at_title(self, passage: Passage) -> Bool {
  proved require @has(passage)
  claim if result { ends_in_title(@text, @end(passage), @lexicon) }

  if passage.last == @sentences.size - 1 { return false }
  word_end =
    chars.skip_back(@text, @end(passage), @start(passage), char => not chars.is_in_word(char))
  word_end > @start(passage) and titles.is_real(@text, word_end, @lexicon)
}

// Returns a passage that was split at a title, joined to the rest of its sentence. That runs on
// past any more titles, and any passages that have no words, as in `Lt. Gov. ... Ng said.`
fn Scan.rejoined(self, start: Passage) -> Passage {
  proved require @has(start)
  claim @has(result)
  claim terminates

  var piece = start
  while piece.last < @sentences.size - 1 {
    decreases @sentences.size - piece.last

    piece = @passage_from(piece.last + 1, piece.quotes_end)
    has_words = chars.has_any(@text, @start(piece), @end(piece), char => chars.is_in_word(char))
    if has_words and not @is_split_at_title(piece) { break }
  }

  Passage { ..start, last: piece.last, quotes_end: piece.quotes_end }
}
