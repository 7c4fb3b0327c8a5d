// The rule for quoted words. A sentence that ends on some, and has no speech verb of its own, keeps
// the next one in its paragraph if that has one, as in `Lee is "a thief!" Ng's lawyer said.`

part of attribution

// Whether it stops in mid-paragraph on a quoted word, with no speech verb in that paragraph.
inline fn Scan.lacks_speaker(self, passage: Passage) -> Bool {
  proved require @is_whole(passage)
  claim result == @layout().lacks_speaker(passage.first, passage.last)

  if not @near_sides(passage).after { return false }
  end = @end(passage)
  start = @last_paragraph_start(passage, end)
  word_end = chars.skip_back(@text, end, start, char => not chars.is_in_word(char))
  word_end > start
    and @quotations[passage.first_quote..passage.quotes_end].any(
      quote => quote.start < word_end <= quote.end
    )
    and not @has_speech_verb(passage, start, end)
}

// Whether the next passage has a speech verb in this one's paragraph. If an editor split that after
// a title, the rest of it counts too.
fn Scan.speaks_next(self, passage: Passage) -> Bool {
  proved require @is_whole(passage) and @layout().lacks_speaker(passage.first, passage.last)
  claim result or not @layout().needs_next(passage.first, passage.last)
  claim if result { @layout().may_need_next(passage.first, passage.last) }
  claim terminates

  is_tied_anyway = @is_split_at_title(passage)
  var next = passage, is_after_title = false
  while @near_sides(next).after {
    decreases @sentences.size - next.last
    invariant (next == passage and not is_after_title)
      or (next.last > passage.last
        and @layout().may_need_next(passage.first, passage.last)
        and not @layout().needs_next(passage.first, passage.last))

    next = @passage_from(next.last + 1, next.quotes_end)
    end = chars.next_paragraph(@text[..@end(next)], @start(next), @lexicon.lines)
    if @has_speech_verb(next, @start(next), end) { return true }
    if chars.has_any(@text, @start(next), end, char => chars.is_in_word(char)) {
      is_after_title = @is_split_at_title(next)
    }

    // One that ends in a title is tied anyway, so a long row of those isn't read again for each.
    if end < @end(next) or not is_after_title or is_tied_anyway { break }
  }

  false
}
