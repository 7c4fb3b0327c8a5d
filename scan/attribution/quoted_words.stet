// The rule for quoted words. A sentence that ends on some, and has no speech verb of its own, keeps
// the next one in its paragraph if that has one, as in `Lee is "a thief!" Ng's lawyer said.`

part of attribution

// Whether it stops in mid-paragraph on a quoted word, with no speech verb in that paragraph.
inline fn Scan.lacks_speaker(self, passage: Passage) -> Bool {
  proved require @is_whole(passage)
  claim result == @layout().lacks_speaker(passage.first, passage.last)

  if not @near_sides(passage).after { return false }
  end = @end(passage)
  start = @last_paragraph_start(passage, end)
  word_end = chars.skip_back(@text, end, start, char => not chars.is_in_word(char))
  word_end > start
    and @quotations[passage.first_quote..passage.quotes_end].any(
      quote => quote.start < word_end <= quote.end
    )
    and not @has_speech_verb(passage, start, end)
}

// Whether the next passage has a speech verb in this one's paragraph. If an editor split that after
// a title, the rest of it counts too.
fn Scan.speaks_next(self, passage: Passage) -> Bool {
  proved require @is_whole(passage) and @layout().lacks_speaker(passage.first, passage.last)
  claim result or not @layout().needs_next(passage.first, passage.last)
  claim if result { @layout().may_need_next(passage.first, passage.last) }
  claim terminates

  next = @passage_from(passage.last + 1, passage.quotes_end)
  if @first_paragraph_speaks(next) { return true }

  // If this passage ends in a title too, it's tied anyway, so a long row of those isn't read again
  // for each.
  @is_split_at_title(next)
    and not @is_split_at_title(passage)
    and @first_paragraph_speaks(@rejoined(next))
}

inline fn Scan.first_paragraph_speaks(self, passage: Passage) -> Bool {
  proved require @has(passage)

  end = chars.next_paragraph(@text[..@end(passage)], @start(passage), @lexicon.lines)
  @has_speech_verb(passage, @start(passage), end)
}
