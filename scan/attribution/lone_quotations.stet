// The rule for lone quotations. One that has no attribution in its own sentences keeps the neighbor
// that's likeliest to say who spoke, as in `"We will rebuild." The mayor said so twice.`

part of attribution

// Whether none of the passage's own words follow its last quotation, or introduce it. One that's
// never closed can't go out, so it needs no attribution.
inline fn Scan.stands_alone(self, passage: Passage) -> Bool {
  proved require @has(passage) and passage.quotes_end > 0
  spec span = @quotations[passage.quotes_end - 1]
  spec is_first = chars.has_no_word(@text, @start(passage), span.start)
  spec is_last = span.end <= @text.size and chars.has_no_word(@text, span.end, @end(passage))
  spec follows_another = follows_quotation(@text, @quotations, span.start)
  claim if result {
    is_last and (is_first or follows_another or is_set_off(@text, span.start))
  } else {
    not (is_first and is_last)
  }

  if not @ends_with_quotation(passage) { return false }
  match @lead_to_row(passage) {
    :nothing | :headline => true
    :set_off(word_end) =>
      not @has_speech_verb(passage, @last_paragraph_start(passage, word_end), @end(passage))
    :running_words(_) => false
  }
}

// The words that come before a quotation in its passage. An offset is where they end.
type Lead =
  | nothing
  // They're in an earlier paragraph, and no colon or comma leads on from them.
  | headline
  // A dash, a period or a new paragraph sets them off. They may be a dateline, or a sentence that
  // ends like "the U.S.", so they only introduce the quotation if they have a speech verb.
  | set_off(Size)
  // They run straight into it.
  | running_words(Size)

// Quoted words introduce nothing, so in a row like `"Shame," "Resign."` this looks before both.
inline fn Scan.lead_to_row(self, passage: Passage) -> Lead {
  proved require @has(passage) and passage.quotes_end > 0 and @ends_with_quotation(passage)

  last = @quotations[passage.quotes_end - 1]
  var word_end = last.end
  for done, quote in reverse @quotations[..passage.quotes_end] {
    invariant if done == passage.quotes_end {
      word_end == last.end
    } else {
      not chars.has_no_word(@text, @start(passage), last.start)
        and 0 <= word_end <= last.start
        and (follows_quotation(@text, @quotations, last.start)
          or chars.has_no_word(@text, word_end, last.start))
    }

    if quote.end < word_end { break }
    if quote.start >= word_end { continue }
    lead = @lead_to(passage, quote)
    :running_words(end) = lead else return lead
    word_end = end
  }

  :running_words(word_end)
}

inline fn Scan.lead_to(self, passage: Passage, quote: Span) -> Lead {
  word_end =
    chars.skip_back(@text, quote.start, @start(passage), char => not chars.is_in_word(char))
  if word_end <= @start(passage) { return :nothing }

  starts_paragraph = chars.has_any(@text, word_end, quote.start, char => char == '\n')
    and chars.next_paragraph(@text[..quote.end], word_end, @lexicon.lines) <= quote.start
  if starts_paragraph {
    leads_on = chars.has_any(@text, word_end, quote.start, char => char is ':' | ',')
    return if leads_on { :set_off(word_end) } else { :headline }
  }

  is_apart = chars.has_any(@text, word_end, quote.start, char => chars.is_dash(char) or char == '.')
  if is_apart { :set_off(word_end) } else { :running_words(word_end) }
}

// The sides on which a passage that stands alone keeps its neighbor. A paragraph that has only
// quotations also needs a neighbor of its own.
inline fn Scan.ties_for_lone_quotation(self, quote: Passage) -> Sides {
  proved require @has(quote)
  claim @layout().are_right_sides(result, quote.first, quote.last)

  sides = @choose_neighbors(quote)
  paragraph = @quoted_paragraph(quote) else return sides
  outer = @choose_neighbors(paragraph)
  Sides {
    before: sides.before or (outer.before and paragraph.first == quote.first),
    after: sides.after or (outer.after and paragraph.last == quote.last),
  }
}

// If this passage is at one end of a paragraph of several, and they all stand alone, returns them
// as one.
fn Scan.quoted_paragraph(self, quote: Passage) -> Passage? {
  proved require @has(quote)
  claim if result is some(paragraph) { @has(paragraph) }
  claim terminates

  if @near_sides(quote).before == @near_sides(quote).after { return none }
  var run = quote
  while @near_sides(run).before {
    decreases run.first

    previous = @passage_to(run.first - 1, run.first_quote)
    if previous.first_quote == previous.quotes_end or not @stands_alone(previous) { return none }
    (run.first, run.first_quote) = (previous.first, previous.first_quote)
  }

  while @near_sides(run).after {
    decreases @sentences.size - run.last

    next = @passage_from(run.last + 1, run.quotes_end)
    if next.first_quote == next.quotes_end or not @stands_alone(next) { return none }
    (run.last, run.quotes_end) = (next.last, next.quotes_end)
  }

  run
}

// Prefers a neighbor in the quotation's own paragraph, and then one with a speech verb. If that
// doesn't settle it, both are kept.
inline fn Scan.choose_neighbors(self, quote: Passage) -> Sides {
  proved require @has(quote)
  claim @layout().are_right_sides(result, quote.first, quote.last)

  exists = Sides { before: quote.first > 0, after: quote.last < @sentences.size - 1 }
  if not (exists.before and exists.after) { return exists }
  near = @near_sides(quote)
  if near.before != near.after { return near }

  previous = @passage_to(quote.first - 1, quote.first_quote)
  next = @passage_from(quote.last + 1, quote.quotes_end)
  speaks = Sides {
    before: @has_speech_verb(previous, @start(previous), @end(previous)),
    after: @has_speech_verb(next, @start(next), @end(next)),
  }

  if speaks.before == speaks.after { return Sides { before: true, after: true } }
  Sides { ..speaks, after: speaks.after or @may_still_attribute(previous, quote, next) }
}

// Whether the next passage may say who spoke, though only the previous one has a speech verb.
inline fn Scan.may_still_attribute(self, previous: Passage, quote: Passage, next: Passage) -> Bool {
  proved require @has(previous) and @has(quote) and @has(next)

  // In `"Why?" Lee mused.`, the sentence goes on whether or not its verb is listed.
  if @near_sides(quote).after and @is_question_or_cry(quote) { return true }

  // A verb that's only in a headline attributes nothing.
  end = @end(previous)
  if not @has_speech_verb(previous, @last_paragraph_start(previous, end), end) { return true }

  // The next one's verb may be yet to come.
  @is_split_at_title(next)
}

fn Scan.is_question_or_cry(self, passage: Passage) -> Bool {
  proved require @has(passage)

  end = chars.skip_back(
    @text,
    @end(passage),
    @start(passage),
    char => chars.is_closer(char) or char.is_space(),
  )
  chars.before(@text, end) is '?' | '!'
}
