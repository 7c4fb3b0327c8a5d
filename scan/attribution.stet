// Ties a quotation that stands alone to the sentence that says who spoke, as in
// `"We will rebuild." The mayor said so twice.` It does the same for quoted words that end a
// sentence, as in `Lee is "a thief!" Ng's lawyer said.`

part attribution_claims, proofs/attribution

import ../sentence { Sentence, Span }
import ./chars { Lines }
import ./lexicon { Lexicon }
import ./quotations { are_quotations, is_quotation }
import ./speech_verbs { Verbs }
import ./titles { ends_in_title }

// Sentences that are joined by quotations, or else a single one. It's sentences[first..=last], and
// holds quotations[first_quote..quotes_end].
data Passage { first: Size, last: Size, first_quote: Size, quotes_end: Size }

type Scan {
  text: Str,
  sentences: [Sentence],
  quotations: [Span],
  lexicon: read Lexicon,
  verbs: read Verbs,
}
  claim sentence.are_laid_out(@text, @sentences)
  claim @verbs.suit(@lexicon)
  claim are_quotations(@text, @quotations)
  claim every index in 0..@sentences.size - 1 {
    @sentences[index].tie == :quotation or not @sentences[index].splits_any(@quotations)
  }

data Sides { before: Bool, after: Bool }

// The sentences need their :quotation ties already.
pub fn tie(
  edit sentences: List<Sentence>,
  text: Str,
  quotations: [Span],
  lexicon: Lexicon,
  verbs: Verbs,
) {
  spec layout = Layout { text, sentences: old sentences, quotations, lexicon }
  proved require layout.is_sound() and verbs.suit(lexicon)
  claim sentence.only_gained_ties(old sentences, sentences)
  claim layout.justifies(sentences) and layout.strands_no_quotation(sentences)
  claim terminates

  var last: Size = 0
  for index, quote in quotations {
    invariant layout.justifies(sentences) and layout.are_attributed(index, sentences)
    invariant index == quotations.size or layout.is_not_past(last, quotations[index].start)

    proof keeps_layout(layout, sentences)
    if is_mid_sentence(text, quote) {
      proof needs_no_neighbor(layout, index, sentences)
      continue
    }

    while sentences[last].end <= quote.start {
      invariant layout.is_not_past(last, quote.start)

      last += 1
    }

    scan = Scan { text, sentences, quotations, lexicon, verbs }
    last = scan.passage_end(last)
    if index + 1 < quotations.size and quotations[index + 1].start < sentences[last].end {
      proof settles(layout, index, sentences, passage_start(old sentences, last), last)
      continue
    }

    passage = scan.passage_to(last, index + 1)
    prove layout.is_passage(passage.first, last)
    if not scan.ends_with_quotation(passage) {
      proof settles(layout, index, sentences, passage.first, last)
      continue
    }

    sides = scan.needed_sides(passage)
    spec earlier = sentences
    if sides.before { sentences[passage.first - 1].tie = :attribution }
    if sides.after { sentences[passage.last].tie = :attribution }
    proof ties_are_right(layout, index, earlier, sentences, passage, sides)
  }
}

// Whether it ends as most do, in a comma and then a word, as in `"We ran," Lee said.`
inline fn is_mid_sentence(text: [u8], quote: Span) -> Bool {
  if not (4 <= quote.end <= text.size - 2) { return false }

  // A curly mark has 0x80 as its middle byte.
  mark_size = if text[quote.end - 1] < 0x80 { 1 } else { 2 + Int(text[quote.end - 2] == 0x80) }
  (text[quote.end - mark_size - 1] == ',')
    & (text[quote.end] == ' ')
    & chars.is_ascii_in_word(text[quote.end + 1])
}

// Returns the last sentence of this one's passage.
inline fn Scan.passage_end(self, member: Size) -> Size {
  proved require member < @sentences.size
  claim member <= result < @sentences.size
  claim result == @sentences.size - 1 or @sentences[result].tie != :quotation
  claim every index in member..result { @sentences[index].tie == :quotation }

  var last = member
  while @sentences[last].tie is some(:quotation) and last < @sentences.size - 1 { last += 1 }
  last
}

// Returns the passage that ends with this sentence.
inline fn Scan.passage_to(self, last: Size, quotes_end: Size) -> Passage {
  proved require last < @sentences.size and quotes_end <= @quotations.size
  claim @has(result) and result.last == last and result.quotes_end == quotes_end
  claim result.first == 0 or @sentences[result.first - 1].tie != :quotation
  claim every index in result.first..last { @sentences[index].tie == :quotation }
  claim every index in 0..result.first_quote { @quotations[index].end <= @start(result) }

  var first = last, first_quote = quotes_end
  while first > 0 and @sentences[first - 1].tie is some(:quotation) { first -= 1 }
  previous_end = if first > 0 { @sentences[first - 1].end } else { 0 }
  while first_quote > 0 and @quotations[first_quote - 1].start >= previous_end { first_quote -= 1 }
  Passage { first, last, first_quote, quotes_end }
}

// Returns the passage that starts with this sentence.
inline fn Scan.passage_from(self, first: Size, first_quote: Size) -> Passage {
  proved require first < @sentences.size and first_quote <= @quotations.size
  claim @has(result) and result.first == first and result.first_quote == first_quote
  claim result.last == @passage_end(first)
  claim every index in first_quote..result.quotes_end { @quotations[index].start < @end(result) }
  claim every index in result.quotes_end..@quotations.size {
    @end(result) <= @quotations[index].start
  }

  last = @passage_end(first)
  var quotes_end = first_quote
  while quotes_end < @quotations.size and @quotations[quotes_end].start < @sentences[last].end {
    quotes_end += 1
  }

  Passage { first, last, first_quote, quotes_end }
}

inline fn Scan.start(self, passage: Passage) -> Size { @sentences[passage.first].start }
inline fn Scan.end(self, passage: Passage) -> Size { @sentences[passage.last].end }

// Whether the passage's last quotation is closed, and has no word after it.
inline fn Scan.ends_with_quotation(self, passage: Passage) -> Bool {
  proved require @has(passage) and passage.quotes_end > 0

  end = @quotations[passage.quotes_end - 1].end
  end <= @text.size and not chars.has_any(@text, end, @end(passage), char => chars.is_in_word(char))
}

// The sides on which it has to keep its neighbor.
inline fn Scan.needed_sides(self, passage: Passage) -> Sides {
  proved require @is_whole(passage) and passage.quotes_end > 0
  spec index = passage.quotes_end - 1
  proved require @layout().is_last_in(index, passage.first, passage.last)
  claim @layout().are_needed_sides(result, index, passage.first, passage.last)

  var sides = Sides { before: false, after: false }
  if @stands_alone(passage) { sides = @attributing_sides(passage) }
  Sides { ..sides, after: sides.after or (@lacks_speaker(passage) and @speaks_next(passage)) }
}

// Whether it stops in mid-paragraph on a quoted word, with no speech verb in that paragraph.
inline fn Scan.lacks_speaker(self, passage: Passage) -> Bool {
  proved require @is_whole(passage)
  claim result == @layout().lacks_speaker(passage.first, passage.last)

  if not @near_sides(passage).after { return false }
  end = @end(passage)
  start = @below_headline(passage, end)
  word_end = chars.skip_back(@text, end, start, char => not chars.is_in_word(char))
  word_end > start
    and @quotations[passage.first_quote..passage.quotes_end].any(
      quote => quote.start < word_end <= quote.end
    )
    and not @has_speech_verb(passage, start, end)
}

// Whether the next passage has a speech verb in this one's paragraph. If an editor split that after
// a title, the rest of it counts too.
fn Scan.speaks_next(self, passage: Passage) -> Bool {
  proved require @is_whole(passage) and @layout().lacks_speaker(passage.first, passage.last)
  claim result or not @layout().needs_next(passage.first, passage.last)
  claim if result { @layout().may_need_next(passage.first, passage.last) }
  claim terminates

  is_tied_anyway = @is_split_at_title(passage)
  var next = passage, is_after_title = false
  while @near_sides(next).after {
    decreases @sentences.size - next.last
    invariant (next == passage and not is_after_title)
      or (next.last > passage.last
        and @layout().may_need_next(passage.first, passage.last)
        and not @layout().needs_next(passage.first, passage.last))

    next = @passage_from(next.last + 1, next.quotes_end)
    end = chars.next_paragraph(@text[..@end(next)], @start(next), @lexicon.lines)
    if @has_speech_verb(next, @start(next), end) { return true }
    if chars.has_any(@text, @start(next), end, char => chars.is_in_word(char)) {
      is_after_title = @is_split_at_title(next)
    }

    // One that ends in a title is tied anyway, so a long row of those isn't read again for each.
    if end < @end(next) or not is_after_title or is_tied_anyway { break }
  }

  false
}

// Whether none of the passage's own words follow its last quotation, or introduce it. One that's
// never closed can't go out, so it needs no attribution.
inline fn Scan.stands_alone(self, passage: Passage) -> Bool {
  proved require @has(passage) and passage.quotes_end > 0
  spec span = @quotations[passage.quotes_end - 1]
  spec is_first = chars.has_no_word(@text, @start(passage), span.start)
  spec is_last = span.end <= @text.size and chars.has_no_word(@text, span.end, @end(passage))
  spec follows_another = follows_quotation(@text, @quotations, span.start)
  claim if result {
    is_last and (is_first or follows_another or is_set_off(@text, span.start))
  } else {
    not (is_first and is_last)
  }

  if not @ends_with_quotation(passage) { return false }

  // Quoted words introduce nothing, so in `"Shame," "Resign."` it looks before both.
  var word_end = @quotations[passage.quotes_end - 1].end
  for done, quote in reverse @quotations[..passage.quotes_end] {
    invariant if done == passage.quotes_end {
      word_end == span.end
    } else {
      not is_first
        and word_end <= span.start
        and (follows_another or chars.has_no_word(@text, word_end, span.start))
    }

    if quote.end < word_end { break }
    if quote.start >= word_end { continue }
    word_end =
      chars.skip_back(@text, quote.start, @start(passage), char => not chars.is_in_word(char))
    if word_end <= @start(passage) { return true }

    // The words before it may be a dateline, a headline, or a sentence that ends like "the U.S."
    starts_paragraph = chars.has_any(@text, word_end, quote.start, char => char == '\n')
      and chars.next_paragraph(@text[..quote.end], word_end, @lexicon.lines) <= quote.start
    if starts_paragraph
        and not chars.has_any(@text, word_end, quote.start, char => char is ':' | ',') {
      return true
    }

    if starts_paragraph
        or chars.has_any(@text, word_end, quote.start, char => chars.is_dash(char) or char == '.') {
      return not @has_speech_verb(passage, @below_headline(passage, word_end), @end(passage))
    }
  }

  false
}

// A paragraph that has only quotations also needs a neighbor of its own.
inline fn Scan.attributing_sides(self, quote: Passage) -> Sides {
  proved require @has(quote)
  claim @layout().are_right_sides(result, quote.first, quote.last)

  sides = @likely_sides(quote)
  paragraph = @quoted_paragraph(quote) else return sides
  outer = @likely_sides(paragraph)
  Sides {
    before: sides.before or (outer.before and paragraph.first == quote.first),
    after: sides.after or (outer.after and paragraph.last == quote.last),
  }
}

// If this passage is at one end of a paragraph of several, and they all stand alone, returns them
// as one.
fn Scan.quoted_paragraph(self, quote: Passage) -> Passage? {
  proved require @has(quote)
  claim if result is some(paragraph) { @has(paragraph) }
  claim terminates

  if @near_sides(quote).before == @near_sides(quote).after { return none }
  var run = quote
  while @near_sides(run).before {
    decreases run.first

    previous = @passage_to(run.first - 1, run.first_quote)
    if previous.first_quote == previous.quotes_end or not @stands_alone(previous) { return none }
    (run.first, run.first_quote) = (previous.first, previous.first_quote)
  }

  while @near_sides(run).after {
    decreases @sentences.size - run.last

    next = @passage_from(run.last + 1, run.quotes_end)
    if next.first_quote == next.quotes_end or not @stands_alone(next) { return none }
    (run.last, run.quotes_end) = (next.last, next.quotes_end)
  }

  run
}

// Prefers a neighbor in the quotation's own paragraph, and then one with a speech verb. If that
// doesn't settle it, both are kept.
inline fn Scan.likely_sides(self, quote: Passage) -> Sides {
  proved require @has(quote)
  claim @layout().are_right_sides(result, quote.first, quote.last)

  exists = Sides { before: quote.first > 0, after: quote.last < @sentences.size - 1 }
  if not (exists.before and exists.after) { return exists }
  near = @near_sides(quote)
  if near.before != near.after { return near }

  previous = @passage_to(quote.first - 1, quote.first_quote)
  next = @passage_from(quote.last + 1, quote.quotes_end)
  speaks = Sides {
    before: @has_speech_verb(previous, @start(previous), @end(previous)),
    after: @has_speech_verb(next, @start(next), @end(next)),
  }

  if speaks.before == speaks.after { return Sides { before: true, after: true } }

  // In `"Why?" Lee mused.`, the sentence goes on whether or not its verb is listed. And a
  // headline's verb is no reason to let go of what follows.
  Sides {
    before: speaks.before,
    after: speaks.after
      or (near.after and @is_question_or_cry(quote))
      or not @has_speech_verb(previous, @below_headline(previous, @end(previous)), @end(previous))
      or @is_split_at_title(next),
  }
}

// Whether an editor ended it after a title, as in `Dr. Lee said so.` Its verb may be yet to come.
fn Scan.is_split_at_title(self, passage: Passage) -> Bool {
  proved require @has(passage)
  claim if result { ends_in_title(@text, @end(passage), @lexicon) }

  if passage.last == @sentences.size - 1 { return false }
  word_end =
    chars.skip_back(@text, @end(passage), @start(passage), char => not chars.is_in_word(char))
  word_end > @start(passage) and titles.is_real(@text, word_end, @lexicon)
}

// The sides on which it has a neighbor in its own paragraph.
inline fn Scan.near_sides(self, passage: Passage) -> Sides {
  proved require @has(passage)

  Sides {
    before: passage.first > 0 and @runs_on(passage.first - 1),
    after: passage.last < @sentences.size - 1 and @runs_on(passage.last),
  }
}

// Whether the sentence after this one is in the same paragraph.
inline fn Scan.runs_on(self, index: Size) -> Bool {
  not chars.breaks_paragraph(
    @text[@sentences[index].end..@sentences[index].next_start],
    @lexicon.lines,
  )
}

fn Scan.is_question_or_cry(self, passage: Passage) -> Bool {
  proved require @has(passage)

  end = chars.skip_back(
    @text,
    @end(passage),
    @start(passage),
    char => chars.is_closer(char) or char.is_space(),
  )
  chars.before(@text, end) is '?' | '!'
}

// Returns the start of the passage's last paragraph before this offset.
inline fn Scan.below_headline(self, passage: Passage, to: Size) -> Size {
  proved require @has(passage) and @text.is_boundary(to)

  chars.last_paragraph(@text, @start(passage), to, @lexicon.lines)
}

// Only the passage's words that are in text[start..end], and outside quotations, count.
fn Scan.has_speech_verb(self, passage: Passage, start: Size, end: Size) -> Bool {
  proved require @has(passage) and end <= @text.size
  claim result or not has_unquoted_verb(@text, start, end, @quotations, @lexicon)
  spec is_inside = @is_whole(passage) and @start(passage) <= start and end <= @end(passage)
  claim if result and is_inside { has_unquoted_verb(@text, start, end, @quotations, @lexicon) }

  var from = start
  for done, quote in @quotations[passage.first_quote..passage.quotes_end] {
    invariant start <= from
    invariant if is_inside {
      every index in 0..passage.first_quote + done { @quotations[index].end <= from }
    }

    if @verbs.are_in(@text, from, min(quote.start, end), @lexicon) { return true }
    from = max(from, quote.end)
  }

  @verbs.are_in(@text, from, end, @lexicon)
}
