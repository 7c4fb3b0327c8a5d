// Ties a quotation that stands alone to the sentence that says who spoke, as in
// `"We will rebuild." The mayor said so twice.`

part attribution_claims, proofs/attribution

import ../sentence { Sentence, Span }
import ./chars
import ./lexicon { Lexicon }
import ./quotations { are_quotations, is_quotation }
import ./speech_verbs { Verbs }

// Sentences that are joined by quotations, or else a single one. It's sentences[first..=last], and
// holds quotations[first_quote..quotes_end].
data Passage { first: Size, last: Size, first_quote: Size, quotes_end: Size }

type Scan {
  text: Str,
  sentences: [Sentence],
  quotations: [Span],
  lexicon: read Lexicon,
  verbs: read Verbs,
}
  claim sentence.are_laid_out(@text, @sentences)
  claim @verbs.suit(@lexicon)
  claim every quote in @quotations { is_quotation(@text, quote) }

data Sides { before: Bool, after: Bool }

// The sentences need their :quotation ties already.
pub fn tie(
  edit sentences: List<Sentence>,
  text: Str,
  quotations: [Span],
  lexicon: Lexicon,
  verbs: Verbs,
) {
  spec layout = Layout { text, sentences: old sentences, quotations, lexicon }
  proved require layout.is_sound() and verbs.suit(lexicon)
  claim sentence.only_gained_ties(old sentences, sentences)
  claim layout.justifies(sentences) and layout.strands_no_quotation(sentences)
  claim terminates

  var last: Size = 0
  for index, quote in quotations {
    invariant layout.justifies(sentences) and layout.are_attributed(index, sentences)
    invariant index == quotations.size or layout.is_not_past(last, quotations[index].start)

    proof keeps_layout(layout, sentences)
    if is_mid_sentence(text, quote) {
      proof needs_no_neighbor(layout, index, sentences)
      continue
    }

    while sentences[last].end <= quote.start {
      invariant layout.is_not_past(last, quote.start)

      last += 1
    }

    scan = Scan { text, sentences, quotations, lexicon, verbs }
    last = scan.passage_end(last)
    if index + 1 < quotations.size and quotations[index + 1].start < sentences[last].end {
      proof settles(layout, index, sentences, passage_start(old sentences, last), last)
      continue
    }

    passage = scan.passage_to(last, index + 1)
    prove layout.is_passage(passage.first, last)
    if not scan.stands_alone(passage) {
      proof settles(layout, index, sentences, passage.first, last)
      continue
    }

    sides = scan.attributing_sides(passage)
    spec earlier = sentences
    if sides.before { sentences[passage.first - 1].tie = :attribution }
    if sides.after { sentences[passage.last].tie = :attribution }
    proof ties_are_right(layout, index, earlier, sentences, passage, sides)
  }
}

// Whether it ends as most do, in a comma and then a word, as in `"We ran," Lee said.`
inline fn is_mid_sentence(text: [u8], quote: Span) -> Bool {
  if not (4 <= quote.end <= text.size - 2) { return false }

  // A curly mark has 0x80 as its middle byte.
  mark_size = if text[quote.end - 1] < 0x80 { 1 } else { 2 + Int(text[quote.end - 2] == 0x80) }
  (text[quote.end - mark_size - 1] == ',')
    & (text[quote.end] == ' ')
    & chars.is_ascii_in_word(text[quote.end + 1])
}

// Returns the last sentence of this one's passage.
inline fn Scan.passage_end(self, member: Size) -> Size {
  proved require member < @sentences.size
  claim member <= result < @sentences.size
  claim result == @sentences.size - 1 or @sentences[result].tie != :quotation
  claim every index in member..result { @sentences[index].tie == :quotation }

  var last = member
  while @sentences[last].tie is some(:quotation) and last < @sentences.size - 1 { last += 1 }
  last
}

// Returns the passage that ends with this sentence.
inline fn Scan.passage_to(self, last: Size, quotes_end: Size) -> Passage {
  proved require last < @sentences.size and quotes_end <= @quotations.size
  claim @has(result) and result.last == last and result.quotes_end == quotes_end
  claim result.first == 0 or @sentences[result.first - 1].tie != :quotation
  claim every index in result.first..last { @sentences[index].tie == :quotation }

  var first = last, first_quote = quotes_end
  while first > 0 and @sentences[first - 1].tie is some(:quotation) { first -= 1 }
  previous_end = if first > 0 { @sentences[first - 1].end } else { 0 }
  while first_quote > 0 and @quotations[first_quote - 1].start >= previous_end { first_quote -= 1 }
  Passage { first, last, first_quote, quotes_end }
}

// Returns the passage that starts with this sentence.
inline fn Scan.passage_from(self, first: Size, first_quote: Size) -> Passage {
  proved require first < @sentences.size and first_quote <= @quotations.size
  claim @has(result) and result.first == first

  last = @passage_end(first)
  var quotes_end = first_quote
  while quotes_end < @quotations.size and @quotations[quotes_end].start < @sentences[last].end {
    quotes_end += 1
  }

  Passage { first, last, first_quote, quotes_end }
}

inline fn Scan.start(self, passage: Passage) -> Size { @sentences[passage.first].start }
inline fn Scan.end(self, passage: Passage) -> Size { @sentences[passage.last].end }

// Whether none of the passage's own words follow its last quotation, or introduce it.
inline fn Scan.stands_alone(self, passage: Passage) -> Bool {
  proved require @has(passage) and passage.quotes_end > 0
  spec span = @quotations[passage.quotes_end - 1]
  spec is_first = chars.has_no_word(@text, @start(passage), span.start)
  spec is_last = chars.has_no_word(@text, span.end, @end(passage))
  claim if result {
    is_last and (is_first or is_set_off(@text, span.start))
  } else {
    not (is_first and is_last)
  }

  quote = @quotations[passage.quotes_end - 1]
  if chars.has_any(@text, quote.end, @end(passage), char => chars.is_in_word(char)) { return false }
  if quote.start <= @start(passage) { return true }

  lead_start =
    chars.skip_back(@text, quote.start, @start(passage), char => not chars.is_in_word(char))
  if lead_start == @start(passage) { return true }

  // The words before it may be a dateline, a headline, or a sentence that ends like "the U.S."
  proof break_sets_off(@text, quote.start)
  is_apart = chars.has_any(@text, lead_start, quote.start, char => char is '-' | '–' | '—' | '.')
    or chars.breaks_paragraph(@text[chars.skip_spaces_back(@text, quote.start)..quote.start])

  is_apart and not @has_speech_verb(passage)
}

// Prefers a neighbor in the quotation's own paragraph, and then one with a speech verb. If that
// doesn't settle it, both are kept.
inline fn Scan.attributing_sides(self, quote: Passage) -> Sides {
  proved require @has(quote)
  claim Layout {
    text: @text,
    sentences: @sentences,
    quotations: @quotations,
    lexicon: @lexicon,
  }.are_right_sides(result, quote.first, quote.last)

  exists = Sides { before: quote.first > 0, after: quote.last < @sentences.size - 1 }
  if not (exists.before and exists.after) { return exists }
  near = Sides { before: @runs_on(quote.first - 1), after: @runs_on(quote.last) }
  if near.before != near.after { return near }

  previous = @passage_to(quote.first - 1, quote.first_quote)
  next = @passage_from(quote.last + 1, quote.quotes_end)
  speaks = Sides { before: @has_speech_verb(previous), after: @has_speech_verb(next) }
  if speaks.before == speaks.after { return Sides { before: true, after: true } }

  // In `"Why?" Lee mused.`, the sentence goes on whether or not its verb is listed.
  Sides {
    before: speaks.before,
    after: speaks.after or (near.after and @is_question_or_cry(quote)),
  }
}

// Whether the sentence after this one is in the same paragraph.
inline fn Scan.runs_on(self, index: Size) -> Bool {
  not chars.breaks_paragraph(@text[@sentences[index].end..@sentences[index].next_start])
}

fn Scan.is_question_or_cry(self, passage: Passage) -> Bool {
  proved require @has(passage)

  end = chars.skip_back(@text, @end(passage), @start(passage), char => chars.is_closer(char))
  chars.before(@text, end) is '?' | '!'
}

// Only words outside quotations count.
fn Scan.has_speech_verb(self, passage: Passage) -> Bool {
  proved require @has(passage)
  claim result
    or not has_unquoted_verb(@text, @start(passage), @end(passage), @quotations, @lexicon)

  var from = @start(passage)
  for quote in @quotations[passage.first_quote..passage.quotes_end] {
    invariant not has_unquoted_verb(@text, @start(passage), from, @quotations, @lexicon)

    if @verbs.are_in(@text, from, quote.start, @lexicon) { return true }
    from = quote.end
  }

  @verbs.are_in(@text, from, @end(passage), @lexicon)
}
