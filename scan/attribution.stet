// Ties a quotation that stands alone to the sentence that says who spoke, as in
// `"We will rebuild." The mayor said so twice.`

part proofs/attribution

import ../sentence { Sentence, Span }
import ./chars
import ./lexicon { Lexicon }
import ./quotations { are_quotations, is_quotation }
import ./speech_verbs { Verbs }

// Sentences that are joined by quotations, or else a single one. It's sentences[first..=last], and
// holds quotations[first_quote..quotes_end].
data Passage { first: Size, last: Size, first_quote: Size, quotes_end: Size }

type Scan {
  text: Str,
  sentences: [Sentence],
  quotations: [Span],
  lexicon: read Lexicon,
  verbs: read Verbs,
}
  claim every sentence in @sentences { sentence.is_inside(@text) }
  claim @verbs.suit(@lexicon)
  claim every quote in @quotations { is_quotation(@text, quote) }

data Sides { before: Bool, after: Bool }

// Whether sentences[first..=last] are a passage, by their :quotation ties.
spec fn is_passage(sentences: [Sentence], first: Int, last: Int) -> Bool {
  0 <= first <= last < sentences.size
    and (first == 0 or sentences[first - 1].tie != :quotation)
    and (last == sentences.size - 1 or sentences[last].tie != :quotation)
    and every index in first..last { sentences[index].tie == :quotation }
}

// Whether they're a passage that has this quotation, and no word after it.
spec fn ends_passage(text: Str, quote: Span, sentences: [Sentence], first: Int, last: Int) -> Bool {
  is_passage(sentences, first, last)
    and (first == 0 or sentences[first - 1].end <= quote.start)
    and quote.start < sentences[last].end
    and chars.has_no_word(text, quote.end, sentences[last].end)
}

// Whether a quotation that no words introduce or follow is on one side of the cut after this
// sentence. Only such a cut may be refused for an attribution's sake.
pub spec fn borders_lone_quotation(
  text: Str,
  quotations: [Span],
  sentences: [Sentence],
  index: Int,
) -> Bool {
  opaque

  index < sentences.size - 1 and any quote in quotations {
    any first: Size, last: Size {
      (index == first - 1 or index == last)
        and ends_passage(text, quote, sentences, first, last)
        and (chars.has_no_word(text, sentences[first].start, quote.start)
          or is_set_off(text, quote.start))
    }
  }
}

// Whether a dash, a period or a line break comes between this offset and the word before it.
spec fn is_set_off(text: Str, offset: Int) -> Bool {
  any index in 0..offset {
    chars.holding(text, index) is '-' | '–' | '—' | '.' | '\n'
      and chars.has_no_word(text, index + 1, offset)
  }
}

// Whether, in `tied`, each passage whose only words are its last quotation's has kept a neighbor.
pub spec fn strands_no_quotation(
  text: Str,
  quotations: [Span],
  sentences: [Sentence],
  tied: [Sentence],
) -> Bool {
  every index in 0..quotations.size { is_attributed(text, quotations, index, sentences, tied) }
}

spec fn is_attributed(
  text: Str,
  quotations: [Span],
  index: Int,
  sentences: [Sentence],
  tied: [Sentence],
) -> Bool {
  opaque

  require 0 <= index < quotations.size

  every first: Size, last: Size {
    is_alone = ends_passage(text, quotations[index], sentences, first, last)
      and chars.has_no_word(text, sentences[first].start, quotations[index].start)
      and (index == quotations.size - 1 or sentences[last].end <= quotations[index + 1].start)
    not is_alone or keeps_neighbor(text, sentences, tied, first - 1, last)
  }
}

// Whether it's tied at one of its two ends, and not to a further neighbor than it might be.
spec fn keeps_neighbor(
  text: Str,
  sentences: [Sentence],
  tied: [Sentence],
  before: Int,
  after: Int,
) -> Bool {
  nearest = max(nearness(text, sentences, before), nearness(text, sentences, after))
  nearest == 0
    or (nearness(text, sentences, before) == nearest
      and tied.get(before) is some(cut)
      and cut.tie is not none)
    or (nearness(text, sentences, after) == nearest
      and tied.get(after) is some(cut)
      and cut.tie is not none)
}

// 2 if this sentence and the next share a paragraph, 1 if they don't, and 0 if there's no such
// pair.
spec fn nearness(text: Str, sentences: [Sentence], index: Int) -> Int {
  if not (0 <= index < sentences.size - 1 and sentences[index].is_inside(text)) { return 0 }
  if chars.breaks_paragraph(text[sentences[index].end..sentences[index].next_start]) {
    1
  } else {
    2
  }
}

// The sentences need their :quotation ties already.
pub fn tie(
  edit sentences: List<Sentence>,
  text: Str,
  quotations: [Span],
  lexicon: Lexicon,
  verbs: Verbs,
) {
  proved require sentence.divide(text, sentences) and are_quotations(text, quotations)
  proved require has_quotation_ties(sentences, quotations) and verbs.suit(lexicon)
  claim sentence.only_gained_ties(old sentences, sentences)
  claim has_reasons(text, quotations, old sentences, sentences)
  claim strands_no_quotation(text, quotations, old sentences, sentences)
  claim terminates

  var last: Size = 0
  for index, quote in quotations {
    invariant has_reasons(text, quotations, old sentences, sentences)
    invariant every done in 0..index {
      is_attributed(text, quotations, done, old sentences, sentences)
    }

    invariant index == quotations.size or is_not_past(old sentences, last, quotations[index].start)

    proof keeps_layout(text, quotations, old sentences, sentences)
    if is_mid_sentence(text, quote) {
      proof needs_no_neighbor(text, quotations, index, old sentences, sentences)
      continue
    }

    proof starts_in_a_sentence(text, quote, old sentences)
    while sentences[last].end <= quote.start {
      invariant is_not_past(old sentences, last, quote.start)

      last += 1
    }

    scan = Scan { text, sentences, quotations, lexicon, verbs }
    last = scan.passage_end(last)
    if index + 1 < quotations.size and quotations[index + 1].start < sentences[last].end {
      proof settles(
        text,
        quotations,
        index,
        old sentences,
        sentences,
        passage_start(old sentences, last),
        last,
      )
      continue
    }

    passage = scan.passage_to(last, index + 1)
    prove is_passage(old sentences, passage.first, last)
    if not scan.stands_alone(passage) {
      proof settles(text, quotations, index, old sentences, sentences, passage.first, last)
      continue
    }

    sides = scan.attributing_sides(passage)
    spec earlier = sentences
    if sides.before { sentences[passage.first - 1].tie = :attribution }
    if sides.after { sentences[passage.last].tie = :attribution }
    proof ties_are_right(text, quotations, index, old sentences, earlier, sentences, passage, sides)
  }
}

// Whether it ends as most do, in a comma and then a word, as in `"We ran," Lee said.`
inline fn is_mid_sentence(text: [u8], quote: Span) -> Bool {
  if not (4 <= quote.end <= text.size - 2) { return false }

  // A curly mark has 0x80 as its middle byte.
  mark_size = if text[quote.end - 1] < 0x80 { 1 } else { 2 + Int(text[quote.end - 2] == 0x80) }
  (text[quote.end - mark_size - 1] == ',')
    & (text[quote.end] == ' ')
    & chars.is_ascii_in_word(text[quote.end + 1])
}

// Returns the last sentence of this one's passage.
inline fn Scan.passage_end(self, member: Size) -> Size {
  proved require member < @sentences.size
  claim member <= result < @sentences.size
  claim result == @sentences.size - 1 or @sentences[result].tie != :quotation
  claim every index in member..result { @sentences[index].tie == :quotation }

  var last = member
  while @sentences[last].tie is some(:quotation) and last < @sentences.size - 1 { last += 1 }
  last
}

// Returns the passage that ends with this sentence.
inline fn Scan.passage_to(self, last: Size, quotes_end: Size) -> Passage {
  proved require last < @sentences.size and quotes_end <= @quotations.size
  claim @has(result) and result.last == last and result.quotes_end == quotes_end
  claim result.first == 0 or @sentences[result.first - 1].tie != :quotation
  claim every index in result.first..last { @sentences[index].tie == :quotation }

  var first = last, first_quote = quotes_end
  while first > 0 and @sentences[first - 1].tie is some(:quotation) { first -= 1 }
  previous_end = if first > 0 { @sentences[first - 1].end } else { 0 }
  while first_quote > 0 and @quotations[first_quote - 1].start >= previous_end { first_quote -= 1 }
  Passage { first, last, first_quote, quotes_end }
}

// Returns the passage that starts with this sentence.
inline fn Scan.passage_from(self, first: Size, first_quote: Size) -> Passage {
  proved require first < @sentences.size and first_quote <= @quotations.size
  claim @has(result)

  last = @passage_end(first)
  var quotes_end = first_quote
  while quotes_end < @quotations.size and @quotations[quotes_end].start < @sentences[last].end {
    quotes_end += 1
  }

  Passage { first, last, first_quote, quotes_end }
}

inline fn Scan.start(self, passage: Passage) -> Size { @sentences[passage.first].start }
inline fn Scan.end(self, passage: Passage) -> Size { @sentences[passage.last].end }

// Whether none of the passage's own words follow its last quotation, or introduce it.
inline fn Scan.stands_alone(self, passage: Passage) -> Bool {
  proved require @has(passage) and passage.quotes_end > 0
  spec span = @quotations[passage.quotes_end - 1]
  spec is_first = chars.has_no_word(@text, @start(passage), span.start)
  spec is_last = chars.has_no_word(@text, span.end, @end(passage))
  claim if result {
    is_last and (is_first or is_set_off(@text, span.start))
  } else {
    not (is_first and is_last)
  }

  quote = @quotations[passage.quotes_end - 1]
  if chars.has_any(@text, quote.end, @end(passage), char => chars.is_in_word(char)) { return false }
  if quote.start <= @start(passage) { return true }

  lead_start =
    chars.skip_back(@text, quote.start, @start(passage), char => not chars.is_in_word(char))
  if lead_start == @start(passage) { return true }

  // The words before it may be a dateline, a headline, or a sentence that ends like "the U.S."
  proof break_sets_off(@text, quote.start)
  is_apart = chars.has_any(@text, lead_start, quote.start, char => char is '-' | '–' | '—' | '.')
    or chars.breaks_paragraph(@text[chars.skip_spaces_back(@text, quote.start)..quote.start])

  is_apart and not @has_speech_verb(passage)
}

// Prefers a neighbor in the quotation's own paragraph, and then one with a speech verb. If that
// doesn't settle it, both are kept.
inline fn Scan.attributing_sides(self, quote: Passage) -> Sides {
  proved require @has(quote)
  claim result.are_nearest(
    nearness(@text, @sentences, quote.first - 1),
    nearness(@text, @sentences, quote.last),
  )

  exists = Sides { before: quote.first > 0, after: quote.last < @sentences.size - 1 }
  if not (exists.before and exists.after) { return exists }
  near = Sides { before: @runs_on(quote.first - 1), after: @runs_on(quote.last) }
  if near.before != near.after { return near }

  previous = @passage_to(quote.first - 1, quote.first_quote)
  next = @passage_from(quote.last + 1, quote.quotes_end)
  speaks = Sides { before: @has_speech_verb(previous), after: @has_speech_verb(next) }
  if speaks.before == speaks.after { return Sides { before: true, after: true } }

  // In `"Why?" Lee mused.`, the sentence goes on whether or not its verb is listed.
  Sides {
    before: speaks.before,
    after: speaks.after or (near.after and @is_question_or_cry(quote)),
  }
}

// Whether the sentence after this one is in the same paragraph.
inline fn Scan.runs_on(self, index: Size) -> Bool {
  not chars.breaks_paragraph(@text[@sentences[index].end..@sentences[index].next_start])
}

fn Scan.is_question_or_cry(self, passage: Passage) -> Bool {
  proved require @has(passage)

  end = chars.skip_back(@text, @end(passage), @start(passage), char => chars.is_closer(char))
  chars.before(@text, end) is '?' | '!'
}

// Only words outside quotations count.
fn Scan.has_speech_verb(self, passage: Passage) -> Bool {
  proved require @has(passage)

  var from = @start(passage)
  for quote in @quotations[passage.first_quote..passage.quotes_end] {
    if @verbs.are_in(@text, from, quote.start, @lexicon) { return true }
    from = quote.end
  }

  @verbs.are_in(@text, from, @end(passage), @lexicon)
}
