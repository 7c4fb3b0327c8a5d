// Ties a quotation that stands alone to the sentence that says who spoke, as in
// `"We will rebuild." The mayor said so twice.`

import ../sentence { Sentence, Span }
import ./chars
import ./lexicon { Lexicon }

// Sentences that are joined by quotations, or else a single one. It ends with sentences[last], and
// holds quotations[first_quote..quotes_end].
data Passage {
  start: Size,
  end: Size,
  next_start: Size,
  last: Size,
  first_quote: Size,
  quotes_end: Size,
}

type Scan { text: Str, quotations: [Span], lexicon: read Lexicon }

data Sides { before: Bool, after: Bool }

// The sentences need their :quotation ties already.
pub fn tie(edit sentences: List<Sentence>, text: Str, quotations: [Span], lexicon: Lexicon) {
  claim sentence.only_gained_ties(old sentences, sentences)

  if quotations.is_empty() { return }
  scan = Scan { text, quotations, lexicon }
  all = passages(sentences, quotations)
  for index, passage in all {
    if not scan.stands_alone(passage) { continue }
    sides = if index == 0 or index == all.size - 1 {
      Sides { before: index > 0, after: index < all.size - 1 }
    } else {
      scan.attributing_sides(all[index - 1], passage, all[index + 1])
    }

    if sides.before { sentences[all[index - 1].last].tie = :attribution }
    if sides.after { sentences[passage.last].tie = :attribution }
  }
}

fn passages(sentences: [Sentence], quotations: [Span]) -> List<Passage> {
  var found = List<Passage>(), first: Size = 0, quotes_end: Size = 0
  found.reserve(sentences.size)
  for last, Sentence { end, next_start, tie, .. } in sentences {
    if tie is some(:quotation) and last < sentences.size - 1 { continue }
    first_quote = quotes_end
    while quotes_end < quotations.size and quotations[quotes_end].start < end { quotes_end += 1 }
    found.push(Passage {
      start: sentences[first].start,
      end,
      next_start,
      last,
      first_quote,
      quotes_end,
    })

    first = last + 1
  }

  found
}

// Whether the passage ends with a quotation that none of its own words introduce.
inline fn Scan.stands_alone(self, passage: Passage) -> Bool {
  if passage.quotes_end == passage.first_quote { return false }
  quote = @quotations[passage.quotes_end - 1]
  next_word = chars.skip(@text[..passage.end], quote.end, char => not chars.is_in_word(char))
  if next_word < passage.end { return false }
  if quote.start <= passage.start { return true }

  lead_start =
    chars.skip_back(@text, quote.start, passage.start, char => not chars.is_in_word(char))
  if lead_start == passage.start { return true }

  // The words before it may be a dateline, a headline, or a sentence that ends like "the U.S."
  lead = @text[lead_start..quote.start]
  is_set_off = ["-", "–", "—", "."].any(mark => lead.contains(mark))
    or chars.breaks_paragraph(@text[chars.skip_spaces_back(@text, quote.start)..quote.start])

  is_set_off and not @has_speech_verb(passage)
}

// Prefers a neighbor in the quotation's own paragraph, and then one with a speech verb. If that
// doesn't settle it, both are kept.
fn Scan.attributing_sides(self, previous: Passage, quote: Passage, next: Passage) -> Sides {
  near = Sides { before: @runs_on(previous), after: @runs_on(quote) }
  if near.before != near.after { return near }
  speaks = Sides { before: @has_speech_verb(previous), after: @has_speech_verb(next) }
  if speaks.before == speaks.after { return Sides { before: true, after: true } }

  // In `"Why?" Lee mused.`, the sentence goes on whether or not its verb is listed.
  Sides {
    before: speaks.before,
    after: speaks.after or (near.after and @is_question_or_cry(quote)),
  }
}

// Whether the next passage is in the same paragraph.
fn Scan.runs_on(self, passage: Passage) -> Bool {
  not chars.breaks_paragraph(@text[passage.end..passage.next_start])
}

fn Scan.is_question_or_cry(self, passage: Passage) -> Bool {
  end = chars.skip_back(@text, passage.end, passage.start, char => chars.is_closer(char))
  chars.before(@text, end) is '?' | '!'
}

// Only words outside quotations count.
fn Scan.has_speech_verb(self, passage: Passage) -> Bool {
  var from = passage.start
  for quote in @quotations[passage.first_quote..passage.quotes_end] {
    if @has_speech_verb_between(from, quote.start) { return true }
    from = quote.end
  }

  @has_speech_verb_between(from, passage.end)
}

fn Scan.has_speech_verb_between(self, start: Size, end: Size) -> Bool {
  var at = start
  while at < end {
    word = chars.skip(@text[..end], at, char => not chars.is_in_word(char))
    at = chars.word_end(@text[..end], word)
    if at > word and @lexicon.has(:speech_verb, @text, at) { return true }
  }

  false
}
