// Walks a story a passage at a time, and answers the questions that both rules ask about one.

part of attribution

// Sentences that are joined by quotations, or else a single one. It's sentences[first..=last], and
// holds quotations[first_quote..quotes_end].
data Passage { first: Size, last: Size, first_quote: Size, quotes_end: Size }

type Scan {
  text: Str,
  sentences: [Sentence],
  quotations: [Span],
  lexicon: read Lexicon,
  verbs: read Verbs,
}
  claim sentence.are_laid_out(@text, @sentences)
  claim @verbs.suit(@lexicon)
  claim are_quotations(@text, @quotations)
  claim every index in 0..@sentences.size - 1 {
    @sentences[index].tie == :quotation or not @sentences[index].splits_any(@quotations)
  }

data Sides { before: Bool, after: Bool }

// Returns the last sentence of this one's passage.
inline fn Scan.passage_end(self, member: Size) -> Size {
  proved require member < @sentences.size
  claim member <= result < @sentences.size
  claim result == @sentences.size - 1 or @sentences[result].tie != :quotation
  claim every index in member..result { @sentences[index].tie == :quotation }

  var last = member
  while @sentences[last].tie is some(:quotation) and last < @sentences.size - 1 { last += 1 }
  last
}

// Returns the passage that ends with this sentence.
inline fn Scan.passage_to(self, last: Size, quotes_end: Size) -> Passage {
  proved require last < @sentences.size and quotes_end <= @quotations.size
  claim @has(result) and result.last == last and result.quotes_end == quotes_end
  claim result.first == 0 or @sentences[result.first - 1].tie != :quotation
  claim every index in result.first..last { @sentences[index].tie == :quotation }
  claim every index in 0..result.first_quote { @quotations[index].end <= @start(result) }

  var first = last, first_quote = quotes_end
  while first > 0 and @sentences[first - 1].tie is some(:quotation) { first -= 1 }
  previous_end = if first > 0 { @sentences[first - 1].end } else { 0 }
  while first_quote > 0 and @quotations[first_quote - 1].start >= previous_end { first_quote -= 1 }
  Passage { first, last, first_quote, quotes_end }
}

// Returns the passage that starts with this sentence.
inline fn Scan.passage_from(self, first: Size, first_quote: Size) -> Passage {
  proved require first < @sentences.size and first_quote <= @quotations.size
  claim @has(result) and result.first == first and result.first_quote == first_quote
  claim result.last == @passage_end(first)
  claim every index in first_quote..result.quotes_end { @quotations[index].start < @end(result) }
  claim every index in result.quotes_end..@quotations.size {
    @end(result) <= @quotations[index].start
  }

  last = @passage_end(first)
  var quotes_end = first_quote
  while quotes_end < @quotations.size and @quotations[quotes_end].start < @sentences[last].end {
    quotes_end += 1
  }

  Passage { first, last, first_quote, quotes_end }
}

inline fn Scan.start(self, passage: Passage) -> Size { @sentences[passage.first].start }
inline fn Scan.end(self, passage: Passage) -> Size { @sentences[passage.last].end }

// Whether the passage's last quotation is closed, and has no word after it.
inline fn Scan.ends_with_quotation(self, passage: Passage) -> Bool {
  proved require @has(passage) and passage.quotes_end > 0

  end = @quotations[passage.quotes_end - 1].end
  end <= @text.size and not chars.has_any(@text, end, @end(passage), char => chars.is_in_word(char))
}

// The sides on which it has a neighbor in its own paragraph.
inline fn Scan.near_sides(self, passage: Passage) -> Sides {
  proved require @has(passage)

  Sides {
    before: passage.first > 0 and @runs_on(passage.first - 1),
    after: passage.last < @sentences.size - 1 and @runs_on(passage.last),
  }
}

// Whether the sentence after this one is in the same paragraph.
inline fn Scan.runs_on(self, index: Size) -> Bool {
  not chars.breaks_paragraph(
    @text[@sentences[index].end..@sentences[index].next_start],
    @lexicon.lines,
  )
}

// Returns the start of the passage's last paragraph before this offset.
inline fn Scan.last_paragraph_start(self, passage: Passage, to: Size) -> Size {
  proved require @has(passage) and @text.is_boundary(to)

  chars.last_paragraph(@text, @start(passage), to, @lexicon.lines)
}

// Only the passage's words that are in text[start..end], and outside quotations, count.
fn Scan.has_speech_verb(self, passage: Passage, start: Size, end: Size) -> Bool {
  proved require @has(passage) and end <= @text.size
  claim result or not has_unquoted_verb(@text, start, end, @quotations, @lexicon)
  spec is_inside = @is_whole(passage) and @start(passage) <= start and end <= @end(passage)
  claim if result and is_inside { has_unquoted_verb(@text, start, end, @quotations, @lexicon) }

  var from = start
  for done, quote in @quotations[passage.first_quote..passage.quotes_end] {
    invariant start <= from
    invariant if is_inside {
      every index in 0..passage.first_quote + done { @quotations[index].end <= from }
    }

    if @verbs.are_in(@text, from, min(quote.start, end), @lexicon) { return true }
    from = max(from, quote.end)
  }

  @verbs.are_in(@text, from, end, @lexicon)
}
