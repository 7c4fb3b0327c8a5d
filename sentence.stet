// Sentences, and the ties that keep a story from being cut between them.

// Offsets are in bytes. text[start..end] is the sentence with its closing marks, and the spaces
// after it run to `next_start`, where the next sentence starts or the story ends.
pub data Sentence { start: Size, end: Size, next_start: Size, tie: Tie? = none }

// Why a story can't be cut after a sentence. If there are several reasons, it's the first of them.
pub type Tie =
  // The story itself breaks off after a title.
  | title
  // It ends inside a quotation.
  | quotation
  // A quotation is on one side of the cut, and its attribution on the other.
  | attribution
  // An editor's span has text on both sides of the cut.
  | editor

// The bytes text[start..end] of a story.
pub data Span { start: Int, end: Int }

// Whether a cut after the sentence would send some of the span and drop some. The spaces after a
// span's last sentence don't count.
pub spec fn Span.is_split_after(self, sentence: Sentence) -> Bool {
  @start < sentence.end and sentence.next_start < @end
}

// Whether `after` is `before`, with perhaps more ties.
pub spec fn only_gained_ties(before: [Sentence], after: [Sentence]) -> Bool {
  after.size == before.size and every index, sentence in before {
    after[index].end == sentence.end
      and after[index].next_start == sentence.next_start
      and (sentence.tie is none or after[index].tie is not none)
  }
}

// Ties each untied sentence that would split a span. The spans may overlap.
pub fn tie_spans(edit sentences: List<Sentence>, spans: [Span], tie: Tie) {
  require every later in 1..spans.size { spans[later - 1].start <= spans[later].start }
  claim only_gained_ties(old sentences, sentences)
  claim every sentence in sentences {
    every span in spans {
      if span.is_split_after(sentence) { sentence.tie is not none }
    }
  }

  var index: Size = 0
  for span in spans {
    while index < sentences.size and sentences[index].end <= span.start { index += 1 }
    while index < sentences.size and sentences[index].next_start < span.end {
      if sentences[index].tie is none { sentences[index].tie = tie }
      index += 1
    }
  }
}
