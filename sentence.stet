// Sentences, and the ties that keep a story from being cut between them.

import ./scan/chars { Lines }
import ./scan/closing_marks

// Offsets are in bytes. text[start..end] is the sentence with its closing marks, and the spaces
// after it run to `next_start`, where the next sentence starts or the story ends.
pub data Sentence { start: Size, end: Size, next_start: Size, tie: Tie? = none }

// Why a story can't be cut after a sentence. If there are several reasons, it's the first of them.
pub type Tie =
  // Its last word is a title, since the story breaks off there or an editor gave that ending.
  | title
  // It ends inside a quotation.
  | quotation
  // A quotation is on one side of the cut, and its attribution on the other.
  | attribution
  // An editor's span has text on both sides of the cut.
  | editor

// The bytes text[start..end] of a story.
pub data Span { start: Int, end: Int }

// Whether a cut after the sentence would send some of the span and drop some. The spaces after a
// span's last sentence don't count.
pub spec fn Span.is_split_after(self, sentence: Sentence) -> Bool {
  @start < sentence.end and sentence.next_start < @end
}

pub spec fn Sentence.splits_any(self, spans: [Span]) -> Bool {
  any span in spans { span.is_split_after(self) }
}

pub spec fn are_in_order(sentences: [Sentence]) -> Bool {
  every later in 0..sentences.size {
    every earlier in 0..later {
      sentences[earlier].end <= sentences[later].end
        and sentences[earlier].next_start <= sentences[later].next_start
    }
  }
}

// Whether they follow one another, with only spaces between them, and split no character.
pub spec fn are_laid_out(text: Str, sentences: [Sentence]) -> Bool {
  (every sentence in sentences {
    sentence.is_inside(text) and chars.are_spaces(text, sentence.end, sentence.next_start)
  })
    and (every later in 1..sentences.size {
      sentences[later - 1].next_start == sentences[later].start
    })
    and every later in 0..sentences.size {
      every earlier in 0..later { sentences[earlier].next_start <= sentences[later].start }
    }
}

// Whether it fits the text, and ends in a stop unless it's the last. Which spaces a stop's closing
// marks may have depends on the desk's `lines`. A Story doesn't keep that setting, and no proof
// that uses this needs to know it, so either one will do.
pub spec fn Sentence.is_inside(self, text: Str) -> Bool {
  @start < @end <= @next_start
    and text.is_boundary(@start)
    and text.is_boundary(@end)
    and text.is_boundary(@next_start)
    and not chars.holding(text, @end - 1).is_space()
    and (@next_start == text.size
      or ((any lines: Lines { closing_marks.ends_in_stop(text, @end, lines) })
        and @end < @next_start
        and not chars.holding(text, @next_start).is_space()))
}

// Whether they also run to the end of the text.
pub spec fn divide(text: Str, sentences: [Sentence]) -> Bool {
  are_laid_out(text, sentences) and match sentences.last() {
    some(last) => last.next_start == text.size
    none => chars.are_spaces(text, 0, text.size)
  }
}

// Whether `after` is `before`, with perhaps more ties.
pub spec fn only_gained_ties(before: [Sentence], after: [Sentence]) -> Bool {
  after.size == before.size and every index, sentence in before {
    after[index].start == sentence.start
      and after[index].end == sentence.end
      and after[index].next_start == sentence.next_start
      and (sentence.tie is none or after[index].tie == sentence.tie)
  }
}

pub spec fn with_ties(sentences: [Sentence], spans: [Span], tie: Tie) -> [Sentence] {
  sentences.map(sentence => if sentence.tie is none and sentence.splits_any(spans) {
    Sentence { ..sentence, tie }
  } else {
    sentence
  })
}

// Ties each untied sentence that would split a span. The spans may overlap.
pub fn tie_spans(edit sentences: List<Sentence>, spans: [Span], tie: Tie) {
  proved require every later in 1..spans.size { spans[later - 1].start <= spans[later].start }
  proved require are_in_order(sentences)
  claim never panics
  claim terminates
  claim sentences == with_ties(old sentences, spans, tie)
  claim only_gained_ties(old sentences, sentences)
  claim every sentence in sentences {
    every span in spans {
      if span.is_split_after(sentence) { sentence.tie is not none }
    }
  }

  // The spans are in order, so a sentence that one has passed needs no second look.
  var index: Size = 0
  for done, span in spans {
    invariant is_past(sentences, index, spans[..done])

    while index < sentences.size and sentences[index].end <= span.start {
      invariant are_settled(old sentences, sentences, index, spans, tie)

      index += 1
    }

    while index < sentences.size and sentences[index].next_start < span.end {
      if sentences[index].tie is none { sentences[index].tie = tie }
      index += 1
    }
  }
}

// Whether the first few sentences have their ties, and the rest are as they were.
spec fn are_settled(
  before: [Sentence],
  after: [Sentence],
  count: Int,
  spans: [Span],
  tie: Tie,
) -> Bool {
  count <= after.size and after.size == before.size and every index, sentence in after {
    sentence == if index < count { with_ties(before, spans, tie)[index] } else { before[index] }
  }
}

// Whether no sentence from this one on can split these spans.
spec fn is_past(sentences: [Sentence], from: Int, spans: [Span]) -> Bool {
  every index in from..sentences.size {
    every span in spans { span.end <= sentences[index].next_start }
  }
}
