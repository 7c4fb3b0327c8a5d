// Sentences, and the ties that keep a story from being cut between them.

// Offsets are in bytes. text[start..end] is the sentence with its closing marks, and the spaces
// after it run to `next_start`, where the next sentence starts or the story ends.
pub data Sentence { start: Size, end: Size, next_start: Size, tie: Tie? = none }

// Why a story can't be cut after a sentence. If there are several reasons, it's the first of them.
pub type Tie =
  // The story itself breaks off after a title.
  | title
  // It ends inside a quotation.
  | quotation
  // A quotation is on one side of the cut, and its attribution on the other.
  | attribution
  // An editor's span has text on both sides of the cut.
  | editor

// The bytes text[start..end] of a story.
pub data Span { start: Int, end: Int }

// Ties each untied sentence after which a cut would send some of a span and drop some. A span may
// include the spaces after its last sentence. Spans may overlap, and are in order of their starts.
pub fn tie_spans(edit sentences: List<Sentence>, spans: [Span], tie: Tie) {
  var started: Size = 0, furthest_end = 0
  for edit sentence in sentences {
    while started < spans.size and spans[started].start < sentence.end {
      furthest_end = max(furthest_end, spans[started].end)
      started += 1
    }

    if sentence.next_start < furthest_end and sentence.tie is none { sentence.tie = tie }
  }
}
