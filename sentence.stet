// Offsets are in bytes. text[start..end] is the sentence with its closing marks, and the spaces
// after it run to `next_start`, where the next sentence starts or the story ends.
pub data Sentence { start: Size, end: Size, next_start: Size, tie: Tie? = none }

// Why a story can't be cut after a sentence.
pub type Tie =
  // The story itself breaks off after a title.
  | title
