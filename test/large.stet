// Reads stories of 8 MB. Each repeats one shape that would take hours if a
// pass went back over the text for every mark.

import wirecut { Desk, Span, Style }

const story_size = 8_000_000

// Each is a start, a part that's repeated, and how many sentences each repeat adds.
const shapes = [
  ("", "Dr. Lee said “no.” It rose 3.5% in the U.S. The end came. ", 3),
  ("Dr", ".\n\n", 0),
  ("A", ". ", 0),
  ("A", "…", 0),
  ("A", ".\"", 0),
  ("A.", ")", 0),
  ("A.", " ", 0),
  ("", "Stray.\" ", 1),
  ("", "Players' 'em. ", 1),
  ("", "“Deep. ", 1),
  ("", "\"Alone.\" ", 1),
  ("", "\"Why?\" Ann Lee Ng. ", 2),
  ("", "Jan.\n5.\n", 1),
  ("", "1. Inc.\n", 0),
  ("", "Oh! My ", 0),
  ("", "Цлл’s ", 0),
  ("", "\"Go.\" Lee ran. ", 2),
  ("", "\"Go\" ", 0),
  ("A ", "«» ", 0),
  ("A ", "«Go»\n", 0),
  ("", "«Go.» «Go.»\n\n", 2),
  ("A ", "`", 0),
  ("``A", "'", 0),
  ("``12'' A", "'", 0),
  ("A ", "``«", 0),
  ("", "``Go. Run,'' Lee said. ", 2),
  ("", "``A 12'' pipe. ", 1),
]

// The same, for a desk that has a paragraph on each line.
const line_shapes = [
  ("Dr", ".\n", 0),
  ("A.", "\r\n", 0),
  ("", "Players’ bus\n‘Go.\n", 1),
  ("", "Lee said\n\"Go.\"\n", 1),
  ("", "1. Inc.\n", 1),
]

fn main() -> u8 {
  is_right = reads_all(Style { exceptions: ["Oh! My"] }, shapes)
    and reads_all(Style { paragraph_per_line: true }, line_shapes)
  if is_right { 0 } else { 1 }
}

fn reads_all(style: Style, stories: [(Str, Str, Int)]) -> Bool {
  desk = Desk.new(style)
  for (start, part, sentences_each) in stories {
    repeats = story_size / part.size
    text = start + part.repeat(repeats)
    overlapping =
      List.filled_by(100_000, index => Span { start: index, end: text.size / 2 - index })

    began = Clock.monotonic()
    story = desk.read(text, overlapping)
    sent = story.trim(:characters(story_size / 4 * 3))?.size else 0
    took = Clock.monotonic() - began
    Console.print("{story.sentences.size} sentences, {sent} bytes sent, in {took}")

    if story.sentences.size != max(repeats * sentences_each, 1) or took > 20s {
      Log.line("wrong or slow on repeats of {part}")
      return false
    }
  }

  true
}
