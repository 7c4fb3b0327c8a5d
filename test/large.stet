// Reads and sends stories of 8 MB. Each repeats one shape that would take hours if a pass went back
// over the text for every mark, or measured a whole message for every sentence.

import wirecut { Desk, Limit, Outlet, Span, Style }

const story_size = 8_000_000

// Each is a start, a part that's repeated, and how many sentences each repeat adds.
const shapes = [
  ("", "Dr. Lee said “no.” It rose 3.5% in the U.S. The end came. ", 3),
  ("Dr", ".\n\n", 0),
  ("A", ". ", 0),
  ("A ", "Lt.Gov.", 0),
  ("A", "…", 0),
  ("A", ".\"", 0),
  ("A.", ")", 0),
  ("A.", " ", 0),
  ("A.", "' \" ", 0),
  ("", "“‘Go.’ ” ", 1),
  ("", "Stray.\" ", 1),
  ("", "Players' 'em. ", 1),
  ("", "“Deep. ", 1),
  ("", "\"Alone.\" ", 1),
  ("", "\"Why?\" Ann Lee Ng. ", 2),
  ("", "Jan.\n5.\n", 1),
  ("", "1. Inc.\n", 0),
  ("", "Oh! My ", 0),
  ("", "Цлл’s ", 0),
  ("", "\"Go.\" Lee ran. ", 2),
  ("", "\"Go\" ", 0),
  ("", "It is \"bad.\" ", 1),
  ("A ", "«» ", 0),
  ("A ", "\n\n\" ", 0),
  ("A\n\n", "\" ", 0),
  ("A ", "«Go»\n", 0),
  ("", "«Go.» «Go.»\n\n", 2),
  ("A ", "`", 0),
  ("``A", "'", 0),
  ("``12'' A", "'", 0),
  ("A ", "``«", 0),
  ("", "``Go. Run,'' Lee said. ", 2),
  ("", "``A 12'' pipe. ", 1),
]

// The same, for a desk that has a paragraph on each line.
const line_shapes = [
  ("Dr", ".\n", 0),
  ("A.", "\r\n", 0),
  ("", "Players’ bus\n‘Go.\n", 1),
  ("", "Lee said\n\"Go.\"\n", 1),
  ("", "1. Inc.\n", 1),
]

// Each is a start, a part that's repeated with an ending given before its last byte, and how many
// sentences each repeat then adds.
const ended_shapes = [
  ("", "It was 5 p.m. ", 1),
  ("", "Go. it fell. ", 1),
  ("A", ". ", 1),
  ("Dr", ". ", 1),
  ("", "“Ask Dr.” ", 1),
  ("", "Ask “Dr.” ", 1),
  ("Dr", "«.» ", 1),
  ("", "Ng said no. \"Go.\" Dr. ", 3),
  ("“", "and on. ", 1),
  ("A.", "’” ", 1),
]

fn main() -> u8 {
  is_right = reads_all(Style { exceptions: ["Oh! My"] }, shapes)
    and reads_all(Style { paragraph_per_line: true }, line_shapes)
    and ends_all()
    and sends_all()
  if is_right { 0 } else { 1 }
}

fn reads_all(style: Style, stories: [(Str, Str, Int)]) -> Bool {
  desk = Desk.new(style)
  for (start, part, sentences_each) in stories {
    repeats = story_size / part.size
    text = start + part.repeat(repeats)
    overlapping =
      List.filled_by(100_000, index => Span { start: index, end: text.size / 2 - index })

    began = Clock.monotonic()
    story = desk.read(text, overlapping)
    sent = story.trim(:characters(story_size / 4 * 3))?.size else 0
    took = Clock.monotonic() - began
    Console.print("{story.sentences.size} sentences, {sent} bytes sent, in {took}")

    if story.sentences.size != max(repeats * sentences_each, 1) or took > 20s {
      Log.line("wrong or slow on repeats of {part}")
      return false
    }
  }

  true
}

// The endings are given backward.
fn ends_all() -> Bool {
  for (start, part, sentences_each) in ended_shapes {
    repeats = story_size / part.size
    text = start + part.repeat(repeats)
    endings = List.filled_by(repeats, index => text.size - 1 - index * part.size)
    if not splits_into(text, endings, repeats * sentences_each) { return false }
  }

  // One ending is given a million times, between long rows of closing marks and spaces.
  first = "A." + ")".repeat(story_size / 2)
  splits_into("{first}{" ".repeat(story_size / 2)}b", List.filled(1_000_000, first.size), 2)
}

fn splits_into(text: Str, endings: [Int], count: Int) -> Bool {
  began = Clock.monotonic()
  story = Desk.new().read(text, endings: endings)
  took = Clock.monotonic() - began
  Console.print("{story.sentences.size} sentences from {endings.size} endings, in {took}")

  is_right = story.sentences.size == count and took <= 20s
  if not is_right {
    Log.line("wrong or slow with endings in {text.first_bytes(30)}")
  }

  is_right
}

// The mark and the credit are each a quarter of the story, and each outlet has room for them and
// half of it.
fn sends_all() -> Bool {
  part = " Go 🎉 on."
  quarter = part.repeat(story_size / part.size / 4)
  text = quarter.repeat(4)
  story = Desk.new().read(text)
  parts = text.size / part.size
  limits: List<Limit> = [
    :bytes(12 * parts),
    :characters(9 * parts),
    :utf16_units(10 * parts),
    :words(3 * parts),
  ]
  outlets =
    limits.map(limit => Outlet { limits: [limit], continuation_mark: quarter, credit: quarter })

  began = Clock.monotonic()
  answers = story.send_each(outlets)
  refusal =
    Desk.new().read(text, essential_end: text.size / 2 + 2).send(Outlet { ..outlets[0], limits })
  took = Clock.monotonic() - began
  Console.print("{answers.size + 1} outlets answered in {took}")

  half = text[..text.size / 2]
  is_right = answers.all(answer => answer is :sent(message) and message.opening == half)
    and refusal is :unsent(:too_long(report))
    and report.broken.map(broken => broken.needed - broken.limit.most()) == [12, 9, 10, 3]
    and took <= 20s
  if not is_right { Log.line("wrong or slow in sending") }
  is_right
}
