// Compares the package with the plain scan, on jumbles of everything that a rule mentions.

import random
import wirecut { BadEnding, Desk, Outlet, Sentence, Span, Style }
import ../bench/wire
import ./helpers { is_accepted, pick }
import ./plain
import ./plain_sending

const house_style = Style { exceptions: ["Yahoo!", "Lee? The U.S. Tour", "… A"] }

const words = """
  Lee The the A I IT He said asked ran players Dr DR dr Gov rep Inc mass Mass U.S p.m e.g J É é 東京 7
  42 2027 90s 3.5 AT&T Yahoo Tour em Lee? U.S. $ - M&Ms Lt.Gov NWS.GOV
  """

const openings = [
  "", "", "", "", "", "", "", "\"", "\"", "“", "'", "‘", "’", "«", "(", "—", "\"'", "``",
]

const stops = ["", "", "", "", ".", ".", ".", ".", ",", ":", "?", "!", "…", "...", " .", "?!"]

const closings = [
  "", "", "", "", "", "", "", "\"", "\"", "”", "'", "’", "»", ")", "'\"", " \"", "''", "' \"",
  "”\n’",
]

const gaps = [" ", " ", " ", " ", " ", " ", " ", "", "  ", "\n", "\r\n", "\n\n", "\n\t", "\u{a0}"]

fn jumble(edit rng: random.Rng, word_list: Str = words) -> Text {
  vocabulary = word_list.words().list()
  var text = ""
  for _ in 0..rng.below(50) {
    text.add(pick(edit rng, openings))
    text.add(pick(edit rng, vocabulary))
    text.add(pick(edit rng, stops))
    text.add(pick(edit rng, closings))
    text.add(pick(edit rng, gaps))
  }

  text
}

fn spans_in(edit rng: random.Rng, text: Str) -> List<Span> {
  var spans = List<Span>()
  for _ in 0..rng.below(4) {
    start = rng.below(text.size + 1)
    spans.push(Span { start, end: min(start + rng.below(60), text.size) })
  }

  spans
}

// They're in no order, and some repeat.
fn endings_in(edit rng: random.Rng, text: Str, style: Style = house_style) -> List<Int> {
  possible = plain.possible_endings(text, style)
  List.filled_by(rng.below(2 * possible.size + 1), _ => possible[rng.below(possible.size)])
}

fn expect_agreement(
  desk: Desk,
  style: Style,
  text: Str,
  inseparable: [Span] = [],
  essential_end: Int = 0,
  endings: [Int] = [],
) {
  story = desk.read(text, inseparable, essential_end, endings)
  sentences = plain.read(text, style, inseparable, endings)
  expect (text, story.sentences) == (text, sentences)

  for sentence in sentences {
    limits = plain.limits_around(text[..sentence.end])
    expect story.trim_each(limits)
      == limits.map(limit => plain.trim(text, sentences, limit, essential_end))
  }
}

test "jumbled copy has the plain scan's boundaries" (seed: u64) {
  desk = Desk.new(house_style)
  var rng = random.new(seed)
  for _ in 0..10 {
    text = jumble(edit rng)
    inseparable = spans_in(edit rng, text)
    expect_agreement(desk, house_style, text, inseparable)
    expect_agreement(desk, house_style, text, inseparable, rng.below(text.size + 1))
  }
}

test "copy with an editor's endings has the plain scan's boundaries" (
  seed: u64,
  paragraph_per_line: Bool,
) {
  style = Style { ..house_style, paragraph_per_line }
  desk = Desk.new(style)
  var rng = random.new(seed)
  for _ in 0..5 {
    text = jumble(edit rng)
    (inseparable, endings) = (spans_in(edit rng, text), endings_in(edit rng, text, style))
    expect_agreement(desk, style, text, inseparable, rng.below(text.size + 1), endings)
  }
}

test "a paragraph on each line reads as the plain scan has it, and as blank lines do" (seed: u64) {
  style = Style { ..house_style, paragraph_per_line: true }
  (desk, usual_desk) = (Desk.new(style), Desk.new(house_style))
  var rng = random.new(seed)
  for _ in 0..10 {
    text = jumble(edit rng) + jumble(edit rng).replace(" ", pick(edit rng, ["\n", "\r\n"]))
    expect_agreement(desk, style, text)

    moved = desk.read(text).sentences.map(sentence => Sentence {
      start: spaced_out(text[..sentence.start]).size,
      end: spaced_out(text[..sentence.end]).size,
      next_start: spaced_out(text[..sentence.next_start]).size,
      tie: sentence.tie,
    })

    expect (text, moved) == (text, usual_desk.read(spaced_out(text)).sentences)
  }
}

fn spaced_out(text: Str) -> Text { text.replace("\n", "\n\n") }

const old_wire_pieces = [
  "``", "``", "''", "''", "`", "'", "\"", "“", "”", "‘", "«", "»", " ", " ", "\n\n", "Go", "Go. ",
  "12", ".", ",",
]

test "copy that's thick with backticks and apostrophes has the plain scan's boundaries" (
  seed: u64,
) {
  desk = Desk.new(house_style)
  var rng = random.new(seed)
  for _ in 0..30 {
    text = List.filled_by(rng.below(50), _ => pick(edit rng, old_wire_pieces)).join("")
    expect_agreement(desk, house_style, text)
  }
}

test "any text has the plain scan's boundaries" (text: Text) {
  expect_agreement(Desk.new(house_style), house_style, text)
}

test "the day's wire has the plain scan's boundaries" (seed: u64) {
  set_time_limit(120s)

  // The plain scan is too slow to try all 200 exceptions at every stop.
  style = Style { exceptions: wire.house_style().exceptions[..5] }
  update = wire.updates(1, seed)[0]
  expect_agreement(Desk.new(style), style, update.text, update.inseparable)
}

// These are too long for a key, or aren't all ASCII letters, or share a key with another word.
const odd_words = """
  Abcdefg Abcdefgh Archimandrite mandrite Dña Él Después Tis 'Tis O'er añadió re-said v V s 07 A&B Lee
  DÑA dña él O’er O’ER o’er Groß GROSS
  """

test "a desk with odd entries in its lists finds the plain scan's boundaries" (seed: u64) {
  var rng = random.new(seed), style = Style {}
  listed = odd_words.words().list()
  openers = listed.filter(word => not has_marks(word.trim_prefix("'")))
  for _ in 0..3 {
    style.titles.push(pick(edit rng, listed))
    style.abbreviations.push(pick(edit rng, listed))
    style.openers.push(pick(edit rng, openers))
    style.speech_verbs.push(pick(edit rng, listed))
    style.exceptions.push("{pick(edit rng, listed)}. {pick(edit rng, listed)}")
  }

  desk = Desk.new(style)
  for _ in 0..10 { expect_agreement(desk, style, jumble(edit rng, odd_words)) }
}

// Returns a few characters from anywhere in the text.
fn clipping(edit rng: random.Rng, text: Str) -> Text {
  text.last_bytes(rng.below(text.size + 1)).first_bytes(1 + rng.below(12)).trim()
}

fn has_marks(entry: Str) -> Bool {
  entry.trim_suffix(".").char_list().any(char => not plain.is_word_char(char))
}

test "a desk whose entries are clipped from the copy finds the plain scan's boundaries" (
  seed: u64,
) {
  var rng = random.new(seed), style = Style {}
  text = jumble(edit rng) + jumble(edit rng, odd_words)
  for _ in 0..40 {
    entry = clipping(edit rng, text)
    if entry.char_list().any(char => plain.is_any(char, ".!?…")) { style.exceptions.push(entry) }
    is_word = plain.is_word_char(plain.last_char(entry.trim_suffix(".")))
      and not entry.char_list().any(char => char.is_space())
    if not is_word { continue }
    match rng.below(5) {
      2 if not is_accepted(Style { openers: [entry] }) => expect has_marks(entry)
      3 if not is_accepted(Style { elisions: [entry] }) => expect has_marks(entry)
      0 => style.titles.push(entry)
      1 => style.abbreviations.push(entry)
      2 => style.openers.push(entry)
      3 => style.elisions.push(entry)
      else => style.speech_verbs.push(entry)
    }
  }

  expect_agreement(Desk.new(style), style, text)
}

test "an elision with a curly apostrophe, or a mark before it, reads as the plain scan has it" {
  style = Style { elisions: [each("’Iolani", "('Iolani")] }
  expect_agreement(Desk.new(style), style, "It hit ('Iolani Palace). All left.")
}

test "a run of numbered lines that end in abbreviations has the plain scan's boundaries" {
  top = each("", "On Jan.\n", "Top:\n", "On Jan.\n\n", "3.5 on Jan.\n", "100. On Jan.\n")
  text = top + "5. Lee left on Jan.\n".repeat(each(0..7)) + "6. Ng left."
  expect_agreement(Desk.new(house_style), house_style, text)
}

test "a desk with more entries than a glance has room for finds the plain scan's boundaries" {
  style = Style { titles: List.filled_by(1500, index => "T{index}") }
  text = List.filled_by(150, index => "Ask T{index * 19}. Lee").join(" ")
  expect_agreement(Desk.new(style), style, text)
}

// < and > stand for double marks. The last item of each list can close a quotation early, and so
// leave its real closing mark stray.
const inner_marks = [("`", "'"), ("‘", "’"), ("«", "»"), ("<", ">")]
const phrases = ["We ran", "It was 3-2", "The boys' bus", "Stop!", "A 12> pipe"]

// A quotation with others inside it, which may touch its marks.
fn nested(edit rng: random.Rng, open: Str, close: Str, depth: Size, is_tidy: Bool) -> Text {
  var text = Text(open)
  for index in 0..1 + rng.below(3) {
    if index > 0 {
      text.add(pick(edit rng, [" ", ". ", "\n", ".\n\n{open}", ".\n{open}"]))
    }

    (inner_open, inner_close) = inner_marks[rng.below(inner_marks.size - Int(is_tidy))]
    text.add(
      if depth > 0 and rng.below(3) == 0 {
        nested(edit rng, inner_open, inner_close, depth - 1, is_tidy)
      } else {
        pick(edit rng, phrases[..phrases.size - Int(is_tidy)])
      }
    )
  }

  text + close
}

test "a quotation in backticks has the ties that it would in curly marks" (seed: u64) {
  desk = Desk.new(house_style)
  var rng = random.new(seed)
  for round in 0..40 {
    is_tidy = round % 2 == 0
    text = pick(edit rng, ["", "It fell. ", "It fell.\n\n", "OSLO (AP) — "])
      + nested(edit rng, "<", ">", 1, is_tidy)
      + pick(edit rng, [" Lee said.", "", "\n\nLee said so."])
      + " All left."
    in_backticks = text.replace("<", "``").replace(">", "''")
    in_curly = text.replace("<", "“").replace(">", "”")

    // Two stray apostrophes are single marks, and so needn't read as a stray ” does.
    expected = if is_tidy {
      desk.read(in_curly).sentences
    } else {
      plain.read(in_backticks, house_style)
    }

    expect (text, desk.read(in_backticks).sentences.map(sentence => sentence.tie))
      == (text, expected.map(sentence => sentence.tie))
  }
}

const speakers_pieces = [
  "Ng said no.",
  "Lee left.",
  "Dr.",
  "at 5 p.m.",
  "he said.",
  "…",
  "\"Go.\"",
  "\"Why?\"",
  "“Ask Dr.”",
  "“Run at 5 p.m. Hide.”",
]

test "an editor's endings between quotations and speakers get the plain scan's ties" (seed: u64) {
  desk = Desk.new(house_style)
  var rng = random.new(seed)
  for _ in 0..20 {
    text = List
      .filled_by(rng.below(9), _ => {
        pick(edit rng, speakers_pieces) + pick(edit rng, [" ", " ", "\n\n"])
      })
      .join("")
    expect_agreement(desk, house_style, text, endings: endings_in(edit rng, text))

    found = desk.read(text).sentences
    expect desk.read(text, endings: found.map(sentence => Int(sentence.end))).sentences == found
  }
}

test "an ending is refused exactly when the plain scan has no place for it" (seed: u64) {
  desk = Desk.new(house_style)
  var rng = random.new(seed)
  text = jumble(edit rng).first_bytes(rng.below(150))
  possible = plain.possible_endings(text)
  for offset in -1..=text.size + 1 {
    if possible.has(offset) {
      expect desk.read(text, endings: [offset]).sentences.any(sentence => sentence.end == offset)
    } else {
      endings = endings_in(edit rng, text) + [offset, -2, offset]
      expect desk.read(text, endings: endings) fails BadEnding(error) and error.offset == offset
    }
  }
}

// A jumble is mostly tied together, and these make stories with many cuts.
const update_pieces = [
  "It fell. ",
  "No!\u{a0}",
  "Fans 🎉 ran.\n\n",
  "Él — 東京. ",
  "\"We ran. We hid,\" Lee said. ",
  "“Go.” ",
  "He met Dr.",
  "All left.",
  "\u{3000}",
]

const suffix_pieces = [
  " ",
  " ",
  "\u{a0}",
  "\n",
  "…",
  "(MORE)",
  "Read more online.",
  "🎉",
  "\"",
  "Dr.",
]

// Its limits are at the edge of what some of the story's messages need.
fn outlet_for(edit rng: random.Rng, text: Str, sentences: [Sentence]) -> Outlet {
  var outlet = Outlet {}
  for _ in 0..rng.below(4) { outlet.continuation_mark.add(pick(edit rng, suffix_pieces)) }
  for _ in 0..rng.below(4) { outlet.credit.add(pick(edit rng, suffix_pieces)) }
  for _ in 0..rng.below(4) {
    end = rng.choice(sentences)?.end else 0
    limits = plain.limits_around(plain_sending.message(text, end, outlet).text)
    outlet.limits.push(limits[rng.below(limits.size)])
  }

  outlet
}

test "each outlet gets the answer that comes from trying every message" (seed: u64) {
  desk = Desk.new(house_style)
  var rng = random.new(seed)
  for round in 0..10 {
    text = if round == 0 {
      jumble(edit rng)
    } else {
      List.filled_by(rng.below(8), _ => pick(edit rng, update_pieces)).join("")
    }

    essential_end = if round % 2 == 0 { rng.below(text.size + 1) } else { 0 }
    endings = if round % 3 == 2 { endings_in(edit rng, text) } else { [] }
    story = desk.read(text, spans_in(edit rng, text), essential_end, endings)
    outlets = List.filled_by(8, _ => outlet_for(edit rng, text, story.sentences))
    expected =
      outlets.map(outlet => plain_sending.send(text, story.sentences, essential_end, outlet))
    expect (text, story.send_each(outlets)) == (text, expected)
  }
}
