// Looks for the harm that a cut can do: a quotation that's split, a speaker or a denial that's
// dropped, or a sound cut that's lost. Each story is put together from parts whose right cuts are
// known, so the answers don't come from the rules that the package and the plain scan share.

import random
import wirecut { Desk, Outlet, Style }
import ./helpers { pick }
import ./plain

// No part may be cut inside. < and > stand for the story's quotation marks, and a part is put on a
// line of its own if it has a standalone quotation.
const sentences = [
  "Dr. Ann B. Lee met Lt. Gov. Díaz at 4 p.m. Monday.",
  "The U.S. Army spent $3.5 million in St. Louis, Mo., on Jan. 5.",
  "Did Mr. O'Neil's team win in the '90s?",
  "<We ran. We didn't stop! Would you?> Sen. Ng asked.",
  "Prof. Émile Roy said: <It's over. Go home.>",
  "<The players' bus crashed. The 12\" pipe burst,> Ms. Cho said.",
  "<It fell.\n\n<We saw it. It was loud.\n\n<Then it stopped,> Mrs. Day said.",
]

const paragraphs = [
  "<We will rebuild. We must.> That was Rep. Fox's vow.",
  "<We ran,> Capt. Orr said. <We hid. We waited.>",
  "Gen. Poe was blunt. <Leave now.>",
]

const marks = [("\"", "\""), ("“", "”"), ("'", "'"), ("‘", "’"), ("``", "''")]

// `cuts` has the end of each part.
data Written { text: Text, cuts: List<Size> }

fn write(edit rng: random.Rng) -> Written {
  (open, close) = marks[rng.below(marks.size)]
  var text = "", cuts = List<Size>()
  for _ in 0..1 + rng.below(6) {
    parts = if rng.below(3) == 0 {
      [paragraphs[rng.below(paragraphs.size)]].map(part => part)
    } else {
      List.filled_by(1 + rng.below(3), _ => sentences[rng.below(sentences.size)])
    }

    for part in parts {
      for char in part.replace("<", open).replace(">", close).chars {
        text.push_char(if char == ' ' and rng.below(10) == 0 { '\n' } else { char })
      }

      cuts.push(text.size)
      text.add(" ")
    }

    text.add("\n\n")
  }

  Written { text, cuts }
}

test "every limit gets the most whole parts that fit" (seed: u64) {
  var rng = random.new(seed)
  Written { text, cuts } = write(edit rng)
  story = Desk.new().read(text)
  for limit in 0..=text.size {
    by_bytes = cuts.last_where(cut => cut <= limit)
    by_characters = cuts.last_where(cut => text[..cut].char_count() <= limit)
    expect story.trim(:bytes(limit)) == by_bytes.map(cut => text[..cut])
    expect story.trim(:characters(limit)) == by_characters.map(cut => text[..cut])
  }
}

// Each has an outer quotation's marks and an inner one's, of the other kind.
const nested_marks = [
  ("\"", "'", "'", "\""),
  ("“", "‘", "’", "”"),
  ("“", "'", "'", "”"),
  ("'", "\"", "\"", "'"),
  ("‘", "“", "”", "’"),
  ("``", "`", "'", "''"),
]

test "no cut is lost for the spaces between closing marks, if it's found or given" (seed: u64) {
  desk = Desk.new()
  var rng = random.new(seed)
  for (open, inner_open, inner_close, close) in nested_marks {
    space = pick(edit rng, ["", " ", "  ", "\u{a0}", "\u{2009}", "\n", "\r\n"])
    var quoted = "{inner_open}Go{pick(edit rng, [".", "!", "?", "…", " ..."])}{inner_close}"
    if open == "“" and rng.below(2) == 0 { quoted = "‘I cried, “Go.”{space}’" }
    lead = "It fell. Lee said, {open}He told me, {quoted}{space}{close}"
    found = lead + pick(edit rng, [" Roads are shut.", "\n\nRoads are shut.", "\n\teBay shut."])
    given = "{lead} eBay shut."
    for story in [desk.read(found), desk.read(given, endings: [lead.size])] {
      expect (story.text, story.sentences.filter(cut => cut.tie is none).map(cut => cut.end))
        == (story.text, ["It fell.".size, lead.size, story.text.size])
    }
  }
}

// The parts' only stops that are outside quotations, and follow no title, but end no part.
const abbreviated = ["B.", "p.m.", "U.S.", "St.", "Jan."]

test "an ending at every stop strands no quotation or title, in whatever order" (seed: u64) {
  var rng = random.new(seed)
  Written { text, cuts } = write(edit rng)
  var endings = plain.possible_endings(text)
  expected =
    endings.filter(end => cuts.has(end) or abbreviated.any(word => text[..end].ends_with(word)))
  story = Desk.new().read(text, endings: endings)
  expect story.sentences.map(cut => cut.end) == endings
  for cut in story.sentences {
    // Parted from `Sen. Ng asked.`, this quotation stands alone, and may keep both its neighbors.
    rest = text[cut.next_start..].first_bytes(30).replace("\n", " ")
    if cut.tie == :attribution and rest.contains("We ran. We didn't") { continue }
    expect (text[..cut.end], cut.tie is none) == (text[..cut.end], expected.has(cut.end))
  }

  endings = endings + endings[..rng.below(endings.size)]
  rng.shuffle(edit endings)
  expect Desk.new().read(text, endings: endings).sentences == story.sentences
}

test "a charge never goes out without its denial, or as if it were the whole story" (seed: u64) {
  var rng = random.new(seed)
  top = "Lee was charged.\n\n{write(edit rng).text}He denies it."
  text = top + pick(edit rng, ["", "\n", " A trial is due.", " A trial is due. Ask Dr."])
  story = Desk.new().read(text, essential_end: top.size - rng.below("He denies it.".size))
  for most in 0..text.size + 20 {
    match story.send(Outlet {
      limits: [:bytes(most)],
      continuation_mark: " (MORE)",
      credit: " (AP)",
    }) {
      :sent(message) => {
        expect message.text.starts_with(top) and message.text.size <= most
        expect message.text == "{text.trim()} (AP)" or message.text.ends_with(". (MORE) (AP)")
      }
      :unsent(_) => expect most < min("{top} (MORE) (AP)".size, "{text.trim()} (AP)".size)
    }
  }
}

test "a quotation that's never closed costs none of the cuts before it" (seed: u64) {
  var rng = random.new(seed)
  Written { text, cuts } = write(edit rng)
  rest = pick(edit rng, ["<We ran.", "OSLO — <We ran, Lee said.", "<We ran.\n\n<We hid. All left."])
  for (open, _) in marks {
    whole = text + rest.replace("<", open)
    story = Desk.new().read(whole)
    expect story.sentences.filter(cut => cut.tie is none).map(cut => cut.end) == cuts
  }
}

// Words with marks that a quotation may have inside it.
const insides = [
  "didn't",
  "the players' bus",
  "the players', too,",
  "the Red Sox' win",
  "the U.S.' role",
  "Warner Bros.' film",
  "Jr.'s car",
  "runnin' home",
  "runnin', too,",
  "NOTHIN'! It",
  "rock 'n' roll",
  "'em",
  "the '90s",
  "6'2\" men",
  "a 12\" pipe",
  "a 5½\" pipe",
  "a 2⅛' board",
  "a 12> pipe",
  "<no> twice",
  "it, <Go away.> It",
]

test "a long quotation isn't cut, whatever is inside it and wherever it's wrapped" {
  desk = Desk.new()
  (open, close) = each(marks)
  apostrophe = each("'", "’")
  for inside in insides {
    quoted = "<We saw {inside.replace("'", apostrophe)} there. We ran.\n\n<We hid,> Lee said."
    line = quoted.replace("<", open).replace(">", close)
    for at, byte in line.bytes {
      if byte != ' ' { continue }
      text = "{line[..at]}\n{line[at + 1..]}"
      story = desk.read(text)
      expect story.trim_each([:bytes(text.size - 1), :bytes(text.size)]) == [none, text]
    }
  }
}

// How a paragraph of a quotation may go on after its mark, and what may be in the middle of one.
const paragraph_starts = ["", " ", " ... ", "... ", " 'Stop,' he cried. ", "<Jaws> was on. "]
const inner_leads = ["I saw ", "I saw—", "I saw–", "I saw --", "I saw (", "I said, '", "I said, «"]

test "a long quotation isn't cut for its straight marks' spacing, or what they follow" (seed: u64) {
  var rng = random.new(seed)
  (gap, paragraph_per_line) = each(("\n\n", false), ("\r\n\t", false), ("\n", true))
  var quoted = ""
  for _ in 0..1 + rng.below(4) {
    lead = pick(edit rng, inner_leads)
    close = match plain.last_char(lead) {
      '(' => ")"
      '\'' => "'"
      '«' => "»"
      else => ""
    }

    quoted.add("<{pick(edit rng, paragraph_starts)}We ran. ")
    quoted.add("{lead}<{pick(edit rng, ["Cats", "Élan", "東京"])}> too{close} today. We hid.{gap}")
  }

  text = "{quoted}<We left,> Lee said.".replace("<", "\"").replace(">", "\"")
  story = Desk.new(Style { paragraph_per_line }).read(text)
  expect (text, story.trim_each([:bytes(text.size - 1), :bytes(text.size)])) == (text, [none, text])
}

// What may come before a quotation without saying who spoke.
const headlines = [
  "",
  "Bridge falls\n\n",
  "Police say bridge fell\n\n",
  "Bridge 'unsafe', police say\n\nBy Ann Lee\n\n",
  "Police say bridge is \"unsafe\"\r\n\t",
]

const leads = ["", "It fell. ", "It fell.\n\n", "OSLO (AP) — "]

test "any run of quotations goes out with the one sentence that says who spoke" (seed: u64) {
  desk = Desk.new()
  var rng = random.new(seed)
  for (open, close) in marks {
    var run = pick(edit rng, ["", "", "", "«$» ", "«—» ", "«—» «$» "]) + "<Resign"
    for _ in 0..rng.below(4) {
      run.add(pick(edit rng, [".> <", "!> <", ",> <", ".>\n\n<", ".\n\n<", ". "]) + "Go home")
    }

    run = "{run}.>".replace("<", open).replace(">", close)
    gap = pick(edit rng, [" ", "\n", "\n\n"])
    whole = pick(edit rng, ["{run}{gap}Crowds shouted it.", "Crowds shouted it.{gap}{run}"])
    top = pick(edit rng, headlines) + pick(edit rng, leads)

    // A paragraph of `It fell. "Resign."` can't be told from `Gen. Poe was blunt. "Leave now."`
    if top.ends_with("It fell. ") and whole.contains("{close}\n\n") { continue }
    text = "{top}{whole}\n\nAll left. It rained."
    sent = desk.read(text).trim(:bytes(top.size + whole.size - 1)) else ""
    expect top.starts_with(sent)
  }
}

// None of these has a speech verb outside quotations in its last paragraph.
const charges = [
  "Lee is <a thief@>",
  "Lee is <a thief>@",
  "BREAKING: <Lee stole it. He said so@>",
  "OSLO (AP) _ <Lee is a thief@>",
  "Lee quit… <He is a thief@>",
  "Lee is (<a thief@>)",
  "Lee is <a liar> and <a thief@> «$»",
  "Police said: <It is gone.\n\n<Lee has it,> and so <he is a thief@>",
  "Lee made <Apollo 13> here, fans said.\n\n<Lee is a thief@>",
]

const sources = [
  "Mayor Bill de Blasio said.",
  "Ng's lawyer also said so.",
  "Ann Ng, 54, asked.",
  "NG SAID.",
  "Then Lt. Gov. Ng said so.",
  "<We know. We saw it,> Ng said.",
]

test "a charge that ends on quoted words never goes out without the source after it" (seed: u64) {
  desk = Desk.new()
  var rng = random.new(seed)
  for (open, close) in marks {
    top = pick(edit rng, headlines) + pick(edit rng, leads + ["Police said it fell. "])
    charge = pick(edit rng, charges).replace("@", pick(edit rng, [".", "!", "?", " ..."]))
    whole = (top + charge + pick(edit rng, [" ", "\n", "\u{a0}"]) + pick(edit rng, sources))
      .replace("<", open)
      .replace(">", close)
    text = "{whole} Lee denies it."

    // An editor's ending after a title never frees a cut.
    after_titles =
      plain.possible_endings(text).filter(end => plain.ends_in_title(text[..end], Style {}))
    story = desk.read(text, endings: if rng.below(2) == 0 { after_titles } else { [] })
    expect (text, story.trim(:bytes(whole.size))) == (text, whole)
    sent = story.trim(:bytes(whole.size - 1)) else ""
    expect (text, sent.contains("thief") or sent.contains("stole")) == (text, false)
  }
}

// These are as wire copy has them. They mustn't come from the style's lists, which they check.
const offices = [
  "Treasury Sec.",
  "Asst. Sec.",
  "Dist. Atty.",
  "U.S. Dist. Judge",
  "Atty. Gen.",
  "Lt. Gov.",
  "U.S. Rep.",
  "state Sen.",
  "Vice Pres.",
  "Police Supt.",
  "Det. Sgt.",
  "Brig. Gen.",
  "the Rt. Rev.",
  "Fire Dept. Capt.",
  "Acme Corp. Chairman",
  "St. Louis Univ. Prof.",
]

test "a speaker's name is never cut off after an office, in capitals or not, wrapped or not" {
  desk = Desk.new()
  (open, close) = each(marks)
  for office in offices {
    line = "{open}Lee is a thief,{close} {office} Ann Ng said."
    for text in [line, line.upper_ascii(), line.replace(". ", ".\n")] {
      expect desk.read(text).trim_each([:bytes(text.size - 1), :bytes(text.size)]) == [none, text]
    }
  }
}
