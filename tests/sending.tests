import wirecut { Answer, BrokenLimit, Cause, Desk, Limit, Message, Outlet, Span, TooLong }

const collapse = `It fell. "We ran. We hid," Lee said. Roads are shut.`
const to_said = `It fell. "We ran. We hid," Lee said.`
const denial = "Lee was held. He denies it. Roads are shut."
const to_denial = "Lee was held. He denies it."

fn whole(opening: Str, suffix: Str = "") -> Answer {
  :sent(Message { opening, text: opening + suffix, is_cut: false })
}

fn cut(opening: Str, suffix: Str = "") -> Answer {
  :sent(Message { opening, text: opening + suffix, is_cut: true })
}

fn too_long(opening: Str, needs: [(Limit, Size)], cause: Cause) -> Answer {
  broken = needs.map(((limit, needed)) => BrokenLimit { limit, needed })
  :unsent(:too_long(TooLong { opening, broken, cause }))
}

fn outlet(limits: [Limit], continuation_mark: Str = "", credit: Str = "") -> Outlet {
  Outlet { limits, continuation_mark, credit }
}

test "a message has the credit, and the mark if it's cut, and both count" {
  story = Desk.new().read(collapse)
  expect story.send(outlet([], " (MORE)", " (AP)")) == whole(collapse, " (AP)")

  outlets = [57, 56, 48, 47, 20, 19].map(most => outlet([:characters(most)], " (MORE)", " (AP)"))
  expect story.send_each(outlets) == [
    whole(collapse, " (AP)"),
    cut(to_said, " (MORE) (AP)"),
    cut(to_said, " (MORE) (AP)"),
    cut("It fell.", " (MORE) (AP)"),
    cut("It fell.", " (MORE) (AP)"),
    too_long("It fell.", [(:characters(19), 20)], :one_sentence),
  ]
}

test "a story goes whole though no shorter opening has room for the mark" {
  (story, mark) = (Desk.new().read("It fell. All ran.\n"), " Read more online.")
  expect story.send(outlet([:characters(17)], mark)) == whole("It fell. All ran.")
  expect story.send(outlet([:characters(16)], mark))
    == too_long("It fell.", [(:characters(16), 26)], :one_sentence)
}

test "a message meets every limit, or each one that's broken is given in order" {
  story = Desk.new().read(collapse)
  expect story.send(outlet([:words(11)])) == whole(collapse)
  expect story.send(outlet([:words(10)])) == cut(to_said)
  expect story.send(outlet([:words(8), :bytes(36)])) == cut(to_said)
  expect story.send(outlet([:words(10), :bytes(35)])) == cut("It fell.")
  expect story.send(outlet([:words(1), :bytes(100), :characters(7)]))
    == too_long("It fell.", [(:words(1), 2), (:characters(7), 8)], :one_sentence)
}

test "a mark or a credit with no space before it runs into the last word" {
  story = Desk.new().read(collapse)
  expect story.send(outlet([:words(8)], "…")) == cut(to_said, "…")
  expect story.send(outlet([:words(8)], " …")) == cut("It fell.", " …")
  expect story.send(outlet([:words(8)], "…", "AP")) == cut(to_said, "…AP")
  expect story.send(outlet([:words(8)], "… ", "AP")) == cut("It fell.", "… AP")
}

test "nothing is sent without the essential part" {
  desk = Desk.new()
  (short, long) = (outlet([:characters(26)]), outlet([:characters(27)]))
  expect desk.read(denial, essential_end: each(13, 14)).send(short) == cut("Lee was held.")
  expect desk.read(denial, essential_end: 15).send(short)
    == too_long(to_denial, [(:characters(26), 27)], :essential_part)
  expect desk.read(denial, essential_end: each(15, 28)).send(long) == cut(to_denial)
}

test "an opening that's too long names the tie before its last sentence" {
  desk = Desk.new()
  expect desk.read(denial, [Span { start: 0, end: 27 }], 15).send(outlet([:characters(26)]))
    == too_long(to_denial, [(:characters(26), 27)], :tie(:editor))
  expect desk.read(collapse, essential_end: 10).send(outlet([:characters(35)]))
    == too_long(to_said, [(:characters(35), 36)], :tie(:quotation))

  vow = `Lee spoke. "We will rebuild."`
  expect desk.read(vow).send(outlet([:characters(20)], each("", " (MORE)")))
    == too_long(vow, [(:characters(20), 29)], :tie(:attribution))
}

test "a credit closes no quotation, and a story that leaves one open is cut or held back" {
  (desk, text) = (Desk.new(), `It fell. "We ran. We hid.`)
  quoting = outlet([], " (MORE)", "\"")
  expect desk.read(text).send(quoting) == cut("It fell.", " (MORE)\"")
  expect desk.read(text, essential_end: 10).send(quoting) == :unsent(:held_back(:quotation))
}

test "a credit never goes out alone, whatever the limits" {
  desk = Desk.new()
  credited = each(Outlet { credit: " (AP)" }, outlet([:bytes(0)], "", " (AP)"))
  expect desk.read("He met Dr.").send(credited) == :unsent(:held_back(:title))
  expect desk.read(each("", " \n")).send(credited) == :unsent(:blank)
}

test "a limit may be any number, and a list of outlets may be empty" {
  story = Desk.new().read("It fell.")
  (least, most) = (Int.min_value(), Int.max_value())
  expect story.send(outlet([:bytes(most), :words(most)], "…", " AP")) == whole("It fell.", " AP")
  expect story.send(outlet([:bytes(least), :words(least)], "…", " AP"))
    == too_long("It fell.", [(:bytes(least), 11), (:words(least), 3)], :one_sentence)
  expect story.send_each([]).is_empty()
}

fn printed(answer: Answer) -> Text {
  if answer is :unsent(reason) { "{reason}" } else { "sent" }
}

test "an editor is told why a story can't go at any length" {
  (text, expected) = each(
    (" \n", "The story is blank."),
    ("He met Dr.", "The story is held back, since even the whole of it would stop after a title."),
    (
      "“We ran.",
      "The story is held back, since even the whole of it would stop inside a quotation.",
    ),
  )

  expect printed(Desk.new().read(text).send(Outlet {})) == expected
}

test "an editor is told what an opening needs in each unit" {
  story = Desk.new().read("Fans 🎉 ran.")
  start = "The shortest acceptable opening, “Fans 🎉 ran.”, needs"
  end = "as a message, and is one sentence."
  expect printed(story.send(outlet([:words(1), :bytes(100), :characters(7)])))
    == "{start} 3 words (limit 1) and 11 characters (limit 7) {end}"
  expect printed(story.send(outlet([:utf16_units(11), :bytes(13)])))
    == "{start} 12 UTF-16 units (limit 11) and 14 bytes (limit 13) {end}"
}

test "a reason has a size of one in the singular, and a large one with commas" {
  desk = Desk.new()
  expect printed(desk.read("Go.").send(outlet([:words(0)])))
    == "The shortest acceptable opening, “Go.”, needs 1 word (limit 0) as a message, and is one sentence."

  long = "x".repeat(1199) + "."
  expect printed(desk.read(long).send(outlet([:characters(1000)])))
    .contains("needs 1,200 characters (limit 1,000)")
}

test "an editor is told why an opening isn't shorter" {
  desk = Desk.new()
  (story, harm) = each(
    (desk.read(collapse, essential_end: 10), "stop inside a quotation"),
    (desk.read(`Lee spoke. "We will rebuild."`), "part a quotation from its attribution"),
    (
      desk.read(denial, [Span { start: 0, end: 27 }]),
      "split a span that an editor marked as inseparable",
    ),
    (desk.read(denial, essential_end: 15), "lose some of the essential part"),
  )

  expect printed(story.send(outlet([:words(3)])))
    .ends_with(" words (limit 3) as a message, and without its last sentence it would {harm}.")
}

test "an editor is told that a shorter opening would stop after a title" {
  story = Desk.new().read("He met Dr. Lee left.", endings: [10])
  expect printed(story.send(outlet([:bytes(19)])))
    == "The shortest acceptable opening, “He met Dr. Lee left.”, needs 20 bytes (limit 19) as a "
      + "message, and without its last sentence it would stop after a title."
}
