import wirecut {
  BadEnding, BadEssentialEnd, BadSpan, BrokenLimit, Desk, Message, Outlet, Span, Style, TooLong,
}
import ./helpers { expect_cuts, ties }

const fire = "The fire began at 5 p.m. Police shut the road. Two died."
const to_time = "The fire began at 5 p.m."

fn bounds(text: Str, endings: [Int]) -> List<(Int, Int)> {
  Desk.new().read(text, endings: endings).sentences.map(sentence => (sentence.start, sentence.end))
}

test "a story can be trimmed at an ending that was missed" {
  desk = Desk.new()
  expect desk.read(fire).trim(:characters(45)) is none
  expect bounds(fire, [24]) == [(0, 24), (25, 46), (47, 56)]

  story = desk.read(fire, endings: [24])
  expect story.trim(:characters(23)) is none
  expect story.trim(each(:characters(24), :characters(45), :words(6))) == to_time
  expect story.trim(:characters(46)) == "{to_time} Police shut the road."
}

test "a message can be cut at an ending that was missed" {
  story = Desk.new().read(fire, endings: [24])
  web = Outlet { continuation_mark: " (MORE)", credit: " (AP)" }
  expect story.send(Outlet { ..web, limits: [:characters(36)] })
    == :sent(Message { opening: to_time, text: "{to_time} (MORE) (AP)", is_cut: true })

  broken = [BrokenLimit { limit: :characters(35), needed: 36 }]
  expect story.send(Outlet { ..web, limits: [:characters(35)] })
    == :unsent(:too_long(TooLong { opening: to_time, broken, cause: :one_sentence }))
}

test "endings may be in any order, may repeat, and may come before lowercase" {
  text = "It fell. eBay shares rose. iPhone sales fell."
  expect bounds(text, [26, 8, 8]) == [(0, 8), (9, 26), (27, 45)]
  expect bounds(text, [26]) == [(0, 26), (27, 45)]
}

test "an ending is in bytes, and the next sentence starts after all the white space" {
  text = "Café shut at 5 p.m.  Police came."
  expect bounds(text, [20]) == [(0, 20), (22, 34)]
  expect Desk.new().read(text, endings: [20]).trim_each([:characters(19), :bytes(19)])
    == ["Café shut at 5 p.m.", none]
  expect bounds(" So…\u{a0}\nit fell", [6]) == [(1, 6), (9, 16)]
}

test "an ending comes after the closing marks" {
  text = "Lee won (in the U.S.) Fans cheered."
  expect bounds(text, [21]) == [(0, 21), (22, 35)]
  expect bounds(text, [20]) fails BadEnding { offset: 20, .. }
}

test "an ending may follow a square bracket or an angled mark" {
  expect bounds("It began [at 5 p.m.] Police came.", [20]) == [(0, 20), (21, 33)]
  expect bounds("Lee said «at 5 p.m.» Police came.", [22]) == [(0, 22), (23, 35)]
  expect_cuts(["It began [at 5 p.m.]^| Police came.|", "Lee said «at 5 p.m.»^| Police came.|"])
}

test "an editor's ending may have spaces between a single closing mark and a double one" {
  text = `Lee said, "He told me, 'Go.' " eBay shut.`
  expect bounds(text, [30]) == [(0, 30), (31, 41)]
  expect Desk.new().read(text, endings: [30]).trim(:bytes(40)) == text[..30]

  // One before that space is accepted too, but it's inside the quotation.
  expect ties(`Lee said, "He told me, 'Go.'^ "^ eBay shut.`) == [:quotation, none, none]

  lead = each("Go.' '", "Go.\" \"", "Go. \"", "Go.) \"", "Go' \"", "Go.'\n\n\"")
  expect bounds("{lead} eBay shut.", [lead.size]) fails BadEnding { .. }
}

test "a line break between an ending's closing marks is refused only if it starts a paragraph" {
  text = "Lee said, \"He told me, 'Go.'\n\" eBay shut."
  expect Desk.new().read(text, endings: [30]).trim_each([:bytes(29), :bytes(40)])
    == [none, text[..30]]
  expect Desk.new(Style { paragraph_per_line: true }).read(text, endings: [30]) fails BadEnding(
    error
  ) and "{error}" == "no sentence can end at offset 30 in this story of 41 bytes"
}

test "an ending overrules an exception, and the desk doesn't learn from it" {
  (desk, text) = (Desk.new(Style { exceptions: ["Yahoo!"] }), "She joined Yahoo! Shares rose.")
  expect desk.read(text, endings: [17]).trim(:characters(20)) == "She joined Yahoo!"
  expect desk.read(text).trim(:characters(20)) is none
}

test "an ending that's found anyway changes nothing, even a last one with no stop" {
  desk = Desk.new()
  expect desk.read(fire, endings: [46, 56]).sentences == desk.read(fire).sentences

  text = each("It fell. Reporting by Lee", "It fell. Reporting by Dr.") + each("", " \n")
  expect desk.read(text, endings: [25]).sentences == desk.read(text).sentences
}

test "an ending is refused if it isn't just past a stop, with white space next" {
  offset = each(-1, 0, 8, 22, 25, 57, Int.min_value(), Int.max_value())
  expect bounds(fire, [offset]) fails BadEnding(error)
    and error == BadEnding { offset, story_size: 56 }
}

test "an ending is refused inside a character, in the last spaces, or in a blank story" {
  (text, offset) = each(("So… it fell", 4), ("It fell.\n", 9), ("", 0), (" \n", 0), (" \n", 2))
  expect bounds(text, [offset]) fails BadEnding(error) and error.offset == offset
}

test "the error is a span's, then the essential offset's, then the first bad ending's" {
  desk = Desk.new()
  expect desk.read(fire, endings: [24, 57, 8]) fails BadEnding { offset: 57, .. }
  expect desk.read(fire, [], 57, [8]) fails BadEssentialEnd { offset: 57, .. }
  expect desk.read(fire, [Span { start: 0, end: 57 }], 57, [8]) fails BadSpan { .. }
}

test "a refusal says which ending was wrong" {
  expect "{BadEnding { offset: 8, story_size: 56 }}"
    == "no sentence can end at offset 8 in this story of 56 bytes"
}

test "an ending after a title is tied, whatever marks follow the title" {
  expect ties("It fell. Ask {each("Dr.", "DR.", "(Dr.)", "Dr. ...", "Dr?")}^ Lee knows.")
    == [none, :title, none]
  expect ties("Ask Dr.^ .^ .^ Lee at 5 p.m.^ Ng knows.") == [:title, :title, :title, none, none]

  story = Desk.new().read("He met Dr. Lee left.", endings: [10])
  expect story.trim(:bytes(19)) is none
  expect story.send(Outlet { limits: [:bytes(19)] }) is :unsent(:too_long(report))
    and report.cause == :tie(:title)
}

test "an ending is taken on trust in mid-sentence, but doesn't overrule a title" {
  expect_cuts([`"We ran," Acme Inc.^| Chairman Lee said.|`])
  expect ties("He has MS.^ Doctors agree.") == [:title, none]
}

test "an ending after a web address isn't tied" {
  expect ties("SEE WEATHER.GOV.^ ROADS ARE SHUT.") == [none, none]
}

test "an ending inside a quotation is tied, and the quotation keeps its attribution" {
  expect ties(`"We ran at 5 p.m.^ Police came," Lee said. All left.`) == [:quotation, none, none]
  expect ties(`Lee spoke. "Ask Dr.^ Ng now."`) == [:attribution, :title, none]
  expect ties(`It fell. "Ask Dr.^ Ng now." Lee said so.`) == [none, :title, :attribution, none]
}

test "a quotation that an ending leaves alone is tied to its attribution" {
  expect ties(`"Why?"^ {each("Lee", "she")} asked. All left.`) == [:attribution, none, none]
  expect ties(`Lee spoke at 5 p.m.^ "We will rebuild."` + "\n\nAll left.")
    == [:attribution, none, none]
  expect ties(`Lee told the Dr.^ "We will rebuild."`) == [:title, none]
}

test "an ending after a speaker's title doesn't part a quotation from that speaker" {
  expect ties(`Ng said no. "We will rebuild." Dr.^ Lee said so.`)
    == [:attribution, :attribution, :title, none]
  expect ties(`Ng said no. "We will rebuild." Then Lt.^ Gov.^ Lee said so.`)
    == [:attribution, :attribution, :title, :title, none]

  expect ties(`Lee is "a thief!" Lt.^ Gov.^ ...^ Ng said.`)
    == [:attribution, :title, :title, :title, none]
  expect ties(`It was "a mess." Dr.^ Ng left. Lee said so.`) == [none, :title, none, none]

  // A story that breaks off there has no speaker to keep.
  expect ties(`Ng said no. "We will rebuild." Dr.^`) == [:attribution, none, :title]
}

test "spans and the essential part hold at an ending that's given" {
  desk = Desk.new()
  expect desk.read(fire, [Span { start: 20, end: 28 }], 0, [24]).sentences[0].tie == :editor
  expect desk.read(fire, [], 25, [24]).trim(:characters(45)) == to_time
  expect desk.read(fire, [], 26, [24]).trim(:characters(45)) is none
}
