import wirecut { BadEssentialEnd, BadSpan, Desk, Span }

test "each limit gets the longest opening that fits, or none" {
  story = Desk.new().read("It fell. Dr. Lee came. All left.\n")
  expect story.trim_each([:bytes(21), :bytes(7), :bytes(22), :bytes(8), :bytes(1000)])
    == ["It fell.", none, "It fell. Dr. Lee came.", "It fell.", "It fell. Dr. Lee came. All left."]
}

test "a limit counts bytes or characters" {
  story = Desk.new().read("Café shut. 東京 too.")
  expect story.trim(:bytes(10)) is none
  expect story.trim(:characters(10)) == "Café shut."
  expect story.trim(:bytes(18)) == "Café shut."
  expect story.trim(:characters(18)) == story.text
}

test "a limit counts UTF-16 units or words" {
  story = Desk.new().read("It fell. Fans 🎉 ran.")
  expect story.trim(each(:characters(20), :utf16_units(21), :words(5))) == story.text
  expect story.trim(each(:utf16_units(20), :words(4))) == "It fell."
  expect story.trim(each(:utf16_units(7), :words(1), :words(Int.min_value()))) is none
}

test "a lone dash is a word, and only white space parts two" {
  (text, count) = each(
    ("OSLO — It fell.", 4),
    ("It cost 5\u{a0}million.", 4),
    ("\u{3000} It\u{2028}fell\u{85}\r\ndown.", 3),
    ("A well-known zero\u{200b}width gap.", 4),
  )

  expect Desk.new().read(text).trim_each([:words(count - 1), :words(count)]) == [none, text]
}

test "characters are counted right wherever a sentence ends, in a story of any length" {
  desk = Desk.new()
  least = each(0, 8130, 16_330)
  for shift in 0..70 {
    text = "{"x".repeat(least + shift)} Café 東京 😀. Été. Ça va."
    story = desk.read(text)
    for sentence in story.sentences {
      opening = text[..sentence.end]
      expect story.trim(:characters(opening.char_count())) == opening
      expect story.trim(:characters(opening.char_count() - 1)) != opening
    }
  }
}

test "nothing fits a limit of zero or less, and a blank story has nothing to send" {
  desk = Desk.new()
  expect desk.read("A.").trim(:characters(each(0, -1, Int.min_value()))) is none
  expect desk.read(each("", " \n")).trim(:bytes(Int.max_value())) is none
}

test "an opening keeps the story's leading spaces, and they count" {
  story = Desk.new().read("\n  It fell.  All left.")
  expect story.trim_each([:bytes(10), :bytes(11)]) == [none, "\n  It fell."]
}

test "a story with no final stop can be sent whole" {
  story = Desk.new().read("It fell.\n\n(Reporting by Ann Lee)")
  expect story.trim(:bytes(100)) == story.text
}

test "a lead is sent if it has a space between its closing marks" {
  lead = `Lee said, "He told me, 'Go.' "`
  text = "{lead}\n\nPolice shut the road."
  story = Desk.new().read(text)
  expect story.sentences.map(sentence => (sentence.start, sentence.end)) == [(0, 30), (32, 53)]
  expect story.trim(:characters(29)) is none
  expect story.trim(:characters(each(30, 40, 52))) == lead
}

const charges = "Lee was held. He was charged. He denies it. A trial is due."

// Returns where `charges` may be cut.
fn cuts(inseparable: [(Int, Int)]) -> List<Int> {
  story = Desk.new().read(charges, inseparable.map(((start, end)) => Span { start, end }))
  story.sentences.filter(sentence => sentence.tie is none).map(sentence => sentence.end)
}

test "inseparable sentences are sent together or not at all" {
  story = Desk.new().read(charges, [Span { start: 14, end: 43 }])
  expect story.trim_each([:bytes(42), :bytes(43)]) == [charges[..13], charges[..43]]
}

test "a span ties the sentences that it touches, and the spaces at its ends don't count" {
  expect cuts([]) == [13, 29, 43, 59]
  expect cuts([(28, 31)]) == [13, 43, 59]
  expect cuts([(13, 44)]) == [13, 43, 59]
  expect cuts([(13, 30), (5, 5), (59, 59)]) == [13, 29, 43, 59]
  expect cuts([(0, 59)]) == [59]
}

test "spans may be out of order, or inside each other" {
  expect cuts([(30, 59), (0, 29)]) == [29, 59]
  expect cuts([(2, 4), (0, 43), (15, 16)]) == [43, 59]
}

test "a span that isn't part of the story is refused" {
  expect cuts([each((-1, 5), (6, 5), (0, 60))]) fails BadSpan { story_size: 59, .. }
}

const denial = "Lee was held. He denies it. Roads are shut."

test "an opening has all of the essential part, but for the spaces at its end" {
  (essential_end, shortest) =
    each((0, 13), (13, 13), (14, 13), (15, 27), (28, 27), (29, 43), (43, 43))
  desk = Desk.new()
  story = desk.read(denial, essential_end: essential_end)
  expect story.trim_each([:characters(shortest - 1), :characters(shortest), :words(9)])
    == [none, denial[..shortest], denial]
  expect story.sentences == desk.read(denial).sentences
}

test "an essential part may end inside a character, or in the story's last spaces" {
  (desk, text) = (Desk.new(), "It fell.\u{3000}Él ran.\n")
  expect desk.read(text, essential_end: each(9, 11)).trim(:words(2)) == "It fell."
  expect desk.read(text, essential_end: 12).trim(:words(2)) is none
  expect desk.read(text, essential_end: text.size).trim(:words(4)) == text.trim()
}

test "an essential part that ends outside the story is refused" {
  offset = each(44, -1, Int.min_value(), Int.max_value())
  expect Desk.new().read(denial, essential_end: offset) fails BadEssentialEnd(error)
    and error == BadEssentialEnd { offset, story_size: 43 }
}

test "the refusal of a span or an essential part says what was wrong" {
  bad_span = BadSpan { span: Span { start: 3, end: 9 }, story_size: 5 }
  expect "{bad_span}" == "the span 3..9 isn't part of a story of 5 bytes"
  bad_end = BadEssentialEnd { offset: 44, story_size: 43 }
  expect "{bad_end}" == "the essential part can't end at offset 44 in a story of 43 bytes"
}
