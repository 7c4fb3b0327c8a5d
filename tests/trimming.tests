import wirecut { Desk }

test "each limit gets the longest opening that fits, or none" {
  story = Desk.new().read("It fell. Dr. Lee came. All left.\n")
  expect story.trim_each([:bytes(21), :bytes(7), :bytes(22), :bytes(8), :bytes(1000)])
    == ["It fell.", none, "It fell. Dr. Lee came.", "It fell.", "It fell. Dr. Lee came. All left."]
}

test "a limit counts bytes or characters" {
  story = Desk.new().read("Café shut. 東京 too.")
  expect story.trim(:bytes(10)) is none
  expect story.trim(:characters(10)) == "Café shut."
  expect story.trim(:bytes(18)) == "Café shut."
  expect story.trim(:characters(18)) == story.text
}

test "nothing fits a limit of zero or less, and a blank story has nothing to send" {
  desk = Desk.new()
  expect desk.read("A.").trim(:characters(each(0, -1, Int.min_value()))) is none
  expect desk.read(each("", " \n")).trim(:bytes(Int.max_value())) is none
}

test "an opening keeps the story's leading spaces, and they count" {
  story = Desk.new().read("\n  It fell.  All left.")
  expect story.trim_each([:bytes(10), :bytes(11)]) == [none, "\n  It fell."]
}

test "a story with no final stop can be sent whole" {
  story = Desk.new().read("It fell.\n\n(Reporting by Ann Lee)")
  expect story.trim(:bytes(100)) == story.text
}

test "a story that breaks off after a title is trimmed back" {
  text = "It fell. They called {each("Dr.", "Dr", "DR. \n", "Dr.,", "(Dr.)", "Dr. ...")}"
  story = Desk.new().read(text)
  expect story.trim(:bytes(100)) == "It fell."
  expect story.sentences[1].tie == :title
}
