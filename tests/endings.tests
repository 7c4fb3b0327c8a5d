import wirecut { Desk, Style }
import ./helpers { expect_endings }

test "a stop ends a sentence before a capital or a digit" {
  expect_endings([
    "It fell.~ Why?~ Nobody knows!~ 40 people left.",
    "  It fell.~\r\nWhy?!~\t(Nobody knows.)~ $5 million is gone.  \n",
    "He said “no.”~ \"Why not?\"~ ‘Élan’ left.~ Émile stayed",
    "It fell. then it rose. élan won. - Or not",
  ])
}

test "a listed title never ends a sentence" {
  expect_endings([
    "Dr. Lee met Lt. Gov. Diaz and then-SEN. Ng.~ They left.",
    "Call the Dr. The pain is back",
    "Call the Dr.\n\nThe pain is back",
    "\"Call the Dr.\" He did (ask Mr.) And Mrs. ...\n\nLee",
    "Call dr. Lee, not a sales rep.~ She knows.",
  ])
}

test "a title that a period or & joins to another word is only an abbreviation" {
  expect_endings([
    "Mars recalled M&Ms.~ The bags split.",
    "Apply at FEMA.gov. Roads are shut.",
    "It fell.Dr. Lee came.",
  ])

  expect_endings(["SEE WEATHER.GROSS. ROADS ARE SHUT."], Style { titles: ["Groß."] })
}

test "an abbreviation or an initial only ends a sentence before an opener or a new paragraph" {
  expect_endings([
    "The U.S. Army left St. Louis on Jan. 5 at 4 p.m. Monday.~ It's No. 1.",
    "He left the U.S.~ The trip ended at 4 p.m.~ \"It's over.\"",
    "John F. Kennedy met J. A. Smith and É. Zola near U.S. I-95.",
    "He joined Acme Inc.~\n\nSales rose in the U.S.~\n   Costs fell in the U.S.\nMidwest.",
    "She was ill.~ Doctors said no.~ Lee sued AT&T.~ Verizon didn't.",
  ])
}

test "the standard lists keep an office or a ballot measure whole" {
  expect_endings([
    "Asst. Chief Roe met the U.S. Under Secretary.~ Prop. 8 failed.",
    "It was only a prop.~ Lee left.",
  ])
}

test "Sec. and Dist. are abbreviations, and not titles" {
  expect_endings([
    `"Lee is a thief," Treasury Sec. Ann Ng said.`,
    `"Lee is a thief," Dist. Atty. Ann Ng said.`,
    "Sec. Blinken spoke.",
    "He sued the SEC. Lee lost.",
    "He sued the SEC.~ It lost.",
  ])

  desk = Desk.new()
  expect desk.read(`"Lee is a thief," Treasury Sec. Ann Ng said.`).trim(:characters(35)) is none
  expect desk.read("He sued the SEC.").trim(:characters(16)) == "He sued the SEC."
}

test "an acronym, or a word of an alert in capitals, isn't an opener" {
  expect_endings([
    "U.S. AND CHINA AGREE TRUCE.~ IRAN GIVES U.S. A 90-DAY DEADLINE",
    "The U.S. IT sector grew.~ Some U.S. AT&T users left.~ Two U.K. A&E units shut.",
    "He left the U.S.~ A 40-year-old came at 4 p.m.~ I'm in the U.K.~ A Boeing fell.",
  ])
}

test "a symbol that has a case isn't an initial" {
  expect_endings(["It was built for Henry Ⅷ.~ Lee bought it."])
}

test "a decimal, an address or a list's number doesn't end a sentence" {
  expect_endings([
    "It rose 3.5% to $1.25.~ 12 fell .5 point, says Example.Com.~ Lee is 42.~ Ng isn't.",
    "Do this:\n1. Boil water.~\n  12. Wait until\n2027.~ Drink.",
    "It fell on Jan.\n5.~ Top firms:\n1. Acme Inc.\n2. Zeta Corp.",
  ])
}

test "a wrapped date ends a sentence, even if the line above starts with a number" {
  expect_endings([
    "It fell on Jan.\n5.~ It rose on Jan.\n5.~ It shut on Feb.\n6.~ Lee left.",
    "It fell at\n4 p.m. on Jan.\n5.~ Lee left.",
    "It lost\n3.5 million on Jan.\n5.~ Lee left.",
    "Top firms:\n1. A Inc.\n2. B Inc.\n2. C Inc.\n4. D Inc.\n5. E Inc.\n6. F Inc.\n7. Zeta",
  ])
}

test "an ellipsis only ends a sentence before a closing mark or a new paragraph" {
  expect_endings([
    "We saw ... Lee… Ng . . . Diaz... Cho.",
    "\"We tried ...\"~ Lee left…~\n\nNg stayed.",
  ])
}

test "a desk's exceptions don't end a sentence" {
  expect_endings(
    [
      "Panic! At The\nDisco met Yahoo! Finance.~ Don't panic!~ At the end, they left.",
      "He won Jeopardy!~\n\nThen he left.",
    ],
    Style { exceptions: ["Panic! at the Disco", "Yahoo!", "Jeopardy!"] },
  )
}

test "an exception that starts with its stop matches right after a word" {
  expect_endings(["Hey! Go on.", "Hey!~ Gone."], Style { exceptions: ["! Go"] })

  // These periods are far enough from the story's ends for a glance.
  expect_endings(
    ["They all waited. Go on, he said.~ They were 42. Go on, he said.~ Lee went home."],
    Style { exceptions: [". Go"] },
  )
  expect_endings(["They all (waited.) Lee left.~ Ng went home."], Style { exceptions: [".)"] })
  expect_endings(["They all waited. Lee left. Ng went home."], Style { exceptions: ["."] })
}

test "a blank story has no sentences" {
  expect Desk.new().read(each("", " \r\n\u{a0}")).sentences == []
}

test "a quoted question or cry goes on into its attribution" {
  expect_endings([
    `"Why?" he asked.~ "Why?" Dr. Ann J. O'Lee-Ng asked.~ ‘Run!’ I shouted.`,
    `Lee asked, "Why?"~ Nobody knew.~ Ng said so.~ (Why?)~ Lee asked.~ Why?~ Lee asked.`,
    `Lee cried "Run!"~ Ng.~ Diaz said so.`,
  ])
}

test "a period is judged the same in the middle of a story as near its ends" {
  samples = [
    "Ask Dr. Lee",
    "Ask “Dr. Lee",
    "Ask éDr.~ Lee",
    "Sue AT&T.~ Lee",
    "At 4 p.m. Monday",
    "At 4 p.m.~ Although",
    "Plan b.~ Lee",
    "In Ore. (AP)",
    "In Ore.~ (The end)",
    "In Ore.~ “The end",
    "On Jan. 5.~ Lee",
    "Do\n5. Lee",
    "Do\n         5. Lee",
    "Do\u{a0}\n\u{a0}5. Lee",
    "Up 3.5.~ Lee",
    "Ask Messrs. Lee",
    "Ask e.g. Lee",
    "Go.”~\n\n“so",
    "Go.” so",
    "Go.\u{0}Lee",
  ]

  padding = each("", "Lee and Ng ")
  for sample in samples { expect_endings(["{padding}{sample} {padding}"]) }
}
