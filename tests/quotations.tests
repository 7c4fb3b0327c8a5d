import wirecut { BadEnding, BrokenLimit, Desk, Outlet, Style, TooLong }
import ./helpers { expect_cuts, ties }

test "sentences that share a quotation are tied, whatever its marks" {
  (open, close) = each(("\"", "\""), ("“", "”"), ("'", "'"), ("‘", "’"), ("«", "»"), ("“", "\""))
  expect_cuts([
    "It fell.| {open}We ran. We didn't stop,{close} Lee said.| All left.|",
    "Lee said: {open}We ran. We hid.{close}| All left.|",
    "It fell.|\n\n{open}We ran.\n\n{open}We hid.\n{open}We left,{close} Lee said.| All left.|",
  ])
}

test "brackets tie nothing" {
  expect_cuts(["The man (he was 45.| He lived alone.) died.|"])
}

test "two backticks open a quotation, and two apostrophes close it" {
  expect_cuts([
    "It fell.|\n\n``We ran. We hid.\n\n``We left,'' Lee said.| Roads are shut.|",
    "It fell.| ``The players' bus crashed. We ran,'' Lee said.| All left.|",
    "It fell.| Lee said: ``We ran. He cried, `Stop.'''| All left.|",
    "It fell.| Lee said: ``We ran. We hid.",
  ])
}

test "backticks pair up around inches and inner quotations, and inside other marks" {
  expect_cuts([
    "It fell.| ``The 12'' pipe burst. We ran,'' Lee said.| He is 6'2\" tall.|",
    "It fell.| Lee said: ````No,'' he cried. I said ``Go.''''| All left.|",
    "It fell.| Lee said: ```No,' he cried. We ran.''| All left.|",
    "It fell.| Lee said: 'We ran. He cried, ``Stop.'''| All left.|",
    "It fell.| “He said ``no'' to the boys'' coach. We ran.\n\n“We hid,” Lee said.|",
    "It fell.|\n\n``A 12'' pipe burst. I cried ``Stop!'''' Lee said.| All left.|",
    "It fell.| ``\"No,\" he cried. We ran.\n\n``We hid,'' Lee said.| All left.|",
    "It fell.| ``We ran. We hid,\" Lee said.| All left.|",
  ])
}

test "a lone backtick opens nothing, and two apostrophes close no other double quotation" {
  expect_cuts([
    "It fell.| Lee typed `ls.| It ran.|",
    "It fell.| \"The boys'' bus crashed. We ran.\n\n\"We hid,\" Lee said.|",
    "It fell.| ''We ran. We hid,'' Lee said.| All left.|",
  ])
}

test "a nested quotation doesn't close the one around it" {
  expect_cuts([
    `"He said 'no.' Then he left," Lee said.| All left.|`,
    `“He said “no” to me. Then “yes” to her. I left,” Lee said.| All left.|`,
    `‘He said “no. Never.” I left,’ Lee said.| All left.|`,
    `" 'No,' he said. I said, 'Why?' " she recalled.| All left.|`,
  ])
}

test "an ending may have spaces between a single closing mark and a double one" {
  expect_cuts([
    `Lee said, "He told me, 'Go.' "| Police shut the road.|`,
    "Lee said, “He told me, ‘Go.’\u{a0}”|\n\nPolice shut the road.|",
    `Lee said, 'He told me, "Go." '| Police shut the road.|`,
    `Ng said it fell. "He asked, 'Why?' " Lee mused.| All left.|`,
  ])
}

test "a mark that has a word after it, or is in the next paragraph, isn't part of the ending" {
  expect_cuts([
    `Lee said 'Go.'| "We left," Ng said.|`,
    "Lee said 'Go.'|\n\n\" We left,\" Ng said.|",
  ])
}

test "an apostrophe doesn't close a double quotation, even if a single one seems to be open" {
  expect_cuts([
    "It fell.| Lee said the 'Canes won: \"The guys' play was great. We ran.\n\n\"We hid.\"",
    "‘He said “we were runnin’.” Then he left.\n\n‘I cried,’ Lee said.| All left.|",
  ])
}

test "an inner quotation may reopen in each paragraph too" {
  expect_cuts([
    "‘He said: “We ran.\n\n‘“We hid.” Then he left,’ Lee said.| All left.|",
    "'He said: \"We ran.\n\n'\"We hid.\" Then he left,' Lee said.| All left.|",
    "«He said: “We ran.\n\n«“We hid.” Then he left,» Lee said.| All left.|",
    "“He said: ‘We ran.\n\n“‘We hid.’ Then he left,” Lee said.| All left.|",
  ])
}

test "a straight double mark that starts a paragraph with words reopens its quotation" {
  expect_cuts([
    "\"We ran.\n\n\" 'Stop,' he told us. We stopped.\n\n\"Then we left,\" Lee said.|",
    "\"We ran.\n\n\" ... We stopped. We hid.\n\n\"Then we left,\" Lee said.|",
  ])

  // This paragraph has no words.
  expect_cuts(["Lee said: \"We ran.\n\n\"\n\nIt fell.| All left.|"])
}

test "a straight double mark between a dash or another mark and a letter opens an inner quotation" {
  expect_cuts([
    "\"He told me, '\"Cats\" is over.' We ran.\n\n\"We hid,\" Lee said.|",
    `It fell.| “"Hamlet" was great. We loved it,” Lee said.|`,
    "\"He had one word{each("—", "–", "--")}\"no.\" We ran.\n\n\"We hid,\" Lee said.|",
  ])

  expect_cuts([`Lee said: "We ran—" and fell.| Ng said "he cried 'no'", and left.| All left.|`])
}

test "a quotation that's never closed holds back the rest of the story" {
  expect_cuts([
    `It fell.| Lee said: "We ran. We hid.`,
    "It fell.| Lee said: ‘we ran.\n\nWe hid.",
    "\"We ran, Lee said.\n\nIt fell.\n\n\"We hid,\" Ng said.| All left.|",
  ])
}

test "a quotation that's never closed doesn't hold back the sentences before its own" {
  expect_cuts([
    "The bridge fell.|\n\n\"We ran,\nLee said.\n\nTwo died.",
    "It fell.| “We ran ”, Lee said. All left.",
    `"We ran," Lee said.| "We hid.`,
  ])
}

test "a closed quotation stays tied to an unclosed one that it needs as a neighbor" {
  expect_cuts([
    "It fell.|\n\n\"Shame!\" \"Resign, the crowd cried.",
    "It fell.|\n\n\"Shame!\" \"Go!\" \"Resign, the crowd cried.",
    `"Shame!" "Resign, the crowd cried.`,
  ])
}

test "a closing mark with no opening one ties its paragraph so far" {
  expect_cuts(["It fell.|\n\nWe ran. We hid,\" Lee said.| All left.|"])
}

test "apostrophes and units don't open a quotation" {
  expect_cuts([
    "It's Lee Jr.'s.| The players' bus left.| The U.S.' role grew.| Hawai‘i won.|",
    "They won in the '90s.| Go get 'em.| All left.|",
    "They won in the '90s.|\n\n'We ran,' Lee said.|",
    "It's rock 'n' roll.| ’Tis the café’s.| All left.|",
    `He is 6'2" tall.| A 12"-wide pipe burst.| It is 5' deep.|`,
  ])

  expect_cuts(["It hit 'Iolani Palace.| All left.|"], Style {
    elisions: [each("'Iolani", "‘Iolani")],
  })
}

test "apostrophes and units don't close a quotation that goes on" {
  expect_cuts([
    "It fell.| ‘The players’ bus crashed. We ran,’ Lee said.| All left.|",
    "It fell.| ‘The players’ bus crashed. Blame the drivers’, Lee said.| All left.|",
    "It fell.| ‘The players’ bus “crashed”.\n\n‘We ran,’ Lee said.| All left.|",
    `It fell.| "The 12" pipe burst. We ran," Lee said.| All left.|`,
    "It fell.|\n\n'20 died. We ran,' Lee said.| All left.|",
  ])
}

test "no apostrophe, unit or wrapped inner quotation closes a long quotation in its first paragraph" {
  expect_cuts([
    each(
      "'We were runnin', and he fell. We hid.\n\n'It stopped,' Lee said.|",
      "‘Warner Bros.’ film flopped. We hid.\n\n‘It stopped,’ Lee said.|",
      "\"The 5½\" pipe burst. We hid.\n\n\"It stopped,\" Lee said.|",
      "“He told me\n“no” twice. We hid.\n\n“It stopped,” Lee said.|",
    ),
  ])
}

test "a single mark opens a quotation before a number that's too long to be an elided year" {
  expect_cuts([
    "‘100s of homes burned. We ran.\n\n‘We hid,’ Lee said.| All left.|",
    "It fell.| Lee said: '300 people died. We ran.",
  ])
}

test "a mark that may be an apostrophe closes a quotation that doesn't go on" {
  expect_cuts([
    "He called them ‘lies’ today.| All left.|\n\nThe players’ bus stayed.|",
    "\"The 12\" pipe burst,\" Lee said.|\n\n\"We ran,\" Ng said.|",
    `It ended "3-2" today.| "We won," Lee said.|`,
  ])
}

test "marks that are curled or spaced badly still pair up" {
  expect_cuts([
    `”We ran. We—“ Lee said.| All left.|`,
    `Lee said,"We ran. We hid,"and left.| All left.|`,
    `Lee said " We ran. We hid " today.| All left.|`,
  ])
}

test "a quotation that stands alone is tied to the attribution in its paragraph" {
  expect_cuts([
    `"We will rebuild." That was the mayor's vow.| All left.|`,
    "It fell.|\n\n\"We ran,\" Lee said. \"We hid. We left.\"|\n\nNg said it rained.|",
    "Ng said it fell.|\n\n‘We will rebuild’. That was the mayor's vow.| All left.|",
    `It fell.| The mayor was blunt. "We will rebuild."|`,
    `«We will rebuild,.» That was the mayor's vow.| All left.|`,
  ])
}

test "quotations in a row don't attribute each other" {
  expect_cuts([
    "\"Shame!\" \"Resign!\"\n\nThe crowd shouted all night.| All left.|",
    "It fell.|\n\n\"We ran.\" \"We hid.\"\n\nLee said so.| All left.|",
    "Lee said so. \"We ran.\" \"We hid.\"|\n\nAll left.|",
    `"Shame," "Resign," "Go home." The crowd shouted all night.| All left.|`,
    `It fell.| She starred in "Cats," "Evita."| All left.|`,
  ])
}

test "a speech verb outside quotations picks one of two neighbors" {
  expect_cuts([
    `"We ran," Lee said. "We hid."| All left.|`,
    `It fell.| "We will rebuild." The mayor said so twice.| All left.|`,
    "Lee wrote to staff.\n\n\"We will rebuild.\"|\n\nAll left.|",
    `The sign "Ng said no" fell.| "We will rebuild." Lee said so.|`,
  ])
}

test "if either neighbor could be the attribution, both are kept" {
  expect_cuts([
    `It fell.| Lee was blunt. "We will rebuild." Ng nodded.| All left.|`,
    `Ng said it fell. "Is it over?" Lee mused.| All left.|`,
    "Lee stood.\n\n\"We ran.\"\n\n\"We hid.\"\n\nNg sat.| All left.|",
  ])
}

test "a dateline, a headline or an abbreviated ending isn't an attribution" {
  expect_cuts([
    `OSLO (AP) — "We will rebuild." That was the mayor's vow.| All left.|`,
    `It hit the U.S. "Rebuild now." That was the mayor's call.| All left.|`,
    "Bridge falls\n\n\"We will rebuild.\" That was the mayor's vow.| All left.|",
  ])
}

test "a headline above a quotation that has no words isn't an attribution" {
  expect_cuts(["Bridge falls\n\n“$$$” “We will rebuild.” That was the mayor's vow.| All left.|"])
}

test "a headline that has a speech verb isn't an attribution" {
  expect_cuts([
    "Bridge is unsafe, police say\n\n\"We will rebuild.\" The mayor said so.| All left.|",
    "Bridge is unsafe, police say\n\nOSLO (AP) — \"We will rebuild.\" That was Ng's vow.| All left.|",
    "Bridge is unsafe, police say\n\nIt fell. \"We will rebuild.\" That was Ng's vow.| All left.|",
    "Bridge is unsafe, police say\n\n— \"We will rebuild.\" That was Ng's vow.| All left.|",
    "Bridge falls\n\nLee said one word — \"no.\"| All left.|",
  ])
}

test "a quotation that's introduced or attributed in its own sentence needs no neighbor" {
  expect_cuts([
    `She starred in "Cats."| It fell.| "We ran," Lee said.| He said one word — "no."| All left.|`,
    "It fell.| Lee said:\n\n\"We ran.\"| All left.|",
  ])
}

test "a sentence that ends on quoted words keeps the next one, if only that has a speech verb" {
  expect_cuts([
    `Lee is "a thief!" Mayor Bill de Blasio said.| Lee denies it.|`,
    `LEE IS "A THIEF!" NG SAID.| LEE DENIES IT.|`,
    `OSLO: "We will rebuild." The mayor said so.| All left.|`,
    "Police called it ‘tragic’ today.\n\n‘Lee is a thief.’ Ng said so.| All left.|",
    `It fell.| She starred in "Cats." "We ran. We hid," Lee said.| All left.|`,
  ])
}

test "a quoted charge doesn't go out if the source after it won't fit" {
  opening = `Lee is "a thief!" Mayor Bill de Blasio said.`
  text = "{opening} Lee denies it."
  story = Desk.new().read(text)
  expect story.trim(:characters(30)) is none

  broken = [BrokenLimit { limit: :characters(43), needed: 44 }]
  expect story.send(Outlet { limits: [:characters(43)] })
    == :unsent(:too_long(TooLong { opening, broken, cause: :tie(:attribution) }))
}

test "quoted words keep no neighbor if they have a speech verb, or it has none in their paragraph" {
  expect_cuts([
    `Ng called Lee "a thief."| Police said no.|`,
    `Ng said, "We ran. We hid."| Police said no.|`,
    `It was "a mess."| Two died.|`,
    "It was \"a mess.\"|\n\nPolice said two died.|",
    `"Jaws" won.| Lee said so.|`,
    `It was "a mess."| The sign "Ng said no" fell.|`,
    "It was \"a mess.\"| Then \"we ran.\n\n\"We hid,\" Lee said.|",
  ])
}

test "a speech verb is found wherever it falls in a long sentence, however short it is" {
  verb = each("said", "SAY", "añadió", "so", "k", "announced")
  style = Style { speech_verbs: [verb.lower_ascii()] }
  for padding in 1..140 {
    expect_cuts(
      ["It fell.| \"Go.\" Ng {"x".repeat(padding)} {verb} that.| {"Z".repeat(70)}.|"],
      style,
    )
  }
}

test "a desk may have a paragraph on each line" {
  line_break = each("\n", "\r\n")
  samples = [
    "It fell.|\n‘The players’ bus crashed. We ran.\n‘We hid,’ Lee said.|\nAll left.|",
    "Bridge falls\n\"We will rebuild.\"\nThat was Lee's vow.| Two died.|",
    "He left the U.S.|\nPolice followed.|",
    "He left the U.S.\rPolice followed the U.S.\u{2029}Army home.|",
  ]

  for sample in samples {
    expect_cuts([sample.replace("\n", line_break)], Style { paragraph_per_line: true })
  }

  expect_cuts(["He left the U.S.{line_break}Police followed.|"])
}

test "what README.md tells an editor to do about a limit keeps the story whole" {
  expect_cuts([`Lee is "a thief!" Ng fumed.|`], Style { speech_verbs: ["fumed"] })
  expect_cuts([`"Lee is a thief," Cllr. Ann Ng said.|`], Style { abbreviations: ["Cllr."] })
  expect_cuts([
    "“A jack-o’-lantern fell. It burned.\n\n“We ran,” Lee said.|",
    "“He sang one song. “Yesterday”\nwas it. We cried.\n\n“We left,” Lee said.|",
    "“He sang one song.\n‘Yesterday’ was it. We cried.\n\n“We left,” Lee said.|",
  ])
}

test "a mark that README.md says may open no quotation does once an editor has mended it" {
  (missed, mended, close) = each(
    ("OSLO (AP)—\"...We ran.| We hid.|\n\n\"", "OSLO (AP)— \"...We ran. We hid.\n\n\"", "\""),
    ("OSLO (AP)—\"...We ran.| We hid.|\n\n“", "OSLO (AP)—“...We ran. We hid.\n\n“", "”"),
    ("‘10s of thousands fled.| We ran.|\n\n‘", "‘Tens of thousands fled. We ran.\n\n‘", "’"),
    ("Lee said: `We ran.| We hid.|\n\n`", "Lee said: ‘We ran. We hid.\n\n‘", "'"),
  )

  expect_cuts(["{missed}We left,{close} Lee said.|", "{mended}We left,{close} Lee said.|"])
}

test "a quotation that breaks off at a dash only ends a sentence if it has a stop" {
  expect_cuts([
    "Lee said: \"We were going to—\"\n\nPolice came.|",
    "Lee said: \"We were going to—{each(".", "…")}\"|\n\nPolice came.|",
  ])

  expect ties("Lee said: \"We were going to—\"^\n\nPolice came.") fails BadEnding { .. }
}
