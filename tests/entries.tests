// Which entries a new desk refuses, and that the rest take effect.

import wirecut { BadEntry, Desk, Style }
import ./helpers { is_accepted }

test "an entry of each list takes effect, however it's spaced and whichever apostrophe it has" {
  space = each("", " ", "\t")
  (listed, written) = (each("", "'", "‘", "’"), each("'", "‘", "’"))
  desk = Desk.new(Style {
    titles: ["{space}Cllr.{space}"],
    abbreviations: ["{space}Hwy{space}"],
    exceptions: ["{space}Yahoo!{space}"],
    openers: ["{space}Nobody{space}"],
    elisions: ["{space}{listed}Canes{space}"],
    speech_verbs: ["{space}mused{space}"],
  })

  parts = [
    "Cllr. Ng left Hwy. 5 for the Coast Hwy.",
    "Nobody at Yahoo! Sports saw the {written}Canes.",
    "Ng mused on it. \"We lost.\"",
    "All left.",
  ]

  story = desk.read(parts.join(" "))
  expect story.sentences.filter(cut => cut.tie is none).map(cut => cut.end)
    == List.filled_by(parts.size, last => parts[..last + 1].join(" ").size)
}

test "no opener starts a sentence in mid-alert, though each does in ordinary copy" {
  style = Style {}
  desk = Desk.new(style)
  for short in style.abbreviations + ["U.S.", "p.m.", "J."] {
    for opener in style.openers {
      first = "They all saw {short}"
      text = "{first} {opener} others came too."
      expect desk.read(text).trim(:bytes(text.size - 1)) == first
      expect desk.read(text.upper_ascii()).trim(:bytes(text.size - 1)) is none
    }
  }
}

test "an opener or an elision with a mark inside it is refused" {
  expect Desk.new(Style { openers: ["Today", "Don't"] }) fails BadEntry { entry: "Don't", .. }
  expect Desk.new(Style { elisions: ["'tain't"] }) fails BadEntry { entry: "'tain't", .. }

  story = Desk.new(Style { openers: ["Today"] }).read("He left the U.S. Today he's back.")
  expect story.trim(:bytes(20)) == "He left the U.S."
}

const entry_marks = ["", "'", "‘", "’", "-", ".", ",", "&", "(", ")", "¿"]

test "an opener or an elision is either refused or takes effect, whatever marks it has" {
  entry = each("", "Do", "Dé") + each(entry_marks) + each(entry_marks) + "Go"
  with_opener = Style { openers: [entry] }
  if is_accepted(with_opener) {
    expect Desk.new(with_opener).read("He left the U.S. {entry} on.").sentences.size == 2
  }

  // An elision's apostrophe may be further in, as in rock-'n, and a mark before that may itself
  // open a quotation that has to be closed.
  with_elision = Style { elisions: [entry] }
  if is_accepted(with_elision) {
    (listing, lacking) = (Desk.new(with_elision), Desk.new())
    expect ["'{entry}", entry, "'Go", "‘Go", "{entry},’"].any(written => {
      text = "We saw {written} there. All left."
      listing.read(text).sentences != lacking.read(text).sentences
    })
  }
}

test "an entry whose marks don't keep it from matching is accepted" {
  expect is_accepted(Style { openers: ["'Tis", "¿Qué", "Él"], elisions: ["('Iolani", "rock-'n"] })
}

test "the refusal of an entry says what was wrong" {
  bad_entry = BadEntry { entry: "Lt. Gov.", reason: "has a space" }
  expect "{bad_entry}" == `the style's entry "Lt. Gov." has a space`
}

test "a new desk gives each kind of bad entry its own reason" {
  (style, expected) = each(
    (Style { titles: ["Lt. Gov."] }, `"Lt. Gov." has a space, so list each of its words`),
    (
      Style { titles: ["Dr.."] },
      `"Dr.." has to end in a letter or a digit, with at most a period after it`,
    ),
    (Style { exceptions: ["Yahoo"] }, `"Yahoo" has no mark that could end a sentence`),
    (Style { openers: ["Don't"] }, `"Don't" has a mark inside it, so it could never match`),
  )

  expect Desk.new(style) fails BadEntry(error) and "{error}" == "the style's entry {expected}"
}
