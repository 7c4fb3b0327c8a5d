// Which words are real titles, and that no opening ends on one.

import random
import unicode
import wirecut { Desk, Style }
import ./helpers { expect_cuts, expect_endings, pick }

test "a story that breaks off after a title is trimmed back" {
  text = "It fell. They called {each("Dr.", "Dr", "DR. \n", "Dr.,", "(Dr.)", "Dr. ...")}"
  story = Desk.new().read(text)
  expect story.trim(:bytes(100)) == "It fell."
  expect story.sentences[1].tie == :title
}

test "the end of a web address or a brand isn't a title, so such an alert goes whole" {
  (text, size) = each(("FLOOD WARNING: SEE WEATHER.GOV", 30), ("Mars recalled M&Ms.", 19))
  expect Desk.new().read(text).trim_each([:characters(size - 1), :characters(size)]) == [none, text]
}

test "a title that's joined to a title or an initial, or by other marks, still is one" {
  title =
    each("the Lt.Gov.", "U.S.Sen.", "ex-Gov.", "Mr&Mrs.", "Mr.&Mrs.", "Lee...Dr.", "Lee.Lt.Gov.")
  expect Desk.new().read("It fell. He met {title}").trim(:characters(1000)) == "It fell."
}

test "a story that ends in an address or a brand goes whole, unless that's a real title" {
  (style, padding) = (Style {}, each("", "All of the roads are shut. "))
  desk = Desk.new(style)
  (lead, is_real) = each(
    ("WEATHER.", false),
    ("Café.", false),
    ("511.", false),
    ("M&", false),
    ("AT&T.", false),
    ("Lt.", true),
    ("MR&", true),
    ("U.S.", true),
    ("É.", true),
    ("ex-", true),
    ("Lee. ", true),
    ("Lee..", true),
    ("Lee &", true),
  )

  for title in style.titles {
    for written in [title, title.upper_ascii()] {
      first = "{padding}See {lead}{written}"
      for text in [first, "{first} The bags split."] {
        expect (text, desk.read(text).trim(:bytes(first.size)) == first) == (text, not is_real)
      }
    }
  }
}

test "of two titles that end together, it's enough that one is real" {
  listed: List<Text> = each(["Gov.", "Dep.Gov."], ["Dep.Gov.", "Gov."])
  expect_cuts(["It fell.| He met the Dep.Gov.", "It fell.| See Weather.Gov.|"], Style {
    titles: listed,
  })
}

test "a title holds in capitals, and with the other apostrophe" {
  desk = Desk.new(Style { titles: ["Dña.", "Ass't."] })
  (lead, rest) = each(("IT FELL.", " DÑA. ANA RUIZ LEFT."), ("It fell.", " Ass’t. Chief Roe left."))
  text = lead + rest
  expect desk.read(text).trim_each([:characters(20), :characters(40)]) == [lead, text]
  expect desk.read("IT FELL. HE MET DÑA.").trim(:characters(40)) == "IT FELL."
}

test "a title keeps its accents, and is an ordinary word if an accented capital is in lowercase" {
  style = Style { titles: ["Évêq.", "Dña."] }
  expect_endings(["He met ÉVÊQ. Lee.", "He met dña. Lee."], style)
  expect_cuts(["He met évêq.| Lee.|", "They took DNA.| Lee left.|"], style)
}

// Some of these have a capital of another size, or of two letters, or share theirs.
const title_letters = [
  "a", "s", "t", "ñ", "é", "ü", "ÿ", "ß", "ı", "ǆ", "ⱥ", "σ", "ς", "ж", "ª", "東",
]

fn with_any_apostrophes(edit rng: random.Rng, word: Str) -> Text {
  var text = ""
  for char in word.chars {
    text.push_char(if char == '\'' and rng.below(2) == 0 { '’' } else { char })
  }

  text
}

test "no story ends on a title, in capitals or not, whichever apostrophes it has" (seed: u64) {
  var rng = random.new(seed), title = pick(edit rng, ["D", "É", "Ж", "v", "é"])
  for _ in 0..1 + rng.below(8) {
    title.add(pick(edit rng, ["", "", "'"]) + pick(edit rng, title_letters))
  }

  desk = Desk.new(Style { titles: [with_any_apostrophes(edit rng, "{title}.")] })
  for cased in [title, unicode.upper(title)] {
    written = with_any_apostrophes(edit rng, cased)
    for rest in ["", ".", ". Ana Ruiz left.", ".\n\nThe end came."] {
      text = "It fell. We met {written}{rest}"
      limit = text.size - Int(rest.size > 1)
      expect desk.read(text).trim(:bytes(limit)) == "It fell."
    }

    // A longer word isn't the title.
    expect desk.read("We met X{written}. We met {written}x. All left.").sentences.size == 3
  }
}
