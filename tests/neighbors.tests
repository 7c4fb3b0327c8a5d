// The proofs share the full rules with the code, so a slip in one of those is left to tests. These
// compare them with the plain scan on every small case, since jumbles seldom hit the rarer ones.

import wirecut { Desk, Style }
import ./plain

// Each character that a rule names, and one of each other class. Ⅷ and ⓐ have a case, though they
// aren't letters.
const neighbors = " \n\u{a0}.,;:!?…()[]-–—&/\"'“”‘’«»aAsS7½éÉ東٣Ⅷⓐ"

const style = Style {}

fn expect_agreement(desk: Desk, text: Str) {
  expect (text, desk.read(text).sentences) == (text, plain.read(text, style))
}

test "a quotation mark is read as the plain scan reads it, between any two characters" {
  desk = Desk.new(style)
  (marks, open, close) = each(("\"“”", "“", "”"), ("'‘’", "‘", "’"), ("«»", "«", "»"))
  mark = each(marks.char_list())
  for previous in neighbors.chars {
    for next in neighbors.chars {
      // Between them, these settings tell all of a mark's roles apart.
      middle = "Go. US{previous}{mark}{next}b. Go."
      expect_agreement(desk, middle)
      expect_agreement(desk, "{open}{middle}")
      expect_agreement(desk, "{open}{middle} Boys{close} go.")
      expect_agreement(desk, "{middle} Boys{close} go.")
    }
  }
}

test "a stop is judged as the plain scan judges it, beside any two characters" {
  desk = Desk.new(style)
  setting = each(
    "They all @. Lee said so.",
    "They all go.@ Lee said so.",
    "They all go. @The end came.",
    "They all go?@ Lee said so.",
    "They all go…@ Lee said so.",
    "They all go.’@ Lee said so.",
    "They all go.\" @ Lee said so.",
    "Ask the Dr@ Lee said so.",
    "Ask them @Dr. The end came.",
    "Ask the Lt@Gov. The end came.",
    "At Acme Inc. A@ lot went.",
    "“Why go?” O@Lee said so.",
    "It fell. OSLO@“Go.” Ng left.",
  )

  for first in neighbors.chars {
    for second in neighbors.chars {
      expect_agreement(desk, setting.replace("@", "{first}{second}"))
    }
  }
}
