// Outlets, and the answer that each gets: a message, or the reason that nothing can go.

import ./limit { Limit }
import ./sentence { Tie }

// Each limit counts a whole message as one text. The mark and the credit aren't read as copy, and
// nothing is put before them, so each needs its own space.
pub data Outlet { limits: List<Limit> = [], continuation_mark: Text = "", credit: Text = "" }

pub type Answer = sent(Message) | unsent(Reason)

// `text` is what goes out: the opening, the continuation mark if the story was cut, and the credit.
// A story is cut if anything but white space is left out.
pub data Message { opening: Str, text: Text, is_cut: Bool }

// Why nothing can go. If there are several reasons, it's the first of them.
pub type Reason =
  // The story has only white space.
  | blank
  // No opening is acceptable at any length. This is the last sentence's tie.
  | held_back(Tie)
  | too_long(TooLong)

// The shortest acceptable opening, the limits that its message breaks, in the outlet's order, and
// why the opening isn't shorter.
pub data TooLong { opening: Str, broken: List<BrokenLimit>, cause: Cause }

// `needed` is the message's size in the limit's unit.
pub data BrokenLimit { limit: Limit, needed: Size }

pub type Cause =
  | one_sentence
  // This is the tie of the sentence before the opening's last.
  | tie(Tie)
  | essential_part

pub spec fn Outlet.allows(self, message: Str) -> Bool {
  every limit in @limits { limit.allows(message) }
}

// Whether these are just the limits that the message breaks, in order, each with the message's
// size.
pub spec fn lists_broken(broken: [BrokenLimit], limits: [Limit], message: Str) -> Bool {
  broken.map(entry => entry.limit) == limits.filter(limit => not limit.allows(message))
    and every entry in broken { entry.needed == entry.limit.size_of(message) }
}

pub fn broken_limits(limits: [Limit], message: Str) -> List<BrokenLimit> {
  claim lists_broken(result, limits, message)

  var broken = List<BrokenLimit>()
  for limit in limits {
    needed = limit.measure(message)
    if needed > limit.most() { broken.push(BrokenLimit { limit, needed }) }
  }

  broken
}

Reason is Shown {
  fn text(self) -> Text {
    match self {
      :blank => "The story is blank."
      :held_back(tie) => "The story is held back, since even the whole of it would {harm_of(tie)}."
      :too_long(report) => report.explanation()
    }
  }
}

fn TooLong.explanation(self) -> Text {
  needs = @broken.map(
    entry => "{entry.limit.with_unit(entry.needed)} (limit {entry.limit.most().with_commas()})"
  )
  why = match @cause {
    :one_sentence => "is one sentence"
    :tie(tie) => "without its last sentence it would {harm_of(tie)}"
    :essential_part => "without its last sentence it would lose some of the essential part"
  }

  "The shortest acceptable opening, “{@opening}”, needs {needs.join(" and ")} as a message, and {why}."
}

// What an opening would do if it ended with a sentence that has this tie.
table harm_of(tie: Tie) -> Str {
  :title       => "stop after a title"
  :quotation   => "stop inside a quotation"
  :attribution => "part a quotation from its attribution"
  :editor      => "split a span that an editor marked as inseparable"
}
