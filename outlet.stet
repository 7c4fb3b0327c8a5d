// Outlets, and the answer that each gets: a message, or the reason that nothing can go.

import ./limit { Limit }
import ./sentence { Tie }

// Each limit counts a whole message as one text. The mark and the credit aren't read as copy, and
// nothing is put before them, so each needs its own space.
pub data Outlet { limits: List<Limit> = [], continuation_mark: Text = "", credit: Text = "" }

pub type Answer = sent(Message) | unsent(Reason)

// `text` is what goes out: the opening, the continuation mark if the story was cut, and the credit.
// A story is cut if anything but white space is left out.
pub data Message { opening: Str, text: Text, is_cut: Bool }

// Why nothing can go. If there are several reasons, it's the first of them.
pub type Reason =
  // The story has only white space.
  | blank
  // No opening is acceptable at any length. This is the last sentence's tie.
  | held_back(Tie)
  | too_long(TooLong)

// The shortest acceptable opening, the limits that its message breaks, in the outlet's order, and
// why the opening isn't shorter.
pub data TooLong { opening: Str, broken: List<BrokenLimit>, cause: Cause }

// `needed` is the message's size in the limit's unit.
pub data BrokenLimit { limit: Limit, needed: Size }

pub type Cause =
  | one_sentence
  // This is the tie of the sentence before the opening's last.
  | tie(Tie)
  | essential_part

pub spec fn Outlet.allows(self, message: Str) -> Bool {
  every limit in @limits { limit.allows(message) }
}

// Whether these are just the limits that the message breaks, in order, each with the message's
// size.
pub spec fn lists_broken(broken: [BrokenLimit], limits: [Limit], message: Str) -> Bool {
  broken.map(entry => entry.limit) == limits.filter(limit => not limit.allows(message))
    and every entry in broken { entry.needed == entry.limit.size_of(message) }
}

pub fn broken_limits(limits: [Limit], message: Str) -> List<BrokenLimit> {
  claim lists_broken(result, limits, message)

  var broken = List<BrokenLimit>()
  for limit in limits {
    needed = limit.measure(message)
    if needed > limit.most() { broken.push(BrokenLimit { limit, needed }) }
  }

  broken
}
