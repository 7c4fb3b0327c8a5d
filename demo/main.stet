// Sends one update to outlets with different limits.

import wirecut { Desk, Limit, Outlet, Span }

const update: Str = embed "story.txt"

const outlets = [
  ("Ticker", credited([:characters(100)], " (MORE)")),
  ("Pager", credited([:bytes(170)], " (MORE)")),
  ("App", credited([:utf16_units(250)], " Read on at example.com/barge")),
  ("Radio", credited([:words(65), :characters(400)], " (MORE)")),
  ("Web", credited([:characters(560)], " Read on at example.com/barge")),
  ("Print", credited([], " (MORE)")),
]

fn credited(limits: [Limit], continuation_mark: Str) -> Outlet {
  Outlet { limits, continuation_mark, credit: " (AP)" }
}

fn main() {
  // The arrest mustn't go out without the sentence after it.
  start = update.find_bytes("Police arrested") else panic("the story has the arrest")
  end = update.find_bytes("\n\nRepairs") else panic("the story has the repairs")

  // Nothing may go out without "No one was hurt.", which ends the first paragraph.
  essential_end = update.find_bytes("\n\n") else panic("the story has a second paragraph")
  story = Desk.new().read(update, [Span { start, end }], essential_end)

  for (name, outlet) in outlets {
    Console.print("== {name}, {outlet.limits}")
    match story.send(outlet) {
      :sent(message) => Console.print("{message.text}\n")
      :unsent(reason) => Console.print("Nothing was sent. {reason}\n")
    }
  }
}
