// Sends one update to outlets with different limits.

import wirecut { Desk, Limit, Span }

const update: Str = embed "story.txt"

data Outlet { name: Text, limit: Limit }

const outlets = [
  Outlet { name: "Ticker", limit: :characters(100) },
  Outlet { name: "Pager", limit: :bytes(160) },
  Outlet { name: "App", limit: :characters(250) },
  Outlet { name: "Radio", limit: :characters(330) },
  Outlet { name: "Web", limit: :characters(560) },
]

fn main() {
  // The arrest mustn't go out without the sentence after it.
  start = update.find_bytes("Police arrested") else panic("the story has the arrest")
  end = update.find_bytes("\n\nRepairs") else panic("the story has the repairs")
  story = Desk.new().read(update, [Span { start, end }])

  for outlet in outlets {
    Console.print("== {outlet.name}, {outlet.limit}")
    Console.print("{story.trim(outlet.limit) else "(nothing fits)"}\n")
  }
}
