// Times the load that the package is tuned for: a day's wire of 20,000 updates, read fifty times
// over and trimmed for twelve outlets.

import wirecut { Desk }
import ./wire

const passes = 50

fn main() {
  updates = wire.updates(20_000, 2027)
  began = Clock.monotonic()
  desk = Desk.new(wire.house_style())
  var sent = 0
  for _ in 0..passes {
    for update in updates {
      story = desk.read(update.text, update.inseparable)
      for opening in story.trim_each(wire.limits) { sent += opening?.size else 0 }
    }
  }

  took = Clock.monotonic() - began
  Console.print("read {passes * updates.sum(update => update.text.size)} bytes, and sent {sent}")
  Log.line("in {took}")
}
