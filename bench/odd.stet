// Times copy that's unlike the day's wire, so that tuning for that doesn't slow the rest.

import wirecut { Desk }
import extra/timing
import ./wire

// Wraps the lines at some 70 columns, and indents the paragraphs, as a teleprinter did.
fn wrapped(text: Str) -> Text {
  var lines = "", column = 0
  for char in text.replace("\n\n", "\r\n    ").chars {
    column = if char == '\n' { 0 } else { column + 1 }
    if char == ' ' and column > 65 {
      lines.add("\r\n")
      column = 0
    } else {
      lines.push_char(char)
    }
  }

  lines
}

fn main() {
  style = wire.house_style()
  desk = Desk.new(style)
  texts = wire.updates(500, 1).map(update => update.text)
  cases: List<(Text, List<Text>)> = [
    ("empty", [""]),
    ("tiny", ["Polls close.", "Dr. Lee wins.", "\"No,\" Ng says."]),
    ("wire", texts),
    ("wrapped", texts.map(text => wrapped(text))),
    (
      "single quotes",
      texts.map(text => text.replace("\"", "'").replace("“", "‘").replace("”", "’")),
    ),
    ("capitals", texts.map(text => text.upper_ascii())),
    ("accents", texts.map(text => text.replace("e", "é").replace("T", "Ť"))),
    ("Russian", ["Мост закрыт. «Мы ждём», — сказал мэр. Никто не пострадал.\n\n".repeat(30)]),
    ("all marks", ["A. \"B?\" 'c' … 1. ".repeat(200)]),
    ("1 MB", [texts.join("\n\n").first_bytes(1_000_000)]),
  ]

  inputs =
    cases.map(((name, samples)) => (name, timing.inputs_with_size(samples, "B", text => text.size)))
  styles = timing.inputs([style])
  report = timing.run((edit bench) => {
    bench.time("a new desk", styles, each_style => Desk.new(each_style).read("Dr. Lee.").sentences)
    for (name, samples) in inputs {
      bench.time(name, samples, text => {
        desk.read(text).trim_each(wire.limits).sum(opening => opening?.size else 0)
      })
    }
  })

  Console.print(report.text())
}
