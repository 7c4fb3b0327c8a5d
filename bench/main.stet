// Times the package beside the plain scan.

import random
import wirecut { Desk, Limit, Style }
import extra/timing
import ../tests/plain

const sample: Str = embed "../demo/story.txt"

const limits: List<Limit> = [:bytes(160), :characters(280), :characters(1000), :bytes(2000)]

// Makes a story of some 3 KB. Each is different, so that the processor can't learn its branches.
fn shuffled_story(seed: Int) -> Text {
  var rng = random.new(u64(seed))
  paragraphs = sample.trim().split_text("\n\n")
  List.filled_by(25, _ => paragraphs[rng.below(paragraphs.size)]).join("\n\n")
}

fn main() {
  style = Style {}
  desk = Desk.new(style)
  stories = timing.inputs_with_size(
    List.filled_by(1000, seed => shuffled_story(seed)),
    "B",
    text => text.size,
  )
  report = timing.run((edit bench) => {
    bench.time("plain", stories, text => {
      sentences = plain.read(text, style)
      limits.sum(limit => plain.trim(text, sentences, limit)?.size else 0)
    })

    bench.time("wirecut", stories, text => {
      story = desk.read(text)
      limits.sum(limit => story.trim(limit)?.size else 0)
    })
  })

  Console.print(report.comparison_text("plain"))
}
