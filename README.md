# wirecut
Finds the true sentence endings in English news copy, and trims a story to each outlet's limit without stranding a quotation or its attribution.

Add it to a Stet program with `stet add PATH/TO/wirecut news/wirecut`.

```stet
import news/wirecut { Desk }

fn main() {
  desk = Desk.new()
  story = desk.read(`Dr. Lee shut the bridge. "It's unsafe. Stay off," she said. Repairs cost $3.5 million.`)

  for opening in story.trim_each([:characters(20), :characters(50), :bytes(70)]) {
    Console.print(opening else "(nothing fits)")
  }
}
```
```text
(nothing fits)
Dr. Lee shut the bridge.
Dr. Lee shut the bridge. "It's unsafe. Stay off," she said.
```

| Call | What it does |
|-|-|
| `Desk.new(style)` | Prepares a desk's word lists, or the standard ones if you leave `style` out. Fails with `BadEntry` if an entry is malformed. |
| `desk.read(text, inseparable)` | Scans a story once. `inseparable` is an optional list of byte `Span`s, and the sentences that one touches go out together or not at all. Fails with `BadSpan` if one isn't inside the text. |
| `story.trim(limit)` | Returns the longest acceptable opening, or none. A limit is `:bytes(n)` of UTF-8 or `:characters(n)`, which counts code points. |
| `story.trim_each(limits)` | Does the same for each limit. |
| `story.sentences` | Each sentence's `start` and `end` in bytes. Its `tie` says why the story can't be cut after it: `:quotation`, `:attribution`, `:editor` or `:title`. |

A story and its openings borrow the text, so none of it is copied.

## A desk's own rules
```stet
import news/wirecut { Desk, Span, Style }

fn main() {
  var style = Style { exceptions: ["Panic! at the Disco", "Yahoo!"] }
  style.titles.push("Cllr.")

  text = "Cllr. Ng quit Yahoo! Finance. She was charged. She denies it."
  story = Desk.new(style).read(text, [Span { start: 30, end: text.size }])
  Console.print(story.trim(:characters(50)) else "(nothing fits)")  // Cllr. Ng quit Yahoo! Finance.
}
```
style.stet describes the lists: titles, abbreviations, exceptions, sentence openers, elisions and speech verbs. It judges by punctuation and those lists, and not by meaning, so it can pick the wrong neighbor as a quotation's attribution. Mark a span where that matters. NOTES.md says how unclear copy is read.

demo/main.stet sends one update to five outlets. Build it with `stet build demo/main.stet -o tmp/demo`.

## Speed
One pass builds SIMD masks of stops and quotation marks, 64 bytes at a time, and drops decimals and apostrophes there. Vector code then marks the capitals, letters and digits around eight stops at once, and three lookups settle most of them (scan/glance.stet). The rest go to the full rules (scan/endings.stet), so a change to one of those rules has to be made in both.

These are the best times on one core of a shared Intel Xeon with AVX-512. With only AVX2, the day's wire takes about an eighth longer.

| Build and run | What it reads and trims | Time |
|-|-|-|
| bench/day.stet | A day's 20,000 made-up updates, fifty times, for twelve outlets | 1.6 s, or 1.6 µs an update |
| bench/main.stet | A 3 KB story that's dense with abbreviations | 2 µs, over 50 times as fast as the plain scan |
| bench/odd.stet | An update of 13 bytes | 0.13 µs |
| bench/odd.stet | 3 KB of Russian, where every stop needs the full rules | 5.6 µs |

A desk with 200 exceptions holds about 55 KB. Past a few hundred titles, abbreviations and exceptions of its own, more and more stops go to the full rules, which are slower but give the same answers. They all do if an exception starts with a period that could end a sentence, as ". Go" does.

## What's proved
- A trimmed story is an exact prefix of the original, and is within its limit, in bytes or in characters.
- It ends with one of the untied sentences that were found, and no longer such opening fits. It's none only if none of them fits. Trimming never panics.
- It never stops between two sentences that an editor's span joins. A span is refused exactly when it's backward or outside the text.
- It never stops between two sentences that a quotation joins, or at the end of a story that leaves one open. Finding the sentences and the quotations is only tested.

## What's only tested
- Where sentences end, that none ends after a listed title, which sentence is an attribution, and that nothing is tied without a reason. There are hand-written cases, and generated stories whose right cuts are known.
- That the masks, boundaries and ties match a plain scan (tests/plain.stet), on generated copy and word lists.
- That reading doesn't panic, and takes linear time on 8 MB of awkward copy (test/large.stet). Its indexes, and the order of the sentences that it finds, are checked as it runs.
