# wirecut
Finds the true sentence endings in English news copy, and trims a story to each outlet's limit without stranding a quotation or its attribution. It can also make each outlet's finished message, or say why nothing can go.

Add it to a Stet program with `stet add PATH/TO/wirecut news/wirecut`.

```stet
import news/wirecut { Desk }

fn main() {
  desk = Desk.new()
  story = desk.read(`Dr. Lee shut the bridge. "It's unsafe. Stay off," she said. Repairs cost $3.5 million.`)

  for opening in story.trim_each([:characters(20), :characters(50), :bytes(70)]) {
    Console.print(opening else "(nothing fits)")
  }
}
```
```text
(nothing fits)
Dr. Lee shut the bridge.
Dr. Lee shut the bridge. "It's unsafe. Stay off," she said.
```

| Call | What it does |
|-|-|
| `Desk.new(style)` | Prepares a desk's word lists, or the standard ones if you leave `style` out. Fails with `BadEntry` if an entry could never match, as the opener "Don't" couldn't. |
| `desk.read(text, inseparable, essential_end, endings)` | Scans a story once. `inseparable` is an optional list of byte `Span`s, and the sentences that one touches go out together or not at all. Fails with `BadSpan` if one isn't inside the text. `essential_end` is a byte offset, 0 by default, and nothing goes out without every character that starts before it, other than white space. Fails with `BadEssentialEnd` if it's below 0 or above the text's size. `endings` is an optional list of byte offsets where a sentence also ends. See Missed endings, below. |
| `story.trim(limit)` | Returns the longest acceptable opening, or none. An opening is acceptable if its last sentence has no tie, and it has the essential part. |
| `story.trim_each(limits)` | Does the same for each limit. |
| `story.send(outlet)` | Returns `:sent(message)` or `:unsent(reason)`. See Outlets, below. |
| `story.send_each(outlets)` | Does the same for each outlet, in order. |
| `story.sentences` | Each sentence's `start` and `end` in bytes. Its `tie` says why the story can't be cut after it: `:quotation`, `:attribution`, `:editor` or `:title`. |

A limit is `:bytes(n)` of UTF-8, `:characters(n)`, which counts code points, `:utf16_units(n)` or `:words(n)`. A word is a longest run of characters that aren't Unicode white space, so a lone dash is one, and a no-break space parts two.

A story and its openings borrow the text, so none of it is copied until it goes into a message.

## Outlets
An outlet has any number of limits, a continuation mark and a credit. Both texts are empty by default.

```stet
import news/wirecut { Desk, Outlet }

fn main() {
  // Nothing may go out without the denial, which ends at byte 27.
  story = Desk.new().read("Lee was held. He denies it. Roads are shut.", essential_end: 27)

  web = Outlet { continuation_mark: " (MORE)", credit: " (AP)" }
  pager = Outlet { ..web, limits: [:utf16_units(45), :words(10)] }
  ticker = Outlet { ..web, limits: [:characters(30)] }
  for answer in story.send_each([web, pager, ticker]) {
    match answer {
      :sent(message) => Console.print(message.text)
      :unsent(reason) => Console.print("{reason}")
    }
  }
}
```
```text
Lee was held. He denies it. Roads are shut. (AP)
Lee was held. He denies it. (MORE) (AP)
The shortest acceptable opening, “Lee was held. He denies it.”, needs 39 characters (limit 30) as a message, and without its last sentence it would lose some of the essential part.
```

A message's `text` is its `opening`, then the mark if it `is_cut`, then the credit. Nothing is put between them, so give each text its own space. They aren't read as copy, and never go out alone. A story is cut if anything but white space is left out, whatever the cause. Each limit counts the whole message, and the outlet gets the longest acceptable opening whose message meets them all.

When nothing can go, the reason is the first of these that applies. Each prints as a sentence for an editor.

| Reason | What it means |
|-|-|
| `:blank` | The story has only white space. |
| `:held_back(tie)` | No opening is acceptable at any length. `tie` is the last sentence's. |
| `:too_long(report)` | `report.opening` is the shortest acceptable one. `report.broken` has each `limit` that its message breaks, in the outlet's order, with the size that's `needed`. `report.cause` says why it isn't shorter: `:one_sentence`, the `:tie(tie)` of the sentence before its last, or else `:essential_part`. |

## Missed endings
If two sentences are read as one, an editor can say where the first ends.

```stet
import news/wirecut { Desk }

fn main() {
  desk = Desk.new()
  text = "The fire began at 5 p.m. Police shut the road. Two died."
  for story in [desk.read(text), desk.read(text, endings: [24])] {
    Console.print(story.trim(:characters(45)) else "(nothing fits)")
  }
}
```
```text
(nothing fits)
The fire began at 5 p.m.
```

An ending is the byte offset just past a `.`, `!`, `?` or `…` and any closing quotation marks and brackets, where white space comes next. Those marks may have white space that starts no paragraph between a single one and a double one, as in `'Go.' "`. The next sentence starts after that space, even in lowercase. Endings may be in any order and may repeat, and giving the end of a sentence that's found anyway changes nothing. They belong to the one story, and the desk doesn't learn from them.

Any other offset fails with `BadEnding`, which has the first bad `offset` in the list. `BadSpan` and `BadEssentialEnd` come before that.

**A given ending can be tied, like any other.** One that's inside a quotation or a span, or between a quotation and its attribution, shows in `story.sentences`, but the story isn't cut there. Nor is it after a title, such as Dr., where the tie is `:title`.

## A desk's own rules
```stet
import news/wirecut { Desk, Span, Style }

fn main() {
  var style = Style { exceptions: ["Panic! at the Disco", "Yahoo!"] }
  style.titles.push("Cllr.")

  text = "Cllr. Ng quit Yahoo! Finance. She was charged. She denies it."
  story = Desk.new(style).read(text, [Span { start: 30, end: text.size }])
  Console.print(story.trim(:characters(50)) else "(nothing fits)")  // Cllr. Ng quit Yahoo! Finance.
}
```
style.stet describes the lists: titles, abbreviations, exceptions, sentence openers, elisions and speech verbs. NOTES.md says how unclear copy is read.

If a feed has a paragraph on each line, use `Style { paragraph_per_line: true }`. A story then has the sentences and ties that it would if each line break (LF or CRLF) were a blank line. Offsets and limits still count the story as given. It's off by default, since wire copy is often wrapped.

demo/main.stet sends one update to six outlets. Build it with `stet build demo/main.stet -o tmp/demo`.

## Limits
It judges by punctuation and the desk's lists, and not by meaning.

- **Other quotation marks, such as „…“ and `&quot;`, aren't known,** so a story can be cut inside them. Convert them to “…” before you read the story, or mark the quotation as a span.
- **Copy must be in composed form (NFC), with no soft hyphens,** since a separate accent or a soft hyphen can hide a title. A lone CR or U+2029 starts no paragraph. So first compose the copy, drop its soft hyphens, and turn those breaks into blank lines.
- **A mark like that of `players’` or `12"` is only doubted so far.** It closes `‘The players’ bus crashed.` unless a later mark in the paragraph closes that, or the next paragraph reopens it. An inner quotation of the same kind ends the doubt. In the same way, an inch mark can close a backtick quotation early, and a story can then be cut inside the rest of it. Use double marks in place of single ones, spell out the inches, or mark the quotation as a span.
- **One stray opening mark holds back the rest of a story,** as in `The 'Canes won.` Mend the copy, or list the word as an elision.
- **A lone quotation may keep the wrong neighbor,** as in `Police said it fell. "We will rebuild." That was Ng's vow.` Mark a span over the quotation and its speaker.
- **Quoted words don't keep a speaker in another paragraph, or one whose verb isn't listed.** A sentence that ends on quoted words, and has no speech verb of its own, keeps the next one in its paragraph if that has one. So `Lee is "a thief!" Ng's lawyer said.` stays together, but not with `fumed` for `said`, or with a blank line after the quotation. Add the verb to the desk's speech verbs, join the paragraphs, or mark a span over the quotation and its speaker.
- **A false ending can cut off a speaker's name,** as one after an unlisted abbreviation does in `"Lee is a thief," Cllr. Ann Ng said.` List the word as a title or an abbreviation, spell it out, or mark the sentence as a span.
- **An apostrophe before a hyphen or a comma can close a single quotation early,** as in `‘A jack-o’-lantern fell. It burned our homes’, Lee said.` A story can then be cut inside the rest of it. Use double marks, or mark the quotation as a span.
- **An inner quotation that starts a wrapped line after a stop can close the outer one early,** since its mark is taken to reopen that. Move the line break, give the inner quotation the other kind of mark, or mark the outer one as a span.
- **An editor's ending is taken on trust.** If one is given in mid-sentence, as after the Inc. of `"We ran," Acme Inc. Chairman Lee said.`, the story can be cut there, short of the speaker's name. So only give true endings.
- **A story never ends on a word that looks like a title,** such as "MS." or "Hun Sen.", even if an editor gives that ending. Reword the sentence, or move that entry from the titles to the abbreviations. The end of `WEATHER.GOV` or `M&Ms` is only an abbreviation, but so is a title that lacks its space, as in `It fell.Dr.` Put that space back.

## Speed
One pass builds SIMD masks of stops and quotation marks, 64 bytes at a time, and drops decimals and apostrophes there. Vector code then marks the capitals, letters and digits around eight stops at once, and three lookups settle most of them (scan/glance.stet). The rest go to the full rules (scan/endings.stet), so a change to one of those rules has to be made in both. `stet prove` fails until they agree.

These are the best times on one core of a shared Intel Xeon with AVX-512. With only AVX2, the day's wire takes about an eighth longer.

| Build and run | What it reads and trims | Time |
|-|-|-|
| bench/day.stet | A day's 20,000 made-up updates, fifty times, for twelve outlets | 1.6 s, or 1.6 µs an update |
| bench/main.stet | A 3 KB story that's dense with abbreviations | 2 µs, over 50 times as fast as the plain scan |
| bench/odd.stet | An update of 13 bytes | 0.14 µs |
| bench/odd.stet | 3 KB of Russian, where every stop needs the full rules | 5.6 µs |

A limit in bytes or characters takes a binary search. One in UTF-16 units or words is counted when it's used, in time that's linear in the story, so reading doesn't pay for it. Sending also measures the outlet's two texts for each limit. An editor's endings are sorted, and then take two more passes over the sentences, which a story without any skips.

A desk with 200 exceptions holds about 55 KB. Past a few hundred titles, abbreviations and exceptions of its own, more and more stops go to the full rules, which are slower but give the same answers. They all do if an exception starts with a period that could end a sentence, as ". Go" does.

## What's proved
These hold for any story, any desk and any endings that an editor gives. The claims are in wirecut.stet, story.stet, sending.stet and proved.stet.

**The proofs use the code's own rules for reading copy:** where a sentence ends, which marks open and close a quotation, what counts as a word or a paragraph, and which spellings match a listed word. They don't show that those rules are good ones, or that they find any ending. So "never inside a quotation" and "never without its attribution" are proved only as far as is said below. Limits, above, has copy on which each fails.

**What goes out**
- A trimmed story is an exact prefix of the original, and is within its limit, in any of the four units.
- It's acceptable: it ends with an untied sentence and has all of the essential part. No longer acceptable opening fits, and you get none only if none fits.
- A message is an acceptable opening, byte for byte, then the mark exactly when more than white space was left out, and then the credit.
- The whole message is within every one of its outlet's limits, and no longer acceptable opening's message is. You get a reason only if there's no such message.
- The reason is the first that applies, and its tie, opening, broken limits, sizes and cause are as Outlets says above.

**Where an opening stops,** whether it's trimmed or sent
- Its last word is never one of the style's titles, whatever marks follow that word. A title that's listed with a capital has to start with one, so this doesn't cover "dr." (see style.stet).
  - Nor does it cover one that a period or `&` alone joins to the word before it, as in `WEATHER.GOV`, unless that word is a title too, or an initial with its period. Telling such a join, or an initial, is only tested.
- It never stops between two sentences that an editor's span joins.
- It never stops between two sentences of a quotation that the rules find, or at the end of a story that leaves such a one open.
- Whatever the rules find, a plain opening mark never goes out without a later mark that could close it. That the later mark really closes it isn't proved: it may open an inner quotation, or the next paragraph.
  - A plain opening mark is `"`, `“`, `'`, `‘`, `«` or two backticks. It starts the story or follows a space, `(` or `[`, and has no space after it. A single one doesn't count before a listed elision, or before just one or two digits. A straight double one also counts if it starts a paragraph that has words, or is between a dash or another quotation mark and a letter. Such a one is never a mark that could close.
  - A double or angled one could be closed by any mark of its own kind, straight or curly. Two backticks count as a double mark, and so do two apostrophes anywhere after those. A single one could be closed by any quotation mark but an apostrophe inside a word.
- A lone quotation is tied to a neighboring sentence, if there is one. It's lone if it's closed, has all the words of its sentences, and is the last quotation in them. A neighbor in its own paragraph comes first. If two are equally near, it's tied to each that has a speech verb outside quotations.
  - That doesn't show that the neighbor says who spoke.
- A sentence whose last word is in a quotation that the rules find, and that has no speech verb outside quotations, never goes out without the next one in its paragraph, if that has such a verb. Sentences that share a quotation count as one, and only their words in that paragraph count. It isn't proved that any other quotation keeps its speaker.
- No sentence is tied without its reason: it ends in a title, the cut would split a quotation or an editor's span, or the cut is beside a quotation that may need a neighbor. That's a closed one with no words after it in its sentence, and no unquoted word running straight into it. Or else it ends a sentence with no speech verb, as above, and the next one in its paragraph has one or ends in a title.

**Reading a story**
- The fast scan finds exactly the endings and quotations that come from trying the full rules at every byte.
- Sentences end at each ending that's found, at each that's given, and nowhere else. So the order of the endings, and any repeats, make no difference to where they end.
- A span is refused exactly when it's backward or outside the text. If the spans are good, the essential offset is refused exactly when it's outside the text.
- If those are all good, a story is refused exactly when a given ending is bad, and the error gives the first bad one. An ending is good if it's just past a stop and its closing marks with white space next, or is the end of the last sentence. One that's found anyway is always good.

Nothing in the package panics, unless memory runs out, and reading and sending always finish.

A program that imports the package proves some of this again, which can add two and a half minutes to its first `stet prove`. After you change a proof, run slow/importer.sh to see that such a program still passes.

## What's only tested
- That the full rules suit real copy: where sentences end, which spaces their closing marks may have, which marks open and close a quotation, backticks and doubled apostrophes among them, and what counts as a word or a paragraph. There are hand-written cases, and generated stories whose right cuts are known.
- That the boundaries and ties match a plain scan that shares no code with the package (tests/plain.stet). It's compared on generated copy, on word lists clipped from that copy, and on each mark beside every two of some 40 characters.
- The rest of the attribution rules, such as for a quotation after a dateline or a headline, several quotations in a row, keeping both neighbors when neither has a verb, not keeping the second when only one does, and keeping a speaker whose title an editor ended.
- That the rule for a title's spellings takes in accented capitals, both apostrophes, and the SS of ß.
- That the ties, too, are the same whatever the order and repeats of an editor's endings, and that giving one that's found anyway changes no tie.
- That a story with a paragraph on each line reads as it would with blank lines.
- Which entries `Desk.new` refuses, and that the lists other than titles are taken in as they were given.
- The sentence that a reason prints as.
- That reading takes linear time, on 8 MB of awkward copy, with no endings given and with up to 4 million, and that sending does, on 8 MB with a mark and a credit of 2 MB each (test/large.stet).
