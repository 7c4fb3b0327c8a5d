# wirecut
A news desk sends each story to outlets that have different length limits. wirecut is a Stet package that shortens an English story to fit each of them. It cuts only at the end of a sentence, and avoids a cut that would split a quotation, drop its speaker or stop after a title such as Dr. It can also make each outlet's finished message, or say why nothing can go.

## Getting started
Make a program, and add the package to it.

```sh
stet new desk tool empty
cd desk
stet add PATH/TO/wirecut news/wirecut
```

The first `stet add` and the first build can take minutes, since Stet proves much of the package again. `stet add` also warns of one loop that may not end. That loop is in Stet's own `unicode` library, and the warning is expected.

Put this in src/main.stet, and run it with `stet run`.

```stet
import news/wirecut { Desk }

fn main() {
  desk = Desk.new()
  story = desk.read(`Dr. Lee shut the bridge. "It's unsafe. Stay off," she said. Repairs cost $3.5 million.`)

  for opening in story.trim_each([:characters(20), :characters(50), :bytes(70)]) {
    Console.print(opening else "(nothing fits)")
  }
}
```
```text
(nothing fits)
Dr. Lee shut the bridge.
Dr. Lee shut the bridge. "It's unsafe. Stay off," she said.
```

A `Desk` holds your word lists, so make one and keep it. Read each story once, and then trim it for as many limits as you like. What you get is an *opening*, which is the start of the story up to the end of some sentence.

A sentence has a *tie* if the story can't be cut after it. Above, `"It's unsafe.` is tied, because its quotation goes on. An editor can also mark the top of a story as its *essential part*. An opening is *acceptable* if its last sentence has no tie, and it has all of that part.

## The calls
| Call | What it does |
|-|-|
| `Desk.new(style)` | Prepares a desk's word lists, or the standard ones if you leave `style` out. Fails with `BadEntry` if an entry could never match, as the opener "Don't" couldn't. |
| `desk.read(text, inseparable, essential_end, endings)` | Finds a story's sentences and their ties. Only `text` is required. |
| `story.trim(limit)` | Returns the longest acceptable opening that fits the limit, or none. |
| `story.trim_each(limits)` | Does the same for each limit. |
| `story.send(outlet)` | Returns `:sent(message)` or `:unsent(reason)`. See Outlets, below. |
| `story.send_each(outlets)` | Does the same for each outlet, in order. |
| `story.sentences` | Each sentence's `start` and `end` in bytes. Its `tie` says why the story can't be cut after it: `:quotation`, `:attribution`, `:editor` or `:title`. |

The optional arguments of `read` come from an editor, and all count in bytes. If several are bad, it fails with the first of these errors.
- `inseparable` is a list of `Span`s. The sentences that one touches go out together or not at all. A span that's backward or outside the text fails with `BadSpan`.
- `essential_end` is an offset, which is 0 by default. Nothing goes out without every character that starts before it, other than white space. One that's below 0 or above the text's size fails with `BadEssentialEnd`.
- `endings` is a list of offsets where a sentence also ends. One where no sentence can end fails with `BadEnding`. See Missed endings, below.

A limit is `:bytes(n)` of UTF-8, `:characters(n)`, which counts code points, `:utf16_units(n)` or `:words(n)`. A word is a longest run of characters that aren't Unicode white space, so a lone dash is one, and a no-break space parts two.

A story and its openings borrow the text, so none of it is copied until it goes into a message.

## Outlets
An outlet has any number of limits, a continuation mark and a credit. Both texts are empty by default.

```stet
import news/wirecut { Desk, Outlet }

fn main() {
  // Nothing may go out without the denial, which ends at byte 27.
  story = Desk.new().read("Lee was held. He denies it. Roads are shut.", essential_end: 27)

  web = Outlet { continuation_mark: " (MORE)", credit: " (AP)" }
  pager = Outlet { ..web, limits: [:utf16_units(45), :words(10)] }
  ticker = Outlet { ..web, limits: [:characters(30)] }
  for answer in story.send_each([web, pager, ticker]) {
    match answer {
      :sent(message) => Console.print(message.text)
      :unsent(reason) => Console.print("{reason}")
    }
  }
}
```
```text
Lee was held. He denies it. Roads are shut. (AP)
Lee was held. He denies it. (MORE) (AP)
The shortest acceptable opening, “Lee was held. He denies it.”, needs 39 characters (limit 30) as a message, and without its last sentence it would lose some of the essential part.
```

A message's `text` is its `opening`, then the mark if it `is_cut`, then the credit. Nothing is put between them, so give each text its own space, or it runs into the word before it and they count as one. They aren't read as copy, and never go out alone. A story is cut if anything but white space is left out, whatever the cause. Each limit counts the whole message, and the outlet gets the longest acceptable opening whose message meets them all.

When nothing can go, the reason is the first of these that applies. Each prints as a sentence for an editor.

| Reason | What it means |
|-|-|
| `:blank` | The story has only white space. |
| `:held_back(tie)` | No opening is acceptable at any length. `tie` is the last sentence's. |
| `:too_long(report)` | `report.opening` is the shortest acceptable one. `report.broken` has each `limit` that its message breaks, in the outlet's order, with the size that's `needed`. `report.cause` says why it isn't shorter: `:one_sentence`, the `:tie(tie)` of the sentence before its last, or else `:essential_part`. |

## Missed endings
If two sentences are read as one, an editor can say where the first ends.

```stet
import news/wirecut { Desk }

fn main() {
  desk = Desk.new()
  text = "The fire began at 5 p.m. Police shut the road. Two died."
  for story in [desk.read(text), desk.read(text, endings: [24])] {
    Console.print(story.trim(:characters(45)) else "(nothing fits)")
  }
}
```
```text
(nothing fits)
The fire began at 5 p.m.
```

An ending is the byte offset just past a `.`, `!`, `?` or `…` and any closing quotation marks and brackets, where white space comes next. Those marks may have white space that starts no paragraph between a single one and a double one, as in `'Go.' "`. The next sentence starts after that space, even in lowercase. Endings may be in any order and may repeat, and giving the end of a sentence that's found anyway changes nothing. They belong to the one story, and the desk doesn't learn from them.

Any other offset fails with `BadEnding`, which has the first bad `offset` in the list.

**A given ending can be tied, like any other.** One that's inside a quotation or a span, or between a quotation and its attribution, shows in `story.sentences`, but the story isn't cut there. Nor is it after a title, such as Dr., where the tie is `:title`.

## A desk's own rules
Give a desk a `Style` to change its word lists. This one has a title and two exceptions of its own, and a span keeps the charge with its denial.

```stet
import news/wirecut { Desk, Span, Style }

fn main() {
  var style = Style { exceptions: ["Panic! at the Disco", "Yahoo!"] }
  style.titles.push("Cllr.")

  text = "Cllr. Ng quit Yahoo! Finance. She was charged. She denies it."
  story = Desk.new(style).read(text, [Span { start: 30, end: text.size }])
  Console.print(story.trim(:characters(50)) else "(nothing fits)")  // Cllr. Ng quit Yahoo! Finance.
}
```
style.stet describes the lists: titles, abbreviations, exceptions, sentence openers, elisions and speech verbs. NOTES.md says how unclear copy is read.

If a feed has a paragraph on each line, use `Style { paragraph_per_line: true }`. A story then has the sentences and ties that it would if each line break (LF or CRLF) were a blank line. Offsets and limits still count the story as given. It's off by default, since wire copy is often wrapped, and a bare line break then starts no paragraph.

demo/main.stet sends one update to six outlets. Build it with `stet build demo/main.stet -o tmp/demo`.

## Limits
The package judges by punctuation and the desk's lists, and not by meaning.

- **Other quotation marks, such as „…“ and `&quot;`, aren't known,** so a story can be cut inside them. Convert them to “…” before you read the story, or mark the quotation as a span.
- **Some opening marks may open no quotation,** so a story can be cut inside one. That's so of the straight mark in `OSLO (AP)—"...We ran.`, the single one in `‘10s of thousands fled.`, and a lone backtick, which isn't a quotation mark. Put a space before the first, spell out the number in the second, and replace the backtick with `‘`. Or use “…”, or mark the quotation as a span.
- **A paragraph that ends like `"We were going to—"` ends no sentence,** since it has no stop. It runs on into the next paragraph, so an outlet that has room for just the first may get nothing. An editor's ending there is refused. Put a period or an ellipsis before the closing mark.
- **Copy must be in composed form (NFC), with no soft hyphens,** since a separate accent or a soft hyphen can hide a title. A lone CR or U+2029 starts no paragraph. So first compose the copy, drop its soft hyphens, and turn those breaks into blank lines.
- **A mark like that of `players’` or `12"` can close a quotation early.** It's taken to close `‘The players’ bus crashed.` unless a later mark in the paragraph closes that, or the next paragraph reopens it. Even those don't help if an inner quotation of the same kind comes first. In the same way, an inch mark can close a backtick quotation early, and a story can then be cut inside the rest of it. Use double marks in place of single ones, spell out the inches, or mark the quotation as a span.
- **One stray opening mark holds back the rest of a story,** as in `The 'Canes won.` Mend the copy, or list the word as an elision.
- **A lone quotation may keep the wrong neighbor,** as in `Police said it fell. "We will rebuild." That was Ng's vow.` Mark a span over the quotation and its speaker.
- **Quoted words don't keep a speaker in another paragraph, or one whose verb isn't listed.** A sentence that ends on quoted words, and has no speech verb of its own, keeps the next one in its paragraph if that has one. So `Lee is "a thief!" Ng's lawyer said.` stays together, but not with `fumed` for `said`, or with a blank line after the quotation. Add the verb to the desk's speech verbs, join the paragraphs, or mark a span over the quotation and its speaker.
- **A false ending can cut off a speaker's name,** as one after an unlisted abbreviation does in `"Lee is a thief," Cllr. Ann Ng said.` List the word as a title or an abbreviation, spell it out, or mark the sentence as a span.
- **An apostrophe before a hyphen or a comma can close a single quotation early,** as in `‘A jack-o’-lantern fell. It burned our homes’, Lee said.` A story can then be cut inside the rest of it. Use double marks, or mark the quotation as a span.
- **An inner quotation that starts a wrapped line after a stop can close the outer one early,** since its mark is taken to reopen that. Move the line break, give the inner quotation the other kind of mark, or mark the outer one as a span.
- **An editor's ending is taken on trust.** If one is given in mid-sentence, as after the Inc. of `"We ran," Acme Inc. Chairman Lee said.`, the story can be cut there, short of the speaker's name. So only give true endings.
- **A story never ends on a word that looks like a title,** such as "MS." or "Hun Sen.", even if an editor gives that ending. Reword the sentence, or move that entry from the titles to the abbreviations. The end of `WEATHER.GOV` or `M&Ms` is only an abbreviation, but so is a title that lacks its space, as in `It fell.Dr.` Put that space back.

## Speed
One pass builds SIMD masks of stops and quotation marks, 64 bytes at a time, and drops decimals and apostrophes there. Vector code then marks the capitals, letters and digits around eight stops at once, and three lookups settle most of them (scan/glance.stet). The rest go to the full rules (scan/endings.stet), so a change to one of those rules has to be made in both. `stet prove` fails until they agree.

These are the best times on one core of a shared Intel Xeon with AVX-512. With only AVX2, the day's wire takes about an eighth longer.

| Build and run | What it reads and trims | Time |
|-|-|-|
| bench/day.stet | A day's 20,000 made-up updates, fifty times, for twelve outlets | 1.6 s, or 1.6 µs an update |
| bench/main.stet | A 3 KB story that's dense with abbreviations | 2 µs, over 50 times as fast as the plain scan |
| bench/odd.stet | An update of 13 bytes | 0.14 µs |
| bench/odd.stet | 3 KB of Russian, where every stop needs the full rules | 5.6 µs |

A limit in bytes or characters takes a binary search. One in UTF-16 units or words is counted when it's used, in time that's linear in the story, so reading doesn't pay for it. Sending also measures the outlet's two texts for each limit. An editor's endings are sorted, and then take two more passes over the sentences, which a story without any skips.

A desk with 200 exceptions holds about 55 KB. Past a few hundred titles, abbreviations and exceptions of its own, more and more stops go to the full rules, which are slower but give the same answers. They all do if an exception starts with a period that could end a sentence, as ". Go" does.

## What's proved
Stet proves the following for any story, any desk and any endings that an editor gives.

The proofs read copy by the package's own rules for endings, quotation marks, words, paragraphs and spellings. They don't show that a person would read it the same way, or that those rules find any ending. So a story can still be cut inside a quotation or lose its speaker, as Limits shows.

### What goes out
- A trimmed story is an exact prefix of the original, and is within its limit.
- It's the longest acceptable opening that fits. You get none only if none fits.
- A message is an acceptable opening, then the continuation mark exactly when the story was cut, and then the credit.
- A message is within all of its outlet's limits, and has the longest acceptable opening that allows that.
- You get a reason only if there's no such message. The reason and its details are as Outlets says.

### Where an opening stops
- It never stops after a listed title, whatever marks follow that. This leaves out the forms that NOTES.md doesn't count as titles, such as "dr." and the end of `WEATHER.GOV`.
- It never stops between two sentences that an editor's span joins.
- It never stops inside a quotation that the rules find, even one that the story leaves open.
- A clear opening mark never goes out without a later mark that could close it. The usual clear mark has a space before it and none after, and isn't an elision's, as in `'em` or `'08`. It isn't proved that the later mark really closes the quotation.
- A closed quotation that has all the words of its sentences, and is the last one in them, is tied to a neighboring sentence if it has one. A neighbor in its own paragraph comes first. Of two that are equally near, it keeps each that has a speech verb. It isn't proved that the neighbor says who spoke.
- A sentence that ends on quoted words, and has no speech verb, never goes out without the next one in its paragraph, if that has one. Sentences that share a quotation count as one here, and only their words in that paragraph count.

In the last two, a speech verb only counts outside quotations. No other quotation is proved to keep its speaker.

### Why a sentence is tied
- A `:title` tie is only given to a sentence that ends in a title.
- A `:quotation` or an `:editor` tie is only given where a cut would split a quotation or an editor's span.
- An `:attribution` tie is only given in two places. One is beside a closed quotation that ends its sentence, and that no unquoted word runs straight into. The other is after a sentence that ends on quoted words and has no speech verb, if the next one in its paragraph has such a verb or ends in a title.

### Reading a story
- The fast scan finds exactly the endings and quotations that come from trying the full rules at every byte.
- Sentences end at each ending that's found, at each that's given, and nowhere else.
- `read` fails exactly when a span, the essential offset or an ending is bad, with the error that's described above. It always accepts the end of a sentence that's found anyway.
- Nothing in the package panics, unless memory runs out, and reading and sending always finish.

The claims have the exact terms. They're in wirecut.stet, story.stet, sending.stet and proved.stet, and scan/quotations.stet defines a clear mark.

## What's only tested
- Hand-written cases, and generated stories whose right cuts are known, test that the rules suit real copy. They cover where sentences end, how closing marks may be spaced, which marks open and close a quotation, and what counts as a word or a paragraph.
- The sentences and ties are compared with those of a plain scan that shares no code with the package (tests/plain.stet). That's done on generated copy, on word lists clipped from that copy, and on each mark beside every two of some 40 characters.
- The rest of the attribution rules are only tested. They deal with datelines, headlines, quotations in a row, the choice when one neighbor or neither has a speech verb, and a speaker whose title an editor ended.
- Tests show that a title matches with accented capitals, with either apostrophe, and with the SS of ß. They also cover telling an initial, and a title that's joined to another word.
- Tests show that no tie changes if an editor's endings are reordered or repeated, or include one that's found anyway.
- Tests show that a story with a paragraph on each line reads as it would with blank lines.
- Tests cover which entries `Desk.new` refuses, that it takes in the lists other than titles as they were given, and how reasons and errors print.
- test/large.stet checks that the time is linear. It reads 8 MB of awkward copy, with no endings given and with up to 4 million, and sends 8 MB with a mark and a credit of 2 MB each.

## Changing the package
Start at `Desk.read` in wirecut.stet, which calls each pass in turn. NOTES.md has the rules that a change has to keep.

| To change | Look in |
|-|-|
| Where a sentence ends | scan/endings.stet, and its shortcut in scan/glance.stet |
| Which endings an editor may give | scan/given_endings.stet |
| What counts as a title | scan/titles.stet |
| How a style's entries are refused, stored and matched | scan/style_entries.stet, scan/lexicon.stet and scan/matching.stet |
| How quotation marks are judged and paired | scan/quote_marks.stet and scan/quotations.stet |
| Which neighbor a quotation keeps | scan/attribution.stet |
| What an outlet gets | story.stet and sending.stet |

Check a change with `stet prove --thorough`, and then `stet test --thorough --scripts`. A program that imports the package proves some of it again, so after you change a proof, also run slow/importer.sh.
