# Reviews

## 2027-01-08, at 9738121
I tried these through a caller that isn't committed:
- About 160 hand-written stories, with odd quotations, attributions, datelines, titles and endings, and the gaps that README.md and NOTES.md name. The bugs below all came from these.
- 60,000 random stories with endings, spans, essential offsets, all four units, marks and credits. Refused endings, trims and messages matched a separate model that was given the package's ties. Shuffled, repeated and already found endings changed nothing. On 15,000, a paragraph on each line read as blank lines do.
- 3,000 stories that repeat a random shape for 150,000 characters, and 16 MB with 8 million shuffled endings, which took 1.6 s. Nothing panicked or was slow.

Below, the desk is the standard one and `\n` is a line break. A `|` marks each place before the story's end where the program will cut, and isn't part of the input.

### Bugs, worst first
**1. A quoted cry or question goes out without the attribution in its own sentence.**
```text
Lee is "a thief!"| Mayor Bill de Blasio said.
Lee is "a thief!"| Ng's lawyer said.| Lee denies it.
LEE IS "A THIEF!"| NG SAID.| LEE DENIES IT.
It fell.| Still, "what else can we do?"| Ann Lee, a nurse, asked.| All left.
BREAKING: "Get out now!"| Gov. Lee, a Democrat, said.
```
At 30 characters the first should give none, since it's one sentence, and SPEC.md and rule 4 of NOTES.md forbid parting a quotation from its attribution. Both `trim` and `send` give `Lee is "a thief!"`, a charge with no source. So do `Ann Ng, 54, said.`, `Donald Ng Jr. said.` and `Ng also said.`, while `Mayor Bill Ng said.` is kept. These quotations don't stand alone, so README.md's limit about the wrong neighbor doesn't cover them.

**2. A quotation of several paragraphs is cut inside, though its marks are known ones and none is missing.**
```text
"We ran.\n\n" 'Stop,' he told us.| We stopped.|\n\n"Then we left," Lee said.
"We ran.\n\n" ... We stopped.| We hid.|\n\n"Then we left," Lee said.
“He sang one song.\n“Yesterday” was it.| We cried.|\n\n“We left,” Lee said.
OSLO (AP)—"...We ran.| We hid.|\n\n"We left," Lee said.
"He told me, '"Cats" is over.' We ran.|\n\n"We hid," Lee said.
```
Each is one quotation with its speaker at the end, so it should go whole or not at all: SPEC.md says that a story never ends inside a quotation. At 35 characters, the first gives `"We ran.\n\n" 'Stop,' he told us.`, with the quotation open and no speaker. A space between a double and a single mark is usual in wire copy, and the same story with curly marks is read rightly. So is the third, if it isn't wrapped just before “Yesterday”.

**3. After some datelines, or a byline, a quotation loses its speaker.**
```text
OSLO: "We will rebuild."| The mayor said so.
OSLO (AP) _ ``We will rebuild.''| The mayor said so.
OSLO (AP) "We will rebuild."| The mayor said so twice.| All left.
By Ann Lee\n"We will rebuild."| The mayor said so.
```
At 30 characters the first should give none, by rule 4, as it does with `OSLO (AP) —`. It gives `OSLO: "We will rebuild."`, and drops the only neighbor, which has a speech verb. An earlier NOTES.md mentioned the colon, in a question that the owner settled, so that form may be accepted. Neither README.md nor NOTES.md gives any of these today.

**4. No sentence ends at `.' "`, even before a blank line, so a lead that fits isn't sent.**
```text
Lee said, "He told me, 'Go.' "\n\nPolice shut the road.
```
At 40 characters this should give its first paragraph, of 30, since SPEC.md asks for true endings and the longest acceptable opening. `trim` gives none, and `send` says that the two paragraphs need 53 characters and are "one sentence". Curly marks do the same, and `'Go.'"` is read rightly. An editor can't mend it, since the ending 30 is refused, as the ticket says it must be. A paragraph that ends like `"We were going to—"` runs on in the same way.

### For the owner to decide
README.md or NOTES.md gives the rule behind each of these, but each could hurt a user. A `^` marks an ending that an editor gave.

**A true ending can free a cut that strands a quotation.** The first is held together until the ending is given. The second is the open question in NOTES.md. Both go against rule 10, which says that rule 4 holds whichever endings are given.
```text
It fell at 5 p.m.^ "Rebuild now."|\n\nThe mayor said so.
"We ran," Acme Inc.^| Chairman Lee said.
```
**A single mark before one or two digits is taken for an elision,** so these are cut inside the quotation.
```text
‘10s of thousands fled.| We ran.|\n\n‘We hid,’ Lee said.
Lee said: '20 people died.| We ran.
```
**A lone backtick isn't a mark, brackets tie nothing, and a title in lowercase isn't one.**
```text
Lee said: `We ran.| We hid.|\n\n`We left.' All left.
(Lee was held.| He denies it.)| All left.
He met dr.^| Lee.
```
**Some true endings give no cut,** so a short outlet gets nothing.
```text
The toll rose to\n12. Police came.
He has MS.^ Doctors agree.
```
**The limits that the owner has accepted are as README.md says.** The first four send half a quotation or lose its speaker. The last gets none at any limit. With "Dña." listed, a story is also cut after that title if its tilde is a separate character.
```text
Lee said: „We ran.| We hid.|\n\n„We left.“ All left.
‘The players’ bus crashed.| He said ‘no.’| We ran.|\n\n‘We hid,’ Lee said.
"The 12" pipe burst.| We ran.|\n\nWe hid," Lee said.
Police said it fell. "We will rebuild."| That was Ng's vow.
The 'Canes won. All left.
```

## 2027-01-08, at 3a926f9
A second review of the same code. I tried these through a caller that isn't committed:
- About 180 hand-written stories, mostly where two rules meet, or where ordinary text looks like a mark or a title.
- 60,000 stories built from paragraphs whose right cuts are known, in six styles of quotation mark. The wrong cuts that I looked at were bugs 1 and 2, and the first gap below. On 15,000, no cut or tie changed with CRLF, CR CR LF, wrapping, indented paragraphs, Unicode spaces or up to 8 KB of leading space.
- Desks with 50 to 150,000 entries of their own, on stories made from those entries. All gave the known endings. The largest took 9 s on about 4 MB.
- 100,000 random stories with no endings, against the package at 88f312d, before the ticket. The answers were the same, and so was the best time for bench/day.stet.
- Fourteen shapes that were meant to be slow, such as 200,000 overlapping spans. None took much over half a second.
- README.md's four programs, in a project that adds the package, and 2,000 tasks that share a desk. All gave the right answers.

The notation is as above, and the desk is the standard one unless a case says otherwise.

### Bugs, worst first
**1. A quoted word or name in one paragraph makes the next paragraph's quotation lose its speaker.**
```text
Police called it ‘tragic’ today.\n\n‘Lee is a thief.’| Ng said so.
Mayor 'furious' at theft\n\n'Lee is a thief.'| The mayor said so.
Lee made “Apollo 13” here.\n\n“Lee is a thief.”| Ng said so.
Lee made ``Apollo 13'' here.\n\n``Lee is a thief.''| Ng said so.
Lee won in '08.\n\n'Lee is a thief.'| Ng said so.
```
At 55 characters the first should give its first paragraph, as it does without the marks on `tragic`, or at worst none. Rule 4 of NOTES.md forbids parting a quotation from its attribution. Both `trim` and `send` give everything up to `‘Lee is a thief.’`, so Ng's charge reads as the police's. The speaker is the only neighbor in the quotation's paragraph and has a speech verb, so README.md's limit about the wrong neighbor doesn't cover this. Single marks around a word are usual in headlines.

**2. An apostrophe before a hyphen or a comma ends a single quotation, which is then cut inside.**
```text
‘A jack-o’-lantern fell.| It burned our homes’, Lee said.
‘I rang the maître d’, who fled.| We ran.|\n\n‘We hid,’ Lee said.
‘It was a rock-’n’-roll show.| We ran.|\n\n‘We hid,’ Lee said.
"He had one word—"no." We ran.|\n\n"We hid," Lee said.
```
At 35 characters the first should give none, since SPEC.md says that a story never ends inside a quotation. It gives `‘A jack-o’-lantern fell.` README.md's limit on doubted marks doesn't cover these, since a later mark closes the quotation or the next paragraph reopens it. The second is read rightly without its first comma. The last shows the same harm from an inner straight mark after a dash, and is read rightly with curly marks.

**3. A quotation loses its speaker beside an ellipsis, or after a `?` or `!` that isn't taken for an ending.** The last is on a desk with the exception "Yahoo!".
```text
Lee is "a thief ..."| Ng said.| Lee denies it.
Lee quit… "He is a thief."| Ng said so.
Is Lee honest? "... He is a thief."| Ng said so.
Who lied? "eBay did."| Ng said so.
She joined Yahoo! "Lee is a thief."| Ng said so.
```
By rule 4, the first should give none at 25 characters, and the second none at 30. They give `Lee is "a thief ..."` and `Lee quit… "He is a thief."` The first keeps `Ng said.` with `!` in place of the ellipsis, and the second keeps its speaker with `...` in place of `…`. These are close to bugs 1 and 3 of the review above, but they have the plainest of names and no dateline.

**4. The end of a web address or a brand is taken for a title, so a whole alert goes to no outlet.**
```text
FLOOD WARNING: SEE WEATHER.GOV
Mars recalled M&Ms.
Apply at FEMA.gov. Roads are shut.
```
At 1,000 characters the first two should go whole, by rule 3. Their last words don't look like titles, as the accepted "MS." does, and style.stet says that an entry matches whole words. `trim` gives none, and `send` says that the story is held back, since it would stop after a title. The third gives none at 20 characters, where `FEMA.org.` gives the first sentence.

**5. Two quotations in a row are parted, and the first loses its speaker.**
```text
Police said it fell. "Lee is a thief."| "He lied." Ng said so.
```
At 40 characters this should give none. NOTES.md says that quotations in a row stand alone as one does, and `"Lee is a thief. He lied."` keeps both neighbors here, since each has a speech verb. It gives `Police said it fell. "Lee is a thief."` The owner might count this under the limit about the wrong neighbor.

**6. A title that starts with an accented capital isn't an abbreviation in lowercase.** With the title "Évêq." listed, `He met évêq. Lee.` should give none at 15 characters, since NOTES.md says that a title in lowercase is an abbreviation. It gives `He met évêq.` With "Cllr." listed, `He met cllr. Lee.` is read rightly.

### For the owner to decide
README.md, NOTES.md or style.stet gives the rule behind each of these, but each could hurt a user.

**A doubted mark ties up a sound lead if the next paragraph opens with a quotation.** The first gets none at 50 characters. The second breaks off, and gets none at any limit, though a quotation that's never closed is meant to spare the sentences before its own.
```text
Police called it ‘tragic’ today. Two died.\n\n‘We ran,’ Lee said.
Lee made “Apollo 13” here. Two died.\n\n“We ran
```
**A false ending inside an attribution sends a charge without the speaker's name.** An unlisted abbreviation, a name that's also an opener, or one space at the start of a wrapped line is enough. README.md's Limits warns of this only for an ending that an editor gives.
```text
"Lee is a thief," Treasury Sec.| Ann Ng said.
"Lee is a thief," Dist.| Atty. Ann Ng said.
"Lee is a thief," Prop.| A backer Ann Ng said.
"It is safe," Dr. J.| He said.
"Lee is a thief," U.S.|\n Attorney Ann Ng said.
```
**A list that's run into one line is cut after a bare number.**
```text
1. Boil water.| 2.| Stay in.| 3.| Wait.
```
**Only titles match both apostrophes and accented capitals.** These are on a desk with the abbreviations "Int'l." and "Cía.", and the exception "Who's Next?".
```text
It is at Int’l.| Paper.
IT IS AT CÍA.| LOPEZ.
He saw Who’s Next?| Live.
```
**The wrong neighbor is easily picked,** since "so-called" counts as a speech verb, and an aside counts as a neighbor.
```text
The so-called bridge fell. "We will rebuild."| The mayor vowed it.
It fell.|\n\n"We will rebuild." (Applause.)|\n\nThe mayor said so.
```
