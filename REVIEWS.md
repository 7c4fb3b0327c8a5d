# Reviews

## 2027-01-08, at 9738121
I tried these through a caller that isn't committed:
- About 160 hand-written stories, with odd quotations, attributions, datelines, titles and endings, and the gaps that README.md and NOTES.md name. The bugs below all came from these.
- 60,000 random stories with endings, spans, essential offsets, all four units, marks and credits. Refused endings, trims and messages matched a separate model that was given the package's ties. Shuffled, repeated and already found endings changed nothing. On 15,000, a paragraph on each line read as blank lines do.
- 3,000 stories that repeat a random shape for 150,000 characters, and 16 MB with 8 million shuffled endings, which took 1.6 s. Nothing panicked or was slow.

Below, the desk is the standard one and `\n` is a line break. A `|` marks each place before the story's end where the program will cut, and isn't part of the input.

### Bugs, worst first
**1. A quoted cry or question goes out without the attribution in its own sentence.**
```text
Lee is "a thief!"| Mayor Bill de Blasio said.
Lee is "a thief!"| Ng's lawyer said.| Lee denies it.
LEE IS "A THIEF!"| NG SAID.| LEE DENIES IT.
It fell.| Still, "what else can we do?"| Ann Lee, a nurse, asked.| All left.
BREAKING: "Get out now!"| Gov. Lee, a Democrat, said.
```
At 30 characters the first should give none, since it's one sentence, and SPEC.md and rule 4 of NOTES.md forbid parting a quotation from its attribution. Both `trim` and `send` give `Lee is "a thief!"`, a charge with no source. So do `Ann Ng, 54, said.`, `Donald Ng Jr. said.` and `Ng also said.`, while `Mayor Bill Ng said.` is kept. These quotations don't stand alone, so README.md's limit about the wrong neighbor doesn't cover them.

**2. A quotation of several paragraphs is cut inside, though its marks are known ones and none is missing.**
```text
"We ran.\n\n" 'Stop,' he told us.| We stopped.|\n\n"Then we left," Lee said.
"We ran.\n\n" ... We stopped.| We hid.|\n\n"Then we left," Lee said.
“He sang one song.\n“Yesterday” was it.| We cried.|\n\n“We left,” Lee said.
OSLO (AP)—"...We ran.| We hid.|\n\n"We left," Lee said.
"He told me, '"Cats" is over.' We ran.|\n\n"We hid," Lee said.
```
Each is one quotation with its speaker at the end, so it should go whole or not at all: SPEC.md says that a story never ends inside a quotation. At 35 characters, the first gives `"We ran.\n\n" 'Stop,' he told us.`, with the quotation open and no speaker. A space between a double and a single mark is usual in wire copy, and the same story with curly marks is read rightly. So is the third, if it isn't wrapped just before “Yesterday”.

**3. After some datelines, or a byline, a quotation loses its speaker.**
```text
OSLO: "We will rebuild."| The mayor said so.
OSLO (AP) _ ``We will rebuild.''| The mayor said so.
OSLO (AP) "We will rebuild."| The mayor said so twice.| All left.
By Ann Lee\n"We will rebuild."| The mayor said so.
```
At 30 characters the first should give none, by rule 4, as it does with `OSLO (AP) —`. It gives `OSLO: "We will rebuild."`, and drops the only neighbor, which has a speech verb. An earlier NOTES.md mentioned the colon, in a question that the owner settled, so that form may be accepted. Neither README.md nor NOTES.md gives any of these today.

**4. No sentence ends at `.' "`, even before a blank line, so a lead that fits isn't sent.**
```text
Lee said, "He told me, 'Go.' "\n\nPolice shut the road.
```
At 40 characters this should give its first paragraph, of 30, since SPEC.md asks for true endings and the longest acceptable opening. `trim` gives none, and `send` says that the two paragraphs need 53 characters and are "one sentence". Curly marks do the same, and `'Go.'"` is read rightly. An editor can't mend it, since the ending 30 is refused, as the ticket says it must be. A paragraph that ends like `"We were going to—"` runs on in the same way.

### For the owner to decide
README.md or NOTES.md gives the rule behind each of these, but each could hurt a user. A `^` marks an ending that an editor gave.

**A true ending can free a cut that strands a quotation.** The first is held together until the ending is given. The second is the open question in NOTES.md. Both go against rule 10, which says that rule 4 holds whichever endings are given.
```text
It fell at 5 p.m.^ "Rebuild now."|\n\nThe mayor said so.
"We ran," Acme Inc.^| Chairman Lee said.
```
**A single mark before one or two digits is taken for an elision,** so these are cut inside the quotation.
```text
‘10s of thousands fled.| We ran.|\n\n‘We hid,’ Lee said.
Lee said: '20 people died.| We ran.
```
**A lone backtick isn't a mark, brackets tie nothing, and a title in lowercase isn't one.**
```text
Lee said: `We ran.| We hid.|\n\n`We left.' All left.
(Lee was held.| He denies it.)| All left.
He met dr.^| Lee.
```
**Some true endings give no cut,** so a short outlet gets nothing.
```text
The toll rose to\n12. Police came.
He has MS.^ Doctors agree.
```
**The limits that the owner has accepted are as README.md says.** The first four send half a quotation or lose its speaker. The last gets none at any limit. With "Dña." listed, a story is also cut after that title if its tilde is a separate character.
```text
Lee said: „We ran.| We hid.|\n\n„We left.“ All left.
‘The players’ bus crashed.| He said ‘no.’| We ran.|\n\n‘We hid,’ Lee said.
"The 12" pipe burst.| We ran.|\n\nWe hid," Lee said.
Police said it fell. "We will rebuild."| That was Ng's vow.
The 'Canes won. All left.
```
