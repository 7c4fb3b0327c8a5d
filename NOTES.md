# Notes

## Rules that must always hold
1. What an outlet gets is the start of the story, byte for byte. A message adds the continuation mark exactly when the story was cut, then the credit, and nothing else.
2. An outlet gets the longest acceptable opening that keeps it within all of its limits, counting that mark and credit. It gets none, or a reason, only when there's no such opening.
3. An opening never stops inside a quotation, even one in two backticks and two apostrophes, or parts a quotation from its attribution. So a straight double mark that starts a paragraph, with words after it, never closes a quotation. And a sentence that ends on quoted words, with no speech verb of its own, never goes out without the next one in its paragraph, if that has one.
4. An opening never stops after a real title, such as Dr. or Lt.Gov., in capitals or not, and whichever apostrophe it has.
5. Sentences that an editor marked as inseparable go out together or not at all.
6. Nothing goes out, by sending or by trimming, without all of the essential part.
7. The fast scan finds the same boundaries as a plain one.
8. On a desk with a paragraph on each line, a story has the same cuts as it would with blank lines between its lines.
9. An editor's endings never remove or move one that was found, and add no others. Their order, and any repeats, make no difference to a story that's accepted. Rules 1 to 8 hold whichever are given.

## Other rules

### Paragraphs and endings
- A paragraph starts after a blank line, or at an indented line.
- A sentence ends at `.`, `!`, `?` or `…` and its closing marks, before a space and a word that doesn't start in lowercase, or before a new paragraph. So a headline or a dateline is part of the first sentence.
- The closing marks of any ending, found or given, are `"`, `'`, `”`, `’`, `»`, `)` and `]`.
- Where they're spaced, the single mark and the double one may come in either order, and two apostrophes count as a double one. The marks after the space only count if white space or the story's end follows them. An editor may give an ending on either side of that space.
- After an abbreviation, an initial or a form like "p.m.", a sentence ends only before a listed opener or a new paragraph. An opener doesn't count in capitals ("the U.S. IT sector"), nor does "A" or "I" before a word in capitals.
- An initial is a letter. A symbol that has a case, as in "Henry Ⅷ.", isn't one.
- An ellipsis ends a sentence only before a closing mark or a new paragraph, and a desk's exception only before a new paragraph.
- One or two digits and a period at the start of a line are a list's number, and not an ending, unless they finish a wrapped abbreviation such as "Jan. 5". They don't if the line above is a list's item, or after four such lines in a row.
- `"Why?" Lee asked.` is one sentence, if a name and a listed speech verb follow the quotation.

### Titles and a desk's other entries
- No ending is found after a title, whatever marks follow it, even at the end of a paragraph.
- "St.", "Sec." and "Dist." are abbreviations, and not titles.
- A title that's listed with a capital from A to Z is an abbreviation in lowercase, as "rep." is. One that starts with any other capital, as "Évêq." does, is an ordinary word in lowercase.
- A title is only an abbreviation where a period or `&` alone joins it to the word before it. It's still a real title after an initial and its period, as in `U.S.Sen.`, or after a listed title, whatever that one is joined to.
- A title's capitals keep their accents, and are Unicode's usual ones. So "Dña." doesn't match "DNA.", nor i the Turkish İ, unless that spelling is listed too.
- An opener may have marks before its word, as 'Tis does, and an elision may have its apostrophe further in, as rock-'n does. One with any other mark is refused.
- An exception may start with its stop, as "! Go" does, and then matches whatever comes before it.

### Quotation marks
- Quotation marks are `"…"`, `'…'`, their curly forms and `«…»`. A quotation may reopen in each paragraph and close only in the last.
- Brackets don't tie sentences together.
- A straight double mark opens, or reopens, if it starts a paragraph that has words after it. It also opens between a dash (`-`, `–` or `—`) or another quotation mark and a letter.
- Two backticks count as “. Two apostrophes count as ” while a quotation that backticks opened is open, or its closing is in doubt, as after `12''`. Of three in a row, those are the last two, or the first two if a single quotation is open around it. Elsewhere, two apostrophes are two single marks.
- Inside a double or angled quotation, single marks are ignored, so an inner single one that's left open ends with it. A double or angled one is only closed by its own kind.
- A quotation that's never closed holds back the sentence in which it opens and the rest of the story, or until one of its kind opens a paragraph, or a line after a stop, and closes. It claims no earlier sentence as its attribution, but a closed one that needs it as a neighbor stays tied to it.
- A closing mark with no opening one ties its paragraph up to there.
- A mark that may be an apostrophe or a unit (`players'`, `runnin'`, `Bros.'`, `12"`, `5½"`) closes a quotation, unless another closes it later in the paragraph or the next paragraph reopens it.
- A single mark before one or two digits is taken for an elision, as in '08. Before more, it opens a quotation.

### Attributions
- A quotation that stands alone is tied to a neighbor: one in its own paragraph first, then one with a speech verb, and otherwise both. A quoted question or cry is always tied to what follows it in its paragraph.
- `"We ran," Lee said. "We hid."` is one quotation, so it isn't cut after `said.` It is if the second part runs into more words, as in `"We left the U.S." Police disagreed.`
- Quotations in a row stand alone as one does, and a paragraph that has nothing else is tied to a neighboring one.
- A speech verb in a headline doesn't attribute a quotation. One that leads into it with a colon or a comma does.
- The rule for quoted words applies on top of these, even where it costs a sound cut, as in `She starred in "Cats." Lee said no.`
- An editor's ending overrules the rules for where a sentence ends, and ties are then worked out as if it had been found. So it can change which neighbor a quotation keeps, and tie or free a cut nearby.
- A neighbor that follows a lone quotation isn't let go for lack of a speech verb if an editor ended it after a title, as in `Dr. Lee said so.` For a sentence that only ends on quoted words, the verb is looked for past such an ending.

### What goes out
- A story with no final period can be sent whole, since copy often ends in a credit line. If it stops inside a quotation or after a title, it's trimmed back even though it fits.
- An opening keeps the story's leading spaces and has no trailing ones. A blank story, or a limit of zero or less, gets none.
- An essential offset may fall inside a character, which is then essential.
- "Too long" gives what the shortest acceptable opening needs, even if the whole story would need less because it has no mark. Printed, it quotes all of that opening.
