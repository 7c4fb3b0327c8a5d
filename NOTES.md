# Notes

## Open questions
- **What does a limit count?** SPEC.md doesn't say, so each limit names its unit: UTF-8 bytes or characters (code points).
- **How does an editor mark sentences as inseparable?** By byte spans that are passed beside the story. Markup in the text would show up in an exact prefix.
- **May a story that fits be sent whole if it has no final period?** Yes, since copy often ends in a credit line. But if it stops inside a quotation or after a title, it's trimmed back even though it fits.
- **Is `"We ran," Lee said. "We hid."` one quotation?** It's taken as one, so it isn't cut after `said.`

## Rules that must always hold
1. What an outlet gets is the start of my story, byte for byte.
2. It's never over the outlet's limit.
3. It's the longest acceptable opening, and I'm told that none fits only when none does.
4. It never stops inside a quotation, or parts a quotation from its attribution.
5. It never stops after a listed title, such as Dr.
6. Sentences that I marked as inseparable go out together or not at all.
7. The fast scan finds the same boundaries as a plain one.
