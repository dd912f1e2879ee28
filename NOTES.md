# Notes

## Open questions
SPEC.md gives no exact notation. Each of these is a guess that the publisher should confirm.

- **Is the notation Aozora Bunko's?** It fits the description, so it's assumed: `漢字《かんじ》`, `｜` as the start mark, and `［＃「漢字」に傍点］`.
- **Must a quotation match the text directly before its note?** Assumed so. Searching further back could emphasize the wrong words without a report.
- **Does a note in the middle of a word end the word?** Assumed not, so in `東京［＃「東京」に傍点］駅《えき》` the gloss covers 東京駅.
- **How short is a short run of digits?** House styles differ, so the caller says. Two is the usual choice.

## Rules that must always hold
1. When I write a record and read it again, the text is the same, and every gloss has the same reading over exactly the same characters.
2. A start mark is written only where the gloss would cover the wrong characters without one.
3. A gloss with no start mark covers the whole run of one class of characters before it, and nothing that another gloss covers.
4. Emphasis lands only on the words that its note quotes. A note that doesn't match is reported and left unattached.
5. A slip in my notation never costs me text or a note, and never crashes or hangs the typesetter.
6. Only a whole short number stands upright, and never a piece of a longer number or word.
