# Notes

## Open questions
None.

## Rules that must always hold
1. When I write a record and read it again, the text is the same, and every gloss has the same reading over exactly the same characters. Every glyph is still a glyph with its description, and every printed ※ is still printed.
2. A start mark is written only where the gloss would cover the wrong characters without one. That includes where a `|` of the text would be taken for its start mark.
3. A gloss with no start mark covers the whole run of one class of characters before it, and nothing that another gloss covers.
4. Emphasis lands only on the words that its note quotes. A note that doesn't match is reported and left unattached, and a note that ends in a known request is either attached or reported.
5. A slip in my notation never crashes or hangs the typesetter, and the record still holds all the text and notes that I typed. A slip can put some of them in a loose note, a description or a reading, where they stay. That's reported, at the opening ［ or 《, if the note or description holds a `]` that closes no earlier `[` in it, the reading holds ≫ or a note, or the gloss is on hiragana with no start mark. Otherwise it may not be.
6. Only a whole short number stands upright, and never a piece of a longer number or word.
7. A gloss, an emphasis or a glyph that no correction touches keeps exactly its characters. One that's touched takes in only the text of corrections inside it, and none vanishes without being listed. A loose note is never lost. One that isn't listed keeps the characters on both sides of it, respellings aside, and its quotation matches just if it did before.
8. A corrected record can always be written, and reads back with the same text and annotations.
9. A half-width start mark gives the same text and annotations as a full-width one in its place.

## Other rules
These add to what README.md gives.

Words
- 々, 〆, 〇, 〻, ヶ, ヵ, a glyph and the private use characters U+E000 to U+F8FF count as kanji. ー counts as katakana, even after hiragana.
- The half-width apostrophe and hyphen count as half-width letters. %, & and @ count as symbols, in either width, and so do a printed ※ and a `|` that's text.
- A mark that a reader sees as part of the character before it has that character's class. That covers accents, voicing marks (゛ and ゜, in any width), variation selectors, joiners and skin tones.
- No note ends a word, so in `東京［＃「東京」に傍点］駅《えき》` the gloss covers 東京駅.
- A word stops at 〓, a soft hyphen, a word joiner or a private use character above U+FFFF. Other punctuation and spaces are never an implied word either, so a gloss on them needs a start mark.

Reading
- No gloss or note crosses a line break. LF, CR LF and CR each end a line, and they stay in the text as they were, as does a byte order mark.
- An unpaired 《 or 》, an unclosed ［＃, an unused ｜, an empty gloss and a gloss with no word are reported, and stay in the text. An unpaired ］ is just text. Of two ｜ before one gloss, the second is used.
- To find a half-width start mark, look back from a gloss's 《 to the previous 《…》, even an empty one or one with no word, or else to the start of the line. If that stretch has no ｜, its last `|` is the start mark, wherever a ｜ in that place would be used. Every other `|` is text, and isn't reported. So `A|Bの|山の上《やまのうえ》` has the text `A|Bの山の上`.
  - Bars inside a note, a description or a 《…》 don't count, and nor does an escaped ｜. An unpaired or escaped bracket doesn't end the stretch, and nor does a 《…》 inside a note.
  - If the last `|` has no text between it and the gloss, no earlier one is tried. So in `|甲|《よみ》` both are text, and the gloss covers the second.
- A reading is taken as it's written. But inside a 《…》 that has no word to gloss, each whole note, glyph and escape is read and reported as it would be anywhere else. A ｜ or an unclosed ［＃ there stays text, with no report of its own.
- A note may hold pairs of ［ ］, one level deep. A deeper one counts as unclosed, so a glyph whose description holds a pair has to be quoted without it.
- A ※ is a glyph when it's unescaped and directly followed by a note that is no escape, doesn't end in a known request such as に傍点, and doesn't open or close a pair. That note is its description, even if it's empty, and isn't loose.
- A note opens or closes a pair if it begins with ここから, ends in 終わり, or is just a known request without its に or は, or 縦中横, 割り注, 上付き小文字, 下付き小文字, 行右小書き or 行左小書き. It needn't have a partner. It's loose, and is reported only as any other note would be. So ［＃左に傍点］ is, since it ends in a known request.
- A note that begins with 「 but asks for no known emphasis is reported and kept loose. That includes headings, 縦中横 and marks on the left side.
- If a note ends in a known request but isn't one, its quotation marks are reported as missing or wrong, unless it begins with 「 and has a 」 for each 「.
- Reports come in the manuscript's order. A note or a gloss is reported once at most: for any other fault first, then for a `]` or ≫, and last for being on hiragana. A description is reported only for a `]`.

Quotations
- A request's quotation ends at its last 」. Any other note's, even that of `「猫」の左に傍点`, ends at the 」 that pairs with its opening 「, if there is one. Every 「 and 」 counts in that pairing, even in a quoted description.
- A quotation is compared code point by code point with the printed text directly before its note, so it leaves out glosses and notes. An empty one never matches.
- A ※ that's quoted with a description matches only a glyph with exactly that description. Quoted without one, or escaped, it matches any ※, and that's how it's written. A note of a pair is no description here either, so it's compared as typed.

Writing
- Start marks are written full-width, and a `|` that's text is written plain. So under rule 2, a gloss can get a ｜ though its word is the implied one: `A|B｜漢字《かんじ》`, and `|｜漢字《かんじ》`.
- Notation that stayed in the text is written with escapes, so it isn't reported again. A printed ※ is escaped only where the note that's written directly after it would make it a glyph or an escape.
- What falls in one place is written in this order: a glyph's description, reading, emphasis, loose notes, start mark.
- A loose note is written as it was. If it's a request, and the text has been edited to match its quotation, it's attached when it's next read.
- A record is refused just if:
  - an annotation is outside the text, a gloss or an emphasis is empty or crosses a line break, or two glosses overlap
  - a reading is empty, or holds 《, 》 or a line break
  - a note or a description holds a line break, or ［ ］ that aren't in pairs one level deep
  - or a glyph has no ※ of its own, or has a description that wouldn't be read as one.

Correcting
- Insertions at one place keep the list's order. One at a replaced span's start goes before the replacement, and one at its end goes after. Inserting only a note, or nothing, leaves a gloss alone.
- Loose notes keep the order in which they'd be written. One at an insertion's place, or at a replaced span's start, stays before the new text and its notes. One further into the span, or at its end, goes after the replacement and its notes.
- A replacement's slips are kept, as any manuscript's are. Its request isn't reported if it matches the corrected text, and the record's own notes are never reported again.
- The corrected record lists its annotations as reading would. Of emphases that end in one place, the record's own come first, then the replacements', and then those that were loose notes.
- Removed glosses and glyphs are listed in the text's order, and removed emphases in the record's.
- A record that can't be written is refused first, just as writing refuses it. Next is the first correction whose span is reversed or outside the text. Last are two spans that share a character, or an insertion, even of nothing, between two characters of a replaced span. The one that's blamed starts later, or else ends later, or else is later in the list.

Upright runs
- Only the digits 0 to 9 form a run. They're found in the printed text alone, without regard to glosses or notes, and are listed in order.
- A number doesn't stand alone if it touches a half-width letter or a full-width digit (A4, 3-4, ２０27), if `.`, `,`, `:` or `/` joins it to a half-width letter or a digit of either width (3.14), if one space of any kind but the full-width one joins it to a half-width letter (Apollo 11), or if a mark such as an accent follows it. A letter or digit counts as one whatever marks follow it.
- Between two digits of either width, a full-width ． joins them into one number (3．14). So does a full-width ，, but only when exactly three digits follow it (1，000, and not 1，2日).
- Nothing else keeps a number from standing alone, so the short runs in `Ｆ15`, `12μm`, `12：30`, `3–4`, `1 000` and `.5` stand upright.
