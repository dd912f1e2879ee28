# Reviews

## 2027-01-09, of bf57569
**No bug was found.**

### What was tried
It all ran through the C++ header, with the library built as README.md says.

- 400,000 random manuscripts, full of slips and bars of both widths, against a separate model written from NOTES.md. Each was read, written and read again. Then its record was given more notes, shuffled, and corrected in up to six places. Text, annotations, their order, removals and problems all agreed.
- About 130 manuscripts and numbers by hand: names, titles, tables, Aozora Bunko's own notes, mistyped notes and odd Unicode. The class of every character in Unicode 14, apart from private use ones, was listed and looked over.
- Empty arguments, bad UTF-8, surrogates, unknown styles, and spans at the limits of 64 bits.
- 16 threads at once, a 64 KB stack, and 150,000 rounds of good and refused calls, in which memory didn't grow.
- Eleven more inputs built to be slow, with a million repeats each. No call took much over half a second. A 423 MB book is read in 4 s, and that run, which also wrote and corrected it, peaked at 3.6 GB.
- README.md's two samples, and the small caller on its own output, on a file cut short and on a full disk.

### For the owner to decide
Each of these follows a written rule, so none is a bug. But each can put something wrong in a book **with no report**. The likeliest come first.

1. **A title that follows a word becomes ruby.** `彼は《罪と罰》を読んだ` has the text `彼はを読んだ`, with 罪と罰 set beside は. Should a gloss be reported if its implied word is hiragana and its reading has kanji?
2. **A correction leaves a heading's note quoting the old words.** In `第一章［＃「第一章」は大見出し］`, replacing 一 by 二 gives `第二章［＃「第一章」は大見出し］`, and `correct` lists nothing. Rereading gives just the report that every heading gets. A 縦中横 note fares the same, even when its words are deleted. Should `correct` list the loose notes whose quotation it breaks?
3. **A bar that's far from a gloss is still its start mark.** In `｜東京(とうきょう)から大阪《おおさか》`, where the author forgot the 《 》, おおさか covers all 13 characters. A formula loses its bar too: `|x|の値《あたい》` has the text `|xの値`, with the gloss on の値. Should a gloss be reported if it's much longer than its reading, or if it takes one of several `|`?
4. **A name with a full-size ケ is cut short.** `関ケ原《せきがはら》` glosses just 原, and `霞ケ関《かすみがせき》` just 関. With ヶ, the whole name is glossed. Should ケ between two kanji count as kanji?
5. **A glyph counts as kanji, even if it's punctuation.** In `何だ※［＃感嘆符疑問符、1-8-78］貴様《きさま》`, the gloss covers the ⁉ too. Should glyphs from the first two rows of JIS X 0213 count as symbols?
6. **A mistyped or unknown request after a printed ※ makes it a glyph.** `注※［＃「注※」に傍店］` and `※［＃「※」は上付き小文字］` each give a glyph with that note as its description. After any other character, such a note is reported. Should a description be reported if it quotes the text that ends in its own ※?
7. **Some pieces of numbers still stand upright.** The 12 of `12、345円` and the 3 of `3・141` do, while their other digits lie on their side. Vertical text often uses 、 and ・ for the comma and the point. Should they join digits, as ， and ． do?
8. **A correction can part a kanji from its variation selector.** In `葛《かつら》`, inserting U+E0100 after 葛 leaves it outside the gloss, even as a respelling, and it's written after the 》. Replacing just the kanji of such a pair leaves the selector on the new kanji. Should `correct` refuse a span that begins or ends inside such a pair, and should an inserted selector join its kanji's gloss?
