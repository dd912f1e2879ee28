# Reviews

## 2027-01-09, of bf57569
**No bug was found.**

### What was tried
It all ran through the C++ header, with the library built as README.md says.

- 400,000 random manuscripts, full of slips and bars of both widths, against a separate model written from NOTES.md. Each was read, written and read again. Then its record was given more notes, shuffled, and corrected in up to six places. Text, annotations, their order, removals and problems all agreed.
- About 130 manuscripts and numbers by hand: names, titles, tables, Aozora Bunko's own notes, mistyped notes and odd Unicode. The class of every character in Unicode 14, apart from private use ones, was listed and looked over.
- Empty arguments, bad UTF-8, surrogates, unknown styles, and spans at the limits of 64 bits.
- 16 threads at once, a 64 KB stack, and 150,000 rounds of good and refused calls, in which memory didn't grow.
- Eleven more inputs built to be slow, with a million repeats each. No call took much over half a second. A 423 MB book is read in 4 s, and that run, which also wrote and corrected it, peaked at 3.6 GB.
- README.md's two samples, and the small caller on its own output, on a file cut short and on a full disk.

### For the owner to decide
Each of these follows a written rule, so none is a bug. But each can put something wrong in a book **with no report**. The likeliest come first.

1. **A title that follows a word becomes ruby.** `彼は《罪と罰》を読んだ` has the text `彼はを読んだ`, with 罪と罰 set beside は. Should a gloss be reported if its implied word is hiragana and its reading has kanji?
2. **A correction leaves a heading's note quoting the old words.** In `第一章［＃「第一章」は大見出し］`, replacing 一 by 二 gives `第二章［＃「第一章」は大見出し］`, and `correct` lists nothing. Rereading gives just the report that every heading gets. A 縦中横 note fares the same, even when its words are deleted. Should `correct` list the loose notes whose quotation it breaks?
3. **A bar that's far from a gloss is still its start mark.** In `｜東京(とうきょう)から大阪《おおさか》`, where the author forgot the 《 》, おおさか covers all 13 characters. A formula loses its bar too: `|x|の値《あたい》` has the text `|xの値`, with the gloss on の値. Should a gloss be reported if it's much longer than its reading, or if it takes one of several `|`?
4. **A name with a full-size ケ is cut short.** `関ケ原《せきがはら》` glosses just 原, and `霞ケ関《かすみがせき》` just 関. With ヶ, the whole name is glossed. Should ケ between two kanji count as kanji?
5. **A glyph counts as kanji, even if it's punctuation.** In `何だ※［＃感嘆符疑問符、1-8-78］貴様《きさま》`, the gloss covers the ⁉ too. Should glyphs from the first two rows of JIS X 0213 count as symbols?
6. **A mistyped or unknown request after a printed ※ makes it a glyph.** `注※［＃「注※」に傍店］` and `※［＃「※」は上付き小文字］` each give a glyph with that note as its description. After any other character, such a note is reported. Should a description be reported if it quotes the text that ends in its own ※?
7. **Some pieces of numbers still stand upright.** The 12 of `12、345円` and the 3 of `3・141` do, while their other digits lie on their side. Vertical text often uses 、 and ・ for the comma and the point. Should they join digits, as ， and ． do?
8. **A correction can part a kanji from its variation selector.** In `葛《かつら》`, inserting U+E0100 after 葛 leaves it outside the gloss, even as a respelling, and it's written after the 》. Replacing just the kanji of such a pair leaves the selector on the new kanji. Should `correct` refuse a span that begins or ends inside such a pair, and should an inserted selector join its kanji's gloss?

## 2027-01-09, of cbe35a4
**No bug was found.** The code is the same as in the review above, so this one looked elsewhere.

### What was tried
It all ran through the C++ header, with the released library.

- Long lists with many ties. Records of up to 70,000 emphases and as many notes, in six orders, were written, reread and corrected up to four times in a row. In 7,500 calls, with up to 62,000 corrections each, the record, removals and problems all agreed with a separate model. Nine more calls were too large for the model, and weren't compared.
- The header in a larger program: two source files, a shared library that's loaded and unloaded, static linking, C++17 to C++23, link-time optimization, the address and undefined-behavior sanitizers, and valgrind.
- Calls before and after `main`, at a thread's end, on a fiber, after `fork`, and from eight threads that share one record, under timer signals.
- Read-only text that ends at a guard page, cut at every byte. 26,100 good and bad UTF-8 strings, with the odd bytes at many offsets. Every code point in one record, and kanji and kana newer than Unicode 14.
- 6,000 random patterns of notation, repeated 30,000 times, then read, written and corrected. None took over 0.2 s. A million corrections to a record of four million annotations took 2 to 3 s, or 7 s with every list shuffled.
- The small caller on a folder, a closed input and other encodings. Shift_JIS, EUC-JP and UTF-16 are refused. ISO-2022-JP is valid UTF-8, so it's read as ASCII.
- About 180 cases by hand, mostly the gaps that NOTES.md names, paired notes, and brackets of the wrong width.

### For the owner to decide
These follow written rules too, and each can put something wrong in a book **with no report**. The likeliest come first. Cases 9, 10, 12 and 13 sit badly with NOTES.md's rules 5 and 7, though its finer rules ask for just what happens.

9. **Deleting a line gives its layout to the next one.** In `［＃地付き］署名`, with the line `本文` after it, deleting the first line and its break gives `［＃地付き］本文`. Inserting a line before `［＃３字下げ］次。` likewise indents the new line, and not 次。. Should `correct` list the loose notes that are in a replaced span, or that end up on another line's text?
10. **Paired emphasis doesn't follow its words.** Inserting これは at the start of `［＃傍点］猫［＃傍点終わり］だ` puts it inside the pair. In `あの［＃傍点］猫［＃傍点終わり］だ`, replacing の猫 by る犬 leaves an empty pair, and nothing is listed. With `［＃「猫」に傍点］`, the insertion stays outside, and the lost emphasis is listed. Should a pair be read as emphasis?
11. **A footnote's ※ becomes a glyph before a paired note.** `※［＃太字］注意［＃太字終わり］` has a glyph that's described as 太字, and just the closing note. So the ※ isn't printed, and the bold never begins. Unlike case 6, nothing here is mistyped. Should the notes that open a pair be ruled out as descriptions?
12. **Brackets of the wrong kind go unreported, and two of them hide the text between.** `猫［#「猫」に傍点］` and `猫[＃「猫」に傍点]` are printed whole. `［＃ここから太字]重要な猫《ねこ》[＃ここで太字終わり］です` has the text `です`, and the rest is one loose note. `猫《ねこ≫と犬≪いぬ》だ` has the text `猫だ`, and the rest is its reading. Should a near miss of ［＃ be reported, and a note or a reading that holds an unpaired `]` or ≫?
13. **A deleted sentence can leave its emphasis on another.** In `金がない。名も無い［＃「ない」に傍線］。`, the note doesn't match, and reading reports it. Deleting `。名も無い` then underlines the first sentence's ない, with nothing listed, and rereading no longer reports it. Should a note stay loose, or be listed, if the text before it was deleted?
14. **Words and numbers run through notes that part them on the page.** In `本文［＃割り注］注釈《ちゅうしゃく》［＃割り注終わり］`, the gloss covers 本文注釈, half of which is outside the inline note. `一行目［＃改行］二行目《にぎょうめ》` glosses both lines. `1［＃改ページ］2` is one upright 12. Should such notes end a word and a number?
15. **A replacement's emphasis is added to the old one.** In `猫［＃「猫」に傍点］だ`, replacing 猫 by `犬［＃「犬」に傍線］` gives 犬 both dots and a line, and replacing it by `犬［＃「犬」に傍点］` gives it dots twice. An old gloss gives way in that case, and is listed. Should emphasis too?
16. **More pieces of numbers and words stand upright,** besides case 7's: the 1 of `1½`, the 10 of `10²`, both digits of `1⁄2`, the 03 and 56 of `03(1234)56`, and the 12 of `user_12` or of `?id=12` in an address. Which of these should join digits?
17. **A gloss can begin on the previous word's ー, or on a bracket.** `すげーテレビ《てれび》` glosses ーテレビ. Aozora Bunko's escapes for 〔 and 〕, such as `※［＃始めきっこう（亀甲）括弧、1-1-44］`, are read as glyphs, so a gloss on the kanji after one covers it too, as in case 5. Should ー take the class of the kana before it, and should those two be escapes?
