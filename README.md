# furigana

Japanese manuscripts mark their pronunciation glosses (*ruby*) and their emphasis in a plain-text notation, as in `吾輩《わがはい》は猫である［＃「猫である」に傍点］`. This library reads that notation for a typesetter in C++, which keeps the fonts and pages. It has four main functions:

- `parse` turns a manuscript into a *record*, which holds the printed text and the characters that each annotation governs. It also reports the author's slips.
- `write` turns a record back into a manuscript.
- `correct` changes a record's text, and has its annotations follow.
- `upright_runs` finds the short numbers that stand upright in vertical text.

## Reading a manuscript

You need `stet` and a C++17 compiler. From this folder, build the library and the small caller, and run that on a sample. The first command also checks the proofs, which takes a minute or two.

```sh
stet release --lib c furigana.stet -o dist/c
cc -O2 -c dist/c/furigana_try.c -o dist/c/furigana_try.o
c++ -std=c++17 -O2 -Idist/c -Ihosts/cpp hosts/cpp/annotations.cpp \
  dist/c/furigana_try.o dist/c/libfurigana.a -pthread -o dist/annotations
dist/annotations < examples/sample.txt
```

It lists the annotations in [examples/sample.out](examples/sample.out). It also reports the sample's one deliberate slip on standard error, and so it exits with 1. It exits with 0 if there are no slips, and with 2 if it can't run. With `--rewrite`, it prints the manuscript as the library would write it.

To build your own program, put its file in place of `hosts/cpp/annotations.cpp`. It includes [hosts/cpp/furigana.hpp](hosts/cpp/furigana.hpp), as this one does:

```cpp
#include <iostream>
#include "furigana.hpp"

int main() {
  auto [record, problems] = furigana::parse("12時に東京駅《とうきょうえき》へ》");
  for (auto &problem : problems) {
    std::cout << problem.line << ":" << problem.column << ": " << problem.message << "\n";
  }
  for (auto &gloss : record.glosses) {
    std::cout << "gloss " << gloss.span.start << ".." << gloss.span.end << "\n";
  }
  for (auto span : furigana::upright_runs(record.text)) {
    std::cout << "upright " << span.start << ".." << span.end << "\n";
  }

  record.text.pop_back();                 // Drop the stray bracket.
  record.glosses[0] = {{6, 7}, U"えき"};  // Gloss just 駅.
  std::cout << furigana::write(record) << "\n";
}
```

It prints:

```text
1:18: this bracket has no partner on its line
gloss 4..7
upright 0..2
12時に東京｜駅《えき》へ
```

A manuscript is UTF-8, and a record's text is UTF-32, so a span is a pair of indexes into that text. Spans count from 0, and lines and columns from 1. `write` throws `furigana::Refusal` for what the notation can't express, such as overlapping glosses or a span that crosses a line break. The second argument of `upright_runs` is the most digits that stand upright, which is 2 unless you give it. The library keeps no state between calls.

## The notation

The notation is Aozora Bunko's. This table has its main forms, and [NOTES.md](NOTES.md) has the finer rules, including which slips are reported.

| Manuscript | Meaning |
|-|-|
| `その漢字《かんじ》` | The gloss covers 漢字, which is the run of one class of characters before it. |
| `一番｜獰悪《どうあく》` | The gloss begins at its *start mark*. A half-width `\|` can be a start mark too. |
| `ねこ［＃「ねこ」に傍点］` | This note is a *request*, which emphasizes the text that it quotes. [src/records.stet](src/records.stet) lists the styles. |
| `［＃改ページ］` | Any other note is passed on as a *loose note* at its position. |
| `※［＃「てへん＋劣」、第3水準1-84-77］` | This is a *glyph*, or a character that has no code. The text gets a ※, and `record.glyphs` gets its position and description. Any other ※ is *printed*. |
| `※［＃縦線、1-1-35］` | This is an *escape* for one of the notation's own characters, here ｜. |

The classes are kanji, hiragana, katakana, half-width letters and digits, full-width letters and digits, other letters, and symbols.

## Correcting the text

`correct` takes a record and a list of corrections, and leaves your own record as it was. Each correction replaces a span, which may be empty. Spans count in the text as it was before the call, and come in any order. Each replacement is read by itself as a manuscript, and its annotations join the record.

```cpp
#include <iostream>
#include "furigana.hpp"

int main() {
  auto record = furigana::parse("生れた外國《がいこく》の猫《ねこ》［＃改行］").record;
  auto [corrected, removed, problems, notes_to_check] = furigana::correct(record, {
      {{1, 1}, "ま"},          // This is an insertion.
      {{4, 5}, "国", true},    // This is a respelling, which doesn't change the reading.
      {{6, 7}, "犬《いぬ》"},  // This replacement has its own gloss.
  });

  std::cout << furigana::write(corrected) << "\n";
  for (auto &gloss : removed.glosses) {
    std::cout << "removed the gloss on " << gloss.span.start << ".." << gloss.span.end << "\n";
  }
  for (auto &[index, problem] : problems) {
    std::cout << "correction " << index << ": " << problem.message << "\n";
  }
  for (auto &note : notes_to_check) std::cout << "check the note at " << note.at << "\n";
}
```

It prints:

```text
生まれた外国《がいこく》の犬《いぬ》［＃改行］
removed the gloss on 6..7
check the note at 7
```

A correction is *inside* an annotation if it replaces only that annotation's characters, or inserts between two of them. An insertion at an annotation's edge is outside it.

- **A gloss** is removed if a correction replaces any of its characters, or puts text between two of them, since its reading may now be wrong. If every such correction is a respelling inside it, it takes in the new text instead, unless it would be empty, cross a line break or overlap a replacement's own gloss.
- **Emphasis** keeps its remaining characters, and takes in the text of each correction inside it. It's split into one emphasis for each line that has some of it, and is removed if it has no characters left but line breaks.
- **A glyph** is removed when its ※ is replaced, even by another ※.
- **A loose note** is never removed or reworded. If it's a request whose quotation matches the corrected text, it becomes emphasis, even if there are no corrections.

`removed` lists each gloss, emphasis and glyph that was taken out, as it was and with its old place. `problems` lists the slips in the replacements, in the list's order.

`notes_to_check` lists the record's own loose notes that may no longer mean what they did. Each is there once, as it was and with its old place, in the order in which they'd be written, even if it has become emphasis. A note is listed for either of two reasons:

- It's in the span of a correction that replaces, deletes or inserts some text, or at either edge of that span, as when the line `［＃地付き］署名` is deleted. A respelling counts only if the note is between two of the characters that it replaces.
- It begins with a quotation that matched before the call and doesn't after it, or the reverse, as when 一 becomes 二 in `第一章［＃「第一章」は大見出し］`. Here respellings count too.

`correct` throws `Refusal` if the record can't be written. It throws `BadCorrection`, with the `index` of a correction at fault, if a span is reversed or outside the text, two spans share a character, or an insertion falls between two characters of a replaced span.

## Limits

The library follows simple rules, and can't know what an author meant. Unless it says otherwise, each case below can put something wrong in a book **with no report**.

**Text can go missing.**
- A title after a word that isn't hiragana becomes its gloss, as in `名作《罪と罰》`.
- Of the look-alike brackets, only `]` and ≫ are caught. `猫《ねこ〉と犬〈いぬ》` and `［＃太字】猫【＃太字終わり］` hide text, and so does a `]` that happens to close a `[`. A note in half-width brackets, as in `猫[＃「猫」に傍点]`, is printed whole.
- Most notes make a glyph of a printed ※ before them, even a mistyped or unknown request. `※［＃改ページ］`, `※［＃大見出し］`, `※［＃「※」は上付き小文字］` and `注※［＃「注※」に傍店］` all do, so write that ※ as `※［＃米印、1-2-8］`.

**A gloss can cover the wrong characters.** A start mark directly before its word mends each of these.
- A bar is a start mark however far it is from its gloss. In `｜東京(とうきょう)から大阪《おおさか》` the gloss covers all 13 characters, and `|x|の値《あたい》` loses its second bar.
- A word that mixes classes or holds punctuation is cut short. A gloss after らーめん covers just めん, one after いろ〳〵 covers 〳〵, and one after l’amour covers amour. A full-size ケ is katakana, so `関ケ原《せきがはら》` glosses just 原.
- A gloss can begin on the previous word's ー, so `すげーテレビ《てれび》` glosses ーテレビ.
- A glyph counts as kanji even if it's punctuation, so `※［＃感嘆符疑問符、1-8-78］貴様《きさま》` glosses the ⁉ too. The same goes for Aozora Bunko's escapes for 〔 and 〕, which are read as glyphs.
- A word runs through a note that parts it on the page, so `一行目［＃改行］二行目《にぎょうめ》` glosses both lines, and a gloss inside a 割り注 can reach out of it.

**A piece of a number or a word can stand upright.**
- This happens beside any sign that [NOTES.md](NOTES.md) doesn't name as joining, as in `12、345円`, `3・141`, `1½`, `10²`, `1⁄2`, `03(1234)56`, `user_12` and `?id=12`.
- A number runs through notes too, so `1［＃改ページ］2` is one upright 12.

**A correction can leave an annotation wrong.**
- It can part a kanji from its variation selector. A selector that's inserted at the end of a gloss stays outside it, even as a respelling, and replacing just the kanji leaves its selector on the new one.
- A pair such as `［＃傍点］猫［＃傍点終わり］` is two loose notes, so it doesn't follow its words as emphasis does. Text that's inserted at its start lands inside it, and a replacement can leave it empty. In both cases a note is listed for checking.
- A replacement's emphasis is added to the old one. In `猫［＃「猫」に傍点］`, replacing 猫 by `犬［＃「犬」に傍点］` gives 犬 its dots twice.
- A loose note isn't listed for a correction that's further off, such as one in the middle of its line or its pair, unless that changes whether its quotation matches.

**One report can't be quieted for good.** A gloss on hiragana is reported unless it has a start mark, since it may be a title, as in `彼は《罪と罰》`. But `write` drops a needless start mark, so rereading what it wrote reports the gloss again.

## What is proved, and what is only tested

The claims are in [furigana.stet](furigana.stet). They compare the code with rules that are written out separately, most of them in [src/rules](src/rules). `stet prove --thorough` checks them, and `stet test --thorough --scripts` runs the tests.

**These things are proved for every input,** as long as memory doesn't run out:
- The four functions always finish, and never panic.
- `parse` gives exactly the text, annotations and reports that those rules call for, with the right lines and columns. A half-width start mark gives the same record as a full-width one.
- `write` accepts whatever `parse` or `correct` returns. It refuses a record just when the rules say that the notation can't express it.
- Writing a record and reading it again gives the same text, glosses and glyphs. Each emphasis and loose note comes back too, and their total is the same, though a loose request that now matches comes back as emphasis.
- A start mark is written just where a gloss would otherwise cover the wrong characters, or take a `|` of the text for its mark.
- `correct` refuses just the records and lists that are described above. It keeps each character that isn't replaced, and each annotation that isn't touched stays on exactly its characters.
- No gloss, emphasis or glyph vanishes in a correction without being listed, and each loose note moves with the text. The notes to check are just those that are described above.
- `upright_runs` finds exactly the short numbers that stand alone, and never cuts one from `A4`, `3.14` or `1，000`.

**These things are only tested:**
- Each character has the right class, and each escape and request is spelled correctly. The proofs take those from the code.
- The rules for reading lose nothing that was typed, and they pick the same `|` as the looking back that NOTES.md describes.
- Mistyping brackets as `[`, `]`, ≪ or ≫ never hides text without a report.
- A printed ※ is escaped only where it would be misread.
- The rest of correcting agrees with a plain model. That covers the replacements' own text, annotations and reports, when a respelled gloss is kept, and that no emphasis or note is made up.
- Insertions or notes that fall in one place come in the right order, and two identical notes there both survive.
- Each message is right, and each refusal gives the right reason and blames the right span or correction.
- The C++ header works, even when memory runs out, and this page's two programs print what it shows.
- Long books and awkward lines don't take long. A 14 MB book is read in about 70 ms, and written in about as long. Making 100,000 corrections to it takes less time than reading and writing it.

**Every call from C++ is checked** for text that isn't valid Unicode, and for styles that don't exist. Either one throws `std::runtime_error`.
