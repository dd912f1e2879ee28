# furigana

Reads and writes the notation for ruby and emphasis in Japanese manuscripts, for a typesetter in C++. It finds the characters that each gloss and note governs, finds the short numbers that stand upright in vertical text, corrects the text under its annotations, and writes edited records back. Fonts and pages are left to the caller.

## Using it from C++

Build the library and the small caller, and run it on a sample:

```sh
stet release --lib c furigana.stet -o dist/c
cc -O2 -c dist/c/furigana_try.c -o dist/c/furigana_try.o
c++ -std=c++17 -O2 -Idist/c -Ihosts/cpp hosts/cpp/annotations.cpp \
  dist/c/furigana_try.o dist/c/libfurigana.a -pthread -o dist/annotations
dist/annotations < examples/sample.txt
```

It lists the annotations in [examples/sample.out](examples/sample.out), and reports the sample's one deliberate slip. With `--rewrite`, it prints the manuscript as the library would write it.

Your own program is built the same way, and includes [hosts/cpp/furigana.hpp](hosts/cpp/furigana.hpp):

```cpp
#include <iostream>
#include "furigana.hpp"

int main() {
  auto [record, problems] = furigana::parse("12時に東京駅《とうきょうえき》へ");
  for (auto &problem : problems) {
    std::cerr << problem.line << ":" << problem.column << ": " << problem.message << "\n";
  }
  // record.text is U"12時に東京駅へ", and its one gloss has the span {4, 7}.

  for (auto span : furigana::upright_runs(record.text)) {
    std::cout << span.start << ".." << span.end << "\n";  // 0..2
  }

  record.glosses[0] = {{6, 7}, U"えき"};
  try {
    std::cout << furigana::write(record) << "\n";  // 12時に東京｜駅《えき》へ
  } catch (const furigana::Refusal &refusal) {
    std::cerr << refusal.what() << "\n";
  }
}
```

Manuscripts are UTF-8. A record's text is UTF-32, so a span is a pair of indexes into it. The text holds ※ both for a glyph and for a printed ※, and `record.glyphs` has each glyph's position and description. To change the text, call `correct`, which moves the annotations for you. `write` throws `Refusal` for what the notation can't express, such as overlapping glosses or a span that crosses a line break. The second argument of `upright_runs` is the most digits that stand upright, which is 2 unless you say. The library keeps no state between calls.

## Correcting the text

`correct` takes a record and a list of corrections. It returns the corrected record, the annotations that it removed, and any slips in the replacements. Your own record isn't changed.

```cpp
auto record = furigana::parse("生れた外國《がいこく》の猫《ねこ》").record;
auto [corrected, removed, problems] = furigana::correct(record, {
    {{1, 1}, "ま"},          // An insertion.
    {{4, 5}, "国", true},    // A respelling, so the gloss keeps its reading.
    {{6, 7}, "犬《いぬ》"},  // A replacement, in manuscript notation.
});
std::cout << furigana::write(corrected) << "\n";  // 生まれた外国《がいこく》の犬《いぬ》

for (auto &gloss : removed.glosses) {
  std::cout << gloss.span.start << ".." << gloss.span.end << "\n";  // 6..7, where ねこ was
}
for (auto &[index, problem] : problems) {
  std::cerr << "correction " << index << ", " << problem.line << ":" << problem.column << ": " << problem.message << "\n";
}
```

Spans count in the text as it was before the call, and come in any order. Each replacement is read by itself, and its annotations join the record.

| Annotation | When a correction touches it |
|-|-|
| A gloss | It's removed, since its reading may now be wrong. But it takes in a *respelling* that's inside it, unless it would be empty, cross a line break or overlap the replacement's own gloss |
| Emphasis | It keeps its remaining characters, takes in each correction inside it, and is split at line breaks. With no characters left, it's removed |
| A glyph | It's removed with its ※ |
| A loose note | It's never removed. If its quotation matches the corrected text, it becomes emphasis |

`removed.glosses`, `removed.emphases` and `removed.glyphs` list each one as it was, with its old place, for an editor to check. `correct` throws `Refusal` if the record can't be written. It throws `BadCorrection`, with the `index` of a correction at fault, if a span is reversed or outside the text, two spans share a character, or an insertion falls between two characters of a replaced span.

## The notation

It's Aozora Bunko's.

| Manuscript | Meaning |
|-|-|
| `その漢字《かんじ》` | A gloss on 漢字: the run of one class of characters before it, back as far as the previous gloss |
| `一番｜獰悪《どうあく》` | A gloss that begins at its start mark |
| `一番\|獰悪《どうあく》` | The same, with a half-width start mark |
| `ねこ［＃「ねこ」に傍点］` | Emphasis on the quoted text. [src/records.stet](src/records.stet) lists the styles |
| `［＃改ページ］` | Any other note, which is passed on as a *loose note* at its position |
| `※［＃「てへん＋劣」、第3水準1-84-77］` | A *glyph*, which has no code, and its description. It counts as kanji. A ※ with no description is *printed*, and counts as a symbol |
| `※［＃縦線、1-1-35］` | An escape for one of the notation's own characters, here ｜ |

To find a half-width start mark, look back from a gloss's 《 as far as the previous 《…》, or the start of the line. Bars inside a note, a description or a 《…》 don't count. If there's no full-width ｜ in that stretch, its last `|` is the start mark, wherever a ｜ in that place would be used. So `A|Bの|山の上《やまのうえ》` has the text `A|Bの山の上`, with a gloss on 山の上. Every other `|` is text, counts as a symbol, and isn't reported.

Start marks are always written full-width. To keep a `|` that comes before a gloss, as in a table or a formula, give that gloss a start mark of its own, as `write` does: `A|Bの｜山《やま》`.

The classes are kanji, hiragana, katakana, half-width letters and digits, full-width letters and digits, other letters, and symbols. A word that mixes classes or holds punctuation needs a start mark: without one, a gloss after らーめん covers just めん, one after いろ〳〵 covers 〳〵, and one after l’amour covers amour. [NOTES.md](NOTES.md) has the finer rules.

## How sure it is

The claims are on `parse`, `write`, `correct` and `upright_runs` themselves, in [furigana.stet](furigana.stet). They compare the code with rules that are written out separately, in [src/grammar.stet](src/grammar.stet), [src/meaning.stet](src/meaning.stet) and [src/changes.stet](src/changes.stet).

**Proved**
- All four always finish, and never panic.
- Writing a record and reading it again gives the same text, the same glosses and the same glyphs, each with its description, so a printed ※ stays printed. Each emphasis comes back too. So does each loose note, as emphasis if its quotation now matches. There are as many notes in all as there were.
- A written manuscript has a ｜ before each gloss that the implied word would get wrong, or that would take a `|` of the text for its start mark, and nowhere else.
- `write` refuses a record only for an annotation that covers nothing, lies outside the text or crosses a line break, for overlapping glosses, for a glyph with no ※ of its own, or for a reading, a note or a description that the notation can't hold. It always refuses those, and it accepts whatever `parse` returns.
- So each annotation that's read is inside the text, none crosses an LF or a CR, and no two glosses overlap.
- A gloss begins at its start mark. With none, it gets the whole run of one class before it, back as far as the previous gloss.
- A `|` is a start mark just when a ｜ in its place would be used, no other `|` comes between it and the gloss, and the gloss has no start mark already. Any other `|` outside a note, a description or a reading stays in the text. Neither is reported.
- Putting a ｜ in place of a half-width start mark gives the same text and annotations.
- A ※ is a glyph just when it's unescaped and directly followed by a note that is no escape and doesn't end in a known request. A glyph counts as kanji, and a printed ※ as a symbol.
- A request for emphasis is attached to exactly the printed text that it quotes, if that's directly before it and has each glyph that the quotation describes. Any other note that ends in a known request is kept loose, and is reported. The remaining notes, apart from escapes and descriptions, are kept loose.
- Glyphs, escapes and notes are read in the same way inside a 《…》 that has no word to gloss. In a gloss's reading they stay as they were typed, and the gloss is reported.
- An unpaired 《, 》 or ［＃, a ｜ that can't be used, and the brackets of a gloss that can't, stay in the text. Each is reported as the right kind of problem, in order, unless it's inside another gloss's brackets. Every problem has the line and column where its notation begins.
- `correct` refuses just the records that `write` does, and the lists whose spans are reversed, outside the text or in each other's way.
- A corrected record can be written, and reads back with the same text, glosses and glyphs. Each emphasis comes back, each loose note comes back loose, and there are as many notes in all.
- Each character that isn't replaced is kept, moved by just what was cut or added before it. A gloss or an emphasis that no correction touches keeps exactly its characters, and isn't listed.
- A gloss that's touched is listed as removed, or else was only respelled inside and covers the result with its old reading. A glyph stays on its ※, and is listed just when that's replaced. Any other gloss or glyph in the corrected record is on new text alone.
- An emphasis covers its remaining characters and the corrections inside it, with one emphasis for each line, and is listed just when that comes to nothing. Each of the record's loose notes is in its new place, as emphasis if its quotation matches there.
- The upright runs are exactly the numbers within the limit that stand alone, in order. None has an ASCII letter, or a digit of either width, next to it or just across a half-width full stop or comma. None is cut from other digits at a full-width ．, or at a full-width ， before a group of three.

**Where the proofs stop**
- The rules and the code share the function that gives each character its class. All that's proved of it is the class of ASCII letters and digits, of `.`, `,`, `:` and `/`, of ※ and 字, and of the space, LF and CR.
- They also share the tables that spell the escapes and the requests for emphasis.
- They assume that memory doesn't run out, and they don't reach the C++ code.

**Checked on every call from C++:** a manuscript is UTF-8, and a record holds valid characters and styles.

**Only tested**
- The classes of other characters, over whole alphabets and all of Unicode's punctuation and marks.
- The spelling of escapes and requests.
- That the proved rule for `|`, which looks ahead from each bar, picks the same bars as looking back from each gloss does.
- That a printed ※ is escaped only where it would be misread.
- A refusal's reason and span, and which correction is blamed.
- The rest of correcting, against a plain model: the replacements' own text, annotations and problems, the order of insertions at one place, when a respelled gloss is kept, and that no emphasis or note is added beyond those.
- The message of each problem and each refusal.
- The order of notes that fall in one place, and that a note that's there twice comes back twice.
- That the rules themselves lose nothing: generated manuscripts, full of slips, are crossed off against their records character by character.
- The C++ header, including what it throws when memory runs out, and speed. A 14 MB book is read in about 60 ms, and written in about as long. A line of a million unclosed brackets takes about as long too. Making 100,000 corrections to such a book takes less time than reading and writing it.
