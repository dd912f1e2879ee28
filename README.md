# furigana

Reads and writes the notation for ruby and emphasis in Japanese manuscripts, for a typesetter in C++. It finds the characters that each gloss and note governs, finds the short numbers that stand upright in vertical text, corrects the text under its annotations, and writes edited records back. Fonts and pages are left to the caller.

## Using it from C++

Build the library and the small caller, and run it on a sample:

```sh
stet release --lib c furigana.stet -o dist/c
cc -O2 -c dist/c/furigana_try.c -o dist/c/furigana_try.o
c++ -std=c++17 -O2 -Idist/c -Ihosts/cpp hosts/cpp/annotations.cpp \
  dist/c/furigana_try.o dist/c/libfurigana.a -pthread -o dist/annotations
dist/annotations < examples/sample.txt
```

It lists the annotations in [examples/sample.out](examples/sample.out), and reports the sample's one deliberate slip. With `--rewrite`, it prints the manuscript as the library would write it.

Your own program is built the same way, and includes [hosts/cpp/furigana.hpp](hosts/cpp/furigana.hpp):

```cpp
#include <iostream>
#include "furigana.hpp"

int main() {
  auto [record, problems] = furigana::parse("12時に東京駅《とうきょうえき》へ");
  for (auto &problem : problems) {
    std::cerr << problem.line << ":" << problem.column << ": " << problem.message << "\n";
  }
  // record.text is U"12時に東京駅へ", and its one gloss has the span {4, 7}.

  for (auto span : furigana::upright_runs(record.text)) {
    std::cout << span.start << ".." << span.end << "\n";  // 0..2
  }

  record.glosses[0] = {{6, 7}, U"えき"};
  try {
    std::cout << furigana::write(record) << "\n";  // 12時に東京｜駅《えき》へ
  } catch (const furigana::Refusal &refusal) {
    std::cerr << refusal.what() << "\n";
  }
}
```

Manuscripts are UTF-8. A record's text is UTF-32, so a span is a pair of indexes into it. The text holds ※ both for a glyph and for a printed ※, and `record.glyphs` has each glyph's position and description. To change the text, call `correct`, which moves the annotations for you. `write` throws `Refusal` for what the notation can't express, such as overlapping glosses or a span that crosses a line break. The second argument of `upright_runs` is the most digits that stand upright, which is 2 unless you say. The library keeps no state between calls.

## Correcting the text

`correct` takes a record and a list of corrections. It returns the corrected record, the annotations that it removed, any slips in the replacements, and the loose notes that an editor must check. Your own record isn't changed.

```cpp
auto record = furigana::parse("生れた外國《がいこく》の猫《ねこ》［＃改行］").record;
auto [corrected, removed, problems, notes_to_check] = furigana::correct(record, {
    {{1, 1}, "ま"},          // An insertion.
    {{4, 5}, "国", true},    // A respelling, so the gloss keeps its reading.
    {{6, 7}, "犬《いぬ》"},  // A replacement, in manuscript notation.
});
std::cout << furigana::write(corrected) << "\n";  // 生まれた外国《がいこく》の犬《いぬ》［＃改行］

for (auto &gloss : removed.glosses) {
  std::cout << gloss.span.start << ".." << gloss.span.end << "\n";  // 6..7, where ねこ was
}
for (auto &[index, problem] : problems) {
  std::cerr << "correction " << index << ", " << problem.line << ":" << problem.column << ": " << problem.message << "\n";
}
for (auto &note : notes_to_check) {
  std::cout << note.at << "\n";  // 7, where 改行 was, beside the 猫 that was replaced
}
```

Spans count in the text as it was before the call, and come in any order. Each replacement is read by itself, and its annotations join the record.

| Annotation | When a correction touches it |
|-|-|
| A gloss | It's removed, since its reading may now be wrong. But it takes in a *respelling* that's inside it, unless it would be empty, cross a line break or overlap the replacement's own gloss |
| Emphasis | It keeps its remaining characters, takes in each correction inside it, and is split at line breaks. With no characters left, it's removed |
| A glyph | It's removed with its ※ |
| A loose note | It's never removed, but may be listed for checking. If it's a request whose quotation matches the corrected text, it becomes emphasis |

`removed.glosses`, `removed.emphases` and `removed.glyphs` list each one as it was, with its old place, for an editor to check.

`notes_to_check` lists the record's own loose notes that may no longer mean what they did. Each is there once, as it was and with its old place, in the order in which they'd be written, even if it has become emphasis. A note is listed if:
- it's in the span of a correction that replaces, deletes or inserts some text, or at either edge of that span, as when the line `［＃地付き］署名` is deleted. A respelling counts only if the note is between two of the characters that it replaces
- or it begins with a quotation that matched before the call and doesn't after it, or the reverse, as when 一 becomes 二 in `第一章［＃「第一章」は大見出し］`. Here respellings count too.

`correct` throws `Refusal` if the record can't be written. It throws `BadCorrection`, with the `index` of a correction at fault, if a span is reversed or outside the text, two spans share a character, or an insertion falls between two characters of a replaced span.

## The notation

It's Aozora Bunko's.

| Manuscript | Meaning |
|-|-|
| `その漢字《かんじ》` | A gloss on 漢字: the run of one class of characters before it, back as far as the previous gloss |
| `一番｜獰悪《どうあく》` | A gloss that begins at its start mark |
| `一番\|獰悪《どうあく》` | The same, with a half-width start mark |
| `ねこ［＃「ねこ」に傍点］` | Emphasis on the quoted text. [src/records.stet](src/records.stet) lists the styles |
| `［＃改ページ］` | Any other note, which is passed on as a *loose note* at its position |
| `※［＃「てへん＋劣」、第3水準1-84-77］` | A *glyph*, which has no code, and its description. It counts as kanji. A ※ with no description is *printed*, and counts as a symbol |
| `※［＃太字］注意［＃太字終わり］` | A printed ※ and two loose notes, since a note that opens or closes a pair is never a description. [NOTES.md](NOTES.md) says which those are |
| `※［＃縦線、1-1-35］` | An escape for one of the notation's own characters, here ｜ |

To find a half-width start mark, look back from a gloss's 《 as far as the previous 《…》, or the start of the line. Bars inside a note, a description or a 《…》 don't count. If there's no full-width ｜ in that stretch, its last `|` is the start mark, wherever a ｜ in that place would be used. So `A|Bの|山の上《やまのうえ》` has the text `A|Bの山の上`, with a gloss on 山の上. Every other `|` is text, counts as a symbol, and isn't reported.

Start marks are always written full-width. To keep a `|` that comes before a gloss, as in a table or a formula, give that gloss a start mark of its own, as `write` does: `A|Bの｜山《やま》`.

The classes are kanji, hiragana, katakana, half-width letters and digits, full-width letters and digits, other letters, and symbols. A word that mixes classes or holds punctuation needs a start mark: without one, a gloss after らーめん covers just めん, one after いろ〳〵 covers 〳〵, and one after l’amour covers amour. [NOTES.md](NOTES.md) has the finer rules.

## Text that goes missing

Some slips are sound notation, but leave text out of the book. These are reported, at the opening ［ or 《, and the record is just what the notation says:

| Manuscript | What's reported |
|-|-|
| `［＃ここから太字]重要[＃ここで太字終わり］` | A loose note or a description holds a `]` that closes no earlier `[` in it |
| `猫《ねこ≫と犬≪いぬ》` | A reading holds ≫ |
| `彼は《罪と罰》を読んだ` | A gloss with no start mark is on hiragana. If it's meant, give it one. `write` drops a needless start mark, so rereading what it wrote reports the gloss again |

A note or a gloss is reported once at most, and any other fault comes first. These rules are simple, as are those for pairs and for notes to check, and they don't catch:
- **Other look-alike brackets.** `猫《ねこ〉と犬〈いぬ》` and `［＃太字】猫【＃太字終わり］` still hide text, and so does a `]` that happens to close a `[`. `猫[＃「猫」に傍点]` is printed whole.
- **A title after kanji,** or after any word that isn't hiragana. `名作《罪と罰》` is a gloss on 名作.
- **Other notes after a ※.** `※［＃改ページ］`, `※［＃「※」は上付き小文字］` and `※［＃大見出し］` are glyphs, so write that ※ as `※［＃米印、1-2-8］`.
- **A correction that's further from a note,** such as one in the middle of its line or its pair, unless that changes whether its quotation matches.

## How sure it is

The claims are on `parse`, `write`, `correct` and `upright_runs` themselves, in [furigana.stet](furigana.stet). They compare the code with rules that are written out separately, most of them in [src/rules/grammar.stet](src/rules/grammar.stet), [src/rules/meaning.stet](src/rules/meaning.stet) and [src/rules/changes.stet](src/rules/changes.stet). All four functions are proved to finish, and never to panic.

Below, a *request* is a note that ends in the words for a known emphasis, such as に傍点.

**Proved of reading**
- Each annotation is inside the text and on one line, and no two glosses overlap.
- A gloss begins at its start mark. With none, it gets the whole run of one class before it, back as far as the previous gloss.
- A `|` is a start mark just when its gloss has no ｜ and no later `|`, and a ｜ in its place would be used. It then gives the same text and annotations as that ｜ would. Any other `|` stays as it was typed, and no `|` is reported.
- A ※ is a glyph just when it's unescaped and directly followed by a note, other than an escape, a request or one that opens or closes a pair. That note is its description. A glyph counts as kanji, and a printed ※ as a symbol.
- A request of the form `［＃「ねこ」に傍点］` emphasizes exactly the text that it quotes, if that text is directly before it and has each glyph that the quotation describes. Any other request is kept loose, and is reported.
- Every other note, apart from escapes and descriptions, is kept loose.
- Those rules for glyphs and notes also hold inside a 《…》 that has no word to gloss. But a note in a gloss's reading stays there as it was typed, and the gloss is reported.
- An unpaired 《, 》 or ［＃, a ｜ that can't be used, and the brackets of a gloss that's empty or has no word, all stay in the text. Each is reported, unless it's inside another 《…》.
- A loose note or a description with a `]` that closes no `[` is reported, and so is a gloss with ≫ in its reading, or on hiragana with no start mark.
- Nothing else is reported, but for a loose note that begins with 「. No note or gloss is reported twice.
- Problems come in order, each with the right kind, line and column.

**Proved of writing**
- Writing a record and reading it again gives the same text, glosses and glyphs, so a printed ※ stays printed.
- Each emphasis and each loose note comes back too, and their total number is the same. A loose request comes back as emphasis if its quotation now matches.
- A start mark is written just where a gloss would otherwise cover the wrong characters, or take a `|` of the text for its mark.
- `write` accepts whatever `parse` returns. It refuses a record just when:
  - an annotation is outside the text
  - a gloss or an emphasis is empty, or crosses a line break
  - two glosses overlap
  - a glyph has no ※ of its own
  - or the notation can't hold a reading, a note or a description, such as one with a line break, or a description that opens or closes a pair.

**Proved of correcting**
- `correct` refuses just the records that `write` does, and the lists in which a span is reversed, is outside the text or overlaps another. An insertion in the middle of a replaced span counts as overlapping.
- A corrected record can be written, and reads back as above, with each loose note still loose.
- Each character that isn't replaced is kept, moved by just what was cut or added before it. Each replacement takes up the right amount of room, but that the right characters go there is only tested.
- A gloss or an emphasis that no correction touches keeps exactly its characters, and isn't listed as removed.
- A gloss that's touched is listed as removed, unless it was only respelled inside and now covers the new spelling.
- A glyph stays on its ※, and is listed just when that's replaced.
- No gloss or glyph is added, except on a replacement's text.
- An emphasis covers its remaining characters and the corrections inside it, split at line breaks. It's listed just when nothing is left of it.
- Each of the record's loose notes moves with the text, and a request becomes emphasis if its quotation matches there.
- The notes to check are just those that [Correcting the text](#correcting-the-text) describes, each once, in the order of their places.
- A loose note that isn't listed keeps the character on each side of it, unless there's a respelling on that side, and its quotation matches just if it did before. It doesn't become emphasis unless it matched already.

**Proved of upright runs**
- They're exactly the half-width numbers within the limit that stand alone, in order. [NOTES.md](NOTES.md) says what standing alone means: the 12 of `12：30` or `12μm` does.
- None has an ASCII letter or a digit of either width next to it, or just across a half-width full stop or comma, as in `A4` or `3.14`.
- None is cut from a number such as `3．14` or `1，000`, whose point or comma is full-width.

**Where the proofs stop**
- They take each character's class from the code, so it's only tested that 漢 is kanji or that ね is hiragana. The class is proved just for ASCII letters and digits, `.`, `,`, `:`, `/`, ※, 字, the space, LF and CR.
- They take the spelling of escapes and requests from the code too.
- They show that the rules are followed, and not that an author meant them. [Text that goes missing](#text-that-goes-missing) has some cases where the two differ with no report, and [REVIEWS.md](REVIEWS.md) has those that each review found at the time.
- They assume that memory doesn't run out, and they don't reach the C++ code.

**Checked on every call from C++:** a manuscript or a replacement is UTF-8, and a record holds valid characters and styles.

**Only tested**
- The classes of other characters, over whole alphabets and all of Unicode's punctuation and marks.
- The spelling of escapes and requests.
- That the proved rule for `|` picks the same bars as the looking back that's described under [The notation](#the-notation).
- That a printed ※ is escaped only where it would be misread.
- A refusal's reason and span, and which correction is blamed.
- The rest of correcting, against a plain model: the replacements' own text, annotations and problems, the order of insertions at one place, when a respelled gloss is kept, and that no emphasis or note is added beyond those.
- The message of each problem and each refusal.
- The order of notes that fall in one place, in a record or among the notes to check, and that two identical notes there both survive writing or correcting.
- That the rules for reading lose nothing: each character of a generated manuscript, full of slips, has to be accounted for in its record.
- That mistyping the brackets of sound notation as `[`, `]`, ≪ or ≫ never hides text without a report, on generated lines.
- The C++ header, including what it throws when memory runs out, and speed. A 14 MB book is read in about 60 ms, and written in about as long. A line of a million unclosed brackets takes about as long too. Making 100,000 corrections to such a book takes less time than reading and writing it.
