# furigana

Reads and writes the notation for ruby and emphasis in Japanese manuscripts, for a typesetter in C++. It finds the characters that each gloss and note governs, finds the short numbers that stand upright in vertical text, and writes edited records back. Fonts and pages are left to the caller.

## Using it from C++

Build the library and the small caller, and run it on a sample:

```sh
stet release --lib c furigana.stet -o dist/c
cc -O2 -c dist/c/furigana_try.c -o dist/c/furigana_try.o
c++ -std=c++17 -O2 -Idist/c -Ihosts/cpp hosts/cpp/annotations.cpp \
  dist/c/furigana_try.o dist/c/libfurigana.a -pthread -o dist/annotations
dist/annotations < examples/sample.txt
```

It lists the annotations in [examples/sample.out](examples/sample.out), and reports the sample's one deliberate slip. With `--rewrite`, it prints the manuscript as the library would write it.

Your own program is built the same way, and includes [hosts/cpp/furigana.hpp](hosts/cpp/furigana.hpp):

```cpp
#include <iostream>
#include "furigana.hpp"

int main() {
  auto [record, problems] = furigana::parse("12時に東京駅《とうきょうえき》へ");
  for (auto &problem : problems) {
    std::cerr << problem.line << ":" << problem.column << ": " << problem.message << "\n";
  }
  // record.text is U"12時に東京駅へ", and its one gloss has the span {4, 7}.

  for (auto span : furigana::upright_runs(record.text)) {
    std::cout << span.start << ".." << span.end << "\n";  // 0..2
  }

  record.glosses[0] = {{6, 7}, U"えき"};
  try {
    std::cout << furigana::write(record) << "\n";  // 12時に東京｜駅《えき》へ
  } catch (const furigana::Refusal &refusal) {
    std::cerr << refusal.what() << "\n";
  }
}
```

Manuscripts are UTF-8. A record's text is UTF-32, so a span is a pair of indexes into it. If you insert or delete text, move the spans after it too. `write` throws `Refusal` for what the notation can't express, such as overlapping glosses or a span that crosses a line break. The library keeps no state between calls.

## The notation

| Manuscript | Meaning |
|-|-|
| `その漢字《かんじ》` | A gloss on 漢字: the run of one class of characters before it, back as far as the previous gloss |
| `一番｜獰悪《どうあく》` | A gloss that begins at its start mark |
| `ねこ［＃「ねこ」に傍点］` | Emphasis on the quoted text. [src/records.stet](src/records.stet) lists the styles |
| `［＃改ページ］` | Any other note, which is passed on as a *loose note* at its position |
| `※［＃縦線、1-1-35］` | An escape for one of the notation's own characters, here ｜ |

The classes are kanji, hiragana, katakana, half-width letters and digits, full-width letters and digits, other letters, and symbols. [NOTES.md](NOTES.md) has the finer rules, and the questions that the specification leaves open.

## How sure it is

**Proved**
- Parsing and finding upright runs always finish, and never panic.
- Each gloss that's read covers some of the text, and no two overlap.
- A gloss with no start mark gets the whole run of one class before it, back as far as the previous gloss.
- The places that the writer picks for start marks are the starts of exactly those glosses that this rule would get wrong.
- A request for emphasis is attached to exactly the text that it quotes, if that's directly before it. Otherwise it's kept loose, and is judged an unmatched quotation.
- An upright run is all digits, is within the limit, and has no digit next to it. Every such run that stands alone is found.

**Checked on every call:** `write` reads its own output back, and throws rather than return a manuscript whose text or glosses differ from the record's.

**Only tested**
- Which class each character has, and whether a number stands alone.
- Recognizing and spelling the notation, pairing a start mark with its gloss, and listing problems with their lines and columns.
- That `write` accepts whatever `parse` returns, that emphasis and loose notes survive a round trip, and that no start mark in the output could be left out.
- That a slip loses no text.
- The C++ header, and speed. A 14 MB book is read in about 50 ms and written in about 80 ms. A line of a million unclosed brackets takes about as long.
