// Text that was meant to be printed can end up in a note or a reading, and that's reported.

import furigana { Span, parse, write }
import ./generating { manuscript_from }
import ./showing { emphases_of, glosses_of, glyphs_of, loose_notes_of, problems_of, text_of }

test "a note that runs on past a half-width ] is reported, and kept as it is" {
  manuscript = "［＃ここから太字]重要な猫《ねこ》[＃ここで太字終わり］です"
  expect text_of(manuscript) == "です"
  expect loose_notes_of(manuscript) == ["0 ここから太字]重要な猫《ねこ》[＃ここで太字終わり"]
  expect problems_of(manuscript) == ["1:1 mistyped_bracket"]
}

test "so is a description, at its ［" {
  expect glyphs_of("※［＃甲]と[＃乙］") == ["0 甲]と[＃乙"]
  expect problems_of("※［＃甲]と[＃乙］") == ["1:2 mistyped_bracket"]
  expect problems_of("\n《題※［＃甲]］［＃乙]］》")
    == ["2:1 gloss_without_word", "2:4 mistyped_bracket", "2:9 mistyped_bracket"]
}

test "so is a reading that runs on past a ≫" {
  expect glosses_of("猫《ねこ≫と犬≪いぬ》だ") == ["猫=ねこ≫と犬≪いぬ"]
  manuscript = each("猫《ねこ≫と犬≪いぬ》だ", "あ《ねこ≫と犬≪いぬ》", "猫《≪ねこ≫》")
  expect problems_of(manuscript) == ["1:2 mistyped_bracket"]
}

test "a ] is sound only if it closes an earlier [ of its own" {
  sound = each("注[1]を参照", "[[1]]", "[1][2]", "[", "≫")
  expect loose_notes_of("［＃{sound}］") == ["0 {sound}"]
  expect problems_of("［＃{sound}］※［＃{sound}］").is_empty()
  expect problems_of("[［＃{each("]", "][", "[1]]", "]]", "［]］")}］") == ["1:2 mistyped_bracket"]
}

test "a request that matches may quote a ], and a reading may hold one" {
  expect emphases_of("a]［＃「a]」に傍点］") == ["0 a] sesame_dots"]
  expect problems_of("a]［＃「a]」に傍点］猫《]≪》").is_empty()
}

test "a note or a gloss that has another fault is reported for just that" {
  (manuscript, problem) = each(
    ("猫［＃「猫」に傍点]と犬[＃「犬」に傍点］だ", "1:2 unmatched_quotation"),
    ("猫［＃「猫」は大見出し]と[＃改行］", "1:2 unknown_request"),
    ("猫［＃改行]と犬[＃「犬」に傍点］", "1:2 bad_quotation_marks"),
    ("猫《ねこ≫［＃注］犬≪いぬ》", "1:2 note_in_gloss"),
    ("。《ねこ≫と犬≪いぬ》", "1:2 gloss_without_word"),
  )
  expect problems_of(manuscript) == [problem]
}

// Sound notation, and the text that it prints.
table Part  | typed: Str             | printed: Str {
  words     | "本文"                 | "本文"
  gloss     | "猫《ねこ》"           | "猫"
  marked    | "｜子ねこ《こねこ》"   | "子ねこ"
  emphasis  | "犬［＃「犬」に傍点］" | "犬"
  glyph     | "※［＃甲］"            | "※"
  note      | "［＃改行］"           | ""
  reference | "［＃注[1]］"          | ""
}

// A part, and which of its two brackets are of the wrong kind.
data Typed { part: Part, has_bad_opening: Bool, has_bad_closing: Bool }
type Line = List<Typed> where it.size <= 5

fn Typed.manuscript(self) -> Text {
  var typed: Text = @part.typed
  if @has_bad_opening { typed = typed.replace("［", "[").replace("《", "≪") }
  if @has_bad_closing { typed = typed.replace("］", "]").replace("》", "≫") }
  typed
}

// Whether the text has all of these characters, in order.
fn prints(text: Str, meant: Str) -> Bool {
  var rest = text
  for c in meant.chars { rest = rest.cut_text("{c}").1 else return false }
  true
}

test "whichever brackets are mistyped, all of the text is printed or there's a report" (
  line: Line,
) {
  manuscript = line.map(typed => typed.manuscript()).join("")
  is_whole = prints(text_of(manuscript), line.map(typed => "{typed.part.printed}").join(""))
  expect (manuscript, is_whole or not problems_of(manuscript).is_empty()) == (manuscript, true)
  expect problems_of(line.map(typed => "{typed.part.typed}").join("")).is_empty()
}

test "a gloss on hiragana with no start mark is reported, and is still a gloss" {
  (manuscript, start, end, column) = each(
    ("彼は《罪と罰》を読んだ", 1, 2, 3),
    ("美しい《うつくしい》", 1, 3, 4),
    ("彼は［＃注］《罪と罰》", 1, 2, 7),
    ("あゝ《嗚呼》", 0, 2, 3),
    ("彼か\u{3099}《罪と罰》", 1, 3, 4),
  )
  expect parse(manuscript).record.glosses.map(gloss => gloss.span) == [Span { start, end }]
  expect problems_of(manuscript) == ["1:{column} gloss_on_hiragana"]
}

test "one on another class isn't, and nor is one with a start mark" {
  manuscript = each(
    "名作《罪と罰》",
    "テレビ《てれび》",
    "すげー《凄》",
    "の※［＃甲］《よみ》",
    "|あいつ《宿敵》",
    "｜あいつ《宿敵》",
  )
  expect glosses_of(manuscript).size == 1 and problems_of(manuscript).is_empty()
}

test "a needless start mark on hiragana is dropped, though rereading then reports the gloss" {
  written = write(parse("｜あいつ《宿敵》").record)
  expect written == "あいつ《宿敵》" and problems_of(written) == ["1:4 gloss_on_hiragana"]
}

test "a gloss on hiragana that has another fault is reported for just that" {
  expect problems_of("は《罪［＃注］≫》") == ["1:2 note_in_gloss"]
  expect problems_of("は《》") == ["1:2 empty_gloss"]
}

test "a title after any hiragana is reported, whatever comes before that" (keys: List<u8>) {
  before =
    manuscript_from(keys).replace("｜", "").replace("|", "").replace("［", "").replace("《", "")
  for code in 0x3041..=0x3096 {
    kana = Char.of(u32(code)) else panic("it's a hiragana")
    for between in ["", "ゝ", "゛", "［＃注］"] {
      manuscript = "{before}{kana}{between}《罪と罰》を"
      expect (manuscript, parse(manuscript).problems.last()?.kind)
        == (manuscript, :gloss_on_hiragana)
    }
  }
}
