// Which half-width bars are start marks.

import furigana { Record, parse }
import ./generating { picked }
import ./showing {
  emphases_of, glosses_of, glyphs_of, loose_notes_of, problems_of, rewritten, text_of,
}

// The text, and then each gloss's span and each problem.
fn reading_of(manuscript: Str) -> Text {
  spans = parse(manuscript).record.glosses.map(gloss => "{gloss.span.start}..{gloss.span.end}")
  ([text_of(manuscript)] + spans + problems_of(manuscript)).join(" ")
}

test "a half-width start mark is read, and written in house style" {
  (manuscript, reading, written) = each(
    ("一番|獰悪《どうあく》な種族", "一番獰悪な種族 2..4", "一番｜獰悪《どうあく》な種族"),
    (
      "あの|山の上《やまのうえ》と|海《うみ》",
      "あの山の上と海 2..5 6..7",
      "あの｜山の上《やまのうえ》と海《うみ》",
    ),
  )
  expect reading_of(manuscript) == reading
  expect rewritten(manuscript) == written
}

test "a bar with no gloss after it on its line is text, and isn't reported" {
  expect reading_of("表《ひょう》のA|B") == "表のA|B 0..1"
  expect rewritten("表《ひょう》のA|B") == "表《ひょう》のA|B"

  (ending, span) = each(("\n", "4..6"), ("\r", "4..6"), ("\r\n", "5..7"))
  manuscript = "A|B{ending}漢字《かんじ》"
  expect reading_of(manuscript) == "A|B{ending}漢字 {span}"
  expect rewritten(manuscript) == manuscript
}

test "a bar gives way to a later one of either width" {
  expect reading_of(each("|甲｜乙《おつ》", "|甲|乙《おつ》")) == "|甲乙 2..3"
}

test "it gives way to an earlier full-width one too, or one that can't be used" {
  expect reading_of("｜甲|乙《おつ》") == "甲|乙 0..3"
  expect reading_of("|甲｜《おつ》") == "|甲｜《おつ》 1:3 unused_start_mark 1:4 gloss_without_word"
}

test "a bar is text, and a symbol, where a full-width one couldn't be used" {
  expect reading_of("|漢字《》") == "|漢字《》 1:4 empty_gloss"
  expect reading_of("字○|{each("", "［＃注］")}《よみ》") == "字○| 1..3"
  expect reading_of("|甲|《よみ》") == "|甲| 2..3"
}

test "a quotation leaves out a half-width start mark" {
  manuscript = "その|猫《ねこ》［＃「その猫」に傍点］"
  expect reading_of(manuscript) == "その猫 2..3"
  expect emphases_of(manuscript) == ["0 その猫 sesame_dots"]
}

test "bars inside a note, a description or double brackets don't count" {
  manuscript = "［＃甲|乙］の漢字《かん|じ》"
  expect reading_of(manuscript) == "の漢字 1..3"
  expect loose_notes_of(manuscript) == ["0 甲|乙"] and glosses_of(manuscript) == ["漢字=かん|じ"]

  bar = each("|", "｜")
  expect reading_of("|の［＃{bar}］※［＃{bar}］《よみ》") == "の※ 0..2"
  expect glyphs_of("※［＃{bar}］《よみ》") == ["0 {bar}"]
  expect reading_of("《{bar}題》の|字《じ》") == "《{bar}題》の字 5..6 1:1 gloss_without_word"
}

test "nor does an escaped full-width bar" {
  expect reading_of("|上※［＃縦線、1-1-35］下《よみ》") == "上｜下 0..3"
}

test "a gloss looks back only as far as the previous double brackets" {
  expect reading_of("｜上の《うえ》|下の《した》") == "上の下の 0..2 2..4"
  expect reading_of("|上《》の下《した》") == "|上《》の下 5..6 1:3 empty_gloss"
  expect reading_of("｜《》|の下《した》")
    == "｜《》の下 3..5 1:1 unused_start_mark 1:2 empty_gloss"
  expect reading_of("|上》［＃《注》］下《した》") == "上》下 0..3 1:3 stray_bracket"
}

// The model looks back from each gloss, as the rule does. It restates a manuscript without a |
// outside brackets: a start mark becomes ｜, and any other bar becomes another symbol, ○.

// Each is read as one piece, whatever stands beside it.
const fragments: List<Text> = [
  "|", "|", "｜", "字", "の", "\n", "《よ》", "《|｜》", "《》", "》", "［＃|｜《注》］",
  "※［＃|］", "※［＃縦線、1-1-35］", "［＃「の字」に傍点］",
]

fn restated(typed: [Text]) -> Text {
  var parts: List<Text> = typed.map(part => if part == "|" { "○" } else { part })
  for end in 0..typed.size {
    if not typed[end].starts_with("《") { continue }
    start =
      (typed[..end].find_last_where(part => part.starts_with("《") or part == "\n") else -1) + 1
    stretch = typed[start..end]
    if not stretch.has("｜") and stretch.find_last_where(part => part == "|") is some(at) {
      if would_be_used(typed[start + at + 1..end + 1]) { parts[start + at] = "｜" }
    }
  }

  parts.join("")
}

fn would_be_used(after_mark: [Text]) -> Bool {
  not problems_of("｜{after_mark.join("")}").has("1:1 unused_start_mark")
}

fn expect_as_restated(typed: [Text]) {
  manuscript = typed.join("")
  parsed = parse(manuscript)
  modeled = parse(restated(typed))
  text = modeled.record.text.map(c => if c == '○' { '|' } else { c })
  expect (manuscript, parsed.record) == (manuscript, Record { ..modeled.record, text })
  expect (manuscript, parsed.problems) == (manuscript, modeled.problems)
}

test "each bar is read as a full-width start mark or as a symbol, as the model says" (
  keys: List<u8>,
) {
  expect_as_restated(picked(fragments, keys))
}

test "so is each bar among any four fragments before a gloss" {
  for first in fragments {
    for second in fragments {
      for third in fragments {
        for fourth in fragments { expect_as_restated([first, second, third, fourth, "《よ》"]) }
      }
    }
  }
}
