// How each kind of annotation follows a correction.

import furigana {
  Correction, Emphasis, Gloss, Glyph, LooseNote, Record, Refusal, Removed, Span, correct, parse,
  write,
}
import ./building { change, gloss, respell }

fn place(span: Span) -> Text { "{span.start}..{span.end}" }

// Corrects a manuscript, and shows it as it's written, followed by whatever was listed or reported.
fn after(manuscript: Str, corrections: [Correction]) -> Text {
  corrected = correct(parse(manuscript).record, corrections)
  removed = corrected.removed
  var shown = write(corrected.record)
  expect parse(shown).record == corrected.record

  for gloss in removed.glosses {
    shown.add(" -{place(gloss.span)}={Text.from_chars(gloss.reading)}")
  }

  for emphasis in removed.emphases { shown.add(" -{place(emphasis.span)} {emphasis.style.name}") }
  for glyph in removed.glyphs {
    shown.add(" -{glyph.at}※{Text.from_chars(glyph.description)}")
  }

  for found in corrected.problems {
    shown.add(
      " #{found.index}:{found.problem.line}:{found.problem.column} {found.problem.kind.name}"
    )
  }

  shown
}

test "a gloss stays on its word when other text is corrected" {
  expect after("生れたか見当《けんとう》が", [change(1, 1, "ま")]) == "生まれたか見当《けんとう》が"
  expect after("外國《がいこく》へ", [change(2, 2, "人")]) == "外國《がいこく》人へ"
  expect after("外國《がいこく》へ", [respell(0, 0, "諸"), respell(2, 2, "人")])
    == "諸｜外國《がいこく》人へ"
  expect after("の外國《がいこく》へ", [change(0, 1), change(3, 4, "人《ひと》")])
    == "外國《がいこく》人《ひと》"
}

test "a replacement may have a half-width start mark" {
  corrections = [change(0, 1, "|三毛ねこ《みけねこ》")]
  record = correct(parse("猫だ").record, corrections).record
  expect Text.from_chars(record.text) == "三毛ねこだ"
  expect record.glosses.map(gloss => place(gloss.span)) == ["0..4"]
  expect after("猫だ", corrections) == "｜三毛ねこ《みけねこ》だ"
}

test "a | that a correction puts before a gloss stays text" {
  expect after("の猫《ねこ》", [change(0, 0, "|")]) == "|の｜猫《ねこ》"
  expect after("|の", [change(2, 2, "猫《ねこ》")]) == "|の｜猫《ねこ》"
  expect after("|上《うえ》|\n猫《ねこ》", [change(2, 3)]) == "上《うえ》|｜猫《ねこ》"
}

test "a gloss is removed and listed when its word changes" {
  expect after("外國《がいこく》へ", [change(1, 2, "国")]) == "外国へ -0..2=がいこく"
  expect after("外國《がいこく》へ", [change(1, 2, "國")]) == "外國へ -0..2=がいこく"
  expect after("外國《がいこく》へ", [change(1, 1, "の")]) == "外の國へ -0..2=がいこく"
  expect after("外國《がいこく》へ", [change(1, 1)]) == "外國《がいこく》へ"
}

test "a gloss takes in a respelling that's inside it" {
  expect after("外國《がいこく》へ", [respell(1, 2, "国")]) == "外国《がいこく》へ"
  expect after("生れ｜生れる《うまれる》", [respell(3, 3, "ま")]) == "生れ｜生まれる《うまれる》"
  expect after("舊國《きゅうこく》", [respell(1, 2, "国"), respell(0, 1, "旧")])
    == "旧国《きゅうこく》"
  expect after("外國《がいこく》へ", [respell(0, 1, "")]) == "國《がいこく》へ"
}

test "a respelling doesn't save a gloss that it reaches out of, or that's also changed" {
  expect after("外國《がいこく》へ", [respell(1, 3, "国に")]) == "外国に -0..2=がいこく"
  expect after("外《がい》國《こく》", [respell(0, 2, "外国")]) == "外国 -0..1=がい -1..2=こく"
  expect after("外國《がいこく》", [respell(1, 2, "国"), change(0, 1, "内")])
    == "内国 -0..2=がいこく"
}

test "nor one that would be empty, cross a line break or overlap a replacement's own gloss" {
  expect after("外國《がいこく》へ", [respell(0, 1, ""), respell(1, 2, "")]) == "へ -0..2=がいこく"
  expect after("外國《がいこく》へ", [respell(1, 2, "国\r")]) == "外国\rへ -0..2=がいこく"
  expect after("外國《がいこく》へ", [respell(1, 2, "国《くに》")])
    == "外｜国《くに》へ -0..2=がいこく"
}

test "a glyph follows its ※, and is removed with it" {
  manuscript = "草を※［＃甲］《むし》る"
  expect after(manuscript, [respell(2, 3, "挘")]) == "草を挘《むし》る -2※甲"
  expect after(manuscript, [change(0, 1, "※［＃乙］")]) == "※［＃乙］を※［＃甲］《むし》る"
  expect after(manuscript, [respell(2, 3, "※")]) == "草を※《むし》る -2※甲"
  expect after(manuscript, [change(2, 2, "※"), change(3, 3, "※")]) == "草を※※［＃甲］《むし》※る"
}

test "several corrections move glosses and emphasis in one call" {
  manuscript = "吾輩《わがはい》は猫である［＃「猫である」に傍点］。"
  corrections = [change(3, 4, "子猫《こねこ》"), change(0, 0, "今")]
  record = correct(parse(manuscript).record, corrections).record
  expect record.glosses.map(gloss => place(gloss.span)) == ["1..3", "4..6"]
  expect record.emphases.map(emphasis => place(emphasis.span)) == ["4..9"]
  expect after(manuscript, corrections)
    == "今｜吾輩《わがはい》は子猫《こねこ》である［＃「子猫である」に傍点］。"
}

const underlined = "あいうえお［＃「うえお」に傍線］か"

test "emphasis takes in the text of each correction inside it, and no other" {
  expect after(underlined, [change(1, 3, "ン")]) == "あンえお［＃「えお」に傍線］か"
  expect after(underlined, [change(4, 6, "ン")]) == "あいうえ［＃「うえ」に傍線］ン"
  expect after(underlined, [change(2, 5, "ン")]) == "あいン［＃「ン」に傍線］か"
  expect after(underlined, [change(5, 5, "ン")]) == "あいうえお［＃「うえお」に傍線］ンか"
  expect after(underlined, [change(2, 2, "ン")]) == "あいンうえお［＃「うえお」に傍線］か"
  expect after(underlined, [change(0, 3, "ア"), change(3, 3, "ン"), change(3, 6, "カ")])
    == "アン［＃「ン」に傍線］カ"
}

test "emphasis is split into one for each line that has some of it" {
  expect after(underlined, [change(3, 3, "\n")])
    == "あいう［＃「う」に傍線］\nえお［＃「えお」に傍線］か"
  expect after(underlined, [change(2, 5, "\r\nア\n\nイ\r")])
    == "あい\r\nア［＃「ア」に傍線］\n\nイ［＃「イ」に傍線］\rか"
}

test "emphasis is removed and listed when it has no characters left" {
  expect after(underlined, [change(2, 5)]) == "あいか -2..5 line"
  expect after(underlined, [change(1, 5, "ン")]) == "あンか -2..5 line"
  expect after(underlined, [change(2, 5, "\n")]) == "あい\nか -2..5 line"
}

test "a replacement's own emphasis joins the record's" {
  expect after(underlined, [
    change(4, 5, "ン［＃「ン」は太字］"),
    change(0, 1, "ア［＃「ア」に波線］"),
  ]) == "ア［＃「ア」に波線］いうえン［＃「うえン」に傍線］［＃「ン」は太字］か"
}

test "it does so even if the two are the same" {
  manuscript = "猫［＃「猫」に傍点］だ"
  corrections = [change(0, 1, "犬［＃「犬」に傍点］")]
  corrected = correct(parse(manuscript).record, corrections)
  dots = Emphasis { span: Span { start: 0, end: 1 }, style: :sesame_dots }
  expect corrected.record.emphases == [dots, dots] and corrected.notes_to_check.is_empty()
  expect after(manuscript, corrections) == "犬［＃「犬」に傍点］［＃「犬」に傍点］だ"
}

const noted = "一［＃甲］二［＃乙］三［＃丙］四"

test "loose notes stay before new text that starts at their place, and otherwise go after it" {
  expect after(noted, [change(1, 3, "五")]) == "一［＃甲］五［＃乙］［＃丙］四"
  expect after(noted, [change(1, 1, "五")]) == "一［＃甲］五二［＃乙］三［＃丙］四"
  expect after(noted, [change(0, 4)]) == "［＃甲］［＃乙］［＃丙］"
  expect after(noted, [change(3, 3, "六"), change(1, 3, "五")])
    == "一［＃甲］五［＃乙］［＃丙］六四"
}

test "they keep their order, among the replacements' own" {
  expect after(noted, [
    change(3, 3, "［＃ウ］"),
    change(1, 3, "［＃イ］"),
    change(1, 1, "［＃ア］"),
  ]) == "一［＃甲］［＃ア］［＃イ］［＃乙］［＃丙］［＃ウ］四"

  notes = [LooseNote { at: 2, body: ['乙'] }, LooseNote { at: 1, body: ['甲'] }]
  record = Record { text: "一二".char_list(), loose_notes: notes }
  expect write(correct(record, [change(0, 2)]).record) == "［＃甲］［＃乙］"
}

test "a note that's inserted leaves a gloss alone, and makes no glyph of a printed ※" {
  expect after("外國《がいこく》", [change(1, 1, "［＃注］")]) == "外［＃注］國《がいこく》"
  expect after("※", [change(1, 1, "［＃甲］")]) == "※［＃米印、1-2-8］［＃甲］"
}

test "a loose note that matches the corrected text becomes emphasis" {
  mended = correct(parse("名前はまだ無い［＃「ない」に傍線］").record, [change(5, 6, "な")])
  expect mended.record.emphases == [Emphasis { span: Span { start: 5, end: 7 }, style: :line }]
  expect mended.record.loose_notes.is_empty() and mended.problems.is_empty()

  marked = correct(parse("猫だ").record, [change(1, 1, "［＃「猫」に傍点］")])
  expect marked.record.emphases
    == [Emphasis { span: Span { start: 0, end: 1 }, style: :sesame_dots }]
  expect marked.record.loose_notes.is_empty() and marked.problems.is_empty()
}

test "a quoted glyph has to have its description in the corrected text" {
  request = "［＃「※［＃乙］」に傍点］"
  expect after("※［＃甲］{request}", [change(0, 1, "※［＃乙］")])
    == "※［＃乙］［＃「※」に傍点］ -0※甲"
  expect after("※［＃甲］", [change(1, 1, request)])
    == "※［＃甲］{request} #0:1:1 unmatched_quotation"
}

test "a replacement's gloss covers only its own text" {
  record = correct(parse("猫だ").record, [change(1, 1, "《ねこ》")]).record
  expect record == Record { text: "猫《ねこ》だ".char_list() }
  expect after("猫だ", [change(1, 1, "《ねこ》")]).ends_with("だ #0:1:1 gloss_without_word")
  expect after("子だ", [change(1, 1, "猫《ねこ》")]) == "子｜猫《ねこ》だ"
}

test "slips are reported in the list's order, at their place in the replacement" {
  notes = "［＃「犬」に傍点］［＃注］［＃「猫」に傍点］［＃「鳥」に傍点］"
  expect after("猫だ", [change(2, 2, "\nね［＃「ね」に傍店］"), change(1, 1, notes)])
    == "猫［＃「猫」に傍点］［＃「犬」に傍点］［＃注］［＃「鳥」に傍点］だ\nね［＃「ね」に傍店］"
      + " #0:2:2 unknown_request #1:1:1 unmatched_quotation #1:1:23 unmatched_quotation"
}

test "only the request that matches loses its report, though another is inside a title" {
  corrections = [change(1, 1, "《［＃「犬」に傍点］》［＃「猫《》」に傍線］［＃「鳥」に傍点］")]
  corrected = correct(parse("猫だ").record, corrections)
  expect corrected.record == Record {
    text: "猫《》だ".char_list(),
    emphases: [Emphasis { span: Span { start: 0, end: 3 }, style: :line }],
    loose_notes: [
      LooseNote { at: 2, body: "「犬」に傍点".char_list() },
      LooseNote { at: 3, body: "「鳥」に傍点".char_list() },
    ],
  }

  expect corrected.removed == Removed {} and corrected.notes_to_check.is_empty()
  expect after("猫だ", corrections)
    == write(corrected.record)
      + " #0:1:1 gloss_without_word #0:1:2 unmatched_quotation #0:1:23 unmatched_quotation"
}

test "a replacement's mistyped brackets are reported" {
  expect after("猫だ", [change(2, 2, "※［＃甲]］"), change(1, 1, "と犬《いぬ≫》［＃注]］")])
    == "猫と犬《いぬ≫》［＃注]］だ※［＃甲]］"
      + " #0:1:2 mistyped_bracket #1:1:3 mistyped_bracket #1:1:8 mistyped_bracket"
}

test "so is its gloss on hiragana" {
  expect after("猫だ", [change(1, 1, "は《罪と罰》")])
    == "猫は《罪と罰》だ #0:1:2 gloss_on_hiragana"
  expect after("猫だ", [change(1, 1, "|は《罪と罰》")]) == "猫は《罪と罰》だ"
}

test "a record that can't be written is refused for that, before any bad correction" {
  record = Record { text: "甲乙丙".char_list(), glosses: [gloss(1, 3), gloss(0, 2)] }
  corrections: List<Correction> = each([], [change(2, 1)])
  expect correct(record, corrections) fails Refusal {
    reason: :overlapping_glosses,
    span: Span { start: 1, end: 3 },
  }
}

test "a record's glosses and glyphs may be in any order" {
  record = Record {
    text: "※※".char_list(),
    glosses: [gloss(1, 2, "よ"), gloss(0, 1, "よ")],
    glyphs: [Glyph { at: 1, description: ['乙'] }, Glyph { at: 0, description: ['甲'] }],
  }

  expect correct(record, [change(1, 1, "と")]).record
    == parse("※［＃甲］《よ》と※［＃乙］《よ》").record
}

test "removed glosses are listed in the text's order, and removed emphases in the record's" {
  first = Gloss { span: Span { start: 0, end: 1 }, reading: "こう".char_list() }
  last = Gloss { span: Span { start: 2, end: 3 }, reading: "へい".char_list() }
  emphases = [
    Emphasis { span: last.span, style: :sesame_dots },
    Emphasis { span: first.span, style: :line },
  ]
  record = Record { text: "甲乙丙".char_list(), glosses: [last, first], emphases }
  corrected = correct(record, [change(0, 3)])
  expect corrected.removed == Removed { glosses: [first, last], emphases }
  expect corrected.record == Record {}
  expect corrected.problems.is_empty() and corrected.notes_to_check.is_empty()
}
