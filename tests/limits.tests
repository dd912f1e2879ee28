// The cases under Limits in README.md that no other test shows.

import furigana { correct, parse, upright_runs, write }
import ./building { change, respell }
import ./showing { glosses_of, glyphs_of, problems_of, text_of }

test "the slips that README.md says aren't caught are read as it says" {
  (manuscript, text) = each(
    ("猫《ねこ〉と犬〈いぬ》", "猫"),
    ("［＃太字】猫【＃太字終わり］", ""),
    ("［＃注[1]猫[＃改行］", ""),
    ("猫[＃「猫」に傍点]", "猫[＃「猫」に傍点]"),
    ("名作《罪と罰》", "名作"),
  )
  expect text_of(manuscript) == text and problems_of(manuscript).is_empty()

  body = each("改ページ", "「※」は上付き小文字", "大見出し")
  expect glyphs_of("※［＃{body}］") == ["0 {body}"] and problems_of("※［＃{body}］").is_empty()
}

test "a mistyped request makes a glyph of a printed ※" {
  manuscript = "注※［＃「注※」に傍店］"
  expect glyphs_of(manuscript) == ["1 「注※」に傍店"] and problems_of(manuscript).is_empty()
}

test "a gloss can cover too much, with no report" {
  (manuscript, word) = each(
    ("｜東京(とうきょう)から大阪《よみ》", "東京(とうきょう)から大阪"),
    ("|x|の値《よみ》", "の値"),
    ("※［＃感嘆符疑問符、1-8-78］貴様《よみ》", "※貴様"),
    ("※［＃始めきっこう（亀甲）括弧、1-1-44］貴様《よみ》", "※貴様"),
    ("一行目［＃改行］二行目《よみ》", "一行目二行目"),
    ("本文［＃割り注］注釈《よみ》［＃割り注終わり］", "本文注釈"),
  )
  expect glosses_of(manuscript) == ["{word}=よみ"] and problems_of(manuscript).is_empty()
}

test "a piece of a number or a word stands upright beside a sign that doesn't join" {
  (text, runs) = each(
    ("12、345円", "12"),
    ("3・141", "3"),
    ("1½", "1"),
    ("10²", "10"),
    ("1\u{2044}2", "1 2"),
    ("03(1234)56", "03 56"),
    ("user_12", "12"),
    ("?id=12", "12"),
  )
  chars = text.char_list()
  expect upright_runs(chars, 2).map(span => Text.from_chars(chars[span.start..span.end])).join(" ")
    == runs
}

test "a correction can part a kanji from its variation selector" {
  inserted = correct(parse("葛《かつら》").record, [respell(1, 1, "\u{e0100}")])
  expect write(inserted.record) == "葛《かつら》\u{e0100}"
  expect write(correct(parse("葛\u{e0100}").record, [change(0, 1, "桂")]).record) == "桂\u{e0100}"
}

test "a pair doesn't follow its words, but has a note listed" {
  record = parse("あの［＃傍点］猫［＃傍点終わり］だ").record
  (correction, written) = each(
    (change(2, 2, "子"), "あの［＃傍点］子猫［＃傍点終わり］だ"),
    (change(1, 3, "る犬"), "ある犬［＃傍点］［＃傍点終わり］だ"),
  )
  corrected = correct(record, [correction])
  expect write(corrected.record) == written and corrected.notes_to_check.has(record.loose_notes[0])
}
