import furigana { Style }
import ./showing { emphases_of, glosses_of, glyphs_of, loose_notes_of, problems_of, text_of }

test "emphasis lands on the quoted words directly before its note" {
  manuscript = "ねこのねこ［＃「ねこ」に傍点］だ"
  expect text_of(manuscript) == "ねこのねこだ"
  expect emphases_of(manuscript) == ["3 ねこ sesame_dots"]
  expect loose_notes_of(manuscript).is_empty() and problems_of(manuscript).is_empty()
}

test "each request has its style" {
  (request, style) = each(
    ("に傍点", "sesame_dots"),
    ("に白ゴマ傍点", "white_sesame_dots"),
    ("に丸傍点", "circles"),
    ("に白丸傍点", "white_circles"),
    ("に黒三角傍点", "triangles"),
    ("に白三角傍点", "white_triangles"),
    ("に二重丸傍点", "double_circles"),
    ("に蛇の目傍点", "fisheyes"),
    ("にばつ傍点", "crosses"),
    ("に傍線", "line"),
    ("に二重傍線", "double_line"),
    ("に鎖線", "dotted_line"),
    ("に破線", "dashed_line"),
    ("に波線", "wavy_line"),
    ("は太字", "bold"),
    ("は斜体", "italic"),
  )
  expect emphases_of("字［＃「字」{request}］") == ["0 字 {style}"]
}

test "a quotation leaves out glosses, start marks and other notes" {
  manuscript = "大｜東京《とうきょう》［＃「京」は太字］の夜［＃「大東京の夜」に傍線］"
  expect emphases_of(manuscript) == ["2 京 bold", "0 大東京の夜 line"]
  expect glosses_of(manuscript) == ["東京=とうきょう"]
}

test "a quotation may hold brackets" {
  expect emphases_of("「あ」と［＃「「あ」と」に傍点］") == ["0 「あ」と sesame_dots"]
  expect emphases_of("［注］［＃「［注］」に傍点］") == ["0 ［注］ sesame_dots"]
}

test "a quotation that doesn't match is reported and left unattached" {
  (text, quotation) =
    each(("ねこ", "いぬ"), ("ねこだ", "ねこ"), ("こ", "ねこ"), ("ねこ", ""), ("", "ね"))
  manuscript = "{text}［＃「{quotation}」に傍点］。"
  expect text_of(manuscript) == "{text}。"
  expect emphases_of(manuscript).is_empty()
  expect loose_notes_of(manuscript) == ["{text.char_count()} 「{quotation}」に傍点"]
  expect problems_of(manuscript) == ["1:{text.char_count() + 1} unmatched_quotation"]
}

test "a quotation doesn't reach the line above" {
  expect problems_of("ねこ\n［＃「ねこ」に傍点］") == ["2:1 unmatched_quotation"]
  expect problems_of("ね\nこ［＃「ねこ」に傍点］") == ["2:2 unmatched_quotation"]
}

test "a misspelled request is reported, and other notes are just passed on" {
  expect problems_of("ねこ［＃「ねこ」に傍店］") == ["1:3 unknown_request"]
  expect loose_notes_of("ねこ［＃「ねこ」に傍店］") == ["2 「ねこ」に傍店"]

  manuscript = "［＃改ページ］その※［＃「特のへん＋廴＋聿」、第3水準1-87-71］陀多《かんだた》"
  expect problems_of(manuscript).is_empty()
  expect loose_notes_of(manuscript) == ["0 改ページ"]
  expect glyphs_of(manuscript) == ["2 「特のへん＋廴＋聿」、第3水準1-87-71"]
  expect glosses_of(manuscript) == ["※陀多=かんだた"]
}

test "a note that quotes the wrong words is reported after a glyph, as it is anywhere else" {
  glyph = each(
    "※［＃「てへん＋劣」、第3水準1-84-77］",
    "※《むし》",
    "※［＃「※」に傍点］",
    "※［＃米印、1-2-8］",
  )
  note = each("［＃「犬」に傍店］", "［＃「犬」は大見出し］")
  expect problems_of("{glyph}{note}") == ["1:{glyph.char_count() + 1} unknown_request"]
}

test "a note doesn't end a word" {
  expect glosses_of("東京［＃「東京」に傍点］駅《えき》") == ["東京駅=えき"]
  expect glosses_of("｜お［＃「お」に傍点］茶《ちゃ》") == ["お茶=ちゃ"]
  expect problems_of("｜［＃注］《ちゃ》") == ["1:1 unused_start_mark", "1:6 gloss_without_word"]
}

test "a note that isn't closed is reported, and stays in the text" {
  manuscript = each("字［＃「字」に傍点", "字［＃「字」\nに傍点］", "字［＃［［注］］］")
  expect text_of(manuscript) == manuscript
  expect problems_of(manuscript) == ["1:2 stray_bracket"]
}

test "a request with the wrong quotation marks, or none, is kept loose and reported" {
  quotation = each("『猫』", "猫」", "猫", "「猫", "「猫』", "『猫」", "｢猫｣", "「「猫」だ", "")
  body = "{quotation}{each(Style.all).request}"
  manuscript = "猫［＃{body}］"
  expect text_of(manuscript) == "猫" and emphases_of(manuscript).is_empty()
  expect loose_notes_of(manuscript) == ["1 {body}"]
  expect problems_of(manuscript) == ["1:2 bad_quotation_marks"]
}

test "sound quotation marks aren't blamed for a request that isn't known" {
  expect problems_of("猫［＃「猫」の左に傍点］") == ["1:2 unknown_request"]
}

test "paired notes stay loose, and aren't reported" {
  manuscript = "［＃傍点］猫［＃傍点終わり］"
  expect loose_notes_of(manuscript) == ["0 傍点", "1 傍点終わり"]
  expect problems_of(manuscript).is_empty()
}

test "a note in half-width brackets is text" {
  manuscript = "猫[#「猫」に傍点]"
  expect text_of(manuscript) == manuscript and problems_of(manuscript).is_empty()
}
