import furigana { Span, parse }
import ./showing { glosses_of, problems_of, text_of }

test "a gloss covers the word before it" {
  manuscript = "吾輩《わがはい》は猫《ねこ》である。"
  expect text_of(manuscript) == "吾輩は猫である。"
  expect glosses_of(manuscript) == ["吾輩=わがはい", "猫=ねこ"]
  expect problems_of(manuscript).is_empty()
}

test "positions count code points" {
  expect parse("aの𠮷田《よしだ》").record.glosses[0].span == Span { start: 2, end: 4 }
}

test "a start mark says where the word begins" {
  expect glosses_of("一番｜獰悪《どうあく》な") == ["獰悪=どうあく"]
  expect glosses_of("｜霧の都《ロンドン》") == ["霧の都=ロンドン"]
  expect glosses_of("｜New York《紐育》の夜《よる》") == ["New York=紐育", "夜=よる"]
  expect text_of("一番｜獰悪《どうあく》な") == "一番獰悪な"
}

test "an implied word stops at the previous gloss, and at the start of its line" {
  expect glosses_of("東京《とうきょう》駅《えき》") == ["東京=とうきょう", "駅=えき"]
  expect glosses_of("東京{each("\n", "\r\n", "\r")}駅《えき》") == ["駅=えき"]
}

test "notation that can't be used is reported, and stays in the text" {
  (manuscript, problems) = each(
    ("《かな》", "1:1 gloss_without_word"),
    ("「《題名》」", "1:2 gloss_without_word"),
    ("字\n《じ》", "2:1 gloss_without_word"),
    ("字《》", "1:2 empty_gloss"),
    ("字《じ", "1:2 stray_bracket"),
    ("字《\nじ》", "1:2 stray_bracket, 2:2 stray_bracket"),
    ("上｜下", "1:2 unused_start_mark"),
    ("字｜《じ》", "1:2 unused_start_mark, 1:3 gloss_without_word"),
    ("｜字《》", "1:1 unused_start_mark, 1:3 empty_gloss"),
    ("一\r\n二\r三\n四》", "4:2 stray_bracket"),
  )
  expect text_of(manuscript) == manuscript
  expect glosses_of(manuscript).is_empty()
  expect problems_of(manuscript).join(", ") == problems
}

test "a slip doesn't spoil the next gloss" {
  expect glosses_of("字《じの本《ほん》") == ["本=ほん"]
  expect glosses_of("｜上の｜下《した》") == ["下=した"]
  expect text_of("｜上の｜下《した》") == "｜上の下"
  expect glosses_of("｜上\nの下《した》") == ["下=した"]
}

test "a word takes only one gloss" {
  expect glosses_of("字《じ》《あざ》") == ["字=じ"]
  expect text_of("字《じ》《あざ》") == "字《あざ》"
  expect problems_of("字《じ》《あざ》") == ["1:5 gloss_without_word"]
}

test "a note inside a gloss is reported, and stays in the reading" {
  manuscript = "字《じ［＃「じ」に傍点］》"
  expect glosses_of(manuscript) == ["字=じ［＃「じ」に傍点］"]
  expect problems_of(manuscript) == ["1:2 note_in_gloss"]
}

test "a voicing mark or a skin tone doesn't cut a word short" {
  word = each("ウ゛ァイオリン", "あ゛あ", "あﾞ", "👩🏽\u{200d}🔬", "👍🏽")
  expect glosses_of("名器{word}《よみ》") == ["{word}=よみ"]
}

test "a word that mixes classes or holds punctuation needs a start mark" {
  (word, implied) = each(("らーめん", "めん"), ("いろ〳〵", "〳〵"), ("l’amour", "amour"))
  expect glosses_of("{word}《よみ》") == ["{implied}=よみ"]
  expect glosses_of("｜{word}《よみ》") == ["{word}=よみ"]
}

test "a word goes by its characters' classes, even where a reader would see another" {
  (manuscript, start, end) = each(
    ("関ケ原《せきがはら》", 2, 3),
    ("上〓下《した》", 2, 3),
    ("葛\u{ad}飾《かつしか》", 2, 3),
    ("葛\u{2060}飾《かつしか》", 2, 3),
    ("関ヶ原《せきがはら》", 0, 3),
    ("すげーテレビ《てれび》", 2, 6),
  )
  expect parse(manuscript).record.glosses.map(gloss => gloss.span) == [Span { start, end }]
  expect problems_of(manuscript).is_empty()
}
