fn last_word(text: Str) -> Text? {
  chars = text.char_list()
  Text.from_chars(chars[try implied_start(chars)..])
}

test "a word is a run of one class" {
  expect last_word("これは漢字") == "漢字"
  expect last_word("漢字とかな") == "とかな"
  expect last_word("黒いコーヒー") == "コーヒー"
  expect last_word("黒いｺｰﾋｰ") == "ｺｰﾋｰ"
  expect last_word("un café") == "café"
  expect last_word("dit l'amour") == "l'amour"
  expect last_word("爆撃機B29") == "B29"
  expect last_word("aＮＨＫ１") == "ＮＨＫ１"
  expect last_word("プラスαβ") == "αβ"
  expect last_word("50％") == "％"
  expect last_word("某○○") == "○○"
}

test "signs that stand for kanji count as kanji" {
  word = each("人々", "〆切", "二〇二七", "一ヶ月", "※陀多", "𠮷野", "山﨑", "\u{e000}田")
  expect last_word("あの{word}") == word
}

test "a modifier stays with its character" {
  expect last_word("の葛\u{e0100}飾") == "葛\u{e0100}飾"
  expect last_word("の辻\u{e0100}") == "辻\u{e0100}"
  expect last_word("か\u{3099}漢字") == "漢字"
  expect last_word("字か\u{3099}き") == "か\u{3099}き"
  expect last_word("の cafe\u{301}") == "cafe\u{301}"
}

test "punctuation and spaces aren't words" {
  expect last_word(each("", "字。", "字「", "字 ", "字　", "字\n", "字｜", "\u{3099}", "。\u{301}"))
    is none
  expect last_word("ジョン・スミス") == "スミス"
  expect last_word("上\n下") == "下"
}
