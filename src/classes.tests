import unicode

fn last_word(text: Str) -> Text? {
  chars = text.char_list()
  Text.from_chars(chars[try implied_start(chars, [], 0)..])
}

test "a word is a run of one class" {
  expect last_word("これは漢字") == "漢字"
  expect last_word("漢字とかな") == "とかな"
  expect last_word("黒いコーヒー") == "コーヒー"
  expect last_word("黒いｺｰﾋｰ") == "ｺｰﾋｰ"
  expect last_word("黒いﾊﾟﾝﾀﾞ") == "ﾊﾟﾝﾀﾞ"
  expect last_word("un café") == "café"
  expect last_word("dit l'amour") == "l'amour"
  expect last_word("爆撃機B29") == "B29"
  expect last_word("aＮＨＫ１") == "ＮＨＫ１"
  expect last_word("プラスαβ") == "αβ"
  expect last_word("50％") == "％"
  expect last_word("某○○") == "○○"
}

test "signs that stand for kanji count as kanji" {
  word = each("人々", "〆切", "二〇二七", "一ヶ月", "𠮷野", "山﨑", "\u{e000}田")
  expect last_word("あの{word}") == word
}

test "a modifier stays with its character" {
  expect last_word("の葛\u{e0100}飾") == "葛\u{e0100}飾"
  expect last_word("の辻\u{e0100}") == "辻\u{e0100}"
  expect last_word("か\u{3099}漢字") == "漢字"
  expect last_word("字か\u{3099}き") == "か\u{3099}き"
  expect last_word("の cafe\u{301}") == "cafe\u{301}"
}

test "punctuation and spaces aren't words" {
  expect last_word(each("", "字。", "字「", "字 ", "字　", "字\n", "字｜", "\u{3099}", "。\u{301}"))
    is none
  expect last_word("ジョン・スミス") == "スミス"
  expect last_word("上\n下") == "下"
}

fn chars_between(first: Char, last: Char) -> List<Char> {
  var chars = List<Char>()
  for code in u32(first)..=u32(last) {
    if Char.of(code) is some(c) { chars.push(c) }
  }

  chars
}

test "each alphabet has its class, from its first character to its last" {
  (first, last, class) = each(
    ('一', '\u{9fff}', Class.kanji),
    ('\u{3400}', '\u{4dbf}', :kanji),    // Extension A.
    ('\u{20000}', '\u{2a6df}', :kanji),  // Extension B.
    ('\u{f900}', '\u{fa6d}', :kanji),    // Compatibility ideographs.
    ('\u{e000}', '\u{f8ff}', :kanji),    // Private use.
    ('ぁ', 'ゖ', :hiragana),
    ('ァ', 'ヴ', :katakana),
    ('ヷ', 'ヺ', :katakana),
    ('ㇰ', 'ㇿ', :katakana),
    ('ｦ', 'ﾝ', :katakana),
    ('ﾞ', 'ﾟ', :modifier),
    ('0', '9', :latin),
    ('A', 'Z', :latin),
    ('a', 'z', :latin),
    ('０', '９', :full_width),
    ('Ａ', 'Ｚ', :full_width),
    ('ａ', 'ｚ', :full_width),
    ('α', 'ω', :other_letter),
    ('А', 'я', :other_letter),
    ('가', '힣', :other_letter),
    ('①', '⑳', :symbol),
    ('\u{300}', '\u{36f}', :modifier),      // Accents.
    ('\u{fe00}', '\u{fe0f}', :modifier),    // Variation selectors.
    ('\u{e0100}', '\u{e01ef}', :modifier),  // Variation selectors for kanji.
  )
  for c in chars_between(first, last) { expect (c, class_of(c)) == (c, class) }
}

test "each sign has its class" {
  (signs, class) = each(
    ("々〆〇〻ヶヵ", Class.kanji),
    ("ゝゞゟ", :hiragana),
    ("ーヽヾヿ", :katakana),
    ("'-éÅōß", :latin),
    ("%&@％＆＠+=＋×$￥€○★℃½〒※", :symbol),
    ("\u{3099}\u{309a}\u{200d}\u{93e}\u{20e3}", :modifier),
    ("｜《》［］＃「」、。・！？….,:/ 　\t\n\r\u{feff}\u{200b}", :separator),
    // These are next to an alphabet, and aren't part of it.
    ("\u{3040}\u{3097}゠･`[\{\u{ff0f}：\u{ff40}\u{ff5b}\u{f0000}", :separator),
  )
  for c in signs.chars { expect (c, class_of(c)) == (c, class) }
}

test "no other punctuation, space or control character is part of a word" {
  var exceptions = ""
  for c in chars_between('\u{0}', '\u{10ffff}') {
    label = unicode.category(c).label
    is_unspoken = label.starts_with("P") or label.starts_with("Z") or label == "Cc"
    if is_unspoken and class_of(c) != :separator { exceptions.push_char(c) }
  }

  expect exceptions == "%&'-@※％＆＠"
}

// Whether a reader sees `c` as part of the character before it. Unicode says so of most such marks,
// and of ゛ and ゜ it says that they're the voicing marks, set in a space of their own.
fn is_part_of_previous(c: Char) -> Bool {
  unicode.grapheme_count("字{c}") == 1 or unicode.nfkd("{c}") is " \u{3099}" | " \u{309a}"
}

test "every mark in Unicode stays in the word of the character that it belongs to" {
  marks = chars_between('\u{0}', '\u{10ffff}').filter(is_part_of_previous)
  expect marks.size > 2000

  for base in ["字", "あ", "ア", "a", "Ａ", "α", "○"] {
    cutting = marks.filter(mark => {
      word = "{base}{mark}{base}{mark}"
      last_word("。{word}") != word
    })

    expect (base, cutting) == (base, [])
  }
}

test "a joiner doesn't split a word" { expect last_word("の👩\u{200d}🔬") == "👩\u{200d}🔬" }

test "ー is katakana, even after hiragana" {
  expect last_word("すごーい") == "い" and last_word("すごー") == "ー"
}
