import furigana { Span, upright_runs }
import unicode
import ./showing { text_of }

fn upright(text: Str, max_digits: Int = 2) -> List<Text> {
  chars = text.char_list()
  upright_runs(chars, max_digits).map(span => Text.from_chars(chars[span.start..span.end]))
}

test "numbers of one or two digits stand upright" {
  expect upright("2027年1月09日") == ["1", "09"]
  expect upright_runs("12月は31".char_list(), 2)
    == [Span { start: 0, end: 2 }, Span { start: 4, end: 6 }]
  expect upright("").is_empty()
}

test "the caller says how short a number has to be" {
  text = "1と22と333と4444"
  expect upright(text, 3) == ["1", "22", "333"]
  expect upright(text, Int.max_value()) == ["1", "22", "333", "4444"]
  expect upright(text, each(0, Int.min_value())).is_empty()
}

test "a piece of a longer number, word or phrase isn't set upright" {
  piece =
    each("123", "3.14", "1,000", "12:30", "1/2", "3-4", "A4", "10km", "v1.x", "Apollo 11", "12 men")
  expect upright("その{piece}の").is_empty()
}

test "punctuation, spaces and line breaks alone don't join a number to anything" {
  expect upright("1. 序") == ["1"]
  expect upright("第 12 章(3)、50%") == ["12", "3", "50"]
  expect upright("1, 2 3") == ["1", "2", "3"]
  expect upright("12\n34\nab") == ["12", "34"]
}

test "full-width digits are left alone" { expect upright("１２月").is_empty() }

test "a full-width letter, or a full-width number that's set apart, doesn't join a number" {
  expect upright("Ａ4とＦ.15") == ["4", "15"]
  expect upright("１ 2、３と4") == ["2", "4"]
}

test "a digit isn't parted from its modifier" {
  expect upright("1\u{fe0f}\u{20e3}").is_empty()
  expect upright("辻\u{e0100}12") == ["12"]
}

test "a sign joins a number to a letter as well as to a digit, on either side" {
  sign = each(".", ",", ":", "/")
  other = each("No", "é", "345")
  expect upright("その{other}{sign}1の").is_empty()
  expect upright("その1{sign}{other}の").is_empty()
  expect upright("その{sign}1{sign}の") == ["1"]
  expect upright("{other}{sign}{sign}1{sign}{sign}{other}") == ["1"]
}

test "a letter joins a number in the same way when its accent is a character of its own" {
  word = each("café", "cafe\u{301}", "Vie\u{323}\u{302}")
  expect upright("{word}{each("", " ", ".", "/")}12").is_empty()
  expect upright("{word}の12") == ["12"]
}

test "a keycap counts as the digit in it" {
  keycap = "1\u{fe0f}\u{20e3}"
  expect upright("{keycap}{each("", ".")}2").is_empty()
  expect upright("{keycap} 2") == ["2"]
}

test "no piece of a number stands upright when its digits were typed in both widths" {
  number = each("２０27", "20２７", "１2", "1２3", "２.5", "1,０００", "12:３０", "１\u{301}23")
  expect upright("その{number}の").is_empty()
}

test "a no-break space or a thin space joins a number to a word" {
  expect upright(each("Apollo\u{a0}11号", "約12\u{2009}kg")).is_empty()
}

test "every space in Unicode but the full-width one does as the plain one does" {
  var spaces = List<Char>()
  for code in u32(0)..=0x10ffff {
    if Char.of(code) is some(c) and unicode.category(c) is :space_separator { spaces.push(c) }
  }

  expect spaces.size >= 17
  for space in spaces {
    joined = upright("Apollo{space}11と12{space}kg")
    expected: List<Text> = if space == '\u{3000}' { ["11", "12"] } else { [] }
    expect (space, joined) == (space, expected)
    expect (space, upright("第{space}1{space}2{space}{space}kg")) == (space, ["1", "2"])
  }
}

fn upright_spans(text: Str, max_digits: Int = 2) -> List<Text> {
  upright_runs(text.char_list(), max_digits).map(span => "{span.start}..{span.end}")
}

test "no piece of a number with a full-width point or comma stands upright" {
  expect upright(each("1，000円", "1，０００円", "3．14", "３．14"), each(2, 3)).is_empty()
}

test "full-width punctuation doesn't join what are two numbers" {
  expect upright_spans("1，2日") == ["0..1", "2..3"]
  expect upright_spans("1，2027年") == ["0..1"]
  expect upright_spans("12：30") == ["0..2", "3..5"]
  expect upright_spans("1．はじめに") == ["0..1"]
}

test "a full-width comma joins just three digits, and a point any number, whatever their marks" {
  before = each("1", "１", "1\u{301}")
  digit = each("0", "０", "0\u{301}")
  count = each(1..6)
  expect upright("1，{digit.repeat(count)}円", 1).has("1") == (count != 3)
  expect upright("1．{digit.repeat(count)}円", 1).is_empty()
  expect upright("{before}，{"2".repeat(count)}円", 9).has("2".repeat(count)) == (count != 3)
  expect upright("{before}．{"2".repeat(count)}円", 9).is_empty()
}

test "a full-width point or comma joins only digits" {
  expect upright("No．1、2．a、x，345", 3) == ["1", "2", "345"]
  expect upright("1．．2、3，，456", 3) == ["1", "2", "3", "456"]
}

test "what isn't a half-width letter, a digit or a joining sign leaves a short run upright" {
  expect upright("Ｆ15、12μm、3–4、1 000、.5", 3) == ["15", "12", "3", "4", "1", "000", "5"]
}

test "a note doesn't end a number" {
  expect upright(text_of("1［＃改ページ］2と20［＃注］27")) == ["12"]
}
