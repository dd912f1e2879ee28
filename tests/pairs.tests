// A note that opens or closes a pair is never a glyph's description.

import furigana { Refusal, Span, parse, write }
import ./showing { glosses_of, glyphs_of, loose_notes_of, problems_of, text_of }

test "a ※ beside a pair of notes is printed, and is written back as it was" {
  (manuscript, notes) = each(
    ("※［＃太字］注意［＃太字終わり］", "1 太字, 3 太字終わり"),
    ("［＃太字］※［＃太字終わり］注意《ちゅうい》", "0 太字, 1 太字終わり"),
    ("※［＃縦中横］12［＃縦中横終わり］", "1 縦中横, 3 縦中横終わり"),
    ("※［＃ここから２字下げ］", "1 ここから２字下げ"),
  )
  expect text_of(manuscript).starts_with("※") and glyphs_of(manuscript).is_empty()
  expect loose_notes_of(manuscript).join(", ") == notes and problems_of(manuscript).is_empty()
  expect write(parse(manuscript).record) == manuscript
}

test "it isn't part of the word after it" {
  expect glosses_of("［＃太字］※［＃太字終わり］注意《ちゅうい》") == ["注意=ちゅうい"]
}

test "it needs no escape" {
  expect write(parse("※［＃米印、1-2-8］［＃傍点］").record) == "※［＃傍点］"
}

test "a note that's only like one of a pair is still a description" {
  body =
    each("太字の丸", "丸太字", "割り注の丸", "終わりの丸", "丸のここから", "ここか", "わり", "点")
  expect glyphs_of("※［＃{body}］") == ["0 {body}"]
  expect write(parse("※［＃米印、1-2-8］［＃{body}］").record) == "※［＃米印、1-2-8］［＃{body}］"
}

test "a glyph that's described by one of a pair is refused" {
  var record = parse("※［＃太字の丸］").record
  record.glyphs[0].description = "太字".char_list()
  expect write(record) fails Refusal { reason: :bad_description, span: Span { start: 0, end: 1 } }
}
