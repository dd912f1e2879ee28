// A note that opens or closes a pair is never a glyph's description.

import furigana { LooseNote, Record, Refusal, Span, parse, write }
import ./showing { glosses_of, glyphs_of, loose_notes_of, problems_of, text_of }

test "a ※ beside a pair of notes is printed, and is written back as it was" {
  (manuscript, notes) = each(
    ("※［＃太字］注意［＃太字終わり］", "1 太字, 3 太字終わり"),
    ("［＃太字］※［＃太字終わり］注意《ちゅうい》", "0 太字, 1 太字終わり"),
    ("※［＃縦中横］12［＃縦中横終わり］", "1 縦中横, 3 縦中横終わり"),
    ("※［＃ここから２字下げ］", "1 ここから２字下げ"),
  )
  expect text_of(manuscript).starts_with("※") and glyphs_of(manuscript).is_empty()
  expect loose_notes_of(manuscript).join(", ") == notes and problems_of(manuscript).is_empty()
  expect write(parse(manuscript).record) == manuscript
}

test "it isn't part of the word after it" {
  expect glosses_of("［＃太字］※［＃太字終わり］注意《ちゅうい》") == ["注意=ちゅうい"]
}

test "it needs no escape" {
  expect write(parse("※［＃米印、1-2-8］［＃傍点］").record) == "※［＃傍点］"
}

test "a note that's only like one of a pair is still a description" {
  body =
    each("太字の丸", "丸太字", "割り注の丸", "終わりの丸", "丸のここから", "ここか", "わり", "点")
  expect glyphs_of("※［＃{body}］") == ["0 {body}"]
  expect write(parse("※［＃米印、1-2-8］［＃{body}］").record) == "※［＃米印、1-2-8］［＃{body}］"
}

test "a glyph that's described by one of a pair is refused" {
  var record = parse("※［＃太字の丸］").record
  record.glyphs[0].description = "太字".char_list()
  expect write(record) fails Refusal { reason: :bad_description, span: Span { start: 0, end: 1 } }
}

test "a quotation that holds a ※ and one of a pair is compared as typed" {
  manuscript = "※［＃太字］［＃「※［＃太字］」に傍点］"
  expect text_of(manuscript) == "※" and glyphs_of(manuscript).is_empty()
  expect loose_notes_of(manuscript) == ["1 太字", "1 「※［＃太字］」に傍点"]
  expect problems_of(manuscript) == ["1:7 unmatched_quotation"]
  expect write(parse(manuscript).record) == manuscript
}

test "a pair's opening note is reported if it ends in a known request" {
  manuscript = "［＃左に傍点］猫［＃左に傍点終わり］"
  expect loose_notes_of(manuscript) == ["0 左に傍点", "1 左に傍点終わり"]
  expect problems_of(manuscript) == ["1:1 bad_quotation_marks"]
  expect write(parse(manuscript).record) == manuscript
}

const names: List<Text> = [
  "傍点", "白ゴマ傍点", "丸傍点", "白丸傍点", "黒三角傍点", "白三角傍点", "二重丸傍点",
  "蛇の目傍点", "ばつ傍点", "傍線", "二重傍線", "鎖線", "破線", "波線", "太字", "斜体", "縦中横",
  "割り注", "上付き小文字", "下付き小文字", "行右小書き", "行左小書き",
]

type Piece = printed | glyph | word | gloss

fn typed(pieces: [Piece]) -> Text {
  pieces
    .map(piece => match piece {
      :printed => "※"
      :glyph => "※［＃甲］"
      :word => "注意"
      :gloss => "字《じ》"
    })
    .join("")
}

test "putting any pair into a manuscript adds two loose notes, and changes nothing else" (
  before: List<Piece>,
  inside: List<Piece>,
) {
  bare = parse(typed(before + inside)).record
  start = parse(typed(before)).record.text.size
  for name in names {
    for (opening, closing) in [
      ("{name}", "{name}終わり"),
      ("ここから{name}", "ここで{name}終わり"),
    ] {
      manuscript = "{typed(before)}［＃{opening}］{typed(inside)}［＃{closing}］"
      loose_notes = [
        LooseNote { at: start, body: opening.char_list() },
        LooseNote { at: bare.text.size, body: closing.char_list() },
      ]
      expect (manuscript, parse(manuscript).record) == (manuscript, Record { ..bare, loose_notes })
      expect write(Record { ..bare, loose_notes }) == manuscript
    }
  }
}
