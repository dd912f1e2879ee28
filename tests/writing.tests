import furigana { Emphasis, Gloss, Glyph, LooseNote, Reason, Record, Refusal, Span, parse, write }
import ./building { gloss }

fn dots(start: Int, end: Int) -> Emphasis {
  Emphasis { span: Span { start, end }, style: :sesame_dots }
}

fn note(at: Int, body: Str) -> LooseNote { LooseNote { at, body: body.char_list() } }

fn glyph(at: Int, description: Str = "甲") -> Glyph {
  Glyph { at, description: description.char_list() }
}

fn glossed(text: Str, glosses: [Gloss]) -> Record { Record { text: text.char_list(), glosses } }

test "a start mark is written only where the implied span would be wrong" {
  expect write(glossed("あの東京駅", [gloss(2, 5)])) == "あの東京駅《よみ》"
  expect write(glossed("あの東京駅", [gloss(4, 5)])) == "あの東京｜駅《よみ》"
  expect write(glossed("あの東京駅", [gloss(1, 4)])) == "あ｜の東京《よみ》駅"
  expect write(glossed("あの東京駅", [gloss(2, 4), gloss(4, 5)])) == "あの東京《よみ》駅《よみ》"
  expect write(glossed("あの東京駅", [gloss(2, 3), gloss(4, 5)])) == "あの東《よみ》京｜駅《よみ》"
  expect write(glossed("あ。", [gloss(1, 2)])) == "あ｜。《よみ》"
}

test "a gloss gets a start mark where a | of the text would be taken for one" {
  expect write(glossed("A|B漢字", [gloss(3, 5)])) == "A|B｜漢字《よみ》"
  expect write(glossed("|漢字", [gloss(1, 3)])) == "|｜漢字《よみ》"
  expect write(glossed("|○", [gloss(0, 2)])) == "｜|○《よみ》"
  expect write(glossed("|上と下", [gloss(1, 2), gloss(3, 4)])) == "|｜上《よみ》と下《よみ》"
  expect write(glossed("|《》字", [gloss(3, 4)]))
    == "|※［＃始め二重山括弧、1-1-52］※［＃終わり二重山括弧、1-1-53］｜字《よみ》"
}

test "it gets none for a | that would stay text" {
  ending = each("\n", "\r")
  expect write(glossed("|{ending}字", [gloss(2, 3)])) == "|{ending}字《よみ》"
  expect write(glossed("字|", [gloss(0, 1)])) == "字《よみ》|"
  expect write(glossed("|字○|", [gloss(2, 4)])) == "|字○|《よみ》"
  expect write(glossed("|字", [gloss(0, 1), gloss(1, 2)])) == "|《よみ》字《よみ》"
}

test "a needless start mark is dropped" {
  expect write(parse("｜吾輩《わがはい》は｜猫《ねこ》").record) == "吾輩《わがはい》は猫《ねこ》"
}

test "a tidy manuscript is written back as it was" {
  manuscript = each(
    "",
    "\u{feff}一\r\n二《に》\r\n",
    "大｜東京《とうきょう》［＃「京」は太字］［＃「東京」に傍点］の夜［＃「大東京の夜」に傍線］",
    "［＃３字下げ］ねこ［＃「いぬ」に傍点］［＃改行］｜お茶《ちゃ》［＃改ページ］",
    "その※［＃「てへん＋劣」、第3水準1-84-77］《むし》り",
  )
  expect write(parse(manuscript).record) == manuscript
}

test "annotations may be in any order" {
  record = Record {
    ..glossed("上と下", [gloss(2, 3, "した"), gloss(0, 1, "うえ")]),
    emphases: [dots(2, 3), dots(0, 1)],
    loose_notes: [note(3, "後"), note(0, "前")],
  }

  expect write(record)
    == "［＃前］上《うえ》［＃「上」に傍点］と下《した》［＃「下」に傍点］［＃後］"
}

test "text that looks like notation is escaped" {
  expect write(glossed("《｜》", []))
    == "※［＃始め二重山括弧、1-1-52］※［＃縦線、1-1-35］※［＃終わり二重山括弧、1-1-53］"
  expect write(glossed("［注］※［＃注］", [])) == "［注］※※［＃始め角括弧、1-1-46］＃注］"
  expect write(Record { ..glossed("］", []), emphases: [dots(0, 1)] })
    == "］［＃「※［＃終わり角括弧、1-1-47］」に傍点］"
  expect write(Record { ..glossed("※", []), loose_notes: [note(1, "縦線、1-1-35")] })
    == "※［＃米印、1-2-8］［＃縦線、1-1-35］"
}

test "a loose note attaches on rereading, once the text is corrected to match it" {
  var record = parse("ねご［＃「ねこ」に傍点］").record
  record.text[1] = 'こ'
  expect parse(write(record)).record.emphases == [dots(0, 2)]
}

test "a span outside the text is refused" {
  (start, end) = each((-1, 1), (1, 1), (2, 1), (1, 3), (Int.min_value(), Int.max_value()))
  refusal = Refusal { reason: :outside_text, span: Span { start, end } }
  expect write(glossed("上下", [gloss(start, end)])) fails refusal
  expect write(Record { ..glossed("上下", []), emphases: [dots(start, end)] }) fails refusal
  expect write(Record {
    ..glossed("上下", []),
    loose_notes: [note(each(-1, 3), "注")],
  }) fails Refusal { reason: :outside_text, .. }
}

test "an annotation that the notation can't express is refused" {
  expect write(glossed("上中下", [gloss(1, 3), gloss(each(0, 1), 2)])) fails Refusal {
    reason: :overlapping_glosses,
    ..,
  }

  expect write(glossed("上", [gloss(0, 1, each("", "う》", "《う"))])) fails Refusal {
    reason: :bad_reading,
    ..,
  }
}

test "a note that wouldn't end at its own bracket is refused" {
  body = each("］", "［", "］［", "［［］］")
  expect write(Record { loose_notes: [note(0, body)] }) fails Refusal { reason: :bad_note, .. }
}

test "a gloss that's widened over a ※ needs a start mark only if that's printed" {
  record = glossed("※注意", [gloss(0, 3, "ちゅうい")])
  expect write(record) == "｜※注意《ちゅうい》"
  expect write(Record { ..record, glyphs: [glyph(0)] }) == "※［＃甲］注意《ちゅうい》"
}

test "glyphs may be in any order" {
  expect write(Record { ..glossed("※※※", []), glyphs: [glyph(2, "乙"), glyph(0)] })
    == "※［＃甲］※※［＃乙］"
}

test "a glyph that wouldn't be read back is refused" {
  (other, reason, start, end) = each<(Glyph, Reason, Int, Int)>(
    (glyph(-1), :outside_text, -1, -1),
    (glyph(3), :outside_text, 3, 3),
    (glyph(Int.max_value()), :outside_text, Int.max_value(), Int.max_value()),
    (glyph(1), :misplaced_glyph, 1, 2),
    (glyph(0, "乙"), :misplaced_glyph, 0, 1),
    (glyph(2, "乙］"), :bad_note, 2, 3),
    (glyph(2, "乙\n"), :bad_note, 2, 3),
    (glyph(2, "縦線、1-1-35"), :bad_description, 2, 3),
    (glyph(2, "「※」に傍点"), :bad_description, 2, 3),
  )
  record = Record { ..glossed("※字※", []), glyphs: [glyph(0), other] }
  expect write(record) fails Refusal { reason, span: Span { start, end } }
}

test "a refusal points at the annotation at fault, among others that are sound" {
  var record = Record {
    ..glossed("上※\n下※右", [gloss(0, 1), gloss(4, 6)]),
    emphases: [dots(0, 2)],
    loose_notes: [note(1, "注")],
    glyphs: [glyph(1)],
  }

  (reason, start, end) = each(
    (Reason.bad_reading, 3, 4),
    (:overlapping_glosses, 5, 6),
    (:crosses_line, 1, 4),
    (:bad_note, 5, 5),
    (:outside_text, 7, 7),
    (:misplaced_glyph, 3, 4),
    (:bad_description, 4, 5),
  )
  match reason {
    :bad_reading => record.glosses.push(gloss(start, end, ""))
    :overlapping_glosses => record.glosses.insert(0, gloss(start, end))
    :crosses_line => record.emphases.push(dots(start, end))
    :bad_note => record.loose_notes.push(note(start, "］"))
    :outside_text => record.loose_notes.push(note(start, "注"))
    :misplaced_glyph => record.glyphs.push(glyph(start))
    :bad_description => record.glyphs.insert(0, glyph(start, "甲に傍点"))
  }

  expect write(record) fails Refusal { reason, span: Span { start, end } }
}
