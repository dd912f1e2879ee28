// Which of a record's loose notes `correct` lists for an editor to check.

import furigana { Correction, Emphasis, LooseNote, Record, Span, correct, parse, write }
import ./building { change, respell }

fn shown(notes: [LooseNote]) -> Text {
  notes.map(note => "{note.at} {Text.from_chars(note.body)}").join(", ")
}

// Each note that's listed, as "position body".
fn listed(manuscript: Str, corrections: [Correction]) -> Text {
  corrected = correct(parse(manuscript).record, corrections)
  expect corrected.problems.is_empty()
  shown(corrected.notes_to_check)
}

fn written(manuscript: Str, corrections: [Correction]) -> Text {
  write(correct(parse(manuscript).record, corrections).record)
}

const signed = "［＃地付き］署名\n本文"

test "a note that's given to another line is listed" {
  expect written(signed, [change(0, 3)]) == "［＃地付き］本文"
  expect listed(signed, [change(0, 3)]) == "0 地付き"
  expect written(signed, [change(0, 0, "新\n")]) == "［＃地付き］新\n署名\n本文"
  expect listed(signed, [change(0, 0, "新\n")]) == "0 地付き"
}

test "it isn't for text that's further off, a respelling beside it or an insertion of no text" {
  correction =
    each(change(1, 2, "判"), respell(0, 1, "しょ"), change(0, 0, "［＃改丁］"), change(0, 0))
  expect listed(signed, [correction]) == ""
}

const paired = "あの［＃傍点］猫［＃傍点終わり］だ"

test "a note in a span or at its edge is listed, but for a respelling only one that's in it" {
  expect listed(paired, [change(1, 3, "る犬")]) == "2 傍点, 3 傍点終わり"
  expect listed(paired, [respell(1, 3, "る犬")]) == "2 傍点"
  expect listed(paired, [respell(2, 2, "子"), respell(2, 3, "")]) == ""
}

test "a note is listed once, however many corrections reach it" {
  expect listed(paired, [change(2, 2, "子"), change(1, 2)]) == "2 傍点"
}

test "a correction that doesn't count hides no other at the same place" {
  corrections = [change(2, 2), respell(2, 2, "子"), change(2, 2, "［＃注］"), respell(2, 3, "犬")]
  expect listed(paired, corrections + [change(1, 2)]) == "2 傍点"
  expect listed(paired, corrections + [change(2, 2, "親")]) == "2 傍点"
}

test "a replacement's own notes aren't listed" {
  expect listed("猫だ", [change(0, 1, "［＃傍点］犬［＃傍点終わり］"), change(1, 1, "と")]) == ""
}

test "notes are listed in the order in which they'd be written, even if they're alike" {
  loose_notes =
    [(2, '丙'), (1, '乙'), (1, '甲'), (1, '乙')].map(((at, c)) => LooseNote { at, body: [c] })
  record = Record { text: "一二".char_list(), loose_notes }
  expect shown(correct(record, [change(0, 2)]).notes_to_check) == "1 乙, 1 甲, 1 乙, 2 丙"
}

const heading = "第一章［＃「第一章」は大見出し］"

test "a note is listed when its quotation stops matching, even by a respelling" {
  expect written(heading, [change(1, 2, "二")]) == "第二章［＃「第一章」は大見出し］"
  correction = each(change(1, 2, "二"), respell(1, 2, "壱"), change(0, 1), change(1, 1, "\n"))
  expect listed(heading, [correction]) == "3 「第一章」は大見出し"
}

test "it isn't while the quotation matches as it did" {
  expect listed(heading, [each(change(0, 0, "序"), change(1, 2, "一"))]) == ""
  expect listed("第二章［＃「第一章」は大見出し］", [change(1, 2, "三")]) == ""
}

test "a quotation ends at the 」 that pairs with its 「" {
  expect listed("「甲」の話［＃「「甲」の話」は中見出し］", [change(1, 2, "乙")])
    == "5 「「甲」の話」は中見出し"
  expect listed("彼の吹喋［＃「吹喋」に「ママ」の注記］", [change(2, 3, "口")])
    == "4 「吹喋」に「ママ」の注記"
  expect listed("彼の吹喋［＃「吹喋」に「ママ」の注記］", [change(0, 1, "私")]) == ""
  expect listed("甲乙［＃「甲乙」「丙」の左に傍点］", [change(0, 1, "丙")])
    == "2 「甲乙」「丙」の左に傍点"
}

test "a note has none if it doesn't begin with a pair, or that's empty" {
  body = each("「甲乙", "「「甲乙」は見出し", "注「甲乙」", "「」は見出し", "")
  expect listed("「甲乙［＃{body}］", [change(1, 2, "丙")]) == ""
}

test "but a request's ends at its last 」" {
  expect listed("甲」と「丙だ［＃「甲」と「乙だ」に傍点］", [change(4, 5, "乙")])
    == "6 「甲」と「乙だ」に傍点"
  expect listed("甲だ［＃「甲だ」と「乙」に傍点］", [change(0, 1, "丙")]) == ""
}

test "a note is listed when its quotation begins to match, though it becomes emphasis" {
  manuscript = "金がない。名も無い［＃「ない」に傍線］。"
  expect written(manuscript, [change(4, 9)]) == "金がない［＃「ない」に傍線］。"
  for (correction, start) in [(change(4, 9), 2), (change(7, 8, "な"), 7)] {
    expect correct(parse(manuscript).record, [correction]).record.emphases
      == [Emphasis { span: Span { start, end: start + 2 }, style: :line }]
    expect listed(manuscript, [correction]) == "9 「ない」に傍線"
  }

  expect listed(manuscript, [change(0, 1, "家")]) == ""
  expect listed("第二章［＃「第一章」は大見出し］", [change(1, 2, "一")])
    == "3 「第一章」は大見出し"
}

test "a request that matched already isn't listed for becoming emphasis" {
  var record = parse("ねご［＃「ねこ」に傍点］").record
  record.text[1] = 'こ'
  expect correct(record, []).notes_to_check.is_empty()
  expect correct(record, [change(0, 1, "た")]).notes_to_check == record.loose_notes
}

test "any quotation may hold escapes, and describe glyphs" {
  body = "「※［＃「甲」の略］の※［＃縦線、1-1-35］章」は大見出し"
  manuscript = "※［＃「甲」の略］の※［＃縦線、1-1-35］章［＃{body}］"
  expect listed(manuscript, [respell(0, 1, each("※［＃乙］", "※"))]) == "4 {body}"
  expect listed(manuscript, [respell(0, 1, "※［＃「甲」の略］")]) == ""
  expect listed("※［＃甲］章［＃「※章」は大見出し］", [respell(0, 1, "※［＃乙］")]) == ""
}

test "notes that are listed for either reason, or both, come once each and in order" {
  expect listed("第一章［＃「第一章」は大見出し］［＃注］本［＃改丁］文［＃「文」は小見出し］", [
    change(4, 5, "論"),
    change(0, 1, "その"),
  ]) == "3 「第一章」は大見出し, 4 改丁, 5 「文」は小見出し"
}
