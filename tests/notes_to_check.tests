// Which of a record's loose notes `correct` lists for an editor to check.

import furigana { Correction, LooseNote, Record, correct, parse, write }
import ./correcting as correcting_tests { respell }
import ./splicing as splicing_tests { change }

fn shown(notes: [LooseNote]) -> Text {
  notes.map(note => "{note.at} {Text.from_chars(note.body)}").join(", ")
}

// Each note that's listed, as "position body".
fn listed(manuscript: Str, corrections: [Correction]) -> Text {
  corrected = correct(parse(manuscript).record, corrections)
  expect corrected.problems.is_empty()
  shown(corrected.notes_to_check)
}

fn written(manuscript: Str, corrections: [Correction]) -> Text {
  write(correct(parse(manuscript).record, corrections).record)
}

const signed = "［＃地付き］署名\n本文"

test "a note that's given to another line is listed" {
  expect written(signed, [change(0, 3)]) == "［＃地付き］本文"
  expect listed(signed, [change(0, 3)]) == "0 地付き"
  expect written(signed, [change(0, 0, "新\n")]) == "［＃地付き］新\n署名\n本文"
  expect listed(signed, [change(0, 0, "新\n")]) == "0 地付き"
}

test "it isn't for text that's further off, a respelling beside it or an insertion of no text" {
  correction =
    each(change(1, 2, "判"), respell(0, 1, "しょ"), change(0, 0, "［＃改丁］"), change(0, 0))
  expect listed(signed, [correction]) == ""
}

const paired = "あの［＃傍点］猫［＃傍点終わり］だ"

test "a note in a span or at its edge is listed, but for a respelling only one that's in it" {
  expect listed(paired, [change(1, 3, "る犬")]) == "2 傍点, 3 傍点終わり"
  expect listed(paired, [respell(1, 3, "る犬")]) == "2 傍点"
  expect listed(paired, [respell(2, 2, "子"), respell(2, 3, "")]) == ""
}

test "a note is listed once, however many corrections reach it" {
  expect listed(paired, [change(2, 2, "子"), change(1, 2)]) == "2 傍点"
}

test "a correction that doesn't count hides no other at the same place" {
  corrections = [change(2, 2), respell(2, 2, "子"), change(2, 2, "［＃注］"), respell(2, 3, "犬")]
  expect listed(paired, corrections + [change(1, 2)]) == "2 傍点"
  expect listed(paired, corrections + [change(2, 2, "親")]) == "2 傍点"
}

test "a replacement's own notes aren't listed" {
  expect listed("猫だ", [change(0, 1, "［＃傍点］犬［＃傍点終わり］"), change(1, 1, "と")]) == ""
}

test "notes are listed in the order in which they'd be written, even if they're alike" {
  loose_notes =
    [(2, '丙'), (1, '乙'), (1, '甲'), (1, '乙')].map(((at, c)) => LooseNote { at, body: [c] })
  record = Record { text: "一二".char_list(), loose_notes }
  expect shown(correct(record, [change(0, 2)]).notes_to_check) == "1 乙, 1 甲, 1 乙, 2 丙"
}
