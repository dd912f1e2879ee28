// No gloss or note crosses a line break, whichever way the line ends.

import furigana { Emphasis, Gloss, LooseNote, Record, Refusal, Span, write }
import ./showing { emphases_of, glosses_of, loose_notes_of, problems_of, text_of }

table Ending | text: Str {
  lf         | "\n"
  cr_lf      | "\r\n"
  cr         | "\r"
}

test "notation that's cut by a line break is reported, and stays in the text" {
  (before, after, problems) = each(
    ("字《", "じ》", "1:2 stray_bracket, 2:2 stray_bracket"),
    ("字《じ", "》", "1:2 stray_bracket, 2:1 stray_bracket"),
    ("字", "《じ》", "2:1 gloss_without_word"),
    ("｜字", "《じ》", "1:1 unused_start_mark, 2:1 gloss_without_word"),
    ("字［＃注", "］", "1:2 stray_bracket"),
    ("字［＃［注", "］］", "1:2 stray_bracket"),
    ("字［＃「字」", "に傍点］", "1:2 stray_bracket"),
    ("※［＃縦線、1-1-35", "］", "1:2 stray_bracket"),
  )
  manuscript = "{before}{each(Ending.all).text}{after}"
  expect text_of(manuscript) == manuscript
  expect glosses_of(manuscript).is_empty()
  expect emphases_of(manuscript).is_empty() and loose_notes_of(manuscript).is_empty()
  expect problems_of(manuscript).join(", ") == problems
}

test "a start mark doesn't reach a gloss on the next line" {
  manuscript = "｜上{each(Ending.all).text}の下《した》"
  expect glosses_of(manuscript) == ["下=した"]
  expect problems_of(manuscript) == ["1:1 unused_start_mark"]
}

test "an accent at the start of a line doesn't join it to the line above" {
  manuscript = "字{each(Ending.all).text}\u{301}《じ》"
  expect problems_of(manuscript) == ["2:2 gloss_without_word"]
}

test "no annotation is written with a line break in it" {
  lines = "上{each(Ending.all).text}下".char_list()
  crossing = Span { start: 0, end: each(2, lines.size) }  // It ends with a break, or after one.
  first = Span { start: 0, end: 1 }

  expect write(Record {
    text: lines,
    glosses: [Gloss { span: crossing, reading: ['よ'] }],
  }) fails Refusal { reason: :crosses_line, .. }

  expect write(Record {
    text: lines,
    emphases: [Emphasis { span: crossing, style: :bold }],
  }) fails Refusal { reason: :crosses_line, .. }

  expect write(Record {
    text: lines,
    glosses: [Gloss { span: first, reading: lines }],
  }) fails Refusal { reason: :bad_reading, .. }

  expect write(Record { loose_notes: [LooseNote { at: 0, body: lines }] }) fails Refusal {
    reason: :bad_note,
    ..,
  }
}
