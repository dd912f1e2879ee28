// Each problem and each refusal has its own message. A new kind doesn't compile until it has a case
// here.

import furigana {
  BadCorrection, Correction, Fault, Glyph, LooseNote, ProblemKind, Reason, Record, Refusal, Span,
  bad_correction_message, correct, parse, problem_message, refusal_message, write,
}
import ./building { gloss }

// A manuscript with one slip, and the column and the message that an editor should be given.
fn slip(kind: ProblemKind) -> (Str, Int, Str) {
  match kind {
    :stray_bracket => ("猫》", 2, "this bracket has no partner on its line")
    :unused_start_mark => ("｜猫", 1, "this start mark isn't followed by a word and its gloss")
    :empty_gloss => ("猫《》", 2, "this gloss is empty")
    :gloss_without_word => ("。《よみ》", 2, "there's no word before this gloss")
    :note_in_gloss =>
      ("猫《ね［＃注］こ》", 2, "this gloss holds a note, which would be printed with the reading")
    :unmatched_quotation =>
      ("猫［＃「犬」に傍点］", 2, "this note's quotation doesn't match the text before it")
    :unknown_request => (
      "猫［＃「猫」に傍店］",
      2,
      "this note quotes some text, but doesn't ask for a known kind of emphasis",
    )
    :bad_quotation_marks => (
      "猫［＃『猫』に傍点］",
      2,
      "this note asks for emphasis, but its quotation marks are missing or wrong",
    )
    :mistyped_bracket =>
      ("猫［＃注]］", 2, "this note or gloss holds a ] or ≫ that may have been meant to close it")
    :gloss_on_hiragana =>
      ("は《罪と罰》", 2, "this gloss is on hiragana and has no start mark, so it may be a title")
  }
}

test "each slip is reported with its own message" {
  kind = each(ProblemKind.all)
  (manuscript, column, message) = slip(kind)
  problems = parse(manuscript).problems
  expect problems.map(problem => (problem.kind, problem.line, problem.column))
    == [(kind, 1, column)]
  expect problem_message(problems[0].kind) == message
  expect ProblemKind.all.count(other => problem_message(other) == message) == 1
}

// Gives the text 字※, a line break and 字 one fault, and returns the message that it should get.
fn spoil(edit record: Record, reason: Reason) -> Str {
  match reason {
    :outside_text => {
      record.glosses.push(gloss(3, 5))
      "an annotation covers no characters, or isn't inside the text, at 3..5"
    }
    :crosses_line => {
      record.glosses.push(gloss(1, 4))
      "a gloss or an emphasis crosses a line break, at 1..4"
    }
    :overlapping_glosses => {
      record.glosses.extend([gloss(0, 2), gloss(1, 2)])
      "a gloss overlaps another, at 1..2"
    }
    :bad_reading => {
      record.glosses.push(gloss(0, 1, "》"))
      "a reading is empty, or holds a line break or a double angle bracket, at 0..1"
    }
    :bad_note => {
      record.loose_notes.push(LooseNote { at: 1, body: ['］'] })
      "a note holds a line break, or square brackets that aren't in simple pairs, at 1..1"
    }
    :misplaced_glyph => {
      record.glyphs.push(Glyph { at: 0, description: ['甲'] })
      "a glyph doesn't have a ※ of its own in the text, at 0..1"
    }
    :bad_description => {
      record.glyphs.push(Glyph { at: 1, description: "甲に傍点".char_list() })
      "a glyph's description would be read as an escape, a request or a paired note, at 1..2"
    }
  }
}

test "each fault in a record is refused with its own message" {
  reason = each(Reason.all)
  var record = Record { text: "字※\n字".char_list() }
  message = spoil(edit record, reason)
  written = write(record) catch refusal {
    expect refusal.reason == reason and refusal_message(refusal) == message
    expect correct(record, []) fails Refusal(same) and same == refusal
    expect Reason.all.count(other => other.message == reason.message) == 1
    return
  }

  panic("it was written as {written}")
}

// A span that can't be corrected along with 0..2 of 甲乙丙, and the message that it should get.
fn bad_span(fault: Fault) -> (Int, Int, Str) {
  match fault {
    :reversed_span => (3, 2, "a span ends before it starts, in correction 1")
    :outside_text => (3, 4, "a span isn't inside the text, in correction 1")
    :overlapping_spans => (1, 3, "a span shares a character with another, in correction 1")
    :insertion_in_span =>
      (1, 1, "an insertion falls between two characters of a replaced span, in correction 1")
  }
}

test "each fault in a correction is refused with its own message" {
  fault = each(Fault.all)
  (start, end, message) = bad_span(fault)
  spans = [Span { start: 0, end: 2 }, Span { start, end }]
  corrections = spans.map(span => Correction { span, replacement: "あ" })
  bad = BadCorrection { fault, index: 1 }
  expect correct(parse("甲乙丙").record, corrections) fails BadCorrection(found) and found == bad
  expect bad_correction_message(bad) == message
}
