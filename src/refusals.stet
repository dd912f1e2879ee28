// Decides whether the notation can express a record that a caller has edited.

import ./notation { can_describe, ends_reading, is_line_break, note_end }
import ./records { Gloss, Glyph, LooseNote, Record, Span, glosses_are_apart, glyphs_are_apart }
import ./rules/grammar { fits_in_reading, is_note_body, is_one_line }

pub table Reason      | message: Str {
  outside_text        | "an annotation covers no characters, or isn't inside the text"
  crosses_line        | "a gloss or an emphasis crosses a line break"
  overlapping_glosses | "a gloss overlaps another"
  bad_reading         | "a reading is empty, or holds a line break or a double angle bracket"
  bad_note            | "a note holds a line break, or square brackets that aren't in simple pairs"
  misplaced_glyph     | "a glyph doesn't have a ※ of its own in the text"
  bad_description     | "a glyph's description would be read as an escape, a request or a paired note"
}

// Why a record can't be written, and the span of the annotation at fault. A loose note's is empty,
// and so is that of a glyph that's outside the text.
pub data Refusal { reason: Reason, span: Span }

Refusal is Shown {
  fn text(self) -> Text { "{@reason.message}, at {@span.start}..{@span.end}" }
}

// Whether the notation can express a record, whatever the order of its annotations.
pub spec fn is_writable(record: Record) -> Bool {
  each_is_writable(record)
    and (every j in 0..record.glosses.size {
      every i in 0..j { not overlap(record.glosses[i], record.glosses[j]) }
    })
    and every j in 0..record.glyphs.size {
      every i in 0..j { record.glyphs[i].at != record.glyphs[j].at }
    }
}

// Whether the notation can express each annotation, taken by itself.
pub spec fn each_is_writable(record: Record) -> Bool {
  (every gloss in record.glosses { is_writable_gloss(gloss, record.text) })
    and (every emphasis in record.emphases { is_in_one_line(emphasis.span, record.text) })
    and (every glyph in record.glyphs { is_writable_glyph(glyph, record.text) })
    and every note in record.loose_notes { is_writable_note(note, record.text) }
}

pub spec fn is_writable_note(note: LooseNote, text: [Char]) -> Bool {
  0 <= note.at <= text.size and is_note_body(note.body)
}

pub spec fn is_writable_gloss(gloss: Gloss, text: [Char]) -> Bool {
  is_in_one_line(gloss.span, text)
    and gloss.reading.size > 0
    and every c in gloss.reading { fits_in_reading(c) }
}

pub spec fn is_writable_glyph(glyph: Glyph, text: [Char]) -> Bool {
  text.get(glyph.at) == '※'
    and is_note_body(glyph.description)
    and grammar.can_describe(glyph.description)
}

// Whether a span covers some of the text, and no line break.
pub spec fn is_in_one_line(span: Span, text: [Char]) -> Bool {
  0 <= span.start < span.end <= text.size and is_one_line(text[span.start..span.end])
}

pub spec fn overlap(a: Gloss, b: Gloss) -> Bool {
  a.span.start < b.span.end and b.span.start < a.span.end
}

// Whether a record is writable, and has its glosses and its glyphs in order.
pub spec fn is_ready(record: Record) -> Bool {
  each_is_writable(record)
    and glosses_are_apart(record.glosses, record.text.size)
    and glyphs_are_apart(record.glyphs)
}

// Fails if the record can't be written. Its glosses and its glyphs have to be in order.
pub fn check(record: Record) fails Refusal {
  claim succeeds == is_ready(record)

  for i, gloss in record.glosses {
    span = gloss.span
    check_span(span, record.text)
    if i > 0 and span.start < record.glosses[i - 1].span.end {
      fail Refusal { reason: :overlapping_glosses, span }
    }

    if gloss.reading.is_empty() or gloss.reading.any(ends_reading) {
      fail Refusal { reason: :bad_reading, span }
    }
  }

  for emphasis in record.emphases { check_span(emphasis.span, record.text) }

  for note in record.loose_notes {
    span = Span { start: note.at, end: note.at }
    if not 0 <= note.at <= record.text.size { fail Refusal { reason: :outside_text, span } }
    check_body(note.body, span)
  }

  for i, glyph in record.glyphs {
    check_glyph(glyph, record.text)
    if i > 0 and glyph.at <= record.glyphs[i - 1].at {
      fail Refusal { reason: :misplaced_glyph, span: Span { start: glyph.at, end: glyph.at + 1 } }
    }
  }
}

fn check_glyph(glyph: Glyph, text: [Char]) fails Refusal {
  claim succeeds == is_writable_glyph(glyph, text)

  c = text.get(glyph.at)
    else fail Refusal { reason: :outside_text, span: Span { start: glyph.at, end: glyph.at } }
  span = Span { start: glyph.at, end: glyph.at + 1 }
  if c != '※' { fail Refusal { reason: :misplaced_glyph, span } }
  check_body(glyph.description, span)
  if not can_describe(glyph.description) { fail Refusal { reason: :bad_description, span } }
}

fn check_body(body: [Char], span: Span) fails Refusal {
  if note_end(body + ['］']) != body.size { fail Refusal { reason: :bad_note, span } }
}

fn check_span(span: Span, text: [Char]) fails Refusal {
  if not span.is_in(text) { fail Refusal { reason: :outside_text, span } }
  if text[span.start..span.end].any(is_line_break) { fail Refusal { reason: :crosses_line, span } }
}
