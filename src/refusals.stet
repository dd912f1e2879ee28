// Decides whether the notation can express a record that a caller has edited.

import ./notation { ends_reading, is_line_break, note_end }
import ./records { Record, Span, glosses_are_apart }

pub table Reason      | message: Str {
  outside_text        | "an annotation covers no characters, or isn't inside the text"
  crosses_line        | "a gloss or an emphasis crosses a line break"
  overlapping_glosses | "a gloss overlaps another"
  bad_reading         | "a reading is empty, or holds a line break or a double angle bracket"
  bad_note            | "a note holds a line break, or square brackets that aren't in simple pairs"
}

// Why a record can't be written, and the span of the annotation at fault. A loose note's is empty.
pub data Refusal { reason: Reason, span: Span }

Refusal is Shown {
  fn text(self) -> Text { "{@reason.message}, at {@span.start}..{@span.end}" }
}

// Whether the record's positions are all in its text, and its glosses are in order and apart.
pub spec fn is_in_bounds(record: Record) -> Bool {
  size = record.text.size
  glosses_are_apart(record.glosses, size)
    and (every emphasis in record.emphases { 0 <= emphasis.span.start < emphasis.span.end <= size })
    and every note in record.loose_notes { 0 <= note.at <= size }
}

// Fails if the record can't be written. Its glosses have to be in order.
pub fn check(record: Record) fails Refusal {
  claim if succeeds { is_in_bounds(record) }

  for i, gloss in record.glosses {
    span = gloss.span
    check_span(span, record.text)
    if i > 0 and span.start < record.glosses[i - 1].span.end {
      fail Refusal { reason: :overlapping_glosses, span }
    }

    if gloss.reading.is_empty() or gloss.reading.any(ends_reading) {
      fail Refusal { reason: :bad_reading, span }
    }
  }

  for emphasis in record.emphases { check_span(emphasis.span, record.text) }

  for note in record.loose_notes {
    span = Span { start: note.at, end: note.at }
    if not 0 <= note.at <= record.text.size { fail Refusal { reason: :outside_text, span } }
    if note_end(note.body + ['］']) != note.body.size { fail Refusal { reason: :bad_note, span } }
  }
}

fn check_span(span: Span, text: [Char]) fails Refusal {
  if not span.is_in(text) { fail Refusal { reason: :outside_text, span } }
  if text[span.start..span.end].any(is_line_break) { fail Refusal { reason: :crosses_line, span } }
}
