// Puts a list of replacements into a text.

import ./edits { Edit }
import ./reader { Problem }
import ./records { Emphasis, Gloss, Glyph, LooseNote, Record, Span }

// Replaces a span of the text, which may be empty. The replacement is in manuscript notation. A
// respelling, such as 國 to 国, doesn't change how the word is read.
pub data Correction { span: Span, replacement: Text, is_respelling: Bool = false }

pub table Fault     | message: Str {
  reversed_span     | "a span ends before it starts"
  outside_text      | "a span isn't inside the text"
  overlapping_spans | "a span shares a character with another"
  insertion_in_span | "an insertion falls between two characters of a replaced span"
}

// Why a list of corrections can't be made, and the index of one that's at fault.
pub data BadCorrection { fault: Fault, index: Int }

BadCorrection is Shown {
  fn text(self) -> Text { "{@fault.message}, in correction {@index}" }
}

// A slip in the replacement of the correction with this index. Its line and column count there.
pub data ReplacementProblem { index: Int, problem: Problem }

// A loose note of the corrected text, and the place in the old text that decides its order.
pub data TracedNote { origin: Int, loose: LooseNote }

pub data Splice {
  // The corrected text, with just the replacements' own glosses, emphases and glyphs.
  record: Record = Record {},
  // These are in the text's order.
  edits: List<Edit> = [],
  notes: List<TracedNote> = [],
  problems: List<ReplacementProblem> = [],
}

pub fn splice(text: [Char], corrections: [Correction]) -> Splice fails BadCorrection {
  var made = Splice {}, done = 0
  for index in text_order(corrections, text.size) {
    correction = corrections[index]
    made.record.text.extend(text[done..correction.span.start])
    made.add(correction, index)
    done = correction.span.end
  }

  made.record.text.extend(text[done..])
  made
}

// Reads a replacement, and adds it at the end of the text.
fn Splice.add(edit self, correction: Correction, index: Int) {
  parsed = reader.read(correction.replacement.char_list())
  start = @record.text.size
  append(edit @record, parsed.record)
  @edits.push(Edit {
    before: correction.span,
    after: Span { start, end: @record.text.size },
    is_respelling: correction.is_respelling,
  })

  for note in parsed.record.loose_notes {
    loose = LooseNote { ..note, at: start + note.at }
    @notes.push(TracedNote { origin: correction.span.start, loose })
  }

  for problem in parsed.problems { @problems.push(ReplacementProblem { index, problem }) }
}

fn append(edit record: Record, more: Record) {
  offset = record.text.size
  record.text.extend(more.text)
  for gloss in more.glosses {
    record.glosses.push(Gloss { ..gloss, span: gloss.span.shifted(offset) })
  }

  for emphasis in more.emphases {
    record.emphases.push(Emphasis { ..emphasis, span: emphasis.span.shifted(offset) })
  }

  for glyph in more.glyphs { record.glyphs.push(Glyph { ..glyph, at: glyph.at + offset }) }
}

// Returns the corrections' indexes, in the order that their replacements have in the text.
fn text_order(corrections: [Correction], text_size: Int) -> List<Int> fails BadCorrection {
  for index, correction in corrections {
    span = correction.span
    if span.end < span.start { fail BadCorrection { fault: :reversed_span, index } }
    if span.start < 0 or span.end > text_size { fail BadCorrection { fault: :outside_text, index } }
  }

  // The sort is stable, so insertions at one place keep the list's order.
  var order = List.filled_by(corrections.size, index => index)
  order.sort_by(index => (corrections[index].span.start, corrections[index].span.end))
  for i in 1..order.size {
    span = corrections[order[i]].span
    if span.start < corrections[order[i - 1]].span.end {
      fault: Fault = if span.is_empty() { :insertion_in_span } else { :overlapping_spans }
      fail BadCorrection { fault, index: order[i] }
    }
  }

  order
}
