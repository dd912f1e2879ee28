// Puts a list of replacements into a text.

part proofs/splicing

import ./edits { Edit, are_added, changes_of, lead_from }
import ./reader { Problem }
import ./records { Emphasis, Gloss, Glyph, LooseNote, Record, Span }
import ./refusals { is_ready }
import ./rules/changes { Change, can_be_made, of_correction }

// Replaces a span of the text, which may be empty. The replacement is in manuscript notation. A
// respelling, such as 國 to 国, doesn't change how the word is read.
pub data Correction { span: Span, replacement: Text, is_respelling: Bool = false }

pub table Fault     | message: Str {
  reversed_span     | "a span ends before it starts"
  outside_text      | "a span isn't inside the text"
  overlapping_spans | "a span shares a character with another"
  insertion_in_span | "an insertion falls between two characters of a replaced span"
}

// Why a list of corrections can't be made, and the index of one that's at fault.
pub data BadCorrection { fault: Fault, index: Int }

BadCorrection is Shown {
  fn text(self) -> Text { "{@fault.message}, in correction {@index}" }
}

// A slip in the replacement of the correction with this index. Its line and column count there.
pub data ReplacementProblem { index: Int, problem: Problem }

// A loose note of the corrected text.
pub data TracedNote {
  loose: LooseNote,
  // The place in the old text that decides its order.
  origin: Int,
  // If it's a request that didn't match in its replacement, the index of the problem that says so.
  report: Size? = none,
}

pub spec fn TracedNote.is_sound(self, text: [Char], problems: [ReplacementProblem]) -> Bool {
  refusals.is_writable_note(@loose, text)
    and if @report is some(i) { i < problems.size } else { true }
}

pub data Splice {
  // The corrected text, with just the replacements' own glosses, emphases and glyphs.
  record: Record = Record {},
  // These are in the text's order.
  edits: List<Edit> = [],
  notes: List<TracedNote> = [],
  problems: List<ReplacementProblem> = [],
}

// Whether the replacements' annotations can be written, and each is on its replacement's text.
pub spec fn Splice.is_sound(self) -> Bool {
  is_ready(@record)
    and @record.loose_notes.size == 0
    and (every note in @notes { note.is_sound(@record.text, @problems) })
    and (every gloss in @record.glosses { are_added(@edits, gloss.span.start, gloss.span.end) })
    and every glyph in @record.glyphs { are_added(@edits, glyph.at, glyph.at + 1) }
}

pub fn splice(text: [Char], corrections: [Correction]) -> Splice fails BadCorrection {
  claim succeeds == can_be_made(corrections, text.size)
  claim if succeeds {
    result.is_sound() and lead_from(result.edits, text, result.record.text)
  }

  claim if succeeds {
    is_permutation(changes_of(result.edits), corrections.map(of_correction))
  }

  spec all = corrections.map(of_correction)
  order = text_order(corrections, text.size)
  var made = Splice {}, done = 0
  made.edits.reserve(order.size)
  for i, index in order {
    invariant made.is_sound() and lead_from(made.edits, text[..done], made.record.text)

    // Each correction so far has become one edit, in the text's order.
    invariant made.edits.size == i and every k in 0..i { made.edits[k].change() == all[order[k]] }

    correction = corrections[index]
    made.record.text.extend(text[done..correction.span.start])
    spec reached = made
    made.add(correction, index)
    proof edits.one_more_leads(
      reached.edits,
      made.edits,
      text[..correction.span.start],
      text[..correction.span.end],
      reached.record.text,
      made.record.text,
    )
    done = correction.span.end
  }

  made.record.text.extend(text[done..])
  proof is_reordered(changes_of(made.edits), all, order)
  made
}

// Reads a replacement, and adds it at the end of the text.
fn Splice.add(edit self, correction: Correction, index: Int) {
  proved require @is_sound()
  claim @is_sound() and (old @record.text).is_prefix_of(@record.text)
  claim @edits.last() is some(last)
    and @edits == old @edits + [last]
    and last.change() == of_correction(correction)
    and last.after.start == (old @record.text).size
    and last.after.end == @record.text.size

  parsed = reader.read(correction.replacement.char_list())
  start = @record.text.size
  append(edit @record, parsed.record)
  @edits.push(Edit {
    before: correction.span,
    after: Span { start, end: @record.text.size },
    is_respelling: correction.is_respelling,
  })

  first_note = @notes.size
  for note in parsed.record.loose_notes {
    loose = LooseNote { ..note, at: start + note.at }
    @notes.push(TracedNote { loose, origin: correction.span.start })
  }

  first_problem = @problems.size
  for problem in parsed.problems { @problems.push(ReplacementProblem { index, problem }) }
  for mismatch in parsed.mismatches {
    @notes[first_note + mismatch.note].report = first_problem + mismatch.problem
  }
}

// Adds another record's text, and all of its annotations but the loose notes.
fn append(edit record: Record, more: Record) {
  proved require is_ready(record), is_ready(more)
  claim is_ready(record) and record.text == old record.text + more.text
  claim record.loose_notes == old record.loose_notes
  claim every gloss in record.glosses {
    (old record.glosses).has(gloss) or (old record.text).size <= gloss.span.start
  }

  claim every glyph in record.glyphs {
    (old record.glyphs).has(glyph) or (old record.text).size <= glyph.at
  }

  offset = record.text.size
  record.text.extend(more.text)
  for gloss in more.glosses {
    record.glosses.push(Gloss { ..gloss, span: gloss.span.shifted(offset) })
  }

  for emphasis in more.emphases {
    record.emphases.push(Emphasis { ..emphasis, span: emphasis.span.shifted(offset) })
  }

  for glyph in more.glyphs { record.glyphs.push(Glyph { ..glyph, at: glyph.at + offset }) }
}

data Listed { index: Int, span: Span }

// Returns the corrections' indexes, in the order that their replacements have in the text.
fn text_order(corrections: [Correction], text_size: Int) -> List<Int> fails BadCorrection {
  claim succeeds == can_be_made(corrections, text_size)
  claim if succeeds {
    is_permutation(result, range_list(0, corrections.size))
      and (every index in result { 0 <= index < corrections.size })
      and every i in 1..result.size {
        corrections[result[i - 1]].span.end <= corrections[result[i]].span.start
      }
  }

  for index, correction in corrections {
    span = correction.span
    if span.end < span.start { fail BadCorrection { fault: :reversed_span, index } }
    if span.start < 0 or span.end > text_size { fail BadCorrection { fault: :outside_text, index } }
  }

  // The sort is stable, so insertions at one place keep the list's order.
  var listed =
    List.filled_by(corrections.size, index => Listed { index, span: corrections[index].span })
  prove listed.map(one => one.index) == range_list(0, corrections.size)
  listed.sort_by(one => (one.span.start, one.span.end))
  for i in 1..listed.size {
    invariant every k in 0..min(i, listed.size) {
      every j in 0..k { listed[j].span.end <= listed[k].span.start }
    }

    span = listed[i].span
    if span.start < listed[i - 1].span.end {
      fault: Fault = if span.is_empty() { :insertion_in_span } else { :overlapping_spans }
      fail BadCorrection { fault, index: listed[i].index }
    }
  }

  listed.map(one => one.index)
}
