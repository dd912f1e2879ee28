// Corrects a record's text, and has its annotations follow.

import ./edits { Edit, meeting, moved_char, moved_note, moved_span }
import ./notation { is_line_break, request_in }
import ./reader { emphasis_from }
import ./records { Emphasis, Gloss, Glyph, LooseNote, Record, Span }
import ./refusals { Refusal }
import ./splicing { BadCorrection, Correction, ReplacementProblem, TracedNote }

// The annotations that were taken out, as they were and with their places in the old text.
pub data Removed {
  glosses: List<Gloss> = [],
  emphases: List<Emphasis> = [],
  glyphs: List<Glyph> = [],
}

pub data Corrected { record: Record, removed: Removed, problems: List<ReplacementProblem> }

pub fn correct(record: Record, corrections: [Correction]) -> Corrected
    fails Refusal | BadCorrection {
  ordered = record.ordered()
  refusals.check(ordered)
  splice = splicing.splice(record.text, corrections)

  var corrected = take splice.record, removed = Removed {}
  removed.glosses = add_glosses(edit corrected, ordered.glosses, splice.edits)
  removed.glyphs = add_glyphs(edit corrected, ordered.glyphs, splice.edits)
  removed.emphases = add_emphases(edit corrected, ordered.emphases, splice.edits)
  problems = remaining_problems(splice.problems, splice.notes, corrected)
  add_notes(edit corrected, merged_notes(ordered.loose_notes, splice.edits, splice.notes))

  // That's the order in which they'd be read.
  corrected.emphases.sort_by_int(emphasis => emphasis.span.end)
  Corrected { record: corrected, removed, problems }
}

// Adds the old record's glosses to the replacements' own, and returns those that are removed.
fn add_glosses(edit corrected: Record, glosses: [Gloss], edits: [Edit]) -> List<Gloss> {
  var kept = List<Gloss>(), removed = List<Gloss>()
  for gloss in glosses {
    if gloss_span(gloss.span, edits, corrected) is some(span) {
      kept.push(Gloss { ..gloss, span })
    } else {
      removed.push(gloss)
    }
  }

  corrected.glosses.append(kept)
  corrected.glosses.sort_by_int(gloss => gloss.span.start)
  removed
}

// Where a gloss goes among the replacements' own, unless it's removed.
fn gloss_span(span: Span, edits: [Edit], spliced: Record) -> Span? {
  if meeting(edits, span).any(one => may_change_reading(one, span)) { return none }

  moved = try moved_span(edits, span)
  if spliced.text[moved.start..moved.end].any(is_line_break) { return none }

  next = spliced.glosses.partition_point(gloss => gloss.span.end <= moved.start)
  if next < spliced.glosses.size and spliced.glosses[next].span.start < moved.end { return none }
  moved
}

// Whether an edit that meets a word changes its text, other than by a respelling inside it.
fn may_change_reading(one: Edit, word: Span) -> Bool {
  if one.before.is_empty() and one.after.is_empty() { return false }
  not (one.is_respelling and word.start <= one.before.start and one.before.end <= word.end)
}

// Adds the old record's glyphs to the replacements' own, and returns those that are removed.
fn add_glyphs(edit corrected: Record, glyphs: [Glyph], edits: [Edit]) -> List<Glyph> {
  var removed = List<Glyph>()
  for glyph in glyphs {
    if moved_char(edits, glyph.at) is some(at) {
      corrected.glyphs.push(Glyph { ..glyph, at })
    } else {
      removed.push(glyph)
    }
  }

  corrected.glyphs.sort_by_int(glyph => glyph.at)
  removed
}

// Puts the old record's emphases before the replacements' own, and returns those that are removed.
fn add_emphases(edit corrected: Record, emphases: [Emphasis], edits: [Edit]) -> List<Emphasis> {
  var kept = List<Emphasis>(), removed = List<Emphasis>()
  for emphasis in emphases {
    count = kept.size
    if moved_span(edits, emphasis.span) is some(span) {
      add_by_line(edit kept, Emphasis { ..emphasis, span }, corrected.text)
    }

    if kept.size == count { removed.push(emphasis) }
  }

  corrected.emphases = kept + corrected.emphases
  removed
}

// Adds one emphasis for each line that has some of this one's characters.
fn add_by_line(edit emphases: List<Emphasis>, whole: Emphasis, text: [Char]) {
  var start = whole.span.start
  while start < whole.span.end {
    rest = text[start..whole.span.end]
    end = start + (rest.find_where(is_line_break) else rest.size)
    if start < end {
      emphases.push(Emphasis { ..whole, span: Span { start, end } })
    }

    start = end + 1
  }
}

// Moves the old record's loose notes, and puts them in order among the replacements' own.
fn merged_notes(notes: [LooseNote], edits: [Edit], added: [TracedNote]) -> List<LooseNote> {
  var merged = notes.map(note => TracedNote {
    origin: note.at,
    loose: LooseNote { ..note, at: moved_note(edits, note.at) },
  })

  // The sort is stable, so a note at an edit's start stays before that edit's own.
  merged.extend(added)
  merged.sort_by_int(note => note.origin)
  merged.map(note => note.loose)
}

// Adds each note as it would be read: as emphasis if its quotation matches, and otherwise loose.
fn add_notes(edit corrected: Record, notes: [LooseNote]) {
  for note in notes {
    if emphasis_from(note, corrected) is some(emphasis) {
      corrected.emphases.push(emphasis)
    } else {
      corrected.loose_notes.push(note)
    }
  }
}

// The replacements' problems in the list's order, without those of notes that now match.
fn remaining_problems(
  problems: [ReplacementProblem],
  notes: [TracedNote],
  corrected: Record,
) -> List<ReplacementProblem> {
  // Reading reports one unmatched quotation for each request that it leaves loose, in order.
  requests = notes.filter(note => request_in(note.loose.body) is not none)
  var remaining = List<ReplacementProblem>(), seen = 0
  for found in problems {
    if found.problem.kind == :unmatched_quotation {
      seen += 1
      if emphasis_from(requests[seen - 1].loose, corrected) is not none { continue }
    }

    remaining.push(found)
  }

  remaining.sort_by_int(found => found.index)
  remaining
}
