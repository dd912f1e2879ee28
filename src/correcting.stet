// Corrects a record's text, and has its annotations follow. The job has four parts:
// - splicing.stet puts the caller's corrections into the text, and records each one as an Edit.
// - edits.stet uses those to find where a place in the old text has gone.
// - This file moves each of the old annotations there, or removes it.
// - notes_to_check.stet then lists the loose notes that may no longer mean what they did.
//
// The claims compare all of that with rules/changes.stet, which never runs. There, a correction is
// a Change.

part proofs/correcting

import ./edits {
  Edit, added_text_is_new, are_added, are_in_order, changes_of, char_is_kept, lead_from, meeting,
  moved_char, moved_note, moved_span, order_is_kept, places_are_inside, text_is_kept,
  untouched_is_kept,
}
import ./notation { is_line_break }
import ./notes_to_check
import ./quotations { emphasis_from }
import ./records {
  Emphasis, Gloss, Glyph, LooseNote, Record, Span, glosses_are_apart, glyphs_are_apart,
}
import ./refusals { Refusal, is_in_one_line, is_ready, is_writable_glyph, overlap }
import ./rules/changes {
  Change, can_be_made, emphases_follow, glosses_follow, glyphs_follow, has_only_breaks,
  is_emphasized, is_line_of, is_moved_gloss, is_moved_glyph, is_new_text, is_replaced, is_touched,
  new_end, new_note_place, new_start, notes_follow,
}
import ./rules/grammar
import ./rules/meaning
import ./splicing { BadCorrection, Correction, ReplacementProblem, Splice, TracedNote }

// The annotations that were taken out, as they were and with their places in the old text.
pub data Removed {
  glosses: List<Gloss> = [],
  emphases: List<Emphasis> = [],
  glyphs: List<Glyph> = [],
}

pub data Corrected {
  record: Record,
  removed: Removed,
  problems: List<ReplacementProblem>,
  // The old record's loose notes that may no longer mean what they did, with their old places.
  notes_to_check: List<LooseNote>,
}

// Whether none of the loose notes would be read as emphasis.
pub spec fn is_settled(record: Record) -> Bool {
  every note in record.loose_notes {
    meaning.of_record(record).emphasis_at(note.at, note.body) is none
  }
}

// Whether the text and each annotation have followed these changes. As a method, it would be part
// of the library's interface, and so would Change.
pub spec fn follows(all: [Change], original: Record, corrected: Corrected) -> Bool {
  now = corrected.record
  removed = corrected.removed
  changes.text_follows(all, original.text, now.text)
    and glosses_follow(all, original, now.glosses, removed.glosses)
    and glyphs_follow(all, original, now.glyphs, removed.glyphs)
    and emphases_follow(all, original.emphases, now.text, now.emphases, removed.emphases)
    and notes_follow(all, original.loose_notes, now)
    and changes.lists_notes(all, original, now, corrected.notes_to_check)
    and changes.untouched_spans_follow(all, original.text, now.text)
}

// The record's glosses and its glyphs have to be in order.
pub fn correct(record: Record, corrections: [Correction]) -> Corrected
    fails Refusal | BadCorrection {
  claim succeeds == (is_ready(record) and can_be_made(corrections, record.text.size))
  claim if succeeds { is_ready(result.record) and is_settled(result.record) }
  claim if succeeds {
    follows(corrections.map(changes.of_correction), record, result)
  }

  refusals.check(record)
  Splice { record: spliced, edits, notes: added, problems } =
    splicing.splice(record.text, corrections)

  var corrected = spliced, removed = Removed {}
  removed.glosses = add_glosses(edit corrected, record, edits)
  removed.glyphs = add_glyphs(edit corrected, record, edits)
  removed.emphases = add_emphases(edit corrected, record, edits)
  notes = merged_notes(record.loose_notes, edits, added)
  prove every note in record.loose_notes {
    0 <= new_note_place(changes_of(edits), note.at) <= corrected.text.size
  } by {
    places_are_inside(edits, record.text, corrected.text, note.at)
  }

  spec moved = corrected.emphases
  remaining = add_notes(edit corrected, notes, problems)
  spec unsorted = corrected

  // That's the order in which they'd be read.
  corrected.emphases.sort_by_int(emphasis => emphasis.span.end)
  listed = notes_to_check.find(record, edits, corrected)
  proof {
    text_is_kept(edits, record.text, corrected.text)
    more_emphases_follow(
      changes_of(edits),
      record.emphases,
      corrected.text,
      moved,
      corrected.emphases,
      removed.emphases,
    )
    sorting_keeps_notes(changes_of(edits), record.loose_notes, unsorted, corrected)
    order_is_ignored(changes_of(edits), corrections.map(changes.of_correction), record, Corrected {
      record: corrected,
      removed,
      problems: remaining,
      notes_to_check: listed,
    })
  }

  Corrected { record: corrected, removed, problems: remaining, notes_to_check: listed }
}

// Adds the old record's glosses to the replacements' own, and returns those that are removed.
fn add_glosses(edit corrected: Record, original: Record, edits: [Edit]) -> List<Gloss> {
  spec all = changes_of(edits)
  spec glosses = original.glosses

  proved require is_ready(original),
    is_ready(corrected),
    lead_from(edits, original.text, corrected.text)
  proved require every own in corrected.glosses { are_added(edits, own.span.start, own.span.end) }
  claim is_ready(corrected) and corrected == Record { ..old corrected, glosses: corrected.glosses }
  claim glosses_follow(all, original, corrected.glosses, result)

  var kept = List<Gloss>(), removed = List<Gloss>()
  for i, gloss in original.glosses {
    invariant every one in glosses[..i] {
      removed.has(one) or any moved in kept { is_moved_gloss(all, one, moved) }
    }

    invariant every moved in kept {
      any one in glosses { is_moved_gloss(all, one, moved) }
    }

    invariant glosses_are_apart(kept, corrected.text.size)
    invariant if kept.last() is some(last) {
      i > 0 and every at in glosses[i - 1].span.end..original.text.size {
        last.span.end <= new_start(all, at)
      }
    }

    proof places_are_inside(edits, original.text, corrected.text, gloss.span.end)
    prove every at in gloss.span.end..original.text.size {
      new_end(all, gloss.span.end) <= new_start(all, at)
    } by {
      order_is_kept(edits, gloss.span.end, at)
    }

    if gloss_span(gloss.span, edits, corrected) is some(span) {
      kept.push(Gloss { ..gloss, span })
    } else {
      prove is_touched(all, gloss.span) by {
        if not is_touched(all, gloss.span) {
          untouched_gloss_fits(edits, original.text, corrected, gloss.span)
        }
      }

      removed.push(gloss)
    }
  }

  prove every own in corrected.glosses {
    is_new_text(all, original.text.size, own.span.start, own.span.end)
  }

  corrected.glosses.append(kept)
  spec unsorted = corrected.glosses
  prove every j in 0..unsorted.size {
    every i in 0..j { not overlap(unsorted[i], unsorted[j]) }
  }

  corrected.glosses.sort_by_int(gloss => gloss.span.start)
  removed
}

// Where a gloss goes among the replacements' own, unless it's removed.
fn gloss_span(span: Span, edits: [Edit], spliced: Record) -> Span? {
  spec start = new_start(changes_of(edits), span.start)
  spec end = new_end(changes_of(edits), span.end)

  proved require are_in_order(edits), 0 <= span.start <= span.end <= Size.largest()
  proved require 0 <= start,
    end <= spliced.text.size,
    glosses_are_apart(spliced.glosses, spliced.text.size)
  claim if result is some(moved) { moved.start == start and moved.end == end }
  claim (result is not none)
    == (start < end
      and grammar.is_one_line(spliced.text[start..end])
      and (every own in spliced.glosses { own.span.end <= start or end <= own.span.start })
      and every one in edits {
        not (changes.clash(one.before, span) and may_change_reading(one, span))
      })

  if meeting(edits, span).any(one => may_change_reading(one, span)) { return none }

  moved = try moved_span(edits, span)
  if spliced.text[moved.start..moved.end].any(is_line_break) { return none }

  next = spliced.glosses.partition_point(gloss => gloss.span.end <= moved.start)
  if next < spliced.glosses.size and spliced.glosses[next].span.start < moved.end { return none }
  moved
}

// Whether an edit that meets a word changes its text, other than by a respelling inside it.
fn may_change_reading(one: Edit, word: Span) -> Bool {
  if one.before.is_empty() and one.after.is_empty() { return false }
  not (one.is_respelling and word.start <= one.before.start and one.before.end <= word.end)
}

// Adds the old record's glyphs to the replacements' own, and returns those that are removed.
fn add_glyphs(edit corrected: Record, original: Record, edits: [Edit]) -> List<Glyph> {
  spec all = changes_of(edits)
  spec glyphs = original.glyphs

  proved require is_ready(original),
    is_ready(corrected),
    lead_from(edits, original.text, corrected.text)
  proved require every glyph in corrected.glyphs { are_added(edits, glyph.at, glyph.at + 1) }
  claim is_ready(corrected) and corrected == Record { ..old corrected, glyphs: corrected.glyphs }
  claim glyphs_follow(all, original, corrected.glyphs, result)

  var kept = List<Glyph>(), removed = List<Glyph>()
  for i, glyph in original.glyphs {
    invariant every one in glyphs[..i] {
      removed.has(one) or any moved in kept { is_moved_glyph(all, one, moved) }
    }

    invariant every moved in kept {
      any one in glyphs { is_moved_glyph(all, one, moved) }
    }

    invariant glyphs_are_apart(kept)
    invariant every one in kept {
      is_writable_glyph(one, corrected.text) and not are_added(edits, one.at, one.at + 1)
    }

    invariant every one in kept {
      i > 0 and every at in glyphs[i - 1].at + 1..original.text.size { one.at < new_start(all, at) }
    }

    if moved_char(edits, glyph.at) is some(at) {
      proof char_is_kept(edits, original.text, corrected.text, glyph.at)
      prove every later in glyph.at + 1..original.text.size { at < new_start(all, later) } by {
        order_is_kept(edits, glyph.at + 1, later)
      }

      kept.push(Glyph { ..glyph, at })
    } else {
      removed.push(glyph)
    }
  }

  prove every own in corrected.glyphs {
    is_new_text(all, original.text.size, own.at, own.at + 1)
  } by {
    added_text_is_new(edits, original.text, corrected.text, own.at, own.at + 1)
  }

  corrected.glyphs.append(kept)
  corrected.glyphs.sort_by_int(glyph => glyph.at)
  removed
}

// Puts the old record's emphases before the replacements' own, and returns those that are removed.
fn add_emphases(edit corrected: Record, original: Record, edits: [Edit]) -> List<Emphasis> {
  proved require is_ready(original),
    is_ready(corrected),
    lead_from(edits, original.text, corrected.text)
  claim is_ready(corrected)
    and corrected == Record { ..old corrected, emphases: corrected.emphases }
  claim emphases_follow(
    changes_of(edits),
    original.emphases,
    corrected.text,
    corrected.emphases,
    result,
  )

  var kept = List<Emphasis>(), removed = List<Emphasis>()
  for i, emphasis in original.emphases {
    invariant emphases_follow(
      changes_of(edits),
      original.emphases[..i],
      corrected.text,
      kept,
      removed,
    )
    invariant every one in kept { is_in_one_line(one.span, corrected.text) }

    proof places_are_inside(edits, original.text, corrected.text, emphasis.span.start)
    proof places_are_inside(edits, original.text, corrected.text, emphasis.span.end)
    count = kept.size
    spec earlier = kept
    spec listed = removed
    if moved_span(edits, emphasis.span) is some(span) {
      add_by_line(edit kept, Emphasis { ..emphasis, span }, corrected.text)
    }

    if kept.size == count { removed.push(emphasis) }
    proof one_more_follows(
      changes_of(edits),
      original.emphases[..i + 1],
      corrected.text,
      earlier,
      kept,
      listed,
      removed,
    )
  }

  proof more_emphases_follow(
    changes_of(edits),
    original.emphases,
    corrected.text,
    kept,
    kept + corrected.emphases,
    removed,
  )
  corrected.emphases = kept + corrected.emphases
  removed
}

// Adds one emphasis for each line that has some of this one's characters.
fn add_by_line(edit emphases: List<Emphasis>, whole: Emphasis, text: [Char]) {
  proved require whole.span.is_in(text)
  claim (old emphases).is_prefix_of(emphases)
  claim every i in (old emphases).size..emphases.size { is_in_one_line(emphases[i].span, text) }
  claim is_emphasized(text, whole.span.start, whole.span.end, whole.style, emphases)
  claim (emphases.size == (old emphases).size)
    == has_only_breaks(text, whole.span.start, whole.span.end)

  var start = whole.span.start
  while start < whole.span.end {
    invariant (emphases.size == (old emphases).size)
      == has_only_breaks(text, whole.span.start, min(start, whole.span.end))
    invariant every at in whole.span.start..min(start, whole.span.end) {
      is_line_break(text[at]) or any part in emphases {
        part.style == whole.style
          and part.span.start <= at < part.span.end
          and is_line_of(part.span, text, whole.span.start, whole.span.end)
      }
    }

    rest = text[start..whole.span.end]
    end = start + (rest.find_where(is_line_break) else rest.size)
    if start < end {
      emphases.push(Emphasis { ..whole, span: Span { start, end } })
    }

    start = end + 1
  }
}

// Moves the old record's loose notes, and puts them in order among the replacements' own.
fn merged_notes(notes: [LooseNote], edits: [Edit], added: [TracedNote]) -> List<TracedNote> {
  proved require are_in_order(edits), every note in notes { 0 <= note.at <= Size.largest() }
  claim every one in result {
    added.has(one) or any note in notes {
      one.report is none
        and one.loose.body == note.body
        and one.loose.at == new_note_place(changes_of(edits), note.at)
    }
  }

  claim every note in notes {
    any one in result {
      one.loose.body == note.body and one.loose.at == new_note_place(changes_of(edits), note.at)
    }
  }

  var merged = notes.map(note => TracedNote {
    loose: LooseNote { ..note, at: moved_note(edits, note.at) },
    origin: note.at,
  })

  // The sort is stable, so a note at an edit's start stays before that edit's own.
  merged.extend(added)
  merged.sort_by_int(note => note.origin)
  merged
}

// Adds each note as it would be read: as emphasis if its quotation matches, and otherwise loose.
// Returns the replacements' problems in the list's order, less the reports of notes that now match.
fn add_notes(
  edit corrected: Record,
  notes: [TracedNote],
  problems: [ReplacementProblem],
) -> List<ReplacementProblem> {
  proved require is_ready(corrected), corrected.loose_notes.size == 0
  proved require every note in notes { note.is_sound(corrected.text, problems) }
  claim is_ready(corrected) and is_settled(corrected)
  claim corrected.text == old corrected.text
    and corrected.glosses == old corrected.glosses
    and corrected.glyphs == old corrected.glyphs
  claim (old corrected.emphases).is_prefix_of(corrected.emphases)
  claim every note in notes {
    meaning.of_record(corrected).has_note(note.loose.at, note.loose.body)
  }

  var is_withdrawn = List.filled(problems.size, false)
  for i, note in notes {
    invariant every done in notes[..i] {
      meaning.of_record(corrected).has_note(done.loose.at, done.loose.body)
    }

    if emphasis_from(note.loose, corrected) is some(emphasis) {
      corrected.emphases.push(emphasis)
      if note.report is some(report) { is_withdrawn[report] = true }
    } else {
      corrected.loose_notes.push(note.loose)
    }
  }

  var remaining = List<ReplacementProblem>()
  for i, found in problems {
    if not is_withdrawn[i] { remaining.push(found) }
  }

  remaining.sort_by_int(found => found.index)
  remaining
}
