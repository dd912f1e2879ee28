// Finds the loose notes that an editor has to check after a list of corrections.

import ./edits { Edit, are_in_order, changes_of, lead_from, moved_note }
import ./quotations { quotation_in }
import ./records { LooseNote, Record, Span, glyphs_are_apart }
import ./refusals { is_ready }
import ./rules/changes { is_disturbed, needs_check }

// Returns them as they were, in the order in which they'd be written.
pub fn find(original: Record, edits: [Edit], corrected: Record) -> List<LooseNote> {
  proved require is_ready(original),
    is_ready(corrected),
    lead_from(edits, original.text, corrected.text)
  claim changes.lists_notes(changes_of(edits), original, corrected, result)

  places = disturbed_places(edits)
  var listed = List<LooseNote>()
  for i, note in original.loose_notes {
    invariant listed == original.loose_notes[..i].filter(
      one => needs_check(changes_of(edits), original, corrected, one)
    )

    if is_among(places, note.at) or not matches_alike(note, original, edits, corrected) {
      listed.push(note)
    }
  }

  listed.sort_by_int(note => note.at)
  listed
}

// Whether a note's quotation, if it has one, matches the corrected text just if it matched the old.
fn matches_alike(note: LooseNote, original: Record, edits: [Edit], corrected: Record) -> Bool {
  proved require glyphs_are_apart(original.glyphs), glyphs_are_apart(corrected.glyphs)
  proved require lead_from(edits, original.text, corrected.text), 0 <= note.at <= original.text.size
  claim result == changes.matches_alike(changes_of(edits), original, corrected, note)

  quotation = quotation_in(note.body) else return true
  quotations.matches_at(quotation, original, note.at)
    == quotations.matches_at(quotation, corrected, moved_note(edits, note.at))
}

// Whether the spans' starts are in order, and so are their ends.
spec fn are_sorted(spans: [Span]) -> Bool {
  every j in 0..spans.size {
    every i in 0..j {
      spans[i].start <= spans[j].start and spans[i].end <= spans[j].end
    }
  }
}

spec fn covers(spans: [Span], at: Int) -> Bool {
  any span in spans { span.start <= at < span.end }
}

// The places in the old text at which a note is disturbed. Edits that disturb none are left out, so
// that the rest can be searched by halves, however many fall in one place.
fn disturbed_places(edits: [Edit]) -> List<Span> {
  proved require are_in_order(edits), every one in edits { one.before.end <= Size.largest() }
  claim are_sorted(result)
  claim every at: Int { covers(result, at) == is_disturbed(changes_of(edits), at) }

  edits.map(places_of).filter(span => span.start < span.end)
}

// An edit disturbs the places inside its span. Unless it's a respelling or changes no text, it
// disturbs those at its edges too.
fn places_of(one: Edit) -> Span {
  proved require 0 <= one.before.start <= one.before.end <= Size.largest()

  if one.is_respelling or (one.before.is_empty() and one.after.is_empty()) {
    Span { start: one.before.start + 1, end: one.before.end }
  } else {
    Span { start: one.before.start, end: one.before.end + 1 }
  }
}

fn is_among(spans: [Span], at: Int) -> Bool {
  proved require are_sorted(spans)
  claim result == covers(spans, at)

  next = spans.partition_point(span => span.end <= at)
  next < spans.size and spans[next].start <= at
}
