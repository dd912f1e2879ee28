// Lemmas about correcting.

part of correcting

// A loose note that doesn't match is still loose when it's read again.
pub proof fn settled_reads_back(reread: Record, record: Record) {
  require reread.text == record.text, is_permutation(reread.glyphs, record.glyphs)
  require every note in record.loose_notes {
    meaning.of_record(reread).has_note(note.at, note.body)
  }

  claim if is_settled(record) {
    every note in record.loose_notes { reread.loose_notes.has(note) }
  }
}

// There's no reason to remove a gloss that isn't touched.
proof fn untouched_gloss_fits(edits: [Edit], before: [Char], spliced: Record, span: Span) {
  spec start = new_start(changes_of(edits), span.start)
  spec end = new_end(changes_of(edits), span.end)

  require lead_from(edits, before, spliced.text), is_in_one_line(span, before)
  require not is_touched(changes_of(edits), span)
  require every own in spliced.glosses {
    own.span.start < own.span.end and are_added(edits, own.span.start, own.span.end)
  }

  claim 0 <= start < end <= spliced.text.size and grammar.is_one_line(spliced.text[start..end])
  claim every own in spliced.glosses { own.span.end <= start or end <= own.span.start }
  claim every one in edits {
    not (changes.clash(one.before, span) and may_change_reading(one, span))
  }

  untouched_is_kept(edits, before, spliced.text, span)
  prove every own in spliced.glosses {
    place = max(start, own.span.start)
    place >= own.span.end or are_added(edits, place, place + 1)
  }
}

// It does no harm to add emphases, or reorder them.
proof fn more_emphases_follow(
  all: [Change],
  original: [Emphasis],
  text: [Char],
  some_now: [Emphasis],
  now: [Emphasis],
  removed: [Emphasis],
) {
  require emphases_follow(all, original, text, some_now, removed),
    every one in some_now { now.has(one) }
  claim emphases_follow(all, original, text, now, removed)
}

proof fn one_more_follows(
  all: [Change],
  original: [Emphasis],
  text: [Char],
  earlier: [Emphasis],
  now: [Emphasis],
  listed: [Emphasis],
  removed: [Emphasis],
) {
  require original.size > 0

  spec last = original[original.size - 1]
  spec start = new_start(all, last.span.start)
  spec end = new_end(all, last.span.end)

  require emphases_follow(all, original[..original.size - 1], text, earlier, listed),
    earlier.is_prefix_of(now)
  require is_emphasized(text, start, end, last.style, now)
  require removed == if has_only_breaks(text, start, end) { listed + [last] } else { listed }

  claim emphases_follow(all, original, text, now, removed)
}

proof fn sorting_keeps_notes(all: [Change], notes: [LooseNote], unsorted: Record, sorted: Record) {
  require notes_follow(all, notes, unsorted), is_permutation(sorted.emphases, unsorted.emphases)
  require sorted == Record { ..unsorted, emphases: sorted.emphases }
  claim notes_follow(all, notes, sorted)
}

// What holds of the changes in the text's order holds of them in the list's.
proof fn order_is_ignored(sorted: [Change], all: [Change], original: Record, corrected: Corrected) {
  require is_permutation(sorted, all), follows(sorted, original, corrected)
  claim follows(all, original, corrected)

  prove every at: Int {
    new_start(sorted, at) == new_start(all, at)
      and new_end(sorted, at) == new_end(all, at)
      and new_note_place(sorted, at) == new_note_place(all, at)
      and is_replaced(sorted, at) == is_replaced(all, at)
  }

  prove every span: Span { is_touched(sorted, span) == is_touched(all, span) }
}

// An emphasis that isn't touched has no line break, so it's still in one piece.
pub proof fn emphases_stay_whole(all: [Change], original: Record, corrected: Corrected) {
  require follows(all, original, corrected),
    every emphasis in original.emphases { is_in_one_line(emphasis.span, original.text) }
  claim every emphasis in original.emphases {
    is_touched(all, emphasis.span) or any kept in corrected.record.emphases {
      kept.style == emphasis.style
        and changes.is_same_place(
          all, original.text, emphasis.span, corrected.record.text, kept.span,
        )
    }
  }
}

// Only a correction that disturbs a note, or a respelling, changes the text beside it.
pub proof fn neighbors_stay(all: [Change], before: [Char], at: Int, after: [Char]) {
  require changes.text_follows(all, before, after), 0 <= at <= before.size
  require every one in all { 0 <= one.start <= one.end <= before.size and one.size >= 0 }
  claim changes.is_disturbed(all, at) or changes.keeps_neighbors(all, before, at, after)

  if not changes.is_disturbed(all, at) {
    if not all.any(one => one.is_respelling and one.start == at) {
      sum_same(all, one => one.note_shift(at), one => one.start_shift(at))
    }

    if at > 0 and not all.any(one => one.is_respelling and one.start < one.end == at) {
      sum_same(all, one => one.note_shift(at), one => one.start_shift(at - 1))
    }
  }
}

// The order of a record's glyphs has no bearing on which notes are listed.
pub proof fn ordering_lists_alike(
  all: [Change],
  record: Record,
  ordered: Record,
  corrected: Corrected,
) {
  require ordered.text == record.text, ordered.loose_notes == record.loose_notes
  require is_permutation(ordered.glyphs, record.glyphs)
  require changes.lists_notes(all, ordered, corrected.record, corrected.notes_to_check)
  claim changes.lists_notes(all, record, corrected.record, corrected.notes_to_check)

  prove every note in record.loose_notes {
    meaning.of_record(ordered).matches_at(note.at, note.body)
      == meaning.of_record(record).matches_at(note.at, note.body)
  }
}
