// Lemmas that find, from the edits in order, the places that changes.stet gives as sums.

part of edits

// How many edits end at or before a place.
spec fn count_ended(edits: [Edit], at: Int) -> Int {
  claim 0 <= result <= edits.size
  claim if are_in_order(edits) {
    every i in 0..edits.size { (i < result) == (edits[i].before.end <= at) }
  }

  edits.find_where(one => one.before.end > at) else edits.size
}

// The same, without the insertions at that place.
spec fn count_passed(edits: [Edit], at: Int) -> Int {
  claim 0 <= result <= edits.size
  claim if are_in_order(edits) {
    every i in 0..edits.size {
      (i < result) == (edits[i].before.start < at and edits[i].before.end <= at)
    }
  }

  edits.find_where(one => one.before.start >= at or one.before.end > at) else edits.size
}

proof fn start_is_found(edits: [Edit], at: Int) {
  require are_in_order(edits)

  spec count = count_ended(edits, at)
  claim new_start(changes_of(edits), at)
    == if count < edits.size and edits[count].before.start < at {
      edits[count].after.end
    } else {
      at + shift(edits, count)
    }

  shifts_add_up(edits, count, one => one.start_shift(at))
}

proof fn end_is_found(edits: [Edit], at: Int) {
  require are_in_order(edits)

  spec count = count_passed(edits, at)
  spec is_within = count < edits.size and edits[count].before.start < at
  claim new_end(changes_of(edits), at)
    == if is_within { edits[count].after.start } else { at + shift(edits, count) }
  claim new_note_place(changes_of(edits), at)
    == if is_within { edits[count].after.end } else { at + shift(edits, count) }

  shifts_add_up(edits, count, one => one.end_shift(at))
  shifts_add_up(edits, count, one => one.note_shift(at))
}

// If the first few edits count in full, and only one more counts at all, the sum is simple.
proof fn shifts_add_up(edits: [Edit], count: Int, shift_by: fn(Change) -> Int) {
  spec all = changes_of(edits)

  require are_in_order(edits), 0 <= count <= edits.size
  require every i in 0..count {
    shift_by(all[i]) == all[i].size - (all[i].end - all[i].start)
  }

  require every i in count + 1..edits.size { shift_by(all[i]) == 0 }
  decreases edits.size

  claim all.sum(shift_by)
    == shift(edits, count) + if count < edits.size { shift_by(all[count]) } else { 0 }

  if edits.size > 0 {
    last = edits.size - 1
    shifts_add_up(edits[..last], min(count, last), shift_by)
  }
}

// An edit at the end of both texts goes on from the others.
pub proof fn one_more_leads(
  earlier: [Edit],
  edits: [Edit],
  before: [Char],
  more_before: [Char],
  after: [Char],
  more_after: [Char],
) {
  require lead_from(earlier, before, after), more_after.size <= Size.largest()
  require before.is_prefix_of(more_before), after.is_prefix_of(more_after)
  require edits.last() is some(last)
    and edits == earlier + [last]
    and last.before.start == before.size
    and last.before.end == more_before.size
    and last.after.start == after.size
    and last.after.end == more_after.size
  claim lead_from(edits, more_before, more_after)
}

// Each place in the old text has its places in the new.
pub proof fn places_are_inside(edits: [Edit], before: [Char], after: [Char], at: Int) {
  require lead_from(edits, before, after), 0 <= at <= before.size
  claim 0 <= new_start(changes_of(edits), at) <= after.size
  claim 0 <= new_end(changes_of(edits), at) <= after.size
  claim 0 <= new_note_place(changes_of(edits), at) <= after.size

  start_is_found(edits, at)
  end_is_found(edits, at)
}

// Things that were apart stay apart.
pub proof fn order_is_kept(edits: [Edit], end: Int, start: Int) {
  require are_in_order(edits), end <= start
  claim new_end(changes_of(edits), end) <= new_start(changes_of(edits), start)

  start_is_found(edits, start)
  end_is_found(edits, end)
}

// A character that isn't replaced has a place of its own, outside every replacement.
pub proof fn char_is_kept(edits: [Edit], before: [Char], after: [Char], at: Int) {
  spec place = new_start(changes_of(edits), at)

  require lead_from(edits, before, after), 0 <= at < before.size
  require not is_replaced(changes_of(edits), at)

  claim after.get(place) == before[at] and not are_added(edits, place, place + 1)
  claim new_end(changes_of(edits), at + 1) == place + 1

  start_is_found(edits, at)
  end_is_found(edits, at + 1)
  prove is_in_gap(edits, count_ended(edits, at), at)
}

pub proof fn text_is_kept(edits: [Edit], before: [Char], after: [Char]) {
  spec all = changes_of(edits)

  require lead_from(edits, before, after)

  claim changes.text_follows(all, before, after)
    and changes.untouched_spans_follow(all, before, after)

  prove every span: Span {
    if 0 <= span.start < span.end <= before.size and not changes.is_touched(all, span) {
      start = new_start(all, span.start)
      end = new_end(all, span.end)
      0 <= start < end <= after.size and after[start..end] == before[span.start..span.end]
    }
  } by {
    untouched_is_kept(edits, before, after, span)
  }

  start_is_found(edits, before.size)
  prove every at in 0..before.size {
    if not is_replaced(all, at) { after.get(new_start(all, at)) == before[at] }
  } by {
    char_is_kept(edits, before, after, at)
  }
}

pub proof fn added_text_is_new(edits: [Edit], before: [Char], after: [Char], start: Int, end: Int) {
  spec all = changes_of(edits)

  require lead_from(edits, before, after), are_added(edits, start, end)

  claim changes.is_new_text(all, before.size, start, end)

  prove every at in 0..before.size {
    if not is_replaced(all, at) { not start <= new_start(all, at) < end }
  } by {
    char_is_kept(edits, before, after, at)
  }
}

// A span that isn't touched moves as a whole, and takes in no new text.
pub proof fn untouched_is_kept(edits: [Edit], before: [Char], after: [Char], span: Span) {
  spec all = changes_of(edits)
  spec start = new_start(all, span.start)
  spec end = new_end(all, span.end)

  require lead_from(edits, before, after), 0 <= span.start < span.end <= before.size
  require not changes.is_touched(all, span)

  claim 0 <= start < end <= after.size and after[start..end] == before[span.start..span.end]
  claim every place in start..end { not are_added(edits, place, place + 1) }

  prove every place in start..start + span.end - span.start {
    after.get(place) == before[place - start + span.start]
      and not are_added(edits, place, place + 1)
  } by {
    moves_with_start(edits, span, place - start + span.start)
    char_is_kept(edits, before, after, place - start + span.start)
  }

  moves_with_start(edits, span, span.end - 1)
  char_is_kept(edits, before, after, span.end - 1)
}

proof fn moves_with_start(edits: [Edit], span: Span, at: Int) {
  spec all = changes_of(edits)

  require are_in_order(edits), span.start <= at < span.end, not changes.is_touched(all, span)

  claim not is_replaced(all, at)
    and new_start(all, at) == new_start(all, span.start) + at - span.start
}
