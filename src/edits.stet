// Finds where a place in the old text is in the corrected one. Each function takes the edits in the
// text's order, and searches them by halves.

part proofs/edits

import ./records { Span }
import ./rules/changes { Change, is_replaced, new_end, new_note_place, new_start }

// A correction that has been made: its span in the old text, and its replacement's in the new.
pub data Edit { before: Span, after: Span, is_respelling: Bool }

pub spec fn Edit.change(self) -> Change {
  Change {
    start: @before.start,
    end: @before.end,
    size: @after.end - @after.start,
    is_respelling: @is_respelling,
  }
}

pub spec fn changes_of(edits: [Edit]) -> [Change] { edits.map(one => one.change()) }

// How far the first few edits move the text that's after them.
pub spec fn shift(edits: [Edit], count: Int) -> Int {
  if 0 < count <= edits.size { edits[count - 1].after.end - edits[count - 1].before.end } else { 0 }
}

// Whether the edits are in order in both texts, with as many characters between them in each.
pub spec fn are_in_order(edits: [Edit]) -> Bool {
  (every one in edits {
    0 <= one.before.start <= one.before.end
      and 0 <= one.after.start <= one.after.end <= Size.largest()
  })
    and (every i in 0..edits.size {
      edits[i].after.start == edits[i].before.start + shift(edits, i)
    })
    and every j in 0..edits.size {
      every i in 0..j {
        edits[i].before.end <= edits[j].before.start and edits[i].after.end <= edits[j].after.start
      }
    }
}

// Whether the edits turn one text into the other, and leave the characters between them as they
// were.
pub spec fn lead_from(edits: [Edit], before: [Char], after: [Char]) -> Bool {
  are_in_order(edits)
    and (every one in edits {
      one.before.end <= before.size and one.after.end <= after.size
    })
    and after.size == before.size + shift(edits, edits.size)
    and every count in 0..=edits.size {
      every at in 0..before.size {
        if is_in_gap(edits, count, at) { after.get(at + shift(edits, count)) == before[at] }
      }
    }
}

// Whether a character of the old text is after the first few edits, and before the rest.
pub spec fn is_in_gap(edits: [Edit], count: Int, at: Int) -> Bool {
  0 <= count <= edits.size
    and (count == 0 or edits[count - 1].before.end <= at)
    and (count == edits.size or at < edits[count].before.start)
}

// Whether some characters of the new text are all from one replacement.
pub spec fn are_added(edits: [Edit], start: Int, end: Int) -> Bool {
  any one in edits { one.after.start <= start and end <= one.after.end }
}

// Where a place ends up if just these edits come before it. One that's inside the last edit's span
// goes to the end of its replacement.
fn place_after(earlier: [Edit], at: Size) -> Int {
  proved require every one in earlier { 0 <= one.before.end and one.after.end <= Size.largest() }

  last = earlier.last() else return at
  last.after.end + max(at - last.before.end, 0)
}

// Where the character at `at` is now, unless it was replaced.
pub fn moved_char(edits: [Edit], at: Size) -> Int? {
  proved require are_in_order(edits)
  claim (result is none) == is_replaced(changes_of(edits), at)
  claim if result is some(place) { place == new_start(changes_of(edits), at) }

  proof start_is_found(edits, at)
  count = edits.partition_point(one => one.before.end <= at)
  if count < edits.size and edits[count].before.start <= at { return none }
  place_after(edits[..count], at)
}

// Where a loose note goes: before the text of any edit that starts at its place, and after that of
// one that starts earlier.
pub fn moved_note(edits: [Edit], at: Size) -> Int {
  proved require are_in_order(edits)
  claim result == new_note_place(changes_of(edits), at)

  proof end_is_found(edits, at)
  place_after(edits[..edits.partition_point(one => one.before.start < at)], at)
}

// Covers what's left of a span's characters, and the text of each edit that's inside it. It's none
// if that comes to nothing.
pub fn moved_span(edits: [Edit], span: Span) -> Span? {
  proved require are_in_order(edits), 0 <= span.start <= span.end <= Size.largest()

  spec from = new_start(changes_of(edits), span.start)
  spec to = new_end(changes_of(edits), span.end)
  claim (result is not none) == (from < to)
  claim if result is some(moved) { moved.start == from and moved.end == to }

  start = moved_start(edits, span.start)
  end = moved_end(edits, span.end)
  if start < end { Span { start, end } } else { none }
}

// A span starts after any insertions at its start, and any edit that reaches in from before it.
fn moved_start(edits: [Edit], start: Size) -> Int {
  proved require are_in_order(edits)
  claim result == new_start(changes_of(edits), start)

  proof start_is_found(edits, start)
  count = edits.partition_point(one => one.before.start < start or one.before.end <= start)
  place_after(edits[..count], start)
}

// It ends before any insertions at its end, and any edit that reaches out past it.
fn moved_end(edits: [Edit], end: Size) -> Int {
  proved require are_in_order(edits)
  claim result == new_end(changes_of(edits), end)

  proof end_is_found(edits, end)
  count = edits.partition_point(one => one.before.start < end and one.before.end <= end)
  if count < edits.size and edits[count].before.start < end { return edits[count].after.start }
  place_after(edits[..count], end)
}

// The edits that replace any of a span's characters, or insert between two of them.
pub fn meeting(edits: [Edit], span: Span) -> [Edit] {
  proved require are_in_order(edits)
  claim every one in result { edits.has(one) and changes.clash(one.before, span) }
  claim every one in edits {
    if changes.clash(one.before, span) { result.has(one) }
  }

  later = edits[edits.partition_point(one => one.before.end <= span.start)..]
  later[..later.partition_point(one => one.before.start < span.end)]
}
