// Finds where a place in the old text is in the corrected one. Each function takes the edits in the
// text's order, and searches them by halves.

import ./records { Span }

// A correction that has been made: its span in the old text, and its replacement's in the new.
pub data Edit { before: Span, after: Span, is_respelling: Bool }

// Where a place ends up if just these edits come before it. One that's inside the last edit's span
// goes to the end of its replacement.
fn place_after(earlier: [Edit], at: Int) -> Int {
  last = earlier.last() else return at
  last.after.end + max(at - last.before.end, 0)
}

// Where the character at `at` is now, unless it was replaced.
pub fn moved_char(edits: [Edit], at: Int) -> Int? {
  count = edits.partition_point(one => one.before.end <= at)
  if count < edits.size and edits[count].before.start <= at { return none }
  place_after(edits[..count], at)
}

// Where a loose note goes: before the text of any edit that starts at its place, and after that of
// one that starts earlier.
pub fn moved_note(edits: [Edit], at: Int) -> Int {
  place_after(edits[..edits.partition_point(one => one.before.start < at)], at)
}

// Covers what's left of a span's characters, and the text of each edit that's inside it. It's none
// if that comes to nothing.
pub fn moved_span(edits: [Edit], span: Span) -> Span? {
  start = moved_start(edits, span.start)
  end = moved_end(edits, span.end)
  if start < end { Span { start, end } } else { none }
}

// A span starts after any insertions at its start, and any edit that reaches in from before it.
fn moved_start(edits: [Edit], start: Int) -> Int {
  count = edits.partition_point(one => one.before.start < start or one.before.end <= start)
  place_after(edits[..count], start)
}

// It ends before any insertions at its end, and any edit that reaches out past it.
fn moved_end(edits: [Edit], end: Int) -> Int {
  count = edits.partition_point(one => one.before.start < end and one.before.end <= end)
  if count < edits.size and edits[count].before.start < end { return edits[count].after.start }
  place_after(edits[..count], end)
}

// The edits that replace any of a span's characters, or insert between two of them.
pub fn meeting(edits: [Edit], span: Span) -> [Edit] {
  later = edits[edits.partition_point(one => one.before.end <= span.start)..]
  later[..later.partition_point(one => one.before.start < span.end)]
}
