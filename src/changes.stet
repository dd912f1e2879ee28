// What a list of corrections means, for claims to use. None of this runs, and none of it depends on
// the list's order.

import ./meaning
import ./records { Span }
import ./splicing { Correction }

// A correction, with just the size of its replacement's text.
pub spec data Change { start: Int, end: Int, size: Int, is_respelling: Bool }

pub spec fn of_correction(correction: Correction) -> Change {
  Change {
    start: correction.span.start,
    end: correction.span.end,
    size: meaning.of_manuscript(correction.replacement.char_list()).text.size,
    is_respelling: correction.is_respelling,
  }
}

// Whether each span is in the text, no two share a character, and no insertion is within a span.
pub spec fn can_be_made(corrections: [Correction], text_size: Int) -> Bool {
  (every one in corrections { 0 <= one.span.start <= one.span.end <= text_size })
    and every j in 0..corrections.size {
      every i in 0..j { not clash(corrections[i].span, corrections[j].span) }
    }
}

pub spec fn clash(a: Span, b: Span) -> Bool { a.start < b.end and b.start < a.end }

pub spec fn is_replaced(changes: [Change], at: Int) -> Bool {
  any one in changes { one.start <= at < one.end }
}

// Where something that began at `at` begins now. So it's also the place of the character that was
// at `at`, unless that was replaced.
pub spec fn new_start(changes: [Change], at: Int) -> Int {
  at + changes.sum(one => one.start_shift(at))
}

// Where something that ended at `at` ends now.
pub spec fn new_end(changes: [Change], at: Int) -> Int {
  at + changes.sum(one => one.end_shift(at))
}

// Where a loose note that stood at `at` stands now.
pub spec fn new_note_place(changes: [Change], at: Int) -> Int {
  at + changes.sum(one => one.note_shift(at))
}

// Each of those moves back by the characters that are cut before it, and on by the replacements
// that go before it.
pub spec fn Change.start_shift(self, at: Int) -> Int {
  (if @start < at or @end <= at { @size } else { 0 }) - @cut_before(at)
}

pub spec fn Change.end_shift(self, at: Int) -> Int {
  (if @start < at and @end <= at { @size } else { 0 }) - @cut_before(at)
}

pub spec fn Change.note_shift(self, at: Int) -> Int {
  (if @start < at { @size } else { 0 }) - @cut_before(at)
}

spec fn Change.cut_before(self, at: Int) -> Int { min(@end, at) - min(@start, at) }
