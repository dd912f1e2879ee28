// What a list of corrections means, for claims to use. None of this runs, and none of it depends on
// the list's order.

import ../records { Emphasis, Gloss, Glyph, LooseNote, Record, Span }
import ../splicing { Correction }
import ./grammar { breaks_line }
import ./meaning

// A correction, with just the size of its replacement's text.
pub spec data Change { start: Int, end: Int, size: Int, is_respelling: Bool }

pub spec fn of_correction(correction: Correction) -> Change {
  Change {
    start: correction.span.start,
    end: correction.span.end,
    size: meaning.of_manuscript(correction.replacement.char_list()).text.size,
    is_respelling: correction.is_respelling,
  }
}

// Whether each span is in the text, no two share a character, and no insertion is within a span.
pub spec fn can_be_made(corrections: [Correction], text_size: Int) -> Bool {
  (every one in corrections { 0 <= one.span.start <= one.span.end <= text_size })
    and every j in 0..corrections.size {
      every i in 0..j { not clash(corrections[i].span, corrections[j].span) }
    }
}

pub spec fn clash(a: Span, b: Span) -> Bool { a.start < b.end and b.start < a.end }

pub spec fn is_replaced(changes: [Change], at: Int) -> Bool {
  any one in changes { one.start <= at < one.end }
}

// Where something that began at `at` begins now. So it's also the place of the character that was
// at `at`, unless that was replaced.
pub spec fn new_start(changes: [Change], at: Int) -> Int {
  at + changes.sum(one => one.start_shift(at))
}

// Where something that ended at `at` ends now.
pub spec fn new_end(changes: [Change], at: Int) -> Int {
  at + changes.sum(one => one.end_shift(at))
}

// Where a loose note that stood at `at` stands now.
pub spec fn new_note_place(changes: [Change], at: Int) -> Int {
  at + changes.sum(one => one.note_shift(at))
}

// Each of those moves back by the characters that are cut before it, and on by the replacements
// that go before it.
pub spec fn Change.start_shift(self, at: Int) -> Int {
  (if @start < at or @end <= at { @size } else { 0 }) - @cut_before(at)
}

pub spec fn Change.end_shift(self, at: Int) -> Int {
  (if @start < at and @end <= at { @size } else { 0 }) - @cut_before(at)
}

pub spec fn Change.note_shift(self, at: Int) -> Int {
  (if @start < at { @size } else { 0 }) - @cut_before(at)
}

spec fn Change.cut_before(self, at: Int) -> Int { min(@end, at) - min(@start, at) }

// Whether it replaces any of a span's characters, or puts text between two of them.
pub spec fn Change.touches(self, span: Span) -> Bool {
  @start < span.end and span.start < @end and (@start < @end or @size > 0)
}

pub spec fn is_touched(changes: [Change], span: Span) -> Bool {
  any one in changes { one.touches(span) }
}

// Whether the new text has each character that wasn't replaced, and room for just the replacements.
pub spec fn text_follows(changes: [Change], before: [Char], after: [Char]) -> Bool {
  after.size == new_start(changes, before.size) and every at in 0..before.size {
    is_replaced(changes, at) or after.get(new_start(changes, at)) == before[at]
  }
}

// Whether each span that isn't touched has the same characters in its new place.
pub spec fn untouched_spans_follow(changes: [Change], before: [Char], after: [Char]) -> Bool {
  every span: Span {
    if 0 <= span.start < span.end <= before.size and not is_touched(changes, span) {
      start = new_start(changes, span.start)
      end = new_end(changes, span.end)
      0 <= start < end <= after.size and after[start..end] == before[span.start..span.end]
    }
  }
}

// Whether a span of the new text has just the characters that one had in the old.
pub spec fn is_same_place(
  changes: [Change],
  before: [Char],
  span: Span,
  after: [Char],
  moved: Span,
) -> Bool {
  span.is_in(before)
    and moved.is_in(after)
    and moved.start == new_start(changes, span.start)
    and after[moved.start..moved.end] == before[span.start..span.end]
}

// Whether `moved` is the same gloss in its new place, with nothing but respellings inside it.
pub spec fn is_moved_gloss(changes: [Change], gloss: Gloss, moved: Gloss) -> Bool {
  span = gloss.span
  moved.reading == gloss.reading
    and moved.span.start == new_start(changes, span.start)
    and moved.span.end == new_end(changes, span.end)
    and every one in changes {
      if one.touches(span) {
        one.is_respelling and span.start <= one.start and one.end <= span.end
      }
    }
}

// Each gloss is moved, or else is touched and listed. Any other is on new text alone.
pub spec fn glosses_follow(
  changes: [Change],
  original: Record,
  now: [Gloss],
  removed: [Gloss],
) -> Bool {
  (every gloss in original.glosses {
    removed.has(gloss) or any moved in now { is_moved_gloss(changes, gloss, moved) }
  })
    and (every gloss in removed {
      original.glosses.has(gloss) and is_touched(changes, gloss.span)
    })
    and every one in now {
      is_new_text(changes, original.text.size, one.span.start, one.span.end)
        or any gloss in original.glosses { is_moved_gloss(changes, gloss, one) }
    }
}

// Whether a part of the new text has none of the old text's characters.
pub spec fn is_new_text(changes: [Change], old_size: Int, start: Int, end: Int) -> Bool {
  every at in 0..old_size {
    is_replaced(changes, at) or not start <= new_start(changes, at) < end
  }
}

pub spec fn is_moved_glyph(changes: [Change], glyph: Glyph, moved: Glyph) -> Bool {
  not is_replaced(changes, glyph.at)
    and moved.at == new_start(changes, glyph.at)
    and moved.description == glyph.description
}

// Each glyph stays with its ※, or else that's replaced and it's listed. Any other is on new text.
pub spec fn glyphs_follow(
  changes: [Change],
  original: Record,
  now: [Glyph],
  removed: [Glyph],
) -> Bool {
  (every glyph in original.glyphs {
    removed.has(glyph) or any moved in now { is_moved_glyph(changes, glyph, moved) }
  })
    and (every glyph in removed {
      original.glyphs.has(glyph) and is_replaced(changes, glyph.at)
    })
    and every one in now {
      is_new_text(changes, original.text.size, one.at, one.at + 1)
        or any glyph in original.glyphs { is_moved_glyph(changes, glyph, one) }
    }
}

// Whether `part` is all that one line has of `text[start..end]`.
pub spec fn is_line_of(part: Span, text: [Char], start: Int, end: Int) -> Bool {
  0 <= start <= part.start < part.end <= end <= text.size
    and grammar.is_one_line(text[part.start..part.end])
    and (part.start == start or breaks_line(text[part.start - 1]))
    and (part.end == end or breaks_line(text[part.end]))
}

// Whether `text[start..end]` has an emphasis in this style for each line that has some of it.
pub spec fn is_emphasized(
  text: [Char],
  start: Int,
  end: Int,
  style: records.Style,
  emphases: [Emphasis],
) -> Bool {
  every at in start..end {
    text.get(at) is some('\n' | '\r') or any part in emphases {
      part.style == style
        and part.span.start <= at < part.span.end
        and is_line_of(part.span, text, start, end)
    }
  }
}

pub spec fn has_only_breaks(text: [Char], start: Int, end: Int) -> Bool {
  every at in start..end { text.get(at) is some('\n' | '\r') }
}

// Each emphasis covers its new span, line by line. It's listed just if that leaves nothing.
pub spec fn emphases_follow(
  changes: [Change],
  original: [Emphasis],
  text: [Char],
  now: [Emphasis],
  removed: [Emphasis],
) -> Bool {
  (every emphasis in removed { original.has(emphasis) }) and every emphasis in original {
    start = new_start(changes, emphasis.span.start)
    end = new_end(changes, emphasis.span.end)
    is_emphasized(text, start, end, emphasis.style, now)
      and removed.has(emphasis) == has_only_breaks(text, start, end)
  }
}

// Each loose note is in its new place: as emphasis if it quotes the text there, and otherwise
// loose.
pub spec fn notes_follow(changes: [Change], notes: [LooseNote], now: Record) -> Bool {
  every note in notes {
    meaning.of_record(now).has_note(new_note_place(changes, note.at), note.body)
  }
}

// Whether it changes some text at a note's place. A respelling has to be on both sides of it.
pub spec fn Change.disturbs(self, at: Int) -> Bool {
  if @is_respelling {
    @start < at < @end
  } else {
    @start <= at <= @end and (@start < @end or @size > 0)
  }
}

pub spec fn is_disturbed(changes: [Change], at: Int) -> Bool {
  any one in changes { one.disturbs(at) }
}

// Whether a note's quotation matches the new text just if it matched the old.
pub spec fn matches_alike(
  changes: [Change],
  original: Record,
  now: Record,
  note: LooseNote,
) -> Bool {
  meaning.of_record(now).matches_at(new_note_place(changes, note.at), note.body)
    == meaning.of_record(original).matches_at(note.at, note.body)
}

pub spec fn needs_check(changes: [Change], original: Record, now: Record, note: LooseNote) -> Bool {
  is_disturbed(changes, note.at) or not matches_alike(changes, original, now, note)
}

// Whether the list has just the record's loose notes that need checking, in the text's order.
pub spec fn lists_notes(
  changes: [Change],
  original: Record,
  now: Record,
  listed: [LooseNote],
) -> Bool {
  is_permutation(
    listed,
    original.loose_notes.filter(note => needs_check(changes, original, now, note)),
  ) and every i in 1..listed.size { listed[i - 1].at <= listed[i].at }
}

// Whether a note that stood at `at` has the same character on each side, or the same end of the
// text, unless there's a respelling on that side.
pub spec fn keeps_neighbors(changes: [Change], before: [Char], at: Int, after: [Char]) -> Bool {
  place = new_note_place(changes, at)
  (after.get(place - 1) == before.get(at - 1)
      or any one in changes { one.is_respelling and one.start < one.end == at })
    and (after.get(place) == before.get(at)
      or any one in changes { one.is_respelling and one.start == at })
}
