// Turns a record back into a manuscript.

import ./classes { implied_start }
import ./notation { is_line_break }
import ./proofs/round_trip {
  for_glosses, glossing, glyph_of, letters_of, mark_at, notation_of, reading_of, request_of,
}
import ./proofs/written { Placed, spelled, woven }
import ./records { Record, Style }
import ./refusals { Refusal, is_ready }
import ./rules/grammar { Piece, pieces }
import ./rules/meaning { needed_marks }
import ./spelling

// Notation that goes before `text[at]`, or for a glyph, in its place.
data Insertion { at: Size, item: Item }

type Item =
  | loose_note([Char])
  | reading([Char])
  | emphasis([Char], Style)
  | start_mark
  | glyph([Char])

// Where the text goes on after an insertion.
fn Insertion.end(self) -> Int {
  if @item is :glyph(_) { @at + 1 } else { @at }
}

spec fn Insertion.placed(self) -> Placed {
  piece: Piece = match @item {
    :loose_note(body) => :note(body)
    :reading(reading) => :reading(reading)
    :emphasis(quotation, style) => :note(written.of_request(quotation, style))
    :start_mark => :start_mark
    :glyph(description) => :glyph(description)
  }

  Placed { at: @at, piece }
}

spec fn all_placed(list: [Insertion]) -> [Placed] { list.map(insertion => insertion.placed()) }

// The record's glosses and its glyphs have to be in order.
pub fn write(record: Record) -> List<Char> fails Refusal {
  claim succeeds == is_ready(record)
  claim if succeeds {
    meaning.of_manuscript(result).text == record.text
      and meaning.of_manuscript(result).glosses == record.glosses.map(meaning.of_gloss)
      and meaning.of_manuscript(result).glyphs == record.glyphs.map(meaning.of_glyph)
      and meaning.marks_among(pieces(result), 0) == needed_marks(letters_of(record), record.glosses)
  }

  claim if succeeds {
    every emphasis in record.emphases {
      meaning.of_manuscript(result).emphases.has(meaning.of_emphasis(emphasis))
    }
  }

  claim if succeeds {
    every note in record.loose_notes { meaning.of_manuscript(result).has_note(note.at, note.body) }
  }

  claim if succeeds {
    meaning.of_manuscript(result).note_count() == record.emphases.size + record.loose_notes.size
  }

  refusals.check(record)
  list = insertions(record)
  proof {
    round_trip.reads_back(meaning.State {}, record, all_placed(list), 0, 0, 0)
    round_trip.has_just_needed_marks(record, all_placed(list))
    round_trip.has_no_more_notes(record, all_placed(list))
    round_trip.has_all_notes(
      record,
      all_placed(list),
      meaning.State {}.after(woven(record.text, all_placed(list), 0)).record,
    )
  }

  with_insertions(record.text, list)
}

// Writes the text, with each insertion in its place.
fn with_insertions(text: [Char], list: [Insertion]) -> List<Char> {
  spec placed = all_placed(list)
  proved require written.fits(placed, 0, text)
  claim pieces(result) == woven(text, placed, 0)

  var out = List<Char>(), done = 0
  for i, insertion in list {
    // What's written, and what's left to write, make up the whole manuscript.
    invariant out + spelled(text, placed[i..], done) == spelled(text, placed, 0)

    add_up_to(edit out, text[done..insertion.at], insertion)
    done = insertion.end()
  }

  spelling.put_text(edit out, text[done..])
  proof written.reads_as_woven(text, placed, 0)
  out
}

// Writes the text that's before an insertion, and then the insertion.
fn add_up_to(edit out: List<Char>, before: [Char], insertion: Insertion) {
  spec piece = insertion.placed().piece
  proved require out.last() != '※'
  claim out
    == old out + written.of_text(before) + written.guard(before, piece) + written.of_piece(piece)
  claim out.last() != '※'

  spelling.put_text(edit out, before)
  match insertion.item {
    :loose_note(body) => spelling.put_note(edit out, body)
    :reading(reading) => spelling.put_reading(edit out, reading)
    :emphasis(quotation, style) => spelling.put_request(edit out, quotation, style)
    :start_mark => out.push('｜')
    :glyph(description) => spelling.put_glyph(edit out, description)
  }
}

// Lists the notation in the order that it's written. The sort is stable, so where several things
// fall in one place, they keep the order in which they're added.
fn insertions(record: Record) -> List<Insertion> {
  proved require is_ready(record)
  claim written.fits(all_placed(result), 0, record.text)
  claim for_glosses(all_placed(result)) == glossing(letters_of(record), record.glosses, 0)
  claim round_trip.for_glyphs(all_placed(result)) == record.glyphs.map(glyph_of)
  claim is_permutation(all_placed(result), notation_of(record))

  var list = unsorted_insertions(record)
  spec unsorted = list
  list.sort_by_int(insertion => insertion.at)
  proof {
    round_trip.notation_is_sound(record)
    round_trip.notation_is_in_order(record)
    round_trip.notation_has_each_kind(record)

    // Start marks and then glyphs were added last, so the stable sort leaves them after all else in
    // their place.
    prove every j in 0..list.size {
      every i in 0..j { round_trip.may_precede(list[i].placed(), list[j].placed()) }
    }

    round_trip.sorting_interleaves(
      all_placed(list),
      all_placed(unsorted),
      letters_of(record),
      record.glosses,
    )
    round_trip.sorting_keeps_glyphs(all_placed(list), all_placed(unsorted), record.glyphs)
  }

  list
}

fn unsorted_insertions(record: Record) -> List<Insertion> {
  proved require is_ready(record)
  claim all_placed(result) == notation_of(record)

  text = record.text[..]
  var list = List<Insertion>()
  for i, gloss in record.glosses {
    invariant all_placed(list) == record.glosses[..i].map(reading_of)

    list.push(Insertion { at: gloss.span.end, item: :reading(gloss.reading) })
  }

  spec first = all_placed(list)
  for i, emphasis in record.emphases {
    invariant all_placed(list) == first + record.emphases[..i].map(done => request_of(text, done))

    quotation = text[emphasis.span.start..emphasis.span.end]
    list.push(Insertion { at: emphasis.span.end, item: :emphasis(quotation, emphasis.style) })
  }

  spec second = all_placed(list)
  for i, note in record.loose_notes {
    invariant all_placed(list) == second + record.loose_notes[..i].map(round_trip.note_of)

    list.push(Insertion { at: note.at, item: :loose_note(note.body) })
  }

  spec third = all_placed(list)
  marks = start_marks(record)
  for i, at in marks {
    invariant all_placed(list) == third + marks[..i].map(mark_at)

    list.push(Insertion { at, item: :start_mark })
  }

  spec fourth = all_placed(list)
  for i, glyph in record.glyphs {
    invariant all_placed(list) == fourth + record.glyphs[..i].map(glyph_of)

    list.push(Insertion { at: glyph.at, item: :glyph(glyph.description) })
  }

  list
}

// Returns where start marks are needed.
fn start_marks(record: Record) -> List<Int> {
  proved require is_ready(record)
  claim every at in result { 0 <= at < record.text.size }
  claim result == needed_marks(letters_of(record), record.glosses)

  var marks = List<Int>()
  for i, gloss in record.glosses {
    invariant marks
      == range_list(0, i)
        .filter(k => not meaning.is_implied(letters_of(record), record.glosses, k))
        .map(k => record.glosses[k].span.start)

    from = if i == 0 { 0 } else { record.glosses[i - 1].span.end }
    prove meaning.with_kanji(
      record.text[..gloss.span.end],
      record.glyphs.map(meaning.of_glyph),
    )[from..] == letters_of(record)[from..gloss.span.end]
    proof round_trip.glyphs_hide_no_bar(record, from, gloss.span.end)
    if implied_start(record.text[..gloss.span.end], record.glyphs, from) != gloss.span.start
        or would_lose_bar(record.text[from..gloss.span.end]) {
      marks.push(gloss.span.start)
    }
  }

  marks
}

// Whether a | in this text would be read as the start mark of a gloss at its end. A | has no
// escape, so it takes a ｜ on that gloss to keep it in the text.
fn would_lose_bar(text: [Char]) -> Bool {
  claim result == meaning.loses_bar(text)

  if not text.has('|') { return false }  // This is quicker, and most text has none.
  at = text.find_last_where(c => c == '|' or is_line_break(c)) else return false
  text[at] == '|' and at < text.size - 1
}
