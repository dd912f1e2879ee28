// The proof that the writer's pieces mean the record that they were made from. None
// of this runs, and the library's own claims don't mention it.

import ./grammar { Piece, is_one_line }
import ./meaning {
  State, is_implied, last_word_start, leads_to_gloss, marks_among, needed_marks, of_gloss,
}
import ./records { Emphasis, Gloss, LooseNote, Record, glosses_are_apart }
import ./refusals { is_ready, is_writable_gloss }
import ./spelling { Placed, fits, is_notation, plain, woven }

// Just the start marks and the readings, since notes have no bearing on glosses.
pub spec fn without_notes(placed: [Placed]) -> [Placed] {
  placed.filter(one => one.piece is not :note(_))
}

pub spec fn mark_at(at: Int) -> Placed { Placed { at, piece: :start_mark } }

pub spec fn reading_of(gloss: Gloss) -> Placed {
  Placed { at: gloss.span.end, piece: :reading(gloss.reading) }
}

pub spec fn request_of(text: [Char], emphasis: Emphasis) -> Placed {
  span = emphasis.span
  quotation = if 0 <= span.start <= span.end <= text.size { text[span.start..span.end] } else { [] }
  Placed { at: span.end, piece: :note(spelling.of_request(quotation, emphasis.style)) }
}

pub spec fn note_of(note: LooseNote) -> Placed { Placed { at: note.at, piece: :note(note.body) } }

// The loose notes that follow a ※, or else the others.
pub spec fn loose_notes_of(record: Record, after_glyph: Bool) -> [Placed] {
  record.loose_notes
    .filter(note => (record.text.get(note.at - 1) == '※') == after_glyph)
    .map(note_of)
}

// All of a record's notation, before it's sorted by position.
pub spec fn notation_of(record: Record) -> [Placed] {
  require is_ready(record)

  loose_notes_of(record, true)
    + record.glosses.map(reading_of)
    + record.emphases.map(emphasis => request_of(record.text, emphasis))
    + loose_notes_of(record, false)
    + needed_marks(record.text, record.glosses).map(mark_at)
}

// The notation for `glosses[k..]`, in the order that it has to be written.
pub spec fn glossing(text: [Char], glosses: [Gloss], k: Int) -> [Placed] {
  require glosses_are_apart(glosses, text.size), 0 <= k
  decreases glosses.size - k

  if k >= glosses.size { return [] }
  rest = [reading_of(glosses[k])] + glossing(text, glosses, k + 1)
  if is_implied(text, glosses, k) { rest } else { [mark_at(glosses[k].span.start)] + rest }
}

// Reading the rest of the pieces gives the rest of the text, the glosses and the notes. `state` has
// read `k` glosses so far, and perhaps the next one's start mark.
pub proof fn reads_back(
  state: State,
  text: [Char],
  placed: [Placed],
  done: Int,
  glosses: [Gloss],
  k: Int,
) {
  require fits(placed, done, text.size), state.record.text == text[..done]
  require glosses_are_apart(glosses, text.size),
    every gloss in glosses { is_writable_gloss(gloss, text) }
  require 0 <= k <= glosses.size, state.record.glosses == glosses[..k].map(of_gloss)
  require if state.marked is some(start) {
    k < glosses.size
      and start == glosses[k].span.start
      and without_notes(placed) == [reading_of(glosses[k])] + glossing(text, glosses, k + 1)
  } else {
    without_notes(placed) == glossing(text, glosses, k)
  }

  decreases placed.size
  claim state.after(woven(text, placed, done)).record.text == text
  claim state.after(woven(text, placed, done)).record.glosses == glosses.map(of_gloss)
  claim every one in placed {
    if one.piece is :note(body) {
      state.after(woven(text, placed, done)).record.has_note(one.at, body)
    }
  }

  claim state.after(woven(text, placed, done)).record.note_count()
    == state.record.note_count() + placed.size - without_notes(placed).size

  if placed.first() is some(next) {
    later = woven(text, placed[1..], next.at)
    reached = state.with_text(text[done..next.at])
    stepped = reached.step(next.piece, later).0
    plain_is_kept(state, text[done..next.at], [next.piece] + later)
    first_without_notes(placed)
    prove every one in placed { one == next or placed[1..].has(one) }
    if next.piece is :note(_) {
      notes_are_kept(stepped, later)
      reads_back(stepped, text, placed[1..], next.at, glosses, k)
    } else if next.piece is :start_mark {
      mark_is_used(text, placed[1..], next.at, glosses[k], false)
      reads_back(stepped, text, placed[1..], next.at, glosses, k)
    } else {
      prove k < glosses.size and next == reading_of(glosses[k])
      prove without_notes(placed[1..]) == glossing(text, glosses, k + 1)
      reading_is_attached(reached, text, glosses, k)
      reads_back(stepped, text, placed[1..], next.at, glosses, k + 1)
    }
  } else {
    plain_is_kept(state, text[done..], [])
  }
}

proof fn notes_are_kept(state: State, pieces: [Piece]) {
  decreases pieces.size
  claim state.record.emphases.is_prefix_of(state.after(pieces).record.emphases)
  claim state.record.loose_notes.is_prefix_of(state.after(pieces).record.loose_notes)

  if pieces.first() is some(piece) {
    notes_are_kept(state.step(piece, pieces[1..]).0, pieces[1..])
  }
}

proof fn first_without_notes(placed: [Placed]) {
  require placed.size > 0
  claim without_notes(placed)
    == if placed[0].piece is :note(_) {
      without_notes(placed[1..])
    } else {
      [placed[0]] + without_notes(placed[1..])
    }
}

proof fn plain_is_kept(state: State, text: [Char], later: [Piece]) {
  decreases text.size
  claim state.after(plain(text) + later) == state.with_text(text).after(later)

  if text.first() is some(c) { plain_is_kept(state.with_text([c]), text[1..], later) }
}

// A reading lands on its own span, by its start mark or because the span is implied.
proof fn reading_is_attached(state: State, text: [Char], glosses: [Gloss], k: Int) {
  require glosses_are_apart(glosses, text.size), 0 <= k < glosses.size, glosses[k].reading.size > 0
  require state.record.text == text[..glosses[k].span.end]
  require state.record.glosses == glosses[..k].map(of_gloss)
  require if state.marked is some(start) {
    start == glosses[k].span.start
  } else {
    is_implied(text, glosses, k)
  }

  claim state.with_reading(glosses[k].reading).0
    == State { record: meaning.Record { ..state.record, glosses: glosses[..k + 1].map(of_gloss) } }
}

// A start mark finds its gloss, past any text and notes.
proof fn mark_is_used(text: [Char], placed: [Placed], done: Int, gloss: Gloss, has_word: Bool) {
  require fits(placed, done, text.size), is_writable_gloss(gloss, text)
  require without_notes(placed).first() == reading_of(gloss)
  require gloss.span.start <= done, has_word or done < gloss.span.end
  decreases placed.size
  claim leads_to_gloss(woven(text, placed, done), has_word)

  next = placed[0]
  later = woven(text, placed[1..], next.at)
  plain_is_passed(text[done..next.at], [next.piece] + later, has_word)
  if next.piece is :note(_) {
    mark_is_used(text, placed[1..], next.at, gloss, has_word or done < next.at)
  }
}

proof fn plain_is_passed(text: [Char], later: [Piece], has_word: Bool) {
  require is_one_line(text)
  decreases text.size
  claim leads_to_gloss(plain(text) + later, has_word)
    == leads_to_gloss(later, has_word or text.size > 0)

  if text.size > 0 { plain_is_passed(text[1..], later, true) }
}

// Where a piece comes in the manuscript. In one place, a reading comes before a start mark.
pub spec fn rank(one: Placed) -> Int {
  2 * one.at + if one.piece is :start_mark { 1 } else { 0 }
}

// The readings and the start marks can be put in order in only one way.
pub proof fn sorting_interleaves(
  sorted: [Placed],
  unsorted: [Placed],
  text: [Char],
  glosses: [Gloss],
) {
  require glosses_are_apart(glosses, text.size), is_permutation(sorted, unsorted)
  require without_notes(unsorted)
    == glosses.map(reading_of) + needed_marks(text, glosses).map(mark_at)
  require every j in 0..sorted.size {
    every i in 0..j {
      sorted[i].piece is :note(_)
        or sorted[j].piece is :note(_)
        or rank(sorted[i]) <= rank(sorted[j])
    }
  }

  claim without_notes(sorted) == glossing(text, glosses, 0)

  permutation_filter(sorted, unsorted, one => one.piece is not :note(_))
  glossing_has_all(text, glosses, 0)
  permutation_transitive(without_notes(sorted), without_notes(unsorted), glossing(text, glosses, 0))
  glossing_is_in_order(text, glosses, 0)
  permutation_sorted(without_notes(sorted), glossing(text, glosses, 0), (a, b) => rank(a) < rank(b))
}

// The start marks that `glosses[k..]` need.
spec fn marks_from(text: [Char], glosses: [Gloss], k: Int) -> [Int] {
  require glosses_are_apart(glosses, text.size), 0 <= k <= glosses.size

  range_list(k, glosses.size)
    .filter(i => not is_implied(text, glosses, i))
    .map(i => glosses[i].span.start)
}

proof fn first_mark(text: [Char], glosses: [Gloss], k: Int) {
  require glosses_are_apart(glosses, text.size), 0 <= k < glosses.size
  claim marks_from(text, glosses, k)
    == if is_implied(text, glosses, k) {
      marks_from(text, glosses, k + 1)
    } else {
      [glosses[k].span.start] + marks_from(text, glosses, k + 1)
    }

  prove range_list(k, glosses.size) == [k] + range_list(k + 1, glosses.size)
}

proof fn glossing_has_all(text: [Char], glosses: [Gloss], k: Int) {
  require glosses_are_apart(glosses, text.size), 0 <= k <= glosses.size
  decreases glosses.size - k
  claim is_permutation(
    glosses[k..].map(reading_of) + marks_from(text, glosses, k).map(mark_at),
    glossing(text, glosses, k),
  )

  if k < glosses.size {
    glossing_has_all(text, glosses, k + 1)
    first_mark(text, glosses, k)
    prove glosses[k..].map(reading_of)
      == [reading_of(glosses[k])] + glosses[k + 1..].map(reading_of)
  }
}

proof fn glossing_is_in_order(text: [Char], glosses: [Gloss], k: Int) {
  require glosses_are_apart(glosses, text.size), 0 <= k
  decreases glosses.size - k

  spec list = glossing(text, glosses, k)
  claim every i in 1..list.size { rank(list[i - 1]) < rank(list[i]) }

  if k < glosses.size { glossing_is_in_order(text, glosses, k + 1) }
}

// The only start marks among the writer's pieces are those that the glosses need.
pub proof fn has_just_needed_marks(text: [Char], placed: [Placed], glosses: [Gloss]) {
  require fits(placed, 0, text.size), glosses_are_apart(glosses, text.size)
  require without_notes(placed) == glossing(text, glosses, 0)
  claim marks_among(woven(text, placed, 0), 0) == needed_marks(text, glosses)

  marks_stay_in_place(text, placed, 0)
  glossing_has_marks(text, glosses, 0)
}

spec fn marks_of(placed: [Placed]) -> [Int] {
  placed.filter(one => one.piece is :start_mark).map(one => one.at)
}

proof fn marks_stay_in_place(text: [Char], placed: [Placed], done: Int) {
  require fits(placed, done, text.size)
  decreases placed.size
  claim marks_among(woven(text, placed, done), done) == marks_of(without_notes(placed))

  if placed.first() is some(next) {
    later = woven(text, placed[1..], next.at)
    marks_stay_in_place(text, placed[1..], next.at)
    plain_is_counted(text[done..next.at], [next.piece] + later, done)
  } else {
    plain_is_counted(text[done..], [], done)
  }
}

proof fn plain_is_counted(text: [Char], later: [Piece], at: Int) {
  decreases text.size
  claim marks_among(plain(text) + later, at) == marks_among(later, at + text.size)

  if text.size > 0 { plain_is_counted(text[1..], later, at + 1) }
}

proof fn glossing_has_marks(text: [Char], glosses: [Gloss], k: Int) {
  require glosses_are_apart(glosses, text.size), 0 <= k <= glosses.size
  decreases glosses.size - k
  claim marks_of(glossing(text, glosses, k)) == marks_from(text, glosses, k)

  if k < glosses.size {
    glossing_has_marks(text, glosses, k + 1)
    first_mark(text, glosses, k)
  }
}

// A record's notation is valid and inside its text, and ends with its start marks.
pub proof fn notation_is_sound(record: Record) {
  require is_ready(record)

  spec all = notation_of(record)
  spec marks = needed_marks(record.text, record.glosses).map(mark_at)
  claim every one in all { 0 <= one.at <= record.text.size and is_notation(one.piece) }
  claim every i, one in all { (one.piece is :start_mark) == (i >= all.size - marks.size) }
  claim without_notes(all) == record.glosses.map(reading_of) + marks

  prove every emphasis in record.emphases {
    is_notation(request_of(record.text, emphasis).piece)
  } by {
    spelling.request_is_note(record.text[emphasis.span.start..emphasis.span.end], emphasis.style)
  }

  prove without_notes(loose_notes_of(record, true)).size == 0
  prove without_notes(loose_notes_of(record, false)).size == 0
  prove without_notes(record.emphases.map(emphasis => request_of(record.text, emphasis))).size == 0
  prove without_notes(marks) == marks
  prove without_notes(record.glosses.map(reading_of)) == record.glosses.map(reading_of)
}

// If each note that was written is found on rereading, so is each emphasis and each loose note.
pub proof fn has_all_notes(record: Record, placed: [Placed], reread: meaning.Record) {
  require is_ready(record), is_permutation(placed, notation_of(record)), reread.text == record.text
  require every one in placed {
    if one.piece is :note(body) { reread.has_note(one.at, body) }
  }

  claim every emphasis in record.emphases { reread.emphases.has(meaning.of_emphasis(emphasis)) }
  claim every note in record.loose_notes { reread.has_note(note.at, note.body) }

  permutation_has_same_items(placed, notation_of(record))
  prove every note in record.loose_notes { reread.has_note(note.at, note.body) } by {
    prove loose_notes_of(record, record.text.get(note.at - 1) == '※').has(note_of(note))
    prove notation_of(record).has(note_of(note))
  }

  prove every emphasis in record.emphases {
    reread.emphases.has(meaning.of_emphasis(emphasis))
  } by {
    prove notation_of(record).has(request_of(record.text, emphasis))
    spelling.request_reads_back(record.text[emphasis.span.start..emphasis.span.end], emphasis.style)
  }
}

// There's one note among the writer's pieces for each emphasis and each loose note.
pub proof fn has_no_more_notes(record: Record, placed: [Placed]) {
  require is_ready(record), is_permutation(placed, notation_of(record))
  claim placed.size - without_notes(placed).size == record.emphases.size + record.loose_notes.size

  notation_is_sound(record)
  permutation_filter(placed, notation_of(record), one => one.piece is not :note(_))
  prove loose_notes_of(record, true).size + loose_notes_of(record, false).size
    == record.loose_notes.size
}
