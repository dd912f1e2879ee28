// The proof that the writer's pieces mean the record that they were made from. None
// of this runs, and the library's own claims don't mention it.

import ../records { Emphasis, Gloss, Glyph, LooseNote, Record, glosses_are_apart, glyphs_are_apart }
import ../refusals { is_ready, is_writable_gloss }
import ../rules/grammar { Piece, is_one_line }
import ../rules/meaning {
  State, bar_reaches, is_implied, leads_to_gloss, marks_among, needed_marks, of_gloss, of_glyph,
}
import ./written { Placed, fits, plain, woven }

pub spec fn letters_of(record: Record) -> [Char] { meaning.of_record(record).letters() }

// Counting glyphs as kanji makes no difference to whether a | would be lost.
pub proof fn glyphs_hide_no_bar(record: Record, from: Int, to: Int) {
  require 0 <= from <= to <= record.text.size
  claim meaning.loses_bar(letters_of(record)[from..to]) == meaning.loses_bar(record.text[from..to])
}

// Just the start marks and the readings.
pub spec fn for_glosses(placed: [Placed]) -> [Placed] {
  placed.filter(one => one.piece is :start_mark | :reading(_))
}

pub spec fn for_glyphs(placed: [Placed]) -> [Placed] {
  placed.filter(one => one.piece is :glyph(_))
}

pub spec fn for_notes(placed: [Placed]) -> [Placed] { placed.filter(one => one.piece is :note(_)) }

pub spec fn mark_at(at: Int) -> Placed { Placed { at, piece: :start_mark } }

pub spec fn reading_of(gloss: Gloss) -> Placed {
  Placed { at: gloss.span.end, piece: :reading(gloss.reading) }
}

pub spec fn request_of(text: [Char], emphasis: Emphasis) -> Placed {
  span = emphasis.span
  quotation = if 0 <= span.start <= span.end <= text.size { text[span.start..span.end] } else { [] }
  Placed { at: span.end, piece: :note(written.of_request(quotation, emphasis.style)) }
}

pub spec fn note_of(note: LooseNote) -> Placed { Placed { at: note.at, piece: :note(note.body) } }

pub spec fn glyph_of(glyph: Glyph) -> Placed {
  Placed { at: glyph.at, piece: :glyph(glyph.description) }
}

// All of a record's notation, before it's sorted by position.
pub spec fn notation_of(record: Record) -> [Placed] {
  require is_ready(record)

  record.glosses.map(reading_of)
    + record.emphases.map(emphasis => request_of(record.text, emphasis))
    + record.loose_notes.map(note_of)
    + needed_marks(letters_of(record), record.glosses).map(mark_at)
    + record.glyphs.map(glyph_of)
}

// The notation for `glosses[k..]`, in the order that it has to be written.
pub spec fn glossing(text: [Char], glosses: [Gloss], k: Int) -> [Placed] {
  require glosses_are_apart(glosses, text.size), 0 <= k
  decreases glosses.size - k

  if k >= glosses.size { return [] }
  rest = [reading_of(glosses[k])] + glossing(text, glosses, k + 1)
  if is_implied(text, glosses, k) { rest } else { [mark_at(glosses[k].span.start)] + rest }
}

// Reading the rest of the pieces gives the rest of the record. `state` has read `g` glyphs and `k`
// glosses so far, and perhaps the next gloss's start mark.
pub proof fn reads_back(state: State, record: Record, placed: [Placed], done: Int, k: Int, g: Int) {
  spec text = record.text
  spec letters = letters_of(record)
  spec glosses = record.glosses

  require is_ready(record), fits(placed, done, text), state.record.text == text[..done]
  require 0 <= g <= record.glyphs.size, state.record.glyphs == record.glyphs[..g].map(of_glyph)
  require for_glyphs(placed) == record.glyphs[g..].map(glyph_of)
  require 0 <= k <= glosses.size, state.record.glosses == glosses[..k].map(of_gloss)
  require k == 0 or glosses[k - 1].span.end <= done
  require if state.marked is some(start) {
    k < glosses.size
      and start == glosses[k].span.start
      and for_glosses(placed) == [reading_of(glosses[k])] + glossing(letters, glosses, k + 1)
  } else {
    for_glosses(placed) == glossing(letters, glosses, k)
  }

  decreases placed.size

  spec reread = state.after(woven(text, placed, done)).record
  claim reread.text == text
  claim reread.glosses == glosses.map(of_gloss)
  claim reread.glyphs == record.glyphs.map(of_glyph)
  claim every one in placed {
    if one.piece is :note(body) { reread.has_note(one.at, body) }
  }

  claim reread.note_count() == state.record.note_count() + for_notes(placed).size

  if placed.first() is some(next) {
    later = woven(text, placed[1..], next.end())
    reached = state.with_text(text[done..next.at])
    stepped = reached.with_piece(next.piece, later)
    text_is_kept(state, record, placed, done, next.at, k)
    prove woven(text, placed, next.at) == [next.piece] + later
    first_is_sorted_out(placed)
    prove every one in placed { one == next or placed[1..].has(one) }
    unread_glyphs_are_later(record, placed, done, g)
    if next.piece is :note(body) {
      notes_are_kept(stepped, later)
      note_is_kept(reached.record, reread, body)
      reads_back(stepped, record, placed[1..], next.at, k, g)
    } else if next.piece is :glyph(_) {
      reads_back(stepped, record, placed[1..], next.at + 1, k, g + 1)
    } else if next.piece is :start_mark {
      mark_is_used(text, placed[1..], next.at, glosses[k], false)
      reads_back(stepped, record, placed[1..], next.at, k, g)
    } else {
      prove k < glosses.size and next == reading_of(glosses[k])
      prove for_glosses(placed[1..]) == glossing(letters, glosses, k + 1)
      reading_is_attached(reached, letters, glosses, k)
      reads_back(stepped, record, placed[1..], next.at, k + 1, g)
    }
  } else {
    text_is_kept(state, record, placed, done, text.size, k)
  }
}

// The glyphs that haven't been read yet have no bearing on the text before the next piece.
proof fn unread_glyphs_are_later(record: Record, placed: [Placed], done: Int, g: Int) {
  require fits(placed, done, record.text), placed.size > 0, 0 <= g <= record.glyphs.size
  require for_glyphs(placed) == record.glyphs[g..].map(glyph_of)

  spec at = placed[0].at
  spec read = record.glyphs[..g].map(of_glyph)
  spec all = record.glyphs.map(of_glyph)
  claim agree_before(read, all, at)
  claim meaning.with_kanji(record.text[..at], read) == letters_of(record)[..at]
}

// Whether `all` goes on from `read` with only glyphs at or after `at`.
spec fn agree_before(read: [meaning.Glyph], all: [meaning.Glyph], at: Int) -> Bool {
  read.is_prefix_of(all) and every i in read.size..all.size { all[i].at >= at }
}

// A note that's read at the end of `reached` is still there when the rest has been read.
proof fn note_is_kept(reached: meaning.Record, reread: meaning.Record, body: [Char]) {
  spec at = reached.text.size
  spec noted = reached.with_note(body).0
  claim if reached.text.is_prefix_of(reread.text)
      and agree_before(reached.glyphs, reread.glyphs, at)
      and noted.emphases.is_prefix_of(reread.emphases)
      and noted.loose_notes.is_prefix_of(reread.loose_notes) {
    reread.has_note(at, body)
  }

  if agree_before(reached.glyphs, reread.glyphs, at) {
    quotations_agree(reached.text, reached.glyphs, reread.glyphs, body)
  }
}

proof fn quotations_agree(text: [Char], read: [meaning.Glyph], all: [meaning.Glyph], body: [Char]) {
  require agree_before(read, all, text.size)
  claim meaning.emphasis_after(text, read, body) == meaning.emphasis_after(text, all, body)
}

proof fn notes_are_kept(state: State, pieces: [Piece]) {
  decreases pieces.size
  claim state.record.emphases.is_prefix_of(state.after(pieces).record.emphases)
  claim state.record.loose_notes.is_prefix_of(state.after(pieces).record.loose_notes)

  if pieces.first() is some(piece) {
    if piece is :reading(title) { title_keeps_notes(state.step(piece, pieces[1..]).0, title) }
    notes_are_kept(state.with_piece(piece, pieces[1..]), pieces[1..])
  }
}

proof fn title_keeps_notes(state: State, title: [Char]) {
  decreases title.size
  claim state.record.emphases.is_prefix_of(state.with_title(title).record.emphases)
  claim state.record.loose_notes.is_prefix_of(state.with_title(title).record.loose_notes)

  if title.size > 0 {
    (piece, size) = grammar.first_in_title(title)
    title_keeps_notes(state.step(piece, []).0, title[size..])
  }
}

proof fn first_is_sorted_out(placed: [Placed]) {
  require placed.size > 0

  spec next = placed[0]
  spec rest = placed[1..]
  claim for_glosses(placed)
    == if next.piece is :start_mark | :reading(_) {
      [next] + for_glosses(rest)
    } else {
      for_glosses(rest)
    }

  claim for_glyphs(placed)
    == if next.piece is :glyph(_) { [next] + for_glyphs(rest) } else { for_glyphs(rest) }
  claim for_notes(placed).size == for_notes(rest).size + if next.piece is :note(_) { 1 } else { 0 }
}

// The text between two pieces of notation is all read as text, even a |.
proof fn text_is_kept(state: State, record: Record, placed: [Placed], done: Int, to: Int, k: Int) {
  spec text = record.text
  spec glosses = record.glosses

  require is_ready(record), fits(placed, to, text), 0 <= done <= to
  require 0 <= k <= glosses.size, k == 0 or glosses[k - 1].span.end <= done
  require state.marked is not none
    or for_glosses(placed) == glossing(letters_of(record), glosses, k)
  decreases to - done

  claim state.after(woven(text, placed, done))
    == state.with_text(text[done..to]).after(woven(text, placed, to))

  if done < to {
    if text[done] == '|' and state.marked is none { bar_is_kept(record, placed, done, k) }
    text_is_kept(state.with_text([text[done]]), record, placed, done + 1, to, k)
  }
}

// A | of the text is never taken by a gloss that's written without a start mark.
proof fn bar_is_kept(record: Record, placed: [Placed], at: Int, k: Int) {
  spec glosses = record.glosses

  require is_ready(record), 0 <= at, fits(placed, at + 1, record.text), record.text[at] == '|'
  require 0 <= k <= glosses.size, k == 0 or glosses[k - 1].span.end <= at
  require for_glosses(placed) == glossing(letters_of(record), glosses, k)

  claim not bar_reaches(woven(record.text, placed, at + 1), has_word: false)

  bar_needs_clear_way(record.text, placed, at + 1, false)
  if k < glosses.size
      and at + 1 < glosses[k].span.end
      and is_clear(record.text[at + 1..glosses[k].span.end]) {
    from = if k == 0 { 0 } else { glosses[k - 1].span.end }
    since = letters_of(record)[from..glosses[k].span.end]
    prove since[at - from] == '|' and is_clear(since[at - from + 1..])
  }
}

spec fn is_clear(text: [Char]) -> Bool { is_one_line(text) and not text.has('|') }

// A | reaches a gloss only if a reading comes before any start mark, with no other | and no line
// break on the way.
proof fn bar_needs_clear_way(text: [Char], placed: [Placed], done: Int, has_word: Bool) {
  require fits(placed, done, text)
  decreases placed.size
  claim if bar_reaches(woven(text, placed, done), has_word) {
    for_glosses(placed).first() is some(one)
      and one.piece is :reading(_)
      and done <= one.at <= text.size
      and (has_word or done < one.at)
      and is_clear(text[done..one.at])
  }

  if placed.first() is some(next) {
    later = woven(text, placed[1..], next.end())
    bar_passes_plain(text[done..next.at], [next.piece] + later, has_word)
    first_is_sorted_out(placed)
    bar_needs_clear_way(text, placed[1..], next.end(), has_word or done < next.end())
  } else {
    bar_passes_plain(text[done..], [], has_word)
  }
}

proof fn bar_passes_plain(text: [Char], later: [Piece], has_word: Bool) {
  decreases text.size
  claim if bar_reaches(plain(text) + later, has_word) {
    is_clear(text) and bar_reaches(later, has_word or text.size > 0)
  }

  if text.size > 0 { bar_passes_plain(text[1..], later, true) }
}

// A reading lands on its own span, by its start mark or because the span is implied.
proof fn reading_is_attached(state: State, text: [Char], glosses: [Gloss], k: Int) {
  require glosses_are_apart(glosses, text.size), 0 <= k < glosses.size, glosses[k].reading.size > 0
  require state.record.letters() == text[..glosses[k].span.end]
  require state.record.glosses == glosses[..k].map(of_gloss)
  require if state.marked is some(start) {
    start == glosses[k].span.start
  } else {
    is_implied(text, glosses, k)
  }

  claim state.with_reading(glosses[k].reading).1 != :gloss_without_word
  claim state.with_reading(glosses[k].reading).0
    == State { record: meaning.Record { ..state.record, glosses: glosses[..k + 1].map(of_gloss) } }
}

// A start mark finds its gloss, past any text, glyphs and notes.
proof fn mark_is_used(text: [Char], placed: [Placed], done: Int, gloss: Gloss, has_word: Bool) {
  require fits(placed, done, text), is_writable_gloss(gloss, text)
  require for_glosses(placed).first() == reading_of(gloss)
  require gloss.span.start <= done, has_word or done < gloss.span.end
  decreases placed.size
  claim leads_to_gloss(woven(text, placed, done), has_word)

  next = placed[0]
  later = woven(text, placed[1..], next.end())
  plain_is_passed(text[done..next.at], [next.piece] + later, has_word)
  if next.piece is :note(_) | :glyph(_) {
    mark_is_used(text, placed[1..], next.end(), gloss, has_word or done < next.end())
  }
}

proof fn plain_is_passed(text: [Char], later: [Piece], has_word: Bool) {
  require is_one_line(text)
  decreases text.size
  claim leads_to_gloss(plain(text) + later, has_word)
    == leads_to_gloss(later, has_word or text.size > 0)

  if text.size > 0 { plain_is_passed(text[1..], later, true) }
}

// Where a piece comes in the manuscript. In one place, a reading comes before a start mark.
pub spec fn rank(one: Placed) -> Int {
  2 * one.at + if one.piece is :start_mark { 1 } else { 0 }
}

// Whether `a` may be written before `b`. In one place, start marks and then one glyph come last.
pub spec fn may_precede(a: Placed, b: Placed) -> Bool {
  a.at != b.at
    or (a.piece is not :glyph(_)
      and (a.piece is not :start_mark or b.piece is :start_mark | :glyph(_)))
}

// Glyphs are in order already.
pub proof fn sorting_keeps_glyphs(sorted: [Placed], unsorted: [Placed], glyphs: [Glyph]) {
  require glyphs_are_apart(glyphs), is_permutation(sorted, unsorted)
  require for_glyphs(unsorted) == glyphs.map(glyph_of)
  require every j in 0..sorted.size {
    every i in 0..j { sorted[i].at <= sorted[j].at }
  }

  claim for_glyphs(sorted) == glyphs.map(glyph_of)

  permutation_sorted(for_glyphs(sorted), glyphs.map(glyph_of), (a, b) => a.at < b.at)
}

// The readings and the start marks can be put in order in only one way.
pub proof fn sorting_interleaves(
  sorted: [Placed],
  unsorted: [Placed],
  text: [Char],
  glosses: [Gloss],
) {
  require glosses_are_apart(glosses, text.size), is_permutation(sorted, unsorted)
  require for_glosses(unsorted)
    == glosses.map(reading_of) + needed_marks(text, glosses).map(mark_at)
  require every j in 0..sorted.size {
    every i in 0..j {
      sorted[i].piece is not :start_mark | :reading(_)
        or sorted[j].piece is not :start_mark | :reading(_)
        or rank(sorted[i]) <= rank(sorted[j])
    }
  }

  claim for_glosses(sorted) == glossing(text, glosses, 0)

  glossing_has_all(text, glosses, 0)
  glossing_is_in_order(text, glosses, 0)
  permutation_sorted(for_glosses(sorted), glossing(text, glosses, 0), (a, b) => rank(a) < rank(b))
}

// The start marks that `glosses[k..]` need.
spec fn marks_from(text: [Char], glosses: [Gloss], k: Int) -> [Int] {
  require glosses_are_apart(glosses, text.size), 0 <= k <= glosses.size

  range_list(k, glosses.size)
    .filter(i => not is_implied(text, glosses, i))
    .map(i => glosses[i].span.start)
}

proof fn first_mark(text: [Char], glosses: [Gloss], k: Int) {
  require glosses_are_apart(glosses, text.size), 0 <= k < glosses.size
  claim marks_from(text, glosses, k)
    == if is_implied(text, glosses, k) {
      marks_from(text, glosses, k + 1)
    } else {
      [glosses[k].span.start] + marks_from(text, glosses, k + 1)
    }

  prove range_list(k, glosses.size) == [k] + range_list(k + 1, glosses.size)
}

proof fn glossing_has_all(text: [Char], glosses: [Gloss], k: Int) {
  require glosses_are_apart(glosses, text.size), 0 <= k <= glosses.size
  decreases glosses.size - k
  claim is_permutation(
    glosses[k..].map(reading_of) + marks_from(text, glosses, k).map(mark_at),
    glossing(text, glosses, k),
  )

  if k < glosses.size {
    glossing_has_all(text, glosses, k + 1)
    first_mark(text, glosses, k)
    prove glosses[k..].map(reading_of)
      == [reading_of(glosses[k])] + glosses[k + 1..].map(reading_of)
  }
}

proof fn glossing_is_in_order(text: [Char], glosses: [Gloss], k: Int) {
  require glosses_are_apart(glosses, text.size), 0 <= k
  decreases glosses.size - k

  spec list = glossing(text, glosses, k)
  claim every i in 1..list.size { rank(list[i - 1]) < rank(list[i]) }

  if k < glosses.size { glossing_is_in_order(text, glosses, k + 1) }
}

// The only start marks among the writer's pieces are those that the glosses need.
pub proof fn has_just_needed_marks(record: Record, placed: [Placed]) {
  spec letters = letters_of(record)

  require is_ready(record), fits(placed, 0, record.text)
  require for_glosses(placed) == glossing(letters, record.glosses, 0)

  claim marks_among(woven(record.text, placed, 0), 0) == needed_marks(letters, record.glosses)

  marks_stay_in_place(record.text, placed, 0)
  glossing_has_marks(letters, record.glosses, 0)
}

spec fn marks_of(placed: [Placed]) -> [Int] {
  placed.filter(one => one.piece is :start_mark).map(one => one.at)
}

proof fn marks_stay_in_place(text: [Char], placed: [Placed], done: Int) {
  require fits(placed, done, text)
  decreases placed.size
  claim marks_among(woven(text, placed, done), done) == marks_of(for_glosses(placed))

  if placed.first() is some(next) {
    later = woven(text, placed[1..], next.end())
    marks_stay_in_place(text, placed[1..], next.end())
    plain_is_counted(text[done..next.at], [next.piece] + later, done)
  } else {
    plain_is_counted(text[done..], [], done)
  }
}

proof fn plain_is_counted(text: [Char], later: [Piece], at: Int) {
  decreases text.size
  claim marks_among(plain(text) + later, at) == marks_among(later, at + text.size)

  if text.size > 0 { plain_is_counted(text[1..], later, at + 1) }
}

proof fn glossing_has_marks(text: [Char], glosses: [Gloss], k: Int) {
  require glosses_are_apart(glosses, text.size), 0 <= k <= glosses.size
  decreases glosses.size - k
  claim marks_of(glossing(text, glosses, k)) == marks_from(text, glosses, k)

  if k < glosses.size {
    glossing_has_marks(text, glosses, k + 1)
    first_mark(text, glosses, k)
  }
}

// A record's notation is valid and inside its text.
pub proof fn notation_is_sound(record: Record) {
  require is_ready(record)
  claim every one in notation_of(record) { one.is_in(record.text) }

  text = record.text
  prove every emphasis in record.emphases { request_of(text, emphasis).is_in(text) } by {
    written.request_is_note(text[emphasis.span.start..emphasis.span.end], emphasis.style)
  }

  prove every one in needed_marks(letters_of(record), record.glosses).map(mark_at) {
    one.is_in(text)
  }
}

// It ends with its start marks, and then its glyphs.
pub proof fn notation_is_in_order(record: Record) {
  require is_ready(record)

  spec all = notation_of(record)
  claim every j in 0..all.size {
    every i in 0..j { may_precede(all[i], all[j]) }
  }
}

// Each kind of notation can be picked out of it again.
pub proof fn notation_has_each_kind(record: Record) {
  require is_ready(record)

  spec all = notation_of(record)
  spec marks = needed_marks(letters_of(record), record.glosses).map(mark_at)
  claim for_glosses(all) == record.glosses.map(reading_of) + marks
  claim for_glyphs(all) == record.glyphs.map(glyph_of)
  claim for_notes(all).size == record.emphases.size + record.loose_notes.size

  kinds_are_apart(
    record.glosses.map(reading_of),
    record.emphases.map(emphasis => request_of(record.text, emphasis)),
    record.loose_notes.map(note_of),
    marks,
    record.glyphs.map(glyph_of),
  )
}

proof fn kinds_are_apart(
  readings: [Placed],
  requests: [Placed],
  notes: [Placed],
  marks: [Placed],
  glyphs: [Placed],
) {
  require every one in readings { one.piece is :reading(_) }
  require every one in requests { one.piece is :note(_) }
  require every one in notes { one.piece is :note(_) }
  require every one in marks { one.piece is :start_mark }
  require every one in glyphs { one.piece is :glyph(_) }

  spec all = readings + requests + notes + marks + glyphs
  claim for_glosses(all) == readings + marks
  claim for_glyphs(all) == glyphs
  claim for_notes(all).size == requests.size + notes.size

  all_are_alike(readings)
  all_are_alike(requests)
  all_are_alike(notes)
  all_are_alike(marks)
  all_are_alike(glyphs)
  parts_add_up(readings, requests)
  parts_add_up(readings + requests, notes)
  parts_add_up(readings + requests + notes, marks)
  parts_add_up(readings + requests + notes + marks, glyphs)
}

proof fn parts_add_up(a: [Placed], b: [Placed]) {
  claim for_glosses(a + b) == for_glosses(a) + for_glosses(b)
  claim for_glyphs(a + b) == for_glyphs(a) + for_glyphs(b)
  claim for_notes(a + b) == for_notes(a) + for_notes(b)
}

// Pieces that are all of one kind are all picked out as that kind, and as no other.
proof fn all_are_alike(placed: [Placed]) {
  claim if every one in placed { one.piece is :start_mark | :reading(_) } {
    for_glosses(placed) == placed and for_glyphs(placed).size == 0 and for_notes(placed).size == 0
  }

  claim if every one in placed { one.piece is :glyph(_) } {
    for_glyphs(placed) == placed and for_glosses(placed).size == 0 and for_notes(placed).size == 0
  }

  claim if every one in placed { one.piece is :note(_) } {
    for_notes(placed) == placed and for_glosses(placed).size == 0 and for_glyphs(placed).size == 0
  }
}

// If each note that was written is found on rereading, so is each emphasis and each loose note.
pub proof fn has_all_notes(record: Record, placed: [Placed], reread: meaning.Record) {
  require is_ready(record), is_permutation(placed, notation_of(record)), reread.text == record.text
  require every one in placed {
    if one.piece is :note(body) { reread.has_note(one.at, body) }
  }

  claim every emphasis in record.emphases { reread.emphases.has(meaning.of_emphasis(emphasis)) }
  claim every note in record.loose_notes { reread.has_note(note.at, note.body) }

  prove every emphasis in record.emphases {
    reread.emphases.has(meaning.of_emphasis(emphasis))
  } by {
    prove notation_of(record).has(request_of(record.text, emphasis))
    written.request_reads_back(record.text[emphasis.span.start..emphasis.span.end], emphasis.style)
  }
}

// There's one note among the writer's pieces for each emphasis and each loose note.
pub proof fn has_no_more_notes(record: Record, placed: [Placed]) {
  require is_ready(record), is_permutation(placed, notation_of(record))
  claim for_notes(placed).size == record.emphases.size + record.loose_notes.size

  notation_has_each_kind(record)
  permutation_filter(placed, notation_of(record), one => one.piece is :note(_))
}
