// The proof that a half-width start mark means what a full-width one would. None of this runs.

import ../rules/grammar { Piece, body_size, first_piece, marked_size, note_at, pieces, reading_at }
import ../rules/meaning { State, bar_reaches, leads_to_gloss, widened }

pub proof fn reads_as_full_width(state: State, source: [Char], at: Int) {
  require state.takes_bar_at(source, at)
  decreases source.size
  claim state.after(pieces(widened(source, at))) == state.after(pieces(source))

  (piece, size) = first_piece(source)
  rest = source[size..]
  is_cut_alike(state, source, at)
  if at > 0 {
    next = state.with_piece(piece, pieces(rest))
    looks_ahead_alike(next, rest, at - size, false)
    prove state.with_piece(piece, pieces(widened(rest, at - size))) == next
    reads_as_full_width(next, rest, at - size)
  }
}

// An earlier mark is used, or not, whichever width this one has.
proof fn looks_ahead_alike(state: State, source: [Char], at: Int, has_word: Bool) {
  require state.takes_bar_at(source, at)
  decreases source.size

  spec half = pieces(source)
  spec full = pieces(widened(source, at))
  claim bar_reaches(full, has_word) == bar_reaches(half, has_word)
  claim if leads_to_gloss(full, has_word) { leads_to_gloss(half, has_word) }
  claim if state.marked is not none and leads_to_gloss(half, has_word) {
    leads_to_gloss(full, has_word)
  }

  (piece, size) = first_piece(source)
  rest = source[size..]
  is_cut_alike(state, source, at)
  if at > 0 {
    next = state.with_piece(piece, pieces(rest))
    looks_ahead_alike(next, rest, at - size, has_word or piece is not :note(_))
  }
}

// A bar's width makes no difference to the other pieces.
proof fn is_cut_alike(state: State, source: [Char], at: Int) {
  require state.takes_bar_at(source, at)

  spec size = first_piece(source).1
  claim if at == 0 {
    pieces(widened(source, at)) == [Piece.start_mark] + pieces(source[1..])
  }

  claim if at > 0 {
    size <= at
      and pieces(widened(source, at))
        == [first_piece(source).0] + pieces(widened(source[size..], at - size))
  }

  wide = widened(source, at)
  if at > 0 {
    note_is_alike(source, wide, at)
    note_is_alike(source[1..], wide[1..], at - 1)
    cut_before_bar(source, wide, at)
  }
}

// Whether the two are both missing, or have the same size.
spec fn is_same_size(a: [Char]?, b: [Char]?) -> Bool { a?.size == b?.size }

proof fn cut_before_bar(source: [Char], wide: [Char], at: Int) {
  require 0 <= at < source.size, source[at] == '|', wide == widened(source, at)
  require at >= first_piece(source).1
  require if source[0] == '※' and note_at(source[1..]) is some(body) { marked_size(body) <= at }
  require is_same_size(note_at(source), note_at(wide)),
    is_same_size(note_at(source[1..]), note_at(wide[1..]))
  require is_same_size(reading_at(source), reading_at(wide))
  claim first_piece(wide) == first_piece(source)
}

proof fn note_is_alike(source: [Char], wide: [Char], at: Int) {
  require 0 <= at < source.size, source[at] == '|', wide == widened(source, at)
  claim is_same_size(note_at(source), note_at(wide))

  if at >= 2 { note_ends_alike(source[2..], wide[2..], at - 2, false) }
}

proof fn note_ends_alike(inside: [Char], wide: [Char], at: Int, is_in_pair: Bool) {
  require 0 <= at < inside.size, inside[at] == '|', wide == widened(inside, at)
  decreases at
  claim body_size(wide, is_in_pair) == body_size(inside, is_in_pair)

  if at > 0 {
    note_ends_alike(
      inside[1..],
      wide[1..],
      at - 1,
      inside[0] == '［' or (is_in_pair and inside[0] != '］'),
    )
  }
}
