// The characters that the writer is claimed to write, and the proof that the grammar cuts those
// into the pieces that it meant. None of this runs, and the library's own claims don't mention it.

import ../notation { Escape }
import ../records { Style }
import ../rules/grammar {
  Piece, body_size, ends_in_request, escape_at, glyph_at, is_note_body, is_one_line, is_paired,
  joins_mark, named_by, note_at, opens_note, pieces,
}
import ./grammar_lemmas

// A piece of notation that goes before `text[at]`, or for a glyph, in its place.
pub spec data Placed { at: Int, piece: Piece }

// Where the text goes on after it.
pub spec fn Placed.end(self) -> Int {
  if @piece is :glyph(_) { @at + 1 } else { @at }
}

// Whether it's valid notation that has a place in the text.
pub spec fn Placed.is_in(self, text: [Char]) -> Bool {
  0 <= @at <= text.size
    and is_notation(@piece)
    and (@piece is not :glyph(_) or text.get(@at) == '※')
}

// Whether these are valid pieces of notation, in order, for `text[done..]`.
pub spec fn fits(placed: [Placed], done: Int, text: [Char]) -> Bool {
  0 <= done <= text.size
    and (every one in placed { done <= one.at and one.is_in(text) })
    and every j in 0..placed.size {
      every i in 0..j { placed[i].end() <= placed[j].at }
    }
}

pub spec fn is_notation(piece: Piece) -> Bool {
  piece is not :plain(_) | :stray(_) and piece.is_valid()
}

pub spec fn plain(text: [Char]) -> [Piece] { text.map(c => Piece.plain(c)) }

// The pieces of `text[done..]`, with the notation among them.
pub spec fn woven(text: [Char], placed: [Placed], done: Int) -> [Piece] {
  decreases placed.size

  if not 0 <= done <= text.size { return [] }
  next = placed.first() else return plain(text[done..])
  if not done <= next.at <= text.size { return [] }
  plain(text[done..next.at]) + ([next.piece] + woven(text, placed[1..], next.end()))
}

// The same, as characters.
pub spec fn spelled(text: [Char], placed: [Placed], done: Int) -> [Char] {
  decreases placed.size

  if not 0 <= done <= text.size { return [] }
  next = placed.first() else return of_text(text[done..])
  if not done <= next.at <= text.size { return [] }
  before = text[done..next.at]
  of_text(before)
    + (guard(before, next.piece) + (of_piece(next.piece) + spelled(text, placed[1..], next.end())))
}

pub spec fn of_text(text: [Char]) -> [Char] {
  decreases text.size
  claim (result.last() == '※') == (text.last() == '※')

  c = text.first() else return []
  (if c is '《' | '》' | '｜' or opens_note(text) { of_escape(c) } else { [c] })
    + of_text(text[1..])
}

pub spec fn of_piece(piece: Piece) -> [Char] {
  match piece {
    :plain(c) | :stray(c) => [c]
    :glyph(description) => ['※'] + of_note(description)
    :start_mark => ['｜']
    :reading(reading) => ['《'] + reading + ['》']
    :note(body) => of_note(body)
  }
}

pub spec fn of_note(body: [Char]) -> [Char] { ['［', '＃'] + body + ['］'] }

pub spec fn of_escape(c: Char) -> [Char] { ['※'] + of_note(name_of(c)) }

pub spec fn name_of(c: Char) -> [Char] {
  if Escape.all.first_where(escape => escape.char == c) is some(escape) { escape.body } else { [] }
}

pub spec fn has_escape(c: Char) -> Bool { c is '《' | '》' | '［' | '］' | '｜' | '＃' | '※' }

// What keeps a ※ at the end of `before` from making a glyph or an escape with the next piece.
pub spec fn guard(before: [Char], next: Piece) -> [Char] {
  if before.last() == '※' and next is :note(body) and joins_mark(body) {
    of_note(name_of('※'))
  } else {
    []
  }
}

// The body of a note that asks for emphasis.
pub spec fn of_request(quotation: [Char], style: Style) -> [Char] {
  ['「'] + of_quotation(quotation) + (['」'] + style.request.char_list())
}

pub spec fn of_quotation(text: [Char]) -> [Char] {
  decreases text.size

  c = text.first() else return []
  (if c is '《' | '》' | '｜' | '［' | '］' { of_escape(c) } else { [c] }) + of_quotation(text[1..])
}

// What the writer spells is cut into the pieces that it meant.
pub proof fn reads_as_woven(text: [Char], placed: [Placed], done: Int) {
  require fits(placed, done, text)
  decreases placed.size
  claim pieces(spelled(text, placed, done)) == woven(text, placed, done)

  if placed.first() is some(next) {
    before = text[done..next.at]
    later = spelled(text, placed[1..], next.end())
    rest = of_piece(next.piece) + later
    reads_as_woven(text, placed[1..], next.end())
    notation_reads_back(next.piece, later)
    if next.piece is :note(body) {
      note_reads_back(body, later)
      escape_is_no_request(body)
      escape_is_not_paired(body)
    }

    text_reads_back(before, guard(before, next.piece), rest)
  } else {
    text_reads_back(text[done..], [], [])
  }
}

proof fn text_reads_back(text: [Char], guard: [Char], rest: [Char]) {
  require rest.first() != '＃'
  require if guard.size > 0 {
    text.last() == '※' and guard == of_note(name_of('※'))
  } else {
    text.last() != '※' or (escape_at(['※'] + rest) is none and glyph_at(['※'] + rest) is none)
  }

  decreases text.size
  claim pieces(of_text(text) + (guard + rest)) == plain(text) + pieces(rest)

  if text.first() is some(c) {
    later = of_text(text[1..]) + (guard + rest)
    prove plain(text) == [Piece.plain(c)] + plain(text[1..])
    if text.size == 1 and guard.size > 0 {
      escape_reads_back('※', rest)
    } else if c is '《' | '》' | '｜' or opens_note(text) {
      text_reads_back(text[1..], guard, rest)
      escape_reads_back(c, later)
    } else {
      text_reads_back(text[1..], guard, rest)
      prove of_text(text) + (guard + rest) == [c] + later
      text_opens_no_note(text, guard + rest)
      if text.size > 1 { text_opens_no_note(text[1..], guard + rest) }
      prove escape_at([c] + later) is none and glyph_at([c] + later) is none
    }
  }
}

proof fn text_opens_no_note(text: [Char], rest: [Char]) {
  require text.size > 0, rest.first() != '＃'
  claim not opens_note(of_text(text) + rest)
}

proof fn escape_reads_back(c: Char, rest: [Char]) {
  require has_escape(c)
  claim pieces(of_escape(c) + rest) == [Piece.plain(c)] + pieces(rest)

  names_are_simple(c)
  simple_is_skipped(name_of(c), ['］'], false)
  note_reads_back(name_of(c), rest)
}

proof fn notation_reads_back(piece: Piece, rest: [Char]) {
  require is_notation(piece)
  claim pieces(of_piece(piece) + rest) == [piece] + pieces(rest)

  if piece is :note(body) { note_reads_back(body, rest) }
  if piece is :glyph(description) {
    note_reads_back(description, rest)
    prove (of_piece(piece) + rest)[1..] == of_note(description) + rest
  }
}

proof fn escape_is_no_request(body: [Char]) {
  claim named_by(body) is none or not ends_in_request(body)
}

proof fn escape_is_not_paired(body: [Char]) { claim named_by(body) is none or not is_paired(body) }

proof fn note_reads_back(body: [Char], rest: [Char]) {
  require is_note_body(body)
  claim note_at(of_note(body) + rest) == body

  grammar_lemmas.body_ignores_the_rest(body + ['］'], (of_note(body) + rest)[2..], false)
}

// Whether some characters have no square bracket and no line break.
spec fn is_simple(chars: [Char]) -> Bool {
  every c in chars { c is not '［' | '］' | '\n' | '\r' }
}

proof fn names_are_simple(c: Char) {
  require has_escape(c)
  claim is_simple(name_of(c)) and named_by(name_of(c)) == c
}

// Whether the search for a note's end passes over `chars`, and goes on into `rest`.
spec fn is_skipped(chars: [Char], rest: [Char], is_in_pair: Bool) -> Bool {
  found = body_size(chars + rest, is_in_pair)
  if body_size(rest, is_in_pair) is some(size) { found == chars.size + size } else { found is none }
}

proof fn simple_is_skipped(chars: [Char], rest: [Char], is_in_pair: Bool) {
  require is_simple(chars)
  decreases chars.size
  claim is_skipped(chars, rest, is_in_pair)

  if chars.size > 0 { simple_is_skipped(chars[1..], rest, is_in_pair) }
}

// A request for emphasis on one line is a note, and makes no glyph or escape with a ※.
pub proof fn request_is_note(quotation: [Char], style: Style) {
  require is_one_line(quotation)
  claim is_note_body(of_request(quotation, style))
  claim ends_in_request(of_request(quotation, style))

  words = ['」'] + style.request.char_list()
  prove is_simple(style.request.char_list())
  simple_is_skipped(words, ['］'], false)
  quotation_is_skipped(quotation, words + ['］'])
  prove (of_request(quotation, style) + ['］'])[1..] == of_quotation(quotation) + (words + ['］'])
}

proof fn quotation_is_skipped(text: [Char], rest: [Char]) {
  require is_one_line(text)
  decreases text.size
  claim is_skipped(of_quotation(text), rest, false)

  if text.first() is some(c) {
    later = of_quotation(text[1..]) + rest
    quotation_is_skipped(text[1..], rest)
    if c is '《' | '》' | '｜' | '［' | '］' { escape_is_skipped(c, later) }
  }
}

proof fn escape_is_skipped(c: Char, rest: [Char]) {
  require has_escape(c)
  claim is_skipped(of_escape(c), rest, false)

  simple_is_skipped(['＃'] + name_of(c), ['］'] + rest, true)
}

// A request for emphasis reads back with its quotation and its style.
pub proof fn request_reads_back(quotation: [Char], style: Style) {
  claim grammar.request_in(of_request(quotation, style))
    == grammar.Request { quotation, glyphs: [], style }

  words = style.request.char_list()
  rest = of_request(quotation, style)[1..]
  end = of_quotation(quotation).size
  prove not words.has('」')
  prove grammar.style_asked_by(words) == style by {
    cases style
    unfold grammar.style_asked_by(words)
  }

  prove rest[end] == '」' and rest[..end] == of_quotation(quotation) and rest[end + 1..] == words
  prove every i in end + 1..rest.size { rest[i] != '」' }
  quotation_reads_back(quotation, 0)
}

proof fn quotation_reads_back(text: [Char], at: Int) {
  decreases text.size
  claim grammar.unescaped(of_quotation(text)) == text
  claim grammar.glyphs_in(of_quotation(text), at).size == 0

  if text.first() is some(c) {
    later = of_quotation(text[1..])
    quotation_reads_back(text[1..], at + 1)
    if c is '《' | '》' | '｜' | '［' | '］' {
      names_are_simple(c)
      simple_is_skipped(name_of(c), ['］'], false)
      note_reads_back(name_of(c), later)
      prove of_quotation(text)[1..] == of_note(name_of(c)) + later
    }
  }
}
