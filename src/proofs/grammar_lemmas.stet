// Lemmas about the grammar.

import ../rules/grammar {
  body_size, breaks_line, first_piece, first_quoted, glyph_at, is_note_body, is_one_line,
  last_closing_quote, line_and_column, note_at, request_in, unescaped,
}

pub proof fn first_piece_is_valid(source: [Char]) {
  require source.size > 0
  claim first_piece(source).0.is_valid()

  if note_at(source) is some(body) { body_ignores_the_rest(source[2..], body + ['］'], false) }
  if glyph_at(source) is some(body) { body_ignores_the_rest(source[3..], body + ['］'], false) }
}

// Where a note ends doesn't depend on what follows it.
pub proof fn body_ignores_the_rest(a: [Char], b: [Char], is_in_pair: Bool) {
  require body_size(a, is_in_pair) is some(size)
    and size < b.size
    and a[..size + 1] == b[..size + 1]
  decreases a.size
  claim body_size(b, is_in_pair) == body_size(a, is_in_pair)

  if body_size(a, is_in_pair) != 0 {
    body_ignores_the_rest(a[1..], b[1..], a[0] == '［' or (is_in_pair and a[0] != '］'))
  }
}

proof fn body_is_one_line(inside: [Char], is_in_pair: Bool) {
  decreases inside.size
  claim if body_size(inside, is_in_pair) is some(size) { is_one_line(inside[..size]) }

  if inside.first() is some(c) {
    body_is_one_line(inside[1..], c == '［' or (is_in_pair and c != '］'))
  }
}

proof fn unescaped_is_one_line(source: [Char]) {
  require is_one_line(source)
  decreases source.size
  claim is_one_line(unescaped(source))

  if source.size > 0 { unescaped_is_one_line(source[first_quoted(source).1..]) }
}

pub proof fn quotation_is_one_line(body: [Char]) {
  require is_note_body(body)
  claim if request_in(body) is some(request) { is_one_line(request.quotation) }

  body_is_one_line(body + ['］'], false)
  if body.size > 0 and last_closing_quote(body[1..]) is some(end) {
    unescaped_is_one_line(body[1..][..end])
  }
}

// A piece that isn't itself a line break moves the column on by its size.
pub proof fn piece_stays_on_its_line(source: [Char], at: Int) {
  require 0 <= at < source.size

  spec size = first_piece(source[at..]).1
  spec place = line_and_column(source, at)
  claim if not breaks_line(source[at]) {
    line_and_column(source, at + size) == (place.0, place.1 + size)
  }

  if not breaks_line(source[at]) {
    first_piece_is_one_line(source[at..])
    columns_add_up(source, at, at + size)
  }
}

proof fn first_piece_is_one_line(source: [Char]) {
  require source.size > 0, not breaks_line(source[0])
  claim is_one_line(source[..first_piece(source).1])

  if source.size >= 2 { body_is_one_line(source[2..], false) }
}

proof fn columns_add_up(source: [Char], from: Int, to: Int) {
  require 0 <= from <= to <= source.size, is_one_line(source[from..to])
  decreases to

  spec place = line_and_column(source, from)
  claim line_and_column(source, to) == (place.0, place.1 + to - from)

  if from < to { columns_add_up(source, from, to - 1) }
}
