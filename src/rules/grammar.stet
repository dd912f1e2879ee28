// The notation's grammar, for claims to use. None of this runs, and it shares only the tables of
// escapes and styles with the code that it checks.

import ../notation { Escape }
import ../records { Style }
import ./meaning { Glyph }

pub spec type Piece =
  | plain(Char)
  | glyph([Char])
  | start_mark
  | reading([Char])
  | note([Char])
  | stray(Char)

// A manuscript, cut into its pieces.
pub spec fn pieces(source: [Char]) -> [Piece] {
  decreases source.size

  if source.size == 0 { return [] }
  (piece, size) = first_piece(source)
  [piece] + pieces(source[size..])
}

// Whether a piece could be cut from a manuscript.
pub spec fn Piece.is_valid(self) -> Bool {
  match self {
    :reading(reading) => every c in reading { fits_in_reading(c) }
    :note(body) => is_note_body(body)
    :glyph(description) => is_note_body(description) and can_describe(description)
    :stray(c) => not breaks_line(c)
    :plain(_) | :start_mark => true
  }
}

// How far into a piece its faults are reported: at a glyph's ［, and otherwise at its start.
pub spec fn Piece.report_offset(self) -> Int {
  if self is :glyph(_) { 1 } else { 0 }
}

// How many characters 《reading》 takes.
spec fn reading_size(reading: [Char]) -> Int { reading.size + 2 }

// How many ［＃body］ takes.
spec fn note_size(body: [Char]) -> Int { body.size + 3 }

// How many ※［＃body］ takes, as an escape or a glyph.
pub spec fn marked_size(body: [Char]) -> Int { 1 + note_size(body) }

// The piece that `source` begins with, and its size.
pub spec fn first_piece(source: [Char]) -> (Piece, Int) {
  require source.size > 0
  claim 1 <= result.1 <= source.size

  if escape_at(source) is some((c, size)) { return (:plain(c), size) }
  if glyph_at(source) is some(description) {
    return (:glyph(description), marked_size(description))
  }

  if reading_at(source) is some(reading) { return (:reading(reading), reading_size(reading)) }
  if note_at(source) is some(body) { return (:note(body), note_size(body)) }
  if source[0] == '｜' { return (:start_mark, 1) }
  if source[0] is '《' | '》' or opens_note(source) { return (:stray(source[0]), 1) }
  (:plain(source[0]), 1)
}

// The same, inside a title, where all but a whole note, glyph or escape is plain text.
pub spec fn first_in_title(title: [Char]) -> (Piece, Int) {
  require title.size > 0
  claim 1 <= result.1 <= title.size

  (piece, size) = first_piece(title)
  if piece is :plain(_) | :glyph(_) | :note(_) { (piece, size) } else { (:plain(title[0]), 1) }
}

pub spec fn breaks_line(c: Char) -> Bool { c == '\n' or c == '\r' }

// Where `source[at]` stands, counting from 1. CR LF ends just one line.
pub spec fn line_and_column(source: [Char], at: Int) -> (Int, Int) {
  decreases at

  if not 0 < at <= source.size { return (1, 1) }
  (line, column) = line_and_column(source, at - 1)
  is_in_cr_lf = source[at - 1] == '\r' and source.get(at) == '\n'
  if breaks_line(source[at - 1]) and not is_in_cr_lf { (line + 1, 1) } else { (line, column + 1) }
}

pub spec fn fits_in_reading(c: Char) -> Bool { c != '《' and c != '》' and not breaks_line(c) }

pub spec fn holds_note(reading: [Char]) -> Bool {
  any at in 1..reading.size { reading[at - 1] == '［' and reading[at] == '＃' }
}

// Where the first closing bracket is that closes no earlier opening one.
pub spec fn first_unopened(chars: [Char], opening: Char, closing: Char) -> Int? {
  range_list(0, chars.size).find_where(at => open_count(chars[..at + 1], opening, closing) < 0)
}

pub spec fn open_count(chars: [Char], opening: Char, closing: Char) -> Int {
  chars.count_of(opening) - chars.count_of(closing)
}

pub spec fn is_one_line(text: [Char]) -> Bool {
  every c in text { not breaks_line(c) }
}

// What's between the 《 that `source` begins with and its 》.
pub spec fn reading_at(source: [Char]) -> [Char]? {
  claim if result is some(reading) { reading_size(reading) <= source.size }

  if source.first() != '《' { return none }
  inside = source[1..]
  size = try inside.find_where(c => not fits_in_reading(c))
  if inside[size] == '》' { inside[..size] } else { none }
}

pub spec fn opens_note(source: [Char]) -> Bool { source.get(0) == '［' and source.get(1) == '＃' }

// What's between the ［＃ that `source` begins with and its ］.
pub spec fn note_at(source: [Char]) -> [Char]? {
  claim if result is some(body) { note_size(body) <= source.size }

  if not opens_note(source) { return none }
  source[2..][..try body_size(source[2..], false)]
}

// Whether a note with this body would end at its own ］.
pub spec fn is_note_body(body: [Char]) -> Bool { body_size(body + ['］'], false) == body.size }

// How many characters there are before the ］ that ends a note. They may include pairs of brackets,
// one level deep.
pub spec fn body_size(inside: [Char], is_in_pair: Bool) -> Int? {
  decreases inside.size
  claim if result is some(size) { 0 <= size < inside.size and inside[size] == '］' }

  c = try inside.first()
  if breaks_line(c) or (c == '［' and is_in_pair) { return none }
  if c == '］' and not is_in_pair { return 0 }
  1 + try body_size(inside[1..], c == '［' or (is_in_pair and c != '］'))
}

// The character and the size of the escape that `source` begins with.
pub spec fn escape_at(source: [Char]) -> (Char, Int)? {
  claim if result is some((_, size)) { marked_size([]) <= size <= source.size }

  if source.first() != '※' { return none }
  body = try note_at(source[1..])
  (try named_by(body), marked_size(body))
}

// The character that an escape with this body stands for.
pub spec fn named_by(body: [Char]) -> Char? {
  Escape.all.first_where(escape => escape.body == body)?.char
}

// The description of the glyph that `source` begins with.
pub spec fn glyph_at(source: [Char]) -> [Char]? {
  claim if result is some(description) { marked_size(description) <= source.size }

  if source.first() != '※' { return none }
  body = try note_at(source[1..])
  if can_describe(body) { body } else { none }
}

// Whether a note with this body makes a glyph of a ※ that's directly before it.
pub spec fn can_describe(body: [Char]) -> Bool { named_by(body) is none and joins_mark(body) }

// Whether a note is read as one with a ※ that's directly before it, as an escape or a glyph.
pub spec fn joins_mark(body: [Char]) -> Bool { not ends_in_request(body) and not is_paired(body) }

// Whether a note opens or closes a pair.
pub spec fn is_paired(body: [Char]) -> Bool {
  opaque

  (body.size >= 4 and body[..4] == ['こ', 'こ', 'か', 'ら'])
    or ends_with(body, ['終', 'わ', 'り'])
    or (any style in Style.all {
      style.request.char_list() == ['に'] + body or style.request.char_list() == ['は'] + body
    })
    or body == ['縦', '中', '横']
    or body == ['割', 'り', '注']
    or body == ['上', '付', 'き', '小', '文', '字']
    or body == ['下', '付', 'き', '小', '文', '字']
    or body == ['行', '右', '小', '書', 'き']
    or body == ['行', '左', '小', '書', 'き']
}

pub spec fn ends_in_request(body: [Char]) -> Bool {
  opaque

  any style in Style.all { ends_with(body, style.request.char_list()) }
}

pub spec fn ends_with(chars: [Char], words: [Char]) -> Bool {
  words.size <= chars.size and chars[chars.size - words.size..] == words
}

// What a note that asks for emphasis quotes, and the glyphs that it describes there.
pub spec data Request { quotation: [Char], glyphs: [Glyph], style: Style }

pub spec fn request_in(body: [Char]) -> Request? {
  if body.first() != '「' { return none }
  rest = body[1..]
  end = try last_closing_quote(rest)
  style = try style_asked_by(rest[end + 1..])
  Request { quotation: unescaped(rest[..end]), glyphs: glyphs_in(rest[..end], 0), style }
}

// The quotation that a note begins with, as it's typed. A request's ends at the last 」, and any
// other at the 」 that pairs with its 「.
pub spec fn quotation_in(body: [Char]) -> [Char]? {
  if body.first() != '「' { return none }
  rest = body[1..]
  if request_in(body) is none {
    rest[..try first_unopened(rest, '「', '」')]
  } else {
    rest[..try last_closing_quote(rest)]
  }
}

pub spec fn style_asked_by(words: [Char]) -> Style? {
  opaque

  Style.all.first_where(style => style.request.char_list() == words)
}

pub spec fn last_closing_quote(chars: [Char]) -> Int? {
  decreases chars.size
  claim (result is none) == not chars.has('」')
  claim if result is some(at) {
    0 <= at < chars.size
      and chars[at] == '」'
      and every i in at + 1..chars.size { chars[i] != '」' }
  }

  at = chars.size - 1
  if try chars.last() == '」' { at } else { last_closing_quote(chars[..at]) }
}

// The character that a quotation begins with, and its size there.
pub spec fn first_quoted(source: [Char]) -> (Char, Int) {
  require source.size > 0
  claim 1 <= result.1 <= source.size

  if glyph_at(source) is some(description) { return ('※', marked_size(description)) }
  escape_at(source) else (source[0], 1)
}

// A quotation, with each escape or glyph replaced by the character that's printed for it.
pub spec fn unescaped(source: [Char]) -> [Char] {
  decreases source.size

  if source.size == 0 { return [] }
  (c, size) = first_quoted(source)
  [c] + unescaped(source[size..])
}

// The glyphs that a quotation describes, counting its characters from `at`.
pub spec fn glyphs_in(source: [Char], at: Int) -> [Glyph] {
  decreases source.size
  claim every glyph in result { at <= glyph.at < at + unescaped(source).size }

  if source.size == 0 { return [] }
  later = glyphs_in(source[first_quoted(source).1..], at + 1)
  if glyph_at(source) is some(description) { [Glyph { at, description }] + later } else { later }
}
