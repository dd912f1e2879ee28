// How the notation is spelled.

import ./proofs/written
import ./records { Style }
import ./rules/grammar { Piece }

pub type Token =
  | plain(Char)
  | glyph([Char])    // The description that follows a ※.
  | start_mark       // ｜
  | reading([Char])  // What's between 《 and 》.
  | note([Char])     // What's between ［＃ and ］.
  | stray(Char)      // A bracket that has no partner on its line.

pub spec fn Token.piece(self) -> Piece {
  match self {
    :plain(c) => :plain(c)
    :glyph(description) => :glyph(description)
    :start_mark => :start_mark
    :reading(reading) => :reading(reading)
    :note(body) => :note(body)
    :stray(c) => :stray(c)
  }
}

// The notation's own characters are written as ※ and a note that names them, with their place in
// JIS X 0213, as in ※［＃縦線、1-1-35］.
pub table Escape  | char: Char | body: List<Char> {
  opening_angles  | '《'       | "始め二重山括弧、1-1-52".char_list()
  closing_angles  | '》'       | "終わり二重山括弧、1-1-53".char_list()
  opening_bracket | '［'       | "始め角括弧、1-1-46".char_list()
  closing_bracket | '］'       | "終わり角括弧、1-1-47".char_list()
  bar             | '｜'       | "縦線、1-1-35".char_list()
  number_sign     | '＃'       | "井げた、1-1-84".char_list()
  reference_mark  | '※'        | "米印、1-2-8".char_list()
}

// Returns the character that a note names, if it's the second half of an escape.
pub fn escaped_by(body: [Char]) -> Char? {
  claim result == grammar.named_by(body)

  Escape.all.first_where(escape => escape.body == body)?.char
}

// Returns the character and size of the escape that `source` begins with, if there is one.
pub fn first_escape(source: [Char]) -> (Char, Int)? {
  claim if result is some((_, size)) { 1 <= size <= source.size }
  claim result == grammar.escape_at(source)

  body = try note_after_mark(source)
  (try escaped_by(body), body.size + 4)
}

// Returns the description of the glyph that `source` begins with, if there is one.
pub fn first_glyph(source: [Char]) -> [Char]? {
  claim if result is some(description) { description.size + 4 <= source.size }
  claim result == grammar.glyph_at(source)

  body = try note_after_mark(source)
  if can_describe(body) { body } else { none }
}

// If `source` begins with a ※ and a note, returns that note's body.
fn note_after_mark(source: [Char]) -> [Char]? {
  inside = try source.strip_prefix(['※', '［', '＃'])
  inside[..try note_end(inside)]
}

// Whether a note with this body makes a glyph of a ※ that's directly before it.
pub fn can_describe(body: [Char]) -> Bool {
  escaped_by(body) is none and not ends_in_request(body) and not is_paired(body)
}

// Besides those of the styles, these notes open a pair, as in ［＃縦中横］12［＃縦中横終わり］.
const openings: List<List<Char>> =
  "縦中横 割り注 上付き小文字 下付き小文字 行右小書き 行左小書き".words()
    .map(word => word.char_list())

// Whether a note opens or closes a pair. A style's pair opens with its request, less the に or は.
fn is_paired(body: [Char]) -> Bool {
  claim result == grammar.is_paired(body)

  proof style_names_are_listed(body)
  body.starts_with(['こ', 'こ', 'か', 'ら'])
    or body.ends_with(['終', 'わ', 'り'])
    or requests.any(request => request[1..] == body)
    or openings.any(opening => opening == body)
}

const requests: List<List<Char>> = Style.all.map(style => style.request.char_list())

// Whether a note ends in words such as に傍点, whatever comes before them.
pub fn ends_in_request(body: [Char]) -> Bool {
  claim result == grammar.ends_in_request(body)

  proof requests_are_listed()
  requests.any(request => body.ends_with(request))
}

proof fn requests_are_listed() {
  claim requests.size == Style.all.size
  claim every i in 0..Style.all.size { requests[i] == Style.all[i].request.char_list() } by {
    cases i
  }
}

proof fn style_names_are_listed(body: [Char]) {
  claim requests.all(request => request.size > 0)
  claim requests.any(request => request[1..] == body) == any style in Style.all {
    style.request.char_list() == ['に'] + body or style.request.char_list() == ['は'] + body
  }

  requests_are_listed()
}

pub fn is_line_break(c: Char) -> Bool { c is '\n' | '\r' }

pub fn ends_reading(c: Char) -> Bool { c is '《' | '》' or is_line_break(c) }

// Returns the token that `source` begins with, and how many characters it takes.
pub fn first_token(source: [Char]) -> (Token, Int) {
  require not source.is_empty()
  claim 1 <= result.1 <= source.size
  claim (result.0.piece(), result.1) == grammar.first_piece(source)

  match source[0] {
    '｜' => (:start_mark, 1)
    '《' => {
      inside = source[1..]
      if inside.find_where(ends_reading) is some(size) and inside[size] == '》' {
        (:reading(inside[..size]), size + 2)
      } else {
        (:stray('《'), 1)
      }
    }
    '》' => (:stray('》'), 1)
    '［' if source.get(1) == '＃' => {
      inside = source[2..]
      if note_end(inside) is some(size) {
        (:note(inside[..size]), size + 3)
      } else {
        (:stray('［'), 1)
      }
    }
    '※' if first_escape(source) is some((c, size)) => (:plain(c), size)
    '※' if first_glyph(source) is some(description) => (:glyph(description), description.size + 4)
    c => (:plain(c), 1)
  }
}

pub fn has_note(source: [Char]) -> Bool {
  claim result == grammar.holds_note(source)

  for at in 1..source.size {
    if source[at - 1] == '［' and source[at] == '＃' { return true }
  }

  false
}

// Finds the first closing bracket that closes no earlier opening one.
pub fn first_unopened(chars: [Char], opening: Char, closing: Char) -> Int? {
  claim result == grammar.first_unopened(chars, opening, closing)

  var depth = 0
  for at, c in chars {
    // The depth is how many brackets are open, and it has never been negative.
    invariant depth >= 0 and depth == grammar.open_count(chars[..at], opening, closing)
    invariant every i in 0..at { grammar.open_count(chars[..i + 1], opening, closing) >= 0 }

    if c == opening { depth += 1 }
    if c == closing { depth -= 1 }
    prove depth == grammar.open_count(chars[..at + 1], opening, closing)
    if depth < 0 { return at }
  }

  none
}

// Finds the ］ that ends a note, given what follows its ［＃. A note may hold pairs of brackets,
// but those can't hold more. That keeps a line of unclosed notes from being searched over and over.
pub fn note_end(inside: [Char]) -> Int? {
  claim if result is some(at) { 0 <= at < inside.size }
  claim result == grammar.body_size(inside, false)

  var is_in_pair = false
  for at, c in inside {
    invariant grammar.body_size(inside, false)
      == grammar.body_size(inside[at..], is_in_pair).map(size => at + size)

    match c {
      '［' if is_in_pair => return none
      '［' => is_in_pair = true
      '］' if is_in_pair => is_in_pair = false
      '］' => return at
      else => if is_line_break(c) { return none }
    }
  }

  none
}

// Writes text, with an escape for each character that would be taken for notation.
pub fn add_text(edit out: List<Char>, text: [Char]) {
  claim out == old out + written.of_text(text)

  for at, c in text {
    if c is '《' | '》' | '｜' or (c == '［' and text.get(at + 1) == '＃') {
      add_escape(edit out, c)
    } else {
      out.push(c)
    }
  }
}

pub fn add_glyph(edit out: List<Char>, description: [Char]) {
  out.push('※')
  add_in_brackets(edit out, description)
}

pub fn add_reading(edit out: List<Char>, reading: [Char]) {
  out.push('《')
  out.extend(reading)
  out.push('》')
}

pub fn add_request(edit out: List<Char>, quotation: [Char], style: Style) {
  claim out == old out + written.of_note(written.of_request(quotation, style))

  out.extend(['［', '＃', '「'])
  add_quotation(edit out, quotation)
  out.push('」')
  out.extend(style.request.char_list())
  out.push('］')
}

fn add_quotation(edit out: List<Char>, quotation: [Char]) {
  claim out == old out + written.of_quotation(quotation)

  for c in quotation {
    if c is '《' | '》' | '｜' | '［' | '］' { add_escape(edit out, c) } else { out.push(c) }
  }
}

pub fn add_note(edit out: List<Char>, body: [Char]) {
  claim out == old out + written.guard(old out, :note(body)) + written.of_note(body)

  // A printed ※ and this note would read as a glyph or an escape, so that ※ is escaped.
  if out.last() == '※' and not ends_in_request(body) and not is_paired(body) {
    add_in_brackets(edit out, Escape.reference_mark.body)
  }

  add_in_brackets(edit out, body)
}

fn add_escape(edit out: List<Char>, c: Char) {
  proved require written.has_escape(c)
  claim out == old out + written.of_escape(c)

  escape = Escape.all.first_where(escape => escape.char == c) else panic("{c} has no escape")
  out.push('※')
  add_in_brackets(edit out, escape.body)
}

fn add_in_brackets(edit out: List<Char>, body: [Char]) {
  claim out == old out + written.of_note(body)

  out.extend(['［', '＃'])
  out.extend(body)
  out.push('］')
}
