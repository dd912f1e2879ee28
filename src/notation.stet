// What reading and writing have to agree on: the escapes, the kinds of note, and what can stand
// inside each kind of bracket.

part proofs/notation

import ./records { Style }
import ./rules/grammar

// The notation's own characters are written as ※ and a note that names them, with their place in
// JIS X 0213, as in ※［＃縦線、1-1-35］.
pub table Escape  | char: Char | body: List<Char> {
  opening_angles  | '《'       | "始め二重山括弧、1-1-52".char_list()
  closing_angles  | '》'       | "終わり二重山括弧、1-1-53".char_list()
  opening_bracket | '［'       | "始め角括弧、1-1-46".char_list()
  closing_bracket | '］'       | "終わり角括弧、1-1-47".char_list()
  bar             | '｜'       | "縦線、1-1-35".char_list()
  number_sign     | '＃'       | "井げた、1-1-84".char_list()
  reference_mark  | '※'        | "米印、1-2-8".char_list()
}

// Returns the character that a note names, if it's the second half of an escape.
pub fn escaped_by(body: [Char]) -> Char? {
  claim result == grammar.named_by(body)

  Escape.all.first_where(escape => escape.body == body)?.char
}

// Whether a note with this body makes a glyph of a ※ that's directly before it.
pub fn can_describe(body: [Char]) -> Bool { escaped_by(body) is none and joins_mark(body) }

// Whether a note is read as one with a ※ that's directly before it, as an escape or a glyph.
pub fn joins_mark(body: [Char]) -> Bool { not ends_in_request(body) and not is_paired(body) }

// Besides those of the styles, these notes open a pair, as in ［＃縦中横］12［＃縦中横終わり］.
const openings: List<List<Char>> =
  "縦中横 割り注 上付き小文字 下付き小文字 行右小書き 行左小書き".words()
    .map(word => word.char_list())

// Whether a note opens or closes a pair. A style's pair opens with its request, less the に or は.
fn is_paired(body: [Char]) -> Bool {
  claim result == grammar.is_paired(body)

  proof style_names_are_listed(body)
  body.starts_with(['こ', 'こ', 'か', 'ら'])
    or body.ends_with(['終', 'わ', 'り'])
    or requests.any(request => request[1..] == body)
    or openings.any(opening => opening == body)
}

const requests: List<List<Char>> = Style.all.map(style => style.request.char_list())

// Whether a note ends in words such as に傍点, whatever comes before them.
pub fn ends_in_request(body: [Char]) -> Bool {
  claim result == grammar.ends_in_request(body)

  proof requests_are_listed()
  requests.any(request => body.ends_with(request))
}

pub fn is_line_break(c: Char) -> Bool { c is '\n' | '\r' }

pub fn ends_reading(c: Char) -> Bool { c is '《' | '》' or is_line_break(c) }

// Finds the first closing bracket that closes no earlier opening one.
pub fn first_unopened(chars: [Char], opening: Char, closing: Char) -> Int? {
  claim result == grammar.first_unopened(chars, opening, closing)

  var depth = 0
  for at, c in chars {
    // The depth is how many brackets are open, and it has never been negative.
    invariant depth >= 0 and depth == grammar.open_count(chars[..at], opening, closing)
    invariant every i in 0..at { grammar.open_count(chars[..i + 1], opening, closing) >= 0 }

    if c == opening { depth += 1 }
    if c == closing { depth -= 1 }
    prove depth == grammar.open_count(chars[..at + 1], opening, closing)
    if depth < 0 { return at }
  }

  none
}

// Finds the ］ that ends a note, given what follows its ［＃. A note may hold pairs of brackets,
// but those can't hold more. That keeps a line of unclosed notes from being searched over and over.
pub fn note_end(inside: [Char]) -> Int? {
  claim if result is some(at) { 0 <= at < inside.size }
  claim result == grammar.body_size(inside, false)

  var is_in_pair = false
  for at, c in inside {
    invariant grammar.body_size(inside, false)
      == grammar.body_size(inside[at..], is_in_pair).map(size => at + size)

    match c {
      '［' if is_in_pair => return none
      '［' => is_in_pair = true
      '］' if is_in_pair => is_in_pair = false
      '］' => return at
      else => if is_line_break(c) { return none }
    }
  }

  none
}

pub fn has_note(source: [Char]) -> Bool {
  claim result == grammar.holds_note(source)

  for at in 1..source.size {
    if source[at - 1] == '［' and source[at] == '＃' { return true }
  }

  false
}
