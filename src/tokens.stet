// Cuts a manuscript into tokens.

import ./notation { ends_reading, escaped_by, joins_mark, note_end }
import ./rules/grammar { Piece }

pub type Token =
  | plain(Char)
  | glyph([Char])    // The description that follows a ※.
  | start_mark       // ｜
  | reading([Char])  // What's between 《 and 》.
  | note([Char])     // What's between ［＃ and ］.
  | stray(Char)      // A bracket that has no partner on its line.

pub spec fn Token.piece(self) -> Piece {
  match self {
    :plain(c) => :plain(c)
    :glyph(description) => :glyph(description)
    :start_mark => :start_mark
    :reading(reading) => :reading(reading)
    :note(body) => :note(body)
    :stray(c) => :stray(c)
  }
}

// How many characters the brackets take, around a reading and around a note's body.
const reading_brackets = 2  // 《》
const note_brackets = 3     // ［＃］

// Returns the token that `source` begins with, and how many characters it takes.
pub fn first_token(source: [Char]) -> (Token, Int) {
  require not source.is_empty()
  claim 1 <= result.1 <= source.size
  claim (result.0.piece(), result.1) == grammar.first_piece(source)

  match source[0] {
    '｜' => (:start_mark, 1)
    '《' => {
      inside = source[1..]
      if inside.find_where(ends_reading) is some(size) and inside[size] == '》' {
        (:reading(inside[..size]), size + reading_brackets)
      } else {
        (:stray('《'), 1)
      }
    }
    '》' => (:stray('》'), 1)
    '［' if source.get(1) == '＃' => {
      inside = source[2..]
      if note_end(inside) is some(size) {
        (:note(inside[..size]), size + note_brackets)
      } else {
        (:stray('［'), 1)
      }
    }
    '※' if first_marked(source) is some(marked) => {
      if marked.description is some(description) { return (:glyph(description), marked.size) }
      (:plain(marked.char), marked.size)
    }
    c => (:plain(c), 1)
  }
}

// A ※ and a note that stand for one character, and how many characters they take. It's a glyph if
// it has a description, and otherwise an escape.
pub data Marked { char: Char, description: [Char]?, size: Int }

// Returns the escape or the glyph that `source` begins with, if there is one.
pub fn first_marked(source: [Char]) -> Marked? {
  claim (result is none) == (grammar.escape_at(source) is none and grammar.glyph_at(source) is none)
  claim if result is some(marked) {
    (marked.char, marked.size) == grammar.first_quoted(source)
      and marked.description == grammar.glyph_at(source)
      and 1 <= marked.size <= source.size
  }

  inside = try source.strip_prefix(['※', '［', '＃'])
  body = inside[..try note_end(inside)]
  size = 1 + note_brackets + body.size
  if escaped_by(body) is some(char) { return Marked { char, description: none, size } }
  if joins_mark(body) { Marked { char: '※', description: body, size } } else { none }
}
