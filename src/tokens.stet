// Cuts a manuscript into tokens.

import ./notation { can_describe, ends_reading, escaped_by, note_end }
import ./rules/grammar { Piece }

pub type Token =
  | plain(Char)
  | glyph([Char])    // The description that follows a ※.
  | start_mark       // ｜
  | reading([Char])  // What's between 《 and 》.
  | note([Char])     // What's between ［＃ and ］.
  | stray(Char)      // A bracket that has no partner on its line.

pub spec fn Token.piece(self) -> Piece {
  match self {
    :plain(c) => :plain(c)
    :glyph(description) => :glyph(description)
    :start_mark => :start_mark
    :reading(reading) => :reading(reading)
    :note(body) => :note(body)
    :stray(c) => :stray(c)
  }
}

// Returns the token that `source` begins with, and how many characters it takes.
pub fn first_token(source: [Char]) -> (Token, Int) {
  require not source.is_empty()
  claim 1 <= result.1 <= source.size
  claim (result.0.piece(), result.1) == grammar.first_piece(source)

  match source[0] {
    '｜' => (:start_mark, 1)
    '《' => {
      inside = source[1..]
      if inside.find_where(ends_reading) is some(size) and inside[size] == '》' {
        (:reading(inside[..size]), size + 2)
      } else {
        (:stray('《'), 1)
      }
    }
    '》' => (:stray('》'), 1)
    '［' if source.get(1) == '＃' => {
      inside = source[2..]
      if note_end(inside) is some(size) {
        (:note(inside[..size]), size + 3)
      } else {
        (:stray('［'), 1)
      }
    }
    '※' if first_escape(source) is some((c, size)) => (:plain(c), size)
    '※' if first_glyph(source) is some(description) => (:glyph(description), description.size + 4)
    c => (:plain(c), 1)
  }
}

// Returns the character and size of the escape that `source` begins with, if there is one.
pub fn first_escape(source: [Char]) -> (Char, Int)? {
  claim if result is some((_, size)) { 1 <= size <= source.size }
  claim result == grammar.escape_at(source)

  body = try note_after_mark(source)
  (try escaped_by(body), body.size + 4)
}

// Returns the description of the glyph that `source` begins with, if there is one.
pub fn first_glyph(source: [Char]) -> [Char]? {
  claim if result is some(description) { description.size + 4 <= source.size }
  claim result == grammar.glyph_at(source)

  body = try note_after_mark(source)
  if can_describe(body) { body } else { none }
}

// If `source` begins with a ※ and a note, returns that note's body.
fn note_after_mark(source: [Char]) -> [Char]? {
  inside = try source.strip_prefix(['※', '［', '＃'])
  inside[..try note_end(inside)]
}
