// How the notation is spelled.

pub type Token =
  | plain(Char)
  | start_mark       // ｜
  | reading([Char])  // What's between 《 and 》.
  | stray(Char)      // A bracket that has no partner on its line.

pub fn is_line_break(c: Char) -> Bool { c is '\n' | '\r' }

pub fn ends_reading(c: Char) -> Bool { c is '《' | '》' or is_line_break(c) }

// Returns the token that `source` begins with, and how many characters it takes.
pub fn first_token(source: [Char]) -> (Token, Int) {
  require not source.is_empty()
  claim 1 <= result.1 <= source.size

  match source[0] {
    '｜' => (:start_mark, 1)
    '《' => {
      inside = source[1..]
      if inside.find_where(ends_reading) is some(size) and inside[size] == '》' {
        (:reading(inside[..size]), size + 2)
      } else {
        (:stray('《'), 1)
      }
    }
    '》' => (:stray('》'), 1)
    c => (:plain(c), 1)
  }
}
