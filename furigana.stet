// Reads and writes the notation for ruby and emphasis in Japanese manuscripts.

pub module

must only panic explicitly

import ./src/reader
import ./src/records

pub type Span = records.Span
pub type Gloss = records.Gloss
pub type Style = records.Style
pub type Emphasis = records.Emphasis
pub type LooseNote = records.LooseNote
pub type Record = records.Record
pub type Parsed = reader.Parsed
pub type Problem = reader.Problem
pub type ProblemKind = reader.ProblemKind

// Separates a manuscript's text from its annotations. Any manuscript can be read: notation that
// can't be used is kept, and is listed among the problems.
export fn parse(manuscript: Str) -> Parsed {
  claim never panics
  claim terminates
  claim records.glosses_are_apart(result.record.glosses, result.record.text.size)

  reader.read(manuscript.char_list())
}

// Returns a problem's message, in English.
export fn problem_message(kind: ProblemKind) -> Str { kind.message }

// Returns a name such as "sesame_dots".
export fn style_name(style: Style) -> Str { style.name }
