// What a manuscript means, for claims to use. None of this runs, and it shares only the grammar's
// tables and `class_of` with the code that it checks.

import ../classes { class_at, is_last_word }
import ../reader { ProblemKind }
import ../records { Style, glosses_are_apart }
import ./grammar { Piece, breaks_line, holds_note, request_in }

// These are the library's own types, without the limits that code's numbers and lists have.
pub spec data Gloss { start: Int, end: Int, reading: [Char] }
pub spec data Emphasis { start: Int, end: Int, style: Style }
pub spec data LooseNote { at: Int, body: [Char] }
pub spec data Glyph { at: Int, description: [Char] }
pub spec data Problem { kind: ProblemKind, line: Int, column: Int }

pub spec data Record {
  text: [Char] = [],
  glosses: [Gloss] = [],
  emphases: [Emphasis] = [],
  loose_notes: [LooseNote] = [],
  glyphs: [Glyph] = [],
}

pub spec fn of_record(record: records.Record) -> Record {
  Record {
    text: record.text,
    glosses: record.glosses.map(of_gloss),
    emphases: record.emphases.map(of_emphasis),
    loose_notes: record.loose_notes.map(note => LooseNote { at: note.at, body: note.body }),
    glyphs: record.glyphs.map(of_glyph),
  }
}

pub spec fn of_gloss(gloss: records.Gloss) -> Gloss {
  Gloss { start: gloss.span.start, end: gloss.span.end, reading: gloss.reading }
}

pub spec fn of_emphasis(emphasis: records.Emphasis) -> Emphasis {
  Emphasis { start: emphasis.span.start, end: emphasis.span.end, style: emphasis.style }
}

pub spec fn of_glyph(glyph: records.Glyph) -> Glyph {
  Glyph { at: glyph.at, description: glyph.description }
}

pub spec fn of_problem(problem: reader.Problem) -> Problem {
  Problem { kind: problem.kind, line: problem.line, column: problem.column }
}

// The record that a manuscript stands for.
pub spec fn of_manuscript(source: [Char]) -> Record {
  State {}.after(grammar.pieces(source)).record
}

// What's wrong with a manuscript, and where, in order.
pub spec fn problems_in(source: [Char]) -> [Problem] { State {}.problems(source, 0) }

// What has been read so far. `marked` is where a start mark stood, until its gloss arrives.
pub spec data State { record: Record = Record {}, marked: Int? = none }

pub spec fn State.after(self, pieces: [Piece]) -> State {
  decreases pieces.size

  piece = pieces.first() else return self
  @with_piece(piece, pieces[1..]).after(pieces[1..])
}

// What's wrong with `source[at..]`.
pub spec fn State.problems(self, source: [Char], at: Int) -> [Problem] {
  decreases source.size - at

  if not 0 <= at < source.size { return [] }
  (piece, size) = grammar.first_piece(source[at..])
  later = grammar.pieces(source[at + size..])
  (line, column) = grammar.line_and_column(source, at)
  @problems_with(piece, later, line, column) + @with_piece(piece, later).problems(source, at + size)
}

// A gloss with no word is a title. Its brackets stay in the text, and what's inside them is read.
pub spec fn State.with_piece(self, piece: Piece, later: [Piece]) -> State {
  (next, problem) = @step(piece, later)
  if problem == :gloss_without_word and piece is :reading(title) {
    next.with_title(title)
  } else {
    next
  }
}

// What's wrong with a piece that begins at this line and column, and then with what's inside it.
pub spec fn State.problems_with(
  self,
  piece: Piece,
  later: [Piece],
  line: Int,
  column: Int,
) -> [Problem] {
  (next, problem) = @step(piece, later)
  kind = problem else return []
  if kind == :gloss_without_word and piece is :reading(title) {
    [Problem { kind, line, column }] + next.problems_in_title(title, line, column + 1)
  } else {
    [Problem { kind, line, column: column + piece.report_offset() }]
  }
}

// Reads the rest of a title, and its 》.
pub spec fn State.with_title(self, title: [Char]) -> State {
  decreases title.size

  if title.size == 0 { return @with_text(['》']) }
  (piece, size) = grammar.first_in_title(title)
  @step(piece, []).0.with_title(title[size..])
}

pub spec fn State.problems_in_title(self, title: [Char], line: Int, column: Int) -> [Problem] {
  decreases title.size

  if title.size == 0 { return [] }
  (piece, size) = grammar.first_in_title(title)
  (next, problem) = @step(piece, [])
  later = next.problems_in_title(title[size..], line, column + size)
  kind = problem else return later
  [Problem { kind, line, column: column + piece.report_offset() }] + later
}

// Reads one piece, and says what's wrong with it. Notation that can't be used stays in the text. Of
// a gloss with no word, this reads just the 《.
pub spec fn State.step(self, piece: Piece, later: [Piece]) -> (State, ProblemKind?) {
  match piece {
    :plain(c) => if c == '|' and @takes_bar(later) {
      (State { ..self, marked: @record.text.size }, none)
    } else {
      (@with_text([c]), none)
    }
    :glyph(description) =>
      (State { ..self, record: @record.with_glyph(description) }, bracket_problem(description))
    :stray(c) => (@with_text([c]), :stray_bracket)
    :start_mark => if leads_to_gloss(later, has_word: false) {
      (State { ..self, marked: @record.text.size }, none)
    } else {
      (@with_text(['｜']), :unused_start_mark)
    }
    :reading(reading) => @with_reading(reading)
    :note(body) => {
      (record, problem) = @record.with_note(body)
      (State { ..self, record }, problem)
    }
  }
}

pub spec fn State.with_text(self, text: [Char]) -> State {
  State { ..self, record: Record { ..@record, text: @record.text + text } }
}

pub spec fn Record.with_glyph(self, description: [Char]) -> Record {
  Record { ..self, text: @text + ['※'], glyphs: @glyphs + [Glyph { at: @text.size, description }] }
}

// Whether some text and then a gloss come before the next start mark or line break. `has_word` says
// that some text has been passed already.
pub spec fn leads_to_gloss(pieces: [Piece], has_word: Bool) -> Bool {
  decreases pieces.size

  piece = pieces.first() else return false
  match piece {
    :reading(reading) => has_word and reading.size > 0
    :start_mark => false
    :plain(c) => not breaks_line(c) and leads_to_gloss(pieces[1..], has_word: true)
    :glyph(_) | :stray(_) => leads_to_gloss(pieces[1..], has_word: true)
    :note(_) => leads_to_gloss(pieces[1..], has_word)
  }
}

// Whether a | that comes next is a start mark: its gloss has no ｜ and no later |, and a ｜ in its
// place would be used.
pub spec fn State.takes_bar(self, later: [Piece]) -> Bool {
  @marked is none and bar_reaches(later, has_word: false)
}

// Whether a | before these pieces would reach a gloss as its last bar.
pub spec fn bar_reaches(pieces: [Piece], has_word: Bool) -> Bool {
  leads_to_gloss(pieces, has_word) and not has_bar_before_gloss(pieces)
}

pub spec fn has_bar_before_gloss(pieces: [Piece]) -> Bool {
  decreases pieces.size

  piece = pieces.first() else return false
  piece is not :reading(_) and (piece is :plain('|') or has_bar_before_gloss(pieces[1..]))
}

// Whether `source[at]` is a | that's read as a start mark.
pub spec fn State.takes_bar_at(self, source: [Char], at: Int) -> Bool {
  decreases source.size
  claim if result { 0 <= at < source.size and source[at] == '|' }

  if not 0 <= at < source.size or source[at] != '|' { return false }
  (piece, size) = grammar.first_piece(source)
  later = grammar.pieces(source[size..])
  if at == 0 { return @takes_bar(later) }
  @with_piece(piece, later).takes_bar_at(source[size..], at - size)
}

// The same manuscript, with a ｜ in place of `source[at]`.
pub spec fn widened(source: [Char], at: Int) -> [Char] {
  require 0 <= at < source.size

  source[..at] + ['｜'] + source[at + 1..]
}

// A gloss begins at its start mark, or else covers the last word since the previous gloss.
pub spec fn State.with_reading(self, reading: [Char]) -> (State, ProblemKind?) {
  if reading.size == 0 { return (@with_text(['《', '》']), :empty_gloss) }

  end = @record.text.size
  start = @marked else last_word_start(@record.letters(), @record.unglossed_from()) else end
  if start == end {
    return (State { ..@with_text(['《']), marked: none }, :gloss_without_word)
  }

  glosses = @record.glosses + [Gloss { start, end, reading }]
  glossed = State { record: Record { ..@record, glosses } }
  if holds_note(reading) { return (glossed, :note_in_gloss) }
  if reading.has('≫') { return (glossed, :mistyped_bracket) }

  (glossed, if @marked is none and @record.ends_in_hiragana() { :gloss_on_hiragana } else { none })
}

// Whether the last word since the previous gloss is hiragana.
pub spec fn Record.ends_in_hiragana(self) -> Bool {
  from = @unglossed_from()
  0 <= from <= @text.size and class_at(@letters()[from..], @text.size - from - 1) == :hiragana
}

pub spec fn Record.unglossed_from(self) -> Int { @glosses.last()?.end else 0 }

// The text that words are found in.
pub spec fn Record.letters(self) -> [Char] { with_kanji(@text, @glyphs) }

// A glyph counts as kanji, so this puts a kanji in place of each one's ※.
pub spec fn with_kanji(text: [Char], glyphs: [Glyph]) -> [Char] {
  claim result.size == text.size

  range_list(0, text.size).map(at => if text[at] == '※' and glyphs.any(glyph => glyph.at == at) {
    '字'
  } else {
    text[at]
  })
}

// Where the word at the end of `text[from..]` begins, if that ends in a word.
pub spec fn last_word_start(text: [Char], from: Int) -> Int? {
  claim if result is some(start) {
    0 <= from <= text.size and is_last_word(text[from..], start - from)
  }

  claim if result is none and 0 <= from <= text.size {
    every start in 0..text.size - from { not is_last_word(text[from..], start) }
  }

  if not 0 <= from <= text.size { return none }
  for start in 0..text.size - from {
    if is_last_word(text[from..], start) { return from + start }
  }

  none
}

// Whether the text ends with a quotation that isn't empty. Each glyph that it describes has to be
// there, with that description.
pub spec fn ends_with_quotation(
  text: [Char],
  glyphs: [Glyph],
  quotation: [Char],
  described: [Glyph],
) -> Bool {
  start = text.size - quotation.size
  0 <= start < text.size
    and text[start..] == quotation
    and every quoted in described { glyphs.has(Glyph { ..quoted, at: start + quoted.at }) }
}

// A request that quotes the text before it emphasizes exactly those characters.
pub spec fn emphasis_after(text: [Char], glyphs: [Glyph], body: [Char]) -> Emphasis? {
  request = try request_in(body)
  if ends_with_quotation(text, glyphs, request.quotation, request.glyphs) {
    Emphasis { start: text.size - request.quotation.size, end: text.size, style: request.style }
  } else {
    none
  }
}

// Any other note is kept as it was written, and is attached to nothing.
pub spec fn Record.with_note(self, body: [Char]) -> (Record, ProblemKind?) {
  if emphasis_after(@text, @glyphs, body) is some(emphasis) {
    return (Record { ..self, emphases: @emphases + [emphasis] }, none)
  }

  kept = Record { ..self, loose_notes: @loose_notes + [LooseNote { at: @text.size, body }] }
  if request_in(body) is not none { return (kept, :unmatched_quotation) }

  has_marks = body.first() == '「' and body.count(c => c == '「') <= body.count(c => c == '」')
  if grammar.ends_in_request(body) and not has_marks { return (kept, :bad_quotation_marks) }
  (kept, if body.first() == '「' { :unknown_request } else { bracket_problem(body) })
}

// A loose note or a description is reported if it holds a ] that closes no earlier [.
pub spec fn bracket_problem(body: [Char]) -> ProblemKind? {
  if grammar.first_unopened(body, '[', ']') is none { none } else { :mistyped_bracket }
}

pub spec fn Record.note_count(self) -> Int { @emphases.size + @loose_notes.size }

// The emphasis that a note before `text[at]` would be read as.
pub spec fn Record.emphasis_at(self, at: Int, body: [Char]) -> Emphasis? {
  if 0 <= at <= @text.size { emphasis_after(@text[..at], @glyphs, body) } else { none }
}

// Whether a note before `text[at]` begins with a quotation that matches there.
pub spec fn Record.matches_at(self, at: Int, body: [Char]) -> Bool {
  0 <= at <= @text.size
    and grammar.quotation_in(body) is some(typed)
    and ends_with_quotation(
      @text[..at],
      @glyphs,
      grammar.unescaped(typed),
      grammar.glyphs_in(typed, 0),
    )
}

// Whether the record has a note that stood before `text[at]`: as emphasis if it quotes the text
// there, and otherwise loose.
pub spec fn Record.has_note(self, at: Int, body: [Char]) -> Bool {
  0 <= at <= @text.size
    and if emphasis_after(@text[..at], @glyphs, body) is some(emphasis) {
      @emphases.has(emphasis)
    } else {
      @loose_notes.has(LooseNote { at, body })
    }
}

// Whether gloss `i` covers exactly the last word of the text since the previous gloss, and no | in
// that text would be taken for its start mark.
pub spec fn is_implied(text: [Char], glosses: [records.Gloss], i: Int) -> Bool {
  require 0 <= i < glosses.size and glosses_are_apart(glosses, text.size)

  from = if i == 0 { 0 } else { glosses[i - 1].span.end }
  since = text[from..glosses[i].span.end]
  is_last_word(since, glosses[i].span.start - from) and not loses_bar(since)
}

// Whether a gloss after this text would take a | for its start mark: one that's the last on the
// gloss's line, and has some text after it.
pub spec fn loses_bar(text: [Char]) -> Bool {
  any at in 0..text.size - 1 {
    text[at] == '|' and every i in at + 1..text.size { text[i] != '|' and not breaks_line(text[i]) }
  }
}

// The starts of just those glosses that would be read wrong without a start mark.
pub spec fn needed_marks(text: [Char], glosses: [records.Gloss]) -> [Int] {
  require glosses_are_apart(glosses, text.size)

  range_list(0, glosses.size)
    .filter(i => not is_implied(text, glosses, i))
    .map(i => glosses[i].span.start)
}

// Where a manuscript's start marks stand, used or not, counting its printed characters from `at`.
pub spec fn marks_among(pieces: [Piece], at: Int) -> [Int] {
  decreases pieces.size

  piece = pieces.first() else return []
  match piece {
    :start_mark => [at] + marks_among(pieces[1..], at)
    :plain(_) | :glyph(_) | :stray(_) => marks_among(pieces[1..], at + 1)
    :reading(_) | :note(_) => marks_among(pieces[1..], at)
  }
}
