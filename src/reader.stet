// Turns a manuscript into a record.

import ./classes { class_at, class_of, implied_start, is_last_word }
import ./grammar { is_one_line, pieces }
import ./meaning { State }
import ./notation {
  Token, ends_in_request, first_in_title, first_token, first_unopened, has_note, is_line_break,
}
import ./quotations { is_quoted, quoted_start, request_in }
import ./records {
  Emphasis, Gloss, Glyph, LooseNote, Record, Span, glosses_are_apart, glyphs_are_apart,
}
import ./refusals { each_is_writable }

pub table ProblemKind | message: Str {
  stray_bracket       | "this bracket has no partner on its line"
  unused_start_mark   | "this start mark isn't followed by a word and its gloss"
  empty_gloss         | "this gloss is empty"
  gloss_without_word  | "there's no word before this gloss"
  note_in_gloss       | "this gloss holds a note, which would be printed with the reading"
  unmatched_quotation | "this note's quotation doesn't match the text before it"
  unknown_request     | "this note quotes some text, but doesn't ask for a known kind of emphasis"
  bad_quotation_marks | "this note asks for emphasis, but its quotation marks are missing or wrong"
  mistyped_bracket    | "this note or gloss holds a ] or ≫ that may have been meant to close it"
  gloss_on_hiragana   | "this gloss is on hiragana and has no start mark, so it may be a title"
}

// A slip in the notation. Its line and column in the manuscript count code points, from 1.
pub data Problem { kind: ProblemKind, line: Int, column: Int }

pub data Parsed { record: Record, problems: List<Problem> }

// A request that was left loose, and its report, by their indexes among the loose notes and the
// problems. A correction withdraws that report if it puts the request after the text that it
// quotes.
pub data Mismatch { note: Size, problem: Size }

pub spec fn Mismatch.is_in(self, record: Record, problems: [Problem]) -> Bool {
  @note < record.loose_notes.size and problems.get(@problem)?.kind == :unmatched_quotation
}

pub data Outcome { record: Record, problems: List<Problem>, mismatches: List<Mismatch> }

pub fn read(source: [Char]) -> Outcome {
  claim glosses_are_apart(result.record.glosses, result.record.text.size)
  claim glyphs_are_apart(result.record.glyphs)
  claim each_is_writable(result.record)
  claim meaning.of_record(result.record) == meaning.of_manuscript(source)
  claim result.problems.map(meaning.of_problem) == meaning.problems_in(source)
  claim every mismatch in result.mismatches { mismatch.is_in(result.record, result.problems) }

  var draft = Draft {}
  var at = 0, line = 1, line_start = 0
  while at < source.size {
    invariant draft.is_sound_before(pieces(source[at..]))
    invariant draft.state().after(pieces(source[at..])).record == meaning.of_manuscript(source)
    invariant grammar.line_and_column(source, at) == (line, at - line_start + 1)
    invariant draft.problems.map(meaning.of_problem) + draft.state().problems(source, at)
      == meaning.problems_in(source)

    (token, size) = first_token(source[at..])
    rest = source[at + size..]
    proof grammar.first_piece_is_valid(source[at..])
    proof grammar.piece_stays_on_its_line(source, at)
    if draft.add(token, rest) is some(kind) {
      column = at - line_start + 1 + token.report_offset()
      draft.report(Problem { kind, line, column })
      if kind == :gloss_without_word and token is :reading(title) {
        draft.add_title(title, line, column + 1)
      }
    }

    at += size
    if token is :plain(c) and ends_line(c, rest) {
      line += 1
      line_start = at
    }
  }

  Draft { record, problems, mismatches, .. } = take draft
  Outcome { record, problems, mismatches }
}

// CR LF counts as one line break.
fn ends_line(c: Char, rest: [Char]) -> Bool { c == '\n' or (c == '\r' and rest.first() != '\n') }

// The record so far. `marked` is where a start mark stood, until its gloss arrives.
type Draft {
  record: Record = Record {},
  marked: Int? = none,
  problems: List<Problem> = [],
  mismatches: List<Mismatch> = [],
}
  claim every mismatch in @mismatches { mismatch.is_in(@record, @problems) }
  claim glosses_are_apart(@record.glosses, @record.text.size)
  claim glyphs_are_apart(@record.glyphs)
  claim every glyph in @record.glyphs { glyph.at < @record.text.size }
  claim if @marked is some(start) {
    unglossed_from(@record.glosses) <= start <= @record.text.size
  }

spec fn Draft.state(self) -> State {
  State { record: meaning.of_record(@record), marked: @marked }
}

// Whether the annotations so far can be written, and a start mark will reach its gloss on this
// line.
spec fn Draft.is_sound_before(self, later: [grammar.Piece]) -> Bool {
  each_is_writable(@record)
    and if @marked is some(start) {
      is_one_line(@record.text[start..])
        and meaning.leads_to_gloss(later, start < @record.text.size)
    } else {
      true
    }
}

fn unglossed_from(glosses: [Gloss]) -> Int { glosses.last()?.span.end else 0 }

// Adds a token, and returns what's wrong with it. Notation that can't be used is kept as text. Of a
// gloss with no word, this adds just the 《, and leaves the rest to `add_title`. It's inline
// because it runs for every character.
inline fn Draft.add(edit self, token: Token, rest: [Char]) -> ProblemKind? {
  claim (@state(), result) == (old self).state().step(token.piece(), pieces(rest))
  claim if token.piece().is_valid() and (old self).is_sound_before([token.piece()] + pieces(rest)) {
    @is_sound_before(pieces(rest))
  }

  match token {
    :plain(c) => if c == '|' and @marked is none and leads_to_gloss(rest, is_half_width: true) {
      @marked = @record.text.size
    } else {
      @record.text.push(c)
    }
    :glyph(description) => {
      add_glyph(edit @record, description)
      return bracket_problem(description)
    }
    :stray(c) => {
      @record.text.push(c)
      return :stray_bracket
    }
    :start_mark => {
      if not leads_to_gloss(rest, is_half_width: false) {
        @record.text.push('｜')
        return :unused_start_mark
      }

      @marked = @record.text.size
    }
    :reading(reading) => {
      is_implied = @marked is none
      if @add_gloss(reading) is some(problem) {
        @record.text.push('《')
        if problem == :empty_gloss { @record.text.push('》') }
        return problem
      }

      if has_note(reading) { return :note_in_gloss }
      if reading.has('≫') { return :mistyped_bracket }
      if is_implied and @last_gloss_begins_with_hiragana() { return :gloss_on_hiragana }
    }
    :note(body) => {
      proof if grammar.is_note_body(body) { grammar.quotation_is_one_line(body) }
      return add_note(edit @record, body)
    }
  }

  none
}

// Adds what's inside a 《…》 that has no word to gloss, and then its 》. It begins at this line and
// column.
fn Draft.add_title(edit self, title: [Char], line: Int, column: Size) {
  proved require @marked is none, each_is_writable(@record)
  claim @marked is none and each_is_writable(@record)
  claim @state() == (old self).state().with_title(title)
  claim @problems.map(meaning.of_problem)
    == (old @problems).map(meaning.of_problem)
      + (old self).state().problems_in_title(title, line, column)

  var at = 0
  while at < title.size {
    invariant @marked is none and each_is_writable(@record)
    invariant @state().with_title(title[at..]) == (old self).state().with_title(title)
    invariant @problems.map(meaning.of_problem)
        + @state().problems_in_title(title[at..], line, column + at)
      == (old @problems).map(meaning.of_problem)
        + (old self).state().problems_in_title(title, line, column)

    (token, size) = first_in_title(title[at..])
    proof grammar.first_piece_is_valid(title[at..])
    if @add(token, []) is some(kind) {
      @report(Problem { kind, line, column: column + at + token.report_offset() })
    }

    at += size
  }

  @record.text.push('》')
}

// Reports a problem with the token that was just added.
fn Draft.report(edit self, problem: Problem) {
  proved require problem.kind != :unmatched_quotation or @record.loose_notes.size > 0

  if problem.kind == :unmatched_quotation {
    @mismatches.push(Mismatch { note: @record.loose_notes.size - 1, problem: @problems.size })
  }

  @problems.push(problem)
}

// Adds a gloss that ends where the text does, or returns why it can't.
fn Draft.add_gloss(edit self, reading: [Char]) -> ProblemKind? {
  spec text = meaning.of_record(old @record).letters()
  spec from = (old @record.glosses).last()?.span.end else 0

  // The gloss begins at its start mark, or else covers the last word since the previous gloss.
  claim if result is none {
    @record.glosses.last() is some(gloss)
      and @record.glosses == old @record.glosses + [gloss]
      and gloss.reading == reading
      and gloss.span.end == text.size
      and if old @marked is some(mark) {
        gloss.span.start == mark
      } else {
        is_last_word(text[from..], gloss.span.start - from)
      }
  }

  claim if result is none and old @marked is none {
    @last_gloss_begins_with_hiragana() == meaning.of_record(old @record).ends_in_hiragana()
  }

  // It's only turned down if it has no reading, or nothing to cover.
  claim (result is not none)
    == (reading.is_empty()
      or if old @marked is some(mark) {
        mark == text.size
      } else {
        class_at(text[from..], text.size - from - 1) == :separator
      })

  if reading.is_empty() { return :empty_gloss }

  end = @record.text.size
  start = @marked.take() else @implied_gloss_start() else end
  if start == end { return :gloss_without_word }

  @record.glosses.push(Gloss { span: Span { start, end }, reading })
  none
}

// An implied word never reaches back into the previous gloss.
fn Draft.implied_gloss_start(self) -> Int? {
  claim result == meaning.last_word_start(
    meaning.of_record(@record).letters(),
    unglossed_from(@record.glosses),
  )

  implied_start(@record.text, @record.glyphs, unglossed_from(@record.glosses))
}

// An implied word has one class, so its first character speaks for all of it.
fn Draft.last_gloss_begins_with_hiragana(self) -> Bool {
  @record.glosses.last() is some(gloss) and class_of(@record.text[gloss.span.start]) == :hiragana
}

fn add_glyph(edit record: Record, description: [Char]) {
  record.glyphs.push(Glyph { at: record.text.size, description })
  record.text.push('※')
}

// Adds a note that stands at the end of the text, and returns what's wrong with it.
fn add_note(edit record: Record, body: [Char]) -> ProblemKind? {
  proved require glyphs_are_apart(record.glyphs)

  spec before = old record

  // No note that ends in a known request goes both unattached and unreported.
  claim if grammar.ends_in_request(body) and result is none {
    record.emphases.size == before.emphases.size + 1
  }

  claim (meaning.of_record(record), result) == meaning.of_record(before).with_note(body)

  at = record.text.size
  request = request_in(body)
  if request is some(asked)
      and quoted_start(asked.quotation, record.text, record.glyphs) is some(start) {
    record.emphases.push(Emphasis { span: Span { start, end: at }, style: asked.style })
    return none
  }

  record.loose_notes.push(LooseNote { at, body })
  if request is not none { return :unmatched_quotation }
  if not is_quoted(body) and ends_in_request(body) { return :bad_quotation_marks }
  if body.first() == '「' { :unknown_request } else { bracket_problem(body) }
}

// A ] that closes nothing may have been meant to end the note, which then hides what follows it.
fn bracket_problem(body: [Char]) -> ProblemKind? {
  claim result == meaning.bracket_problem(body)

  if first_unopened(body, '[', ']') is none { none } else { :mistyped_bracket }
}

// Whether a start mark before `source` has a word and then a gloss after it, on the same line. Any
// mark gives way to a later ｜, and a half-width one to a later | too.
fn leads_to_gloss(source: [Char], is_half_width: Bool) -> Bool {
  claim result
    == if is_half_width {
      meaning.bar_reaches(pieces(source), false)
    } else {
      meaning.leads_to_gloss(pieces(source), false)
    }

  var rest = source, has_word = false
  while not rest.is_empty() {
    invariant meaning.leads_to_gloss(pieces(rest), has_word)
      == meaning.leads_to_gloss(pieces(source), false)
    invariant if is_half_width {
      meaning.has_bar_before_gloss(pieces(rest)) == meaning.has_bar_before_gloss(pieces(source))
    }

    (token, size) = first_token(rest)
    match token {
      :reading(reading) => return has_word and not reading.is_empty()
      :start_mark => return false
      :plain(c) if is_line_break(c) or (is_half_width and c == '|') => return false
      :plain(_) | :glyph(_) | :stray(_) => has_word = true
      :note(_) => {}
    }

    rest = rest[size..]
  }

  false
}
