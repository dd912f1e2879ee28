// Turns a manuscript into a record.

import ./classes { class_at, class_of, implied_start, is_last_word }
import ./notation { ends_in_request, first_unopened, has_note, is_line_break }
import ./proofs/grammar_lemmas
import ./quotations { is_quoted, quoted_start, request_in }
import ./records {
  Emphasis, Gloss, Glyph, LooseNote, Record, Span, glosses_are_apart, glyphs_are_apart,
}
import ./refusals { each_is_writable }
import ./rules/grammar { Piece, is_one_line, pieces }
import ./rules/meaning { State }
import ./tokens { Token, first_token }

pub table ProblemKind | message: Str {
  stray_bracket       | "this bracket has no partner on its line"
  unused_start_mark   | "this start mark isn't followed by a word and its gloss"
  empty_gloss         | "this gloss is empty"
  gloss_without_word  | "there's no word before this gloss"
  note_in_gloss       | "this gloss holds a note, which would be printed with the reading"
  unmatched_quotation | "this note's quotation doesn't match the text before it"
  unknown_request     | "this note quotes some text, but doesn't ask for a known kind of emphasis"
  bad_quotation_marks | "this note asks for emphasis, but its quotation marks are missing or wrong"
  mistyped_bracket    | "this note or gloss holds a ] or ≫ that may have been meant to close it"
  gloss_on_hiragana   | "this gloss is on hiragana and has no start mark, so it may be a title"
}

// A slip in the notation. Its line and column in the manuscript count code points, from 1.
pub data Problem { kind: ProblemKind, line: Int, column: Int }

pub data Parsed { record: Record, problems: List<Problem> }

// A request that was left loose, and its report, by their indexes among the loose notes and the
// problems. A correction withdraws that report if it puts the request after the text that it
// quotes.
pub data Mismatch { note: Size, problem: Size }

pub spec fn Mismatch.is_in(self, record: Record, problems: [Problem]) -> Bool {
  @note < record.loose_notes.size and problems.get(@problem)?.kind == :unmatched_quotation
}

// What `parse` returns, along with the mismatches, which only correcting needs.
pub data Outcome { record: Record, problems: List<Problem>, mismatches: List<Mismatch> }

pub fn read(source: [Char]) -> Outcome {
  claim glosses_are_apart(result.record.glosses, result.record.text.size)
  claim glyphs_are_apart(result.record.glyphs)
  claim each_is_writable(result.record)
  claim meaning.of_record(result.record) == meaning.of_manuscript(source)
  claim result.problems.map(meaning.of_problem) == meaning.problems_in(source)
  claim every mismatch in result.mismatches { mismatch.is_in(result.record, result.problems) }

  var draft = Draft {}
  var at = 0, line = 1, line_start = 0
  while at < source.size {
    invariant draft.is_sound_before(pieces(source[at..]))
    invariant draft.state().after(pieces(source[at..])).record == meaning.of_manuscript(source)
    invariant grammar.line_and_column(source, at) == (line, at - line_start + 1)
    invariant draft.reports() + draft.state().problems(source, at) == meaning.problems_in(source)

    (token, size) = first_token(source[at..])
    rest = source[at + size..]
    proof grammar_lemmas.first_piece_is_valid(source[at..])
    proof grammar_lemmas.piece_stays_on_its_line(source, at)

    // Nearly every token is just text, and it's quicker to keep those out of `add`.
    if token is :plain(c) and c != '|' {
      draft.record.text.push(c)
      if ends_line(c, rest) {
        line += 1
        line_start = at + size
      }
    } else {
      draft.add(token, rest, Place { line, column: at - line_start + 1 })
    }

    at += size
  }

  Draft { record, problems, mismatches, .. } = take draft
  Outcome { record, problems, mismatches }
}

// CR LF counts as one line break.
fn ends_line(c: Char, rest: [Char]) -> Bool { c == '\n' or (c == '\r' and rest.first() != '\n') }

// Where a token begins in the manuscript.
data Place { line: Int, column: Int }

fn Place.after(self, count: Size) -> Place {
  proved require @column <= Int.max_value() - count

  Place { ..self, column: @column + count }
}

// The record and its problems so far. `marked` is where a start mark stood, until its gloss
// arrives.
type Draft {
  record: Record = Record {},
  marked: Int? = none,
  problems: List<Problem> = [],
  mismatches: List<Mismatch> = [],
}
  claim every mismatch in @mismatches { mismatch.is_in(@record, @problems) }
  claim glosses_are_apart(@record.glosses, @record.text.size)
  claim glyphs_are_apart(@record.glyphs)
  claim every glyph in @record.glyphs { glyph.at < @record.text.size }
  claim if @marked is some(start) {
    unglossed_from(@record.glosses) <= start <= @record.text.size
  }

spec fn Draft.state(self) -> State {
  State { record: meaning.of_record(@record), marked: @marked }
}

spec fn Draft.reports(self) -> [meaning.Problem] { @problems.map(meaning.of_problem) }

// Whether this is an earlier draft with one more piece read and reported, as meaning.stet says.
spec fn Draft.has_read(self, earlier: Draft, piece: Piece, later: [Piece], place: Place) -> Bool {
  state = earlier.state()
  @state() == state.with_piece(piece, later)
    and @reports()
      == earlier.reports() + state.problems_with(piece, later, place.line, place.column)
}

// Whether the annotations so far can be written, and a start mark will reach its gloss on this
// line.
spec fn Draft.is_sound_before(self, later: [Piece]) -> Bool {
  each_is_writable(@record)
    and if @marked is some(start) {
      is_one_line(@record.text[start..])
        and meaning.leads_to_gloss(later, start < @record.text.size)
    } else {
      true
    }
}

fn unglossed_from(glosses: [Gloss]) -> Int { glosses.last()?.span.end else 0 }

fn Draft.report(edit self, kind: ProblemKind, place: Place) {
  @problems.push(Problem { kind, line: place.line, column: place.column })
}

// Adds a token, and reports what's wrong with it. Notation that can't be used is kept as text. It's
// inline to save a call for each token.
inline fn Draft.add(edit self, token: Token, rest: [Char], place: Place) {
  proved require token.piece().is_valid(), @is_sound_before([token.piece()] + pieces(rest))
  proved require place.column <= Size.largest()
  claim @has_read(old self, token.piece(), pieces(rest), place)
  claim @is_sound_before(pieces(rest))

  match token {
    :plain(c) => if c == '|' and @marked is none and finds_gloss(rest, is_half_width: true) {
      @marked = @record.text.size
    } else {
      @record.text.push(c)
    }
    :start_mark => if finds_gloss(rest, is_half_width: false) {
      @marked = @record.text.size
    } else {
      @record.text.push('｜')
      @report(:unused_start_mark, place)
    }
    :stray(c) => {
      @record.text.push(c)
      @report(:stray_bracket, place)
    }
    :reading(reading) => @add_reading(reading, place)
    :glyph(description) => @add_glyph(description, place)
    :note(body) => @add_note(body, place)
  }
}

// Adds a 《…》: as a gloss that ends where the text does, or as text if it's empty or has no word.
fn Draft.add_reading(edit self, reading: [Char], place: Place) {
  proved require Piece.reading(reading).is_valid(), @is_sound_before([Piece.reading(reading)])
  proved require place.column <= Size.largest()
  claim @has_read(old self, :reading(reading), [], place)
  claim @marked is none and each_is_writable(@record)

  if reading.is_empty() {
    @record.text.extend(['《', '》'])
    @report(:empty_gloss, place)
  } else if @gloss_start() is some(start) {
    if @gloss_problem(start, reading) is some(kind) { @report(kind, place) }
    @marked = none
    @record.glosses.push(Gloss { span: Span { start, end: @record.text.size }, reading })
  } else {
    @report(:gloss_without_word, place)
    @add_title(reading, place)
  }
}

// Where a gloss that ends with the text would begin, if it has anything to cover.
fn Draft.gloss_start(self) -> Int? {
  spec text = meaning.of_record(@record).letters()
  spec from = @record.glosses.last()?.span.end else 0

  proved require @marked != @record.text.size

  // It begins at its start mark, or else covers the last word since the previous gloss.
  claim result == (@marked else meaning.last_word_start(text, from))
  claim if @marked is none and result is some(start) { is_last_word(text[from..], start - from) }
  claim (result is none)
    == (@marked is none and class_at(text[from..], text.size - from - 1) == :separator)

  // An implied word has one class, so its first character speaks for all of it.
  claim if @marked is none and result is some(start) {
    (class_of(@record.text[start]) == :hiragana) == meaning.of_record(@record).ends_in_hiragana()
  }

  @marked else implied_start(@record.text, @record.glyphs, unglossed_from(@record.glosses))
}

// What's wrong with a gloss that's about to be added, and begins at `start`.
fn Draft.gloss_problem(self, start: Size, reading: [Char]) -> ProblemKind? {
  proved require start < @record.text.size

  if has_note(reading) { return :note_in_gloss }
  if reading.has('≫') { return :mistyped_bracket }
  if @marked is none and class_of(@record.text[start]) == :hiragana { return :gloss_on_hiragana }
  none
}

// A 《…》 with no word to gloss is usually a title. Its notes, glyphs and escapes are read, and all
// else is text, even a start mark or an unclosed note.
fn Draft.add_title(edit self, title: [Char], place: Place) {
  spec opened = (old self).state().with_text(['《'])
  spec reports =
    (old self).reports() + opened.problems_in_title(title, place.line, place.column + 1)

  proved require Piece.reading(title).is_valid(), @marked is none, each_is_writable(@record)
  proved require place.column <= Size.largest()
  claim @marked is none and each_is_writable(@record)
  claim @state() == opened.with_title(title) and @reports() == reports

  @record.text.push('《')
  var at = 0
  while at < title.size {
    invariant @marked is none and each_is_writable(@record)
    invariant @state().with_title(title[at..]) == opened.with_title(title)
    invariant @reports()
        + @state().problems_in_title(title[at..], place.line, place.column + 1 + at)
      == reports

    (token, size) = first_token(title[at..])
    inside = place.after(1 + at)
    proof grammar_lemmas.first_piece_is_valid(title[at..])
    match token {
      :glyph(description) => @add_glyph(description, inside)
      :note(body) => @add_note(body, inside)
      :plain(c) => @record.text.push(c)
      else => @record.text.push(title[at])
    }

    at += size
  }

  @record.text.push('》')
}

fn Draft.add_glyph(edit self, description: [Char], place: Place) {
  proved require Piece.glyph(description).is_valid(), each_is_writable(@record)
  proved require place.column < Int.max_value()
  claim @has_read(old self, :glyph(description), [], place) and each_is_writable(@record)

  @record.glyphs.push(Glyph { at: @record.text.size, description })
  @record.text.push('※')

  // Its fault is reported at the ［ that follows its ※.
  if bracket_problem(description) is some(kind) { @report(kind, place.after(1)) }
}

// Adds a note that stands at the end of the text: as emphasis if it's a request that quotes the
// text before it, and otherwise loose.
fn Draft.add_note(edit self, body: [Char], place: Place) {
  proved require grammar.is_note_body(body), each_is_writable(@record)
  claim @has_read(old self, :note(body), [], place) and each_is_writable(@record)

  // No note that ends in a known request goes both unattached and unreported.
  claim if grammar.ends_in_request(body) and @problems.size == (old @problems).size {
    @record.emphases.size == (old @record.emphases).size + 1
  }

  proof grammar_lemmas.quotation_is_one_line(body)
  at = @record.text.size
  if request_in(body) is some(request) {
    if quoted_start(request.quotation, @record.text, @record.glyphs) is some(start) {
      @record.emphases.push(Emphasis { span: Span { start, end: at }, style: request.style })
      return
    }

    @report(:unmatched_quotation, place)
    @mismatches.push(Mismatch { note: @record.loose_notes.size, problem: @problems.size - 1 })
  } else if note_problem(body) is some(kind) {
    @report(kind, place)
  }

  @record.loose_notes.push(LooseNote { at, body })
}

// What's wrong with a note that isn't a well-formed request.
fn note_problem(body: [Char]) -> ProblemKind? {
  if not is_quoted(body) and ends_in_request(body) { return :bad_quotation_marks }
  if body.first() == '「' { :unknown_request } else { bracket_problem(body) }
}

// A ] that closes nothing may have been meant to end the note, which then hides what follows it.
fn bracket_problem(body: [Char]) -> ProblemKind? {
  claim result == meaning.bracket_problem(body)

  if first_unopened(body, '[', ']') is none { none } else { :mistyped_bracket }
}

// Whether a start mark before `source` has a word and then a gloss after it, on the same line. Any
// mark gives way to a later ｜, and a half-width one to a later | too.
fn finds_gloss(source: [Char], is_half_width: Bool) -> Bool {
  claim result
    == if is_half_width {
      meaning.bar_reaches(pieces(source), has_word: false)
    } else {
      meaning.leads_to_gloss(pieces(source), has_word: false)
    }

  var rest = source, has_word = false
  while not rest.is_empty() {
    invariant meaning.leads_to_gloss(pieces(rest), has_word)
      == meaning.leads_to_gloss(pieces(source), has_word: false)
    invariant if is_half_width {
      meaning.has_bar_before_gloss(pieces(rest)) == meaning.has_bar_before_gloss(pieces(source))
    }

    (token, size) = first_token(rest)
    match token {
      :reading(reading) => return has_word and not reading.is_empty()
      :start_mark => return false
      :plain(c) if is_line_break(c) or (is_half_width and c == '|') => return false
      :plain(_) | :glyph(_) | :stray(_) => has_word = true
      :note(_) => {}
    }

    rest = rest[size..]
  }

  false
}
