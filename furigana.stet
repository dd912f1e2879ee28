// Reads and writes the notation for ruby and emphasis in Japanese manuscripts.

pub module

must only panic explicitly

import ./src/classes
import ./src/correcting
import ./src/proofs/half_width
import ./src/reader
import ./src/records
import ./src/refusals
import ./src/rules/changes
import ./src/rules/grammar
import ./src/rules/meaning
import ./src/splicing
import ./src/upright
import ./src/writer

pub type Span = records.Span
pub type Gloss = records.Gloss
pub type Style = records.Style
pub type Emphasis = records.Emphasis
pub type LooseNote = records.LooseNote
pub type Glyph = records.Glyph
pub type Record = records.Record
pub type Parsed = reader.Parsed
pub type Problem = reader.Problem
pub type ProblemKind = reader.ProblemKind
pub type Refusal = refusals.Refusal
pub type Reason = refusals.Reason
pub type Correction = splicing.Correction
pub type Corrected = correcting.Corrected
pub type Removed = correcting.Removed
pub type ReplacementProblem = splicing.ReplacementProblem
pub type BadCorrection = splicing.BadCorrection
pub type Fault = splicing.Fault

// Separates a manuscript's text from its annotations. Any manuscript can be read: notation that
// can't be used is kept, and is listed among the problems.
export fn parse(manuscript: Str) -> Parsed {
  claim never panics
  claim terminates
  claim records.glosses_are_apart(result.record.glosses, result.record.text.size)
  claim records.glyphs_are_apart(result.record.glyphs)

  // It reads every manuscript, and reports its slips, just as the rules in src/rules/meaning.stet
  // say.
  claim meaning.of_record(result.record) == meaning.of_manuscript(manuscript.char_list())
  claim result.problems.map(meaning.of_problem) == meaning.problems_in(manuscript.char_list())

  // A half-width start mark gives the same text and annotations as a full-width one in its place.
  claim every at in 0..manuscript.char_list().size {
    if meaning.State {}.takes_bar_at(manuscript.char_list(), at) {
      meaning.of_manuscript(meaning.widened(manuscript.char_list(), at))
        == meaning.of_record(result.record)
    }
  } by {
    half_width.reads_as_full_width(meaning.State {}, manuscript.char_list(), at)
  }

  // Every annotation is inside the text and on one line, so `write` accepts the record.
  claim refusals.is_writable(result.record)

  reader.Outcome { record, problems, .. } = reader.read(manuscript.char_list())
  Parsed { record, problems }
}

// Writes a record as a manuscript, with a start mark wherever a gloss needs one. Its annotations
// may be in any order. It fails if the notation can't express one of them.
export fn write(record: Record) -> Text fails Refusal {
  claim never panics
  claim terminates
  claim succeeds == refusals.is_writable(record)
  claim if succeeds { parse(result).record.text == record.text }
  claim if succeeds { is_permutation(parse(result).record.glosses, record.glosses) }

  // Each glyph keeps its place and its description, and no printed ※ becomes one.
  claim if succeeds { is_permutation(parse(result).record.glyphs, record.glyphs) }

  // No emphasis or note is lost. A loose note that now matches its quotation is read as emphasis.
  claim if succeeds {
    every emphasis in record.emphases { parse(result).record.emphases.has(emphasis) }
  }

  claim if succeeds {
    every note in record.loose_notes {
      meaning.of_record(parse(result).record).has_note(note.at, note.body)
    }
  }

  claim if succeeds and correcting.is_settled(record) {
    every note in record.loose_notes { parse(result).record.loose_notes.has(note) }
  }

  // Nor is one made up.
  claim if succeeds {
    meaning.of_record(parse(result).record).note_count()
      == record.emphases.size + record.loose_notes.size
  }

  // There's a ｜ before each gloss that the implied word would get wrong, or that would take a | of
  // the text for its start mark, and before no other.
  claim if succeeds {
    meaning.marks_among(grammar.pieces(result.char_list()), 0) == meaning.needed_marks(
      meaning.of_record(parse(result).record).letters(),
      parse(result).record.glosses,
    )
  }

  ordered = record.ordered()
  chars = writer.write(ordered)
  manuscript = Text.from_chars(chars)
  prove manuscript.char_list() == chars
  prove parse(manuscript).record.glosses == ordered.glosses
  prove parse(manuscript).record.glyphs == ordered.glyphs
  proof correcting.settled_reads_back(parse(manuscript).record, record)
  manuscript
}

// Corrects a record's text, and has its annotations follow. Spans count in the text as it was, and
// may be in any order. It fails if the record can't be written, or the spans don't fit together.
export fn correct(record: Record, corrections: [Correction]) -> Corrected
    fails Refusal | BadCorrection {
  spec all = corrections.map(changes.of_correction)

  claim never panics
  claim terminates
  claim succeeds
    == (refusals.is_writable(record) and changes.can_be_made(corrections, record.text.size))

  // The corrected record can be written, and reads back with the same text and annotations.
  claim if succeeds { refusals.is_writable(result.record) }
  claim if succeeds {
    has_same_annotations(parse(write(result.record)).record, result.record)
  }

  // The text and each annotation follow, just as the rules in src/rules/changes.stet say.
  claim if succeeds { correcting.follows(all, record, result) }

  // A gloss or an emphasis that isn't touched keeps exactly its characters.
  claim if succeeds {
    every gloss in record.glosses {
      changes.is_touched(all, gloss.span) or any kept in result.record.glosses {
        kept.reading == gloss.reading
          and changes.is_same_place(all, record.text, gloss.span, result.record.text, kept.span)
      }
    }
  }

  claim if succeeds {
    every emphasis in record.emphases {
      changes.is_touched(all, emphasis.span) or any kept in result.record.emphases {
        kept.style == emphasis.style
          and changes.is_same_place(all, record.text, emphasis.span, result.record.text, kept.span)
      }
    }
  }

  // A loose note is listed just if a correction disturbs it, or its quotation starts or stops
  // matching. Each is listed once, in the text's order.
  claim if succeeds {
    changes.lists_notes(all, record, result.record, result.notes_to_check)
  }

  // A loose note that isn't listed keeps the character on each side of it, unless there's a
  // respelling on that side.
  claim if succeeds {
    every note in record.loose_notes {
      result.notes_to_check.has(note)
        or changes.keeps_neighbors(all, record.text, note.at, result.record.text)
    }
  }

  // It doesn't turn into emphasis either, unless it already quoted the text before it.
  claim if succeeds {
    every note in record.loose_notes {
      result.notes_to_check.has(note)
        or meaning.of_record(record).emphasis_at(note.at, note.body) is not none
        or result.record.loose_notes.any(
          kept => kept.body == note.body and kept.at == changes.new_note_place(all, note.at)
        )
    }
  }

  corrected = correcting.correct(record.ordered(), corrections)
  proof correcting.ordering_lists_alike(all, record, record.ordered(), corrected)
  proof correcting.emphases_stay_whole(all, record, corrected)
  prove every note in record.loose_notes {
    corrected.notes_to_check.has(note)
      or changes.keeps_neighbors(all, record.text, note.at, corrected.record.text)
  } by {
    correcting.neighbors_stay(all, record.text, note.at, corrected.record.text)
  }

  corrected
}

spec fn has_same_annotations(reread: Record, record: Record) -> Bool {
  reread.text == record.text
    and is_permutation(reread.glosses, record.glosses)
    and is_permutation(reread.glyphs, record.glyphs)
    and (every emphasis in record.emphases { reread.emphases.has(emphasis) })
    and (every note in record.loose_notes { reread.loose_notes.has(note) })
    and reread.emphases.size + reread.loose_notes.size
      == record.emphases.size + record.loose_notes.size
}

// Finds the half-width numbers of at most `max_digits` that should stand upright in vertical text,
// in order. Pass it a record's text, and ask again after an edit. Most house styles use 2.
export fn upright_runs(text: [Char], max_digits: Int) -> List<Span> {
  claim never panics
  claim terminates

  // It finds the short numbers that stand alone, and nothing else, each once and in order.
  claim every span in result { upright.is_upright(text, span.start, span.end, max_digits) }
  claim every start in 0..text.size {
    every end in 0..=text.size {
      if upright.is_upright(text, start, end, max_digits) { result.has(Span { start, end }) }
    }
  }

  claim every i in 1..result.size { result[i - 1].end < result[i].start }

  // A word or a number is never cut in two, even at a decimal point or a comma.
  claim every span in result {
    not is_alphanumeric(text.get(span.start - 1))
      and not is_alphanumeric(text.get(span.end))
      and not (text.get(span.start - 1) is some('.' | ',')
        and is_alphanumeric(text.get(span.start - 2)))
      and not (text.get(span.end) is some('.' | ',') and is_alphanumeric(text.get(span.end + 1)))
  }

  // Nor is a number cut where its point, or the comma before a group of three, is full-width.
  claim every span in result {
    not is_inside_number(text, span.start - 1) and not is_inside_number(text, span.end)
  }

  upright.runs(text, max_digits)
}

// Whether `text[at]` is the point of a number such as 3．14, or the comma of one such as 1，000.
spec fn is_inside_number(text: [Char], at: Int) -> Bool {
  has_group = is_digit(text.get(at + 2))
    and is_digit(text.get(at + 3))
    and not (text.get(at + 4) is some(c) and (is_digit(c) or classes.class_of(c) == :modifier))
  is_digit(text.get(at - 1))
    and is_digit(text.get(at + 1))
    and (text.get(at) == '．' or (text.get(at) == '，' and has_group))
}

spec fn is_digit(c: Char?) -> Bool { c is some('0'..='9' | '０'..='９') }

// Whether it's an ASCII letter, or a digit of either width.
spec fn is_alphanumeric(c: Char?) -> Bool {
  c is some('0'..='9' | '０'..='９' | 'A'..='Z' | 'a'..='z')
}

// Returns a problem's message, in English.
export fn problem_message(kind: ProblemKind) -> Str { kind.message }

// Returns a refusal's message, in English.
export fn refusal_message(refusal: Refusal) -> Text { refusal.text() }

// Returns a bad correction's message, in English.
export fn bad_correction_message(bad: BadCorrection) -> Text { bad.text() }

// Returns a name such as "sesame_dots".
export fn style_name(style: Style) -> Str { style.name }
