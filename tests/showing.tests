// Shows records as short strings, for tests to compare.

import furigana { Record, Span, parse, write }

pub fn covered(record: Record, span: Span) -> Text {
  Text.from_chars(record.text[span.start..span.end])
}

pub fn text_of(manuscript: Str) -> Text { Text.from_chars(parse(manuscript).record.text) }

pub fn rewritten(manuscript: Str) -> Text { write(parse(manuscript).record) }

// Each gloss, as "word=reading".
pub fn glosses_of(manuscript: Str) -> List<Text> {
  record = parse(manuscript).record
  record.glosses.map(gloss => "{covered(record, gloss.span)}={Text.from_chars(gloss.reading)}")
}

// Each emphasis, as "start words style".
pub fn emphases_of(manuscript: Str) -> List<Text> {
  record = parse(manuscript).record
  record.emphases.map(
    emphasis => "{emphasis.span.start} {covered(record, emphasis.span)} {emphasis.style.name}"
  )
}

// Each loose note, as "position body".
pub fn loose_notes_of(manuscript: Str) -> List<Text> {
  parse(manuscript).record.loose_notes.map(note => "{note.at} {Text.from_chars(note.body)}")
}

// Each problem, as "line:column kind".
pub fn problems_of(manuscript: Str) -> List<Text> {
  parse(manuscript).problems.map(problem => "{problem.line}:{problem.column} {problem.kind.name}")
}

// Each glyph, as "position description".
pub fn glyphs_of(manuscript: Str) -> List<Text> {
  parse(manuscript).record.glyphs.map(glyph => "{glyph.at} {Text.from_chars(glyph.description)}")
}
