// A manuscript's text, with its annotations kept apart from it. Text is held as code points, and
// every position counts those, so no span can cut through a character's encoding.

// The characters from `start` up to, but not including, `end`.
pub data Span { start: Int, end: Int }

// Ruby: a reading that's set in small type beside the characters of its span.
pub data Gloss { span: Span, reading: List<Char> }

// A way to emphasize text, and the words that ask for it after a note's quotation.
pub table Style     | request: Str {
  sesame_dots       | "に傍点"
  white_sesame_dots | "に白ゴマ傍点"
  circles           | "に丸傍点"
  white_circles     | "に白丸傍点"
  triangles         | "に黒三角傍点"
  white_triangles   | "に白三角傍点"
  double_circles    | "に二重丸傍点"
  fisheyes          | "に蛇の目傍点"
  crosses           | "にばつ傍点"
  line              | "に傍線"
  double_line       | "に二重傍線"
  dotted_line       | "に鎖線"
  dashed_line       | "に破線"
  wavy_line         | "に波線"
  bold              | "は太字"
  italic            | "は斜体"
}

// Emphasis may overlap glosses and other emphasis.
pub data Emphasis { span: Span, style: Style }

// A note that governs no characters, such as a page break or one whose quotation doesn't match.
// It stands before `text[at]`, and `body` is what's between its ［＃ and ］.
pub data LooseNote { at: Int, body: List<Char> }

// A character that has no code, for which the ※ at `text[at]` stands. Any other ※ is printed.
pub data Glyph { at: Int, description: List<Char> }

pub data Record {
  // What's printed, without any notation. It keeps the manuscript's line breaks.
  text: List<Char> = [],
  glosses: List<Gloss> = [],
  emphases: List<Emphasis> = [],
  loose_notes: List<LooseNote> = [],
  glyphs: List<Glyph> = [],
}

// The same record, with its glosses and its glyphs in the text's order.
pub fn Record.ordered(self) -> Record {
  Record {
    ..self,
    glosses: @glosses.sorted_by(gloss => gloss.span.start),
    glyphs: @glyphs.sorted_by(glyph => glyph.at),
  }
}

pub fn Span.shifted(self, offset: Size) -> Span {
  proved require 0 <= @start <= @end <= Size.largest()

  Span { start: @start + offset, end: @end + offset }
}

pub fn Span.is_empty(self) -> Bool { @start == @end }

// Whether the span has at least one character, and all of them are in the text.
pub fn Span.is_in(self, text: [Char]) -> Bool { 0 <= @start < @end <= text.size }

// Whether each gloss covers some of the text, and ends before the next one begins.
pub spec fn glosses_are_apart(glosses: [Gloss], text_size: Int) -> Bool {
  (every gloss in glosses { 0 <= gloss.span.start < gloss.span.end <= text_size })
    and every i in 1..glosses.size { glosses[i - 1].span.end <= glosses[i].span.start }
}

// Whether the glyphs are in order, and no two are in one place.
pub spec fn glyphs_are_apart(glyphs: [Glyph]) -> Bool {
  every j in 0..glyphs.size {
    every i in 0..j { glyphs[i].at < glyphs[j].at }
  }
}

// Returns the index of the glyph that stands at a position in the text, if one does.
pub fn find_glyph(glyphs: [Glyph], at: Int) -> Int? {
  proved require glyphs_are_apart(glyphs)
  claim if result is some(i) { 0 <= i < glyphs.size }
  claim every i in 0..glyphs.size { (result == i) == (glyphs[i].at == at) }

  i = glyphs.partition_point(glyph => glyph.at < at)
  if i < glyphs.size and glyphs[i].at == at { i } else { none }
}
