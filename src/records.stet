// A manuscript's text, with its annotations kept apart from it. Text is held as code points, and
// every position counts those, so no span can cut through a character's encoding.

// The characters from `start` up to, but not including, `end`.
pub data Span { start: Int, end: Int }

// Ruby: a reading that's set in small type beside the characters of its span.
pub data Gloss { span: Span, reading: List<Char> }

pub data Record {
  // What's printed, without any notation. It keeps the manuscript's line breaks.
  text: List<Char> = [],
  glosses: List<Gloss> = [],
}

// Whether the span has at least one character, and all of them are in the text.
pub fn Span.is_in(self, text: [Char]) -> Bool { 0 <= @start < @end <= text.size }

// Whether each gloss covers some of the text, and ends before the next one begins.
pub spec fn glosses_are_apart(glosses: [Gloss], text_size: Int) -> Bool {
  (every gloss in glosses { 0 <= gloss.span.start < gloss.span.end <= text_size })
    and every i in 1..glosses.size { glosses[i - 1].span.end <= glosses[i].span.start }
}
