// Turns a record back into a manuscript.

import ./classes { implied_start, is_last_word }
import ./notation
import ./records { Gloss, Record, Style, glosses_are_apart }
import ./refusals { Refusal, is_ready }

// Notation that goes before `text[at]`.
data Insertion { at: Int, item: Item }

type Item = loose_note([Char]) | reading([Char]) | emphasis([Char], Style) | start_mark

// The record's glosses have to be in order.
pub fn write(record: Record) -> Text fails Refusal {
  claim succeeds == is_ready(record)

  refusals.check(record)

  var out = Text(), done = 0
  for Insertion { at, item } in insertions(record) {
    notation.add_text(edit out, record.text[done..at])
    done = at
    match item {
      :loose_note(body) => notation.add_note(edit out, body)
      :reading(reading) => notation.add_reading(edit out, reading)
      :emphasis(quotation, style) => notation.add_request(edit out, quotation, style)
      :start_mark => out.push_char('｜')
    }
  }

  notation.add_text(edit out, record.text[done..])
  out
}

// Lists the notation in the order that it's written. The sort is stable, so where several things
// fall in one place, they keep the order in which they're added here.
fn insertions(record: Record) -> List<Insertion> {
  proved require is_ready(record)
  claim every insertion in result { 0 <= insertion.at <= record.text.size }
  claim every i in 1..result.size { result[i - 1].at <= result[i].at }

  text = record.text[..]
  var list = List<Insertion>()

  // A note that describes a glyph has to stay next to its ※.
  for note in record.loose_notes {
    if follows_glyph(text, note.at) {
      list.push(Insertion { at: note.at, item: :loose_note(note.body) })
    }
  }

  for gloss in record.glosses {
    list.push(Insertion { at: gloss.span.end, item: :reading(gloss.reading) })
  }

  for emphasis in record.emphases {
    quotation = text[emphasis.span.start..emphasis.span.end]
    list.push(Insertion { at: emphasis.span.end, item: :emphasis(quotation, emphasis.style) })
  }

  for note in record.loose_notes {
    if not follows_glyph(text, note.at) {
      list.push(Insertion { at: note.at, item: :loose_note(note.body) })
    }
  }

  for at in start_marks(text, record.glosses) { list.push(Insertion { at, item: :start_mark }) }

  list.sort_by_int(insertion => insertion.at)
  list
}

fn follows_glyph(text: [Char], at: Size) -> Bool { text.get(at - 1) == '※' }

// Returns where start marks are needed.
fn start_marks(text: [Char], glosses: [Gloss]) -> List<Int> {
  proved require glosses_are_apart(glosses, text.size)
  claim every at in result { 0 <= at < text.size }

  // The marks are at the starts of just those glosses that the implied word would get wrong.
  claim result == range_list(0, glosses.size)
    .filter(i => not is_implied(text, glosses, i))
    .map(i => glosses[i].span.start)

  var marks = List<Int>()
  for i, gloss in glosses {
    from = if i == 0 { 0 } else { glosses[i - 1].span.end }
    if implied_start(text[from..gloss.span.end]) != gloss.span.start - from {
      marks.push(gloss.span.start)
    }
  }

  marks
}

// Whether gloss `i` covers exactly the last word of the text since the previous gloss.
spec fn is_implied(text: [Char], glosses: [Gloss], i: Int) -> Bool {
  require 0 <= i < glosses.size and glosses_are_apart(glosses, text.size)

  from = if i == 0 { 0 } else { glosses[i - 1].span.end }
  is_last_word(text[from..glosses[i].span.end], glosses[i].span.start - from)
}
