// Tries the writer and the reader against each other, on generated records and manuscripts.

import furigana { Emphasis, Gloss, Glyph, LooseNote, Record, Span, Style, parse, write }
import ./slips { manuscript_from }

// A few characters of each kind, and all that mean something to the notation.
const alphabet: List<Char> = "漢字漢字かカa○\u{3099}。\n\r《》｜|［］＃※「」".char_list()
const readings: List<Text> = ["よみ", "a b", "［＃注］", "］", "※"]

const bodies: List<Text> = [
  "改行", "", "「無」に傍点", "縦線、1-1-35", "※［＃注］", "《注》", "太字", "太字終わり",
]

const descriptions: List<Text> = ["甲", "", "「乙」の略", "※［＃甲］の略", "《甲》"]
const escaped_mark: List<Char> = "※［＃米印、1-2-8］".char_list()

pub type Length = Int where 1 <= it <= 4

// An annotation covers the last few characters that were typed.
pub type Step = typed(List<u8>) | gloss(Length, u8) | emphasis(Length, Style) | note(u8) | glyph(u8)

pub fn record_from(steps: [Step]) -> Record {
  var record = Record {}
  for step in steps {
    end = record.text.size
    line_start = (record.text.find_last_where(c => c is '\n' | '\r') else -1) + 1
    match step {
      :typed(keys) => for key in keys { record.text.push(alphabet[Int(key) % alphabet.size]) }
      :gloss(length, choice) => {
        start = max(max(end - length, line_start), record.glosses.last()?.span.end else 0)
        reading = readings[Int(choice) % readings.size].char_list()
        if start < end {
          record.glosses.push(Gloss { span: Span { start, end }, reading })
        }
      }
      :emphasis(length, style) => {
        start = max(end - length, line_start)
        if start < end {
          record.emphases.push(Emphasis { span: Span { start, end }, style })
        }
      }
      :note(choice) => {
        body = bodies[Int(choice) % bodies.size].char_list()
        record.loose_notes.push(LooseNote { at: end, body })
      }
      :glyph(choice) => {
        description = descriptions[Int(choice) % descriptions.size].char_list()
        record.glyphs.push(Glyph { at: end, description })
        record.text.push('※')
      }
    }
  }

  record
}

// The record reads back whole, and wouldn't if any one start mark or escape of a ※ were left out.
fn expect_round_trip(record: Record) {
  manuscript = write(record)
  expect parse(manuscript).record == record

  chars = manuscript.char_list()
  for at, c in chars {
    if c == '｜' {
      without_mark = Text.from_chars(chars[..at] + chars[at + 1..])
      expect parse(without_mark).record.glosses != record.glosses
    }

    if chars[at..].strip_prefix(escaped_mark) is some(rest) {
      expect parse(Text.from_chars(chars[..at + 1] + rest)).record != record
    }
  }
}

test "a record reads back whole, with no needless start mark or escape" (steps: List<Step>) {
  expect_round_trip(record_from(steps))
}

test "so does every way of glossing every text of four characters" {
  letters = "字か\u{3099}。｜|".char_list()
  for spelling in 0..letters.size.pow(4) {
    text = [1, 6, 36, 216].map(place => letters[spelling / place % letters.size])

    // Each character is bare (0), begins a gloss (1), or joins the gloss before it (2).
    for layout in 0..81 {
      var glosses = List<Gloss>()
      for at, place in [1, 3, 9, 27] {
        role = layout / place % 3
        if role == 1 {
          glosses.push(Gloss { span: Span { start: at, end: at + 1 }, reading: ['よ'] })
        }

        if role == 2 and edit glosses.last() is some(gloss) { gloss.span.end = at + 1 }
      }

      expect_round_trip(Record { text, glosses })
    }
  }
}

test "whatever is read can be written, and reads back the same" (keys: List<u8>) {
  record = parse(manuscript_from(keys)).record
  expect parse(write(record)).record == record
}

test "so can any text at all" (manuscript: Text) {
  record = parse(manuscript).record
  expect parse(write(record)).record == record
}
