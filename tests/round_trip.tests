// Tries the writer and the reader against each other, on generated records and manuscripts.

import furigana { Gloss, Record, Span, parse, write }
import ./generating { Step, manuscript_from, record_from }

const escaped_mark: List<Char> = "※［＃米印、1-2-8］".char_list()

// The record reads back whole, and wouldn't if any one start mark or escape of a ※ were left out.
fn expect_round_trip(record: Record) {
  manuscript = write(record)
  expect parse(manuscript).record == record

  chars = manuscript.char_list()
  for at, c in chars {
    if c == '｜' {
      without_mark = Text.from_chars(chars[..at] + chars[at + 1..])
      expect parse(without_mark).record.glosses != record.glosses
    }

    if chars[at..].strip_prefix(escaped_mark) is some(rest) {
      expect parse(Text.from_chars(chars[..at + 1] + rest)).record != record
    }
  }
}

test "a record reads back whole, with no needless start mark or escape" (steps: List<Step>) {
  expect_round_trip(record_from(steps))
}

test "so does every way of glossing every text of four characters" {
  letters = "字か\u{3099}。｜|".char_list()
  for spelling in 0..letters.size.pow(4) {
    text = [1, 6, 36, 216].map(place => letters[spelling / place % letters.size])

    // Each character is bare (0), begins a gloss (1), or joins the gloss before it (2).
    for layout in 0..81 {
      var glosses = List<Gloss>()
      for at, place in [1, 3, 9, 27] {
        role = layout / place % 3
        if role == 1 {
          glosses.push(Gloss { span: Span { start: at, end: at + 1 }, reading: ['よ'] })
        }

        if role == 2 and edit glosses.last() is some(gloss) { gloss.span.end = at + 1 }
      }

      expect_round_trip(Record { text, glosses })
    }
  }
}

test "whatever is read can be written, and reads back the same" (keys: List<u8>) {
  record = parse(manuscript_from(keys)).record
  expect parse(write(record)).record == record
}

test "so can any text at all" (manuscript: Text) {
  record = parse(manuscript).record
  expect parse(write(record)).record == record
}
