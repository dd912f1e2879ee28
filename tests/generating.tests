// Turns generated values into manuscripts and records.

import furigana { Emphasis, Gloss, Glyph, LooseNote, Record, Span, Style }

// One fragment for each key.
pub fn picked(fragments: [Text], keys: [u8]) -> List<Text> {
  keys.map(key => fragments[Int(key) % fragments.size])
}

// Pieces of notation, which are mostly slips when they're put together at random.
pub const slip_fragments: List<Text> = [
  "字", "字", "か", "。", "\n", "\r", "｜", "《", "》", "《よみ》", "［", "＃", "］", "［＃", "※",
  "「", "［＃「字」に傍点］", "［＃「", "」は太字］", "［＃改行］", "［＃縦線、1-1-35］",
  "※［＃米印、1-2-8］", "※［＃縦線、1-1-35］", "［＃「※［＃縦線、1-1-35］」に傍点］",
  "［＃「犬」に傍店］", "※［＃甲］", "に傍線］", "［＃「※［＃甲］」に傍点］", "|", "]", "≫",
  "［＃太字］",
]

pub fn manuscript_from(keys: [u8]) -> Text { picked(slip_fragments, keys).join("") }

// A few characters of each kind, and all that mean something to the notation.
const alphabet: List<Char> = "漢字漢字かカa○\u{3099}。\n\r《》｜|［］＃※「」".char_list()
const readings: List<Text> = ["よみ", "a b", "［＃注］", "］", "※"]

const bodies: List<Text> = [
  "改行", "", "「無」に傍点", "縦線、1-1-35", "※［＃注］", "《注》", "太字", "太字終わり",
]

const descriptions: List<Text> = ["甲", "", "「乙」の略", "※［＃甲］の略", "《甲》"]

pub type Length = Int where 1 <= it <= 4

// An annotation covers the last few characters that were typed.
pub type Step = typed(List<u8>) | gloss(Length, u8) | emphasis(Length, Style) | note(u8) | glyph(u8)

pub fn record_from(steps: [Step]) -> Record {
  var record = Record {}
  for step in steps {
    end = record.text.size
    line_start = (record.text.find_last_where(c => c is '\n' | '\r') else -1) + 1
    match step {
      :typed(keys) => for key in keys { record.text.push(alphabet[Int(key) % alphabet.size]) }
      :gloss(length, choice) => {
        start = max(max(end - length, line_start), record.glosses.last()?.span.end else 0)
        reading = readings[Int(choice) % readings.size].char_list()
        if start < end {
          record.glosses.push(Gloss { span: Span { start, end }, reading })
        }
      }
      :emphasis(length, style) => {
        start = max(end - length, line_start)
        if start < end {
          record.emphases.push(Emphasis { span: Span { start, end }, style })
        }
      }
      :note(choice) => {
        body = bodies[Int(choice) % bodies.size].char_list()
        record.loose_notes.push(LooseNote { at: end, body })
      }
      :glyph(choice) => {
        description = descriptions[Int(choice) % descriptions.size].char_list()
        record.glyphs.push(Glyph { at: end, description })
        record.text.push('※')
      }
    }
  }

  record
}
