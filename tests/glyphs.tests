// A ※ is either printed, or stands for a glyph that has no code.

import furigana { Span, Style, parse, write }
import ./showing {
  emphases_of, glosses_of, glyphs_of, loose_notes_of, problems_of, rewritten, text_of,
}

test "a printed ※ isn't part of the word after it" {
  manuscript = each("※注意《ちゅうい》", "※［＃米印、1-2-8］注意《ちゅうい》")
  expect glosses_of(manuscript) == ["注意=ちゅうい"]
  expect text_of(manuscript) == "※注意" and glyphs_of(manuscript).is_empty()
  expect problems_of(manuscript).is_empty()
  expect rewritten(manuscript) == "※注意《ちゅうい》"
}

test "a note after a printed ※ isn't written as its description" {
  manuscript = each("※［＃米印、1-2-8］［＃改ページ］", "※《こめ》［＃「犬」に傍店］")
  expect rewritten(manuscript) == manuscript
}

test "a glyph has its description, and counts as kanji" {
  manuscript = "※［＃甲］意《い》"
  expect glyphs_of(manuscript) == ["0 甲"] and glosses_of(manuscript) == ["※意=い"]
  expect loose_notes_of(manuscript).is_empty() and problems_of(manuscript).is_empty()
  expect rewritten(manuscript) == manuscript
  expect glosses_of("○※［＃甲］\u{e0100}《よみ》") == ["※\u{e0100}=よみ"]
}

test "a note after an escaped ※ is loose" {
  manuscript = "※［＃米印、1-2-8］［＃改ページ］"
  expect text_of(manuscript) == "※" and glyphs_of(manuscript).is_empty()
  expect loose_notes_of(manuscript) == ["1 改ページ"] and problems_of(manuscript).is_empty()
}

test "a note after a ※'s gloss is loose, and is reported again once it's written" {
  typed = "※《こめ》［＃「犬」に傍店］"
  manuscript = each(typed, rewritten(typed))
  expect parse(manuscript).record == parse(typed).record
  expect glyphs_of(manuscript).is_empty() and glosses_of(manuscript) == ["※=こめ"]
  expect loose_notes_of(manuscript) == ["1 「犬」に傍店"]
  expect problems_of(manuscript) == ["1:6 unknown_request"]
}

test "a request doesn't describe a glyph" {
  style = each(Style.all)
  manuscript = "※［＃「※」{style.request}］"
  expect glyphs_of(manuscript).is_empty() and emphases_of(manuscript) == ["0 ※ {style.name}"]
  expect problems_of(manuscript).is_empty() and rewritten(manuscript) == manuscript

  mistaken = "※［＃「犬」{each("", "の左")}{style.request}］"
  expect glyphs_of(mistaken).is_empty() and problems_of(mistaken).size == 1
  expect rewritten(mistaken) == mistaken
}

table Letter | char: Char | description: Str   | class: Str {
  printed    | '※'        | ""                 | "symbol"
  glyph      | '※'        | "［＃甲］"         | "kanji"
  quoting    | '※'        | "［＃「乙」の略］" | "kanji"
  kanji      | '字'       | ""                 | "kanji"
  circle     | '○'        | ""                 | "symbol"
}

// A letter, and the notation that follows it.
data Annotated { letter: Letter, has_gloss: Bool, has_emphasis: Bool, has_note: Bool }

// A printed ※ has to be escaped only directly before a page break.
fn manuscript_of(letters: [Annotated], escapes_all: Bool) -> Text {
  var manuscript = ""
  for one in letters {
    manuscript.add("{one.letter.char}{one.letter.description}")
    needs_escape = one.has_note and not one.has_gloss and not one.has_emphasis
    if one.letter == :printed and (needs_escape or escapes_all) {
      manuscript.add("［＃米印、1-2-8］")
    }

    if one.has_gloss { manuscript.add("《よみ》") }
    if one.has_emphasis { manuscript.add("［＃「{one.letter.char}」に傍点］") }
    if one.has_note { manuscript.add("［＃改ページ］") }
  }

  manuscript
}

test "each ※ has its own class, whatever is around it" (
  letters: List<Annotated>,
  escapes_all: Bool,
) {
  var words = List<Span>(), start = 0
  for at, one in letters {
    if one.letter.class != letters[start].letter.class { start = at }
    if one.has_gloss {
      words.push(Span { start, end: at + 1 })
      start = at + 1
    }
  }

  manuscript = manuscript_of(letters, escapes_all)
  expect parse(manuscript).record.glosses.map(gloss => gloss.span) == words
  expect problems_of(manuscript).is_empty()
}

test "a ※ is escaped just where it has to be" (letters: List<Annotated>, escapes_all: Bool) {
  expect rewritten(manuscript_of(letters, escapes_all)) == manuscript_of(letters, false)
}

test "a quotation may repeat a glyph's description, or leave it out" {
  manuscript = "※［＃甲］ぐ［＃「※{each("［＃甲］", "")}ぐ」に傍点］"
  expect glyphs_of(manuscript) == ["0 甲"] and emphases_of(manuscript) == ["0 ※ぐ sesame_dots"]
  expect loose_notes_of(manuscript).is_empty() and problems_of(manuscript).is_empty()
  expect rewritten(manuscript) == "※［＃甲］ぐ［＃「※ぐ」に傍点］"
}

test "a quotation of another glyph is reported" {
  manuscript = "※［＃甲］ぐ［＃「※［＃乙］ぐ」に傍点］"
  expect emphases_of(manuscript).is_empty()
  expect loose_notes_of(manuscript) == ["2 「※［＃乙］ぐ」に傍点"]
  expect problems_of(manuscript) == ["1:7 unmatched_quotation"]
}

// Every way to spell one or two characters with these.
fn spellings() -> List<List<Text>> {
  parts: List<Text> = [
    "※", "※［＃米印、1-2-8］", "※［＃甲］", "※［＃甲乙］", "※［＃「乙」の略］", "※［＃］", "ぐ",
  ]
  var all = List<List<Text>>()
  for first in parts {
    all.push([first])
    for second in parts { all.push([first, second]) }
  }

  all
}

fn is_quoted_by(typed: Str, quoted: Str) -> Bool {
  typed == quoted or (typed.starts_with("※") and quoted is "※" | "※［＃米印、1-2-8］")
}

test "a described ※ quotes just that glyph, and a bare one quotes any ※" {
  for text in spellings() {
    for quotation in spellings() {
      var is_match = quotation.size <= text.size
      for i, typed in text.last_items(quotation.size) {
        is_match = is_match and is_quoted_by(typed, quotation[i])
      }

      manuscript = "※［＃甲］の{text.join("")}［＃「{quotation.join("")}」に傍点］"
      parsed = parse(manuscript)
      end = 2 + text.size
      spans: List<Span> = if is_match { [Span { start: end - quotation.size, end }] } else { [] }
      expect (manuscript, parsed.record.emphases.map(one => one.span)) == (manuscript, spans)
      expect parsed.problems.size == 1 - spans.size
      expect parse(write(parsed.record)).record == parsed.record
    }
  }
}
