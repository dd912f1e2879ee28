// A ※ is either printed, or stands for a glyph that has no code.

import furigana { Span, parse, write }
import ./showing { glosses_of, problems_of }

fn rewritten(manuscript: Str) -> Text { write(parse(manuscript).record) }

test "a printed ※ isn't part of the word after it" {
  manuscript = each("※注意《ちゅうい》", "※［＃米印、1-2-8］注意《ちゅうい》")
  expect glosses_of(manuscript) == ["注意=ちゅうい"]
  expect problems_of(manuscript).is_empty()
  expect rewritten(manuscript) == "※注意《ちゅうい》"
}

test "a note after a printed ※ isn't written as its description" {
  manuscript = each("※［＃米印、1-2-8］［＃改ページ］", "※《こめ》［＃「犬」に傍店］")
  expect rewritten(manuscript) == manuscript
}

table Letter | char: Char | description: Str   | class: Str {
  printed    | '※'        | ""                 | "symbol"
  glyph      | '※'        | "［＃甲］"         | "kanji"
  quoting    | '※'        | "［＃「乙」の略］" | "kanji"
  kanji      | '字'       | ""                 | "kanji"
  circle     | '○'        | ""                 | "symbol"
}

// A letter, and the notation that follows it.
data Annotated { letter: Letter, has_gloss: Bool, has_emphasis: Bool, has_note: Bool }

// A printed ※ has to be escaped only directly before a page break.
fn manuscript_of(letters: [Annotated], escapes_all: Bool) -> Text {
  var manuscript = ""
  for one in letters {
    manuscript.add("{one.letter.char}{one.letter.description}")
    needs_escape = one.has_note and not one.has_gloss and not one.has_emphasis
    if one.letter == :printed and (needs_escape or escapes_all) {
      manuscript.add("［＃米印、1-2-8］")
    }

    if one.has_gloss { manuscript.add("《よみ》") }
    if one.has_emphasis { manuscript.add("［＃「{one.letter.char}」に傍点］") }
    if one.has_note { manuscript.add("［＃改ページ］") }
  }

  manuscript
}

test "each ※ has its own class, whatever is around it" (
  letters: List<Annotated>,
  escapes_all: Bool,
) {
  var words = List<Span>(), start = 0
  for at, one in letters {
    if one.letter.class != letters[start].letter.class { start = at }
    if one.has_gloss {
      words.push(Span { start, end: at + 1 })
      start = at + 1
    }
  }

  manuscript = manuscript_of(letters, escapes_all)
  expect parse(manuscript).record.glosses.map(gloss => gloss.span) == words
  expect problems_of(manuscript).is_empty()
}

test "a ※ is escaped just where it has to be" (letters: List<Annotated>, escapes_all: Bool) {
  expect rewritten(manuscript_of(letters, escapes_all)) == manuscript_of(letters, false)
}
