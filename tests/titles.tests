// A 《…》 that has no word to gloss is usually a title, and stays in the text.

import furigana { Record, parse, write }
import ./generating { manuscript_from }
import ./showing { emphases_of, glosses_of, glyphs_of, problems_of, text_of }

test "a note inside a title is read, and survives writing" {
  manuscript = "「《題名［＃「題名」に傍点］》」"
  expect text_of(manuscript) == "「《題名》」"
  expect emphases_of(manuscript) == ["2 題名 sesame_dots"]
  expect problems_of(manuscript) == ["1:2 gloss_without_word"]

  record = parse(manuscript).record
  reread = parse(write(record))
  expect reread.record == record and reread.problems.is_empty()
}

test "so is a glyph or an escape" {
  manuscript = "「《※［＃甲］※［＃縦線、1-1-35］》」"
  expect text_of(manuscript) == "「《※｜》」" and glyphs_of(manuscript) == ["2 甲"]
  expect problems_of(manuscript) == ["1:2 gloss_without_word"]
}

test "a start mark or an unclosed note inside a title is just text" {
  manuscript = "「《｜題［＃》」字《じ》"
  expect text_of(manuscript) == "「《｜題［＃》」字" and glosses_of(manuscript) == ["字=じ"]
  expect parse(manuscript).record.glosses[0].span.start == 8
  expect problems_of(manuscript) == ["1:2 gloss_without_word"]
}

test "a title is read like text in any other brackets" (keys: List<u8>) {
  inside = Text.from_chars(
    manuscript_from(keys).char_list().filter(c => c is not '《' | '》' | '\n' | '\r')
  )
  before = each("", "\n「", "字《じ》")
  title = parse("{before}《字{inside}》［＃注］")
  other = parse("{before}〈字{inside}〉［＃注］")

  text = other.record.text.map(c => if c == '〈' { '《' } else if c == '〉' { '》' } else { c })
  expect title.record == Record { ..other.record, text }
  expect title.problems[0].kind == :gloss_without_word
  expect title.problems[1..]
    == other.problems.filter(problem => problem.kind is not :stray_bracket | :unused_start_mark)
}
