// A ※ is either printed, or stands for a glyph that has no code.

import furigana { parse, write }
import ./showing { glosses_of, problems_of }

fn rewritten(manuscript: Str) -> Text { write(parse(manuscript).record) }

test "a printed ※ isn't part of the word after it" {
  manuscript = each("※注意《ちゅうい》", "※［＃米印、1-2-8］注意《ちゅうい》")
  expect glosses_of(manuscript) == ["注意=ちゅうい"]
  expect problems_of(manuscript).is_empty()
  expect rewritten(manuscript) == "※注意《ちゅうい》"
}

test "a note after a printed ※ isn't written as its description" {
  manuscript = each("※［＃米印、1-2-8］［＃改ページ］", "※《こめ》［＃「犬」に傍店］")
  expect rewritten(manuscript) == manuscript
}
