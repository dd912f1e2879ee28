import ./showing { emphases_of, glosses_of, loose_notes_of, problems_of, text_of }

test "an escape is one plain character" {
  (name, c) = each(
    ("始め二重山括弧、1-1-52", "《"),
    ("終わり二重山括弧、1-1-53", "》"),
    ("始め角括弧、1-1-46", "［"),
    ("終わり角括弧、1-1-47", "］"),
    ("縦線、1-1-35", "｜"),
    ("井げた、1-1-84", "＃"),
    ("米印、1-2-8", "※"),
  )
  manuscript = "字※［＃{name}］＃の本《ほん》］"
  expect text_of(manuscript) == "字{c}＃の本］"
  expect glosses_of(manuscript) == ["本=ほん"]
  expect loose_notes_of(manuscript).is_empty() and problems_of(manuscript).is_empty()
}

test "a quotation may hold escapes" {
  bracket = "※［＃終わり角括弧、1-1-47］"
  expect emphases_of("あ］［＃「あ{bracket}」に傍点］") == ["0 あ］ sesame_dots"]
}

test "a quotation that describes another glyph is reported" {
  expect problems_of("※［＃甲］［＃「※［＃乙］」に傍点］") == ["1:6 unmatched_quotation"]
}
