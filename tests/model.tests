// Compares the reader with a plain model of the rules, which never looks at any notation.

import furigana { Emphasis, Gloss, LooseNote, Record, Span, parse }

table Letter | char: Char | class: Str {
  mountain   | '山'       | "kanji"
  repeat     | '々'       | "kanji"
  hiragana   | 'の'       | "hiragana"
  katakana   | 'カ'       | "katakana"
  long       | 'ー'       | "katakana"
  latin      | 'x'        | "latin"
  stop       | '。'       | ""
  newline    | '\n'       | ""
}

type Quoted = Letter where it != :newline

type Step =
  | typed(Letter, Letter)
  | gloss
  | marked_gloss(Quoted, Quoted)
  | emphasis(Quoted)
  | longer_emphasis(Quoted, Quoted)

type Model {
  class: Text = "",
  record: Record = Record {},
  manuscript: Text = "",
  problem_count: Int = 0,
  // How many letters in a row have had this class, since the last 《よ》.
  run: Int = 0,
}

fn Model.type_in(edit self, letter: Letter) {
  is_same_class = @class == letter.class
  @run = if letter.class == "" { 0 } else if is_same_class { @run + 1 } else { 1 }
  @class = letter.class
  @record.text.push(letter.char)
  @manuscript.push_char(letter.char)
}

fn Model.gloss(edit self, size: Int) {
  end = @record.text.size
  if size > 0 {
    @record.glosses.push(Gloss { span: Span { start: end - size, end }, reading: ['よ'] })
  } else {
    @record.text.extend(['《', 'よ', '》'])
    @problem_count += 1
  }

  @manuscript.add("《よ》")
  @run = 0
}

fn Model.emphasize(edit self, quotation: [Char]) {
  end = @record.text.size
  body = "「{Text.from_chars(quotation)}」に傍線"
  if @record.text.last_items(quotation.size) == quotation {
    @record.emphases.push(Emphasis {
      span: Span { start: end - quotation.size, end },
      style: :line,
    })
  } else {
    @record.loose_notes.push(LooseNote { at: end, body: body.char_list() })
    @problem_count += 1
  }

  @manuscript.add("［＃{body}］")
}

test "the reader agrees with the model" (steps: List<Step>) {
  var model = Model {}
  for step in steps {
    match step {
      :typed(first, second) => for letter in [first, second] { model.type_in(letter) }
      :gloss => {
        if model.class == "hiragana" and model.run > 0 { model.problem_count += 1 }
        model.gloss(model.run)
      }
      :marked_gloss(first, second) => {
        model.manuscript.add("｜")
        for letter in [first, second] { model.type_in(letter) }
        model.gloss(2)
      }
      :emphasis(letter) => model.emphasize([letter.char])
      :longer_emphasis(first, second) => model.emphasize([first.char, second.char])
    }
  }

  parsed = parse(model.manuscript)
  expect parsed.record == model.record
  expect parsed.problems.size == model.problem_count
}
