// Where replacements go in the text, and which lists of corrections are refused.

import ../src/splicing { BadCorrection, Correction, splice }
import ./building { change }

fn spliced(corrections: [Correction]) -> Text {
  Text.from_chars(splice("甲乙丙".char_list(), corrections).record.text)
}

test "spans count in the text as it was, and come in any order" {
  expect spliced([]) == "甲乙丙"
  expect spliced([change(2, 3, "う"), change(0, 1, "ああ"), change(1, 2)]) == "ああう"
  expect spliced([change(3, 3, "ん"), change(0, 0, "あ"), change(1, 1)]) == "あ甲乙丙ん"
  expect spliced([change(0, 3)]) == ""
}

test "insertions keep the list's order, and go on either side of a replacement" {
  corrections = [change(1, 2, "い"), change(1, 1, "あ"), change(2, 2, "え"), change(1, 1, "う")]
  expect spliced(corrections) == "甲あういえ丙"
}

test "a replacement is read by itself" {
  expect spliced([change(1, 2, "猫《ねこ》※［＃縦線、1-1-35］")]) == "甲猫｜丙"
  expect spliced([change(1, 1, "《こ"), change(1, 1, "う》")]) == "甲《こう》乙丙"
}

test "a span that's reversed or outside the text is refused" {
  expect spliced([change(2, 1)]) fails BadCorrection { fault: :reversed_span, index: 0 }
  expect spliced([change(3, 4)]) fails BadCorrection { fault: :outside_text, index: 0 }

  (start, end) = each((-1, 0), (4, 4), (Int.min_value(), Int.max_value()))
  expect spliced([change(0, 1), change(start, end)]) fails BadCorrection {
    fault: :outside_text,
    index: 1,
  }
}

test "spans that share a character are refused" {
  expect spliced([change(0, 2), change(1, 3)]) fails BadCorrection {
    fault: :overlapping_spans,
    index: 1,
  }

  expect spliced([change(1, 2), change(1, 2)]) fails BadCorrection {
    fault: :overlapping_spans,
    index: 1,
  }

  expect spliced([change(2, 3), change(0, 0), change(0, 3)]) fails BadCorrection {
    fault: :overlapping_spans,
    index: 0,
  }
}

test "an insertion inside a replaced span is refused, even of nothing" {
  text = each("あ", "")
  expect spliced([change(0, 2), change(1, 1, text)]) fails BadCorrection {
    fault: :insertion_in_span,
    index: 1,
  }

  expect spliced([change(1, 1, text), change(0, 2)]) fails BadCorrection {
    fault: :insertion_in_span,
    index: 0,
  }
}

test "a span is blamed for being reversed, then for being outside, and last for overlapping" {
  expect spliced([change(5, 4)]) fails BadCorrection { fault: :reversed_span, index: 0 }
  expect spliced([change(0, 2), change(1, 3), change(3, 4)]) fails BadCorrection {
    fault: :outside_text,
    index: 2,
  }
}

test "of two spans that start together, the longer is blamed" {
  expect spliced([change(0, 3), change(0, 2)]) fails BadCorrection {
    fault: :overlapping_spans,
    index: 0,
  }
}
