// Builds glosses and corrections from strings, for tests to use.

import furigana { Correction, Gloss, Span }

pub fn gloss(start: Int, end: Int, reading: Str = "よみ") -> Gloss {
  Gloss { span: Span { start, end }, reading: reading.char_list() }
}

pub fn change(start: Int, end: Int, replacement: Str = "") -> Correction {
  Correction { span: Span { start, end }, replacement }
}

pub fn respell(start: Int, end: Int, replacement: Str) -> Correction {
  Correction { ..change(start, end, replacement), is_respelling: true }
}
