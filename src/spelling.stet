// Spells text and annotations in the notation, for the writer.

import ./notation { Escape, joins_mark }
import ./proofs/written
import ./records { Style }

// Writes text, with an escape for each character that would be taken for notation.
pub fn put_text(edit out: List<Char>, text: [Char]) {
  claim out == old out + written.of_text(text)

  for at, c in text {
    if c is '《' | '》' | '｜' or (c == '［' and text.get(at + 1) == '＃') {
      put_escape(edit out, c)
    } else {
      out.push(c)
    }
  }
}

pub fn put_glyph(edit out: List<Char>, description: [Char]) {
  out.push('※')
  put_in_brackets(edit out, description)
}

pub fn put_reading(edit out: List<Char>, reading: [Char]) {
  out.push('《')
  out.extend(reading)
  out.push('》')
}

pub fn put_request(edit out: List<Char>, quotation: [Char], style: Style) {
  claim out == old out + written.of_note(written.of_request(quotation, style))

  out.extend(['［', '＃', '「'])
  put_quotation(edit out, quotation)
  out.push('」')
  out.extend(style.request.char_list())
  out.push('］')
}

fn put_quotation(edit out: List<Char>, quotation: [Char]) {
  claim out == old out + written.of_quotation(quotation)

  for c in quotation {
    if c is '《' | '》' | '｜' | '［' | '］' { put_escape(edit out, c) } else { out.push(c) }
  }
}

pub fn put_note(edit out: List<Char>, body: [Char]) {
  claim out == old out + written.guard(old out, :note(body)) + written.of_note(body)

  // A printed ※ and this note would read as a glyph or an escape, so that ※ is escaped.
  if out.last() == '※' and joins_mark(body) {
    put_in_brackets(edit out, Escape.reference_mark.body)
  }

  put_in_brackets(edit out, body)
}

fn put_escape(edit out: List<Char>, c: Char) {
  proved require written.has_escape(c)
  claim out == old out + written.of_escape(c)

  escape = Escape.all.first_where(escape => escape.char == c) else panic("{c} has no escape")
  out.push('※')
  put_in_brackets(edit out, escape.body)
}

fn put_in_brackets(edit out: List<Char>, body: [Char]) {
  claim out == old out + written.of_note(body)

  out.extend(['［', '＃'])
  out.extend(body)
  out.push('］')
}
