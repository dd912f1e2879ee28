// Reads the quotation that a note begins with, and matches it against the text before the note.

part proofs/quotations

import ./notation { first_unopened }
import ./proofs/grammar_lemmas
import ./records { Emphasis, Glyph, LooseNote, Record, Span, Style, find_glyph, glyphs_are_apart }
import ./refusals
import ./rules/grammar
import ./rules/meaning { of_glyph }
import ./tokens { first_marked }

// The characters that a quotation stands for, and the glyphs that it describes among them.
pub data Quotation { chars: List<Char>, glyphs: List<Glyph> }

pub spec fn Quotation.is_typed_as(self, source: [Char]) -> Bool {
  @chars == grammar.unescaped(source)
    and @glyphs.map(of_glyph) == grammar.glyphs_in(source, 0)
    and every glyph in @glyphs { 0 <= glyph.at < @chars.size }
}

fn read_quotation(source: [Char]) -> Quotation {
  claim result.is_typed_as(source)

  var chars = List<Char>(), glyphs = List<Glyph>(), rest = source
  while not rest.is_empty() {
    invariant chars + grammar.unescaped(rest) == grammar.unescaped(source)
    invariant glyphs.map(of_glyph) + grammar.glyphs_in(rest, chars.size)
      == grammar.glyphs_in(source, 0)

    if first_marked(rest) is some(marked) {
      if marked.description is some(description) {
        glyphs.push(Glyph { at: chars.size, description })
      }

      chars.push(marked.char)
      rest = rest[marked.size..]
    } else {
      chars.push(rest[0])
      rest = rest[1..]
    }
  }

  Quotation { chars, glyphs }
}

// What a note such as 「ここ」に傍点 asks for.
pub data Request { quotation: Quotation, style: Style }

// Returns none if the note isn't a request for emphasis.
pub fn request_in(body: [Char]) -> Request? {
  claim (result is none) == (grammar.request_in(body) is none)
  claim if result is some(request) {
    grammar.request_in(body) is some(meant)
      and request.quotation.chars == meant.quotation
      and request.quotation.glyphs.map(of_glyph) == meant.glyphs
      and request.style == meant.style
      and every glyph in request.quotation.glyphs { 0 <= glyph.at < request.quotation.chars.size }
  }

  rest = try body.strip_prefix(['「'])
  end = try rest.find_last('」')
  style = try style_asked_by(rest[end + 1..])
  Request { quotation: read_quotation(rest[..end]), style }
}

// Returns the quotation that a note begins with. Unless the note is a request, that ends at the 」
// that pairs with its 「, so 「吹喋」に「ママ」の注記 quotes 吹喋.
pub fn quotation_in(body: [Char]) -> Quotation? {
  claim (result is none) == (grammar.quotation_in(body) is none)
  claim if result is some(quotation) {
    grammar.quotation_in(body) is some(typed) and quotation.is_typed_as(typed)
  }

  rest = try body.strip_prefix(['「'])
  if request_in(body) is some(request) { return request.quotation }
  read_quotation(rest[..try first_unopened(rest, '「', '」')])
}

fn style_asked_by(chars: [Char]) -> Style? {
  claim result == grammar.style_asked_by(chars)

  words = Text.from_chars(chars)
  prove every style in Style.all {
    (style.request == words) == (style.request.char_list() == chars)
  } by {
    same_text(style.request, words, chars)
  }

  Style.all.first_where(style => style.request == words)
}

// Whether a note begins with 「, and has a 」 for each 「, as 「猫」の左に傍点 does.
pub fn is_quoted(body: [Char]) -> Bool {
  body.first() == '「' and body.count(c => c == '「') <= body.count(c => c == '」')
}

// The emphasis that a loose note would be read as, if it quotes the text before it.
pub fn emphasis_from(note: LooseNote, record: Record) -> Emphasis? {
  proved require glyphs_are_apart(record.glyphs), 0 <= note.at <= record.text.size

  spec meant = meaning.of_record(record).emphasis_at(note.at, note.body)
  claim if result is some(emphasis) {
    meant == meaning.of_emphasis(emphasis)
  } else {
    meant is none
  }

  claim if result is some(emphasis) and grammar.is_note_body(note.body) {
    refusals.is_in_one_line(emphasis.span, record.text)
  }

  proof if grammar.is_note_body(note.body) { grammar_lemmas.quotation_is_one_line(note.body) }
  request = try request_in(note.body)
  start = try quoted_start(request.quotation, record.text[..note.at], record.glyphs)
  Emphasis { span: Span { start, end: note.at }, style: request.style }
}

// Whether a quotation matches the text that's directly before `text[at]`.
pub fn matches_at(quotation: Quotation, record: Record, at: Int) -> Bool {
  proved require glyphs_are_apart(record.glyphs), 0 <= at <= record.text.size
  proved require every glyph in quotation.glyphs { 0 <= glyph.at < quotation.chars.size }
  claim result == meaning.ends_with_quotation(
    record.text[..at],
    record.glyphs.map(of_glyph),
    quotation.chars,
    quotation.glyphs.map(of_glyph),
  )

  quoted_start(quotation, record.text[..at], record.glyphs) is not none
}

// If the text ends with a quotation, returns where that begins.
pub fn quoted_start(quotation: Quotation, text: [Char], glyphs: [Glyph]) -> Int? {
  proved require glyphs_are_apart(glyphs)
  proved require every glyph in quotation.glyphs { 0 <= glyph.at < quotation.chars.size }
  claim (result is not none) == meaning.ends_with_quotation(
    text,
    glyphs.map(of_glyph),
    quotation.chars,
    quotation.glyphs.map(of_glyph),
  )

  claim if result is some(start) { start == text.size - quotation.chars.size }

  if quotation.chars.is_empty() or not text.ends_with(quotation.chars) { return none }

  start = text.size - quotation.chars.size
  for quoted in quotation.glyphs {
    i = try find_glyph(glyphs, start + quoted.at)
    if glyphs[i].description != quoted.description { return none }
  }

  start
}
