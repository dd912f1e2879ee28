// Compares `correct` with a plain model of its rules, which labels each character with where it
// came from, and works out no position by arithmetic on spans.

import furigana {
  BadCorrection, Corrected, Correction, Emphasis, Gloss, Glyph, LooseNote, Record, Removed,
  ReplacementProblem, Span, Style, correct, parse, write,
}
import ./generating { Step, picked, record_from }

// The old text's character at a position, or one from the correction with an index.
type Source = kept(Int) | added(Int)

type Model {
  corrections: List<Correction>,
  record: Record = Record {},
  sources: List<Source> = [],
  // The correction that each loose note came from, if any.
  note_owners: List<Int?> = [],
  removed: Removed = Removed {},
}

fn chars_of(span: Span) -> List<Int> { List.filled_by(span.end - span.start, i => span.start + i) }

fn inserts_within(insertion: Span, span: Span) -> Bool {
  insertion.start == insertion.end and span.start < insertion.start < span.end
}

fn shares(a: Span, b: Span) -> Bool { chars_of(a).any(at => chars_of(b).has(at)) }

fn is_inside(corrected: Span, span: Span) -> Bool {
  inserts_within(corrected, span)
    or (shares(corrected, span) and chars_of(corrected).all(at => chars_of(span).has(at)))
}

fn clash(a: Span, b: Span) -> Bool { shares(a, b) or inserts_within(a, b) or inserts_within(b, a) }

// Walks along the old text. At each place come its notes, its insertions, a replacement that starts
// there, and then its character.
fn Model.lay_out(edit self, original: Record) {
  for at in 0..=original.text.size {
    for note in original.loose_notes.filter(note => note.at == at) { @add_note(note.body, 0, none) }
    for is_insertion in [true, false] {
      for index in 0..@corrections.size {
        span = @corrections[index].span
        if span.start == at and (span.end == at) == is_insertion { @add_replacement(index) }
      }
    }

    if at < original.text.size and not @corrections.any(one => chars_of(one.span).has(at)) {
      @record.text.push(original.text[at])
      @sources.push(:kept(at))
    }
  }
}

fn Model.add_note(edit self, body: [Char], offset: Int, owner: Int?) {
  @record.loose_notes.push(LooseNote { at: @record.text.size + offset, body })
  @note_owners.push(owner)
}

fn Model.add_replacement(edit self, index: Int) {
  own = parse(@corrections[index].replacement).record
  at = @record.text.size
  for note in own.loose_notes { @add_note(note.body, note.at, index) }
  for glyph in own.glyphs { @record.glyphs.push(Glyph { ..glyph, at: at + glyph.at }) }
  for gloss in own.glosses {
    span = Span { start: at + gloss.span.start, end: at + gloss.span.end }
    @record.glosses.push(Gloss { ..gloss, span })
  }

  for emphasis in own.emphases {
    span = Span { start: at + emphasis.span.start, end: at + emphasis.span.end }
    @record.emphases.push(Emphasis { ..emphasis, span })
  }

  @record.text.extend(own.text)
  @sources.grow_by(own.text.size, :added(index))
}

// The positions of a span's remaining characters, and of the text of each correction inside it.
fn Model.heirs(self, span: Span) -> List<Int> {
  List.filled_by(@sources.size, at => at).filter(at => match @sources[at] {
    :kept(was_at) => chars_of(span).has(was_at)
    :added(index) => is_inside(@corrections[index].span, span)
  })
}

// The runs of neighbors among some positions, leaving out line breaks.
fn Model.runs(self, positions: [Int]) -> List<Span> {
  var runs = List<Span>()
  for at in positions.filter(at => @record.text[at] is not '\n' | '\r') {
    if edit runs.last() is some(run) and run.end == at {
      run.end += 1
    } else {
      runs.push(Span { start: at, end: at + 1 })
    }
  }

  runs
}

fn Model.follow_gloss(edit self, gloss: Gloss) {
  touching = @corrections.filter(
    one => shares(one.span, gloss.span)
      or (inserts_within(one.span, gloss.span) and parse(one.replacement).record.text.size > 0)
  )
  heirs = @heirs(gloss.span)
  if touching.all(one => one.is_respelling and is_inside(one.span, gloss.span))
      and touching.all(one => parse(one.replacement).record.glosses.is_empty())
      and @runs(heirs) is [span]
      and chars_of(span) == heirs {
    @record.glosses.push(Gloss { ..gloss, span })
  } else {
    @removed.glosses.push(gloss)
  }
}

// Whether a reader would attach this note, if it were the only one.
fn would_attach(record: Record, note: LooseNote) -> Bool {
  parse(write(Record { ..record, loose_notes: [note] })).record.loose_notes.is_empty()
}

// Whether a note is a quotation and then the words for a style, as 「猫」に傍点 is.
fn is_request(body: [Char]) -> Bool {
  body.first() == '「'
    and Style.all.any(style => Text.from_chars(body).ends_with("」{style.request}"))
}

// Whether a note's quotation matches. One that's no request is tried as the quotation of a request.
fn matches(record: Record, note: LooseNote) -> Bool {
  body = note.body
  if is_request(body) { return would_attach(record, note) }
  if body.first() != '「' { return false }

  for end in 1..=body.size {
    if body[..end].count(c => c == '「') == body[..end].count(c => c == '」') {
      return would_attach(record, LooseNote { ..note, body: body[..end] + "に傍点".char_list() })
    }
  }

  false
}

// Reading a replacement reports each request that it leaves loose, in order. That report is dropped
// if the request matches the corrected text.
fn Model.problems(self) -> List<ReplacementProblem> {
  var problems = List<ReplacementProblem>()
  for index, correction in @corrections {
    var requests = List<LooseNote>()
    for i, note in @record.loose_notes {
      if @note_owners[i] == index and is_request(note.body) { requests.push(note) }
    }

    for problem in parse(correction.replacement).problems {
      if problem.kind == :unmatched_quotation and would_attach(@record, requests.remove(0)) {
        continue
      }

      problems.push(ReplacementProblem { index, problem })
    }
  }

  problems
}

// Whether a correction counts against a note that stood before the character at `at`.
fn disturbs(correction: Correction, at: Int) -> Bool {
  replaced = chars_of(correction.span)
  if correction.is_respelling { return replaced.has(at - 1) and replaced.has(at) }

  replaced.has(at - 1)
    or replaced.has(at)
    or (correction.span.start == at and parse(correction.replacement).record.text.size > 0)
}

fn Model.notes_to_check(self, original: Record) -> List<LooseNote> {
  var listed = List<LooseNote>(), own = original.loose_notes.sorted_by(note => note.at)
  for i, moved in @record.loose_notes {
    if @note_owners[i] is not none { continue }

    note = own.remove(0)
    if @corrections.any(one => disturbs(one, note.at))
        or matches(original, note) != matches(@record, moved) {
      listed.push(note)
    }
  }

  listed
}

fn modeled(original: Record, corrections: [Correction]) -> Corrected {
  var model = Model { corrections }
  model.lay_out(original)
  for gloss in original.glosses { model.follow_gloss(gloss) }

  var emphases = List<Emphasis>()
  for emphasis in original.emphases {
    runs = model.runs(model.heirs(emphasis.span))
    if runs.is_empty() { model.removed.emphases.push(emphasis) }
    for span in runs { emphases.push(Emphasis { ..emphasis, span }) }
  }

  model.record.emphases = emphases + model.record.emphases
  for glyph in original.glyphs {
    if model.sources.find(:kept(glyph.at)) is some(at) {
      model.record.glyphs.push(Glyph { ..glyph, at })
    } else {
      model.removed.glyphs.push(glyph)
    }
  }

  // Rereading attaches the notes that match, and puts everything in order.
  record = parse(write(model.record)).record
  Corrected {
    record,
    removed: model.removed,
    problems: model.problems(),
    notes_to_check: model.notes_to_check(original),
  }
}

fn expect_as_modeled(original: Record, corrections: [Correction]) {
  corrected = correct(original, corrections)
  expect corrected == modeled(original, corrections)
  expect parse(write(corrected.record)).record == corrected.record
}

const fragments: List<Text> = [
  "字", "無", "か", "\n", "\r", "※", "｜", "|", "《", "《よみ》", "字《じ》", "※［＃甲］",
  "［＃注］", "［＃「字」に傍点］", "［＃「漢字」に傍点］", "［＃「※［＃甲］」に傍点］",
  "［＃「字」に傍店］",
]

type Keys = List<u8> where it.size <= 4
type Length = Int where 0 <= it <= 3
data Choice { start: u8, length: Length, keys: Keys, is_respelling: Bool }

test "correcting agrees with the model" (steps: List<Step>, choices: List<Choice>) {
  original = record_from(steps)
  var corrections = List<Correction>()
  for choice in choices {
    start = Int(choice.start) % (original.text.size + 1)
    correction = Correction {
      span: Span { start, end: min(start + choice.length, original.text.size) },
      replacement: picked(fragments, choice.keys).join(""),
      is_respelling: choice.is_respelling,
    }

    // One that clashes is refused, with the index of one of those that it's about.
    if corrections.any(other => clash(other.span, correction.span)) {
      expect correct(original, corrections + [correction]) fails BadCorrection(bad)
        and (bad.index == corrections.size or clash(corrections[bad.index].span, correction.span))
    } else {
      corrections.push(correction)
    }
  }

  expect_as_modeled(original, corrections)
}

test "so does every pair of small corrections to a crowded line" {
  original = parse(
    "一［＃注］｜二※［＃甲］四《よ》［＃「※四」に傍線］［＃「一字」に傍点］五《ご》［＃「四五」は太字］"
      + "［＃「※［＃甲］四五」は「見出し」］［＃「字五」は見出し］"
  ).record
  var all = List<Correction>()
  for end in 0..=original.text.size {
    for start in 0..=end {
      for replacement in ["", "字", "\n", "字《じ》［＃「四字」に傍点］"] {
        all.push(Correction { span: Span { start, end }, replacement, is_respelling: true })
      }

      all.push(Correction { span: Span { start, end }, replacement: "字字" })
    }
  }

  for first in all {
    for second in all.filter(other => not clash(first.span, other.span)) {
      expect_as_modeled(original, [first, second])
    }
  }
}

type Place = Int where 0 <= it <= 6
data Quoting { start: Place, end: Place, has_slip: Bool, ending: u8 }

const endings: List<Text> = ["に傍点", "は大見出し", "に「ママ」の注記", "の左に傍点"]

test "and so does correcting a line whose notes quote it" (
  quotings: List<Quoting>,
  start: Place,
  end: Place,
  keys: Keys,
  is_respelling: Bool,
) {
  typed: List<Text> = ["字", "「", "※［＃甲］", "字", "」", "か"]
  var original = parse(typed.join("")).record
  for one in quotings {
    at = max(one.start, one.end)
    var quotation = typed[min(one.start, one.end)..at].join("")
    if one.has_slip { quotation = quotation.replace("字", "無") }
    body = "「{quotation}」{endings[Int(one.ending) % endings.size]}"
    original.loose_notes.push(LooseNote { at, body: body.char_list() })
  }

  span = Span { start: min(start, end), end: max(start, end) }
  replacement = picked(fragments, keys).join("")
  corrections = [Correction { span, replacement, is_respelling }]
  expect correct(original, corrections).notes_to_check
    == modeled(original, corrections).notes_to_check
}
