// A slip in the notation never costs any text or any note.

import furigana { Problem, Record, Style, parse }
import ./generating { manuscript_from, slip_fragments }

// The escapes that `slip_fragments` can make.
const escapes: List<(Text, Char)> = [("※［＃米印、1-2-8］", '※'), ("※［＃縦線、1-1-35］", '｜')]

// Returns what follows `text` in a manuscript that begins by quoting it: plainly, with escapes, or
// with the descriptions that the fragments can give a glyph.
fn after_quotation(manuscript: Str, text: [Char]) -> Str? {
  var rest = manuscript
  for c in text {
    glyph = if c == '※' {
      rest.strip_prefix("※［＃甲］") else rest.strip_prefix("※［＃改行］")
    } else {
      none
    }

    rest = glyph else try after_char(rest, c)
  }

  rest
}

// Returns what follows a manuscript's first character, if that's `c`, written plainly or with an
// escape.
fn after_char(manuscript: Str, c: Char) -> Str? {
  for (escape, escaped) in escapes {
    if escaped == c and manuscript.starts_with(escape) { return manuscript.strip_prefix(escape) }
  }

  manuscript.strip_prefix("{c}")
}

// If the manuscript begins with an annotation that belongs before `text[at]`, takes that out of the
// record, and returns what follows it.
fn after_annotation(manuscript: Str, edit record: Record, at: Int) -> Str? {
  if record.glosses.first() is some(gloss)
      and gloss.span.end == at
      and manuscript.strip_prefix("《{Text.from_chars(gloss.reading)}》") is some(rest) {
    record.glosses.remove(0)
    return rest
  }

  if record.loose_notes.first() is some(note)
      and note.at == at
      and manuscript.strip_prefix("［＃{Text.from_chars(note.body)}］") is some(rest) {
    record.loose_notes.remove(0)
    return rest
  }

  emphasis = try record.emphases.first()
  if emphasis.span.end != at { return none }
  quoted = try manuscript.strip_prefix("［＃「")
  request = try after_quotation(quoted, record.text[emphasis.span.start..at])
  rest = try request.strip_prefix("」{emphasis.style.request}］")
  record.emphases.remove(0)
  rest
}

// Returns what follows the start mark that a manuscript begins with, given the first character of
// its gloss. If that's a |, the mark can't be half-width.
fn after_start_mark(manuscript: Str, first: Char) -> Str? {
  manuscript.strip_prefix("｜") else if first == '|' { none } else { manuscript.strip_prefix("|") }
}

fn lines_of(manuscript: Str) -> List<List<Char>> {
  manuscript.replace("\r\n", "\n").replace("\r", "\n").split('\n').map(line => line.char_list())
}

fn looks_like_request(body: [Char]) -> Bool {
  body.first() == '「' or Style.all.any(style => Text.from_chars(body).ends_with(style.request))
}

// A note that looks like a request and governs nothing is reported just where it stands, which is
// after `before`.
fn expect_reported(before: Str, problems: [Problem]) {
  lines = lines_of(before)
  column = lines[lines.size - 1].size + 1
  is_reported = problems.any(problem => problem.line == lines.size and problem.column == column)
  expect (before, is_reported) == (before, true)
}

// Crosses the manuscript off against its record, from start to end, and expects to use up both.
fn expect_nothing_lost(manuscript: Str) {
  parsed = parse(manuscript)
  var record = copy parsed.record, rest = manuscript
  for at in 0..=record.text.size {
    // A gloss may have one start mark, anywhere among the notes where it begins.
    var may_mark = record.glosses.any(gloss => gloss.span.start == at)
    loop {
      loose_count = record.loose_notes.size
      is_request = record.loose_notes.first() is some(note) and looks_like_request(note.body)
      if after_annotation(rest, edit record, at) is some(after) {
        if record.loose_notes.size < loose_count and is_request {
          expect_reported(manuscript[..manuscript.size - rest.size], parsed.problems)
        }

        rest = after
      } else if may_mark and after_start_mark(rest, record.text[at]) is some(after) {
        rest = after
        may_mark = false
      } else {
        break
      }
    }

    if record.glyphs.first() is some(glyph) and glyph.at == at {
      rest = rest.strip_prefix("{record.text[at]}［＃{Text.from_chars(glyph.description)}］")
        else panic("{manuscript} has no such glyph at {rest}")
      record.glyphs.remove(0)
    } else if at < record.text.size {
      rest = after_char(rest, record.text[at]) else panic("{manuscript} differs at {rest}")
    }
  }

  expect (manuscript, rest) == (manuscript, "")
  expect record == Record { text: record.text }
}

// Each problem's line and column hold the character that such a slip begins with.
fn expect_problems_in_place(manuscript: Str) {
  lines = lines_of(manuscript)
  for problem in parse(manuscript).problems {
    beginnings = match problem.kind {
      :stray_bracket => "《》［"
      :unused_start_mark => "｜"
      :empty_gloss | :gloss_without_word | :note_in_gloss | :gloss_on_hiragana => "《"
      :unmatched_quotation | :unknown_request | :bad_quotation_marks => "［"
      :mistyped_bracket => "《［"
    }

    expect beginnings.char_list().has(lines[problem.line - 1][problem.column - 1])
  }
}

test "every character of a manuscript is accounted for, in order, whatever its slips" (
  keys: List<u8>,
) {
  expect_nothing_lost(manuscript_from(keys))
  expect_problems_in_place(manuscript_from(keys))
}

test "so is every character of any three fragments, before a gloss or not" {
  for first in slip_fragments {
    for second in slip_fragments {
      for third in slip_fragments {
        manuscript = "{first}{second}{third}"
        expect_nothing_lost(manuscript)
        expect_nothing_lost("{manuscript}字《じ》")
        expect_problems_in_place(manuscript)
      }
    }
  }
}
