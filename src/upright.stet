// Finds the short numbers that stand upright in vertical text (tate-chu-yoko). Other half-width
// text is turned on its side, and full-width digits already stand upright one by one.

import ./classes { class_at, class_of }
import ./records { Span }

// Whether `text[start..end]` is a whole number of at most `max_digits`, and not part of anything
// longer.
pub spec fn is_upright(text: [Char], start: Int, end: Int, max_digits: Int) -> Bool {
  0 <= start < end <= text.size
    and end - start <= max_digits
    and (every at in start..end { text[at] is '0'..='9' })
    and not (text.get(end) is some(c) and class_of(c) == :modifier)
    and not goes_on(text, start - 1, start - 2)
    and not goes_on(text, end, end + 1)
}

// Whether a word, a number or a phrase goes on past some digits, given the next two positions on
// one side of them.
spec fn goes_on(text: [Char], near: Int, far: Int) -> Bool {
  is_more_at(text, near)
    or joins_digits(text, near)
    or (base_at(text, near) is some('.' | ',' | ':' | '/') and is_more_at(text, far))
    or (base_at(text, near)
        is some(' ' | '\u{a0}' | '\u{1680}' | '\u{2000}'..='\u{200a}' | '\u{202f}' | '\u{205f}')
      and class_at(text, far) == :latin
      and base_at(text, far) is not some('0'..='9'))
}

// Whether `text[at]` is a full-width point between digits, or a full-width comma between a digit
// and exactly three more.
spec fn joins_digits(text: [Char], at: Int) -> Bool {
  base_at(text, at - 1) is some('0'..='9' | '０'..='９')
    and text.get(at + 1) is some('0'..='9' | '０'..='９')
    and (text.get(at) == '．' or (text.get(at) == '，' and digits_from(text, at + 1) == 3))
}

// How many digits of either width there are in a row, whatever modifiers follow them.
spec fn digits_from(text: [Char], at: Int) -> Int {
  decreases text.size - at

  c = text.get(at) else return 0
  if c is '0'..='9' | '０'..='９' { return 1 + digits_from(text, at + 1) }
  if class_of(c) is :modifier { digits_from(text, at + 1) } else { 0 }
}

// Whether there's a half-width letter at a position, or a digit of either width.
spec fn is_more_at(text: [Char], at: Int) -> Bool {
  class_at(text, at) == :latin or base_at(text, at) is some('０'..='９')
}

// The character at a position, where a modifier counts as the character that it belongs to.
spec fn base_at(text: [Char], at: Int) -> Char? {
  decreases at + 1
  claim class_at(text, at) == if result is some(c) { class_of(c) } else { :separator }

  c = try text.get(at)
  if class_of(c) is :modifier { base_at(text, at - 1) } else { c }
}

pub fn runs(text: [Char], max_digits: Int) -> List<Span> {
  claim every span in result { is_upright(text, span.start, span.end, max_digits) }
  claim every start in 0..text.size {
    every end in 0..=text.size {
      if is_upright(text, start, end, max_digits) { result.has(Span { start, end }) }
    }
  }

  claim every i in 1..result.size { result[i - 1].end < result[i].start }

  var spans = List<Span>(), start = 0
  for end in 0..text.size + 1 {
    invariant 0 <= start <= end and every at in start..end { text.get(at) is some('0'..='9') }
    invariant text.get(start - 1) is not some('0'..='9')

    // No number that ends before here has been missed.
    invariant every from in 0..text.size {
      every to in 0..end {
        if is_upright(text, from, to, max_digits) { spans.has(Span { start: from, end: to }) }
      }
    }

    if text.get(end) is some('0'..='9') { continue }
    if 0 < end - start <= max_digits and stands_alone(text, start, end) {
      spans.push(Span { start, end })
    }

    start = end + 1
  }

  spans
}

fn stands_alone(text: [Char], start: Size, end: Size) -> Bool {
  // A modifier, as in a keycap emoji, can't be parted from its digit.
  if text.get(end) is some(c) and class_of(c) == :modifier { return false }

  not is_joined(base_of(text, start - 1), base_of(text, start - 2))
    and not is_joined(base_of(text, end), base_of(text, end + 1))
    and not is_sign_in_number(text, start - 1)
    and not is_sign_in_number(text, end)
}

// Whether `text[at]` is the full-width sign in 3．14 or 1，000. The one in 1，2日 parts two
// numbers.
fn is_sign_in_number(text: [Char], at: Int) -> Bool {
  claim result == joins_digits(text, at)

  if text.get(at) is not some('．' | '，') { return false }
  before = base_of(text, at - 1) else return false
  after = text.get(at + 1) else return false
  is_digit(before) and is_digit(after) and (text[at] == '．' or count_digits(text, at + 1) == 3)
}

// Counts the digits in a row that begin at `start`. A digit's modifiers don't end the row.
fn count_digits(text: [Char], start: Size) -> Int {
  require start <= text.size
  claim result == digits_from(text, start)

  var count = 0
  for at in start..text.size {
    if is_digit(text[at]) { count += 1 } else if class_of(text[at]) != :modifier { break }
  }

  count
}

fn is_digit(c: Char) -> Bool { c is '0'..='9' | '０'..='９' }

// Returns `text[at]`, or if that's a modifier, the character that it belongs to.
fn base_of(text: [Char], at: Int) -> Char? {
  claim result == base_at(text, at)

  if not 0 <= at < text.size { return none }
  text[try text[..at + 1].find_last_where(c => class_of(c) != :modifier)]
}

// Whether digits belong to a longer word, number or phrase, given the next two characters on one
// side.
fn is_joined(neighbor: Char?, beyond: Char?) -> Bool {
  c = neighbor else return false
  if extends_number(c) { return true }  // A4, 3-4, ２０27

  next = beyond else return false
  if c is '.' | ',' | ':' | '/' { return extends_number(next) }            // 3.14, 1,000, 12:30
  is_word_space(c) and class_of(next) == :latin and next is not '0'..='9'  // Apollo 11
}

// A full-width letter doesn't, since it stands upright itself, as in Ｆ15.
fn extends_number(c: Char) -> Bool { class_of(c) == :latin or c is '０'..='９' }

// Any space but the full-width one, which belongs to the Japanese text.
fn is_word_space(c: Char) -> Bool {
  c is ' ' | '\u{a0}' | '\u{1680}' | '\u{2000}'..='\u{200a}' | '\u{202f}' | '\u{205f}'
}
