// Sorts characters into classes, which decide where a glossed word begins.

import unicode

pub type Class =
  | kanji
  | hiragana
  | katakana
  | latin         // Half-width letters and digits.
  | full_width    // Full-width letters and digits.
  | other_letter  // Greek, Cyrillic, Hangul and so on.
  | symbol
  | modifier   // A mark, such as an accent, which belongs to the character before it.
  | separator  // Punctuation, spaces and line breaks, which are never part of a word.

pub fn class_of(c: Char) -> Class {
  claim if c is '0'..='9' | 'A'..='Z' | 'a'..='z' { result == :latin }
  claim if c is '.' | ',' | ':' | '/' | ' ' | '\n' | '\r' { result == :separator }

  match c {
    // ヶ and ヵ are read as kanji in words such as 一ヶ月, and ※ stands in for a kanji that has no
    // code.
    '一'..='\u{9fff}' | '々' | '〆' | '〇' | '〻' | 'ヶ' | 'ヵ' | '※' => :kanji
    'ぁ'..='ゖ' => :hiragana
    'ァ'..='ヴ' | 'ー' | 'ｦ'..='ﾝ' => :katakana
    '0'..='9' | '\'' | '-' => :latin
    '０'..='９' | 'Ａ'..='Ｚ' | 'ａ'..='ｚ' => :full_width
    // Unicode counts these as punctuation, but they're read aloud as words.
    '%' | '&' | '@' | '％' | '＆' | '＠' => :symbol
    '｜' => :separator
    '\u{16fe2}' => :separator  // The only punctuation that Unicode puts in the Han script.
    // These belong to the character before them, though Unicode doesn't file them as marks.
    '゛' | '゜' | 'ﾞ' | 'ﾟ' => :modifier  // Voicing marks, as in ウ゛.
    '\u{e33}' | '\u{eb3}' => :modifier  // The vowel am of Thai and Lao.
    '\u{200c}' | '\u{200d}' => :modifier  // The zero-width non-joiner and joiner.
    '\u{1f3fb}'..='\u{1f3ff}' => :modifier  // Skin tones.
    '\u{e0020}'..='\u{e007f}' => :modifier  // Tags, which spell a region's flag.
    // A publisher's own glyphs, in the private use area, are nearly always variants of kanji.
    '\u{e000}'..='\u{f8ff}' => :kanji
    else => class_by_unicode(c)
  }
}

fn class_by_unicode(c: Char) -> Class {
  category = unicode.category(c)
  if category is :nonspacing_mark | :spacing_mark | :enclosing_mark { return :modifier }

  match unicode.script(c) {
    :han => :kanji
    :hiragana => :hiragana
    :katakana => :katakana
    :latin => :latin
    else => match category {
      :math_symbol | :currency_symbol | :other_symbol | :other_number => :symbol
      else => if unicode.is_letter(c) { :other_letter } else { :separator }
    }
  }
}

// The class of `text[at]`, where a modifier counts as the character that it belongs to.
pub spec fn class_at(text: [Char], at: Int) -> Class {
  decreases at + 1

  if not 0 <= at < text.size { return :separator }
  if class_of(text[at]) is :modifier { class_at(text, at - 1) } else { class_of(text[at]) }
}

// Whether `text[start..]` is a whole word: it has just one class, which doesn't go on before it.
pub spec fn is_last_word(text: [Char], start: Int) -> Bool {
  class = class_at(text, text.size - 1)
  0 <= start < text.size
    and class != :separator
    and class_at(text, start - 1) != class
    and every at in start..text.size { class_at(text, at) == class }
}

// Returns where the word at the end of `text` begins, or none if it doesn't end in a word. This is
// what a gloss with no start mark covers.
pub fn implied_start(text: [Char]) -> Int? {
  claim (result is none) == (class_at(text, text.size - 1) == :separator)
  claim if result is some(start) { is_last_word(text, start) }
  claim every start in 0..text.size {
    if is_last_word(text, start) { result == start }
  }

  // A line break, a space or a bracket is never swept into a word.
  claim if result is some(start) {
    every c in text[start..] { class_of(c) != :separator }
  }

  last = try text.find_last_where(c => class_of(c) != :modifier)
  class = class_of(text[last])
  if class is :separator { return none }

  var start = last
  for at in reverse 0..last {
    // Only modifiers have been passed over since the word last grew.
    invariant every i in at..start { class_of(text[i]) == :modifier }
    invariant every i in start..text.size { class_at(text, i) == class }
    invariant class_at(text, start - 1) == class_at(text, at - 1)

    if class_of(text[at]) == class { start = at } else if class_of(text[at]) != :modifier { break }
  }

  start
}
