// Sorts characters into classes, which decide where a glossed word begins.

import unicode
import ./records { Glyph, find_glyph, glyphs_are_apart }
import ./rules/meaning { of_glyph, with_kanji }

pub type Class =
  | kanji
  | hiragana
  | katakana
  | latin         // Half-width letters and digits.
  | full_width    // Full-width letters and digits.
  | other_letter  // Greek, Cyrillic, Hangul and so on.
  | symbol
  | modifier   // A mark, such as an accent, which belongs to the character before it.
  | separator  // Punctuation, spaces and line breaks, which are never part of a word.

pub fn class_of(c: Char) -> Class {
  claim if c is '0'..='9' | 'A'..='Z' | 'a'..='z' { result == :latin }
  claim if c is '.' | ',' | ':' | '/' | ' ' | '\n' | '\r' { result == :separator }
  claim if c == '※' { result == :symbol }
  claim if c == '字' { result == :kanji }

  match c {
    // ヶ and ヵ are read as kanji in words such as 一ヶ月.
    '一'..='\u{9fff}' | '々' | '〆' | '〇' | '〻' | 'ヶ' | 'ヵ' => :kanji
    'ぁ'..='ゖ' => :hiragana
    'ァ'..='ヴ' | 'ー' | 'ｦ'..='ﾝ' => :katakana
    '0'..='9' | '\'' | '-' => :latin
    '０'..='９' | 'Ａ'..='Ｚ' | 'ａ'..='ｚ' => :full_width
    // Unicode counts these as punctuation, but they're read aloud as words.
    '%' | '&' | '@' | '％' | '＆' | '＠' | '※' => :symbol
    '｜' => :separator
    '\u{16fe2}' => :separator  // The only punctuation that Unicode puts in the Han script.
    // These belong to the character before them, though Unicode doesn't file them as marks.
    '゛' | '゜' | 'ﾞ' | 'ﾟ' => :modifier  // Voicing marks, as in ウ゛.
    '\u{e33}' | '\u{eb3}' => :modifier  // The vowel am of Thai and Lao.
    '\u{200c}' | '\u{200d}' => :modifier  // The zero-width non-joiner and joiner.
    '\u{1f3fb}'..='\u{1f3ff}' => :modifier  // Skin tones.
    '\u{e0020}'..='\u{e007f}' => :modifier  // Tags, which spell a region's flag.
    // A publisher's own glyphs, in the private use area, are nearly always variants of kanji.
    '\u{e000}'..='\u{f8ff}' => :kanji
    else => class_by_unicode(c)
  }
}

fn class_by_unicode(c: Char) -> Class {
  category = unicode.category(c)
  if category is :nonspacing_mark | :spacing_mark | :enclosing_mark { return :modifier }

  match unicode.script(c) {
    :han => :kanji
    :hiragana => :hiragana
    :katakana => :katakana
    :latin => :latin
    else => match category {
      :math_symbol | :currency_symbol | :other_symbol | :other_number => :symbol
      else => if unicode.is_letter(c) { :other_letter } else { :separator }
    }
  }
}

// The class of `text[at]`, where a modifier counts as the character that it belongs to.
pub spec fn class_at(text: [Char], at: Int) -> Class {
  decreases at + 1

  if not 0 <= at < text.size { return :separator }
  if class_of(text[at]) is :modifier { class_at(text, at - 1) } else { class_of(text[at]) }
}

// Whether `text[start..]` is a whole word: it has just one class, which doesn't go on before it.
pub spec fn is_last_word(text: [Char], start: Int) -> Bool {
  class = class_at(text, text.size - 1)
  0 <= start < text.size
    and class != :separator
    and class_at(text, start - 1) != class
    and every at in start..text.size { class_at(text, at) == class }
}

// The class of `text[at]`, where a glyph counts as kanji.
fn class_in(text: [Char], glyphs: [Glyph], at: Size) -> Class {
  proved require at < text.size, glyphs_are_apart(glyphs)
  claim result == class_of(with_kanji(text, glyphs.map(of_glyph))[at])

  if text[at] == '※' and find_glyph(glyphs, at) is not none { :kanji } else { class_of(text[at]) }
}

// Returns where the word at the end of `text[from..]` begins, or none if that doesn't end in a
// word. This is what a gloss with no start mark covers.
pub fn implied_start(text: [Char], glyphs: [Glyph], from: Size) -> Int? {
  proved require from <= text.size, glyphs_are_apart(glyphs)

  spec letters = with_kanji(text, glyphs.map(of_glyph))[from..]
  claim (result is none) == (class_at(letters, letters.size - 1) == :separator)
  claim if result is some(start) { is_last_word(letters, start - from) }
  claim every start in 0..letters.size {
    if is_last_word(letters, start) { result == from + start }
  }

  // A line break, a space or a bracket is never swept into a word.
  claim if result is some(start) {
    every c in text[start..] { class_of(c) != :separator }
  }

  last = from + try text[from..].find_last_where(c => class_of(c) != :modifier)
  class = class_in(text, glyphs, last)
  if class is :separator { return none }

  var start = last
  for at in reverse from..last {
    // Only modifiers have been passed over since the word last grew.
    invariant every i in at - from..start - from { class_of(letters[i]) == :modifier }
    invariant every i in start - from..letters.size { class_at(letters, i) == class }
    invariant class_at(letters, start - from - 1) == class_at(letters, at - from - 1)

    earlier = class_in(text, glyphs, at)
    if earlier == class { start = at } else if earlier != :modifier { break }
  }

  start
}
