// A lemma about the words of a request.

part of quotations

// Comparing two texts comes to the same as comparing their characters.
proof fn same_text(a: Str, b: Str, chars: [Char]) {
  require utf8_chars(b) == chars.map(c => Int(u32(c)))
  claim (a == b) == (a.char_list() == chars)

  utf8_back(a, b)
}
