// The library in C++17's own types. Results are ordinary values, so there's nothing to free.
//
// Manuscripts are UTF-8. A record's text is UTF-32, and its spans are indexes into that text.
// If an argument isn't valid Unicode, or memory runs out, a function throws std::runtime_error.
#pragma once

#include <cstdint>
#include <new>
#include <stdexcept>
#include <string>
#include <string_view>
#include <vector>

#include "furigana.h"

namespace furigana {

// The characters from `start` up to, but not including, `end`.
struct Span {
  std::int64_t start, end;
};

struct Gloss {
  Span span;
  std::u32string reading;
};

struct Emphasis {
  Span span;
  furigana_Style style;  // Such as furigana_Style_sesame_dots.
};

// A note that governs no characters. It stands before `text[at]`.
struct LooseNote {
  std::int64_t at;
  std::u32string body;
};

// A character that has no code, for which the ※ at `text[at]` stands. Any other ※ is printed.
struct Glyph {
  std::int64_t at;
  std::u32string description;
};

struct Record {
  std::u32string text;
  std::vector<Gloss> glosses;
  std::vector<Emphasis> emphases;
  std::vector<LooseNote> loose_notes;
  std::vector<Glyph> glyphs = {};
};

struct Problem {
  furigana_ProblemKind kind;
  std::int64_t line, column;  // These count from 1.
  std::string message;
};

struct Parsed {
  Record record;
  std::vector<Problem> problems;
};

// Why a record can't be written, and the span of the annotation at fault.
struct Refusal : std::runtime_error {
  furigana_Reason reason;
  Span span;

  Refusal(const std::string &message, furigana_Reason reason, Span span)
      : std::runtime_error(message), reason(reason), span(span) {}
};

namespace detail {

// Holds all that one call allocates, until its result has been copied out. It's hidden, as
// the C header's types are.
struct [[gnu::visibility("hidden")]] Heap : furigana_Heap {
  Heap() : furigana_Heap{} {}
  Heap(const Heap &) = delete;
  Heap &operator=(const Heap &) = delete;
  ~Heap() { furigana_free_heap(this); }
};

// It's made beforehand, since making one takes memory.
inline const std::runtime_error out_of_memory("out of memory");

// The library's own code doesn't panic, so a panic means that an argument failed its test on the way in.
inline void check(furigana_TryStatus status, const char *bad_argument) {
  if (status == furigana_PANICKED) throw std::runtime_error(bad_argument);
  if (status == furigana_OUT_OF_MEMORY) throw out_of_memory;
  if (status != furigana_RETURNED) throw std::runtime_error(furigana_stopped());
}

inline Span copy(furigana_Span span) { return {span.start, span.end}; }

inline std::u32string copy(const furigana_CharList &chars) { return {chars.data, chars.data + chars.size}; }

inline std::string copy(furigana_Str text) { return {text.data, text.size}; }

inline std::string copy(const furigana_Text &text) { return {text.data, text.size}; }

// A list whose capacity is 0 is the caller's, and the library only reads it.
inline furigana_CharList lend(const std::u32string &chars) {
  return {reinterpret_cast<std::uint32_t *>(const_cast<char32_t *>(chars.data())), chars.size(), 0};
}

inline furigana_Span lend(Span span) { return {span.start, span.end}; }

// Makes a vector from one of the library's lists.
template <class List, class Convert>
auto copy_each(const List &list, Convert convert) {
  std::vector<decltype(convert(*list.data))> items;
  items.reserve(list.size);
  for (std::size_t i = 0; i < list.size; i++) items.push_back(convert(list.data[i]));
  return items;
}

}  // namespace detail

// Separates a manuscript's text from its annotations, and lists the slips in its notation.
inline Parsed parse(std::string_view manuscript) try {
  using namespace detail;
  Heap heap;
  furigana_Parsed parsed;
  check(furigana_try_parse(&heap, {manuscript.data(), manuscript.size()}, &parsed), "the manuscript isn't UTF-8");

  Parsed result;
  result.record.text = copy(parsed.record.text);
  result.record.glosses = copy_each(parsed.record.glosses, [](auto &gloss) {
    return Gloss{copy(gloss.span), copy(gloss.reading)};
  });
  result.record.emphases = copy_each(parsed.record.emphases, [](auto &emphasis) {
    return Emphasis{copy(emphasis.span), emphasis.style};
  });
  result.record.loose_notes = copy_each(parsed.record.loose_notes, [](auto &note) {
    return LooseNote{note.at, copy(note.body)};
  });
  result.record.glyphs = copy_each(parsed.record.glyphs, [](auto &glyph) {
    return Glyph{glyph.at, copy(glyph.description)};
  });
  result.problems = copy_each(parsed.problems, [](auto &problem) {
    return Problem{problem.kind, problem.line, problem.column, copy(furigana_problem_message(problem.kind))};
  });
  return result;
} catch (const std::bad_alloc &) {
  throw detail::out_of_memory;
}

// Writes a record as a manuscript. It throws Refusal if the notation can't express an annotation.
inline std::string write(const Record &record) try {
  using namespace detail;
  std::vector<furigana_Gloss> glosses;
  for (auto &gloss : record.glosses) glosses.push_back({lend(gloss.span), lend(gloss.reading)});
  std::vector<furigana_Emphasis> emphases;
  for (auto &emphasis : record.emphases) emphases.push_back({lend(emphasis.span), emphasis.style});
  std::vector<furigana_LooseNote> notes;
  for (auto &note : record.loose_notes) notes.push_back({note.at, lend(note.body)});
  std::vector<furigana_Glyph> glyphs;
  for (auto &glyph : record.glyphs) glyphs.push_back({glyph.at, lend(glyph.description)});

  furigana_Record lent{};
  lent.text = lend(record.text);
  lent.glosses = {glosses.data(), glosses.size(), 0};
  lent.emphases = {emphases.data(), emphases.size(), 0};
  lent.loose_notes = {notes.data(), notes.size(), 0};
  lent.glyphs = {glyphs.data(), glyphs.size(), 0};

  Heap heap;
  furigana_TextOrRefusal written;
  check(furigana_try_write(&heap, &lent, &written), "the record holds an invalid character or style");
  if (written.kind == furigana_TextOrRefusal_ok) return copy(written.ok);

  furigana_Text message;
  check(furigana_try_refusal_message(&heap, &written.failed, &message), "the refusal is invalid");
  throw Refusal(copy(message), written.failed.reason, copy(written.failed.span));
} catch (const std::bad_alloc &) {
  throw detail::out_of_memory;
}

// Finds the short half-width numbers in a record's text that should stand upright in vertical text.
inline std::vector<Span> upright_runs(std::u32string_view text, std::int64_t max_digits = 2) try {
  using namespace detail;
  Heap heap;
  furigana_CharSlice lent{reinterpret_cast<const std::uint32_t *>(text.data()), text.size()};
  furigana_SpanList runs;
  check(furigana_try_upright_runs(&heap, lent, max_digits, &runs), "the text holds an invalid character");
  return copy_each(runs, [](auto &span) { return copy(span); });
} catch (const std::bad_alloc &) {
  throw detail::out_of_memory;
}

// Returns a name such as "sesame_dots".
inline std::string style_name(furigana_Style style) try {
  detail::Heap heap;
  furigana_Str name;
  detail::check(furigana_try_style_name(&heap, style, &name), "the style is invalid");
  return detail::copy(name);
} catch (const std::bad_alloc &) {
  throw detail::out_of_memory;
}

}  // namespace furigana
