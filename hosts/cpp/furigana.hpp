// The library in C++17's own types. Results are ordinary values, so there's nothing to free.
//
// Manuscripts are UTF-8. A record's text is UTF-32, and its spans are indexes into that text.
// If an argument isn't valid Unicode, or memory runs out, a function throws std::runtime_error.
#pragma once

#include <cstdint>
#include <new>
#include <stdexcept>
#include <string>
#include <string_view>
#include <vector>

#include "furigana.h"

namespace furigana {

// The characters from `start` up to, but not including, `end`.
struct Span {
  std::int64_t start, end;
};

struct Gloss {
  Span span;
  std::u32string reading;
};

struct Emphasis {
  Span span;
  furigana_Style style;  // Such as furigana_Style_sesame_dots.
};

// A note that governs no characters. It stands before `text[at]`.
struct LooseNote {
  std::int64_t at;
  std::u32string body;
};

// A character that has no code, for which the ※ at `text[at]` stands. Any other ※ is printed.
struct Glyph {
  std::int64_t at;
  std::u32string description;
};

struct Record {
  std::u32string text;
  std::vector<Gloss> glosses;
  std::vector<Emphasis> emphases;
  std::vector<LooseNote> loose_notes;
  std::vector<Glyph> glyphs = {};
};

struct Problem {
  furigana_ProblemKind kind;
  std::int64_t line, column;  // These count from 1.
  std::string message;
};

struct Parsed {
  Record record;
  std::vector<Problem> problems;
};

// Why a record can't be written, and the span of the annotation at fault.
struct Refusal : std::runtime_error {
  furigana_Reason reason;
  Span span;

  Refusal(const std::string &message, furigana_Reason reason, Span span)
      : std::runtime_error(message), reason(reason), span(span) {}
};

// Replaces a span of the text, which may be empty. The replacement is in manuscript notation. A
// respelling, such as 國 to 国, doesn't change how the word is read.
struct Correction {
  Span span;
  std::string replacement;
  bool is_respelling = false;
};

// The annotations that corrections took out, as they were and with their places in the old text.
struct Removed {
  std::vector<Gloss> glosses;
  std::vector<Emphasis> emphases;
  std::vector<Glyph> glyphs;
};

// A slip in the replacement of the correction with this index. Its line and column count there.
struct ReplacementProblem {
  std::int64_t index;
  Problem problem;
};

struct Corrected {
  Record record;
  Removed removed;
  std::vector<ReplacementProblem> problems;
  // The old record's loose notes that may no longer mean what they did, with their old places.
  std::vector<LooseNote> notes_to_check = {};
};

// Why a list of corrections can't be made, and the index of one that's at fault.
struct BadCorrection : std::runtime_error {
  furigana_Fault fault;
  std::int64_t index;

  BadCorrection(const std::string &message, furigana_Fault fault, std::int64_t index)
      : std::runtime_error(message), fault(fault), index(index) {}
};

namespace detail {

// Holds all that one call allocates, until its result has been copied out. It's hidden, as
// the C header's types are.
struct [[gnu::visibility("hidden")]] Heap : furigana_Heap {
  Heap() : furigana_Heap{} {}
  Heap(const Heap &) = delete;
  Heap &operator=(const Heap &) = delete;
  ~Heap() { furigana_free_heap(this); }
};

// It's made beforehand, since making one takes memory.
inline const std::runtime_error out_of_memory("out of memory");

// The library's own code doesn't panic, so a panic means that an argument failed its test on the way in.
inline void check(furigana_TryStatus status, const char *bad_argument) {
  if (status == furigana_PANICKED) throw std::runtime_error(bad_argument);
  if (status == furigana_OUT_OF_MEMORY) throw out_of_memory;
  if (status != furigana_RETURNED) throw std::runtime_error(furigana_stopped());
}

inline Span copy(furigana_Span span) { return {span.start, span.end}; }

inline std::u32string copy(const furigana_CharList &chars) { return {chars.data, chars.data + chars.size}; }

inline std::string copy(furigana_Str text) { return {text.data, text.size}; }

inline std::string copy(const furigana_Text &text) { return {text.data, text.size}; }

inline Gloss copy(const furigana_Gloss &gloss) { return {copy(gloss.span), copy(gloss.reading)}; }

inline Emphasis copy(const furigana_Emphasis &emphasis) { return {copy(emphasis.span), emphasis.style}; }

inline LooseNote copy(const furigana_LooseNote &note) { return {note.at, copy(note.body)}; }

inline Glyph copy(const furigana_Glyph &glyph) { return {glyph.at, copy(glyph.description)}; }

inline Problem copy(const furigana_Problem &problem) {
  return {problem.kind, problem.line, problem.column, copy(furigana_problem_message(problem.kind))};
}

inline ReplacementProblem copy(const furigana_ReplacementProblem &found) { return {found.index, copy(found.problem)}; }

// Makes a vector from one of the library's lists.
template <class List>
auto copy_each(const List &list) {
  std::vector<decltype(copy(*list.data))> items;
  items.reserve(list.size);
  for (std::size_t i = 0; i < list.size; i++) items.push_back(copy(list.data[i]));
  return items;
}

inline Record copy(const furigana_Record &record) {
  return {copy(record.text), copy_each(record.glosses), copy_each(record.emphases), copy_each(record.loose_notes),
          copy_each(record.glyphs)};
}

// A list whose capacity is 0 is the caller's, and the library only reads it.
inline furigana_CharList lend(const std::u32string &chars) {
  return {reinterpret_cast<std::uint32_t *>(const_cast<char32_t *>(chars.data())), chars.size(), 0};
}

inline furigana_Text lend(const std::string &text) { return {const_cast<char *>(text.data()), text.size(), 0}; }

inline furigana_Span lend(Span span) { return {span.start, span.end}; }

// A record as the library reads it. It points into the caller's, and into its own vectors.
struct [[gnu::visibility("hidden")]] LentRecord : furigana_Record {
  explicit LentRecord(const Record &record) : furigana_Record{} {
    for (auto &gloss : record.glosses) lent_glosses.push_back({lend(gloss.span), lend(gloss.reading)});
    for (auto &emphasis : record.emphases) lent_emphases.push_back({lend(emphasis.span), emphasis.style});
    for (auto &note : record.loose_notes) lent_notes.push_back({note.at, lend(note.body)});
    for (auto &glyph : record.glyphs) lent_glyphs.push_back({glyph.at, lend(glyph.description)});

    text = lend(record.text);
    glosses = {lent_glosses.data(), lent_glosses.size(), 0};
    emphases = {lent_emphases.data(), lent_emphases.size(), 0};
    loose_notes = {lent_notes.data(), lent_notes.size(), 0};
    glyphs = {lent_glyphs.data(), lent_glyphs.size(), 0};
  }

  LentRecord(const LentRecord &) = delete;
  LentRecord &operator=(const LentRecord &) = delete;

 private:
  std::vector<furigana_Gloss> lent_glosses;
  std::vector<furigana_Emphasis> lent_emphases;
  std::vector<furigana_LooseNote> lent_notes;
  std::vector<furigana_Glyph> lent_glyphs;
};

[[noreturn]] inline void refuse(Heap &heap, const furigana_Refusal &refusal) {
  furigana_Text message;
  check(furigana_try_refusal_message(&heap, &refusal, &message), "the refusal is invalid");
  throw Refusal(copy(message), refusal.reason, copy(refusal.span));
}

[[noreturn]] inline void refuse(Heap &heap, const furigana_BadCorrection &bad) {
  furigana_Text message;
  check(furigana_try_bad_correction_message(&heap, &bad, &message), "the refusal is invalid");
  throw BadCorrection(copy(message), bad.fault, bad.index);
}

}  // namespace detail

// Separates a manuscript's text from its annotations, and lists the slips in its notation.
inline Parsed parse(std::string_view manuscript) try {
  using namespace detail;
  Heap heap;
  furigana_Parsed parsed;
  check(furigana_try_parse(&heap, {manuscript.data(), manuscript.size()}, &parsed), "the manuscript isn't UTF-8");
  return {copy(parsed.record), copy_each(parsed.problems)};
} catch (const std::bad_alloc &) {
  throw detail::out_of_memory;
}

// Writes a record as a manuscript. It throws Refusal if the notation can't express an annotation.
inline std::string write(const Record &record) try {
  using namespace detail;
  LentRecord lent(record);
  Heap heap;
  furigana_TextOrRefusal written;
  check(furigana_try_write(&heap, &lent, &written), "the record holds an invalid character or style");
  if (written.kind != furigana_TextOrRefusal_ok) refuse(heap, written.failed);
  return copy(written.ok);
} catch (const std::bad_alloc &) {
  throw detail::out_of_memory;
}

// Corrects a record's text, and has its annotations follow. Spans count in the text as it was, and may be in any
// order. It throws Refusal if the record can't be written, and BadCorrection if the spans don't fit it or each other.
inline Corrected correct(const Record &record, const std::vector<Correction> &corrections) try {
  using namespace detail;
  LentRecord lent(record);
  std::vector<furigana_Correction> list;
  list.reserve(corrections.size());
  for (auto &one : corrections) list.push_back({lend(one.span), lend(one.replacement), one.is_respelling});

  Heap heap;
  furigana_CorrectedOrBadCorrectionOrRefusal result;
  check(furigana_try_correct(&heap, &lent, {list.data(), list.size()}, &result),
        "the record holds an invalid character or style, or a replacement isn't UTF-8");
  if (result.kind != furigana_CorrectedOrBadCorrectionOrRefusal_ok) {
    if (result.failed.kind == furigana_BadCorrectionOrRefusal_Refusal) refuse(heap, result.failed.Refusal);
    refuse(heap, result.failed.BadCorrection);
  }

  const furigana_Removed &removed = result.ok.removed;
  return {copy(result.ok.record),
          {copy_each(removed.glosses), copy_each(removed.emphases), copy_each(removed.glyphs)},
          copy_each(result.ok.problems),
          copy_each(result.ok.notes_to_check)};
} catch (const std::bad_alloc &) {
  throw detail::out_of_memory;
}

// Finds the short half-width numbers in a record's text that should stand upright in vertical text.
inline std::vector<Span> upright_runs(std::u32string_view text, std::int64_t max_digits = 2) try {
  using namespace detail;
  Heap heap;
  furigana_CharSlice lent{reinterpret_cast<const std::uint32_t *>(text.data()), text.size()};
  furigana_SpanList runs;
  check(furigana_try_upright_runs(&heap, lent, max_digits, &runs), "the text holds an invalid character");
  return copy_each(runs);
} catch (const std::bad_alloc &) {
  throw detail::out_of_memory;
}

// Returns a name such as "sesame_dots".
inline std::string style_name(furigana_Style style) try {
  detail::Heap heap;
  furigana_Str name;
  detail::check(furigana_try_style_name(&heap, style, &name), "the style is invalid");
  return detail::copy(name);
} catch (const std::bad_alloc &) {
  throw detail::out_of_memory;
}

}  // namespace furigana
