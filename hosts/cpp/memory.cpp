// Checks that running out of memory throws std::runtime_error, as the header says.
#include <cstdlib>
#include <iostream>
#include <new>

#include "furigana.hpp"

// How many more allocations will succeed. If it's negative, they all do.
static long allowance = -1;

static bool may_allocate() { return allowance < 0 || (allowance > 0 && allowance--); }

void *operator new(std::size_t size) {
  if (void *block = may_allocate() ? std::malloc(size) : nullptr) return block;
  throw std::bad_alloc();
}

void operator delete(void *block) noexcept { std::free(block); }
void operator delete(void *block, std::size_t) noexcept { std::free(block); }

static const furigana_Allocator allocator = {
    [](std::size_t size) { return may_allocate() ? std::malloc(size) : nullptr; },
    [](std::size_t size) { return may_allocate() ? std::calloc(1, size) : nullptr; },
    [](void *block, std::size_t size) { return may_allocate() ? std::realloc(block, size) : nullptr; },
    std::free,
};

// Runs out at each allocation in turn, in the library or in the header, until the call has enough. The
// call says whether its answer is right. Any other kind of exception ends the program.
template <class Call>
static void starve(const char *name, Call call) {
  for (long limit = 0; limit < 1000; limit++) {
    allowance = limit;
    try {
      bool is_right = call();
      allowance = -1;
      if (is_right && limit > 0) return;
      break;
    } catch (const std::runtime_error &error) {
      allowance = -1;
      if (std::string_view(error.what()) != "out of memory") break;
    }
  }

  std::cerr << name << ": failed\n";
  std::exit(1);
}

int main() {
  furigana_use_allocator(&allocator);
  const std::string manuscript = "12時に吾輩《わがはい》は猫である［＃「猫である」に傍点］。［＃「犬である」に傍点］※［＃「てへん＋劣」］";
  const furigana::Record record = furigana::parse(manuscript).record;
  const furigana::Record refused = {U"字", {{{0, 2}, U"じ"}}, {}, {}};
  const std::vector<furigana::Correction> corrections = {{{4, 6}, "私《わたくし》》"}, {{12, 12}, "犬"}}, reversed = {{{1, 0}, ""}};

  starve("parse", [&] {
    auto parsed = furigana::parse(manuscript);
    return parsed.record.text == record.text && parsed.problems.size() == 1;
  });
  starve("write", [&] { return furigana::write(record) == manuscript; });
  starve("refusal", [&] {
    try {
      furigana::write(refused);
      return false;
    } catch (const furigana::Refusal &refusal) {
      return refusal.reason == furigana_Reason_outside_text;
    }
  });
  starve("correct", [&] {
    auto corrected = furigana::correct(record, corrections);
    return corrected.removed.glosses.size() == 1 && corrected.problems.size() == 1 &&
           corrected.notes_to_check.size() == 1;
  });
  starve("bad correction", [&] {
    try {
      furigana::correct(record, reversed);
      return false;
    } catch (const furigana::BadCorrection &bad) {
      return bad.fault == furigana_Fault_reversed_span;
    }
  });
  starve("upright_runs", [&] { return furigana::upright_runs(record.text).size() == 1; });
  starve("style_name", [] { return furigana::style_name(furigana_Style_white_sesame_dots) == "white_sesame_dots"; });
}
