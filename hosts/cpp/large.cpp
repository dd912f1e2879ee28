// Runs a very long book through the library, and then single lines that are built to make a careless
// parser quadratic. Each would take many minutes if it were, so the script's time limit is the test of that.
#include <algorithm>
#include <chrono>
#include <cstdlib>
#include <iostream>

#include "furigana.hpp"

static std::string repeat(const std::string &part, int count) {
  std::string text;
  while (count--) text += part;
  return text;
}

using Clock = std::chrono::steady_clock;

static long ms(Clock::duration time) { return time / std::chrono::milliseconds(1); }

// These name the numbers that each case gives.
struct Glosses { std::size_t count; };
struct Problems { std::size_t count; };
struct RemovedGlosses { std::size_t count; };
struct NotesToCheck { std::size_t count; };
struct Times { int count; };
struct Step { int size; };

static void run(const char *name, const std::string &manuscript, Glosses glosses, Problems problems) {
  auto began = Clock::now();
  furigana::Parsed parsed = furigana::parse(manuscript);
  furigana::upright_runs(parsed.record.text);
  auto was_read = Clock::now();
  std::string written = furigana::write(parsed.record);
  std::cout << name << ": " << manuscript.size() / 1000 << " KB, read in " << ms(was_read - began)
            << " ms, written in " << ms(Clock::now() - was_read) << " ms" << std::endl;

  if (parsed.record.glosses.size() != glosses.count || parsed.problems.size() != problems.count ||
      (problems.count == 0 && written != manuscript)) {
    std::cerr << name << ": failed\n";
    std::exit(1);
  }
}

static furigana::Correction insertion(int at, const std::string &text) { return {{at, at}, text}; }
static furigana::Correction change(furigana::Span span, const std::string &text) { return {span, text}; }
static furigana::Correction respelling(furigana::Span span, const std::string &text) { return {span, text, true}; }

// One correction again and again, each a step after the one before. They're listed last to first.
static std::vector<furigana::Correction> repeated(const furigana::Correction &first, Times times, Step step) {
  std::vector<furigana::Correction> corrections;
  for (int i = times.count - 1; i >= 0; i--) {
    corrections.push_back(first);
    corrections.back().span = {first.span.start + i * step.size, first.span.end + i * step.size};
  }
  return corrections;
}

static void run_corrections(const char *name, const std::string &manuscript,
                            const std::vector<furigana::Correction> &corrections, const std::string &expected,
                            NotesToCheck notes_to_check = {0}, RemovedGlosses removed = {0}) {
  auto began = Clock::now();
  furigana::Record record = furigana::parse(manuscript).record;
  auto was_read = Clock::now();
  furigana::Corrected corrected = furigana::correct(record, corrections);
  auto was_corrected = Clock::now();
  std::string written = furigana::write(corrected.record);
  std::cout << name << ": " << corrections.size() << " corrections in " << ms(was_corrected - was_read)
            << " ms, read and written in " << ms((was_read - began) + (Clock::now() - was_corrected)) << " ms" << std::endl;

  auto &listed = corrected.notes_to_check;
  bool is_in_order = std::is_sorted(listed.begin(), listed.end(), [](auto &a, auto &b) { return a.at < b.at; });
  if (written != expected || corrected.removed.glosses.size() != removed.count || !corrected.problems.empty() ||
      listed.size() != notes_to_check.count || !is_in_order) {
    std::cerr << name << ": failed\n";
    std::exit(1);
  }
}

static void correct_books() {
  const int n = 100000;
  run_corrections("insertions", repeat("漢字《かんじ》を", n), repeated(insertion(0, "新"), Times{n}, Step{3}),
                  repeat("新｜漢字《かんじ》を", n));
  run_corrections("indented lines", repeat("［＃３字下げ］次。\n", n), repeated(insertion(0, "新"), Times{n}, Step{3}),
                  repeat("［＃３字下げ］新次。\n", n), NotesToCheck{n});
  std::string heading = "章［＃「第一章」は大見出し］\n";
  run_corrections("headings", repeat("第一" + heading, n), repeated(change({1, 2}, "二"), Times{n}, Step{4}),
                  repeat("第二" + heading, n), NotesToCheck{n});

  std::string rest = "《がいこく》の猫である［＃「猫である」に傍点］。12月に一番｜獰悪《どうあく》な種族を見た。\n";
  int line_size = furigana::parse("外國" + rest).record.text.size();
  run_corrections("old kanji", repeat("外國" + rest, n), repeated(respelling({1, 2}, "国"), Times{n}, Step{line_size}),
                  repeat("外国" + rest, n));
}

static void correct_long_lines() {
  const int n = 1000000;
  std::string old_kanji = repeat("國", n), new_kanji = repeat("国", n);
  run_corrections("one long word", old_kanji + "《くに》［＃「" + old_kanji + "」に傍線］",
                  repeated(respelling({0, 1}, "国"), Times{n}, Step{1}), new_kanji + "《くに》［＃「" + new_kanji + "」に傍線］");
  run_corrections("one place", "外國《くに》", repeated(respelling({1, 1}, "※［＃甲］"), Times{n}, Step{0}),
                  "外" + repeat("※［＃甲］", n) + "國《くに》");
  run_corrections("one deletion", repeat("字《じ》［＃注］", n), {change({0, n}, "")}, repeat("［＃注］", n),
                  NotesToCheck{n}, RemovedGlosses{n});
  run_corrections("notes in one place", repeat("［＃注］", n), repeated(insertion(0, "［＃新］"), Times{n}, Step{0}),
                  repeat("［＃注］", n) + repeat("［＃新］", n));
  std::string nested = repeat("「", n) + repeat("」", n), note = "［＃「国" + nested + "」は見出し］";
  run_corrections("one long heading", "國" + nested + note, {respelling({0, 1}, "国")}, "国" + nested + note,
                  NotesToCheck{1});
  run_corrections("new requests", repeat("字", n), repeated(insertion(1, "［＃「字」に傍点］"), Times{n}, Step{1}),
                  repeat("字［＃「字」に傍点］", n));
  run_corrections("new marks", repeat("字", n), repeated(change({0, 1}, "|の字《じ》"), Times{n}, Step{1}),
                  repeat("｜の字《じ》", n));
  run_corrections("new lines", "字［＃「字」に傍点］", {change({0, 1}, repeat("字\n", n))},
                  repeat("字［＃「字」に傍点］\n", n));
}

int main() {
  std::string line = "吾輩《わがはい》は猫である［＃「猫である」に傍点］。12月に一番｜獰悪《どうあく》な種族を見た。\n";
  run("book", repeat(line, 100000), Glosses{200000}, Problems{0});

  const int n = 1000000;
  run("one word", repeat("字", n) + "《じ》", Glosses{1}, Problems{0});
  run("glosses", repeat("字《じ》", n), Glosses{n}, Problems{0});
  run("modifiers", "字" + repeat("\u0301", n) + "《じ》", Glosses{1}, Problems{0});
  run("glyphs", repeat("※［＃甲］", n) + "《じ》", Glosses{1}, Problems{0});
  run("printed marks", repeat("※［＃甲］※《こめ》", n), Glosses{n}, Problems{0});
  run("digits", repeat("1", n), Glosses{0}, Problems{0});
  run("accented digits", "e" + repeat("\u0301", n) + repeat("1\u0301 1 ", n), Glosses{0}, Problems{0});
  run("groups of digits", repeat("1，2", n) + repeat("\u0301", n), Glosses{0}, Problems{0});
  run("open glosses", repeat("《字", n), Glosses{0}, Problems{n});
  run("open notes", repeat("［＃字", n), Glosses{0}, Problems{n});
  run("open escapes", repeat("※［＃［字］", n), Glosses{0}, Problems{n});
  run("start marks", repeat("｜字", n), Glosses{0}, Problems{n});
  run("half-width bars", repeat("|字", n) + "｜字《じ》", Glosses{1}, Problems{0});
  run("bars in a word", "｜" + repeat("|字", n) + "《じ》", Glosses{1}, Problems{0});
  run("bars among notes", repeat("［＃注］|", n) + "《じ》", Glosses{1}, Problems{0});
  run("one bar", "|" + repeat("の字《じ》", n) + "》", Glosses{n}, Problems{1});
  run("half-width marks", repeat("|の字《じ》", n) + "》", Glosses{n}, Problems{1});
  run("notes in a word", "あ｜字" + repeat("［＃注］の", n) + "《じ》", Glosses{1}, Problems{0});
  run("quoted glyphs", repeat("※［＃甲］", n) + "［＃「" + repeat("※［＃甲］", n - 1) + "※［＃乙］」に傍点］",
      Glosses{0}, Problems{1});
  run("titles", repeat("《題［＃「題」に傍点］》", n), Glosses{0}, Problems{n});
  run("one title", "《" + repeat("｜［＃※［＃甲］［＃「の」に傍点］［", n) + "》", Glosses{0}, Problems{n + 1});
  run("mistyped brackets", "［＃" + repeat("[", n) + repeat("]", n + 1) + "］", Glosses{0}, Problems{1});
  run("glosses on hiragana", repeat("は《題》", n), Glosses{n}, Problems{n});
  run("mismatches", repeat("字［＃「の字」に傍点］", n), Glosses{0}, Problems{n});

  correct_books();
  correct_long_lines();
}
