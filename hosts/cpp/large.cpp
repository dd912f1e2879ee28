// Runs a very long book through the library, and then single lines that are built to make a careless
// parser quadratic. Each would take many minutes if it were, so the script's time limit is the test of that.
#include <chrono>
#include <cstdlib>
#include <iostream>

#include "furigana.hpp"

static std::string repeat(const std::string &part, int count) {
  std::string text;
  while (count--) text += part;
  return text;
}

static void run(const char *name, const std::string &manuscript, std::size_t glosses, std::size_t problems) {
  using Clock = std::chrono::steady_clock;
  auto ms = [](Clock::duration time) { return time / std::chrono::milliseconds(1); };

  auto began = Clock::now();
  furigana::Parsed parsed = furigana::parse(manuscript);
  furigana::upright_runs(parsed.record.text);
  auto was_read = Clock::now();
  std::string written = furigana::write(parsed.record);
  std::cout << name << ": " << manuscript.size() / 1000 << " KB, read in " << ms(was_read - began)
            << " ms, written in " << ms(Clock::now() - was_read) << " ms" << std::endl;

  if (parsed.record.glosses.size() != glosses || parsed.problems.size() != problems ||
      (problems == 0 && written != manuscript)) {
    std::cerr << name << ": failed\n";
    std::exit(1);
  }
}

int main() {
  std::string line = "吾輩《わがはい》は猫である［＃「猫である」に傍点］。12月に一番｜獰悪《どうあく》な種族を見た。\n";
  run("book", repeat(line, 100000), 200000, 0);

  const int n = 1000000;
  run("one word", repeat("字", n) + "《じ》", 1, 0);
  run("glosses", repeat("字《じ》", n), n, 0);
  run("modifiers", "字" + repeat("\u0301", n) + "《じ》", 1, 0);
  run("glyphs", repeat("※［＃甲］", n) + "《じ》", 1, 0);
  run("printed marks", repeat("※［＃甲］※《こめ》", n), n, 0);
  run("digits", repeat("1", n), 0, 0);
  run("accented digits", "e" + repeat("\u0301", n) + repeat("1\u0301 1 ", n), 0, 0);
  run("groups of digits", repeat("1，2", n) + repeat("\u0301", n), 0, 0);
  run("open glosses", repeat("《字", n), 0, n);
  run("open notes", repeat("［＃字", n), 0, n);
  run("open escapes", repeat("※［＃［字］", n), 0, n);
  run("start marks", repeat("｜字", n), 0, n);
  run("notes in a word", "あ｜字" + repeat("［＃注］の", n) + "《じ》", 1, 0);
  run("quoted glyphs", repeat("※［＃甲］", n) + "［＃「" + repeat("※［＃甲］", n - 1) + "※［＃乙］」に傍点］", 0, 1);
  run("titles", repeat("《題［＃「題」に傍点］》", n), 0, n);
  run("one title", "《" + repeat("｜［＃※［＃甲］［＃「の」に傍点］［", n) + "》", 0, n + 1);
  run("mismatches", repeat("字［＃「の字」に傍点］", n), 0, n);
}
