// Checks that values and errors cross between C++ and the library intact.
#include <cstdlib>
#include <iostream>

#include "furigana.hpp"

#define EXPECT(condition) expect(condition, #condition, __LINE__)

static void expect(bool is_true, const char *what, int line) {
  if (is_true) return;
  std::cerr << "tests.cpp:" << line << ": failed: " << what << "\n";
  std::exit(1);
}

template <class Error, class Call>
static bool throws(Call call) {
  try {
    call();
  } catch (const Error &) {
    return true;
  }
  return false;
}

template <class Call>
static std::string error_of(Call call) {
  try {
    call();
  } catch (const std::runtime_error &error) {
    return error.what();
  }
  return "";
}

static std::u32string covered(const furigana::Record &record, furigana::Span span) {
  return record.text.substr(span.start, span.end - span.start);
}

static void reads_glosses() {
  auto [record, problems] = furigana::parse("𠮷田《よしだ》は一番｜獰悪《どうあく》だ\n》");
  EXPECT(record.text == U"𠮷田は一番獰悪だ\n》");
  EXPECT(record.glosses.size() == 2);
  EXPECT(covered(record, record.glosses[0].span) == U"𠮷田" && record.glosses[0].reading == U"よしだ");
  EXPECT(covered(record, record.glosses[1].span) == U"獰悪" && record.glosses[1].reading == U"どうあく");
  EXPECT(problems.size() == 1 && problems[0].kind == furigana_ProblemKind_stray_bracket);
  EXPECT(problems[0].line == 2 && problems[0].column == 1);
}

static void reads_a_half_width_start_mark() {
  auto [record, problems] = furigana::parse("A|Bの|山の上《やまのうえ》");
  EXPECT(record.text == U"A|Bの山の上" && problems.empty());
  EXPECT(furigana::write(record) == "A|Bの｜山の上《やまのうえ》");
}

static void reads_notes() {
  auto [record, problems] = furigana::parse("その猫だ［＃「猫だ」に波線］［＃「犬」に傍点］");
  EXPECT(record.emphases.size() == 1 && covered(record, record.emphases[0].span) == U"猫だ");
  EXPECT(record.emphases[0].style == furigana_Style_wavy_line);
  EXPECT(record.loose_notes.size() == 1 && record.loose_notes[0].at == 4);
  EXPECT(record.loose_notes[0].body == U"「犬」に傍点");
  EXPECT(problems.size() == 1 && problems[0].kind == furigana_ProblemKind_unmatched_quotation);
}

static void gives_each_problem_its_message() {
  auto problems = furigana::parse("｜猫\n。《よみ》").problems;
  EXPECT(problems.size() == 2 && problems[0].column == 1 && problems[1].column == 2);
  EXPECT(problems[0].message == "this start mark isn't followed by a word and its gloss");
  EXPECT(problems[1].message == "there's no word before this gloss");
}

static void tells_glyphs_from_printed_marks() {
  furigana::Record record = furigana::parse("※※［＃甲］意《い》").record;
  EXPECT(record.text == U"※※意" && record.loose_notes.empty());
  EXPECT(record.glyphs.size() == 1 && record.glyphs[0].at == 1 && record.glyphs[0].description == U"甲");

  record.glyphs.push_back({0, U"乙"});
  EXPECT(furigana::write(record) == "※［＃乙］｜※［＃甲］意《い》");
}

static void writes_an_edited_record() {
  furigana::Record record = furigana::parse("東京駅《とうきょうえき》へ［＃改行］").record;
  record.glosses[0] = {{2, 3}, U"えき"};
  record.emphases.push_back({{0, 2}, furigana_Style_bold});
  EXPECT(furigana::write(record) == "東京［＃「東京」は太字］｜駅《えき》へ［＃改行］");

  record.glosses.push_back({{0, 2}, U"とうきょう"});
  EXPECT(furigana::write(record) == "東京《とうきょう》［＃「東京」は太字］駅《えき》へ［＃改行］");
  EXPECT(record.glosses[0].reading == U"えき");  // The library sorts a copy.
  EXPECT(furigana::write({}).empty());
}

static void refuses_a_bad_record() {
  try {
    furigana::write({U"東京駅", {{{0, 2}, U"とうきょう"}, {{1, 3}, U"えき"}}, {}, {}});
    EXPECT(!"it was written");
  } catch (const furigana::Refusal &refusal) {
    EXPECT(refusal.reason == furigana_Reason_overlapping_glosses);
    EXPECT(refusal.span.start == 1 && refusal.span.end == 3);
    EXPECT(std::string(refusal.what()) == "a gloss overlaps another, at 1..3");
  }

  EXPECT(throws<furigana::Refusal>([] { furigana::write({U"字", {{{-1, 1}, U"じ"}}, {}, {}}); }));
}

static void corrects_a_record() {
  const std::string manuscript = "外國《がいこく》の※［＃甲］と猫《ねこ》［＃「猫」に波線］だ［＃改行］";
  const furigana::Record record = furigana::parse(manuscript).record;
  auto [corrected, removed, problems, notes_to_check] =
      furigana::correct(record, {{{5, 6}, ""}, {{1, 2}, "国", true}, {{3, 4}, "犬《いぬ》\n子》"}});
  EXPECT(furigana::write(corrected) == "外国《がいこく》の犬《いぬ》\n子※［＃終わり二重山括弧、1-1-53］とだ［＃改行］");
  EXPECT(removed.glosses.size() == 1 && covered(record, removed.glosses[0].span) == U"猫");
  EXPECT(removed.glosses[0].reading == U"ねこ");
  EXPECT(removed.emphases.size() == 1 && covered(record, removed.emphases[0].span) == U"猫");
  EXPECT(removed.emphases[0].style == furigana_Style_wavy_line);
  EXPECT(removed.glyphs.size() == 1 && removed.glyphs[0].at == 3 && removed.glyphs[0].description == U"甲");
  EXPECT(problems.size() == 1 && problems[0].index == 2);
  EXPECT(problems[0].problem.line == 2 && problems[0].problem.column == 2);
  EXPECT(problems[0].problem.message == "this bracket has no partner on its line");
  EXPECT(notes_to_check.empty());

  EXPECT(furigana::write(record) == manuscript);  // The caller's record is as it was.
  EXPECT(furigana::correct({}, {}).record.text.empty());
}

static void keeps_a_gloss_only_for_a_respelling() {
  const furigana::Record record = furigana::parse("外國《がいこく》へ").record;
  auto changed = furigana::correct(record, {{{1, 2}, "人"}});
  EXPECT(furigana::write(changed.record) == "外人へ" && changed.removed.glosses.size() == 1);
  const furigana::Gloss &gloss = changed.removed.glosses[0];
  EXPECT(gloss.reading == U"がいこく" && gloss.span.start == 0 && gloss.span.end == 2);

  auto respelled = furigana::correct(record, {{{1, 2}, "人", true}});
  EXPECT(furigana::write(respelled.record) == "外人《がいこく》へ" && respelled.removed.glosses.empty());
  for (auto &corrected : {changed, respelled}) {
    EXPECT(corrected.removed.emphases.empty() && corrected.removed.glyphs.empty());
    EXPECT(corrected.problems.empty() && corrected.notes_to_check.empty());
  }
}

static void lists_notes_to_check() {
  auto corrected = furigana::correct(furigana::parse("本文\n［＃地付き］署名\n続き［＃改丁］").record, {{{0, 1}, ""}, {{3, 6}, ""}});
  EXPECT(furigana::write(corrected.record) == "文\n［＃地付き］続き［＃改丁］");
  EXPECT(corrected.notes_to_check.size() == 1);
  EXPECT(corrected.notes_to_check[0].at == 3 && corrected.notes_to_check[0].body == U"地付き");
}

static void refuses_to_correct() {
  try {
    furigana::correct({U"甲乙丙", {}, {}, {}}, {{{0, 2}, "あ"}, {{1, 1}, "い"}});
    EXPECT(!"it was corrected");
  } catch (const furigana::BadCorrection &bad) {
    EXPECT(bad.fault == furigana_Fault_insertion_in_span && bad.index == 1);
    EXPECT(std::string(bad.what()) == "an insertion falls between two characters of a replaced span, in correction 1");
  }

  try {
    furigana::correct({U"東京駅", {{{0, 2}, U"とうきょう"}, {{1, 3}, U"えき"}}, {}, {}}, {});
    EXPECT(!"it was corrected");
  } catch (const furigana::Refusal &refusal) {
    EXPECT(refusal.reason == furigana_Reason_overlapping_glosses);
    EXPECT(std::string(refusal.what()) == "a gloss overlaps another, at 1..3");
  }
}

static void says_which_argument_is_invalid() {
  const std::u32string surrogate(1, 0xd800), too_high(1, 0x110000);
  const std::string bad_record = "the record holds an invalid character or style";
  EXPECT(error_of([&] { furigana::write({surrogate, {}, {}, {}}); }) == bad_record);
  EXPECT(error_of([&] { furigana::write({U"字", {{{0, 1}, too_high}}, {}, {}}); }) == bad_record);
  EXPECT(error_of([&] { furigana::write({U"字", {}, {}, {{0, surrogate}}}); }) == bad_record);
  EXPECT(error_of([&] { furigana::write({U"※", {}, {}, {}, {{0, surrogate}}}); }) == bad_record);
  EXPECT(error_of([] { furigana::write({U"字", {}, {{{0, 1}, 200}}, {}}); }) == bad_record);
  EXPECT(error_of([&] { furigana::upright_runs(surrogate); }) == "the text holds an invalid character");
  EXPECT(error_of([] { furigana::style_name(200); }) == "the style is invalid");
  EXPECT(error_of([] { furigana::parse("字\xe3\x81"); }) == "the manuscript isn't UTF-8");

  const std::string bad_either = bad_record + ", or a replacement isn't UTF-8";
  EXPECT(error_of([&] { furigana::correct({surrogate, {}, {}, {}}, {}); }) == bad_either);
  EXPECT(error_of([] { furigana::correct({}, {{{0, 0}, "字\xe3\x81"}}); }) == bad_either);
}

static void finds_upright_runs() {
  furigana::Record record = furigana::parse("昭和《しょうわ》64年から365日").record;
  auto runs = furigana::upright_runs(record.text);
  EXPECT(runs.size() == 1 && covered(record, runs[0]) == U"64");
  EXPECT(furigana::upright_runs(record.text, 3).size() == 2);
  EXPECT(furigana::upright_runs({}).empty());
}

static void survives_odd_input() {
  EXPECT(furigana::parse({}).record.text.empty());
  EXPECT(furigana::parse(std::string("a\0b", 3)).record.text == std::u32string(U"a\0b", 3));
  EXPECT(throws<std::runtime_error>([] { furigana::parse("\x8a\xbf\x8e\x9a"); }));  // Shift JIS
  EXPECT(furigana::parse("字《じ》").record.glosses.size() == 1);
}

int main() {
  reads_glosses();
  reads_a_half_width_start_mark();
  reads_notes();
  gives_each_problem_its_message();
  tells_glyphs_from_printed_marks();
  writes_an_edited_record();
  refuses_a_bad_record();
  corrects_a_record();
  keeps_a_gloss_only_for_a_respelling();
  lists_notes_to_check();
  refuses_to_correct();
  says_which_argument_is_invalid();
  finds_upright_runs();
  survives_odd_input();
}
