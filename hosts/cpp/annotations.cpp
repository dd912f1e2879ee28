// Reads a manuscript from standard input, and lists what a typesetter would be told to set. With
// --rewrite, it prints the manuscript as the library writes it instead.
//
// Problems go to standard error. It exits with 1 if there were any, and with 2 if it couldn't run.
#include <iostream>
#include <iterator>

#include "furigana.hpp"

static std::string utf8(std::u32string_view text) {
  static const unsigned char first_byte[] = {0x00, 0xc0, 0xe0, 0xf0};
  std::string bytes;
  for (char32_t c : text) {
    int more = (c >= 0x80) + (c >= 0x800) + (c >= 0x10000);
    bytes += char(first_byte[more] | c >> 6 * more);
    while (more--) bytes += char(0x80 | (c >> 6 * more & 0x3f));
  }
  return bytes;
}

static void list(const furigana::Record &record) {
  auto show = [&](furigana::Span span) {
    return std::to_string(span.start) + ".." + std::to_string(span.end) + " " +
           utf8(std::u32string_view(record.text).substr(span.start, span.end - span.start));
  };

  for (auto &gloss : record.glosses) {
    std::cout << "gloss " << show(gloss.span) << " " << utf8(gloss.reading) << "\n";
  }
  for (auto &emphasis : record.emphases) {
    std::cout << "emphasis " << show(emphasis.span) << " " << furigana::style_name(emphasis.style) << "\n";
  }
  for (auto span : furigana::upright_runs(record.text)) std::cout << "upright " << show(span) << "\n";
  for (auto &note : record.loose_notes) std::cout << "note " << note.at << " " << utf8(note.body) << "\n";
  for (auto &glyph : record.glyphs) std::cout << "glyph " << glyph.at << " " << utf8(glyph.description) << "\n";
}

int main(int argc, char **argv) try {
  bool is_rewriting = argc == 2 && std::string_view(argv[1]) == "--rewrite";
  if (argc > 1 && !is_rewriting) throw std::runtime_error("usage: annotations [--rewrite] < MANUSCRIPT");

  std::ios::sync_with_stdio(false);
  std::string manuscript(std::istreambuf_iterator<char>(std::cin), {});
  furigana::Parsed parsed = furigana::parse(manuscript);
  for (auto &problem : parsed.problems) {
    std::clog << problem.line << ":" << problem.column << ": " << problem.message << "\n";
  }

  if (is_rewriting) {
    std::cout << furigana::write(parsed.record);
  } else {
    list(parsed.record);
  }

  if (!std::cout.flush()) throw std::runtime_error("can't write the output");
  return parsed.problems.empty() ? 0 : 1;
} catch (const std::exception &error) {
  std::cerr << error.what() << "\n";
  return 2;
}
