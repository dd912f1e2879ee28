#!/bin/sh
# Builds the library for C++, and runs the caller and its tests. It runs in the package's folder.
set -eu

out=dist/test
stet build --lib c furigana.stet -o $out
cc -O2 -c $out/furigana_try.c -o $out/furigana_try.o

compile() {
  source=$1
  shift
  c++ -std=c++17 -Wall -Wextra -Werror "$@" -I$out -Ihosts/cpp $source \
    $out/furigana_try.o $out/libfurigana.a -pthread -o $out/$(basename $source .cpp)
}

# Prints README.md's nth block of code in a language.
readme_block() {
  awk -v fence='```'$1 -v n=$2 '
    /^```/ { is_inside = $0 == fence && ++count == n; next }
    is_inside' README.md
}

compile hosts/cpp/tests.cpp -g -fsanitize=undefined -fno-sanitize-recover=all
$out/tests

compile hosts/cpp/memory.cpp -g
$out/memory

# Each C++ program in README.md has to print the text that's shown after it.
for n in 1 2; do
  readme_block cpp $n > $out/readme$n.cpp
  compile $out/readme$n.cpp
  $out/readme$n > $out/readme$n.out
  readme_block text $n | diff - $out/readme$n.out
done

compile hosts/cpp/annotations.cpp -O2
status=0
$out/annotations < examples/sample.txt > $out/sample.out 2> $out/sample.err || status=$?
test $status = 1
diff examples/sample.out $out/sample.out
test "$(cat $out/sample.err)" = "3:8: this note's quotation doesn't match the text before it"

$out/annotations --rewrite < examples/sample.txt > $out/rewritten.txt 2> /dev/null || test $? = 1
cmp examples/sample.txt $out/rewritten.txt

# Expects the small caller to stop with this message and no output, given the other arguments.
expect_stop() {
  message=$1
  shift
  status=0
  $out/annotations "$@" > $out/stopped.out 2> $out/stopped.err || status=$?
  test $status = 2
  test ! -s $out/stopped.out
  test "$(cat $out/stopped.err)" = "$message"
}

expect_stop "usage: annotations [--rewrite] < MANUSCRIPT" --help < /dev/null
printf '\212\277' > $out/shift_jis.txt
expect_stop "the manuscript isn't UTF-8" < $out/shift_jis.txt

compile hosts/cpp/large.cpp -O2
timeout 100 $out/large
