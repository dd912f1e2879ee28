#!/bin/sh
# Builds the library for C++, and runs the caller and its tests. It runs in the package's folder.
set -eu

out=dist/test
stet build --lib c furigana.stet -o $out
cc -O2 -c $out/furigana_try.c -o $out/furigana_try.o

compile() {
  name=$1
  shift
  c++ -std=c++17 -Wall -Wextra -Werror "$@" -I$out hosts/cpp/$name.cpp \
    $out/furigana_try.o $out/libfurigana.a -pthread -o $out/$name
}

compile tests -g -fsanitize=undefined -fno-sanitize-recover=all
$out/tests

compile memory -g
$out/memory

compile annotations -O2
status=0
$out/annotations < examples/sample.txt > $out/sample.out 2> $out/sample.err || status=$?
test $status = 1
diff examples/sample.out $out/sample.out
test "$(cat $out/sample.err)" = "3:8: this note's quotation doesn't match the text before it"

$out/annotations --rewrite < examples/sample.txt > $out/rewritten.txt 2> /dev/null || test $? = 1
cmp examples/sample.txt $out/rewritten.txt

# Expects the small caller to stop with this message and no output, given the other arguments.
expect_stop() {
  message=$1
  shift
  status=0
  $out/annotations "$@" > $out/stopped.out 2> $out/stopped.err || status=$?
  test $status = 2
  test ! -s $out/stopped.out
  test "$(cat $out/stopped.err)" = "$message"
}

expect_stop "usage: annotations [--rewrite] < MANUSCRIPT" --help < /dev/null
printf '\212\277' > $out/shift_jis.txt
expect_stop "the manuscript isn't UTF-8" < $out/shift_jis.txt

compile large -O2
timeout 100 $out/large
