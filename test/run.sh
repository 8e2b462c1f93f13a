#!/bin/sh
# Tests the output and exit codes of the built program, $PROGRAM. It runs in an empty folder.
set -eu

examples=$(dirname "$0")/../examples

# Runs the program for the whole example book, saves what it prints in the files out and err, and
# checks its exit code.
expect_exit() {
  expected_code=$1
  shift
  code=0
  "$PROGRAM" "$examples/squares.book" "$examples/graduates.class" "$@" > out 2> err || code=$?
  if [ "$code" != "$expected_code" ]; then
    echo "$*: expected exit code $expected_code, but got $code: $(cat err)"
    exit 1
  fi
}

expect_text() {
  grep -qF -- "$2" "$1" || { echo "expected '$2' in $1, but got: $(tail "$1")"; exit 1; }
}

expect_exit 0 --at 'L4> F3< L3> F2< / L1> F4< F1> L2<'
expect_text out "L1's couple half sashay"

# This is the longest phrase, on a table in which every arrangement has a way home.
expect_exit 0 --beats 1024
expect_text out 'Way 3, in 1024 beats'

expect_exit 1 --beats 1023
expect_text out 'Try 1022 or 1024.'

expect_exit 0 --beats 64 --ways 10000
expect_text out 'Way 10000, in 64 beats'

expect_exit 0 --strain 64 --count 1024 --beats 1024 --ways 1000
expect_text out 'Way 1000, in 1024 beats'

expect_exit 0 --first 'heads lead right' --beats 1024 --ways 1000
expect_text out 'Way 1000, in 1024 beats'

expect_exit 0 --first 'heads lead right' --strain 64 --count 1024 --beats 1024 --ways 1000
expect_text out 'Way 1000, in 1024 beats'

expect_exit 1 --first 'heads lead right' --beats 1023
expect_text out "that begins with 'heads lead right' takes exactly 1023 beats. Try 1022 or 1024."

expect_exit 2 --after 'swing'
expect_text err "'swing' can't start from 'square'"

expect_exit 0 --help
expect_text out usage
