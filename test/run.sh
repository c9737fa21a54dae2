#!/bin/sh
# Tests the output and exit codes of the built program, $PROGRAM. It runs in an empty folder.
set -eu

# Runs a command, saves what it prints in the files out and err, and checks its exit code.
expect_exit() {
  expected_code=$1
  shift
  code=0
  "$@" > out 2> err || code=$?
  if [ "$code" != "$expected_code" ]; then
    echo "$*: expected exit code $expected_code, but got $code: $(cat err)"
    exit 1
  fi
}

expect_text() {
  grep -qF -- "$2" "$1" || { echo "expected '$2' in $1, but got: $(cat "$1")"; exit 1; }
}

printf '1 [a] !! Unhandled X\n2 [b] hello\n3 [a] !! End of trace\n' > in
expect_exit 0 "$PROGRAM" in
expect_text out '3 lines: 1 distinct crash in 1 whole trace, 0 incomplete traces'
cat in | "$PROGRAM" | diff out -

expect_exit 2 "$PROGRAM" missing
expect_text err 'no such file or folder'

# The crash is new, which gives 1 unless something worse happens.
: > known
expect_exit 1 "$PROGRAM" --known known in
expect_text out '0 back, 1 new, 0 worse, 0 unsure, 0 known, 0 not seen'
expect_exit 2 "$PROGRAM" --known . in

# README.md's ways to add to a list, and to start one.
expect_exit 1 "$PROGRAM" --known known in
sed -n 's/^new: crash \([0-9a-f]*\) .*/\1 open/p' out > added
"$PROGRAM" in | sed -n 's/^crash \([0-9a-f]*\) .*/\1 open/p' | diff added -
expect_exit 0 "$PROGRAM" --known added in
expect_text out '0 back, 0 new, 0 worse, 0 unsure, 1 known, 0 not seen'

if [ -c /dev/full ]; then
  expect_exit 3 sh -c '"$PROGRAM" --known known in > /dev/full'
  expect_exit 3 sh -c '"$PROGRAM" in > /dev/full'
  expect_text err 'output was lost'
fi

expect_exit 0 "$PROGRAM" --help
expect_text out usage
