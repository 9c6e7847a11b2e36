#!/bin/sh
# Tests the output and exit codes of the built program, $PROGRAM. It runs in an empty folder.
set -eu

# Runs a command, saves what it prints in the files out and err, and checks its exit code.
expect_exit() {
  expected_code=$1
  shift
  code=0
  "$@" > out 2> err || code=$?
  if [ "$code" != "$expected_code" ]; then
    echo "$*: expected exit code $expected_code, but got $code: $(cat err)"
    exit 1
  fi
}

expect_text() {
  grep -qF -- "$2" "$1" || { echo "expected '$2' in $1, but got: $(cat "$1")"; exit 1; }
}

examples=$(dirname "$0")/../examples

expect_exit 1 "$PROGRAM" report "$examples/ann.jsonl" "$examples/bob.jsonl"
expect_text out 'Diverged at frame 8.'
expect_text out 'Burst of 2 corrections at frames 4-7'

expect_exit 3 "$PROGRAM" report - < "$examples/ann.jsonl"
expect_text out 'No verdict.'

expect_exit 0 "$PROGRAM" frames "$examples/ann.jsonl" --from 2 --to 4
expect_text out '74ac03a9  ann=right bob=left   settled, corrected'

expect_exit 2 "$PROGRAM" frames missing
expect_text err 'no such file or folder'

# A report that couldn't be written mustn't exit with its verdict's code.
report_to_full_disk() { "$PROGRAM" report "$examples/ann.jsonl" "$examples/bob.jsonl" > /dev/full; }
if [ -c /dev/full ]; then
  expect_exit 2 report_to_full_disk
  expect_text err 'output was lost'
fi

expect_exit 0 "$PROGRAM" --help
expect_text out usage
