#!/bin/sh
# Tests the output and exit codes of the built program, $PROGRAM. It runs in an empty folder.
set -eu

# Runs a command, saves what it prints in the files out and err, and checks its exit code.
expect_exit() {
  expected_code=$1
  shift
  code=0
  "$@" > out 2> err || code=$?
  if [ "$code" != "$expected_code" ]; then
    echo "$*: expected exit code $expected_code, but got $code: $(cat err)"
    exit 1
  fi
}

expect_text() {
  grep -qF -- "$2" "$1" || { echo "expected '$2' in $1, but got: $(cat "$1")"; exit 1; }
}

printf 'judge,routine,score\nA,1,9\nB,1,8\nA,2,7\nB,2,4\nA,3,5\nB,3,3\n' > meet.csv
expect_exit 0 "$PROGRAM" meet.csv
expect_text out 'Scores: 6   Routines: 3   Judges: 2'

# Standard output is open only for reading, so the report can't be written.
expect_exit 4 sh -c '"$PROGRAM" meet.csv 1< meet.csv'
expect_text err 'the report is incomplete'
mv err err_of_report
expect_exit 4 sh -c '"$PROGRAM" --summary meet.csv 1< meet.csv'
cmp err err_of_report

expect_exit 2 "$PROGRAM" missing
expect_text err 'no such file or folder'

expect_exit 0 "$PROGRAM" --help
expect_text out usage
expect_text out '--event COLUMN'
expect_text out '--summary'
