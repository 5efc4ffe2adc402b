#!/bin/sh
# Tests the output and exit codes of the built program, $PROGRAM. It runs in an empty folder.
set -eu

# Runs a command, saves what it prints in the files out and err, and checks its exit code.
expect_exit() {
  expected_code=$1
  shift
  code=0
  "$@" > out 2> err || code=$?
  if [ "$code" != "$expected_code" ]; then
    echo "$*: expected exit code $expected_code, but got $code: $(cat err)"
    exit 1
  fi
}

expect_text() {
  grep -qF -- "$2" "$1" || { echo "expected '$2' in $1, but got: $(cat "$1")"; exit 1; }
}

mkdir maya
cp "$(dirname "$0")/../examples/maya/reading.txt" maya/

expect_exit 0 "$PROGRAM" plan maya --today 2027-01-07
expect_text out 'Ready: '

expect_exit 0 "$PROGRAM" done maya --on 2027-01-10..2027-01-14 --today 2027-01-14
expect_text out 'Thu 14 Jan: lessons 2-3 done'
expect_exit 0 "$PROGRAM" sheets maya --weeks 1 --today 2027-01-15
expect_text out 'Lesson 3: Repeat with marks'

expect_exit 0 "$PROGRAM" missed maya --today 2027-01-17
expect_exit 2 "$PROGRAM" done maya --today 2027-01-18
expect_text err 'the printed sheet for 2027-01-18 is outdated'

expect_exit 1 "$PROGRAM" plan maya --today 2027-03-01
expect_text out 'WARNING'
expect_text out 'Final rehearsals: Mon 8 Mar, Wed 10 Mar, Thu 11 Mar'

expect_exit 2 "$PROGRAM" plan missing
expect_text err 'no such file or folder'

expect_exit 0 "$PROGRAM" --help
expect_text out usage
