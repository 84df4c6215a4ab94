#!/bin/sh
# Tests the output and exit codes of the built program, $PROGRAM. It runs in an empty folder.
set -eu

# Runs a command, saves what it prints in the files out and err, and checks its exit code.
expect_exit() {
  expected_code=$1
  shift
  code=0
  "$@" > out 2> err || code=$?
  if [ "$code" != "$expected_code" ]; then
    echo "$*: expected exit code $expected_code, but got $code: $(cat err)"
    exit 1
  fi
}

expect_text() {
  grep -qF -- "$2" "$1" || { echo "expected '$2' in $1, but got: $(cat "$1")"; exit 1; }
}

samples=$(dirname "$0")/../samples

expect_exit 0 "$PROGRAM" "$samples/one-act.txt"
expect_text out '8 jobs, 200,000 trials, seed 1'

expect_exit 0 "$PROGRAM" "$samples/one-act-midway.txt" --check
expect_text out '8 jobs (2 done, 2 under way), 200,000 trials, seed 1'
expect_text out 'Hang lights  Thu 11 Feb 2027 13:00      13.0%'

printf 'starts: 2027-02-01\nopens: 2027-03-01 19:30\nA | 1h | 2h | 3h | B\nB | 1h | 2h | 3h | A\n' > circle
expect_exit 1 "$PROGRAM" circle
expect_text err '"A" (line 3) waits for "B" (line 4), which waits for "A"'

expect_exit 2 "$PROGRAM" missing
expect_text err 'no such file or folder'

expect_exit 0 "$PROGRAM" --help
expect_text out usage
