#!/bin/sh
# Tests the output and exit codes of the built program, $PROGRAM. It runs in an empty folder.
set -eu

# Runs a command, saves what it prints in the files out and err, and checks its exit code.
expect_exit() {
  expected_code=$1
  shift
  code=0
  "$@" > out 2> err || code=$?
  if [ "$code" != "$expected_code" ]; then
    echo "$*: expected exit code $expected_code, but got $code: $(cat err)"
    exit 1
  fi
}

expect_text() {
  grep -qF -- "$2" "$1" || { echo "expected '$2' in $1, but got: $(cat "$1")"; exit 1; }
}

cp -R "$(dirname "$0")/../example/." .

expect_exit 1 "$PROGRAM" --tables tables *.rem *.ret
diff report.txt out

# README.md shows this line.
expect_exit 1 "$PROGRAM" --tables tables --as-of 2026-06-10 *.rem *.ret
expect_text out \
  'Balance on 2026-06-10: 1000.00 + fine 20.00 + interest 2.67 - paid 1000.00 = 22.67, 92 days late.'

expect_exit 0 "$PROGRAM" --tables tables 0302.rem 0303.ret

expect_exit 2 "$PROGRAM" --tables tables missing
expect_text err 'no such file or folder'

expect_exit 3 sh -c '"$PROGRAM" --tables tables 0302.rem > /dev/full'
expect_text err 'the report is incomplete'

expect_exit 0 "$PROGRAM" --help
expect_text out usage
