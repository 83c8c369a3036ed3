#!/bin/sh
# Tests the output and exit codes of the built program, $PROGRAM. It runs in an empty folder.
set -eu

# Runs a command, saves what it prints in the files out and err, and checks its exit code.
expect_exit() {
  expected_code=$1
  shift
  code=0
  "$@" > out 2> err || code=$?
  if [ "$code" != "$expected_code" ]; then
    echo "$*: expected exit code $expected_code, but got $code: $(cat err)"
    exit 1
  fi
}

expect_text() {
  grep -qF -- "$2" "$1" || { echo "expected '$2' in $1, but got: $(cat "$1")"; exit 1; }
}

printf 'date,close\n2024-01-01,10\n2024-01-02,11\n2024-01-03,12\n' > market.csv
printf 'date,close,split\n2024-01-01,10,\n2024-01-02,4,2:1\n2024-01-03,5,\n' > fund.csv
expect_exit 0 "$PROGRAM" --benchmark market.csv fund.csv
expect_text out '20.00%  2024-01-01  2024-01-02  2024-01-03'

expect_exit 2 "$PROGRAM" --benchmark market.csv missing
expect_text err 'no such file or folder'

expect_exit 0 "$PROGRAM" --help
expect_text out usage
