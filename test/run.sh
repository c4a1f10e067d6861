#!/bin/sh
# Tests the output and exit codes of the built program, $PROGRAM. It runs in an empty folder.
set -e

# Runs a command, saves what it prints in the files out and err, and checks its exit code.
expect_exit() {
  expected_code=$1
  shift
  code=0
  "$@" > out 2> err || code=$?
  if [ "$code" != "$expected_code" ]; then
    echo "$*: expected exit code $expected_code, but got $code: $(cat err)"
    exit 1
  fi
}

expect_text() {
  grep -qF -- "$2" "$1" || { echo "expected '$2' in $1, but got: $(cat "$1")"; exit 1; }
}

examples=$(dirname "$0")/../examples
expect_exit 0 "$PROGRAM" "$examples/march.txt"
diff "$examples/march.out" out

# README.md's first two fenced blocks are this budget and its report.
readme_block() {
  awk -v wanted="$1" '/^```/ { fences++; next } fences == 2 * wanted - 1' "$examples/../README.md"
}

expect_exit 0 "$PROGRAM" "$examples/first.txt"
readme_block 1 | diff - "$examples/first.txt"
readme_block 2 | diff - out

echo 'bill Rent 900' > bad.txt
expect_exit 1 "$PROGRAM" bad.txt
expect_text err 'line 1: expected a name and a colon'

expect_exit 2 "$PROGRAM" missing
expect_text err 'no such file or folder'

expect_exit 0 "$PROGRAM" --help
expect_text out usage
