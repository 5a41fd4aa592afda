#!/bin/sh
# Tests the output and exit codes of the built program, $PROGRAM. It runs in an empty folder.
set -eu

# Runs a command, saves what it prints in the files out and err, and checks its exit code.
expect_exit() {
  expected_code=$1
  shift
  code=0
  "$@" > out 2> err || code=$?
  if [ "$code" != "$expected_code" ]; then
    echo "$*: expected exit code $expected_code, but got $code: $(cat err)"
    exit 1
  fi
}

expect_text() {
  grep -qF -- "$2" "$1" || { echo "expected '$2' in $1, but got: $(cat "$1")"; exit 1; }
}

examples=$(dirname "$0")/../examples
cp "$examples"/* .

expect_exit 0 "$PROGRAM" lanternfall.rules mira.history
expect_text out 'LEGAL: Mira Vale'

expect_exit 1 "$PROGRAM" lanternfall.rules oswin.history
expect_text out 'Suspended: Battle-Fury, Cleave, Sweeping-Arc'

expect_exit 2 "$PROGRAM" lanternfall.rules missing
expect_text err 'no such file or folder'

# A report that couldn't be written isn't mistaken for a verdict.
if [ -w /dev/full ]; then
  expect_exit 3 sh -c '"$PROGRAM" lanternfall.rules mira.history > /dev/full'
fi

expect_exit 0 "$PROGRAM" --help
expect_text out usage
