#!/bin/sh
# Tests the output and exit codes of the built program, $PROGRAM. It runs in an empty folder.
set -eu

# Runs a command, saves what it prints in the files out and err, and checks its exit code.
expect_exit() {
  expected_code=$1
  shift
  code=0
  "$@" > out 2> err || code=$?
  if [ "$code" != "$expected_code" ]; then
    echo "$*: expected exit code $expected_code, but got $code: $(cat err)"
    exit 1
  fi
}

expect_text() {
  grep -qF -- "$2" "$1" || { echo "expected '$2' in $1, but got: $(cat "$1")"; exit 1; }
}

printf 'One is here. Two. Three.\n' > old
printf 'One is\nhere. New. Three.\n' > new
expect_exit 0 "$PROGRAM" compare old new --passage 2-3
expect_text out 'Whole draft        1-3       3         2    66%'
expect_text out 'Passage            2-3       2         1    50%'

expect_exit 1 "$PROGRAM" compare old new --passage 2-4
expect_text err "there's no passage 2-4"

expect_exit 2 "$PROGRAM" compare old missing
expect_text err 'no such file or folder'

if [ -w /dev/full ]; then
  expect_exit 3 sh -c '"$PROGRAM" sentences new > /dev/full'
  expect_text err 'the output is incomplete'
fi

expect_exit 0 "$PROGRAM" --help
expect_text out usage
