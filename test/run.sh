#!/bin/sh
# Tests the output and exit codes of the built program, $PROGRAM. It runs in an empty folder.
set -eu

# Runs a command, saves what it prints in the files out and err, and checks its exit code.
expect_exit() {
  expected_code=$1
  shift
  code=0
  "$@" > out 2> err || code=$?
  if [ "$code" != "$expected_code" ]; then
    echo "$*: expected exit code $expected_code, but got $code: $(cat err)"
    exit 1
  fi
}

expect_text() {
  grep -qF -- "$2" "$1" || { echo "expected '$2' in $1, but got: $(cat "$1")"; exit 1; }
}

"$PROGRAM" example > coop.json
expect_exit 0 "$PROGRAM" show coop.json --assignment usual --speed 10
expect_text out '"usual" at 10 m/min'

# The speeds are searched on several cores, and the answer still has to repeat.
sed 's/"shift_minutes": 240/"shift_minutes": 20/' coop.json > short.json
expect_exit 0 "$PROGRAM" compare short.json
expect_text out 'Recommended:'
"$PROGRAM" compare short.json | diff out -

expect_exit 2 "$PROGRAM" show missing --assignment usual --speed 10
expect_text err 'no such file or folder'

if [ -w /dev/full ]; then
  expect_exit 3 sh -c '"$PROGRAM" example > /dev/full'
  expect_text err 'output was lost'
  expect_exit 3 sh -c '"$PROGRAM" --help > /dev/full'
fi

# This leaves 5 as a pipe whose reader has gone.
mkfifo pipe
exec 4<> pipe 5> pipe 4<&-
expect_exit 3 sh -c '"$PROGRAM" example >&5'
expect_text err 'output was lost'

expect_exit 0 "$PROGRAM" --help
expect_text out usage
