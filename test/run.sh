#!/bin/sh
# Tests the output and exit codes of the built program, $PROGRAM. It runs in an empty folder.
set -eu

# Runs a command, saves what it prints in the files out and err, and checks its exit code.
expect_exit() {
  expected_code=$1
  shift
  code=0
  "$@" > out 2> err || code=$?
  if [ "$code" != "$expected_code" ]; then
    echo "$*: expected exit code $expected_code, but got $code: $(cat err)"
    exit 1
  fi
}

expect_text() {
  grep -qF -- "$2" "$1" || { echo "expected '$2' in $1, but got: $(cat "$1")"; exit 1; }
}

examples=$(dirname "$0")/../examples

expect_exit 0 "$PROGRAM" "$examples/airport.json"
expect_text out 'Recommended: largest of 3. It fills 0.7533 more seats per boat than strict order.'

expect_exit 0 "$PROGRAM" "$examples/search.json"
expect_text out 'Recommended: found: window 2, first, max_people 1, max_passes 1. It fills 0.1091 '

sed 's/"people": 6/"people": 11/' "$examples/airport.json" > too-large.json
expect_exit 1 "$PROGRAM" too-large.json
expect_text err 'no boat can carry the party "group"'

expect_exit 2 "$PROGRAM" missing
expect_text err 'no such file or folder'

expect_exit 0 "$PROGRAM" --help
expect_text out usage

if [ -w /dev/full ]; then
  expect_exit 3 sh -c '"$0" "$1" > /dev/full' "$PROGRAM" "$examples/airport.json"
fi
