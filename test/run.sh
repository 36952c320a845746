#!/bin/sh
# Tests the output and exit codes of the built program, $PROGRAM. It runs in an empty folder.
set -eu

# Runs a command, saves what it prints in the files out and err, and checks its exit code.
expect_exit() {
  expected_code=$1
  shift
  code=0
  "$@" > out 2> err || code=$?
  if [ "$code" != "$expected_code" ]; then
    echo "$*: expected exit code $expected_code, but got $code: $(cat err)"
    exit 1
  fi
}

expect_text() {
  grep -qF -- "$2" "$1" || { echo "expected '$2' in $1, but got: $(cat "$1")"; exit 1; }
}

cat > film <<'END'
film Short
  days: 1
  daylight: 08:00-17:00
  move cost: 10
place Pier
scene 1: Gulls
  place: Pier
  length: 2h
  light: day
END
expect_exit 0 "$PROGRAM" film
expect_text out '08:00-10:00  1 Gulls'

sed 's/2h/10h/' film > too-long
expect_exit 1 "$PROGRAM" too-long

if [ -e /dev/full ]; then
  expect_exit 3 sh -c '"$PROGRAM" film > /dev/full'
  expect_text err 'the output is incomplete'
fi

# No longer search has found a cheaper plan for the example.
expect_exit 0 "$PROGRAM" "$(dirname "$0")/../examples/last-ferry.txt" --effort 2 --seed 2
expect_text out '26 of 26 scenes'
grep -q 'Total  *5,592.50' out

expect_exit 2 "$PROGRAM" film --effort 0
expect_exit 2 "$PROGRAM" missing
expect_text err 'no such file or folder'

expect_exit 0 "$PROGRAM" --help
expect_text out usage
