#!/bin/sh
# Tries everyday uses of the built program, $PROGRAM, from a shell. It runs in an empty folder.
set -eu

# Runs a command, saves what it prints in the files out and err, and checks its exit code.
expect_exit() {
  expected_code=$1
  shift
  code=0
  "$@" > out 2> err || code=$?
  if [ "$code" != "$expected_code" ]; then
    echo "$*: expected exit code $expected_code, but got $code: $(cat err)"
    exit 1
  fi
}

expect_text() {
  grep -qF -- "$2" "$1" || { echo "expected '$2' in $1, but got: $(cat "$1")"; exit 1; }
}

bounds='--det-bound 0.001 --focus-bound 0.03'

# The calibration may come from a pipe, and both files may be thrown away.
printf '%s\n' position,a,b,c,d 35mm,1.7,35.0,-0.02857142857142857,0.0 50mm,1.4,20.0,-0.02,0.4285714285714286 > two.csv
cat two.csv | expect_exit 0 "$PROGRAM" /dev/stdin -o table.bin --errors errors.csv $bounds
expect_text out 'Stored 2 of 2 positions.'
expect_exit 1 "$PROGRAM" two.csv -o /dev/null --errors /dev/null --det-bound 0.001 --focus-bound 0.01
expect_text out 'Stored 1 of 2 positions.'

expect_exit 0 "$PROGRAM" --help
expect_text out usage
