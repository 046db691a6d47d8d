#!/bin/sh
# Tests the output and exit codes of the built program, $PROGRAM. It runs in an empty folder.
set -eu

# Runs the program, saves what it prints in the files out and err, and checks its exit code.
expect_exit() {
  expected_code=$1
  shift
  code=0
  "$PROGRAM" "$@" > out 2> err || code=$?
  if [ "$code" != "$expected_code" ]; then
    echo "$*: expected exit code $expected_code, but got $code: $(cat err)"
    exit 1
  fi
}

expect_text() {
  grep -qF -- "$2" "$1" || { echo "expected '$2' in $1, but got: $(cat "$1")"; exit 1; }
}

expect_exit 0 --help
expect_text out usage

expect_exit 0 pendulum ada
expect_text out "0.503833 angle'"

expect_exit 2 pendulum ' '
expect_text err ACCOUNT

# The default diagram shows the whole road, fits 80 columns, and is the same every time.
expect_exit 0 diagram ada
for motion in 'period 1 ' 'period 2 ' 'period 4 ' 'period 8 ' chaotic; do
  expect_text out "$motion"
done
awk 'length > 80 { print "too wide: " $0; exit 1 }' out
mv out first
expect_exit 0 diagram ada
diff first out
