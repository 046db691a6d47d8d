#!/bin/sh
# Tests the output and exit codes of the built program, $PROGRAM. It runs in an empty folder.
set -eu

# Runs the program, saves what it prints in the files out and err, and checks its exit code.
expect_exit() {
  expected_code=$1
  shift
  code=0
  "$PROGRAM" "$@" > out 2> err || code=$?
  if [ "$code" != "$expected_code" ]; then
    echo "$*: expected exit code $expected_code, but got $code: $(cat err)"
    exit 1
  fi
}

expect_text() {
  grep -qF -- "$2" "$1" || { echo "expected '$2' in $1, but got: $(cat "$1")"; exit 1; }
}

expect_exit 0 --help
expect_text out usage

expect_exit 0 pendulum ada
expect_text out "0.503833 angle'"

expect_exit 2 pendulum ' '
expect_text err 'ACCOUNT: is blank'

expect_exit 2 pendulum "$(printf 'zo\353')"
expect_text err "ACCOUNT: isn't UTF-8 text"

expect_exit 2 pendulum "$(printf 'a\364\217\272\200')"
expect_text err U+10FE80

# Output that can't be written gives exit code 3, whatever the command.
expect_lost_output() {
  code=0
  "$PROGRAM" "$@" 2> err || code=$?
  [ "$code" = 3 ] || { echo "$*: expected exit code 3, but got $code: $(cat err)" >&2; exit 1; }
  expect_text err 'chaoslab: the output is incomplete' >&2
}

echo ada > roster
for command in --help 'pendulum ada' 'probe ada 1' 'diagram ada --from 1 --to 1' 'answers roster'; do
  expect_lost_output $command >&-
done
echo account,chaos > sheet
expect_lost_output mark roster sheet >&-
if [ -w /dev/full ]; then expect_lost_output pendulum ada > /dev/full; fi

# The default diagram shows the whole road, fits 80 columns, and is the same every time.
expect_exit 0 diagram ada
for motion in 'period 1 ' 'period 2 ' 'period 4 ' 'period 8 ' chaotic; do
  expect_text out "$motion"
done
awk 'length > 80 { print "too wide: " $0; exit 1 }' out
mv out first
expect_exit 0 diagram ada
diff first out

# It runs by 0.0005 from 0.022 below ada's first chaotic push, 1.09, to 0.006 above it.
expect_pushes() {
  awk '/^[0-9]/ { print $1 }' out > pushes
  LC_ALL=C seq -f %.5f 1.068 "$1" 1.0961 | diff - pushes
}

expect_pushes 0.0005

# A step alone changes only the step.
expect_exit 0 diagram ada --step 0.002
expect_pushes 0.002
