#!/bin/sh
# Tests the output and exit codes of the built program, $PROGRAM. It runs in an empty folder.
set -eu

# Runs a command, saves what it prints in the files out and err, and checks its exit code.
expect_exit() {
  expected_code=$1
  shift
  code=0
  "$@" > out 2> err || code=$?
  if [ "$code" != "$expected_code" ]; then
    echo "$*: expected exit code $expected_code, but got $code: $(cat err)"
    exit 1
  fi
}

expect_text() {
  grep -qF -- "$2" "$1" || { echo "expected '$2' in $1, but got: $(cat "$1")"; exit 1; }
}

echo 'circle scale 100' > dot.sketch
expect_exit 0 "$PROGRAM" dot.sketch -o dot.svg
expect_text dot.svg '<circle cx="400" cy="400" r="50"'

ln -s dot.sketch link.svg
expect_exit 2 "$PROGRAM" dot.sketch -o link.svg
expect_text dot.sketch 'circle scale 100'

expect_exit 2 "$PROGRAM" missing -o dot.svg
expect_text err 'no such file or folder'

# A drawing that was cut off comes with its warning, even if the outline can't be printed.
echo 'a; motif a { circle; a }' > deep.sketch
expect_exit 2 sh -c '"$PROGRAM" deep.sketch -o deep.svg > /dev/full'
expect_text deep.svg '</svg>'
expect_text err 'the disk is full'
expect_text err 'warning: motif a reached the depth limit'

expect_exit 0 "$PROGRAM" --help
expect_text out usage
