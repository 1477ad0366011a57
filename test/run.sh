#!/bin/sh
# Tests the output and exit codes of the built program, $PROGRAM. It runs in an empty folder.
set -eu

# Runs a command, saves what it prints in the files out and err, and checks its exit code.
expect_exit() {
  expected_code=$1
  shift
  code=0
  "$@" > out 2> err || code=$?
  if [ "$code" != "$expected_code" ]; then
    echo "$*: expected exit code $expected_code, but got $code: $(cat err)"
    exit 1
  fi
}

expect_text() {
  grep -qF -- "$2" "$1" || { echo "expected '$2' in $1, but got: $(cat "$1")"; exit 1; }
}

echo 'circle scale 100' > dot.sketch
expect_exit 0 "$PROGRAM" dot.sketch -o dot.svg
expect_text dot.svg '<circle cx="400" cy="400" r="50"'

ln -s dot.sketch link.svg
expect_exit 2 "$PROGRAM" dot.sketch -o link.svg
expect_text dot.sketch 'circle scale 100'

expect_exit 2 "$PROGRAM" missing -o dot.svg
expect_text err 'no such file or folder'

# A drawing that was cut off comes with its warning, even if the outline can't be printed.
echo 'a; motif a { circle; a }' > deep.sketch
expect_exit 2 sh -c '"$PROGRAM" deep.sketch -o deep.svg > /dev/full'
expect_text deep.svg '</svg>'
expect_text err 'the disk is full'
expect_text err 'warning: motif a reached the depth limit'

expect_exit 0 "$PROGRAM" deep.sketch -o deep.svg --outline deep.txt
cmp out deep.txt

# The outline is saved even if it can't be printed, and if both fail, both are told.
expect_exit 2 sh -c '"$PROGRAM" deep.sketch -o deep.svg --outline unprinted.txt > /dev/full'
cmp deep.txt unprinted.txt
expect_text err 'the disk is full'

expect_exit 2 sh -c '"$PROGRAM" deep.sketch -o deep.svg --outline missing/deep.txt > /dev/full'
expect_text err '"missing/deep.txt": no such file or folder'
expect_text err 'the disk is full'
expect_text err 'warning: motif a reached the depth limit'

# An outline that's far longer than a pipe holds is saved whole, even if its reader leaves.
seq 50000 | sed 's/.*/blüte&: circle/' > long.sketch
expect_exit 0 "$PROGRAM" long.sketch -o long.svg --outline long.txt
cmp out long.txt
"$PROGRAM" long.sketch -o long.svg --outline piped.txt 2> err | head -n 1 > out
cmp long.txt piped.txt

# No link gets the outline saved over the sketch or the drawing, even a drawing that's new.
ln dot.sketch hard.txt
for link in link.svg hard.txt; do
  expect_exit 2 "$PROGRAM" dot.sketch -o dot.svg --outline $link
  expect_text err "--outline $link is the sketch itself"
  expect_text $link 'circle scale 100'
done

ln -s new.svg link.txt
for options in '-o new.svg --outline link.txt' '-o link.txt --outline new.svg'; do
  expect_exit 2 "$PROGRAM" dot.sketch $options
  expect_text err 'is the drawing itself'
  expect_text new.svg '</svg>'
  rm new.svg
done

expect_exit 0 "$PROGRAM" --help
expect_text out usage
expect_text out '  --outline FILE'
