#!/bin/sh
# Large sketches that end by themselves are drawn whole at the real limits, with no warning.
set -eu

# Takes a sketch, the start of its outline, and then any options.
expect_whole() {
  sketch=$1 outline=$2
  shift 2
  echo "$sketch" > whole.sketch
  "$PROGRAM" whole.sketch -o whole.svg "$@" > out 2> err
  grep -qF "Seed 1: $outline" out || { echo "$sketch: $(head -n 1 out)"; exit 1; }
  if [ -s err ]; then echo "$sketch: $(cat err)"; exit 1; fi
}

# README.md's cures bring back the regions that this motif loses in runaway.sh.
quarters='motif q { repeat 4 turn 90 { q move 1/4 1/4 scale 1/2 } } ending { circle }'
expect_whole "q generations 8 scale 800; $quarters" '65,536 shapes'
expect_whole "q until 4 scale 800; $quarters" '65,536 shapes'
expect_whole "q generations 9 scale 800; $quarters" '262,144 shapes' --max-shapes 300000

# The longest repeats and counts are measured by their stretches' directions, and so end in time.
oval='stretch 2 1 turn 7 stretch 1/2 1'
expect_whole "ring scale 150
  motif ring { beads generations 1000; repeat 2 mirror { ring move 1/2 0 scale 0.1 } }
  motif beads { circle move 1 0 scale 0.05; beads $oval }" '3,000 shapes' --max-depth 1002
expect_whole "square; repeat 1e9 $oval { repeat 1e9 $oval { circle scale 0.2 } }" '1 shape'
