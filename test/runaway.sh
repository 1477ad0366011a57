#!/bin/sh
# Sketches that are endless, or just too large, stop at the real limits, and say what happened.
set -eu

# Takes a sketch, the start of its outline, its warning, and then any options.
expect_stop() {
  sketch=$1 outline=$2 warning=$3
  shift 3
  echo "$sketch" > runaway.sketch
  "$PROGRAM" runaway.sketch -o runaway.svg "$@" > out 2> err
  grep -qF "Seed 1: $outline" out || { echo "$sketch: $(head -n 1 out)"; exit 1; }
  grep -qF "warning: $warning" err || { echo "$sketch: $(cat err)"; exit 1; }
  [ "$(tail -n 1 runaway.svg)" = '</svg>' ]
}

expect_stop 'a; motif a { circle; a turn 1; a turn 2 }' \
  '100,000 shapes' 'motif a reached the shape limit of 100,000'

expect_stop 'a; motif a { a move 0.001 0; circle }' \
  '1,000,000 shapes' 'motif a reached the depth limit of 1,000,000' \
  --max-depth 1000000 --max-shapes 1000000

# Each of a million leaves reaches the range, and they're up to a million copies down.
expect_stop 'a; motif a { a; leaf }; motif leaf { circle; nothing scale 1e9 scale 1e9 }' \
  '999,999 shapes' 'motif a has parts that are too large' \
  --max-depth 1000000 --max-shapes 1000000

expect_stop 'a; motif a { a; a; choose { 1e9 nothing; 1e-9 circle } }' \
  '0 shapes' 'motif a reached the 3,000,000 steps'

expect_stop 'repeat 1e9 { repeat 1e9 { nothing } }' '0 shapes' 'the drawing is empty'

expect_stop 'repeat 1e9 { repeat 1e9 { choose { 1e9 nothing; 1e-9 circle } } }' \
  '0 shapes' 'the page reached the 3,000,000 steps'

# Nothing that holds a growing motif ends by getting small, so the limits have to stop it.
spiral='motif spiral { circle; spiral move 1 0 turn 30 scale 1.05 }'
expect_stop "spiral scale 0.4; $spiral" '712 shapes' 'motif spiral has parts that are too large'
expect_stop "repeat 1e9 scale 0.5 { spiral }; $spiral" \
  '684 shapes' 'motif spiral reached the 3,000,000 steps' --max-depth 120

# The longest count is no way past the limits, and it's quick to judge however it branches.
expect_stop 'a generations 1000; motif a { circle; a; a } ending { square }' \
  '100,000 shapes' 'motif a reached the shape limit of 100,000'
expect_stop 'a generations 1000; motif a { a; a } ending { square }' \
  '0 shapes' 'motif a reached the 3,000,000 steps'
expect_stop 'a generations 1000 scale 600; motif a { a scale 1/3; a scale 1/3 } ending { square }' \
  '0 shapes' 'the drawing is empty'

ring=$(for n in $(seq 0 199); do
  echo "motif m$n { circle; m$(((n + 1) % 200)) generations 1000 until 0.1 } ending { square }"
  echo "m$n generations 0..1000 scale 0.01"
done)
expect_stop "m0 generations 1000; $ring" '1,000 shapes' 'motif m0 reached the depth limit'

# A motif that draws only in its ending loses whole regions, or everything.
quarters='motif q { repeat 4 turn 90 { q move 1/4 1/4 scale 1/2 } } ending { circle }'
expect_stop "q generations 9 scale 800; $quarters" '100,000 shapes' 'motif q reached the shape limit'
expect_stop "q generations 10 scale 800; $quarters" '0 shapes' 'motif q reached the 3,000,000 steps'
expect_stop "q generations 8 scale 800; $quarters" '0 shapes' 'motif q reached the depth' --max-depth 8

# The frame comes last, and is kept because it's larger than the dots.
expect_frame() {
  expect_stop "dots: $1; frame: square pen 0.02 scale 780" '100,000 shapes' "$2"
  tail -n 2 runaway.svg | grep -q '^<polygon ' || { echo "$1: no frame"; exit 1; }
}

expect_frame 'repeat 400 move 0 2 { repeat 400 move 2 0 { circle scale 1.5 } }' \
  'the page reached the shape limit'
expect_frame 'repeat 2000 move 0 2 { repeat 2000 move 2 0 { circle scale 1..2 } }' \
  'the page reached the 3,000,000 steps'
expect_frame 'repeat 1e9 move 0.01 0 { dot }; motif dot { circle }' \
  'motif dot reached the shape limit'
