#!/bin/sh
# Every example draws with no warning, and has as many shapes as its outline says.
set -eu

for sketch in "$(dirname "$0")"/../examples/*.sketch; do
  for seed in 1 2 3 7; do
    "$PROGRAM" "$sketch" --seed $seed -o drawing.svg > outline 2> warnings
    if [ -s warnings ]; then echo "$sketch: $(cat warnings)"; exit 1; fi
    said=$(head -n 1 outline | cut -d ' ' -f 3 | tr -d ,)
    drawn=$(grep -cE '^<(circle|ellipse|polygon|polyline) ' drawing.svg)
    [ "$said" = "$drawn" ] || { echo "$sketch: $drawn shapes, but the outline says $said"; exit 1; }
  done
done
