#!/bin/sh
# Real threads give one list and find one ground, whatever the order of the points and the size of
# the tiles.
set -eu

"$PROGRAM" plant -o flown.las --width 300
"$PROGRAM" plant -o shuffled.las --width 300 --shuffled

"$PROGRAM" find flown.las -j 1 > heights.csv
test "$(wc -l < heights.csv)" -gt 4000
test "$(cksum < heights.csv)" = "2954807773 142952"  # what the program listed before it was tuned
for scan in flown.las shuffled.las; do
  for tile in 4 16 256; do
    STET_CORES=8 "$PROGRAM" find "$scan" --tile "$tile" -o tiled.csv
    cmp heights.csv tiled.csv
  done
done

"$PROGRAM" find flown.las --elevations -j 1 > flown.csv
test "$(wc -l < flown.csv)" -gt 4000
STET_CORES=8 "$PROGRAM" find shuffled.las --elevations --tile 16 > shuffled.csv
cmp flown.csv shuffled.csv
