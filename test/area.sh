#!/bin/sh
# An area's list is just the lines of the whole list that are in it.
set -eu

"$PROGRAM" plant -o flown.las --width 300
"$PROGRAM" plant -o shuffled.las --width 300 --shuffled
for options in "" "--elevations" "--cell 0.333 --smooth 5 --radius 9 --tile 16"; do
  "$PROGRAM" find flown.las $options > whole
  for area in 512040.25,6710030.25,512200.75,6710128.25 0,6710100,512128,1e9 -1e9,-1e9,1e9,1e9; do
    awk -F, -v area="$area" 'BEGIN { split(area, side) }
      NR == 1 || ($1 >= side[1] && $2 >= side[2] && $1 < side[3] && $2 < side[4])' whole > expected
    test "$(wc -l < expected)" -gt 100
    for scan in flown.las shuffled.las; do
      STET_CORES=8 "$PROGRAM" find "$scan" $options --area "$area" > out
      cmp expected out
    done
  done
done
