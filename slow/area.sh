#!/bin/sh
# Lists a 500 m square of a shuffled estate 5 km wide, at 64M on four threads. It has to give the
# whole list's lines, spill under 100 MB and take no longer than the whole estate.
#
# Usage: PROGRAM=/path/to/treetops slow/area.sh, in a folder with 9 GB free. It takes about a
# minute, and needs GNU time and enough memory to cache 7 GB.
set -eu
trap 'rm -f estate.las measured stats whole.csv area.csv' EXIT

# Usage: measure [OPTION...]. The first run is only to get the scan into the cache.
measure() {
  for _ in 1 2; do
    STET_CORES=4 /usr/bin/time -f '%e %M' -o measured \
      "$PROGRAM" find estate.las -m 64M --spill . --stats "$@" 2> stats
  done
  read -r seconds peak < measured
  test "$peak" -le $((64 * 1024))
}

"$PROGRAM" plant -o estate.las --width 5000 --shuffled
for options in "" --elevations; do
  measure $options -o whole.csv
  whole=$seconds
  measure $options -o area.csv --area 512500,6710500,513000,6711000

  # The trees' own spill isn't reported, and is at most 4 bytes for each.
  spilled=$(awk '/^bytes spilled/ { sum += $NF } END { print sum }' stats)
  echo "${options:-heights}: $seconds s, ${peak}K and $spilled bytes spilled, where the whole took $whole s"
  test "$spilled" -lt 99000000
  awk -v seconds="$seconds" -v whole="$whole" 'BEGIN { exit seconds > whole }'
  test "$(wc -l < area.csv)" -gt 10000
  awk -F, 'NR == 1 || ($1 >= 512500 && $2 >= 6710500 && $1 < 513000 && $2 < 6711000)' whole.csv |
    cmp - area.csv
done
