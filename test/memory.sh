#!/bin/sh
# Runs the built program on scans that are far larger than its memory limit. Each kind of scan
# strains another part of the budget. The peak has to stay within the limit, and the list has to be
# the one that plenty of memory gives.
set -eu

if ! /usr/bin/time -f %M true 2> /dev/null; then
  echo "GNU time is needed to measure memory" > "$SKIP_FILE"
  exit 0
fi

# Usage: check MEGABYTES CORES SCAN [OPTION...]
check() {
  megabytes=$1
  cores=$2
  shift 2
  "$PROGRAM" find "$@" -m 1G -j 1 > expected
  STET_CORES=$cores /usr/bin/time -f %M -o peak \
    "$PROGRAM" find "$@" -m "${megabytes}M" --spill spill > actual
  cmp expected actual
  test "$(wc -l < actual)" -gt 1
  test -z "$(ls -A spill)"
  echo "$*: a peak of $(cat peak)K with a limit of ${megabytes}M"
  test "$(cat peak)" -le $((megabytes * 1024))
}

mkdir spill
"$PROGRAM" plant -o estate.las --shuffled  # 14 million points, in 280 MB

check 12 4 estate.las
check 32 16 estate.las --tile 32                           # many workers
check 12 4 estate.las --cell 50                            # every point in one tile
check 12 4 estate.las --cell 0.25 --smooth 0 --radius 1    # half a million trees
check 36 4 estate.las --smooth 15 --radius 256             # the largest windows

# A flight's strips fill the rasters' share, while workers take turns to add and free them.
"$PROGRAM" plant -o flown.las --width 700
check 24 4 flown.las --cell 0.1
check 32 16 flown.las --tile 16 --smooth 4 --radius 16

# This has as many tiles as the limit allows, which the program says when it's given more.
if STET_CORES=4 "$PROGRAM" find estate.las -m 32M --tile 2 2> refusal; then exit 1; fi
tiles=$(sed 's/.* the \([0-9]*\) tiles .*/\1/' refusal)
awk -v tiles="$tiles" 'BEGIN {
  for (i = 0; i < 100 * tiles; i++) print (i % tiles) % 150 + 0.3, int((i % tiles) / 150) + 0.3, i % 97
}' > crowded.xyz
check 32 4 crowded.xyz --tile 2

# A scan with far too many tiles is refused before counting them has broken the limit.
code=0
STET_CORES=4 /usr/bin/time -f %M -o peak \
  "$PROGRAM" find estate.las -m 12M --tile 2 2> refusal || code=$?
test "$code" = 2
grep -q tiles refusal
test "$(tail -n 1 peak)" -le $((12 * 1024))

# An area of that same scan has few enough tiles. Another is large enough to be spilled.
check 12 4 estate.las --tile 2 --area 512100,6710100,512160,6710160
check 12 4 estate.las --area 512100,6710100,512900,6710900

# The ground of a square estate 5 km wide fits in 64M. Each patch has a low point in the scan's first
# half and a high one in its second, so the rasters fill their share too.
awk 'BEGIN {
  for (half = 0; half < 2; half++)
    for (y = 30; y < 5034; y += 4)
      for (x = 30; x < 5034; x += 4) print x + half, y, 800 + x / 4 + half * ((7 * x + y) % 23)
}' > slope.xyz
check 64 4 slope.xyz --elevations

# Limits from too little for the ground to just enough are all kept to.
for cores in 1 4 16; do
  megabytes=28
  until STET_CORES=$cores /usr/bin/time -f %M -o peak \
    "$PROGRAM" find slope.xyz --elevations -m "${megabytes}M" > actual 2> refusal; do
    grep -q 'raise --memory or --patch$' refusal
    test "$(tail -n 1 peak)" -le $((megabytes * 1024))
    megabytes=$((megabytes + 1))
    test "$megabytes" -le 70
  done
  echo "slope.xyz on $cores cores: a peak of $(cat peak)K with the least limit, ${megabytes}M"
  cmp expected actual
  test "$(cat peak)" -le $((megabytes * 1024))
done

check 12 4 estate.las --elevations
check 32 16 flown.las --elevations --cell 0.1

# Empty land between distant woods needs no room.
awk 'BEGIN { for (i = 0; i < 2000; i++) print 9e5 * int(i / 2), -7e5 * int(i / 2), 9 * i / 2 - 499 }' > woods.xyz
check 12 4 woods.xyz --elevations
