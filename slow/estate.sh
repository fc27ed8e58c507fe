#!/bin/sh
# Lists a square estate 5 km wide from its elevations, at 64M on four threads: flown and shuffled,
# classed and not. Each has to take at most ten times as long as a scan of heights.
#
# Usage: PROGRAM=/path/to/treetops slow/estate.sh, in a folder with 9 GB free. It takes a few
# minutes, and needs GNU time, python3 and enough memory to cache 7 GB.
set -eu
trap 'rm -f estate.las measured trees.csv' EXIT

# Usage: measure [OPTION...]. The first run is only to get the scan into the cache.
measure() {
  for _ in 1 2; do
    STET_CORES=4 /usr/bin/time -f '%e %M' -o measured \
      "$PROGRAM" find estate.las -m 64M --spill . -o trees.csv "$@"
  done
  read -r seconds peak < measured
  test "$peak" -le $((64 * 1024))
  test "$(wc -l < trees.csv)" -gt 1000000
}

# Usage: check NAME. It adds the list's checksum to `lists`.
check() {
  measure --elevations
  echo "$1: $seconds s and ${peak}K, where heights took $plain s"
  awk -v seconds="$seconds" -v plain="$plain" 'BEGIN { exit seconds > 10 * plain }'
  lists="$lists $(cksum < trees.csv)"
}

# Raises the scan by 1,840 m, through its header's offset.
raise() {
  python3 -c '
import struct
with open("estate.las", "r+b") as scan:
    scan.seek(171)
    scan.write(struct.pack("<d", 1840))'
}

# Classes one point in 16 as ground, by its x, and lowers it to the ground.
classify() {
  python3 -c '
with open("estate.las", "r+b") as scan:
    at = 227
    while scan.seek(at) and (records := bytearray(scan.read(20 << 20))):
        xs = records[0::20]
        records[15::20] = xs.translate(bytes(0 if x % 16 else 2 for x in range(256)))
        kept = int.from_bytes(xs.translate(bytes(255 if x % 16 else 0 for x in range(256))), "little")
        for byte in 8, 9:
            lowered = int.from_bytes(records[byte::20], "little") & kept
            records[byte::20] = lowered.to_bytes(len(xs), "little")
        scan.seek(at)
        at += scan.write(records)'
}

for order in "" --shuffled; do
  lists=
  "$PROGRAM" plant -o estate.las --width 5000 $order
  measure
  plain=$seconds
  raise
  check "unclassed $order"
  classify
  sync estate.las
  check "classed $order"
  test "$lists" = "${flown_lists:=$lists}"
done
