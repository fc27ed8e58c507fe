#!/bin/sh
# Real vector instructions read elevations as the general parser does, and raising the whole scan
# doesn't change its list, though a tenth of the elevations are halfway between two millimeters.
set -eu

awk 'function meters(tenths, size) {
  size = tenths < 0 ? -tenths : tenths
  return sprintf("%s%d.%04d", tenths < 0 ? "-" : "", int(size / 10000), size % 10000)
}
BEGIN {
  srand(2)
  for (i = 0; i < 200000; i++) {
    x = sprintf("%.3f", 200 * rand() - 100)
    y = sprintf("%.3f", 200 * rand() - 100)
    tenths = int(4000 * x + 300000 * rand())
    print x, y, meters(tenths) > "coast.xyz"
    print x, y, meters(tenths) "e0" > "exponents.xyz"
    print x, y, meters(tenths + 10000010) > "hills.xyz"
    print x, y, meters(tenths + 88765430) > "peaks.xyz"
  }
}'
"$PROGRAM" find exponents.xyz --elevations --patch 5 -j 1 > expected
test "$(wc -l < expected)" -gt 5000
for scan in coast.xyz hills.xyz peaks.xyz; do
  STET_CORES=8 "$PROGRAM" find "$scan" --elevations --patch 5 --tile 4 > out
  cmp expected out
done
