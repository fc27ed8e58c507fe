#!/bin/sh
# Tests the output and exit codes of the built program, $PROGRAM. It runs in an empty folder.
set -eu

printf '127.8 10.1 21.4\n-20.3 -0.1 17.25\n128.2 10.1 21.4\n' > grove.xyz
printf 'x,y,height\n-20.250,-0.250,17.25\n127.750,10.250,21.40\n' > expected
"$PROGRAM" find grove.xyz > out
diff expected out

# A pipe can't be read twice, and mustn't pass for an empty scan.
code=0
cat grove.xyz | "$PROGRAM" find /dev/stdin > out 2> err || code=$?
test "$code" = 1
test ! -s out

# Real threads give one list, whatever the order of the points and the size of the tiles.
"$PROGRAM" plant -o flown.las --width 300
"$PROGRAM" plant -o shuffled.las --width 300 --shuffled
"$PROGRAM" find flown.las -j 1 > expected
test "$(wc -l < expected)" -gt 4000
test "$(cksum < expected)" = "2954807773 142952"  # what the program listed before it was tuned
for scan in flown.las shuffled.las; do
  for tile in 4 16 256; do
    STET_CORES=8 "$PROGRAM" find "$scan" --tile "$tile" -o out
    cmp expected out
  done
done

# Real vector instructions read lines of many shapes as the general parser does, which is given the
# same numbers with exponents.
awk 'BEGIN {
  srand(1)
  for (i = 0; i < 200000; i++) {
    format = "%." int(i / 40000) "f"
    x = sprintf(format, 200 * rand() - 100)
    y = sprintf(format, 999900 + 200 * rand())
    height = sprintf("%." int(3 + 3 * rand()) "f", 30 * rand() - 1)
    print x, y, height > "plain.xyz"
    print x "e0", y "e0", height "e0" > "exponents.xyz"
  }
}'
"$PROGRAM" find exponents.xyz --cell 0.1 > expected
"$PROGRAM" find plain.xyz --cell 0.1 -o out
test "$(wc -l < expected)" -gt 50000
cmp expected out

# A scan that's written to during the run is refused, even though its counts stay the same.
rm out err
"$PROGRAM" find flown.las --cell 0.05 -j 1 > out 2> err &
finder=$!
while [ ! -s out ] && [ ! -s err ] && kill -0 "$finder" 2> /dev/null; do touch flown.las; done
if wait "$finder"; then exit 1; fi
grep -q changed err
test ! -s out

# Four workers leave too little room for these tiles, and the message's advice works.
awk 'BEGIN { for (i = 0; i < 60000; i++) print 2 * (i % 250), 2 * int(i / 250), 9 }' > wide.xyz
if STET_CORES=4 "$PROGRAM" find wide.xyz --tile 4 -m 64M 2> err; then exit 1; fi
grep -q 'tiles .* or lower --threads$' err
STET_CORES=4 "$PROGRAM" find wide.xyz --tile 4 -m 64M --threads 1 > out
test "$(wc -l < out)" = 60001

# This limit only allows one worker, however many cores there are, so fewer threads wouldn't help.
if STET_CORES=4 "$PROGRAM" find wide.xyz --cell 0.005 -m 12M 2> err; then exit 1; fi
grep -q 'tiles .* or --cell$' err

# Real vector instructions read elevations as the general parser does, and raising the whole scan
# doesn't change its list, though a tenth of the elevations are halfway between two millimeters.
awk 'function meters(tenths, size) {
  size = tenths < 0 ? -tenths : tenths
  return sprintf("%s%d.%04d", tenths < 0 ? "-" : "", int(size / 10000), size % 10000)
}
BEGIN {
  srand(2)
  for (i = 0; i < 200000; i++) {
    x = sprintf("%.3f", 200 * rand() - 100)
    y = sprintf("%.3f", 200 * rand() - 100)
    tenths = int(4000 * x + 300000 * rand())
    print x, y, meters(tenths) > "coast.xyz"
    print x, y, meters(tenths) "e0" > "exponents.xyz"
    print x, y, meters(tenths + 10000010) > "hills.xyz"
    print x, y, meters(tenths + 88765430) > "peaks.xyz"
  }
}'
"$PROGRAM" find exponents.xyz --elevations --patch 5 -j 1 > expected
test "$(wc -l < expected)" -gt 5000
for scan in coast.xyz hills.xyz peaks.xyz; do
  STET_CORES=8 "$PROGRAM" find "$scan" --elevations --patch 5 --tile 4 > out
  cmp expected out
done

# Real threads find one ground, whatever the order of the points.
"$PROGRAM" find flown.las --elevations -j 1 > expected
test "$(wc -l < expected)" -gt 4000
STET_CORES=8 "$PROGRAM" find shuffled.las --elevations --tile 16 > out
cmp expected out

# An area's list is just the lines of the whole list that are in it.
for options in "" "--elevations" "--cell 0.333 --smooth 5 --radius 9 --tile 16"; do
  "$PROGRAM" find flown.las $options > whole
  for area in 512040.25,6710030.25,512200.75,6710128.25 0,6710100,512128,1e9 -1e9,-1e9,1e9,1e9; do
    awk -F, -v area="$area" 'BEGIN { split(area, side) }
      NR == 1 || ($1 >= side[1] && $2 >= side[2] && $1 < side[3] && $2 < side[4])' whole > expected
    test "$(wc -l < expected)" -gt 100
    for scan in flown.las shuffled.las; do
      STET_CORES=8 "$PROGRAM" find "$scan" $options --area "$area" > out
      cmp expected out
    done
  done
done
