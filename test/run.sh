#!/bin/sh
# Tests the output and exit codes of the built program, $PROGRAM. It runs in an empty folder.
set -eu

printf '127.8 10.1 21.4\n-20.3 -0.1 17.25\n128.2 10.1 21.4\n' > grove.xyz
printf 'x,y,height\n-20.250,-0.250,17.25\n127.750,10.250,21.40\n' > expected
"$PROGRAM" find grove.xyz > out
diff expected out

# A pipe can't be read twice, and mustn't pass for an empty scan.
code=0
cat grove.xyz | "$PROGRAM" find /dev/stdin > out 2> err || code=$?
test "$code" = 1
test ! -s out

# Real threads give one list, whatever the order of the points and the size of the tiles.
"$PROGRAM" plant -o flown.las --width 300
"$PROGRAM" plant -o shuffled.las --width 300 --shuffled
"$PROGRAM" find flown.las -j 1 > expected
test "$(wc -l < expected)" -gt 4000
for scan in flown.las shuffled.las; do
  for tile in 4 16 256; do
    STET_CORES=8 "$PROGRAM" find "$scan" --tile "$tile" -o out
    cmp expected out
  done
done

# A scan that's written to during the run is refused, even though its counts stay the same.
rm out err
"$PROGRAM" find flown.las --cell 0.05 -j 1 > out 2> err &
finder=$!
while [ ! -s out ] && [ ! -s err ] && kill -0 "$finder" 2> /dev/null; do touch flown.las; done
if wait "$finder"; then exit 1; fi
grep -q changed err
test ! -s out
