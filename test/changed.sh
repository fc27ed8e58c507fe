#!/bin/sh
# A scan that's written to during the run is refused, even though its counts stay the same.
set -eu

"$PROGRAM" plant -o flown.las --width 300
"$PROGRAM" find flown.las --cell 0.05 -j 1 > out 2> err &
finder=$!
while [ ! -s out ] && [ ! -s err ] && kill -0 "$finder" 2> /dev/null; do touch flown.las; done
if wait "$finder"; then exit 1; fi
grep -q changed err
test ! -s out
