#!/bin/sh
# A scan with too many tiles is refused, with advice that suits the number of workers.
set -eu

# Four workers leave too little room for these tiles, and the message's advice works.
awk 'BEGIN { for (i = 0; i < 60000; i++) print 2 * (i % 250), 2 * int(i / 250), 9 }' > wide.xyz
if STET_CORES=4 "$PROGRAM" find wide.xyz --tile 4 -m 64M 2> four_workers; then exit 1; fi
grep -q 'tiles .* or lower --threads$' four_workers
STET_CORES=4 "$PROGRAM" find wide.xyz --tile 4 -m 64M --threads 1 > out
test "$(wc -l < out)" = 60001

# This limit only allows one worker, however many cores there are, so fewer threads wouldn't help.
if STET_CORES=4 "$PROGRAM" find wide.xyz --cell 0.005 -m 12M 2> one_worker; then exit 1; fi
grep -q 'tiles .* or --cell$' one_worker
