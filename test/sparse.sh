#!/bin/sh
# Checks README.md's table of sparse scans, on the made-up estate thinned at random.
set -eu

if ! command -v python3 > /dev/null; then
  echo "python3 is needed to thin the scan" > "$SKIP_FILE"
  exit 0
fi

"$PROGRAM" plant -o 16.las
python3 -c '
import random
scan = open("16.las", "rb").read()
for density in 4, 2, 1:
    draw = random.Random(density).random
    kept = [scan[at:at + 20] for at in range(227, len(scan), 20) if draw() < density / 16]
    with open(f"{density}.las", "wb") as thin:
        thin.write(scan[:107] + len(kept).to_bytes(4, "little") + scan[111:227] + b"".join(kept))'

# Usage: check POINTS_PER_SQUARE_METER TREES REPEATS WARNINGS [OPTION...]
# The pines are planted 4 m apart, and a repeat is a further tree that's nearest to the same one.
check() {
  density=$1
  expected="$2 $3 $4"
  shift 4
  for division in "" "--tile 64 -m 12M"; do
    "$PROGRAM" find "$density.las" "$@" $division > trees 2> err
    counts=$(awk -F, 'NR > 1 { repeats += (seen[int($1 / 4 + 0.5), int($2 / 4 + 0.5)]++ > 0) }
      END { print NR - 1, repeats }' trees)
    actual="$counts $(wc -l < err)"
    echo "$density.las $* $division: $actual"
    test "$actual" = "$expected"
    test ! -s err || grep -q 'sparse.*--cell' err
  done
}

check 16 53340 4 0
check 4 62903 8645 1
check 4 52626 1360 0 --cell 0.6
check 2 120122 65097 1
check 2 45496 1721 0 --cell 0.85 --smooth 0
check 2 55039 3600 1 --radius 3
check 1 181659 126438 1
check 1 51588 9212 0 --cell 1.5 --smooth 0 --radius 1
check 1 48059 2368 1 --radius 4
