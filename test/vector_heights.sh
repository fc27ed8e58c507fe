#!/bin/sh
# Real vector instructions read lines of many shapes as the general parser does, which is given the
# same numbers with exponents.
set -eu

awk 'BEGIN {
  srand(1)
  for (i = 0; i < 200000; i++) {
    format = "%." int(i / 40000) "f"
    x = sprintf(format, 200 * rand() - 100)
    y = sprintf(format, 999900 + 200 * rand())
    height = sprintf("%." int(3 + 3 * rand()) "f", 30 * rand() - 1)
    print x, y, height > "plain.xyz"
    print x "e0", y "e0", height "e0" > "exponents.xyz"
  }
}'
"$PROGRAM" find exponents.xyz --cell 0.1 > expected
"$PROGRAM" find plain.xyz --cell 0.1 -o out
test "$(wc -l < expected)" -gt 50000
cmp expected out
