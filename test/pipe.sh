#!/bin/sh
# The built program lists a small scan from a file, and refuses the same scan from a pipe.
set -eu

printf '127.8 10.1 21.4\n-20.3 -0.1 17.25\n128.2 10.1 21.4\n' > grove.xyz
printf 'x,y,height\n-20.250,-0.250,17.25\n127.750,10.250,21.40\n' > expected
"$PROGRAM" find grove.xyz > out
diff expected out

# A pipe can't be read twice, and mustn't pass for an empty scan.
code=0
cat grove.xyz | "$PROGRAM" find /dev/stdin > piped 2> err || code=$?
test "$code" = 1
test ! -s piped
