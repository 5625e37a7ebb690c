#!/bin/sh
# Checks two million moves at 200 spots, where only the very last move decides.
set -eu
example=$(dirname "$0")/../example

grep -v '^spot' "$example/bracket.job" > job
for x in $(seq 0 199); do echo "spot at$x $x 0 60"; done >> job
{
  echo 'tool face'
  yes '10.5 -20.25 30.125 0 -0.5 0.8660254' | head -n 1999999
  echo '200 0 0 0 -0.5 0.8660254'
} > path

"$PROGRAM" job path --out csv > report
grep -q '^Clamp the part at at0,' report
grep -q '^at50 *positive *0.0000 .* fits$' report
grep -q '^at51 *positive .* move 2000000 (line 2000001): X 251.0000 is above 250.0000$' report
test "$(grep -c 'rejected at move 2000000 ' report)" = 298
test "$(wc -l < csv)" = 2000001

# Pipes are read and written by other code than files are.
cat path | "$PROGRAM" job /dev/stdin --out /dev/stdout > both
cat csv report | cmp - both
