#!/bin/sh
# Checks three million APT records, which make over nine million moves. Only the last one decides.
set -eu
example=$(dirname "$0")/../example

grep -v '^spot' "$example/bracket.job" > job
printf 'spot near 0 0 60\nspot far 51 0 60\n' >> job
{
  echo 'LOADTL/face'
  yes 'GOTO/40,0,30.125,0,-0.5,0.8660254' | head -n 1000000
  yes 'CIRCLE/0,0,0,0,0,1,40
GOTO/40,0,30' | head -n 30000
  echo 'CYCLE/DRILL,DEPTH,10,CLEAR,2'
  yes 'GOTO/10.5,-20.25,30
RAPID' | head -n 2000000
  printf 'CYCLE/OFF\nGOTO/200,0,$\n0\nFINI\n'
} > apt

timeout 60 "$PROGRAM" job apt --apt > report
grep -q '^Clamp the part at near,' report
grep -q '^far *positive .* move 9400001 (line 3030004): X 251.0000 is above 250.0000$' report

cat apt | "$PROGRAM" job /dev/stdin --apt | cmp - report
