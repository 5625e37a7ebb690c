#!/bin/sh
# Runs the built program, $PROGRAM, on the example. It starts in an empty folder.
set -eu
example=$(dirname "$0")/../example

"$PROGRAM" "$example/bracket.job" "$example/bracket.path" > report
diff "$example/bracket.txt" report

# A path may come down a pipe.
cat "$example/bracket.path" | "$PROGRAM" "$example/bracket.job" /dev/stdin > report
diff "$example/bracket.txt" report

code=0
printf 'tool drill\n900 0 0 0 0 1\n' > far.path
"$PROGRAM" "$example/bracket.job" far.path > report || code=$?
test "$code" = 1
grep -q 'rejected at move 1 (line 2): X 900.0000 is above 250.0000' report
