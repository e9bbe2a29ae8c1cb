#!/bin/sh
# Runs the built program, $PROGRAM, on the example plan and on a wrong one.
set -eu
examples=$(dirname "$0")/../examples

"$PROGRAM" "$examples/backyard.json" > out
diff "$examples/backyard.txt" out

code=0
sed 's/15000/1/' "$examples/backyard.json" | "$PROGRAM" - > out 2> err || code=$?
test "$code" = 1
test ! -s out
grep -qF 'colony.bees must be' err
