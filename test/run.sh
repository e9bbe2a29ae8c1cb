#!/bin/sh
# Runs the built program, $PROGRAM, on the examples, on a wrong plan and with a full disk.
set -eu
examples=$(dirname "$0")/../examples

"$PROGRAM" "$examples/backyard.json" > out
diff "$examples/backyard.txt" out

"$PROGRAM" "$examples/stores.json" --weather "$examples/winter.csv" > out
diff "$examples/stores.txt" out

code=0
sed 's/15000/1/' "$examples/backyard.json" | "$PROGRAM" - > out 2> err || code=$?
test "$code" = 1
test ! -s out
grep -qF 'colony.bees must be' err

# Not every system has this device, on which every write fails.
if [ -c /dev/full ]; then
  code=0
  "$PROGRAM" "$examples/backyard.json" > /dev/full 2> err || code=$?
  test "$code" = 3
  grep -qF 'the output is incomplete' err
fi
