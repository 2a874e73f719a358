#!/bin/sh
# Runs the built program, $PROGRAM, on the example that README.md shows.
set -e

examples=$(dirname "$0")/../examples
"$PROGRAM" "$examples/shuttle.json" > out
grep -qx 'Waiting: none for any guest.' out
grep -q 'Leave .* here, for ' out

"$PROGRAM" --help > out
grep -q usage out

# A plan that couldn't be written out mustn't pass for a whole one.
if [ -w /dev/full ]; then
  code=0
  "$PROGRAM" "$examples/shuttle.json" > /dev/full 2> errors || code=$?
  test "$code" = 3
  grep -q 'the output is incomplete' errors
fi
