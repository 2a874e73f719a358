#!/bin/sh
# Runs the built program, $PROGRAM, on the example that README.md shows.
set -e

examples=$(dirname "$0")/../examples
"$PROGRAM" "$examples/shuttle.json" > out
grep -qx 'Waiting: none for any guest.' out
grep -q 'Leave .* here, for ' out

"$PROGRAM" --help > out
grep -q usage out
