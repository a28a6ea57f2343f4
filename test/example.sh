#!/bin/sh
# Runs the built program, $PROGRAM, on the example in README.md.
set -eu
examples=$(dirname "$0")/../examples

"$PROGRAM" "$examples/cruise.json" > out
diff "$(dirname "$0")/cases/cruise.txt" out

code=0
sed 's/"miles": 245/"miles": 900/' "$examples/cruise.json" | "$PROGRAM" > out 2> err || code=$?
test "$code" = 1
test ! -s out
grep -q "leg 2, to Lisbon, can't be sailed" err
