#!/bin/sh
# Whatever the built program, $PROGRAM, is asked to print, it exits with 3 if the disk is full.
set -eu
voyage=$(dirname "$0")/../examples/cruise.json

for argument in - --calls --help -h; do
  code=0
  "$PROGRAM" "$argument" < "$voyage" > /dev/full 2> err || code=$?
  test "$code" = 3 || { echo "$argument exited with $code"; exit 1; }
  grep -q "^steady-speeds: the output is incomplete" err
done
