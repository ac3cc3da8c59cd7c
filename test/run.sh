#!/bin/sh
# Tests the output and exit codes of the built program, $PROGRAM. It runs in an empty folder.
set -eu

"$PROGRAM" > out
grep -q 'The best of 531,441 positions' out
grep -q 'total  *25,600 cells  64.00 m²' out

"$PROGRAM" --help > out
grep -q usage out

code=0
"$PROGRAM" --blocker 9 2> err || code=$?
test "$code" = 2
grep -q 'from 0 to 8 m' err

# Whatever it was asked to print, output that's lost is reported, and exits with 1.
for arguments in "--cell 1" --help -h; do
  code=0
  "$PROGRAM" $arguments > /dev/full 2> err || code=$?
  test "$code" = 1
  grep -q 'open-sand: output was lost' err
done
