#!/bin/sh
# Tests the output and exit codes of the built program, $PROGRAM. It runs in an empty folder.
set -eu

"$PROGRAM" > out
grep -q 'The best of 531,441 positions' out
grep -q 'total  *25,600 cells  64.00 m²' out

"$PROGRAM" --help > out
grep -q usage out

code=0
"$PROGRAM" --blocker 9 2> err || code=$?
test "$code" = 2
grep -q 'from 0 to 8 m' err

# Whatever it was asked to print, output that's lost is reported, and exits with 1.
for arguments in "--cell 1" --help -h; do
  code=0
  "$PROGRAM" $arguments > /dev/full 2> err || code=$?
  test "$code" = 1
  grep -q 'open-sand: output was lost' err
done

# A warning comes after the report, even where the two share a file.
echo 'pin 1.5 3.1 0.8 20' > low.txt
"$PROGRAM" --sheet low.txt > both 2>&1
tail -n 2 both | head -n 1 | grep -q '^If every set is read'
tail -n 1 both | grep -q '^open-sand: --sheet: line 1: warning: HEIGHT is below the net'

# Losing the warning doesn't change the exit code, and a report that's lost has no warning.
"$PROGRAM" --sheet low.txt > out 2> /dev/full
code=0
"$PROGRAM" --sheet low.txt > /dev/full 2> err || code=$?
test "$code" = 1
test "$(wc -l < err)" -eq 1
grep -q 'open-sand: output was lost' err
