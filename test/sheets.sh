#!/bin/sh
# Runs the largest sheets that the limits allow. slow/sheets.sh times them.
set -eu

. "$(dirname "$0")/make_sheet.sh"

# Checks that the four counts total this many cells, and that each of 200 sets does as well at its
# own best.
check() {
  test "$(tr -d , < out | awk '/ cells? / && !/total/ { n += $(NF - 3) } END { print n }')" = "$1"
  test "$(awk '/^set-/ && $5 <= $3' out | wc -l)" -eq 200
}

sheet 200 5 1 > five.txt
"$PROGRAM" --sheet five.txt > out
check 25600

# The order of the lines and the number of cores change only the order of the rows.
sort -r five.txt | STET_CORES=3 "$PROGRAM" --sheet - | sort > reordered
sort out | diff - reordered

"$PROGRAM" --sheet five.txt --call line --cell 0.1 > out
check 6400

"$PROGRAM" --sheet five.txt --cell 0.01 --step 0.01 --blocker 4 --defender 4 5 > out
check 640000

sheet 200 5000 1000000 > million.txt
"$PROGRAM" --sheet million.txt --cell 4 --step 4 > out
check 4

# Under a net that's above every line, each gets its warning.
"$PROGRAM" --sheet million.txt --cell 4 --step 4 --net 5 > low 2> err
test "$(awk '$4 == NR ":" && $5 == "warning:"' err | wc -l)" -eq 200

# The endings change nothing in a sheet that's read in many chunks.
tr '\n' '\r' < million.txt | "$PROGRAM" --sheet - --cell 4 --step 4 | diff out -

code=0
sed '$ s/$/ 20/' million.txt | "$PROGRAM" --sheet - > out 2> err || code=$?
test "$code" = 2
test ! -s out
grep -q 'line 200: .*at most a million shots' err
