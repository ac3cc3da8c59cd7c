#!/bin/sh
# Runs the finest grid with the finest step, and the ends of the other ranges. The program checks
# its search against its map on every run, so this tries the real instructions too.
set -eu

# Runs the program on the finest grid, and checks that the four counts total it.
run_finest() {
  "$PROGRAM" --cell 0.01 "$@" > out
  total=$(tr -d , < out | awk '/ cells? / && !/total/ { sum += $(NF - 3) } END { print sum }')
  test "$total" = 640000
}

run_finest --step 0.01
grep -q 'The best of 513,922,401 positions' out
finest=$(awk '/^Weighted/ { print $4 }' out)

# These positions are among those above, so none of them can be better.
run_finest --step 0.5
awk -v finest="$finest" '/^Weighted/ { exit !($4 >= finest) }' out

# The two calls share them out, with those at 1.5 m in both, so one of them has the best.
run_finest --step 0.01 --call line
grep -q 'The best of 96,881,751 positions' out
mv out line
run_finest --step 0.01 --call angle
grep -q 'The best of 417,682,251 positions' out
test "$(awk '/^Weighted/ { print $4 }' line out | sort -n | head -n 1)" = "$finest"

run_finest --contact-x -3 --off-net 11 --height 0 --net 0 --shot 14.7:1000000 --shot 100 \
  --reach 3 --run-speed 15 --reaction 0 --landing 0 --block-width 8 --block-height 5
grep -q 'Weighted open area: 0.00 m²' out

run_finest --contact-x 11 --off-net 0 --height 5 --shot 0.001 --reach 0 --run-speed 0
grep -q 'unreachable 640,000 cells' out
