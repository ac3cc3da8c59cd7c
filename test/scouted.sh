#!/bin/sh
# Runs 40 shots on 1 cm cells, where the search drops the most and some arcs are too close to call in
# F32s. scouted.out came from a version that solved every ball and scored every position.
set -eu

shots=$(LC_ALL=C awk 'BEGIN { for (v = 4; v < 24; v += 0.5) printf "--shot %s:%d ", v, (v >= 17 ? 3 : 1) }')

scout() { "$PROGRAM" $shots --cell 0.01 --step 0.02 "$@"; }

for cores in 1 3; do
  export STET_CORES=$cores
  {
    scout
    scout --contact-x 4 --off-net 2
    scout --contact-x 6.5 --height 2.8 --net 2.24 --block-height 2.75
  } > out
  diff out "$(dirname "$0")/scouted.out"
done
