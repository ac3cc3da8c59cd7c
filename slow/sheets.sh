#!/bin/sh
# Times full sheets, and then runs one on the finest settings, which takes a minute or two. It needs
# an optimized build, so run `stet build`, and then `PROGRAM=tmp/main slow/sheets.sh`.
set -eu

. "$(dirname "$0")/../test/make_sheet.sh"

for options in "" "--run-speed 0" "--block-width 0 --landing 0" "--net 2.24 --reaction 1"; do
  sheet 200 5 1 | timeout 5 "$PROGRAM" --sheet - $options | grep 'If every set is read'
done

sheet 200 5 1 | "$PROGRAM" --sheet - --cell 0.01 --step 0.01 | grep 'If every set is read'
