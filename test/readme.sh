#!/bin/sh
# Runs the README's examples from the project's top, and looks for each line that it shows.
set -eu

top=$(dirname "$0")/..

cat "$top/scouted.txt" > printed
sed -n -e 's/^    tmp\/main\([^#]*\).*/\1/p' -e 's/.*`tmp\/main \([^`]*\)`.*/\1/p' "$top/README.md" > examples
while read -r arguments; do
  (cd "$top" && "$PROGRAM" $arguments) >> printed
done < examples

awk '/^```/ { is_shown = !is_shown; next } is_shown' "$top/README.md" > shown
test -s shown
if grep -vxFf printed shown; then exit 1; fi
