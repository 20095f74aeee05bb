#!/bin/sh
# Runs the built program, $PROGRAM, on the README's examples. It starts in an empty folder.
set -eu
. "$(dirname "$0")/expect_exit.sh"
project=$(cd "$(dirname "$0")/.." && pwd)
valley=$project/examples/valley.txt

# Each block in the README has commands, after "$ ", and what they print. Run them from a folder that
# looks like the project's top, and expect the same text back.
awk '/^```/ { is_inside = !is_inside; next } is_inside' "$project/README.md" > shown
grep -q '^\$ out/grid-order' shown
mkdir -p top/out
ln -s "$PROGRAM" top/out/grid-order
ln -s "$project/examples" top/examples
sed -n 's/^\$ //p' shown | while read -r command; do
  echo "\$ $command"
  (cd top && sh -c "$command" 2>&1) || true  # The exit codes are checked below.
done | diff shown -

expect_exit 0 "$valley" --save order
test "$(xargs < order)" = 'Village Windfarm Pass Ridge Harbor Quay Shore Crossing Mill Market Works'
expect_exit 1 "$valley" --order order --cases "$project/examples/cases.txt"

expect_exit 1 "$valley" --tolerance 0
expect_exit 2 missing

cp "$valley" network
ln -s network link
expect_exit 2 network --save link
cmp "$valley" network
