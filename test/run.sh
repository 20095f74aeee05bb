#!/bin/sh
# Runs the built program, $PROGRAM, on the README's example. It starts in an empty folder.
set -eu
. "$(dirname "$0")/expect_exit.sh"
valley=$(dirname "$0")/../examples/valley.txt

expect_exit 0 "$valley" --save order
diff - out <<END
13 junctions, 14 lines, 2 islands

                       Old order  New order
Extra terms predicted          3          1
Extra terms counted            3          1
Operations                    67         57

Largest difference in a flow: 8.53e-14 MW, from Market to Works
Tolerance: 0.001 MW
The new order is adopted.
END
test "$(xargs < order)" = 'Village Windfarm Pass Ridge Harbor Quay Shore Crossing Mill Market Works'

expect_exit 1 "$valley" --tolerance 0
expect_exit 2 missing

cp "$valley" network
ln -s network link
expect_exit 2 network --save link
cmp "$valley" network
