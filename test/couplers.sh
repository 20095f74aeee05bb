#!/bin/sh
# Runs the built program, $PROGRAM, on large networks with couplers, whose rounding errors add up.
# Each is fed by one line from Dam, so that line's flow is known, and it's just over its rating.
set -eu
. "$(dirname "$0")/expect_exit.sh"

hub() {
  awk -v coupler="$1" 'BEGIN {
    print "junction Dam 0\njunction Hub 0\nline Dam Hub 0.1 9999.7"
    for (i = 0; i < 10000; i++) {
      print "junction a" i, 0 "\njunction b" i, -1
      print "line Hub a" i, 0.3 "\nline a" i, "b" i, coupler
    }
  }' > net
}

lattice() {
  awk -v coupler="$1" 'BEGIN {
    print "junction Dam 0\nline Dam 0 0.01 48399.995"
    seed = 1
    for (i = 0; i < 48400; i++) {
      seed = seed * 16807 % 2147483647
      print "junction", i, -1
      reactance = seed % 5 ? (1 + seed % 299) / 1000 : coupler
      if (i % 220 && (i < 220 || seed % 4)) print "line", i, i - 1, reactance
      if (i >= 220 && (i % 220 == 0 || seed % 4 == 0 || seed % 3 == 0)) print "line", i, i - 220, reactance
    }
  }' > net
}

# Takes the exit code, a line that has to be printed, and the options.
expect_line() {
  exit_code=$1 expected_line=$2
  shift 2
  expect_exit "$exit_code" "$@" net
  if ! grep -qxF "$expected_line" out err; then
    echo "$*: expected \"$expected_line\", but got: $(cat out err)"
    exit 1
  fi
}

doubt="its flows don't balance closely enough to trust the line from Dam to"
no_verdict="grid-order: the old order fails, so there's nothing to compare with:"

# The flow from Dam is 0.0004 MW out.
hub 1e-6
expect_line 0 'The new order is adopted.' --save order
expect_line 1 '  Line Dam Hub: 10000.000 MW, over its rating of 9999.700' --order order

# It's 0.4 MW out, and then 6 MW.
hub 1e-9
expect_line 3 "$no_verdict $doubt Hub" --save order
expect_line 3 "Base fails: $doubt Hub" --order order
hub 1e-10
expect_line 3 "Base fails: $doubt Hub" --order order --tolerance 0.01

# In the old order it's 0.0002 MW out, and then 0.011 MW. --tolerance 0 saves that order.
lattice 1e-4
expect_line 1 'The old order is kept, because the flows differ by more than the tolerance.' --save order --tolerance 0
expect_line 1 '  Line Dam 0: 48400.000 MW, over its rating of 48399.995' --order order
lattice 1e-6
expect_line 3 "Base fails: $doubt 0" --order order
