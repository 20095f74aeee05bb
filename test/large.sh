#!/bin/sh
# Runs the built program, $PROGRAM, on large networks, and checks its answers without its help.
set -eu

# Each network's only reference is its first junction, 0.
check() {
  "$PROGRAM" "$1" --flows --save order > out

  awk '$1 == "junction" && $2 != 0 { print $2 }' "$1" > expected
  sort -n order | cmp - expected

  # Both orders' flows balance at every junction, as far as their six printed places can show.
  awk '
    NR == FNR { if ($1 == "junction") by_old[$2] = by_new[$2] = $3; next }
    FNR == 1 { next }
    NF == 0 { exit }
    { by_old[$1] -= $3; by_old[$2] += $3; by_new[$1] -= $4; by_new[$2] += $4 }
    END {
      for (junction in by_old) {
        if (junction != 0 && (by_old[junction] ^ 2 > 1e-10 || by_new[junction] ^ 2 > 1e-10)) {
          print "junction " junction " does not balance"
          exit 1
        }
      }
    }' "$1" out
}

# A continent's grid: 90,000 junctions on a lattice, with five lines for every four junctions.
awk -v side=300 'BEGIN {
  seed = 1
  for (i = 0; i < side * side; i++) {
    seed = seed * 16807 % 2147483647
    print "junction", i, seed % 101 - 50
    reactance = (1 + seed % 299) / 1000
    goes_west = i % side > 0 && (i < side || seed % 4 != 0)
    goes_north = i >= side && (i % side == 0 || seed % 4 == 0 || seed % 3 == 0)
    if (goes_west) print "line", i, i - 1, reactance
    if (goes_north) print "line", i, i - side, reactance
  }
}' > continent
check continent

# One hub with 200,000 spokes, which is slow if each step looks at all of the hub's connections.
awk 'BEGIN {
  print "junction 0 0\njunction 1 0\nline 0 1 0.01"
  for (i = 2; i < 200002; i++) print "junction", i, i % 3 - 1 "\nline", 1, i, 0.1
}' > hub
check hub
grep -q '^Extra terms counted  *0  *0$' out
