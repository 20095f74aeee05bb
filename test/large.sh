#!/bin/sh
# Runs the built program, $PROGRAM, on large networks, and checks its answers without its help.
set -eu
. "$(dirname "$0")/expect_exit.sh"

# Each network's only reference is its first junction, 0.
check() {
  expect_exit 0 "$1" --flows --save order

  awk '$1 == "junction" && $2 != 0 { print $2 }' "$1" > expected
  sort -n order | cmp - expected

  # Both orders' flows balance at every junction, as far as their six printed places can show.
  awk '
    NR == FNR { if ($1 == "junction") by_old[$2] = by_new[$2] = $3; next }
    FNR == 1 { next }
    NF == 0 { exit }
    { by_old[$1] -= $3; by_old[$2] += $3; by_new[$1] -= $4; by_new[$2] += $4 }
    END {
      for (junction in by_old) {
        if (junction != 0 && (by_old[junction] ^ 2 > 1e-10 || by_new[junction] ^ 2 > 1e-10)) {
          print "junction " junction " does not balance"
          exit 1
        }
      }
    }' "$1" out
}

# A continent's grid: 90,000 junctions on a lattice, with five lines for every four junctions.
awk -v side=300 'BEGIN {
  seed = 1
  for (i = 0; i < side * side; i++) {
    seed = seed * 16807 % 2147483647
    print "junction", i, seed % 101 - 50
    reactance = (1 + seed % 299) / 1000
    goes_west = i % side > 0 && (i < side || seed % 4 != 0)
    goes_north = i >= side && (i % side == 0 || seed % 4 == 0 || seed % 3 == 0)
    if (goes_west) print "line", i, i - 1, reactance
    if (goes_north) print "line", i, i - side, reactance
  }
}' > continent
check continent

# Cases in the order that was just saved. Each takes out a different 1% of the lines, which cuts
# parts off, and the last changes nothing.
awk 'BEGIN { n = 0 } $1 == "line" { ends[n++] = $2 " " $3 } END {
  for (c = 0; c < 5; c++) {
    print "case", c "\npower", c + 1, 500
    for (i = c; i < n; i += 100) print "out", ends[i]
  }
  print "case quiet"
}' continent > cases
expect_exit 1 --order order --cases cases --flows continent

# In each block, the islands hold every junction, all but their references balance as far as three
# places can show, and the operations are no more than the base's.
awk '
  function refuse(why) { print "block " blocks ": " why; failed = 1; exit 1 }
  function end_block() {
    if (held != 90000) refuse("its islands hold " held " junctions")
    for (j in surplus) if (surplus[j] ^ 2 > 0.003 ^ 2 && !(j in is_reference)) refuse(j " does not balance")
  }
  NR == FNR { if ($1 == "junction") power[$2] = $3; next }
  { gsub(/[:,]/, "") }
  $1 == "Base" { base_operations = $(NF - 1) }
  $1 == "Base" || $1 == "Case" {
    blocks++
    if ($(NF - 1) + 0 > base_operations + 0) refuse("it costs more than the base")
    held = 0
    split("", is_reference)
    for (j in power) surplus[j] = power[j]
    if ($1 == "Case" && $2 != "quiet") surplus[$2 + 1] = 500
  }
  $1 == "Island" { is_reference[$2]; held += $3 }
  $1 == "Line" { surplus[$2] -= $4; surplus[$3] += $4 }
  NF == 0 { end_block() }
  END { if (failed) exit 1; end_block(); if (blocks != 7) refuse("there should be 7") }' continent out

sed -n '2,/^$/p' out | grep . > base
sed '1,/^Case quiet/d' out | cmp - base

# Replacing every line by a new one just like it changes nothing but their names. This is slow if
# each `in` looks at all the others.
awk 'BEGIN { print "case rebuilt" } $1 == "line" { print "in", $2, $3, $4 "\nout", $2, $3 }' continent > cases
expect_exit 0 --order order --cases cases --flows continent
sed '/^  Line/s/:/ new:/' base > expected
sed '1,/^Case rebuilt/d' out | cmp - expected

# One hub with 200,000 spokes, which is slow if each step looks at all of the hub's connections.
awk 'BEGIN {
  print "junction 0 0\njunction 1 0\nline 0 1 0.01"
  for (i = 2; i < 200002; i++) print "junction", i, i % 3 - 1 "\nline", 1, i, 0.1
}' > hub
check hub
grep -q '^Extra terms counted  *0  *0$' out

# 200,000 parallel lines, which is slow if finding each one's number looks at all the others.
awk 'BEGIN { print "junction a 0\njunction b -100000"; for (i = 0; i < 200000; i++) print "line a b 1" }' > bundle
awk 'BEGIN { print "case half"; for (i = 1; i < 200000; i += 2) print "out b a", i }' > cases
echo b > order
expect_exit 0 --order order --cases cases --flows bundle
test "$(tail -n 1 out)" = '  Line a b 200000: 1.000 MW'
