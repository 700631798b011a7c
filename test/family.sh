#!/bin/sh
# Runs the built program on a large family. Character 1 is the genus, with 700 states, and each genus
# has three characters of its own. The time limit leaves room for a slow machine.
set -eu

awk 'BEGIN {
  print "*CHARACTER LIST #1. genus/"
  for (g = 1; g <= 700; g++) print g ". G" g "/"
  for (c = 2; c <= 2101; c++) print "#" c ". part" c "/ 1. red/ 2. blue/"
}' > chars

awk 'BEGIN {
  print "*APPLICABLE CHARACTERS"
  for (g = 1; g <= 700; g++) print "1," g ":" 3 * g - 1 "-" 3 * g + 1
}' > applicable

awk 'BEGIN {
  print "*ITEM DESCRIPTIONS"
  for (t = 0; t < 11000; t++) { g = t % 700 + 1; print "# T" t "/ 1," g, 3 * g ",1" }
}' > items

# Each species codes only what its genus allows, so the rules change nothing.
expect_quick() {
  rules=$1
  shift
  "$PROGRAM" "$@" chars > expected
  timeout 20 "$PROGRAM" "$@" chars "$rules" > out 2> err || { echo "$rules $*: exit code $?"; exit 1; }
  cmp expected out
  test ! -s err
}

expect_quick applicable items
expect_quick applicable --taxon T5 items
