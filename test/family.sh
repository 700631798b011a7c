#!/bin/sh
# Runs the built program on a large family. Character 1 is the genus, with 700 states, and each genus
# has three characters of its own. The time limit leaves room for a slow machine.
set -eu

awk 'BEGIN {
  print "*CHARACTER LIST #1. genus/"
  for (g = 1; g <= 700; g++) print g ". G" g "/"
  for (c = 2; c <= 2101; c++) print "#" c ". part" c "/ 1. red/ 2. blue/"
}' > chars

awk 'BEGIN {
  print "*APPLICABLE CHARACTERS"
  for (g = 1; g <= 700; g++) print "1," g ":" 3 * g - 1 "-" 3 * g + 1
}' > applicable

# The same rules, by the other genera that rule out each one's characters.
awk 'BEGIN {
  print "*DEPENDENT CHARACTERS"
  for (g = 1; g <= 700; g++) {
    if (g > 1) print "1,1-" g - 1 ":" 3 * g - 1 "-" 3 * g + 1
    if (g < 700) print "1," g + 1 "-700:" 3 * g - 1 "-" 3 * g + 1
  }
}' > dependent

# And by the other characters that each genus rules out.
awk 'BEGIN {
  print "*INAPPLICABLE CHARACTERS"
  for (g = 1; g <= 700; g++) {
    if (g > 1) print "1," g ":2-" 3 * g - 2
    if (g < 700) print "1," g ":" 3 * g + 2 "-2101"
  }
}' > inapplicable

# Writes 11,000 species. The argument codes the genus, with G for its own and N for the next one.
write_items() {
  awk -v coding="$1" 'BEGIN {
    print "*ITEM DESCRIPTIONS"
    for (t = 0; t < 11000; t++) {
      g = t % 700 + 1
      genus = coding
      sub(/G/, g, genus)
      sub(/N/, g < 700 ? g + 1 : g, genus)
      print "# T" t "/", genus, 3 * g ",1"
    }
  }' > items
}

# Each species codes only what its genus allows, so the rules change nothing.
expect_quick() {
  rules=$1
  shift
  "$PROGRAM" "$@" chars > expected
  timeout 20 "$PROGRAM" "$@" chars "$rules" > out 2> err || { echo "$rules $*: exit code $?"; exit 1; }
  cmp expected out
  test ! -s err
}

write_items 1,G
expect_quick applicable --taxon T5 items
for rules in applicable dependent inapplicable; do expect_quick $rules items; done

# However the genus is coded, or left open, its other states mustn't cost time.
for coding in 1,G/N 1,G-N 1,-/G 1,U 1,V ''; do
  write_items "$coding"
  expect_quick applicable items
done

# A species that codes another genus's character still loses just that, with a warning.
write_items '1,G 2101,2'
timeout 20 "$PROGRAM" chars applicable items > out 2> err
test "$(grep -c '\. Part[0-9]* red\.' out)" = 11000
test "$(grep -c 'Part2101 blue' out)" = 15
test "$(grep -c "omitted character 2101 .* by character 1 'genus'" err)" = 10985
