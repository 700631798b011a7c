#!/bin/sh
# Runs the built program on data that's larger and deeper than any real data set.
set -eu

# 5,000 taxa with 200 of 1,000 characters each. Every character controls the one before it.
awk 'BEGIN {
  print "*DEPENDENT CHARACTERS"
  for (c = 2; c <= 1000; c++) print c ",1/3:" c - 1
  print "*CHARACTER LIST"
  for (c = 1; c <= 1000; c++) print "#" c ". part" c "/ 1. none/ 2. small/ 3. lost/"
  print "*ITEM DESCRIPTIONS"
  for (t = 1; t <= 5000; t++) {
    printf "# Taxon %d/ 1000,%s", t, t == 5000 ? "1" : "2"
    for (c = 1; c < 200; c++) printf " %d,1-3<a/b>", c
    print ""
  }
}' > many
"$PROGRAM" --width 0 many > out 2> err
test "$(grep -c 'Part199 none to small to lost (a/b). Part1000 small.$' out)" = 4999
test "$(tail -n 1 out)" = '  Part1000 none.'
test "$(grep -c 'warning: Taxon 5000: omitted' err)" = 199
mv out whole

# The same taxa, with a paragraph for each character and a heading for every ten.
awk 'BEGIN {
  print "*NEW PARAGRAPHS AT CHARACTERS 1-1000 *EXCLUDE CHARACTERS 191 *EXCLUDE ITEMS 2-10"
  print "*ITEM SUBHEADINGS"
  for (c = 991; c >= 1; c -= 10) print "#" c ". From " c "/"
}' > flora
"$PROGRAM" many flora > out 2> err
test "$(grep -c '^  From 191\. Part192 none' out)" = 4990
test "$(grep -c '^  From' out)" = $((4990 * 21 + 1))
test "$(grep -c '^  ' out)" = $((4990 * 199 + 1))
test "$(grep -c 'warning: Taxon 5000: omitted' err)" = 198

# Half of them, each by its name.
awk 'BEGIN { for (t = 1; t <= 2500; t++) print "--taxon=Taxon " t }' > names
(IFS='
' && "$PROGRAM" --width 0 $(cat names) many > out 2> err)
head -n 7499 whole | cmp - out
test ! -s err

# A comment that's nested a million deep, and then 200,000 comments in a row.
awk 'BEGIN {
  printf "*CHARACTER LIST #1. wings/ 1. red/ 2. blue/ *ITEM DESCRIPTIONS # Deep/ 1,1"
  for (i = 0; i < 1000000; i++) printf "</"
  for (i = 0; i < 1000000; i++) printf "2>"
  for (i = 0; i < 200000; i++) printf " <,2>"
}' > deep
"$PROGRAM" deep > out
grep -q 'Wings red' out
test "$(grep -c blue out)" = 0

# A skipped directive takes in 200,000 taxa, of which every other one has no closing slash.
awk 'BEGIN {
  print "*CHARACTER LIST #1. wings/ 1. red/ 2. blue/ *ITEM DESCRIPTIONS # Read/ 1,1 *PRINT WIDTH"
  for (t = 1; t <= 100000; t++) print "# Lost " t "/ 1,2\n# Unfinished 1,2"
}' > lost
"$PROGRAM" lost > out 2> err
test "$(grep -c 'is part of a \*PRINT WIDTH' err)" = 200000
grep -q '^lost:200000: warning: the taxon Lost 100000 is' err

# The 5,000 taxa again, with four million marks. The warnings keep their lines too.
sed 's|,1-3<a/b>|,\\b{}1-3\\b0{}<\\u97?/b>\\u10?|g' many > marked
test "$(grep -c 'u97' marked)" = 5000
"$PROGRAM" --width 0 marked > out 2> err
cmp whole out
test "$(grep -c '^marked:7002: warning: Taxon 5000: omitted' err)" = 199

# A million backslashes that begin no mark, and a code with a million leading zeros.
awk 'BEGIN {
  printf "*CHARACTER TYPES 1,TE *CHARACTER LIST #1. notes/ *ITEM DESCRIPTIONS # Long/ 1<"
  for (i = 0; i < 1000000; i++) printf "\\u1"
  printf " \\u"
  for (i = 0; i < 1000000; i++) printf "0"
  print "246?>"
}' > long
"$PROGRAM" --width 0 long > out
test "$(tr -cd '\\' < out | wc -c)" -eq 1000000
grep -q 'u1 ö\.$' out

# A feature with 200,000 comments to leave out, and a text with as many remarks. Each remark has two
# signs, and a bracket that looks like one.
awk 'BEGIN {
  printf "*CHARACTER TYPES 2,TE *CHARACTER LIST #1. n-x"
  for (i = 0; i < 200000; i++) printf " (<a> b <c>:)"
  print "/ 1. red/ #2. notes/ *ITEM DESCRIPTIONS # Signed/ 1,1 2<text>"
  for (i = 0; i < 200000; i++) print "<\\u62?\\u62?<a >5>"
}' > signs
"$PROGRAM" --width 0 signs > out 2> err
grep -q '^  n-x (b:) .* red\. Notes: text (' out
test "$(grep -o -F '(b:)' out | wc -l)" -eq 200000
test "$(grep -o -F '(>>(a )5)' out | wc -l)" -eq 200000
test "$(grep -c 'closes a comment' err)" = 200000
grep -q '^signs:200001: warning' err
