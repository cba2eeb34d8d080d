#!/bin/sh
# Runs the built program, $PROGRAM, on a floor far larger than a house: 100 rooms of small tiles.
set -eu

awk 'BEGIN {
  print "tile 100x100\njoint 2\nbox 50\npattern third\ngrain plain"
  for (i = 0; i < 10; i++) for (j = 0; j < 10; j++) {
    x = i * 4111; y = j * 3517
    printf "room r%d%d %d,%d 4000x3400\n", i, j, x, y
    printf "cabinet c%d%d %d,%d 1000x600\n", i, j, x, y
    if (i < 9) printf "door e%d%d %d,%d 111x800\n", i, j, x + 4000, y + 1000 + 37 * i
    if (j < 9) printf "door n%d%d %d,%d 800x117\n", i, j, x + 1600 + 41 * j, y + 3400
  }
}' > block.plan
"$PROGRAM" block.plan --svg block.svg > report

# 100 rooms less their cabinets, and 90 doorways each way.
grep -q '^  Floor 1,316,416,000 mm2 ' report
grep -q '</svg>$' block.svg

# The cut list numbers as many pieces and tiles as the shopping list counts.
counted=$(tr -d , < report | sed -n 's/.* and \([0-9]*\) cut into \([0-9]*\) pieces.*/\1 \2/p')
listed=$(awk '/ new tile / { tiles++ } { last = $1 } END { print tiles, last }' report)
[ "$counted" = "$listed" ]

# The same plan always gives the same report, however the search is shared among cores.
"$PROGRAM" - < block.plan | cmp - report

# Oversize leaves every piece's room, spot, size and factory edges as they were.
pieces() { sed -nE 's/^ +[0-9]+  (.* [N-][E-][S-][W-]) .*/\1/p' "$1" | sort; }
echo 'oversize 100' | cat block.plan - | "$PROGRAM" - > oversize
pieces report > exact
pieces oversize | cmp - exact
[ "$(($(wc -l < exact)))" = "${counted#* }" ]

# That's more than these tiles have room for, so each piece takes a whole one.
[ "$(grep -c ' new tile .* mark 100x100' oversize)" = "$(grep -vc NESW exact)" ]
[ "$(grep -c ' mark 100x100; only [0-9]* mm extra ' oversize)" = "$(grep -vc NESW exact)" ]

# Every door joins two rooms, until each room gets a threshold.
[ "$(grep -c ' opens only into ' report)" = 0 ]
awk '/^room / {
  split($3, at, ",")
  printf "door t%s %d,%d 700x50\n", $2, at[1] + 3000, at[2] - 50
}' block.plan | cat block.plan - | "$PROGRAM" - > thresholds
[ "$(grep -c '^  Door t\(r..\) opens only into room \1\.$' thresholds)" = 100 ]

# A mistake prints no report, and exits with 1.
code=0
echo 'room r00 0,0 1x1' | cat block.plan - | "$PROGRAM" - > out 2> err || code=$?
[ "$code" = 1 ]
[ ! -s out ]
grep -q 'room r00 is already on line 6' err

# Any number of alignments can be kept: two that fix the position, and 2,000 that allow any.
awk 'BEGIN {
  print "full south room r00\ncenter joint x door n45"
  for (i = 0; i < 1000; i++) {
    printf "center either y room r%02d within 26\n", i % 100
    printf "laid %d,%d within 51\n", 1000000 - 1999 * i, 1777 * i - 1000000
  }
}' | cat block.plan - > aligned.plan
"$PROGRAM" aligned.plan > aligned
[ "$(grep -c ' is centered in y on room r' aligned)" = 1000 ]
[ "$(grep -c 'south-west corner is at ' aligned)" = 1000 ]
grep -q '^  A joint is centered in x on door n45\.$' aligned

# The boxes "without" are those of the first report.
boxes=$(sed -n 's/^  \([0-9,]*\) boxes of 50.*/\1/p' report)
grep -q "^  Thin pieces: .*, or $boxes without\.$" aligned

# A clash after them all is put down to its own line.
code=0
echo 'laid 0,0' | cat aligned.plan - | "$PROGRAM" - > out 2> err || code=$?
[ "$code" = 1 ]
[ ! -s out ]
grep -q "line $(($(wc -l < aligned.plan) + 1)): no position" err
