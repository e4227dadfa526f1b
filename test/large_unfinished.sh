#!/bin/sh
# Runs very large plans that have something wrong with them through the built program, $PROGRAM.
set -eu
. "$(dirname "$0")/expect.sh"

# 200,000 lengths that are below zero.
awk 'BEGIN {
  print "assembly box(opening) {\nlet gap = -opening\n}"
  for (i = 1; i <= 200000; i++) printf "use box%d: box(%dmm)\n", i, i
}' > negative.plan
expect_exit 1 "$PROGRAM" negative.plan
test "$(grep -c ' comes to -' out)" = 200000

# A conflict that runs through 1,000 chains. It needs each of them, and none of the widths.
awk 'BEGIN {
  print "let x0 = 0"
  for (i = 1; i <= 1000; i++) {
    printf "let x%d, w%d = 600mm\nx%d + 600mm = x%d + w%d = x%d\n", i, i, i - 1, i - 1, i, i
  }
  print "x1000 = 599m"
}' > row.plan
expect_exit 1 "$PROGRAM" row.plan
grep -q 'is off by 1000mm, given$' out
test "$(sed -n '/given$/,/another way$/p' out | grep -c '^      line ')" = 1001
test "$(sed -n '/another way$/,$p' out | grep -c ': let x.*600mm$')" = 1000

# One chain of 2,000 lengths that all differ. Each of its conflicts needs two of them.
awk 'BEGIN {
  for (i = 1; i <= 2000; i++) printf "let x%d = %dmm\n", i, i
  printf "x1"
  for (i = 2; i <= 2000; i++) printf " = x%d", i
}' > unequal.plan
expect_exit 1 "$PROGRAM" unequal.plan
test "$(grep -c 'is off by 1mm, given$' out)" = 1999
test "$(grep -c '^      line ' out)" = 3998
