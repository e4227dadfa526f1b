#!/bin/sh
# Runs plans far larger than any cabinet through the built program, $PROGRAM.
set -eu
. "$(dirname "$0")/expect.sh"

# A chain of 1,500 lengths, which is settled only by its last line.
awk 'BEGIN {
  for (i = 1500; i > 0; i--) printf "let x%d = x%d + 1/3in\n", i, i - 1
  print "part rail: x1500 by 2in by 1in"
  print "let x0 = 1in"
}' > chain.plan
expect_exit 0 "$PROGRAM" --steps chain.plan
grep -Eq '^ +1 +rail +501in +2in +1in$' out

# 10,000 uses of one assembly.
awk 'BEGIN {
  print "let ply = 18mm"
  print "assembly box(opening) {"
  print "part front: ? by 100mm by ply"
  print "front.length + 2 * ply = opening"
  print "}"
  for (i = 1; i <= 10000; i++) printf "use box%d: box(%dmm)\n", i, 36 + i
}' > boxes.plan
expect_exit 0 "$PROGRAM" boxes.plan
test "$(grep -c '\.front' out)" = 10000
grep -Eq '^ +1 +box10000\.front +10000mm +100mm +18mm$' out

# 30 assemblies that each use the one before twice.
awk 'BEGIN {
  print "assembly a0 {\nlet x = 1mm\n}"
  for (i = 1; i <= 30; i++) printf "assembly a%d {\nuse l: a%d\nuse r: a%d\n}\n", i, i - 1, i - 1
  print "use top: a30"
}' > doubling.plan
expect_refusal 'line 6: the uses of assemblies come to more than 1,000,000 statements' \
  "$PROGRAM" doubling.plan

too_much_memory='the plan needs more than 2 GiB of memory'

# 14 assemblies that each use the one before twice, which makes one long chain of lengths.
awk 'BEGIN {
  print "assembly a0(start) {\nlet end = start + 1mm\n}"
  for (i = 1; i <= 14; i++) {
    printf "assembly a%d(start) {\nuse l: a%d(start)\nuse r: a%d(l.end)\n", i, i - 1, i - 1
    print "let end = r.end\n}"
  }
  print "use top: a14(1mm)"
}' > long_chain.plan
expect_stop "$too_much_memory" "$PROGRAM" long_chain.plan

# Whichever stage grows, the answer is the same. This is a long line that's copied 65,536 times.
awk 'BEGIN {
  printf "assembly a0 {\nlet x = 1mm"
  for (i = 1; i <= 2000; i++) printf " + 1mm"
  print "\n}"
  for (i = 1; i <= 16; i++) printf "assembly a%d {\nuse l: a%d\nuse r: a%d\n}\n", i, i - 1, i - 1
  print "use top: a16"
}' > long_line.plan
expect_stop "$too_much_memory" "$PROGRAM" long_line.plan

# A report that quotes a long line once for each of its 20,000 conflicts.
awk 'BEGIN { printf "0"; for (i = 1; i <= 20000; i++) printf " = %dmm", i }' > long_report.plan
expect_stop "$too_much_memory" "$PROGRAM" long_report.plan

# Input that never ends.
expect_stop "$too_much_memory" "$PROGRAM" /dev/zero

# There's still room for as many statements as a plan may have, which is five in each use.
awk 'BEGIN {
  print "assembly box(opening) {\npart front: opening - 36mm by 100mm by 18mm\n}"
  for (i = 1; i <= 200000; i++) printf "use box%d: box(%dmm)\n", i, 36 + i
}' > most.plan
expect_exit 0 "$PROGRAM" --steps most.plan
grep -Eq '^ +1 +box200000\.front +200000mm +100mm +18mm$' out

# And to group them, whether none of their parts match or they all do.
expect_exit 0 "$PROGRAM" --group most.plan
test "$(grep -Ec '^ +1 +box[0-9]+\.front ' out)" = 200000

awk 'BEGIN {
  print "assembly box(opening) {\npart front: opening by 100mm by 18mm\n}"
  for (i = 1; i <= 200000; i++) printf "use box%d: box(500mm + %dmm / 1000000)\n", i, i
}' > alike.plan
expect_exit 0 "$PROGRAM" --group alike.plan
grep -Eq '^ +200000 +1 of box1\.front, .*, 1 of box200000\.front +500mm \[1\] .* \[200000\] +100mm +18mm$' out

# And the stack has room for the deepest nesting of each kind.
awk 'BEGIN {
  print "assembly a1 {\npart peg: n0 * 1mm by 2mm by 3mm\n}"
  for (i = 2; i <= 1000; i++) printf "assembly a%d {\nuse u: a%d\n}\n", i, i - 1
  print "use u: a1000"
  for (i = 0; i < 3990; i++) printf "number n%d = n%d\n", i, i + 1
  printf "number n3990 = "
  for (i = 1; i < 1000; i++) printf "("
  printf "7"
  for (i = 1; i < 1000; i++) printf ")"
}' > deepest.plan
expect_exit 0 "$PROGRAM" deepest.plan
grep -Eq '^ +1 +(u\.)+peg +7mm +2mm +3mm$' out

# A ring of 1,000 equal bays, which is settled only by its last line.
awk 'BEGIN {
  print "assembly box(opening) {\npart shelf: opening by 300mm by 18mm\n}"
  for (i = 1; i < 1000; i++) printf "use b%d: box(b%d.opening)\n", i, i + 1
  print "use b1000: box(900mm - b1.opening)"
}' > ring.plan
expect_exit 0 "$PROGRAM" ring.plan
test "$(grep -Ec '^ +1 +b[0-9]+\.shelf +450mm +300mm +18mm$' out)" = 1000

# As many pieces as may be laid out. They all differ, and each needs a sheet of its own.
awk 'BEGIN {
  print "sheet birch: 96in by 48in by 3/4in, kerf 1/8in"
  for (i = 1; i <= 10000; i++) printf "part p%d: 50in + 1in / %d by 25in + 1in / %d from birch\n", i, i, i
}' > pieces.plan
expect_exit 0 "$PROGRAM" pieces.plan
grep -q '^Buy 10000 sheets of birch$' out
grep -Eq '^ +10000 +25in \[[0-9]+\] +1 of p10000$' out

echo 'part more: 1in by 1in from birch' >> pieces.plan
expect_refusal 'line 10002: the plan would lay out more than 10,000 pieces' \
  "$PROGRAM" pieces.plan

# As many pieces again, in strips where nearly all of them need a second rip.
awk 'BEGIN {
  print "sheet birch: 96in by 48in by 3/4in, kerf 0\ntape 1/1000in"
  for (i = 1; i <= 10000; i++) printf "part p%d: 1in by %din / 1000 from birch\n", i, i
}' > rips.plan
expect_exit 0 "$PROGRAM" rips.plan
test "$(grep -o '(rip to ' out | wc -l)" -eq 9895
