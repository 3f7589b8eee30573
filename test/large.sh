#!/bin/sh
# Runs very long and very wide roads, and checks their totals and their routes.
set -eu
. "$(dirname "$0")/helpers.sh"

# Each page repeats 100 ft, adds 400 ft, and has a turn bay whose lane line starts abruptly.
awk 'BEGIN {
  for (page = 0; page < 20000; page++) {
    at = page * 400
    printf "  |%-9d|%-39d|%d\n", at, at + 100, at + 500
    print "  ---------------------------------------------------"
    print "                   ^"
    print "                 -----------"
    print "             >       ^"
    print "Y - - - - - - - - - - - - - - - - - - - - - - - - - -"
  }
}' > long
"$PROGRAM" long > out
grep -E '^white +10,000,100 ft' out
grep -E '^yellow +2,000,030 ft' out

awk 'function row(text, count) { while (count--) printf "%s", text }
BEGIN {
  printf "|0"; row(" ", 199998); print "|800000"
  row("-", 200001); print "\n"
  row("=-", 100000); print "="
}' > wide
"$PROGRAM" wide > out
grep -E '^white +800,000 ft' out
grep -E '^yellow +1,000,000 ft' out

# One lane runs past 80,000 turn bays, and has arrows all along it. This takes seconds, unless each
# bay looks through all of the lane's earlier arrows.
awk 'BEGIN {
  for (page = 0; page < 80000; page++) {
    printf "|%-11d|%d\n", page * 1200, page * 1200 + 1200
    print "-------------"
    print ">>>>>>>>>>>>"
    print "    ---"
    print "     v"
    print "============="
  }
}' > bays
timeout 20 "$PROGRAM" bays > out
grep -E '^white +112,000,000 ft' out

# Each page only touches the last, and has its white line on the other side of the yellow one.
awk 'BEGIN {
  for (page = 0; page < 20000; page++) {
    printf "  |%-39d|%d\n", page * 4000, page * 4000 + 4000
    white = "W -----------------------------------------"
    if (page % 2) print white
    print "Y -----------------------------------------"
    if (page % 2 == 0) print white
  }
}' > slid
timeout 20 "$PROGRAM" slid > out
test "$(grep -c 'yellow (line' out)" = 1
grep -E '^yellow +80,000,000 ft' out

# Of 20,000 lanes side by side, every other one gets a run, from alternate ends of the road. The
# last line takes a trip there and back.
awk 'BEGIN {
  print "|0        |1000"
  for (lane = 0; lane < 20000; lane++) {
    print "-----------"
    print lane % 4 < 2 ? "   >" : "   <"
  }
  print "-----------"
}' > abreast
timeout 20 "$PROGRAM" --route abreast > out
grep -E '^Driven: 10,002,000 ft' out

# A tank paints 3,200 ft, and each run takes 2,000 but the last, which takes 1,000. So every run but
# the first and the last gets a top-up, and nothing else on the sheet changes.
timeout 20 "$PROGRAM" --tank 10 --top-up abreast > topped
test "$(grep -c ' refill ' topped)" = 9999
sed 's/ refill / start  /' topped | cmp - out

# One lane runs past 40,000 bays, which face the other way and get a run each on the way back.
# The yellow line always runs out first, and takes just 6,000 tanks.
awk 'BEGIN {
  for (page = 0; page < 40000; page++) {
    printf "|%-11d|%d\n", page * 1200, page * 1200 + 1200
    print "-------------"
    print " >"
    print "    ---"
    print "     <"
    print "============="
  }
}' > facing
expect_exit 1 timeout 20 "$PROGRAM" --tank 50 facing
grep -E '^Driven: 95,999,600 ft' out
test "$(grep -c ' refill ' out)" = 5999

# The first run takes thousands of tanks, so topping up can't spare it its refills.
mv out plain
expect_exit 1 timeout 20 "$PROGRAM" --tank 50 --top-up facing
grep -E '^Driven: 95,999,600 ft' out
test "$(sed -n '/^ROUTE/,/ stop$/p' out | cksum)" = "$(sed -n '/^ROUTE/,/ stop$/p' plain | cksum)"

# On each page a lane opens and stops dead, and the edge line goes on from the row inside it.
awk 'BEGIN {
  for (page = 0; page < 30000; page++) {
    printf "|%-29d|%d\n", page * 300, page * 300 + 300
    print "==============================="
    print "   >"
    print "---\\   - - - - -         /-----"
    print "    \\          ---------/"
    print "     \\----------"
  }
}' > dead_ends
expect_exit 1 timeout 20 "$PROGRAM" dead_ends
test "$(grep -c 'vanishes without a taper' out)" = 30000

# Only the last of 60,000 pages has a line whose color is in doubt.
awk 'BEGIN {
  for (page = 0; page < 60000; page++) {
    printf "|%-11d|%d\n", page * 120, page * 120 + 120
    print page < 59999 ? "=============" : "    - - - - -"
  }
}' > doubtful
expect_exit 2 timeout 20 "$PROGRAM" doubtful
expect_text err 'line 120000, column 5: '
