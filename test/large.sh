#!/bin/sh
# Runs large and awkward maps through the built program, $PROGRAM, at the default budget.
set -eu

expect_line() {
  grep -q -- "$1" out || { echo "expected '$1', but got: $(head -5 out)"; exit 1; }
}

# A route of 200,000 moves.
awk 'BEGIN {
  for (i = 0; i <= 200000; i++) print "room r" i
  for (i = 0; i < 200000; i++) print "passage r" i " <-> r" i + 1, 0.018
  print "start r0\nfinish r200000"
}' > map
"$PROGRAM" map > out
expect_line '^Fastest route'
expect_line '^Time: 1:00:00.000 expected'

# It's saved and read back, and then given with a detour.
"$PROGRAM" map --save route | cmp - out
"$PROGRAM" map --route route --budget 1 > out
expect_line '^The planned route is yours'
printf 'go to r1\ngo to r0\n' | cat - route | "$PROGRAM" map --route - > out
expect_line '^Your route is 0:00.036 slower'

# A hub with 100,000 side rooms, each with an objective and two ways in. Her route visits them all.
awk 'BEGIN {
  print "room hub\nstart hub"
  for (i = 0; i < 100000; i++) {
    print "room r" i "\npassage hub <-> r" i, 2, "\npassage hub -> r" i, 1
    print "objective o" i " in r" i, 0
  }
}' > map
awk 'BEGIN {
  for (i = 0; i < 100000; i++) print (i ? "go to hub\n" : "") "go to r" i "\nOBJECTIVE o" i
}' > route
"$PROGRAM" map --route route --save route --budget 1000 > out
expect_line '^Time: 83:19:58.000 expected'
expect_line '^The planned route is yours'
[ "$(grep -c ' way 2$' route)" = 100000 ]

# With no moves, every one of those objectives is named.
if "$PROGRAM" map --route /dev/null 2> out; then echo "an empty route was accepted"; exit 1; fi
expect_line 'objectives left: o0, o1, .*, o99999$'

# A grid of 400 rooms, with 16 objectives on a lattice 5 rooms apart. A round trip through them takes
# at least 16 legs of 5 seconds, and one of that length exists.
awk 'BEGIN {
  for (i = 0; i < 400; i++) print "room r" i
  for (i = 0; i < 400; i++) {
    if (i % 20 < 19) print "passage r" i " <-> r" i + 1, 1
    if (i < 380) print "passage r" i " <-> r" i + 20, 1
    if (i % 5 == 0 && int(i / 20) % 5 == 0) print "objective o" i " in r" i, 0
  }
  print "start r0\nfinish r0"
}' > map
"$PROGRAM" map > out
expect_line '^Fastest route'
expect_line '^Time: 1:20.000 expected'

# Any 20 of 40 coins open the door, which is too many ways to try. It has to stop by itself, with the
# cheapest 20, and not call that the fastest.
awk 'BEGIN {
  print "room a, b\nitem coin\nstart a\nfinish b\npassage a -> b 1 spends 20 coin"
  for (i = 0; i < 40; i++) print "pickup c" i " in a", 1 + i % 7, "gives coin"
}' > map
"$PROGRAM" map > out
expect_line '^Best route found before the budget ran out'
expect_line '^Time: 0:45.000 expected'
if grep -qi fastest out; then echo "an unfinished search called its route the fastest"; exit 1; fi

# 60 one-way levels of ten coins, and a toll of 420. Taking every coin is a route, in 1:25:05.
awk 'BEGIN {
  print "item coin\nroom r0\nstart r0"
  for (i = 0; i < 60; i++) {
    print "room r" i + 1 "\npassage r" i " -> r" i + 1, 30
    for (j = 1; j <= 10; j++) print "pickup c" i "-" j " in r" i, j, "gives coin"
  }
  print "objective gate in r60 5 spends 420 coin"
}' > map
"$PROGRAM" map > out
expect_line '^Time: 1:25:05.000 expected'

# The budget can't pay for a search for each of 100 tricks, and the first is by far the best.
awk 'BEGIN {
  print "room a, b\nstart a\nfinish b\npassage a -> b 600"
  for (i = 0; i < 16; i++) print "objective o" i " in a 1"
  for (i = 0; i < 100; i++) print "trick t" i " 0/5\npassage a -> b", (i ? 590 : 1), "trick t" i
}' > map
"$PROGRAM" map > out
expect_line '^ *1\.  t0 .* 9:59.000 '
expect_line '^100\.  t99 .* 0:10.000 '

# 20,000 shortcuts in a row, each with a trick of its own, and all but the first are left out.
awk 'BEGIN {
  print "room r0\nstart r0"
  for (i = 0; i < 20000; i++) {
    print "room r" i + 1 "\ntrick t" i " 1/2"
    print "passage r" i " -> r" i + 1, 0.1, "trick t" i "\npassage r" i " -> r" i + 1, 1
  }
  print "finish r20000"
}' > map
"$PROGRAM" map $(awk 'BEGIN { for (i = 19999; i > 0; i--) print "--without t" i }') --save route > out
expect_line '^Fastest route'
expect_line '^Without: t1, t2, .*, t19999$'
expect_line '^Time: 5:33:19.200 expected'
[ "$(grep -c ' way 2$' route)" = 19999 ]
[ "$(grep -c '^[0-9]*\. ' out)" = 1 ]
