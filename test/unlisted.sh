#!/bin/sh
# Runs the built program, $PROGRAM, on large cellars whose logs name each valve only as it's used.
# The rest are unknown, so liquid may be passing through every tank at once.
set -eu

recipe=$(dirname "$0")/../example/recipe.txt

# 200 checked tanks, on one supply pump and one return pump.
awk 'BEGIN {
  print "tank mains water\ntank FV beer\ndrain floor\nvalve W mains in\nvalve B FV in"
  print "pump S in out\npump R sump floor"
  for (i = 1; i <= 200; i++) {
    print "tank T" i, "empty\nball top" i, "T" i "\nvalve spray" i, "out top" i
    print "valve in" i, "out T" i "\nvalve bottom" i, "T" i, "sump"
  }
}' > layout

# On each of 50 days, one is rinsed and gets beer.
awk 'function line(time, what) { printf "2027-%02d-%02d %s %s\n", i / 28 + 1, i % 28 + 1, time, what }
BEGIN {
  for (i = 1; i <= 50; i++) {
    line("06:00", "empty T" i); line("06:00", "open W spray" i " bottom" i)
    line("06:00", "start S R"); line("06:05", "stop S R")
    line("06:05", "close W spray" i " bottom" i); line("07:00", "open B in" i)
    line("07:00", "start S"); line("07:30", "stop S"); line("07:30", "close B in" i)
  }
}' > log

code=0
timeout 40 "$PROGRAM" layout "$recipe" log > out || code=$?
test "$code" = 1
test "$(grep -c '^  went into T[0-9]*: unwashed' out)" = 50
