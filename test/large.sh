#!/bin/sh
# Runs the built program, $PROGRAM, on years of a large cellar's log, and on one very long line.
set -eu

recipe=$(dirname "$0")/../example/recipe.txt

# A header of 200 pipes, with a valved branch to a tank at each joint.
awk 'BEGIN {
  print "tank mains water\ntank lye caustic\ntank FV beer\ndrain floor"
  print "valve W mains in\nvalve C lye in\nvalve B FV in\npump P in j0"
  for (i = 1; i <= 200; i++) {
    print "pipe header" i, "j" (i - 1), "m" i
    print "valve block" i, "m" i, "j" i
    print "tank T" i, "empty\nvalve branch" i, "m" i, "b" i "\npipe leg" i, "b" i, "e" i
    print "valve dump" i, "e" i, "floor\nvalve fill" i, "e" i, "T" i
  }
  print "port j200"
}' > layout

# Five years, with eight washes and transfers a day. The last wash is too cool.
awk 'function line(minute, what) { printf "%s %02d:%02d %s\n", date, hour, minute, what }
BEGIN {
  date = "2021-12-31"
  line(0, "close W C B")
  for (i = 1; i <= 200; i++) line(0, "close branch" i " dump" i " fill" i)
  for (i = 1; i <= 200; i++) line(0, "open block" i)
  for (n = 0; n < 5 * 12 * 28 * 8; n++) {
    day = int(n / 8)
    date = sprintf("%d-%02d-%02d", 2022 + int(day / 336), int(day / 28) % 12 + 1, day % 28 + 1)
    hour = n % 8 * 3
    i = n % 200 + 1
    line(0, "close block" i); line(0, "open W branch" i " dump" i); line(0, "start P")
    line(5, "open C"); line(5, "close W"); line(5, "temp P 75C")
    line(25, n == 13439 ? "temp P 65C" : "temp P 72C"); line(25, "open W"); line(25, "close C")
    line(30, "stop P"); line(30, "close W dump" i)
    line(35, "open B fill" i); line(35, "start P"); line(55, "stop P")
    line(55, "close B fill" i " branch" i); line(55, "open block" i)
  }
}' > log

code=0
"$PROGRAM" layout "$recipe" log > out || code=$?
test "$code" = 1
sed -n '/^== Flagged beer ==$/,$p' out > flags
test "$(grep -c '^transfer' flags)" = 1
grep -q '^transfer 13440,' flags
test "$(grep -c 'hot-caustic had 0s' flags)" = 42  # The pump, 40 pipes of the header and one leg.

# A year of the same cellar with a ball in each tank. Each wash passes through one to a return pump,
# which runs on. Only the last is too cool.
awk 'BEGIN {
  print "pump R r0 r1\npipe return r1 floor"
  for (i = 1; i <= 200; i++) {
    print "ball top" i, "T" i "\nvalve spray" i, "e" i, "top" i "\nvalve bottom" i, "T" i, "r0"
  }
}' >> layout
awk 'function line(minute, what) { printf "%s %02d:%02d %s\n", date, hour, minute, what }
BEGIN {
  date = "2021-12-31"
  line(0, "close W C B")
  for (i = 1; i <= 200; i++) line(0, "close branch" i " dump" i " fill" i " spray" i " bottom" i)
  for (i = 1; i <= 200; i++) line(0, "open block" i)
  for (n = 0; n < 12 * 28 * 8; n++) {
    day = int(n / 8)
    date = sprintf("2022-%02d-%02d", int(day / 28) + 1, day % 28 + 1)
    hour = n % 8 * 3
    i = n % 200 + 1
    line(0, "empty T" i); line(0, "close block" i); line(0, "open W branch" i " spray" i)
    line(0, "open bottom" i); line(0, "start P R")
    line(5, "open C"); line(5, "close W"); line(5, "temp R 75C")
    line(25, n == 2687 ? "temp R 65C" : "temp R 72C"); line(25, "open W"); line(25, "close C")
    line(30, "stop P"); line(32, "stop R"); line(32, "close W spray" i " bottom" i)
    line(35, "open B fill" i); line(35, "start P"); line(55, "stop P")
    line(55, "close B fill" i " branch" i); line(55, "open block" i)
  }
}' > log

code=0
"$PROGRAM" layout "$recipe" log > out || code=$?
test "$code" = 1
test "$(sed -n '/^== Warnings ==$/{n;p;}' out)" = None.
sed -n '/^== Flagged beer ==$/,$p' out > flags
test "$(grep -c '^transfer' flags)" = 1
grep -q '^  went into T88: unwashed since transfer 2488 (hot-caustic had 0s' flags

# The same year, but each tank is washed only once, and is then topped up through a washed line.
awk '$3 == "empty" { n++ }
n > 200 {
  if ($3 == "empty" || $4 ~ /^bottom/ || $3 $4 == "stopR") next
  sub(/ bottom[0-9]+/, ""); sub(/spray/, "dump"); sub(/start P R/, "start P")
  sub(/temp R 65C/, "temp R 72C"); sub(/temp R/, "temp P")
}
{ print }' log > topped
"$PROGRAM" layout "$recipe" topped > out
test "$(grep -c '^  T[0-9]*: beer topped it up$' out)" = 2488

# The search for routes mustn't run out of stack.
awk 'BEGIN {
  print "tank FV beer\ndrain j200000\npump P FV j0"
  for (i = 1; i <= 200000; i++) print "pipe p" i, "j" (i - 1), "j" i
}' > layout
printf '2027-01-04 06:00 start P\n2027-01-04 06:10 stop P\n' > log
code=0
"$PROGRAM" layout "$recipe" log > out || code=$?
test "$code" = 1
test "$(grep -c '^  went through' out)" = 200001

# A wash of that line has to be as quick. This takes a few seconds.
printf 'tank mains water\ntank lye caustic\nvalve W mains in\nvalve C lye in\n' >> layout
sed 's/^pump P FV/pump P in/' layout > washable
printf '2027-01-04 %s\n' '06:00 close C' '06:00 open W' '06:00 start P' '06:05 open C' \
  '06:05 close W' '06:05 temp P 75C' '06:25 temp P 75C' '06:25 open W' '06:25 close C' \
  '06:28 stop P' '06:29 start P' '06:35 stop P' > log
timeout 60 "$PROGRAM" washable "$recipe" log > out
test "$(grep -c 'as the log ends: clean' out)" = 200001
