#!/bin/sh
# Runs the built program, $PROGRAM, on large cellars whose logs name each valve only as it's used.
# The rest are unknown, so liquid may be passing through every tank at once.
set -eu

recipe=$(dirname "$0")/../example/recipe.txt

# 200 checked tanks, shared among some pairs of a supply pump and a return pump.
write_layout() {
  awk -v pairs="$1" 'BEGIN {
    print "tank mains water\ntank lye caustic\ntank FV beer\ndrain floor"
    for (p = 0; p < pairs; p++) {
      print "valve W" p, "mains in" p "\nvalve C" p, "lye in" p "\nvalve B" p, "FV in" p
      print "pump S" p, "in" p, "out" p "\npump R" p, "sump" p, "floor"
    }
    for (i = 1; i <= 200; i++) {
      p = (i - 1) % pairs
      print "tank T" i, "empty\nball top" i, "T" i "\nvalve spray" i, "out" p, "top" i
      print "valve inlet" i, "out" p, "T" i "\nvalve bottom" i, "T" i, "sump" p
    }
  }' > layout
}

# On each of 50 days, every pair gives one tank a rinse, or a wash that's too cool. Then that
# tank gets beer, unless the last argument is "dry". All the pairs run at once.
write_log() {
  awk -v pairs="$1" -v cleaning="$2" -v beer="$3" '
  function line(time, what,  p, text) {
    for (p = 0; p < pairs; p++) {
      text = what
      gsub(/#/, day * pairs + p + 1, text)
      gsub(/@/, p, text)
      printf "2027-%02d-%02d %s %s\n", day / 28 + 1, day % 28 + 1, time, text
    }
  }
  BEGIN {
    for (day = 0; day < 50; day++) {
      if (beer == "dry") line("06:00", "close B@")
      line("06:00", "empty T#"); line("06:00", "open W@ spray# bottom#"); line("06:00", "start S@ R@")
      if (cleaning == "wash") {
        line("06:05", "open C@"); line("06:05", "close W@"); line("06:05", "temp R@ 75C")
        line("06:25", "temp R@ 65C"); line("06:25", "open W@"); line("06:25", "close C@")
      }
      line("06:30", "stop S@ R@"); line("06:30", "close W@ spray# bottom#")
      if (beer == "dry") continue
      line("07:00", "open B@ inlet#"); line("07:00", "start S@")
      line("07:30", "stop S@"); line("07:30", "close B@ inlet#")
    }
  }' > log
}

# Each takes a few seconds at most, and flags every beer that went into a tank.
check() {
  write_layout "$1"
  write_log "$1" "$2" "$3"
  code=0
  timeout 40 "$PROGRAM" layout "$recipe" log > out || code=$?
  flagged=$(grep -o '^  went into T[0-9]*: unwashed' out | sort -u | wc -l)
  if [ "$code" != "$(($4 > 0))" ] || [ "$flagged" != "$4" ]; then
    echo "$*: exit code $code, with $flagged tanks flagged"
    exit 1
  fi
}

check 1 rinse beer 50
check 1 wash beer 50
check 1 wash dry 0
check 2 rinse beer 100
