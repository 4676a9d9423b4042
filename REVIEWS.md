# Reviews

## 2027-01-09, at 1def2b2
One small bug. I found no log that hides a flag, other than by the known gaps below, and no crash.

### What I tried
- The 22 given cases, which all match, and about 25 logs by hand: top-ups around `fill` and `empty`,
  both ways to wash a tank, dead ends, and each gap below.
- Odd times, lengths and temperatures, the years 0 and 9999, an empty log and a full disk.
- 200,000 random cellars with up to three pumps, with and without balls, run again with any
  unknown valves in fixed positions. None lost a section's flag or was wrongly called clean.
- 138,000 more, most with hoses and arbitrary pipework, also run with the layout's lines shuffled
  and with lines added that change nothing. In twelve, all with an unknown valve, that changed which
  sections were flagged. Nine were by an added line, and the three that I read are the bug below.
  Three were by the layout's order, which in the one that I read split a flagged transfer in two.
- Logs of up to 480,000 lines, with a reading every 10 seconds, or a buffer tank that's never
  emptied. None took over 2 seconds in a small cellar.
- Seed 177619 of the top-up test in unknown_valves.tests, which loses a hose's flag. There a valve
  moves unlogged in the middle of a flow, so it's gap 9.

### Bug: a line that changes nothing invents a transfer, and flags it
It's minor, since the beer is rightly flagged anyway. With example/recipe.txt, this layout:

    tank FV beer
    tank lye caustic
    tank BBT empty
    ball top BBT
    pump R FV a
    pipe line a BBT
    valve U a lye
    pump P lye top
    port x y
    valve other x y

and this log, in which `U` is unknown and `other` is joined to nothing:

    2027-01-04 06:00 start R
    2027-01-04 06:01 start P
    2027-01-04 06:02 close other
    2027-01-04 06:03 close other
    2027-01-04 06:04 close other
    2027-01-04 06:10 stop P R

**Right answer:** two transfers, as it gives without the three `close` lines. Both flows go on
unchanged, and a transfer is beer from the same tanks with no refill and no break. With `U` open, or
with no ball, it does give two, however many such lines there are.

**What it did:** it gave five. Each `close other` begins a transfer, with flags such as `went
through P: unwashed since transfer 2`. Each also repeats transfer 1's flag for BBT and the warning
about `U`. With 50 such lines there are 52 transfers and 207 flags, in place of 2 and 7.

### Gaps for the owner to decide
I saw each of these. README.md or NOTES.md gives the rule for all but 5. The tank or section in
question gets no flag, and apart from 9, there's no warning about it either.

1. **A forgotten `empty` clears a dirty tank.** BBT is filled and pumped out on the 4th. On the 25th
   a new batch goes in with no tank wash: `beer topped it up`, exit 0. The log does show the beer
   being drawn out. Should a top-up after that get a warning?
2. **So does an instant of beer.** A pump is started and stopped in the same minute, with a clean
   BBT open to it. Three weeks later a batch "tops it up", long past the hold time.
3. **Rinse water carries no caustic onward.** Caustic is sprayed into BBT for 5 minutes and left
   there. One minute of water then passes through, and the caustic leaves by the clean return line.
   BBT is `unrinsed`, but the return line is still `clean`.
4. **A tank's branch stays clean unless liquid passes through the tank.** Caustic is recirculated in
   BBT, with a washed leg open to it and closed at its far end. The leg is never rinsed, and beer
   then goes through it `while it was clean`.
5. **A stopped pump stays clean.** Beer runs past its open intake, and a day later another beer goes
   through it `while it was clean`. A pipe in that place would be unwashed.
6. **Old beer in a dead end isn't flagged.** A spur has held beer for three weeks, and is open to a
   new transfer. Its history says so, but the exit code is 0. And a spur that a transfer wetted 40
   hours ago is `clean` when that same transfer goes through it.
7. **Water or sanitizer in a tank goes unremarked.** An hour of water into a tank of beer, by its
   side inlet, gets no warning. Nor does beer that goes in on 25 minutes of undrained no-rinse
   sanitizer.
8. **A wash can count on thin evidence.** Two hot readings a day apart make the whole day hot. And
   caustic and water after the last step, a sanitizer, leave a line clean with no more sanitizer.
9. **An unknown valve that moves in the middle of a flow** can hide a second beer, or a dead end's
   flag. There's a warning that the valve was unknown.
10. **A transfer with no pump isn't seen.** Opening a route from FV to an unwashed BBT for an hour
    gives exit 0.

Three cases go the other way, and keep the false alarm that the last ticket was about. A top-up is
flagged `unwashed` if the layout put the first beer there, if staff logged `fill BBT beer` after
pumping the first beer in, or if `empty BBT` is logged just before that top-up's `stop`.

## 2027-01-09, at 5db3ee3
Two bugs: a tank that was never drained can be called washed, and unlisted valves can make a short
log take minutes. I found no crash. The code is the same as in the review above.

### What I tried
- Routes by hand in which direction matters: a ball and an inlet between two pumps, legs off a tank
  that's being washed, two pumps on one tank, and an empty tank on an intake.
- Large cellars with balls, with the valves listed and unlisted, and with dense readings.
- Files in Latin-1 and UTF-16, with tabs or CR LF, by a link or a pipe, given twice, in the wrong
  order, and the report as a log. The example log cut at every byte, names in other scripts, and
  about 45 spellings of a time, a length or a temperature. None was misread.
- 60,000 random cellars, each with one change that shouldn't matter: a second cellar in the same
  files, pipes and valves written end for end, a hose for a pipe, a capped stub, a spare tank with a
  ball, repeated valve lines, or the log cut at a break. In 38, all with an unknown valve, a section
  gained or lost an entry for a transfer, much as in the bug above. In none of those did that change
  which sections were flagged, or were clean at the end.

### Bug 1: a tank that's never drained is called washed, and beer into it isn't flagged
With example/recipe.txt, this layout:

    tank mains water
    tank lye caustic
    tank FV beer
    tank BBT empty
    ball top BBT
    drain floor
    valve W mains in
    valve C lye in
    valve B FV in
    pump S in near
    valve inlet near BBT
    pipe header near far
    valve spray far top
    valve loop far sump
    valve bottom BBT sump
    pump R sump floor

and this log, in which the header is washed round to the return pump, and `bottom` stays closed:

    2027-01-04 06:00 close C B bottom
    2027-01-04 06:00 open W inlet spray loop
    2027-01-04 06:00 start S R
    2027-01-04 06:05 open C
    2027-01-04 06:05 close W
    2027-01-04 06:05 temp R 75C
    2027-01-04 06:25 temp R 75C
    2027-01-04 06:25 open W
    2027-01-04 06:25 close C
    2027-01-04 06:30 stop S R
    2027-01-04 06:30 close W spray loop
    2027-01-04 07:00 open B
    2027-01-04 07:00 start S
    2027-01-04 07:30 stop S

**Right answer:** BBT gets no credit, the beer is flagged `went into BBT: unwashed; unrinsed`, and
the exit code is 1. BBT's inlet is upstream of its ball, so the only route from S through BBT to R
goes in by the inlet and out by the ball. README.md says that liquid is never drawn out by a ball,
and rule 9 of NOTES.md wants every step to go in by the ball while the tank is drained. The program
does give that answer with `valve spray near top`.

**What it did:** `BBT, S, header, R: flushed, now clean`, then `beer went in while it was clean`.
There's no flag and no warning, not even for beer on top of caustic, and the exit code is 0.

Recirculating has a like case. Put the inlet and the ball on one junction between two pumps in
series, and `fill` BBT with each step's liquid as the pumps send the same liquid past. BBT is called
clean, though no pump stands between its inlet and its ball.

### Bug 2: with checked tanks, unlisted valves make a short log take minutes
This writes a cellar of 200 checked tanks, and 450 lines of log: a rinse and a transfer on each of
50 days. The log names each valve only as it's used, which is allowed, and is an easy first slip.

    printf '%s\n' 'tank mains water' 'tank FV beer' 'drain floor' 'valve W mains in' \
      'valve B FV in' 'pump S in out' 'pump R sump floor' > layout
    for i in $(seq 200); do printf '%s\n' "tank T$i empty" "ball top$i T$i" \
      "valve spray$i out top$i" "valve in$i out T$i" "valve bottom$i T$i sump"; done >> layout
    for i in $(seq 50); do printf "$(date -d "2027-01-01 + $i days" +%F) %s\n" "06:00 empty T$i" \
      "06:00 open W spray$i bottom$i" '06:00 start S R' '06:05 stop S R' \
      "06:05 close W spray$i bottom$i" "07:00 open B in$i" '07:00 start S' '07:30 stop S' \
      "07:30 close B in$i"; done > log

**Right answer:** the report, with its warnings about the unknown valves, within seconds. README.md
gives 13 seconds for 215,000 events with as many checked tanks.

**What it did:** the release build took 198 seconds, with example/recipe.txt. With a first line that
closes every valve, it takes under 0.1. Ten days take 0.6, 5 and 44 seconds with 50, 100 and 200
tanks, and under 0.1 if the tanks have no balls. With full washes, 120 tanks and 60 days took 183.

### More gaps for the owner to decide
I saw each of these, and NOTES.md has a rule that allows it. The first five exit with 0.

11. **Caustic that drains by gravity isn't seen.** Caustic is sprayed into BBT for 20 minutes, and
    runs out of its open bottom, down a washed line to the floor. That line is never rinsed, and beer
    then goes through it `while it was clean`. The log shows the pump and the whole open route.
12. **A second pump's cold reading doesn't count against a tank.** A and B both recirculate caustic
    in BBT. A reads 75C, and B reads 30C in between. BBT is clean after `start A B`, and unwashed
    after `start B A`.
13. **An empty tank with no ball takes no caustic from an intake.** Its outlet is left open to the
    pump's intake for the whole caustic step. Beer that's then pumped into it gets no warning.
14. **A `fill` with beer hides caustic in a tank with no ball.** Caustic is pumped in for 25 minutes,
    and the next thing logged for the tank is `fill BBT1 beer`. Pumped beer would get a warning.
15. **Any open leg from a sprayed tank to a drain is washed with it.** An overflow pipe is `flushed,
    now clean` by the supply pump's readings, though the return pump keeps the tank drained.
16. **Dense readings are slow in a large cellar.** The year of tank washes in test/large.sh takes 6
    seconds. With a reading every 10 seconds of each hot step (371,000 lines), it took 60 to 85
    seconds and 2 GB.
