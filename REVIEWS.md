# Reviews

## 2027-01-09, at 1def2b2
One small bug. I found no log that hides a flag, other than by the known gaps below, and no crash.

### What I tried
- The 22 given cases, which all match, and about 25 logs by hand: top-ups around `fill` and `empty`,
  both ways to wash a tank, dead ends, and each gap below.
- Odd times, lengths and temperatures, the years 0 and 9999, an empty log and a full disk.
- 200,000 random cellars with up to three pumps, with and without balls, run again with any
  unknown valves in fixed positions. None lost a section's flag or was wrongly called clean.
- 138,000 more, most with hoses and arbitrary pipework, also run with the layout's lines shuffled
  and with lines added that change nothing. In twelve, all with an unknown valve, that changed which
  sections were flagged. Nine were by an added line, and the three that I read are the bug below.
  Three were by the layout's order, which in the one that I read split a flagged transfer in two.
- Logs of up to 480,000 lines, with a reading every 10 seconds, or a buffer tank that's never
  emptied. None took over 2 seconds in a small cellar.
- Seed 177619 of the top-up test in unknown_valves.tests, which loses a hose's flag. There a valve
  moves unlogged in the middle of a flow, so it's gap 9.

### Bug: a line that changes nothing invents a transfer, and flags it
It's minor, since the beer is rightly flagged anyway. With example/recipe.txt, this layout:

    tank FV beer
    tank lye caustic
    tank BBT empty
    ball top BBT
    pump R FV a
    pipe line a BBT
    valve U a lye
    pump P lye top
    port x y
    valve other x y

and this log, in which `U` is unknown and `other` is joined to nothing:

    2027-01-04 06:00 start R
    2027-01-04 06:01 start P
    2027-01-04 06:02 close other
    2027-01-04 06:03 close other
    2027-01-04 06:04 close other
    2027-01-04 06:10 stop P R

**Right answer:** two transfers, as it gives without the three `close` lines. Both flows go on
unchanged, and a transfer is beer from the same tanks with no refill and no break. With `U` open, or
with no ball, it does give two, however many such lines there are.

**What it did:** it gave five. Each `close other` begins a transfer, with flags such as `went
through P: unwashed since transfer 2`. Each also repeats transfer 1's flag for BBT and the warning
about `U`. With 50 such lines there are 52 transfers and 207 flags, in place of 2 and 7.

### Gaps for the owner to decide
I saw each of these. README.md or NOTES.md gives the rule for all but 5. The tank or section in
question gets no flag, and apart from 9, there's no warning about it either.

1. **A forgotten `empty` clears a dirty tank.** BBT is filled and pumped out on the 4th. On the 25th
   a new batch goes in with no tank wash: `beer topped it up`, exit 0. The log does show the beer
   being drawn out. Should a top-up after that get a warning?
2. **So does an instant of beer.** A pump is started and stopped in the same minute, with a clean
   BBT open to it. Three weeks later a batch "tops it up", long past the hold time.
3. **Rinse water carries no caustic onward.** Caustic is sprayed into BBT for 5 minutes and left
   there. One minute of water then passes through, and the caustic leaves by the clean return line.
   BBT is `unrinsed`, but the return line is still `clean`.
4. **A tank's branch stays clean unless liquid passes through the tank.** Caustic is recirculated in
   BBT, with a washed leg open to it and closed at its far end. The leg is never rinsed, and beer
   then goes through it `while it was clean`.
5. **A stopped pump stays clean.** Beer runs past its open intake, and a day later another beer goes
   through it `while it was clean`. A pipe in that place would be unwashed.
6. **Old beer in a dead end isn't flagged.** A spur has held beer for three weeks, and is open to a
   new transfer. Its history says so, but the exit code is 0. And a spur that a transfer wetted 40
   hours ago is `clean` when that same transfer goes through it.
7. **Water or sanitizer in a tank goes unremarked.** An hour of water into a tank of beer, by its
   side inlet, gets no warning. Nor does beer that goes in on 25 minutes of undrained no-rinse
   sanitizer.
8. **A wash can count on thin evidence.** Two hot readings a day apart make the whole day hot. And
   caustic and water after the last step, a sanitizer, leave a line clean with no more sanitizer.
9. **An unknown valve that moves in the middle of a flow** can hide a second beer, or a dead end's
   flag. There's a warning that the valve was unknown.
10. **A transfer with no pump isn't seen.** Opening a route from FV to an unwashed BBT for an hour
    gives exit 0.

Three cases go the other way, and keep the false alarm that the last ticket was about. A top-up is
flagged `unwashed` if the layout put the first beer there, if staff logged `fill BBT beer` after
pumping the first beer in, or if `empty BBT` is logged just before that top-up's `stop`.
