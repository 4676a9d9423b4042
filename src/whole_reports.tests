// Whole reports, word for word, as the owner wrote them out.
import ./inputs { Inputs, Outcome }
import ./small_cellar

const one_line = """
  tank mains water
  tank lye caustic
  tank FV1 beer
  tank FV2 beer
  tank BBT empty
  drain floor
  valve w mains in
  valve c lye in
  valve f1 FV1 in
  valve f2 FV2 in
  valve b-out BBT in
  pump P in out
  pipe line out end
  valve dump end floor
  valve b-in end BBT
  """

const two_branches = "pipe spur end cap\nvalve s end s0\npipe stub s0 cap2\nport cap cap2"

const ends_in_water = """
  rinse water
  chemical caustic rinse 5m
  step pre-rinse water 5m
  step caustic caustic 20m
  step final-rinse water 5m
  hold 48h
  pause 30m
  """

const sanitizer_drum = "tank drum sanitizer\nvalve z drum in"
const ends_in_sanitizer = """
  rinse water
  chemical caustic rinse 5m
  chemical sanitizer no-rinse
  step rinse water 5m
  step sanitize sanitizer 10m
  hold 2h
  pause 30m
  """

fn outcome(log: Str, more_layout: Str = "", recipe_text: Str = ends_in_water) -> Outcome {
  Inputs("{one_line}\n{more_layout}", recipe_text, small_cellar.dated(log)).outcome()
}

test "beer on top of caustic in an empty tank gets a warning" {
  log = """
    06:00 close w c f1 f2 b-out dump b-in; open w dump; start P
    06:05 stop P; close w; close dump; open c b-in; start P
    06:25 stop P; close c b-in; open dump; open w; start P
    06:30 stop P; close w dump
    09:00 open f1 b-in; start P
    09:45 stop P
    """
  expected = """
    == Transfers and cleaning cycles ==
    cycle 1, 2027-01-04 06:00, for 30m
      2027-01-04 06:00 water for 5m: mains -> P, line -> floor
      2027-01-04 06:05 caustic for 20m: lye -> P, line -> BBT
      2027-01-04 06:25 water for 5m: mains -> P, line -> floor
      P, line: flushed, now clean
    transfer 1, 2027-01-04 09:00, for 45m
      2027-01-04 09:00 beer for 45m: FV1 -> P, line -> BBT
      P, line: beer went through while it was clean

    == History of each section ==
    pump P
      2027-01-04 06:00 cycle 1: flushed, now clean
      2027-01-04 09:00 transfer 1: beer went through while it was clean
      as the log ends: unwashed since transfer 1
    pipe line
      2027-01-04 06:00 cycle 1: flushed, now clean
      2027-01-04 09:00 transfer 1: beer went through while it was clean
      as the log ends: unwashed since transfer 1

    == Never reached by cleaning ==
    None.

    == Warnings ==
    2027-01-04 09:00 (line 17): beer went into BBT, which held caustic

    == Flagged beer ==
    None.

    """
  expect outcome(log) == Outcome { is_all_clear: false, report: expected }
}

test "caustic that was left in an empty tank dirties pipes, and washes none" {
  log = """
    06:00 close w c f1 f2 b-out dump b-in; open c b-in; start P
    06:02 stop P; close c b-in; open w dump; start P
    06:07 stop P; close w; open b-out; start P
    06:27 stop P; close b-out; open w; start P
    06:32 stop P; close w
    09:00 open f1 b-out; start P
    09:45 stop P
    """
  expected = """
    == Transfers and cleaning cycles ==
    cycle 1, 2027-01-04 06:00, for 32m
      2027-01-04 06:00 caustic for 2m: lye -> P, line -> BBT
      2027-01-04 06:02 water for 5m: mains -> P, line -> floor
      2027-01-04 06:07 caustic for 20m: BBT? -> P?, line? -> floor
      2027-01-04 06:27 water for 5m: mains -> P, line -> floor
      P, line: flushed, now unwashed (caustic had 0s of its 20m)
    transfer 1, 2027-01-04 09:00, for 45m
      2027-01-04 09:00 beer + caustic for 45m: FV1 + BBT? -> P, line -> floor
      P, line: beer went through while it was unwashed (caustic had 0s of its 20m)

    == History of each section ==
    pump P
      2027-01-04 06:00 cycle 1: flushed, now unwashed (caustic had 0s of its 20m)
      2027-01-04 09:00 transfer 1: beer went through while it was unwashed (caustic had 0s of its 20m)
      as the log ends: unwashed since transfer 1; unrinsed (caustic needs another 5m of rinsing)
    pipe line
      2027-01-04 06:00 cycle 1: flushed, now unwashed (caustic had 0s of its 20m)
      2027-01-04 09:00 transfer 1: beer went through while it was unwashed (caustic had 0s of its 20m)
      as the log ends: unwashed since transfer 1; unrinsed (caustic needs another 5m of rinsing)

    == Never reached by cleaning ==
    None.

    == Warnings ==
    None.

    == Flagged beer ==
    transfer 1, 2027-01-04 09:00, for 45m
      caustic may have been pumped along with the beer
      went through P: unwashed (caustic had 0s of its 20m)
      went through line: unwashed (caustic had 0s of its 20m)

    """
  expect outcome(log) == Outcome { is_all_clear: false, report: expected }
}

test "a whole last step renews a wash, and its sanitizer leaves an empty tank empty" {
  log = """
    06:00 close w c f1 f2 b-out dump b-in z; open w dump; start P
    06:05 stop P; close w; open z; start P
    06:15 stop P; close z; open w; start P
    08:40 stop P; close w dump; open z b-in; start P
    08:50 stop P; close z
    09:00 open f1; start P
    09:45 stop P
    """
  expected = """
    == Transfers and cleaning cycles ==
    cycle 1, 2027-01-04 06:00, for 2h50m
      2027-01-04 06:00 water for 5m: mains -> P, line -> floor
      2027-01-04 06:05 sanitizer for 10m: drum -> P, line -> floor
      2027-01-04 06:15 water for 2h25m: mains -> P, line -> floor
      2027-01-04 08:40 sanitizer for 10m: drum -> P, line -> BBT
      P, line: flushed, now clean
    transfer 1, 2027-01-04 09:00, for 45m
      2027-01-04 09:00 beer for 45m: FV1 -> P, line -> BBT
      P, line: beer went through while it was clean

    == History of each section ==
    pump P
      2027-01-04 06:00 cycle 1: flushed, now clean
      2027-01-04 09:00 transfer 1: beer went through while it was clean
      as the log ends: unwashed since transfer 1
    pipe line
      2027-01-04 06:00 cycle 1: flushed, now clean
      2027-01-04 09:00 transfer 1: beer went through while it was clean
      as the log ends: unwashed since transfer 1

    == Never reached by cleaning ==
    None.

    == Warnings ==
    None.

    == Flagged beer ==
    None.

    """
  expect outcome(log, sanitizer_drum, ends_in_sanitizer)
    == Outcome { is_all_clear: true, report: expected }
}

test "two beers behind unknown valves don't pass for one transfer" {
  log = """
    06:00 close w c f1 f2 b-out dump b-in; open w dump; start P
    06:05 stop P; close w; open c; start P
    06:25 stop P; close c; open w; start P
    06:30 stop P; close w dump
    09:00 unknown f1 f2; open b-in; start P
    09:20 stop P
    09:25 unknown f1 f2; start P
    09:45 stop P
    """
  expected = """
    == Transfers and cleaning cycles ==
    cycle 1, 2027-01-04 06:00, for 30m
      2027-01-04 06:00 water for 5m: mains -> P, line -> floor
      2027-01-04 06:05 caustic for 20m: lye -> P, line -> floor
      2027-01-04 06:25 water for 5m: mains -> P, line -> floor
      P, line: flushed, now clean
    transfer 1, 2027-01-04 09:00, for 20m
      2027-01-04 09:00 beer for 20m: FV1? + FV2? -> P?, line? -> BBT (unknown: f2, f1)
      P, line: beer may have gone through while it was clean
    transfer 2, 2027-01-04 09:25, for 20m
      2027-01-04 09:25 beer for 20m: FV1? + FV2? -> P?, line? -> BBT (unknown: f2, f1)
      P, line: beer may have gone through while it was unwashed since transfer 1

    == History of each section ==
    pump P
      2027-01-04 06:00 cycle 1: flushed, now clean
      2027-01-04 09:00 transfer 1: beer may have gone through while it was clean
      2027-01-04 09:25 transfer 2: beer may have gone through while it was unwashed since transfer 1
      as the log ends: unwashed since transfer 2
    pipe line
      2027-01-04 06:00 cycle 1: flushed, now clean
      2027-01-04 09:00 transfer 1: beer may have gone through while it was clean
      2027-01-04 09:25 transfer 2: beer may have gone through while it was unwashed since transfer 1
      as the log ends: unwashed since transfer 2

    == Never reached by cleaning ==
    None.

    == Warnings ==
    2027-01-04 09:00 (line 16): beer may have been pumped with no position known for f2, f1
    2027-01-04 09:25 (line 19): beer may have been pumped with no position known for f2, f1

    == Flagged beer ==
    transfer 2, 2027-01-04 09:25, for 20m
      may have gone through P: unwashed since transfer 1
      may have gone through line: unwashed since transfer 1

    """
  expect outcome(log) == Outcome { is_all_clear: false, report: expected }
}

test "a flow that may never have happened doesn't bridge a break" {
  log = """
    06:00 close w c f1 f2 b-out dump b-in; open w dump; start P
    06:05 stop P; close w; open c; start P
    06:25 stop P; close c; open w; start P
    06:30 stop P; close w dump
    09:00 open f1 b-in; start P
    09:20 stop P; unknown b-in
    09:45 start P
    10:00 stop P; open b-in
    10:20 start P
    10:40 stop P
    """
  expected = """
    == Transfers and cleaning cycles ==
    cycle 1, 2027-01-04 06:00, for 30m
      2027-01-04 06:00 water for 5m: mains -> P, line -> floor
      2027-01-04 06:05 caustic for 20m: lye -> P, line -> floor
      2027-01-04 06:25 water for 5m: mains -> P, line -> floor
      P, line: flushed, now clean
    transfer 1, 2027-01-04 09:00, for 1h
      2027-01-04 09:00 beer for 20m: FV1 -> P, line -> BBT
      2027-01-04 09:45 beer for 15m: FV1 -> P?, line? -> BBT? (unknown: b-in)
      P, line: beer went through while it was clean
    transfer 2, 2027-01-04 10:20, for 20m
      2027-01-04 10:20 beer for 20m: FV1 -> P, line -> BBT
      P, line: beer went through while it was unwashed since transfer 1

    == History of each section ==
    pump P
      2027-01-04 06:00 cycle 1: flushed, now clean
      2027-01-04 09:00 transfer 1: beer went through while it was clean
      2027-01-04 10:20 transfer 2: beer went through while it was unwashed since transfer 1
      as the log ends: unwashed since transfer 2
    pipe line
      2027-01-04 06:00 cycle 1: flushed, now clean
      2027-01-04 09:00 transfer 1: beer went through while it was clean
      2027-01-04 10:20 transfer 2: beer went through while it was unwashed since transfer 1
      as the log ends: unwashed since transfer 2

    == Never reached by cleaning ==
    None.

    == Warnings ==
    2027-01-04 09:45 (line 18): beer may have been pumped with no position known for b-in

    == Flagged beer ==
    transfer 2, 2027-01-04 10:20, for 20m
      went through P: unwashed since transfer 1
      went through line: unwashed since transfer 1

    """
  expect outcome(log) == Outcome { is_all_clear: false, report: expected }
}

test "beer past the mouth of an unrinsed branch is flagged" {
  log = """
    06:00 close w c f1 f2 b-out dump b-in s; open w dump; start P
    06:05 stop P; close w; open c; start P
    06:25 stop P; close c; open w; start P
    06:30 stop P; close w dump
    09:00 open f1 b-in s; start P
    09:45 stop P
    """
  expected = """
    == Transfers and cleaning cycles ==
    cycle 1, 2027-01-04 06:00, for 30m
      2027-01-04 06:00 water for 5m: mains -> P, line -> floor
      2027-01-04 06:05 caustic for 20m: lye -> P, line -> floor
      2027-01-04 06:25 water for 5m: mains -> P, line -> floor
      P, line: flushed, now clean
      spur: no credit for a dead end, now unwashed; unrinsed (caustic needs another 5m of rinsing)
    transfer 1, 2027-01-04 09:00, for 45m
      2027-01-04 09:00 beer for 45m: FV1 -> P, line -> BBT
      P, line: beer went through while it was clean
      spur: dead end open to the beer while it was unwashed; unrinsed (caustic needs another 5m of rinsing)
      stub: dead end open to the beer while it was unwashed

    == History of each section ==
    pump P
      2027-01-04 06:00 cycle 1: flushed, now clean
      2027-01-04 09:00 transfer 1: beer went through while it was clean
      as the log ends: unwashed since transfer 1
    pipe line
      2027-01-04 06:00 cycle 1: flushed, now clean
      2027-01-04 09:00 transfer 1: beer went through while it was clean
      as the log ends: unwashed since transfer 1
    pipe spur
      2027-01-04 06:00 cycle 1: no credit for a dead end, now unwashed; unrinsed (caustic needs another 5m of rinsing)
      2027-01-04 09:00 transfer 1: dead end open to the beer while it was unwashed; unrinsed (caustic needs another 5m of rinsing)
      as the log ends: unwashed since transfer 1; unrinsed (caustic needs another 5m of rinsing)
    pipe stub
      2027-01-04 09:00 transfer 1: dead end open to the beer while it was unwashed
      as the log ends: unwashed since transfer 1

    == Never reached by cleaning ==
    spur: no credit for a dead end (1 time)
    stub: no cycle was open to it

    == Warnings ==
    None.

    == Flagged beer ==
    transfer 1, 2027-01-04 09:00, for 45m
      passed the mouth of spur: unwashed; unrinsed (caustic needs another 5m of rinsing)

    """
  expect outcome(log, two_branches) == Outcome { is_all_clear: false, report: expected }
}

test "a splash of sanitizer after hours of water doesn't restart the hold time" {
  log = """
    06:00 close w c f1 f2 b-out dump b-in z; open w dump; start P
    06:05 stop P; close w; open z; start P
    06:15 stop P; close z; open w; start P
    08:49 stop P; close w dump; open z b-in; start P
    08:50 stop P; close z
    09:00 open f1; start P
    09:45 stop P
    """
  expected = """
    == Transfers and cleaning cycles ==
    cycle 1, 2027-01-04 06:00, for 2h50m
      2027-01-04 06:00 water for 5m: mains -> P, line -> floor
      2027-01-04 06:05 sanitizer for 10m: drum -> P, line -> floor
      2027-01-04 06:15 water for 2h34m: mains -> P, line -> floor
      2027-01-04 08:49 sanitizer for 1m: drum -> P, line -> BBT
      P, line: flushed, now left standing too long (2h35m, limit 2h)
    transfer 1, 2027-01-04 09:00, for 45m
      2027-01-04 09:00 beer for 45m: FV1 -> P, line -> BBT
      P, line: beer went through while it was left standing too long (2h45m, limit 2h)

    == History of each section ==
    pump P
      2027-01-04 06:00 cycle 1: flushed, now left standing too long (2h35m, limit 2h)
      2027-01-04 09:00 transfer 1: beer went through while it was left standing too long (2h45m, limit 2h)
      as the log ends: unwashed since transfer 1
    pipe line
      2027-01-04 06:00 cycle 1: flushed, now left standing too long (2h35m, limit 2h)
      2027-01-04 09:00 transfer 1: beer went through while it was left standing too long (2h45m, limit 2h)
      as the log ends: unwashed since transfer 1

    == Never reached by cleaning ==
    None.

    == Warnings ==
    None.

    == Flagged beer ==
    transfer 1, 2027-01-04 09:00, for 45m
      went through P: left standing too long (2h45m, limit 2h)
      went through line: left standing too long (2h45m, limit 2h)

    """
  expect outcome(log, sanitizer_drum, ends_in_sanitizer)
    == Outcome { is_all_clear: false, report: expected }
}

test "a flag says that a wash started over after a break" {
  log = """
    06:00 close w c f1 f2 b-out dump b-in; open w dump; start P
    06:05 stop P; close w; open c; start P
    06:25 stop P; close c
    07:05 open w; start P
    07:10 stop P; close w dump
    09:00 open f1 b-in; start P
    09:45 stop P
    """
  expected = """
    == Transfers and cleaning cycles ==
    cycle 1, 2027-01-04 06:00, for 25m
      2027-01-04 06:00 water for 5m: mains -> P, line -> floor
      2027-01-04 06:05 caustic for 20m: lye -> P, line -> floor
      P, line: flushed, now unwashed (final-rinse had 0s of its 5m); unrinsed (caustic needs another 5m of rinsing)
    cycle 2, 2027-01-04 07:05, for 5m
      2027-01-04 07:05 water for 5m: mains -> P, line -> floor
      P, line: flushed, now unwashed (caustic had 0s of its 20m; started over after a break of 40m, limit 30m)
    transfer 1, 2027-01-04 09:00, for 45m
      2027-01-04 09:00 beer for 45m: FV1 -> P, line -> BBT
      P, line: beer went through while it was unwashed (caustic had 0s of its 20m; started over after a break of 40m, limit 30m)

    == History of each section ==
    pump P
      2027-01-04 06:00 cycle 1: flushed, now unwashed (final-rinse had 0s of its 5m); unrinsed (caustic needs another 5m of rinsing)
      2027-01-04 07:05 cycle 2: flushed, now unwashed (caustic had 0s of its 20m; started over after a break of 40m, limit 30m)
      2027-01-04 09:00 transfer 1: beer went through while it was unwashed (caustic had 0s of its 20m; started over after a break of 40m, limit 30m)
      as the log ends: unwashed since transfer 1
    pipe line
      2027-01-04 06:00 cycle 1: flushed, now unwashed (final-rinse had 0s of its 5m); unrinsed (caustic needs another 5m of rinsing)
      2027-01-04 07:05 cycle 2: flushed, now unwashed (caustic had 0s of its 20m; started over after a break of 40m, limit 30m)
      2027-01-04 09:00 transfer 1: beer went through while it was unwashed (caustic had 0s of its 20m; started over after a break of 40m, limit 30m)
      as the log ends: unwashed since transfer 1

    == Never reached by cleaning ==
    None.

    == Warnings ==
    None.

    == Flagged beer ==
    transfer 1, 2027-01-04 09:00, for 45m
      went through P: unwashed (caustic had 0s of its 20m; started over after a break of 40m, limit 30m)
      went through line: unwashed (caustic had 0s of its 20m; started over after a break of 40m, limit 30m)

    """
  expect outcome(log) == Outcome { is_all_clear: false, report: expected }
}
