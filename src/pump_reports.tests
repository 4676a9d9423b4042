// Whole reports for pumps and hoses, word for word, as the owner wrote them out.
import ./inputs { Outcome }
import ./small_cellar { dated }
import ./tank_cellar { outcome }

// Each test adds the pumps that draw on `in`.
const supplies = """
  tank mains water
  tank lye caustic
  tank FV beer
  tank BBT empty
  drain floor
  valve w mains in
  valve c lye in
  valve f FV in

  """

test "coupled hoses stay clean when they're moved, to the very end of the hold time" {
  lines = """
    pump P in out
    port out link
    hose red blue
    """
  log = """
    05:50 close w c f; connect red out link; connect blue link floor
    06:00 open w; start P
    06:05 stop P; close w; open c; start P; temp P 75C
    06:25 temp P 72C; stop P; close c; open w; start P
    06:30 stop P; close w
    06:40 disconnect blue; connect blue link BBT
    """
  later = """
    06:30 open f; start P
    07:00 stop P
    """
  expected = """
    == Transfers and cleaning cycles ==
    cycle 1, 2027-01-04 06:00, for 30m
      2027-01-04 06:00 water for 5m: mains -> P, red, blue -> floor
      2027-01-04 06:05 caustic for 20m, lowest return 72C: lye -> P, red, blue -> floor
      2027-01-04 06:25 water for 5m: mains -> P, red, blue -> floor
      P, red, blue: flushed, now clean
    transfer 1, 2027-01-06 06:30, for 30m
      2027-01-06 06:30 beer for 30m: FV -> P, red, blue -> BBT
      P, red, blue: beer went through while it was clean

    == History of each section ==
    pump P
      2027-01-04 06:00 cycle 1: flushed, now clean
      2027-01-06 06:30 transfer 1: beer went through while it was clean
      as the log ends: unwashed since transfer 1
    hose red
      2027-01-04 06:00 cycle 1: flushed, now clean
      2027-01-06 06:30 transfer 1: beer went through while it was clean
      as the log ends: unwashed since transfer 1
    hose blue
      2027-01-04 06:00 cycle 1: flushed, now clean
      2027-01-06 06:30 transfer 1: beer went through while it was clean
      as the log ends: unwashed since transfer 1

    == Never reached by cleaning ==
    None.

    == Warnings ==
    None.

    == Flagged beer ==
    None.

    """
  expect outcome(supplies + lines, dated(log) + dated(later).replace("01-04", "01-06"))
    == Outcome { is_all_clear: true, report: expected }
}

test "a stopped pump isn't dirtied by beer at its intake" {
  lines = """
    pump P in mid
    valve b-in mid BBT
    pump Q mid q
    pipe leg q floor
    """
  log = """
    05:50 close w c f b-in
    06:00 open w; start P Q
    06:05 stop P Q; close w; open c; start P Q; temp P 75C
    06:25 temp P 72C; stop P Q; close c; open w; start P Q
    06:30 stop P Q; close w
    09:00 open f b-in; start P
    09:45 stop P
    """
  expected = """
    == Transfers and cleaning cycles ==
    cycle 1, 2027-01-04 06:00, for 30m
      2027-01-04 06:00 water for 5m: mains -> P, Q, leg -> floor
      2027-01-04 06:05 caustic for 20m, lowest return 72C: lye -> P, Q, leg -> floor
      2027-01-04 06:25 water for 5m: mains -> P, Q, leg -> floor
      P, Q, leg: flushed, now clean
    transfer 1, 2027-01-04 09:00, for 45m
      2027-01-04 09:00 beer for 45m: FV -> P -> BBT
      P: beer went through while it was clean

    == History of each section ==
    pump P
      2027-01-04 06:00 cycle 1: flushed, now clean
      2027-01-04 09:00 transfer 1: beer went through while it was clean
      as the log ends: unwashed since transfer 1
    pump Q
      2027-01-04 06:00 cycle 1: flushed, now clean
      as the log ends: clean until 2027-01-06 06:30
    pipe leg
      2027-01-04 06:00 cycle 1: flushed, now clean
      as the log ends: clean until 2027-01-06 06:30

    == Never reached by cleaning ==
    None.

    == Warnings ==
    None.

    == Flagged beer ==
    None.

    """
  expect outcome(supplies + lines, dated(log)) == Outcome { is_all_clear: true, report: expected }
}

test "a line beside the one that was measured isn't washed" {
  lines = """
    pump P in a
    pipe one a floor
    pump Q in b
    pipe two b floor
    """
  log = """
    05:50 close w c f
    06:00 open w; start P Q
    06:05 stop P Q; close w; open c; start P Q; temp P 75C
    06:25 temp P 72C; stop P Q; close c; open w; start P Q
    06:30 stop P Q; close w
    09:00 open f; start Q
    09:45 stop Q
    """
  expected = """
    == Transfers and cleaning cycles ==
    cycle 1, 2027-01-04 06:00, for 30m
      2027-01-04 06:00 water for 5m: mains -> P, Q, one, two -> floor
      2027-01-04 06:05 caustic for 20m, lowest return 72C: lye -> P, Q, one, two -> floor
      2027-01-04 06:25 water for 5m: mains -> P, Q, one, two -> floor
      P, one: flushed, now clean
      Q, two: flushed, now unwashed (hot-caustic had 0s of its 20m at 70C)
    transfer 1, 2027-01-04 09:00, for 45m
      2027-01-04 09:00 beer for 45m: FV -> Q, two -> floor
      Q, two: beer went through while it was unwashed (hot-caustic had 0s of its 20m at 70C)

    == History of each section ==
    pump P
      2027-01-04 06:00 cycle 1: flushed, now clean
      as the log ends: clean until 2027-01-06 06:30
    pipe one
      2027-01-04 06:00 cycle 1: flushed, now clean
      as the log ends: clean until 2027-01-06 06:30
    pump Q
      2027-01-04 06:00 cycle 1: flushed, now unwashed (hot-caustic had 0s of its 20m at 70C)
      2027-01-04 09:00 transfer 1: beer went through while it was unwashed (hot-caustic had 0s of its 20m at 70C)
      as the log ends: unwashed since transfer 1
    pipe two
      2027-01-04 06:00 cycle 1: flushed, now unwashed (hot-caustic had 0s of its 20m at 70C)
      2027-01-04 09:00 transfer 1: beer went through while it was unwashed (hot-caustic had 0s of its 20m at 70C)
      as the log ends: unwashed since transfer 1

    == Never reached by cleaning ==
    None.

    == Warnings ==
    None.

    == Flagged beer ==
    transfer 1, 2027-01-04 09:00, for 45m
      went through Q: unwashed (hot-caustic had 0s of its 20m at 70C)
      went through two: unwashed (hot-caustic had 0s of its 20m at 70C)

    """
  expect outcome(supplies + lines, dated(log)) == Outcome { is_all_clear: false, report: expected }
}

test "an idle reading, a blocked pump and a pump that's never stopped each get a warning" {
  lines = """
    pump P in out
    pipe line out end
    valve dump end floor
    """
  log = """
    05:50 close w c f dump
    06:00 temp P 75C; open w; start P
    06:02 open dump
    06:10 close f
    """
  expected = """
    == Transfers and cleaning cycles ==
    cycle 1, 2027-01-04 06:00, for 10m
      2027-01-04 06:00 water for 2m: mains -> P? -> nowhere
      2027-01-04 06:02 water for 8m: mains -> P, line -> floor
      P, line: flushed, now unwashed (hot-caustic had 0s of its 20m at 70C)

    == History of each section ==
    pump P
      2027-01-04 06:00 cycle 1: flushed, now unwashed (hot-caustic had 0s of its 20m at 70C)
      as the log ends: unwashed (hot-caustic had 0s of its 20m at 70C)
    pipe line
      2027-01-04 06:00 cycle 1: flushed, now unwashed (hot-caustic had 0s of its 20m at 70C)
      as the log ends: unwashed (hot-caustic had 0s of its 20m at 70C)

    == Never reached by cleaning ==
    None.

    == Warnings ==
    2027-01-04 06:00 (line 2): P wasn't running, so this temperature counts for nothing
    2027-01-04 06:00 (line 4): P ran for 2m with no way out for the liquid
    2027-01-04 06:10 (line 6): P is still running as the log ends

    == Flagged beer ==
    None.

    """
  expect outcome(supplies + lines, dated(log)) == Outcome { is_all_clear: false, report: expected }
}
