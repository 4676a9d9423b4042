// Whole reports for topping up, word for word, as the owner wrote them out.
import ./inputs { Outcome }
import ./small_cellar { dated }
import ./tank_cellar { outcome }

const tank_wash = """
  05:50 close w c f waste b-in spray bottom dump back rouse f2
  06:00 open w spray bottom dump; start S R
  06:05 stop S R; close w dump; open c back; start S R; temp R 75C
  06:25 temp R 72C; stop S R; close c back; open w dump; start S R
  06:30 stop S R; close w spray bottom dump
  """

// What comes of washing the tank, and then going on with this log.
fn after_tank_wash(log: Str) -> Outcome {
  outcome("{tank_cellar.layout_text}\ntank FV2 beer\nvalve f2 FV2 in", dated(tank_wash) + log)
}

test "a second beer tops up a tank, through a line that was washed again" {
  log = """
    09:00 open f b-in; start S
    09:45 stop S; close f b-in
    10:00 open w waste; start S
    10:05 stop S; close w; open c; start S; temp S 75C
    10:25 temp S 72C; stop S; close c; open w; start S
    10:30 stop S; close w waste
    11:00 open f2 b-in; start S
    11:30 stop S
    """
  expected = """
    == Transfers and cleaning cycles ==
    cycle 1, 2027-01-04 06:00, for 30m
      2027-01-04 06:00 water for 5m: mains -> S, supply, BBT, R, return -> floor
      2027-01-04 06:05 caustic for 20m, lowest return 72C: lye -> S, supply, BBT, R, return -> lye
      2027-01-04 06:25 water for 5m: mains -> S, supply, BBT, R, return -> floor
      S, supply, BBT, R, return: flushed, now clean
    transfer 1, 2027-01-04 09:00, for 45m
      2027-01-04 09:00 beer for 45m: FV -> S, supply -> BBT
      S, supply: beer went through while it was clean
      BBT: beer went in while it was clean
    cycle 2, 2027-01-04 10:00, for 30m
      2027-01-04 10:00 water for 5m: mains -> S, supply -> floor
      2027-01-04 10:05 caustic for 20m, lowest return 72C: lye -> S, supply -> floor
      2027-01-04 10:25 water for 5m: mains -> S, supply -> floor
      S, supply: flushed, now clean
    transfer 2, 2027-01-04 11:00, for 30m
      2027-01-04 11:00 beer for 30m: FV2 -> S, supply -> BBT
      S, supply: beer went through while it was clean
      BBT: beer topped it up

    == History of each section ==
    pump S
      2027-01-04 06:00 cycle 1: flushed, now clean
      2027-01-04 09:00 transfer 1: beer went through while it was clean
      2027-01-04 10:00 cycle 2: flushed, now clean
      2027-01-04 11:00 transfer 2: beer went through while it was clean
      as the log ends: unwashed since transfer 2
    pipe supply
      2027-01-04 06:00 cycle 1: flushed, now clean
      2027-01-04 09:00 transfer 1: beer went through while it was clean
      2027-01-04 10:00 cycle 2: flushed, now clean
      2027-01-04 11:00 transfer 2: beer went through while it was clean
      as the log ends: unwashed since transfer 2
    tank BBT
      2027-01-04 06:00 cycle 1: flushed, now clean
      2027-01-04 09:00 transfer 1: beer went in while it was clean
      2027-01-04 11:00 transfer 2: beer topped it up
      as the log ends: unwashed since transfer 2
    pump R
      2027-01-04 06:00 cycle 1: flushed, now clean
      as the log ends: clean until 2027-01-06 06:30
    pipe return
      2027-01-04 06:00 cycle 1: flushed, now clean
      as the log ends: clean until 2027-01-06 06:30

    == Never reached by cleaning ==
    None.

    == Warnings ==
    None.

    == Flagged beer ==
    None.

    """
  expect after_tank_wash(dated(log)) == Outcome { is_all_clear: true, report: expected }
}

test "a top-up's line is flagged if it isn't washed between the two beers" {
  log = """
    09:00 open f b-in; start S
    09:45 stop S; close f b-in
    11:00 open f2 b-in; start S
    11:30 stop S
    """
  expected = """
    == Transfers and cleaning cycles ==
    cycle 1, 2027-01-04 06:00, for 30m
      2027-01-04 06:00 water for 5m: mains -> S, supply, BBT, R, return -> floor
      2027-01-04 06:05 caustic for 20m, lowest return 72C: lye -> S, supply, BBT, R, return -> lye
      2027-01-04 06:25 water for 5m: mains -> S, supply, BBT, R, return -> floor
      S, supply, BBT, R, return: flushed, now clean
    transfer 1, 2027-01-04 09:00, for 45m
      2027-01-04 09:00 beer for 45m: FV -> S, supply -> BBT
      S, supply: beer went through while it was clean
      BBT: beer went in while it was clean
    transfer 2, 2027-01-04 11:00, for 30m
      2027-01-04 11:00 beer for 30m: FV2 -> S, supply -> BBT
      S, supply: beer went through while it was unwashed since transfer 1
      BBT: beer topped it up

    == History of each section ==
    pump S
      2027-01-04 06:00 cycle 1: flushed, now clean
      2027-01-04 09:00 transfer 1: beer went through while it was clean
      2027-01-04 11:00 transfer 2: beer went through while it was unwashed since transfer 1
      as the log ends: unwashed since transfer 2
    pipe supply
      2027-01-04 06:00 cycle 1: flushed, now clean
      2027-01-04 09:00 transfer 1: beer went through while it was clean
      2027-01-04 11:00 transfer 2: beer went through while it was unwashed since transfer 1
      as the log ends: unwashed since transfer 2
    tank BBT
      2027-01-04 06:00 cycle 1: flushed, now clean
      2027-01-04 09:00 transfer 1: beer went in while it was clean
      2027-01-04 11:00 transfer 2: beer topped it up
      as the log ends: unwashed since transfer 2
    pump R
      2027-01-04 06:00 cycle 1: flushed, now clean
      as the log ends: clean until 2027-01-06 06:30
    pipe return
      2027-01-04 06:00 cycle 1: flushed, now clean
      as the log ends: clean until 2027-01-06 06:30

    == Never reached by cleaning ==
    None.

    == Warnings ==
    None.

    == Flagged beer ==
    transfer 2, 2027-01-04 11:00, for 30m
      went through S: unwashed since transfer 1
      went through supply: unwashed since transfer 1

    """
  expect after_tank_wash(dated(log)) == Outcome { is_all_clear: false, report: expected }
}

test "the same beer tops up a tank after the hold time" {
  log = """
    09:00 open f b-in; start S
    09:45 stop S; close f b-in
    """
  later = """
    10:00 open w waste; start S
    10:05 stop S; close w; open c; start S; temp S 75C
    10:25 temp S 72C; stop S; close c; open w; start S
    10:30 stop S; close w waste
    11:00 open f b-in; start S
    11:30 stop S
    """
  expected = """
    == Transfers and cleaning cycles ==
    cycle 1, 2027-01-04 06:00, for 30m
      2027-01-04 06:00 water for 5m: mains -> S, supply, BBT, R, return -> floor
      2027-01-04 06:05 caustic for 20m, lowest return 72C: lye -> S, supply, BBT, R, return -> lye
      2027-01-04 06:25 water for 5m: mains -> S, supply, BBT, R, return -> floor
      S, supply, BBT, R, return: flushed, now clean
    transfer 1, 2027-01-04 09:00, for 45m
      2027-01-04 09:00 beer for 45m: FV -> S, supply -> BBT
      S, supply: beer went through while it was clean
      BBT: beer went in while it was clean
    cycle 2, 2027-01-07 10:00, for 30m
      2027-01-07 10:00 water for 5m: mains -> S, supply -> floor
      2027-01-07 10:05 caustic for 20m, lowest return 72C: lye -> S, supply -> floor
      2027-01-07 10:25 water for 5m: mains -> S, supply -> floor
      S, supply: flushed, now clean
    transfer 2, 2027-01-07 11:00, for 30m
      2027-01-07 11:00 beer for 30m: FV -> S, supply -> BBT
      S, supply: beer went through while it was clean
      BBT: beer topped it up

    == History of each section ==
    pump S
      2027-01-04 06:00 cycle 1: flushed, now clean
      2027-01-04 09:00 transfer 1: beer went through while it was clean
      2027-01-07 10:00 cycle 2: flushed, now clean
      2027-01-07 11:00 transfer 2: beer went through while it was clean
      as the log ends: unwashed since transfer 2
    pipe supply
      2027-01-04 06:00 cycle 1: flushed, now clean
      2027-01-04 09:00 transfer 1: beer went through while it was clean
      2027-01-07 10:00 cycle 2: flushed, now clean
      2027-01-07 11:00 transfer 2: beer went through while it was clean
      as the log ends: unwashed since transfer 2
    tank BBT
      2027-01-04 06:00 cycle 1: flushed, now clean
      2027-01-04 09:00 transfer 1: beer went in while it was clean
      2027-01-07 11:00 transfer 2: beer topped it up
      as the log ends: unwashed since transfer 2
    pump R
      2027-01-04 06:00 cycle 1: flushed, now clean
      as the log ends: left standing too long (77h, limit 48h)
    pipe return
      2027-01-04 06:00 cycle 1: flushed, now clean
      as the log ends: left standing too long (77h, limit 48h)

    == Never reached by cleaning ==
    None.

    == Warnings ==
    None.

    == Flagged beer ==
    None.

    """
  expect after_tank_wash(dated(log) + dated(later).replace("01-04", "01-07"))
    == Outcome { is_all_clear: true, report: expected }
}

test "beer that came by a fill is topped up" {
  log = """
    08:00 fill BBT beer
    09:00 open f b-in; start S
    09:45 stop S
    """
  expected = """
    == Transfers and cleaning cycles ==
    cycle 1, 2027-01-04 06:00, for 30m
      2027-01-04 06:00 water for 5m: mains -> S, supply, BBT, R, return -> floor
      2027-01-04 06:05 caustic for 20m, lowest return 72C: lye -> S, supply, BBT, R, return -> lye
      2027-01-04 06:25 water for 5m: mains -> S, supply, BBT, R, return -> floor
      S, supply, BBT, R, return: flushed, now clean
    transfer 1, 2027-01-04 09:00, for 45m
      2027-01-04 09:00 beer for 45m: FV -> S, supply -> BBT
      S, supply: beer went through while it was clean
      BBT: beer topped it up

    == History of each section ==
    pump S
      2027-01-04 06:00 cycle 1: flushed, now clean
      2027-01-04 09:00 transfer 1: beer went through while it was clean
      as the log ends: unwashed since transfer 1
    pipe supply
      2027-01-04 06:00 cycle 1: flushed, now clean
      2027-01-04 09:00 transfer 1: beer went through while it was clean
      as the log ends: unwashed since transfer 1
    tank BBT
      2027-01-04 06:00 cycle 1: flushed, now clean
      2027-01-04 08:00 filled with beer while it was clean
      2027-01-04 09:00 transfer 1: beer topped it up
      as the log ends: unwashed since transfer 1
    pump R
      2027-01-04 06:00 cycle 1: flushed, now clean
      as the log ends: clean until 2027-01-06 06:30
    pipe return
      2027-01-04 06:00 cycle 1: flushed, now clean
      as the log ends: clean until 2027-01-06 06:30

    == Never reached by cleaning ==
    None.

    == Warnings ==
    None.

    == Flagged beer ==
    None.

    """
  expect after_tank_wash(dated(log)) == Outcome { is_all_clear: true, report: expected }
}

test "beer that goes in after `empty` is no top-up" {
  log = """
    09:00 open f b-in; start S
    09:45 stop S; close f b-in
    09:55 empty BBT
    10:00 open w waste; start S
    10:05 stop S; close w; open c; start S; temp S 75C
    10:25 temp S 72C; stop S; close c; open w; start S
    10:30 stop S; close w waste
    11:00 open f2 b-in; start S
    11:30 stop S
    """
  expected = """
    == Transfers and cleaning cycles ==
    cycle 1, 2027-01-04 06:00, for 30m
      2027-01-04 06:00 water for 5m: mains -> S, supply, BBT, R, return -> floor
      2027-01-04 06:05 caustic for 20m, lowest return 72C: lye -> S, supply, BBT, R, return -> lye
      2027-01-04 06:25 water for 5m: mains -> S, supply, BBT, R, return -> floor
      S, supply, BBT, R, return: flushed, now clean
    transfer 1, 2027-01-04 09:00, for 45m
      2027-01-04 09:00 beer for 45m: FV -> S, supply -> BBT
      S, supply: beer went through while it was clean
      BBT: beer went in while it was clean
    cycle 2, 2027-01-04 10:00, for 30m
      2027-01-04 10:00 water for 5m: mains -> S, supply -> floor
      2027-01-04 10:05 caustic for 20m, lowest return 72C: lye -> S, supply -> floor
      2027-01-04 10:25 water for 5m: mains -> S, supply -> floor
      S, supply: flushed, now clean
    transfer 2, 2027-01-04 11:00, for 30m
      2027-01-04 11:00 beer for 30m: FV2 -> S, supply -> BBT
      S, supply: beer went through while it was clean
      BBT: beer went in while it was unwashed since transfer 1

    == History of each section ==
    pump S
      2027-01-04 06:00 cycle 1: flushed, now clean
      2027-01-04 09:00 transfer 1: beer went through while it was clean
      2027-01-04 10:00 cycle 2: flushed, now clean
      2027-01-04 11:00 transfer 2: beer went through while it was clean
      as the log ends: unwashed since transfer 2
    pipe supply
      2027-01-04 06:00 cycle 1: flushed, now clean
      2027-01-04 09:00 transfer 1: beer went through while it was clean
      2027-01-04 10:00 cycle 2: flushed, now clean
      2027-01-04 11:00 transfer 2: beer went through while it was clean
      as the log ends: unwashed since transfer 2
    tank BBT
      2027-01-04 06:00 cycle 1: flushed, now clean
      2027-01-04 09:00 transfer 1: beer went in while it was clean
      2027-01-04 11:00 transfer 2: beer went in while it was unwashed since transfer 1
      as the log ends: unwashed since transfer 2
    pump R
      2027-01-04 06:00 cycle 1: flushed, now clean
      as the log ends: clean until 2027-01-06 06:30
    pipe return
      2027-01-04 06:00 cycle 1: flushed, now clean
      as the log ends: clean until 2027-01-06 06:30

    == Never reached by cleaning ==
    None.

    == Warnings ==
    None.

    == Flagged beer ==
    transfer 2, 2027-01-04 11:00, for 30m
      went into BBT: unwashed since transfer 1

    """
  expect after_tank_wash(dated(log)) == Outcome { is_all_clear: false, report: expected }
}

test "a fill with beer is no top-up" {
  log = """
    09:00 open f b-in; start S
    09:45 stop S; close f b-in
    11:00 fill BBT beer
    """
  expected = """
    == Transfers and cleaning cycles ==
    cycle 1, 2027-01-04 06:00, for 30m
      2027-01-04 06:00 water for 5m: mains -> S, supply, BBT, R, return -> floor
      2027-01-04 06:05 caustic for 20m, lowest return 72C: lye -> S, supply, BBT, R, return -> lye
      2027-01-04 06:25 water for 5m: mains -> S, supply, BBT, R, return -> floor
      S, supply, BBT, R, return: flushed, now clean
    transfer 1, 2027-01-04 09:00, for 45m
      2027-01-04 09:00 beer for 45m: FV -> S, supply -> BBT
      S, supply: beer went through while it was clean
      BBT: beer went in while it was clean

    == History of each section ==
    pump S
      2027-01-04 06:00 cycle 1: flushed, now clean
      2027-01-04 09:00 transfer 1: beer went through while it was clean
      as the log ends: unwashed since transfer 1
    pipe supply
      2027-01-04 06:00 cycle 1: flushed, now clean
      2027-01-04 09:00 transfer 1: beer went through while it was clean
      as the log ends: unwashed since transfer 1
    tank BBT
      2027-01-04 06:00 cycle 1: flushed, now clean
      2027-01-04 09:00 transfer 1: beer went in while it was clean
      2027-01-04 11:00 filled with beer while it was unwashed since transfer 1
      as the log ends: unwashed
    pump R
      2027-01-04 06:00 cycle 1: flushed, now clean
      as the log ends: clean until 2027-01-06 06:30
    pipe return
      2027-01-04 06:00 cycle 1: flushed, now clean
      as the log ends: clean until 2027-01-06 06:30

    == Never reached by cleaning ==
    None.

    == Warnings ==
    2027-01-04 11:00 (line 20): BBT was filled with beer while it was unwashed since transfer 1

    == Flagged beer ==
    None.

    """
  expect after_tank_wash(dated(log)) == Outcome { is_all_clear: false, report: expected }
}

test "beer that has been pumped out can't be topped up" {
  log = """
    09:00 open f b-in; start S
    09:45 stop S; close f b-in
    09:50 open bottom dump; start R
    09:58 stop R; close bottom dump
    """
  later = """
    10:00 open w waste; start S
    10:05 stop S; close w; open c; start S; temp S 75C
    10:25 temp S 72C; stop S; close c; open w; start S
    10:30 stop S; close w waste
    11:00 open f2 b-in; start S
    11:30 stop S
    """
  expected = """
    == Transfers and cleaning cycles ==
    cycle 1, 2027-01-04 06:00, for 30m
      2027-01-04 06:00 water for 5m: mains -> S, supply, BBT, R, return -> floor
      2027-01-04 06:05 caustic for 20m, lowest return 72C: lye -> S, supply, BBT, R, return -> lye
      2027-01-04 06:25 water for 5m: mains -> S, supply, BBT, R, return -> floor
      S, supply, BBT, R, return: flushed, now clean
    transfer 1, 2027-01-04 09:00, for 45m
      2027-01-04 09:00 beer for 45m: FV -> S, supply -> BBT
      S, supply: beer went through while it was clean
      BBT: beer went in while it was clean
    transfer 2, 2027-01-04 09:50, for 8m
      2027-01-04 09:50 beer for 8m: BBT -> R, return -> floor
      R, return: beer went through while it was clean
    cycle 2, 2027-01-25 10:00, for 30m
      2027-01-25 10:00 water for 5m: mains -> S, supply -> floor
      2027-01-25 10:05 caustic for 20m, lowest return 72C: lye -> S, supply -> floor
      2027-01-25 10:25 water for 5m: mains -> S, supply -> floor
      S, supply: flushed, now clean
    transfer 3, 2027-01-25 11:00, for 30m
      2027-01-25 11:00 beer for 30m: FV2 -> S, supply -> BBT
      S, supply: beer went through while it was clean
      BBT: beer went in while it was unwashed since transfer 1

    == History of each section ==
    pump S
      2027-01-04 06:00 cycle 1: flushed, now clean
      2027-01-04 09:00 transfer 1: beer went through while it was clean
      2027-01-25 10:00 cycle 2: flushed, now clean
      2027-01-25 11:00 transfer 3: beer went through while it was clean
      as the log ends: unwashed since transfer 3
    pipe supply
      2027-01-04 06:00 cycle 1: flushed, now clean
      2027-01-04 09:00 transfer 1: beer went through while it was clean
      2027-01-25 10:00 cycle 2: flushed, now clean
      2027-01-25 11:00 transfer 3: beer went through while it was clean
      as the log ends: unwashed since transfer 3
    tank BBT
      2027-01-04 06:00 cycle 1: flushed, now clean
      2027-01-04 09:00 transfer 1: beer went in while it was clean
      2027-01-25 11:00 transfer 3: beer went in while it was unwashed since transfer 1
      as the log ends: unwashed since transfer 3
    pump R
      2027-01-04 06:00 cycle 1: flushed, now clean
      2027-01-04 09:50 transfer 2: beer went through while it was clean
      as the log ends: unwashed since transfer 2
    pipe return
      2027-01-04 06:00 cycle 1: flushed, now clean
      2027-01-04 09:50 transfer 2: beer went through while it was clean
      as the log ends: unwashed since transfer 2

    == Never reached by cleaning ==
    None.

    == Warnings ==
    None.

    == Flagged beer ==
    transfer 3, 2027-01-25 11:00, for 30m
      went into BBT: unwashed since transfer 1

    """
  expect after_tank_wash(dated(log) + dated(later).replace("01-04", "01-25"))
    == Outcome { is_all_clear: false, report: expected }
}

test "beer that has only been roused can be topped up" {
  log = """
    09:00 open f b-in; start S
    09:45 stop S; close f b-in
    09:50 open bottom rouse; start R
    09:58 stop R; close bottom rouse
    10:00 open w waste; start S
    10:05 stop S; close w; open c; start S; temp S 75C
    10:25 temp S 72C; stop S; close c; open w; start S
    10:30 stop S; close w waste
    11:00 open f2 b-in; start S
    11:30 stop S
    """
  expected = """
    == Transfers and cleaning cycles ==
    cycle 1, 2027-01-04 06:00, for 30m
      2027-01-04 06:00 water for 5m: mains -> S, supply, BBT, R, return -> floor
      2027-01-04 06:05 caustic for 20m, lowest return 72C: lye -> S, supply, BBT, R, return -> lye
      2027-01-04 06:25 water for 5m: mains -> S, supply, BBT, R, return -> floor
      S, supply, BBT, R, return: flushed, now clean
    transfer 1, 2027-01-04 09:00, for 45m
      2027-01-04 09:00 beer for 45m: FV -> S, supply -> BBT
      S, supply: beer went through while it was clean
      BBT: beer went in while it was clean
    transfer 2, 2027-01-04 09:50, for 8m
      2027-01-04 09:50 beer for 8m: BBT -> R, return -> BBT
      R, return: beer went through while it was clean
    cycle 2, 2027-01-04 10:00, for 30m
      2027-01-04 10:00 water for 5m: mains -> S, supply -> floor
      2027-01-04 10:05 caustic for 20m, lowest return 72C: lye -> S, supply -> floor
      2027-01-04 10:25 water for 5m: mains -> S, supply -> floor
      S, supply: flushed, now clean
    transfer 3, 2027-01-04 11:00, for 30m
      2027-01-04 11:00 beer for 30m: FV2 -> S, supply -> BBT
      S, supply: beer went through while it was clean
      BBT: beer topped it up

    == History of each section ==
    pump S
      2027-01-04 06:00 cycle 1: flushed, now clean
      2027-01-04 09:00 transfer 1: beer went through while it was clean
      2027-01-04 10:00 cycle 2: flushed, now clean
      2027-01-04 11:00 transfer 3: beer went through while it was clean
      as the log ends: unwashed since transfer 3
    pipe supply
      2027-01-04 06:00 cycle 1: flushed, now clean
      2027-01-04 09:00 transfer 1: beer went through while it was clean
      2027-01-04 10:00 cycle 2: flushed, now clean
      2027-01-04 11:00 transfer 3: beer went through while it was clean
      as the log ends: unwashed since transfer 3
    tank BBT
      2027-01-04 06:00 cycle 1: flushed, now clean
      2027-01-04 09:00 transfer 1: beer went in while it was clean
      2027-01-04 11:00 transfer 3: beer topped it up
      as the log ends: unwashed since transfer 3
    pump R
      2027-01-04 06:00 cycle 1: flushed, now clean
      2027-01-04 09:50 transfer 2: beer went through while it was clean
      as the log ends: unwashed since transfer 2
    pipe return
      2027-01-04 06:00 cycle 1: flushed, now clean
      2027-01-04 09:50 transfer 2: beer went through while it was clean
      as the log ends: unwashed since transfer 2

    == Never reached by cleaning ==
    None.

    == Warnings ==
    None.

    == Flagged beer ==
    None.

    """
  expect after_tank_wash(dated(log)) == Outcome { is_all_clear: true, report: expected }
}

test "roused beer can't be topped up if an unknown valve may have let some out" {
  log = """
    09:00 open f b-in; start S
    09:45 stop S; close f b-in
    09:50 open bottom rouse; unknown dump; start R
    09:58 stop R; close bottom rouse dump
    10:00 open w waste; start S
    10:05 stop S; close w; open c; start S; temp S 75C
    10:25 temp S 72C; stop S; close c; open w; start S
    10:30 stop S; close w waste
    11:00 open f2 b-in; start S
    11:30 stop S
    """
  expected = """
    == Transfers and cleaning cycles ==
    cycle 1, 2027-01-04 06:00, for 30m
      2027-01-04 06:00 water for 5m: mains -> S, supply, BBT, R, return -> floor
      2027-01-04 06:05 caustic for 20m, lowest return 72C: lye -> S, supply, BBT, R, return -> lye
      2027-01-04 06:25 water for 5m: mains -> S, supply, BBT, R, return -> floor
      S, supply, BBT, R, return: flushed, now clean
    transfer 1, 2027-01-04 09:00, for 45m
      2027-01-04 09:00 beer for 45m: FV -> S, supply -> BBT
      S, supply: beer went through while it was clean
      BBT: beer went in while it was clean
    transfer 2, 2027-01-04 09:50, for 8m
      2027-01-04 09:50 beer for 8m: BBT -> R, return -> BBT + floor? (unknown: dump)
      R, return: beer went through while it was clean
    cycle 2, 2027-01-04 10:00, for 30m
      2027-01-04 10:00 water for 5m: mains -> S, supply -> floor
      2027-01-04 10:05 caustic for 20m, lowest return 72C: lye -> S, supply -> floor
      2027-01-04 10:25 water for 5m: mains -> S, supply -> floor
      S, supply: flushed, now clean
    transfer 3, 2027-01-04 11:00, for 30m
      2027-01-04 11:00 beer for 30m: FV2 -> S, supply -> BBT
      S, supply: beer went through while it was clean
      BBT: beer went in while it was unwashed since transfer 1

    == History of each section ==
    pump S
      2027-01-04 06:00 cycle 1: flushed, now clean
      2027-01-04 09:00 transfer 1: beer went through while it was clean
      2027-01-04 10:00 cycle 2: flushed, now clean
      2027-01-04 11:00 transfer 3: beer went through while it was clean
      as the log ends: unwashed since transfer 3
    pipe supply
      2027-01-04 06:00 cycle 1: flushed, now clean
      2027-01-04 09:00 transfer 1: beer went through while it was clean
      2027-01-04 10:00 cycle 2: flushed, now clean
      2027-01-04 11:00 transfer 3: beer went through while it was clean
      as the log ends: unwashed since transfer 3
    tank BBT
      2027-01-04 06:00 cycle 1: flushed, now clean
      2027-01-04 09:00 transfer 1: beer went in while it was clean
      2027-01-04 11:00 transfer 3: beer went in while it was unwashed since transfer 1
      as the log ends: unwashed since transfer 3
    pump R
      2027-01-04 06:00 cycle 1: flushed, now clean
      2027-01-04 09:50 transfer 2: beer went through while it was clean
      as the log ends: unwashed since transfer 2
    pipe return
      2027-01-04 06:00 cycle 1: flushed, now clean
      2027-01-04 09:50 transfer 2: beer went through while it was clean
      as the log ends: unwashed since transfer 2

    == Never reached by cleaning ==
    None.

    == Warnings ==
    2027-01-04 09:50 (line 22): beer may have been pumped with no position known for dump

    == Flagged beer ==
    transfer 3, 2027-01-04 11:00, for 30m
      went into BBT: unwashed since transfer 1

    """
  expect after_tank_wash(dated(log)) == Outcome { is_all_clear: false, report: expected }
}

test "beer that goes on arriving after some was pumped out is topped up" {
  log = """
    09:00 open f b-in; start S
    09:10 open bottom dump; start R
    09:20 stop R; close bottom dump
    09:45 stop S; close f b-in
    10:00 open w waste; start S
    10:05 stop S; close w; open c; start S; temp S 75C
    10:25 temp S 72C; stop S; close c; open w; start S
    10:30 stop S; close w waste
    11:00 open f2 b-in; start S
    11:30 stop S
    """
  expected = """
    == Transfers and cleaning cycles ==
    cycle 1, 2027-01-04 06:00, for 30m
      2027-01-04 06:00 water for 5m: mains -> S, supply, BBT, R, return -> floor
      2027-01-04 06:05 caustic for 20m, lowest return 72C: lye -> S, supply, BBT, R, return -> lye
      2027-01-04 06:25 water for 5m: mains -> S, supply, BBT, R, return -> floor
      S, supply, BBT, R, return: flushed, now clean
    transfer 1, 2027-01-04 09:00, for 45m
      2027-01-04 09:00 beer for 45m: FV -> S, supply -> BBT
      S, supply: beer went through while it was clean
      BBT: beer went in while it was clean
    transfer 2, 2027-01-04 09:10, for 10m
      2027-01-04 09:10 beer for 10m: BBT -> R, return -> floor
      R, return: beer went through while it was clean
    cycle 2, 2027-01-04 10:00, for 30m
      2027-01-04 10:00 water for 5m: mains -> S, supply -> floor
      2027-01-04 10:05 caustic for 20m, lowest return 72C: lye -> S, supply -> floor
      2027-01-04 10:25 water for 5m: mains -> S, supply -> floor
      S, supply: flushed, now clean
    transfer 3, 2027-01-04 11:00, for 30m
      2027-01-04 11:00 beer for 30m: FV2 -> S, supply -> BBT
      S, supply: beer went through while it was clean
      BBT: beer topped it up

    == History of each section ==
    pump S
      2027-01-04 06:00 cycle 1: flushed, now clean
      2027-01-04 09:00 transfer 1: beer went through while it was clean
      2027-01-04 10:00 cycle 2: flushed, now clean
      2027-01-04 11:00 transfer 3: beer went through while it was clean
      as the log ends: unwashed since transfer 3
    pipe supply
      2027-01-04 06:00 cycle 1: flushed, now clean
      2027-01-04 09:00 transfer 1: beer went through while it was clean
      2027-01-04 10:00 cycle 2: flushed, now clean
      2027-01-04 11:00 transfer 3: beer went through while it was clean
      as the log ends: unwashed since transfer 3
    tank BBT
      2027-01-04 06:00 cycle 1: flushed, now clean
      2027-01-04 09:00 transfer 1: beer went in while it was clean
      2027-01-04 11:00 transfer 3: beer topped it up
      as the log ends: unwashed since transfer 3
    pump R
      2027-01-04 06:00 cycle 1: flushed, now clean
      2027-01-04 09:10 transfer 2: beer went through while it was clean
      as the log ends: unwashed since transfer 2
    pipe return
      2027-01-04 06:00 cycle 1: flushed, now clean
      2027-01-04 09:10 transfer 2: beer went through while it was clean
      as the log ends: unwashed since transfer 2

    == Never reached by cleaning ==
    None.

    == Warnings ==
    None.

    == Flagged beer ==
    None.

    """
  expect after_tank_wash(dated(log)) == Outcome { is_all_clear: true, report: expected }
}
