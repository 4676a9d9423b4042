// Whole reports for checked tanks, word for word, as the owner wrote them out.
import ./inputs { Outcome }
import ./small_cellar { dated }
import ./tank_cellar { outcome }

test "a tank that's sprayed and not drained gets no credit" {
  log = """
    05:50 close w c f waste b-in spray bottom dump back rouse
    06:00 open w spray; start S
    06:05 stop S; close w; open c; start S; temp S 75C
    06:25 temp S 72C; stop S; close c; open w; start S
    06:30 stop S; close w spray
    06:40 empty BBT
    09:00 open f b-in; start S
    09:45 stop S
    """
  expected = """
    == Transfers and cleaning cycles ==
    cycle 1, 2027-01-04 06:00, for 30m
      2027-01-04 06:00 water for 5m: mains -> S, supply -> BBT
      2027-01-04 06:05 caustic for 20m, lowest return 72C: lye -> S, supply -> BBT
      2027-01-04 06:25 water for 5m: mains -> S, supply -> BBT
      S, supply: flushed, now clean
      BBT: no credit unless sprayed and drained, now unwashed; unrinsed (caustic needs another 5m of rinsing)
    transfer 1, 2027-01-04 09:00, for 45m
      2027-01-04 09:00 beer for 45m: FV -> S, supply -> BBT
      S, supply: beer went through while it was clean
      BBT: beer went in while it was unwashed; unrinsed (caustic needs another 5m of rinsing)

    == History of each section ==
    pump S
      2027-01-04 06:00 cycle 1: flushed, now clean
      2027-01-04 09:00 transfer 1: beer went through while it was clean
      as the log ends: unwashed since transfer 1
    pipe supply
      2027-01-04 06:00 cycle 1: flushed, now clean
      2027-01-04 09:00 transfer 1: beer went through while it was clean
      as the log ends: unwashed since transfer 1
    tank BBT
      2027-01-04 06:00 cycle 1: no credit unless sprayed and drained, now unwashed; unrinsed (caustic needs another 5m of rinsing)
      2027-01-04 09:00 transfer 1: beer went in while it was unwashed; unrinsed (caustic needs another 5m of rinsing)
      as the log ends: unwashed since transfer 1; unrinsed (caustic needs another 5m of rinsing)
    pump R
      as the log ends: unwashed
    pipe return
      as the log ends: unwashed

    == Never reached by cleaning ==
    BBT: no credit unless sprayed and drained (1 time)
    R: no cycle was open to it
    return: no cycle was open to it

    == Warnings ==
    None.

    == Flagged beer ==
    transfer 1, 2027-01-04 09:00, for 45m
      went into BBT: unwashed; unrinsed (caustic needs another 5m of rinsing)

    """
  expect outcome(tank_cellar.layout_text, dated(log))
    == Outcome { is_all_clear: false, report: expected }
}

test "beer that may have gone into an unwashed tank is flagged" {
  log = """
    05:50 close w c f waste b-in spray bottom dump back rouse
    06:00 open w waste; start S
    06:05 stop S; close w; open c; start S; temp S 75C
    06:25 temp S 72C; stop S; close c; open w; start S
    06:30 stop S; close w
    09:00 unknown b-in; open f; start S
    09:45 stop S
    """
  expected = """
    == Transfers and cleaning cycles ==
    cycle 1, 2027-01-04 06:00, for 30m
      2027-01-04 06:00 water for 5m: mains -> S, supply -> floor
      2027-01-04 06:05 caustic for 20m, lowest return 72C: lye -> S, supply -> floor
      2027-01-04 06:25 water for 5m: mains -> S, supply -> floor
      S, supply: flushed, now clean
    transfer 1, 2027-01-04 09:00, for 45m
      2027-01-04 09:00 beer for 45m: FV -> S, supply -> BBT? + floor (unknown: b-in)
      S, supply: beer went through while it was clean
      BBT: beer may have gone in while it was unwashed

    == History of each section ==
    pump S
      2027-01-04 06:00 cycle 1: flushed, now clean
      2027-01-04 09:00 transfer 1: beer went through while it was clean
      as the log ends: unwashed since transfer 1
    pipe supply
      2027-01-04 06:00 cycle 1: flushed, now clean
      2027-01-04 09:00 transfer 1: beer went through while it was clean
      as the log ends: unwashed since transfer 1
    tank BBT
      2027-01-04 09:00 transfer 1: beer may have gone in while it was unwashed
      as the log ends: unwashed since transfer 1
    pump R
      as the log ends: unwashed
    pipe return
      as the log ends: unwashed

    == Never reached by cleaning ==
    BBT: no cycle was open to it
    R: no cycle was open to it
    return: no cycle was open to it

    == Warnings ==
    2027-01-04 09:00 (line 18): beer may have been pumped with no position known for b-in

    == Flagged beer ==
    transfer 1, 2027-01-04 09:00, for 45m
      may have gone into BBT: unwashed

    """
  expect outcome(tank_cellar.layout_text, dated(log))
    == Outcome { is_all_clear: false, report: expected }
}

test "water that's sprayed into beer gets a warning" {
  log = """
    05:50 close w c f waste b-in spray bottom dump back rouse
    06:00 open w spray; start S
    06:02 stop S
    """
  expected = """
    == Transfers and cleaning cycles ==
    cycle 1, 2027-01-04 06:00, for 2m
      2027-01-04 06:00 water for 2m: mains -> S, supply -> BBT
      S, supply: flushed, now unwashed (pre-rinse had 2m of its 5m)
      BBT: no credit unless sprayed and drained, now unwashed

    == History of each section ==
    pump S
      2027-01-04 06:00 cycle 1: flushed, now unwashed (pre-rinse had 2m of its 5m)
      as the log ends: unwashed (pre-rinse had 2m of its 5m)
    pipe supply
      2027-01-04 06:00 cycle 1: flushed, now unwashed (pre-rinse had 2m of its 5m)
      as the log ends: unwashed (pre-rinse had 2m of its 5m)
    tank BBT
      2027-01-04 06:00 cycle 1: no credit unless sprayed and drained, now unwashed
      as the log ends: unwashed
    pump R
      as the log ends: unwashed
    pipe return
      as the log ends: unwashed

    == Never reached by cleaning ==
    BBT: no credit unless sprayed and drained (1 time)
    R: no cycle was open to it
    return: no cycle was open to it

    == Warnings ==
    2027-01-04 06:00 (line 3): water went into BBT, which held beer

    == Flagged beer ==
    None.

    """
  expect outcome(tank_cellar.layout_text.replace("BBT empty", "BBT beer"), dated(log))
    == Outcome { is_all_clear: false, report: expected }
}

test "a tank is washed by recirculating, and a late fill with beer gets a warning" {
  layout = "tank FV empty\nball top FV\nvalve bottom FV in\npump P in out\nport out\nhose red"
  log = """
    05:50 open bottom; connect red out top
    06:00 fill FV water; start P
    06:05 stop P
    06:06 fill FV caustic; start P; temp P 75C
    06:26 temp P 72C; stop P
    06:27 fill FV water; start P
    06:32 stop P
    06:33 empty FV; close bottom; disconnect red
    """
  expected = """
    == Transfers and cleaning cycles ==
    cycle 1, 2027-01-04 06:00, for 32m
      2027-01-04 06:00 water for 5m: FV -> P, red -> FV
      2027-01-04 06:06 caustic for 20m, lowest return 72C: FV -> P, red -> FV
      2027-01-04 06:27 water for 5m: FV -> P, red -> FV
      FV, P, red: flushed, now clean

    == History of each section ==
    tank FV
      2027-01-04 06:00 cycle 1: flushed, now clean
      2027-01-07 09:00 filled with beer while it was left standing too long (74h28m, limit 48h)
      as the log ends: unwashed
    pump P
      2027-01-04 06:00 cycle 1: flushed, now clean
      as the log ends: left standing too long (74h28m, limit 48h)
    hose red
      2027-01-04 06:00 cycle 1: flushed, now clean
      as the log ends: left standing too long (74h28m, limit 48h)

    == Never reached by cleaning ==
    None.

    == Warnings ==
    2027-01-07 09:00 (line 17): FV was filled with beer while it was left standing too long (74h28m, limit 48h)

    == Flagged beer ==
    None.

    """
  expect outcome(layout, dated(log) + "2027-01-07 09:00 fill FV beer")
    == Outcome { is_all_clear: false, report: expected }
}

test "a cool, short wash leaves the tank unwashed and holding caustic" {
  log = """
    05:50 close w c f waste b-in spray bottom dump back rouse
    06:00 open w spray bottom dump; start S R
    06:05 stop S R; close w dump; open c back; start S R; temp R 75C
    06:25 temp R 65C; stop S R; close c back; open w dump; start S R
    06:28 stop S R; close w spray bottom dump
    09:00 open f b-in; start S
    09:45 stop S
    """
  expected = """
    == Transfers and cleaning cycles ==
    cycle 1, 2027-01-04 06:00, for 28m
      2027-01-04 06:00 water for 5m: mains -> S, supply, BBT, R, return -> floor
      2027-01-04 06:05 caustic for 20m, lowest return 65C: lye -> S, supply, BBT, R, return -> lye
      2027-01-04 06:25 water for 3m: mains -> S, supply, BBT, R, return -> floor
      S, supply, BBT, R, return: flushed, now unwashed (hot-caustic had 0s of its 20m at 70C); unrinsed (caustic needs another 2m of rinsing)
    transfer 1, 2027-01-04 09:00, for 45m
      2027-01-04 09:00 beer for 45m: FV -> S, supply -> BBT
      S, supply: beer went through while it was unwashed (hot-caustic had 0s of its 20m at 70C); unrinsed (caustic needs another 2m of rinsing)
      BBT: beer went in while it was unwashed (hot-caustic had 0s of its 20m at 70C); unrinsed (caustic needs another 2m of rinsing)

    == History of each section ==
    pump S
      2027-01-04 06:00 cycle 1: flushed, now unwashed (hot-caustic had 0s of its 20m at 70C); unrinsed (caustic needs another 2m of rinsing)
      2027-01-04 09:00 transfer 1: beer went through while it was unwashed (hot-caustic had 0s of its 20m at 70C); unrinsed (caustic needs another 2m of rinsing)
      as the log ends: unwashed since transfer 1; unrinsed (caustic needs another 2m of rinsing)
    pipe supply
      2027-01-04 06:00 cycle 1: flushed, now unwashed (hot-caustic had 0s of its 20m at 70C); unrinsed (caustic needs another 2m of rinsing)
      2027-01-04 09:00 transfer 1: beer went through while it was unwashed (hot-caustic had 0s of its 20m at 70C); unrinsed (caustic needs another 2m of rinsing)
      as the log ends: unwashed since transfer 1; unrinsed (caustic needs another 2m of rinsing)
    tank BBT
      2027-01-04 06:00 cycle 1: flushed, now unwashed (hot-caustic had 0s of its 20m at 70C); unrinsed (caustic needs another 2m of rinsing)
      2027-01-04 09:00 transfer 1: beer went in while it was unwashed (hot-caustic had 0s of its 20m at 70C); unrinsed (caustic needs another 2m of rinsing)
      as the log ends: unwashed since transfer 1; unrinsed (caustic needs another 2m of rinsing)
    pump R
      2027-01-04 06:00 cycle 1: flushed, now unwashed (hot-caustic had 0s of its 20m at 70C); unrinsed (caustic needs another 2m of rinsing)
      as the log ends: unwashed (hot-caustic had 0s of its 20m at 70C); unrinsed (caustic needs another 2m of rinsing)
    pipe return
      2027-01-04 06:00 cycle 1: flushed, now unwashed (hot-caustic had 0s of its 20m at 70C); unrinsed (caustic needs another 2m of rinsing)
      as the log ends: unwashed (hot-caustic had 0s of its 20m at 70C); unrinsed (caustic needs another 2m of rinsing)

    == Never reached by cleaning ==
    None.

    == Warnings ==
    2027-01-04 09:00 (line 17): beer went into BBT, which held caustic

    == Flagged beer ==
    transfer 1, 2027-01-04 09:00, for 45m
      went through S: unwashed (hot-caustic had 0s of its 20m at 70C); unrinsed (caustic needs another 2m of rinsing)
      went through supply: unwashed (hot-caustic had 0s of its 20m at 70C); unrinsed (caustic needs another 2m of rinsing)
      went into BBT: unwashed (hot-caustic had 0s of its 20m at 70C); unrinsed (caustic needs another 2m of rinsing)

    """
  expect outcome(tank_cellar.layout_text, dated(log))
    == Outcome { is_all_clear: false, report: expected }
}

test "a tank is washed by its ball while a return pump drains it" {
  log = """
    05:50 close w c f waste b-in spray bottom dump back rouse
    06:00 open w spray bottom dump; start S
    06:01 start R
    06:06 stop S R; close w dump; open c back; start S R
    06:08 temp R 75C
    06:28 temp R 72C; stop S
    06:29 stop R; close c back; open w dump; start S R
    06:34 stop S
    06:35 stop R; close w spray bottom dump
    09:00 open f b-in; start S
    09:45 stop S
    """
  expected = """
    == Transfers and cleaning cycles ==
    cycle 1, 2027-01-04 06:00, for 34m
      2027-01-04 06:00 water for 1m: mains -> S, supply -> BBT
      2027-01-04 06:01 water for 5m: mains -> S, supply, BBT, R, return -> floor
      2027-01-04 06:06 caustic for 22m, lowest return 72C: lye -> S, supply, BBT, R, return -> lye
      2027-01-04 06:28 caustic for 1m: BBT? -> R?, return? -> lye
      2027-01-04 06:29 water for 5m: mains -> S, supply, BBT, R, return -> floor
      S, supply, BBT, R, return: flushed, now clean
    transfer 1, 2027-01-04 09:00, for 45m
      2027-01-04 09:00 beer for 45m: FV -> S, supply -> BBT
      S, supply: beer went through while it was clean
      BBT: beer went in while it was clean

    == History of each section ==
    pump S
      2027-01-04 06:00 cycle 1: flushed, now clean
      2027-01-04 09:00 transfer 1: beer went through while it was clean
      as the log ends: unwashed since transfer 1
    pipe supply
      2027-01-04 06:00 cycle 1: flushed, now clean
      2027-01-04 09:00 transfer 1: beer went through while it was clean
      as the log ends: unwashed since transfer 1
    tank BBT
      2027-01-04 06:00 cycle 1: flushed, now clean
      2027-01-04 09:00 transfer 1: beer went in while it was clean
      as the log ends: unwashed since transfer 1
    pump R
      2027-01-04 06:01 cycle 1: flushed, now clean
      as the log ends: clean until 2027-01-06 06:34
    pipe return
      2027-01-04 06:01 cycle 1: flushed, now clean
      as the log ends: clean until 2027-01-06 06:34

    == Never reached by cleaning ==
    None.

    == Warnings ==
    None.

    == Flagged beer ==
    None.

    """
  expect outcome(tank_cellar.layout_text, dated(log))
    == Outcome { is_all_clear: true, report: expected }
}

test "a return pump may run on for only so long, and rousing leaves the tank alone" {
  log = """
    05:50 close w c f waste b-in spray bottom dump back rouse
    06:00 open w spray bottom dump; start S R
    06:05 stop S R; close w dump; open c back; start S R; temp R 75C
    06:25 temp R 70C; stop S R; close c back; open w dump; start S R
    06:30 stop S
    07:01 stop R; close w spray bottom dump
    09:00 open f b-in; start S
    09:45 stop S; close f b-in
    12:00 open bottom rouse; start R
    12:10 stop R
    """
  expected = """
    == Transfers and cleaning cycles ==
    cycle 1, 2027-01-04 06:00, for 30m
      2027-01-04 06:00 water for 5m: mains -> S, supply, BBT, R, return -> floor
      2027-01-04 06:05 caustic for 20m, lowest return 70C: lye -> S, supply, BBT, R, return -> lye
      2027-01-04 06:25 water for 5m: mains -> S, supply, BBT, R, return -> floor
      S, supply, BBT, R, return: flushed, now clean
    transfer 1, 2027-01-04 09:00, for 45m
      2027-01-04 09:00 beer for 45m: FV -> S, supply -> BBT
      S, supply: beer went through while it was clean
      BBT: beer went in while it was clean
    transfer 2, 2027-01-04 12:00, for 10m
      2027-01-04 12:00 beer for 10m: BBT -> R, return -> BBT
      R, return: beer went through while it was clean

    == History of each section ==
    pump S
      2027-01-04 06:00 cycle 1: flushed, now clean
      2027-01-04 09:00 transfer 1: beer went through while it was clean
      as the log ends: unwashed since transfer 1
    pipe supply
      2027-01-04 06:00 cycle 1: flushed, now clean
      2027-01-04 09:00 transfer 1: beer went through while it was clean
      as the log ends: unwashed since transfer 1
    tank BBT
      2027-01-04 06:00 cycle 1: flushed, now clean
      2027-01-04 09:00 transfer 1: beer went in while it was clean
      as the log ends: unwashed since transfer 1
    pump R
      2027-01-04 06:00 cycle 1: flushed, now clean
      2027-01-04 12:00 transfer 2: beer went through while it was clean
      as the log ends: unwashed since transfer 2
    pipe return
      2027-01-04 06:00 cycle 1: flushed, now clean
      2027-01-04 12:00 transfer 2: beer went through while it was clean
      as the log ends: unwashed since transfer 2

    == Never reached by cleaning ==
    None.

    == Warnings ==
    2027-01-04 06:30 (line 14): R ran for 31m with no liquid to draw

    == Flagged beer ==
    None.

    """
  expect outcome(tank_cellar.layout_text, dated(log))
    == Outcome { is_all_clear: false, report: expected }
}

test "lines that close an idle valve don't split two flows into a tank" {
  layout = """
    tank FV beer
    tank lye caustic
    tank BBT empty
    ball top BBT
    pump R FV a
    pipe line a top
    valve U a lye
    pump P lye top
    port x y
    valve other x y
    """
  log = """
    06:00 start R
    06:01 start P
    06:02 close other
    06:03 close other
    06:04 close other
    06:10 stop P R
    """
  expected = """
    == Transfers and cleaning cycles ==
    transfer 1, 2027-01-04 06:00, for 10m
      2027-01-04 06:00 beer for 1m: FV -> R, line -> lye? + BBT (unknown: U)
      2027-01-04 06:01 beer for 9m: FV -> R, line -> lye? + BBT (unknown: U)
      BBT: beer went in while it was unwashed
      BBT: beer went in while it was unwashed since transfer 1; unrinsed (caustic needs another 5m of rinsing)
      R, line: beer went through while it was unwashed
    transfer 2, 2027-01-04 06:01, for 9m
      2027-01-04 06:01 caustic + beer for 9m: lye -> P -> BBT
      BBT: beer went in while it was unwashed since transfer 1
      P: beer went through while it was unwashed

    == History of each section ==
    tank BBT
      2027-01-04 06:00 transfer 1: beer went in while it was unwashed
      2027-01-04 06:01 transfer 2: beer went in while it was unwashed since transfer 1
      2027-01-04 06:01 transfer 1: beer went in while it was unwashed since transfer 1; unrinsed (caustic needs another 5m of rinsing)
      as the log ends: unwashed since transfer 1; unrinsed (caustic needs another 5m of rinsing)
    pump R
      2027-01-04 06:00 transfer 1: beer went through while it was unwashed
      as the log ends: unwashed since transfer 1
    pipe line
      2027-01-04 06:00 transfer 1: beer went through while it was unwashed
      as the log ends: unwashed since transfer 1
    pump P
      2027-01-04 06:01 transfer 2: beer went through while it was unwashed
      as the log ends: unwashed since transfer 2; unrinsed (caustic needs another 5m of rinsing)

    == Never reached by cleaning ==
    BBT: no cycle was open to it
    R: no cycle was open to it
    line: no cycle was open to it
    P: no cycle was open to it

    == Warnings ==
    2027-01-04 06:00 (line 1): beer may have gone into lye, which held caustic
    2027-01-04 06:00 (line 1): beer may have been pumped with no position known for U
    2027-01-04 06:01 (line 2): caustic went into BBT, which held beer
    2027-01-04 06:01 (line 2): beer may have been pumped with no position known for U

    == Flagged beer ==
    transfer 1, 2027-01-04 06:00, for 10m
      went into BBT: unwashed
      went into BBT: unwashed since transfer 1; unrinsed (caustic needs another 5m of rinsing)
      went through R: unwashed
      went through line: unwashed
    transfer 2, 2027-01-04 06:01, for 9m
      caustic may have been pumped along with the beer
      went into BBT: unwashed since transfer 1
      went through P: unwashed

    """
  expect outcome(layout, dated(log)) == Outcome { is_all_clear: false, report: expected }
}

test "a tank whose only way through is out by its ball gets no credit" {
  layout = """
    tank mains water
    tank lye caustic
    tank FV beer
    tank BBT empty
    ball top BBT
    drain floor
    valve W mains in
    valve C lye in
    valve B FV in
    pump S in near
    valve inlet near BBT
    pipe header near far
    valve spray far top
    valve loop far sump
    valve bottom BBT sump
    pump R sump floor
    """
  log = """
    06:00 close C B bottom; open W inlet spray loop; start S R
    06:05 open C; close W; temp R 75C
    06:25 temp R 75C; open W; close C
    06:30 stop S R; close W spray loop
    07:00 open B; start S
    07:30 stop S
    """
  expected = """
    == Transfers and cleaning cycles ==
    cycle 1, 2027-01-04 06:00, for 30m
      2027-01-04 06:00 water for 5m: mains -> S, header, R -> floor
      2027-01-04 06:05 caustic for 20m, lowest return 75C: lye -> S, header, R -> floor
      2027-01-04 06:25 water for 5m: mains -> S, header, R -> floor
      BBT: no credit unless sprayed and drained, now unwashed; unrinsed (caustic needs another 5m of rinsing)
      S, header, R: flushed, now clean
    transfer 1, 2027-01-04 07:00, for 30m
      2027-01-04 07:00 beer for 30m: FV -> S -> BBT
      BBT: beer went in while it was unwashed; unrinsed (caustic needs another 5m of rinsing)
      S: beer went through while it was clean
      header: dead end open to the beer while it was clean

    == History of each section ==
    tank BBT
      2027-01-04 06:00 cycle 1: no credit unless sprayed and drained, now unwashed; unrinsed (caustic needs another 5m of rinsing)
      2027-01-04 07:00 transfer 1: beer went in while it was unwashed; unrinsed (caustic needs another 5m of rinsing)
      as the log ends: unwashed since transfer 1; unrinsed (caustic needs another 5m of rinsing)
    pump S
      2027-01-04 06:00 cycle 1: flushed, now clean
      2027-01-04 07:00 transfer 1: beer went through while it was clean
      as the log ends: unwashed since transfer 1
    pipe header
      2027-01-04 06:00 cycle 1: flushed, now clean
      2027-01-04 07:00 transfer 1: dead end open to the beer while it was clean
      as the log ends: unwashed since transfer 1
    pump R
      2027-01-04 06:00 cycle 1: flushed, now clean
      as the log ends: clean until 2027-01-06 06:30

    == Never reached by cleaning ==
    BBT: no credit unless sprayed and drained (1 time)

    == Warnings ==
    2027-01-04 07:00 (line 13): beer went into BBT, which held caustic

    == Flagged beer ==
    transfer 1, 2027-01-04 07:00, for 30m
      went into BBT: unwashed; unrinsed (caustic needs another 5m of rinsing)

    """
  expect outcome(layout, dated(log)) == Outcome { is_all_clear: false, report: expected }
}

test "a filled tank with no pump between its outlet and its ball gets no credit" {
  layout = """
    tank vat water
    tank FV beer
    tank BBT empty
    ball top BBT
    drain floor
    valve W vat in
    valve B FV in
    pump S in mid
    valve inlet mid BBT
    valve spray mid top
    pump R mid floor
    """
  log = """
    06:00 close B; open W inlet spray; fill BBT water; start S R
    06:05 stop S R; fill vat caustic; fill BBT caustic; start S R; temp R 75C
    06:25 temp R 75C; stop S R; fill vat water; fill BBT water; start S R
    06:30 stop S R; empty BBT; close W spray
    07:00 open B; start S
    07:30 stop S
    """
  expected = """
    == Transfers and cleaning cycles ==
    cycle 1, 2027-01-04 06:00, for 30m
      2027-01-04 06:00 water for 5m: vat + BBT -> S, R -> BBT + floor
      2027-01-04 06:05 caustic for 20m, lowest return 75C: vat + BBT -> S, R -> BBT + floor
      2027-01-04 06:25 water for 5m: vat + BBT -> S, R -> BBT + floor
      BBT: no credit unless sprayed and drained, now unwashed; unrinsed (caustic needs another 5m of rinsing)
      S, R: flushed, now clean
    transfer 1, 2027-01-04 07:00, for 30m
      2027-01-04 07:00 beer for 30m: FV -> S -> BBT
      BBT: beer went in while it was unwashed; unrinsed (caustic needs another 5m of rinsing)
      S: beer went through while it was clean

    == History of each section ==
    tank BBT
      2027-01-04 06:00 cycle 1: no credit unless sprayed and drained, now unwashed; unrinsed (caustic needs another 5m of rinsing)
      2027-01-04 07:00 transfer 1: beer went in while it was unwashed; unrinsed (caustic needs another 5m of rinsing)
      as the log ends: unwashed since transfer 1; unrinsed (caustic needs another 5m of rinsing)
    pump S
      2027-01-04 06:00 cycle 1: flushed, now clean
      2027-01-04 07:00 transfer 1: beer went through while it was clean
      as the log ends: unwashed since transfer 1
    pump R
      2027-01-04 06:00 cycle 1: flushed, now clean
      as the log ends: clean until 2027-01-06 06:30

    == Never reached by cleaning ==
    BBT: no credit unless sprayed and drained (1 time)

    == Warnings ==
    None.

    == Flagged beer ==
    transfer 1, 2027-01-04 07:00, for 30m
      went into BBT: unwashed; unrinsed (caustic needs another 5m of rinsing)

    """
  expect outcome(layout, dated(log)) == Outcome { is_all_clear: false, report: expected }
}

test "caustic that's sprayed into a tank gets into the line from its open bottom" {
  layout = """
    {tank_cellar.layout_text}
    valve low BBT g0
    valve join s2 g0
    pipe outlet g0 g1
    valve fall g1 floor
    tank keg empty
    valve out g1 keg
    """
  log = """
    05:50 close w c f waste b-in spray bottom dump back rouse; close low join fall out
    06:00 open w join fall; start S
    06:05 stop S; close w; open c; start S; temp S 75C
    06:25 temp S 72C; stop S; close c; open w; start S
    06:30 stop S; close w join fall
    07:10 open c spray low fall; start S
    07:30 stop S; close c spray low fall
    10:00 open w waste; start S
    10:05 stop S; close w; open c; start S; temp S 75C
    10:25 temp S 72C; stop S; close c; open w; start S
    10:30 stop S; close w waste
    11:00 open f join out; start S
    11:30 stop S
    """
  expected = """
    == Transfers and cleaning cycles ==
    cycle 1, 2027-01-04 06:00, for 30m
      2027-01-04 06:00 water for 5m: mains -> S, supply, outlet -> floor
      2027-01-04 06:05 caustic for 20m, lowest return 72C: lye -> S, supply, outlet -> floor
      2027-01-04 06:25 water for 5m: mains -> S, supply, outlet -> floor
      S, supply, outlet: flushed, now clean
    cycle 2, 2027-01-04 07:10, for 20m
      2027-01-04 07:10 caustic for 20m: lye -> S, supply -> BBT
      S, supply: flushed, now unrinsed (caustic needs another 5m of rinsing)
      BBT: no credit unless sprayed and drained, now unwashed; unrinsed (caustic needs another 5m of rinsing)
      outlet: no credit for a dead end, now unrinsed (caustic needs another 5m of rinsing)
    cycle 3, 2027-01-04 10:00, for 30m
      2027-01-04 10:00 water for 5m: mains -> S, supply -> floor
      2027-01-04 10:05 caustic for 20m, lowest return 72C: lye -> S, supply -> floor
      2027-01-04 10:25 water for 5m: mains -> S, supply -> floor
      S, supply: flushed, now clean
    transfer 1, 2027-01-04 11:00, for 30m
      2027-01-04 11:00 beer for 30m: FV -> S, supply, outlet -> keg
      S, supply: beer went through while it was clean
      outlet: beer went through while it was unrinsed (caustic needs another 5m of rinsing)

    == History of each section ==
    pump S
      2027-01-04 06:00 cycle 1: flushed, now clean
      2027-01-04 07:10 cycle 2: flushed, now unrinsed (caustic needs another 5m of rinsing)
      2027-01-04 10:00 cycle 3: flushed, now clean
      2027-01-04 11:00 transfer 1: beer went through while it was clean
      as the log ends: unwashed since transfer 1
    pipe supply
      2027-01-04 06:00 cycle 1: flushed, now clean
      2027-01-04 07:10 cycle 2: flushed, now unrinsed (caustic needs another 5m of rinsing)
      2027-01-04 10:00 cycle 3: flushed, now clean
      2027-01-04 11:00 transfer 1: beer went through while it was clean
      as the log ends: unwashed since transfer 1
    tank BBT
      2027-01-04 07:10 cycle 2: no credit unless sprayed and drained, now unwashed; unrinsed (caustic needs another 5m of rinsing)
      as the log ends: unwashed; unrinsed (caustic needs another 5m of rinsing)
    pump R
      as the log ends: unwashed
    pipe return
      as the log ends: unwashed
    pipe outlet
      2027-01-04 06:00 cycle 1: flushed, now clean
      2027-01-04 07:10 cycle 2: no credit for a dead end, now unrinsed (caustic needs another 5m of rinsing)
      2027-01-04 11:00 transfer 1: beer went through while it was unrinsed (caustic needs another 5m of rinsing)
      as the log ends: unwashed since transfer 1; unrinsed (caustic needs another 5m of rinsing)

    == Never reached by cleaning ==
    BBT: no credit unless sprayed and drained (1 time)
    R: no cycle was open to it
    return: no cycle was open to it

    == Warnings ==
    None.

    == Flagged beer ==
    transfer 1, 2027-01-04 11:00, for 30m
      went through outlet: unrinsed (caustic needs another 5m of rinsing)

    """
  expect outcome(layout, dated(log)) == Outcome { is_all_clear: false, report: expected }
}

test "caustic that's recirculated in a tank gets into a line that's open to it" {
  layout = """
    {tank_cellar.layout_text}
    valve round r2 top
    """
  log = """
    05:50 close w c f waste b-in spray bottom dump back rouse; close round
    06:00 open w waste; start S
    06:05 stop S; close w; open c; start S; temp S 75C
    06:25 temp S 72C; stop S; close c; open w; start S
    06:30 stop S; close w waste
    07:10 open bottom round; fill BBT water; start R
    07:15 stop R; fill BBT caustic; open b-in; start R; temp R 75C
    07:35 temp R 72C; stop R; close b-in; fill BBT water; start R
    07:40 stop R; close bottom round; empty BBT
    09:00 open f b-in; start S
    09:45 stop S
    """
  expected = """
    == Transfers and cleaning cycles ==
    cycle 1, 2027-01-04 06:00, for 30m
      2027-01-04 06:00 water for 5m: mains -> S, supply -> floor
      2027-01-04 06:05 caustic for 20m, lowest return 72C: lye -> S, supply -> floor
      2027-01-04 06:25 water for 5m: mains -> S, supply -> floor
      S, supply: flushed, now clean
    cycle 2, 2027-01-04 07:10, for 30m
      2027-01-04 07:10 water for 5m: BBT -> R, return -> BBT
      2027-01-04 07:15 caustic for 20m, lowest return 72C: BBT -> R, return -> BBT
      2027-01-04 07:35 water for 5m: BBT -> R, return -> BBT
      supply: no credit for a dead end, now unrinsed (caustic needs another 5m of rinsing)
      BBT, R, return: flushed, now clean
    transfer 1, 2027-01-04 09:00, for 45m
      2027-01-04 09:00 beer for 45m: FV -> S, supply -> BBT
      S: beer went through while it was clean
      supply: beer went through while it was unrinsed (caustic needs another 5m of rinsing)
      BBT: beer went in while it was clean

    == History of each section ==
    pump S
      2027-01-04 06:00 cycle 1: flushed, now clean
      2027-01-04 09:00 transfer 1: beer went through while it was clean
      as the log ends: unwashed since transfer 1
    pipe supply
      2027-01-04 06:00 cycle 1: flushed, now clean
      2027-01-04 07:15 cycle 2: no credit for a dead end, now unrinsed (caustic needs another 5m of rinsing)
      2027-01-04 09:00 transfer 1: beer went through while it was unrinsed (caustic needs another 5m of rinsing)
      as the log ends: unwashed since transfer 1; unrinsed (caustic needs another 5m of rinsing)
    tank BBT
      2027-01-04 07:10 cycle 2: flushed, now clean
      2027-01-04 09:00 transfer 1: beer went in while it was clean
      as the log ends: unwashed since transfer 1
    pump R
      2027-01-04 07:10 cycle 2: flushed, now clean
      as the log ends: clean until 2027-01-06 07:40
    pipe return
      2027-01-04 07:10 cycle 2: flushed, now clean
      as the log ends: clean until 2027-01-06 07:40

    == Never reached by cleaning ==
    None.

    == Warnings ==
    None.

    == Flagged beer ==
    transfer 1, 2027-01-04 09:00, for 45m
      went through supply: unrinsed (caustic needs another 5m of rinsing)

    """
  expect outcome(layout, dated(log)) == Outcome { is_all_clear: false, report: expected }
}

test "each drain-down between bursts of water restarts the return line's rinse" {
  log = """
    05:50 close w c f waste b-in spray bottom dump back rouse
    06:00 open w spray bottom dump; start S R
    06:05 stop S R; close w dump; open c back; start S R; temp R 75C
    06:25 temp R 72C; stop S R; close c back; open w dump; start S R
    06:27 stop S
    06:28 start S
    06:30 stop S
    06:31 start S
    06:33 stop S R
    """
  expected = """
    == Transfers and cleaning cycles ==
    cycle 1, 2027-01-04 06:00, for 33m
      2027-01-04 06:00 water for 5m: mains -> S, supply, BBT, R, return -> floor
      2027-01-04 06:05 caustic for 20m, lowest return 72C: lye -> S, supply, BBT, R, return -> lye
      2027-01-04 06:25 water for 2m: mains -> S, supply, BBT, R, return -> floor
      2027-01-04 06:27 caustic for 1m: BBT? -> R?, return? -> floor
      2027-01-04 06:28 water for 2m: mains -> S, supply, BBT, R, return -> floor
      2027-01-04 06:30 caustic for 1m: BBT? -> R?, return? -> floor
      2027-01-04 06:31 water for 2m: mains -> S, supply, BBT, R, return -> floor
      S, supply, BBT: flushed, now clean
      R, return: flushed, now unrinsed (caustic needs another 3m of rinsing)

    == History of each section ==
    pump S
      2027-01-04 06:00 cycle 1: flushed, now clean
      as the log ends: clean until 2027-01-06 06:33
    pipe supply
      2027-01-04 06:00 cycle 1: flushed, now clean
      as the log ends: clean until 2027-01-06 06:33
    tank BBT
      2027-01-04 06:00 cycle 1: flushed, now clean
      as the log ends: clean until 2027-01-06 06:33
    pump R
      2027-01-04 06:00 cycle 1: flushed, now unrinsed (caustic needs another 3m of rinsing)
      as the log ends: unrinsed (caustic needs another 3m of rinsing)
    pipe return
      2027-01-04 06:00 cycle 1: flushed, now unrinsed (caustic needs another 3m of rinsing)
      as the log ends: unrinsed (caustic needs another 3m of rinsing)

    == Never reached by cleaning ==
    None.

    == Warnings ==
    None.

    == Flagged beer ==
    None.

    """
  expect outcome(tank_cellar.layout_text, dated(log))
    == Outcome { is_all_clear: true, report: expected }
}

test "a line that pumps water into a tank is rinsed only once the caustic spray has stopped" {
  layout = """
    tank mains water
    tank lye caustic
    tank BBT empty
    ball top BBT
    pump S lye top
    pump Q mains q
    pipe leg q BBT
    """
  log = """
    06:00 start S Q
    06:20 stop S
    06:23 stop Q
    """
  expected = """
    == Transfers and cleaning cycles ==
    cycle 1, 2027-01-04 06:00, for 20m
      2027-01-04 06:00 caustic for 20m: lye -> S -> BBT
      BBT: no credit unless sprayed and drained, now unwashed; unrinsed (caustic needs another 5m of rinsing)
      S: flushed, now unwashed (pre-rinse had 0s of its 5m); unrinsed (caustic needs another 5m of rinsing)
    cycle 2, 2027-01-04 06:00, for 23m
      2027-01-04 06:00 water for 20m: mains -> Q, leg -> BBT
      2027-01-04 06:20 water for 3m: mains -> Q, leg -> BBT
      BBT: no credit unless sprayed and drained, now unwashed; unrinsed (caustic needs another 5m of rinsing)
      Q, leg: flushed, now unwashed (hot-caustic had 0s of its 20m at 70C); unrinsed (caustic needs another 2m of rinsing)

    == History of each section ==
    tank BBT
      2027-01-04 06:00 cycle 1: no credit unless sprayed and drained, now unwashed; unrinsed (caustic needs another 5m of rinsing)
      2027-01-04 06:00 cycle 2: no credit unless sprayed and drained, now unwashed; unrinsed (caustic needs another 5m of rinsing)
      as the log ends: unwashed; unrinsed (caustic needs another 5m of rinsing)
    pump S
      2027-01-04 06:00 cycle 1: flushed, now unwashed (pre-rinse had 0s of its 5m); unrinsed (caustic needs another 5m of rinsing)
      as the log ends: unwashed (pre-rinse had 0s of its 5m); unrinsed (caustic needs another 5m of rinsing)
    pump Q
      2027-01-04 06:00 cycle 2: flushed, now unwashed (hot-caustic had 0s of its 20m at 70C); unrinsed (caustic needs another 2m of rinsing)
      as the log ends: unwashed (hot-caustic had 0s of its 20m at 70C); unrinsed (caustic needs another 2m of rinsing)
    pipe leg
      2027-01-04 06:00 cycle 2: flushed, now unwashed (hot-caustic had 0s of its 20m at 70C); unrinsed (caustic needs another 2m of rinsing)
      as the log ends: unwashed (hot-caustic had 0s of its 20m at 70C); unrinsed (caustic needs another 2m of rinsing)

    == Never reached by cleaning ==
    BBT: no credit unless sprayed and drained (2 times)

    == Warnings ==
    None.

    == Flagged beer ==
    None.

    """
  expect outcome(layout, dated(log)) == Outcome { is_all_clear: true, report: expected }
}
