// Washing a checked tank by passing liquid through it, by example.
import ./printed { entries_under, history }
import ./tank_cellar { beer_in, of_tank, report_of, unrinsed, warnings, washed }

test "when liquid passes through a tank, either pump's readings count for the whole line" {
  log = washed.replace("temp R", each("temp R", "temp S"))
  expect entries_under(report_of(log), "Transfers and cleaning cycles").last()
    == "S, supply, BBT, R, return: flushed, now clean"
  expect of_tank(log.replace("\n06:25", "\n06:15 temp R 60C\n06:25"))[0].contains("now unwashed")
}

test "one chemical that passes through after another is no warning, and both stay" {
  log = washed.replace("temp R 75C; open w; close c", "fill lye acid") + "07:00 open bottom dump"
  report = report_of(log + "; start R; stop R")
  expect entries_under(report, "Warnings") == []
  expect report.contains("07:00 caustic + acid for 0s: BBT? -> R?, return? -> floor")
}

test "a passage in doubt cleans nothing, and dirties all that it would either way" {
  valve = each("spray", "bottom")
  report = report_of(washed.replace("start S R", "unknown {valve}; open waste; start S R"))
  expect entries_under(report, "Transfers and cleaning cycles").last()
    == "S, supply, BBT, R, return: no credit for a route in doubt, now {unrinsed}"
}

test "what a tank holds gets into the return line only if the spray may be shut" {
  log = "05:30 open c b-in; start S; stop S; close c b-in\n06:00 open w spray bottom dump"
  expect history(report_of("{log}; unknown spray; start S R"), "pump R").last()
    == "as the log ends: {unrinsed}"
  expect history(report_of("{log}; unknown bottom; start S R"), "pump R").last()
    == "as the log ends: unwashed"
}

test "a tank is empty again just when it's no longer unrinsed" {
  spill: Text = "beer went into BBT, which held caustic"
  short = washed.replace("06:30", "06:29")
  again = "06:40 open w spray bottom dump; start S R\n06:41 stop S R; close w spray bottom dump\n"
  expect warnings(washed + beer_in) == []
  expect warnings(short + beer_in) == [spill]
  expect warnings(short + again + beer_in) == []
  expect warnings(short + again.replace("start", "unknown bottom; start") + beer_in) == [spill]
}

test "a chemical that's pumped in stays until one that an `empty` left behind is rinsed too" {
  acid = "05:30 fill BBT caustic; empty BBT; fill lye acid; open c b-in; start S; stop S\n"
  rinse = "06:00 close c b-in; open w spray bottom dump; start S R\n06:04 stop S R; close w\n"
  expect warnings(acid + rinse + beer_in) == ["beer went into BBT, which held acid"]
  expect warnings(acid + rinse.replace("06:04", "06:05") + beer_in) == []
}

test "a tank's own chemical doesn't undo its rinsing by being drawn out with another liquid" {
  log = washed.replace("06:30", "06:28") + "06:28 open bottom dump push; start R\n06:29 stop R"
  stalled = "unwashed (final-rinse had 3m of its 5m)"
  pushed = "05:00 close push\n{log}"
  expect of_tank(pushed, "valve push mains r0").last()
    == "as the log ends: {unrinsed.replace("5m", "2m").replace("unwashed", stalled)}"
  expect of_tank(pushed, "valve push lye r0").last()
    == "as the log ends: {unrinsed.replace("unwashed", stalled)}"
}

const supply_stopped = washed.replace("stop S R; close w spray bottom dump", "stop S")

test "a return pump may run on for as long as the pause, in the tank that was washed" {
  expect warnings(supply_stopped + "07:00 stop R") == []
  expect warnings(supply_stopped + "06:35 close dump\n06:40 stop R\n06:50 start R\n07:00 stop R")
    == []
  expect warnings(supply_stopped + "07:00:01 stop R") == ["R ran for 30m1s with no liquid to draw"]
  expect warnings(supply_stopped + "06:35 {each("close", "unknown")} bottom\n06:37 stop R")
    == ["R ran for 2m with no liquid to draw"]
  expect warnings("05:59 open bottom dump; start R\n06:00 stop R\n" + washed)
    == ["R ran for 1m with no liquid to draw"]
}

test "a return pump may run on beside a pump that has liquid, but doesn't excuse a dry one" {
  log = supply_stopped + "06:31 start Q\n06:35 stop Q R"
  expect warnings(log, "pump Q mains r2") == []
  expect warnings(log, "port cap\npump Q cap r2") == ["R, Q ran for 4m with no liquid to draw"]
}

const maybe_beer = "05:30 open f waste; unknown b-in; start S; stop S; close f waste b-in\n"

test "beer that only may be in a tank stops a wash from passing through" {
  log = maybe_beer + washed.replace("temp R", "temp R 75C; temp S")
  expect history(report_of(log), "pipe supply")[1] == "06:00 cycle 1: flushed, now clean"
  expect of_tank(log).all(line => not line.contains("flushed"))
  expect warnings(log).has("water went into BBT, which held beer")
}

test "beer that only may be in a tank gives its supply line no credit that an empty tank wouldn't" {
  log = maybe_beer + washed.replace("temp R", "temp R 75C; temp S")
  slip = each("06:15 temp R 60C", "06:15 close dump\n06:16 open dump")
  ending = history(report_of(log.replace("\n06:25", "\n{slip}\n06:25")), "pipe supply").last()
  expect ending is some(line) and line.starts_with("as the log ends: unwashed")
}

test "a branch off a tank that only may have beer is dirtied as if the tank were empty" {
  report = report_of(maybe_beer + washed, "port cap\npipe leg BBT cap")
  expect history(report, "pipe leg").last() is some(line) and line.contains("unrinsed")
}
