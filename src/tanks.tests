// How one flow or a `fill` meets a checked tank, by example.
import ./printed { entries_under, history }
import ./tank_cellar {
  beer_in, flags, of_tank, outcome, recirculated, report_of, ring, unrinsed, warnings,
}

test "beer is judged whichever end it goes in by" {
  log = beer_in.replace("b-in", each("b-in", "spray"))
  expect flags(log) == ["went into BBT: unwashed"]
  expect flags(log.replace("open f", "open f; unknown")) == ["may have gone into BBT: unwashed"]
}

test "a tank's own beer changes nothing, even if it's pushed out with water" {
  drawn = "12:00 close push; open bottom {each("dump", "rouse", "dump push")}; start R; stop R"
  expect of_tank(beer_in + drawn, "valve push mains r0") == of_tank(beer_in)
}

test "beer that only may be mixed with a tank's own only may have gone in" {
  roused = "12:00 open bottom rouse; start R; stop R"
  expect flags(beer_in + roused, "valve blend FV r0")
    == ["went into BBT: unwashed", "may have gone into BBT: unwashed"]
}

test "a tank that's open to an intake is a dead end to the beer, and flagged only if unrinsed" {
  past = "09:00 open bottom dump; start R\n09:10 stop R"
  expect of_tank(past, "pipe feed FV r0") == [
    "09:00 transfer 1: dead end open to the beer while it was unwashed",
    "as the log ends: unwashed since transfer 1",
  ]
  expect flags(past, "pipe feed FV r0") == []
  expect flags("06:00 open c b-in; start S; stop S; empty BBT\n{past}", "pipe feed FV r0")
    == ["passed the mouth of BBT: unwashed; unrinsed (caustic needs another 5m of rinsing)"]
}

test "water that may go by the ball into beer gets one warning for each flow" {
  sprayed = "10:00 open w spray; start S\n10:01 temp S 10C; close back\n10:02 stop S\n"
  warning: Text = "water went into BBT, which held beer"
  expect warnings(beer_in + sprayed) == [warning]
  expect warnings(beer_in + sprayed + "10:03 start S; stop S") == [warning, warning]
  expect warnings(beer_in + sprayed.replace("w spray", "w; unknown spray"))
    == ["water may have gone into BBT, which held beer"]
  expect warnings(beer_in + sprayed.replace("spray", "b-in")) == []
  expect warnings(beer_in + "09:50 empty BBT\n" + sprayed) == []
}

test "what a fill or the layout puts in dirties a tank, with no entry, and no fill rinses it" {
  ending: Text = "as the log ends: {unrinsed}"
  log = "06:00 fill BBT caustic\n06:10 {each("empty BBT", "fill BBT water")}\n07:00 empty BBT"
  expect of_tank(log) == [ending]
  expect entries_under(report_of(log), "Transfers and cleaning cycles") == []
  expect history(outcome("tank lye caustic\nball top lye", "").report, "tank lye") == [ending]
  expect outcome("tank FV beer\nball top FV", "").is_all_clear
}

test "a fill with beer is an entry and a warning, and leaves the tank plain unwashed" {
  log = beer_in + "10:00 fill BBT beer"
  expect of_tank(log)[1..] == [
    "10:00 filled with beer while it was unwashed since transfer 1",
    "as the log ends: unwashed",
  ]
  expect warnings(log) == ["BBT was filled with beer while it was unwashed since transfer 1"]
}

test "a fill with a cleaner doesn't split a cycle's entry, and doesn't count in one that's over" {
  sprayed = "06:00 open w spray; start S\n06:05 stop S; fill BBT caustic\n"
  entry = "06:00 cycle 1: no credit unless sprayed and drained, now"
  expect of_tank(sprayed)[0] == "{entry} unwashed"
  again = sprayed + "06:06 start S\n06:07 stop S"
  expect of_tank(again) == ["{entry} {unrinsed}", "as the log ends: {unrinsed}"]
  expect entries_under(report_of(again), "Never reached by cleaning")[0]
    == "BBT: no credit unless sprayed and drained (1 time)"
}

test "a fill during a transfer's pause is noticed" {
  expect flags(beer_in + "09:50 fill BBT caustic; empty BBT; open f b-in; start S; stop S")[1]
    == "went into BBT: {unrinsed.replace("unwashed", "unwashed since transfer 1")}"
}

test "recirculating washes a tank only if it's known to return by the ball" {
  expect of_tank(recirculated, ring)[0] == "06:00 cycle 1: flushed, now clean"
  expect of_tank(recirculated.replace("open up", "close up; open rouse"), ring)
    == ["as the log ends: {unrinsed}"]
  expect of_tank(recirculated.replace("open up", "unknown up; open rouse"), ring)[0]
    == "06:00 cycle 1: no credit for a route in doubt, now {unrinsed}"
}

test "a chemical that was pumped into an empty tank doesn't wash it by recirculating" {
  pumped_in = "05:30 open c b-in; start S; stop S\n"
  expect of_tank(pumped_in + "06:00 open up bottom; start R\n06:20 stop R", ring)
    == of_tank(pumped_in)
}

test "a reading counts for a tank that's recirculated by pumps in series" {
  booster = "valve up r2 q\npump Q q top"
  log = recirculated.replace("start R", "start R Q").replace("stop R", "stop R Q")
  expect of_tank(log.replace("temp R", each("temp R", "temp Q")), booster)[0]
    == "06:00 cycle 1: flushed, now clean"
}

test "rinsing by recirculating doesn't empty a tank that was filled" {
  log = recirculated.replace("; empty BBT", "") + beer_in
  expect warnings(log, ring) == ["beer went into BBT, which held water"]
}
