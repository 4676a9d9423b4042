// The rules for checked tanks, by example.
import ./printed { entries_under, history }
import ./small_cellar
import ./tank_cellar { outcome, report_of }

fn of_tank(log: Str, more_layout: Str = "") -> List<Text> {
  history(report_of(log, more_layout), "tank BBT")
}

fn flags(log: Str, more_layout: Str = "") -> List<Text> {
  entries_under(report_of(log, more_layout), "Flagged beer").filter(line => line.contains(" BBT: "))
}

fn warnings(log: Str, more_layout: Str = "") -> List<Text> {
  entries_under(report_of(log, more_layout), "Warnings")
    .map(line => copy line.cut_text("): ").1 else "")
}

const beer_in = "09:00 open f b-in; start S\n09:45 stop S; close f b-in\n"

test "beer is judged whichever end it goes in by" {
  log = beer_in.replace("b-in", each("b-in", "spray"))
  expect flags(log) == ["went into BBT: unwashed"]
  expect flags(log.replace("open f", "open f; unknown")) == ["may have gone into BBT: unwashed"]
}

test "topping up is judged again only in a later transfer" {
  expect flags(beer_in + "10:15 open f b-in; start S; stop S").size == 1
  expect flags(beer_in + "10:16 open f b-in; start S; stop S")
    == ["went into BBT: unwashed", "went into BBT: unwashed"]
}

test "a tank's own beer changes nothing, even if it's pushed out with water" {
  drawn = "12:00 close push; open bottom {each("dump", "rouse", "dump push")}; start R; stop R"
  expect of_tank(beer_in + drawn, "valve push mains r0") == of_tank(beer_in)
}

test "beer that only may be mixed with a tank's own only may have gone in" {
  roused = "12:00 open bottom rouse; start R; stop R"
  expect flags(beer_in + roused, "valve blend FV r0")
    == ["went into BBT: unwashed", "may have gone into BBT: unwashed"]
}

test "a tank that's open to an intake is a dead end to the beer, and flagged only if unrinsed" {
  past = "09:00 open bottom dump; start R\n09:10 stop R"
  expect of_tank(past, "pipe feed FV r0") == [
    "09:00 transfer 1: dead end open to the beer while it was unwashed",
    "as the log ends: unwashed since transfer 1",
  ]
  expect flags(past, "pipe feed FV r0") == []
  expect flags("06:00 open c b-in; start S; stop S; empty BBT\n{past}", "pipe feed FV r0")
    == ["passed the mouth of BBT: unwashed; unrinsed (caustic needs another 5m of rinsing)"]
}

test "water that may go by the ball into beer gets one warning for each flow" {
  sprayed = "10:00 open w spray; start S\n10:01 temp S 10C; close back\n10:02 stop S\n"
  warning: Text = "water went into BBT, which held beer"
  expect warnings(beer_in + sprayed) == [warning]
  expect warnings(beer_in + sprayed + "10:03 start S; stop S") == [warning, warning]
  expect warnings(beer_in + sprayed.replace("w spray", "w; unknown spray"))
    == ["water may have gone into BBT, which held beer"]
  expect warnings(beer_in + sprayed.replace("spray", "b-in")) == []
  expect warnings(beer_in + "09:50 empty BBT\n" + sprayed) == []
}

const unrinsed = "unwashed; unrinsed (caustic needs another 5m of rinsing)"

test "what a fill or the layout puts in dirties a tank, with no entry, and no fill rinses it" {
  ending: Text = "as the log ends: {unrinsed}"
  log = "06:00 fill BBT caustic\n06:10 {each("empty BBT", "fill BBT water")}\n07:00 empty BBT"
  expect of_tank(log) == [ending]
  expect entries_under(report_of(log), "Transfers and cleaning cycles") == []
  expect history(outcome("tank lye caustic\nball top lye", "").report, "tank lye") == [ending]
  expect outcome("tank FV beer\nball top FV", "").is_all_clear
}

test "a fill with beer is an entry and a warning, and leaves the tank plain unwashed" {
  log = beer_in + "10:00 fill BBT beer"
  expect of_tank(log)[1..] == [
    "10:00 filled with beer while it was unwashed since transfer 1",
    "as the log ends: unwashed",
  ]
  expect warnings(log) == ["BBT was filled with beer while it was unwashed since transfer 1"]
}

test "another fill doesn't split a cycle's entry, and doesn't count in one that's over" {
  sprayed = "06:00 open w spray; start S\n06:05 stop S; fill BBT caustic\n"
  entry = "06:00 cycle 1: no credit unless sprayed and drained, now"
  expect of_tank(sprayed)[0] == "{entry} unwashed"
  again = sprayed + "06:06 start S\n06:07 stop S"
  expect of_tank(again) == ["{entry} {unrinsed}", "as the log ends: {unrinsed}"]
  expect entries_under(report_of(again), "Never reached by cleaning")[0]
    == "BBT: no credit unless sprayed and drained (1 time)"
}

test "a fill during a transfer's pause is noticed" {
  expect flags(beer_in + "09:50 fill BBT caustic; empty BBT; open f b-in; start S; stop S")[1]
    == "went into BBT: {unrinsed.replace("unwashed", "unwashed since transfer 1")}"
}

// With this, R can return to the ball.
const ring = "valve up r2 top"
const recirculated = """
  06:00 open up bottom; fill BBT water; start R
  06:05 fill BBT caustic; temp R 75C
  06:25 temp R 75C; fill BBT water
  06:30 stop R; close up bottom; empty BBT

  """

test "recirculating washes a tank only if it's known to return by the ball" {
  expect of_tank(recirculated, ring)[0] == "06:00 cycle 1: flushed, now clean"
  expect of_tank(recirculated.replace("open up", "close up; open rouse"), ring)
    == ["as the log ends: {unrinsed}"]
  expect of_tank(recirculated.replace("open up", "unknown up; open rouse"), ring)[0]
    == "06:00 cycle 1: no credit for a route in doubt, now {unrinsed}"
}

test "a chemical that was pumped into an empty tank doesn't wash it by recirculating" {
  pumped_in = "05:30 open c b-in; start S; stop S\n"
  expect of_tank(pumped_in + "06:00 open up bottom; start R\n06:20 stop R", ring)
    == of_tank(pumped_in)
}

test "a fill with beer is no warning if the tank is clean, and beer that follows it tops it up" {
  log = recirculated + "07:00 fill BBT beer\n"
  expect of_tank(log, ring)[1] == "07:00 filled with beer while it was clean"
  expect warnings(log, ring) == []
  expect flags(recirculated + beer_in, ring) == []
  expect flags(log + beer_in, ring) == []
  expect of_tank(log + beer_in, ring)[2] == "09:00 transfer 1: beer topped it up"
}

test "two pumps that recirculate a tank at once don't count its time twice" {
  log = "06:00 open up bottom; fill BBT water; start R Q\n06:02 stop R\n06:03 stop Q"
  expect of_tank(log, "{ring}\npump Q BBT top").last()
    == "as the log ends: unwashed (pre-rinse had 3m of its 5m)"
}

test "a tank isn't flushed while another flow is open to it with beer or a chemical" {
  other = "{ring}\npump Q q floor\npipe side BBT q\npipe feed {each("FV", "lye")} q"
  log = "05:30 start Q\n{recirculated}06:30 stop Q"
  expect of_tank(log, other).all(line => not line.contains("clean"))
  expect of_tank(log, other.replace("FV", "mains").replace("lye", "mains")).last()
    == "as the log ends: clean until 2027-01-06 06:30"
}

// Washes BBT and both lines by the book, until 06:30.
const washed = """
  06:00 open w spray bottom dump; start S R
  06:05 open c; close w; temp R 75C
  06:25 temp R 75C; open w; close c
  06:30 stop S R; close w spray bottom dump

  """

test "either pump's readings count for the whole line" {
  log = washed.replace("temp R", each("temp R", "temp S"))
  expect entries_under(report_of(log), "Transfers and cleaning cycles").last()
    == "S, supply, BBT, R, return: flushed, now clean"
  expect of_tank(log.replace("\n06:25", "\n06:15 temp R 60C\n06:25"))[0].contains("now unwashed")
}

test "one chemical that passes through after another is no warning, and both stay" {
  log = washed.replace("temp R 75C; open w; close c", "fill lye acid") + "07:00 open bottom dump"
  report = report_of(log + "; start R; stop R")
  expect entries_under(report, "Warnings") == []
  expect report.contains("07:00 caustic + acid for 0s: BBT? -> R?, return? -> floor")
}

test "a passage in doubt cleans nothing, and dirties all that it would either way" {
  valve = each("spray", "bottom")
  report = report_of(washed.replace("start S R", "unknown {valve}; open waste; start S R"))
  expect entries_under(report, "Transfers and cleaning cycles").last()
    == "S, supply, BBT, R, return: no credit for a route in doubt, now {unrinsed}"
}

test "what a tank holds gets into the return line only if the spray may be shut" {
  log = "05:30 open c b-in; start S; stop S; close c b-in\n06:00 open w spray bottom dump"
  expect history(report_of("{log}; unknown spray; start S R"), "pump R").last()
    == "as the log ends: {unrinsed}"
  expect history(report_of("{log}; unknown bottom; start S R"), "pump R").last()
    == "as the log ends: unwashed"
}

test "a tank is empty again just when it's no longer unrinsed" {
  spill: Text = "beer went into BBT, which held caustic"
  short = washed.replace("06:30", "06:29")
  again = "06:40 open w spray bottom dump; start S R\n06:41 stop S R; close w spray bottom dump\n"
  expect warnings(washed + beer_in) == []
  expect warnings(short + beer_in) == [spill]
  expect warnings(short + again + beer_in) == []
  expect warnings(short + again.replace("start", "unknown bottom; start") + beer_in) == [spill]
}

test "a chemical that's pumped in stays until one that an `empty` left behind is rinsed too" {
  acid = "05:30 fill BBT caustic; empty BBT; fill lye acid; open c b-in; start S; stop S\n"
  rinse = "06:00 close c b-in; open w spray bottom dump; start S R\n06:04 stop S R; close w\n"
  expect warnings(acid + rinse + beer_in) == ["beer went into BBT, which held acid"]
  expect warnings(acid + rinse.replace("06:04", "06:05") + beer_in) == []
}

test "rinsing by recirculating doesn't empty a tank that was filled" {
  log = recirculated.replace("; empty BBT", "") + beer_in
  expect warnings(log, ring) == ["beer went into BBT, which held water"]
}

const supply_stopped = washed.replace("stop S R; close w spray bottom dump", "stop S")

test "a return pump may run on for as long as the pause, in the tank that was washed" {
  expect warnings(supply_stopped + "07:00 stop R") == []
  expect warnings(supply_stopped + "06:35 close dump\n06:40 stop R\n06:50 start R\n07:00 stop R")
    == []
  expect warnings(supply_stopped + "07:00:01 stop R") == ["R ran for 30m1s with no liquid to draw"]
  expect warnings(supply_stopped + "06:35 {each("close", "unknown")} bottom\n06:37 stop R")
    == ["R ran for 2m with no liquid to draw"]
  expect warnings("05:59 open bottom dump; start R\n06:00 stop R\n" + washed)
    == ["R ran for 1m with no liquid to draw"]
}

test "it may run on beside a pump that has liquid, but doesn't excuse one that has none" {
  log = supply_stopped + "06:31 start Q\n06:35 stop Q R"
  expect warnings(log, "pump Q mains r2") == []
  expect warnings(log, "port cap\npump Q cap r2") == ["R, Q ran for 4m with no liquid to draw"]
}

test "a tank's own chemical doesn't undo its rinsing by being drawn out with another liquid" {
  log = washed.replace("06:30", "06:28") + "06:28 open bottom dump push; start R\n06:29 stop R"
  stalled = "unwashed (final-rinse had 3m of its 5m)"
  pushed = "05:00 close push\n{log}"
  expect of_tank(pushed, "valve push mains r0").last()
    == "as the log ends: {unrinsed.replace("5m", "2m").replace("unwashed", stalled)}"
  expect of_tank(pushed, "valve push lye r0").last()
    == "as the log ends: {unrinsed.replace("unwashed", stalled)}"
}

test "beer is flagged if it goes on into a tank that a chemical has since got into" {
  flag: Text = "went into BBT: unrinsed (caustic needs another 5m of rinsing)"
  log = washed + beer_in.replace("\n09:45", "\n09:10 start Q; stop Q\n09:45")
  expect flags(log, "pump Q lye BBT") == [flag]
  expect flags(washed + beer_in.replace("start S", "start S Q"), "pump Q lye BBT") == [flag]

  // A fill takes the beer's place, so what follows is no top-up.
  expect flags(log.replace("start Q; stop Q", "fill BBT caustic"))
    == ["went into BBT: {unrinsed.replace("unwashed", "unwashed since transfer 1")}"]

  // The chemical may come along with another beer.
  expect flags(log, "pipe one lye q\npipe two FV2 q\npump Q q BBT\ntank FV2 beer") == [flag]
}

test "two beers that go into a tank at once are each judged" {
  log = beer_in.replace("\n09:45", "\n09:10 start Q\n09:20 stop Q\n09:45")
  second = "tank FV2 beer\npump Q FV2 BBT"
  expect flags(log, second) == ["went into BBT: unwashed", "went into BBT: unwashed"]
  expect of_tank(washed + log, second)[1..] == [
    "09:00 transfer 1: beer went in while it was clean",
    "09:10 transfer 2: beer topped it up",
    "as the log ends: unwashed since transfer 2",
  ]
}

test "a reading counts for a tank that's recirculated by pumps in series" {
  booster = "valve up r2 q\npump Q q top"
  log = recirculated.replace("start R", "start R Q").replace("stop R", "stop R Q")
  expect of_tank(log.replace("temp R", each("temp R", "temp Q")), booster)[0]
    == "06:00 cycle 1: flushed, now clean"
}

const maybe_beer = "05:30 open f waste; unknown b-in; start S; stop S; close f waste b-in\n"

test "beer that only may be in a tank stops a wash from passing through" {
  log = maybe_beer + washed.replace("temp R", "temp R 75C; temp S")
  expect history(report_of(log), "pipe supply")[1] == "06:00 cycle 1: flushed, now clean"
  expect of_tank(log).all(line => not line.contains("flushed"))
  expect warnings(log).has("water went into BBT, which held beer")
}

test "but the supply line gets no credit that it would lose if the tank were empty" {
  log = maybe_beer + washed.replace("temp R", "temp R 75C; temp S")
  slip = each("06:15 temp R 60C", "06:15 close dump\n06:16 open dump")
  ending = history(report_of(log.replace("\n06:25", "\n{slip}\n06:25")), "pipe supply").last()
  expect ending is some(line) and line.starts_with("as the log ends: unwashed")
}

test "and a branch off that tank is dirtied as it would be then" {
  report = report_of(maybe_beer + washed, "port cap\npipe leg BBT cap")
  expect history(report, "pipe leg").last() is some(line) and line.contains("unrinsed")
}

test "topping up a tank that's recirculated doesn't come between its readings" {
  top_up = each("fill BBT caustic", "open w b-in; start S; stop S; close w b-in")
  log = recirculated.replace("\n06:25", "\n06:10 {top_up}; open back; close back\n06:25")
  expect of_tank(log, ring)
    == ["06:00 cycle 1: flushed, now clean", "as the log ends: clean until 2027-01-06 06:30"]
}

test "an unknown valve between two pumps doesn't hide that they spoil a tank for each other" {
  (liquid, position) = (each("beer", "caustic"), each("close", "unknown"))
  second = "tank other {liquid}\npump Q other q\npipe leg q BBT\nvalve cross q s2"
  log = "05:00 close cross\n{washed}07:00 {position} cross\n"

  // One beer tops up another only if that's known to have gone in.
  is_top_up = liquid == "beer" and position == "close"
  expect flags(log + beer_in.replace(" S", " S Q"), second).size == if is_top_up { 0 } else { 1 }
}

test "nor does one on its outlet hide that water got in during a transfer" {
  slip = "09:10 {each("close", "unknown")} bottom; open rouse push; start R; stop R"
  log = beer_in.replace("09:45", "{slip}\n09:11 open waste\n09:45")
  entries = of_tank("05:00 close push\n{washed}{log}", "valve push mains r0")
  expect entries.count(entry => entry.starts_with("09:11 transfer 1: beer topped it up")) == 1
  expect flags("05:00 close push\n{log}", "valve push mains r0")
    == ["went into BBT: unwashed", "went into BBT: unwashed"]
}

test "a chemical that's pumped into water as that's recirculated leaves the tank unrinsed" {
  log = "06:00 open up bottom c b-in; fill BBT water; start R S\n06:05 stop R S"
  expect of_tank(log, ring).last() == "as the log ends: {unrinsed}"
}

test "a sanitizer that's only open to a tank doesn't stop it from being flushed" {
  other = "{ring}\ntank drum sanitizer\npump Q q floor\npipe side BBT q\npipe feed drum q"
  expect of_tank("05:30 start Q\n{recirculated}06:30 stop Q", other).last()
    == "as the log ends: clean until 2027-01-06 06:30"
}

const second_beer = "11:00 open f b-in; start S\n11:30 stop S; close f b-in\n"

test "a top-up isn't flagged for the beer that's there, or for how long that has been there" {
  first = each(beer_in, "09:00 fill BBT beer\n")
  log = tank_cellar.dated_log(washed + first)
  later = small_cellar.dated(second_beer + second_beer.replace("11:", "13:"))
  report = outcome(tank_cellar.layout_text, log + later.replace("2027-01-04", "2099-12-31")).report
  expect history(report, "tank BBT").count(entry => entry.ends_with(": beer topped it up")) == 2
  expect entries_under(report, "Flagged beer").all(line => not line.contains("BBT"))
}

test "beer that only may have gone in may have topped it up, and later beer still does" {
  unsure = second_beer.replace("open f b-in", "open f waste; unknown b-in")
  expect of_tank(washed + beer_in + unsure + second_beer.replace("11:", "13:"))[2..] == [
    "11:00 transfer 2: beer may have topped it up",
    "13:00 transfer 3: beer topped it up",
    "as the log ends: unwashed since transfer 3",
  ]
}

test "a top-up is flagged for what was wrong as the first beer went in" {
  short = washed.replace("06:25 temp R 75C", "06:25 temp R 60C")
  cool: Text = "went into BBT: unwashed (hot-caustic had 0s of its 20m at 70C)"
  expect flags(short + beer_in + second_beer) == [cool, cool]
  expect flags(short + "09:00 fill BBT beer\n" + second_beer) == [cool]
  expect of_tank(beer_in + second_beer)[1] == "11:00 transfer 2: beer went in while it was unwashed"

  late = small_cellar.dated(beer_in + second_beer).replace("01-04", "01-07")
  report = outcome(tank_cellar.layout_text, tank_cellar.dated_log(washed) + late).report
  stood: Text = "went into BBT: left standing too long (74h30m, limit 48h)"
  expect entries_under(report, "Flagged beer").filter(line => line.contains("BBT"))
    == [stood, stood]
}

test "and for a chemical that has got in since, unless that needs no rinsing" {
  slip = "10:00 open c b-in; start S; stop S; close c b-in\n"
  expect flags(washed + beer_in + slip + second_beer)
    == ["went into BBT: unrinsed (caustic needs another 5m of rinsing)"]
  expect flags(washed + beer_in + "10:00 fill lye sanitizer\n" + slip + second_beer) == []
}

test "the layout's beer doesn't show that its tank was ever washed" {
  layout = tank_cellar.layout_text.replace("BBT empty", "BBT beer")
  expect entries_under(outcome(layout, tank_cellar.dated_log(second_beer)).report, "Flagged beer")
      .last()
    == "went into BBT: unwashed"
}

test "beer that only may be there doesn't stop the hold time" {
  unsure =
    beer_in.replace("open f b-in", "open f {each("waste; unknown b-in", "w b-in; unknown f")}")
  late = small_cellar.dated("10:00 close w\n{second_beer}").replace("01-04", "01-07")
  report = outcome(tank_cellar.layout_text, tank_cellar.dated_log(washed + unsure) + late).report
  expect entries_under(report, "Flagged beer").last() == "went into BBT: unwashed since transfer 1"
}

test "beer is no top-up once the tank is emptied, even partway through, and nor is a fill" {
  flag: Text = "went into BBT: unwashed since transfer 1"
  third = second_beer.replace("11:", "13:")
  expect flags(washed + beer_in + "10:00 empty BBT\n" + second_beer + third) == [flag, flag]
  expect flags(washed + beer_in + "10:00 fill BBT beer\n" + second_beer) == [flag]
  slip = each("empty BBT", "fill BBT beer")
  expect flags(washed + beer_in + second_beer.replace("11:30", "11:10 {slip}\n11:30")) == [flag]
}

test "a top-up stands if its transfer is resumed after an `empty`, and the rest is judged again" {
  resumed = second_beer.replace("11:30", "11:10 stop S; empty BBT; start S\n11:30")
  expect of_tank(washed + beer_in + resumed)[2..] == [
    "11:00 transfer 2: beer topped it up",
    "11:10 transfer 2: beer went in while it was unwashed since transfer 2",
    "as the log ends: unwashed since transfer 2",
  ]
  expect flags(washed + beer_in + resumed) == ["went into BBT: unwashed since transfer 2"]
}

test "a tank that's emptied and washed starts afresh" {
  again = "08:00 empty BBT\n" + washed.replace("06:", "08:")
  log = "05:30 fill BBT beer\n{again}{beer_in}{second_beer}"
  expect flags(log) == []
  expect of_tank(log)[3] == "11:00 transfer 2: beer topped it up"
}

test "an unknown valve doesn't hide that a chemical may have got in ahead of a top-up" {
  both = second_beer.replace("open f", "open c f")
  expect flags(washed + beer_in + both) == []
  expect entries_under(report_of(washed + beer_in + both), "Flagged beer")
    .has("caustic may have been pumped along with the beer")

  // The beer's valve is unknown, or the one by which beer may be getting into the caustic.
  flag: Text = "went into BBT: unwashed since transfer 1"
  expect flags(washed + beer_in + both.replace("open c f", "unknown f; open c")) == [flag]
  from_lye = "10:59 start Q\n" + both.replace("open c f", "open c")
  expect flags(washed + beer_in + from_lye, "pump Q FV q\nvalve leak q lye") == [flag]
}

const since_first: Text = "went into BBT: unwashed since transfer 1"

test "beer can't be topped up once any may have been pumped to a drain or another tank" {
  route = each("open dump", "open back", "open rouse dump", "open rouse; unknown dump")
  drawn = "10:00 open bottom; {route}; start R; stop R; close bottom\n"
  expect flags(washed + beer_in + drawn + second_beer) == [since_first]
  expect flags(washed + "09:00 fill BBT beer\n" + drawn + second_beer)
    == ["went into BBT: unwashed"]
}

test "the tank still holds that beer, so no wash counts for it until it's emptied" {
  drawn = washed + beer_in + "09:50 open bottom dump; start R; stop R\n"
  rewashed = washed.replace("06:", "10:") + second_beer
  expect flags(drawn + rewashed).size == 1
  expect flags(drawn + "09:55 empty BBT\n" + rewashed) == []
}

test "it can if it only went back into the tank, had no way out, or left with no pump" {
  slip =
    each("open bottom rouse; start R; stop R", "open bottom; start R; stop R", "open bottom dump")
  expect flags(washed + beer_in + "10:00 {slip}\n" + second_beer) == []
}

test "beer that's already going in keeps its verdict, even if its route changes" {
  change = each("open waste", "open spray", "stop R; start R")
  drawn = second_beer.replace("11:30", "11:10 open bottom dump; start R\n11:20 {change}\n11:30")
  log = washed + beer_in + drawn + "11:40 stop R\n"
  expect flags(log) == []
  expect flags(log + second_beer.replace("11:", "13:"))
    == ["went into BBT: unwashed since transfer 2"]
}

test "but not beer that starts as the tank is drawn on, or that's resumed afterwards" {
  both = second_beer.replace("start S", "open bottom dump; start {each("S R", "R S")}")
  expect flags(washed + beer_in + both) == [since_first]
  resumed = "11:10 stop S; open bottom dump; start R; stop R; start S\n11:30"
  expect flags(washed + beer_in + second_beer.replace("11:30", resumed))
    == ["went into BBT: unwashed since transfer 2"]
}

test "beer that goes on arriving after the drawing has stopped can be topped up" {
  sampled = beer_in.replace("09:45", "09:10 open bottom dump; start R\n09:11 stop R\n09:45")
  expect flags(washed + sampled + second_beer) == []
}

// A line from BBT's bottom, which ends in a cap.
const leg = "valve low BBT g\npipe leg g cap\nport cap"

fn leg_after(log: Str, more_layout: Str = leg) -> Text {
  history(report_of(log, more_layout), "pipe leg").last() else panic("it has an ending")
}

test "a chemical that may be pumped into a tank gets into whatever may be open to that tank" {
  route =
    each("open c spray", "open c b-in", "open c waste; unknown spray", "open spray; unknown c")
  position = each("open", "unknown")
  log = "06:00 {position} low; {route}; start S; stop S"
  expect leg_after(log) == "as the log ends: {unrinsed}"

  // The route is printed as if that valve were closed.
  closed = log.replace("{position} low", "close low")
  expect report_of(log, leg).lines()[2] == report_of(closed, leg).lines()[2]
}

test "but not by its ball, by a closed valve, once the pump has stopped, or if it needs no rinse" {
  sprayed = "06:00 open low c b-in; start S\n06:10 stop S"
  untouched: Text = "as the log ends: unwashed"
  expect leg_after(sprayed, leg.replace("BBT", "top")) == untouched
  expect leg_after(sprayed.replace("open low", "close low; open") + "; open low") == untouched
  expect leg_after("05:30 fill lye sanitizer\n{sprayed}") == untouched
}

test "water that drains by gravity rinses nothing" {
  log = "06:00 open low c spray; start S\n06:10 close c; open w\n06:40 stop S"
  expect leg_after(log, "valve low BBT g\npipe leg g floor") == "as the log ends: {unrinsed}"
}

test "it gets into another checked tank, but goes no further, and leaves its own tank alone" {
  log = "06:00 open low c b-in; start S\n06:10 stop S"
  more = "tank next empty\nball crown next\nvalve low BBT next\npipe leg next floor\nball rose lye"
  report = report_of(log, more)
  expect history(report, "tank next").last() == "as the log ends: {unrinsed}"
  expect history(report, "pipe leg") == ["as the log ends: unwashed"]
  expect history(report, "tank lye").size == 1
}

// Q fills BBT through a line of its own.
fn second_line(supply: Str) -> Text { "pump Q {supply} q\npipe leg q BBT" }

test "water that's pumped into the tank meanwhile rinses its line only once the chemical stops" {
  start = each("start S Q", "start Q S", "start Q\n06:05 start S", "start S\n06:05 start Q")
  log = "06:00 open c spray; {start}\n06:20 stop S\n06:23 stop Q"
  expect leg_after(log, second_line("mains"))
    .ends_with("unrinsed (caustic needs another 2m of rinsing)")
  expect not leg_after(log.replace("06:23", "06:25"), second_line("mains")).contains("unrinsed")
}

test "beer that's going into the tank meanwhile is flagged for its line" {
  start = each("start S Q", "start Q S", "start Q\n06:05 start S")
  report = report_of("06:00 open c spray; {start}\n06:20 stop S Q", second_line("FV"))
  expect entries_under(report, "Flagged beer")
    .any(line => line.starts_with("went through leg: ") and line.contains("unrinsed"))
}

test "so is beer that's being drawn from the tank, even if that may have had the chemical already" {
  earlier = each("", "05:30 open c waste; unknown b-in; start S; stop S; close c waste b-in")
  log = "05:20 fill BBT beer\n{earlier}\n06:00 open bottom dump; start R\n"
    + "06:05 open c spray; start S\n06:10 stop S R"
  expect entries_under(report_of(log), "Flagged beer")
    .any(line => line.starts_with("went through return: ") and line.contains("unrinsed"))
}

test "a wash from a checked tank of caustic stands, while another pump stirs that tank" {
  stirred = washed.replace("\n06:25", "\n06:10 start Q\n06:12 open waste\n06:15 stop Q\n06:25")
  report = report_of(stirred, "ball rose lye\npump Q lye rose")
  expect history(report, "pipe supply").last() == "as the log ends: clean until 2027-01-06 06:30"
  expect history(report, "tank BBT").last() == "as the log ends: clean until 2027-01-06 06:30"
}

test "an unknown valve doesn't hide a flag for a line that beer and a chemical share with water" {
  log = "06:00 {each("open", "unknown")} V; open c f spray; start Q\n06:05 start S\n06:10 stop S Q"
  report = report_of(log, "valve V mains p\n{second_line("p")}")
  expect entries_under(report, "Flagged beer")
    .any(line => line.starts_with("passed the mouth of leg: "))
}
