// Topping up a checked tank, by example.
import ./printed { entries_under, history }
import ./small_cellar
import ./tank_cellar {
  beer_in, flags, of_tank, outcome, recirculated, report_of, ring, warnings, washed,
}

const second_beer = "11:00 open f b-in; start S\n11:30 stop S; close f b-in\n"

test "topping up is judged again only in a later transfer" {
  expect flags(beer_in + "10:15 open f b-in; start S; stop S").size == 1
  expect flags(beer_in + "10:16 open f b-in; start S; stop S")
    == ["went into BBT: unwashed", "went into BBT: unwashed"]
}

test "a top-up isn't flagged for the beer that's there, or for how long that has been there" {
  first = each(beer_in, "09:00 fill BBT beer\n")
  log = tank_cellar.dated_log(washed + first)
  later = small_cellar.dated(second_beer + second_beer.replace("11:", "13:"))
  report = outcome(tank_cellar.layout_text, log + later.replace("2027-01-04", "2099-12-31")).report
  expect history(report, "tank BBT").count(entry => entry.ends_with(": beer topped it up")) == 2
  expect entries_under(report, "Flagged beer").all(line => not line.contains("BBT"))
}

test "a fill with beer is no warning if the tank is clean, and beer that follows it tops it up" {
  log = recirculated + "07:00 fill BBT beer\n"
  expect of_tank(log, ring)[1] == "07:00 filled with beer while it was clean"
  expect warnings(log, ring) == []
  expect flags(recirculated + beer_in, ring) == []
  expect flags(log + beer_in, ring) == []
  expect of_tank(log + beer_in, ring)[2] == "09:00 transfer 1: beer topped it up"
}

test "beer that only may have gone in may have topped it up, and later beer still does" {
  unsure = second_beer.replace("open f b-in", "open f waste; unknown b-in")
  expect of_tank(washed + beer_in + unsure + second_beer.replace("11:", "13:"))[2..] == [
    "11:00 transfer 2: beer may have topped it up",
    "13:00 transfer 3: beer topped it up",
    "as the log ends: unwashed since transfer 3",
  ]
}

test "a top-up is flagged for what was wrong as the first beer went in" {
  short = washed.replace("06:25 temp R 75C", "06:25 temp R 60C")
  cool: Text = "went into BBT: unwashed (hot-caustic had 0s of its 20m at 70C)"
  expect flags(short + beer_in + second_beer) == [cool, cool]
  expect flags(short + "09:00 fill BBT beer\n" + second_beer) == [cool]
  expect of_tank(beer_in + second_beer)[1] == "11:00 transfer 2: beer went in while it was unwashed"

  late = small_cellar.dated(beer_in + second_beer).replace("01-04", "01-07")
  report = outcome(tank_cellar.layout_text, tank_cellar.dated_log(washed) + late).report
  stood: Text = "went into BBT: left standing too long (74h30m, limit 48h)"
  expect entries_under(report, "Flagged beer").filter(line => line.contains("BBT"))
    == [stood, stood]
}

test "a top-up is flagged for a chemical that followed the first beer, unless it needs no rinsing" {
  slip = "10:00 open c b-in; start S; stop S; close c b-in\n"
  expect flags(washed + beer_in + slip + second_beer)
    == ["went into BBT: unrinsed (caustic needs another 5m of rinsing)"]
  expect flags(washed + beer_in + "10:00 fill lye sanitizer\n" + slip + second_beer) == []
}

test "the layout's beer doesn't show that its tank was ever washed" {
  layout = tank_cellar.layout_text.replace("BBT empty", "BBT beer")
  expect entries_under(outcome(layout, tank_cellar.dated_log(second_beer)).report, "Flagged beer")
      .last()
    == "went into BBT: unwashed"
}

test "beer that only may be there doesn't stop the hold time" {
  unsure =
    beer_in.replace("open f b-in", "open f {each("waste; unknown b-in", "w b-in; unknown f")}")
  late = small_cellar.dated("10:00 close w\n{second_beer}").replace("01-04", "01-07")
  report = outcome(tank_cellar.layout_text, tank_cellar.dated_log(washed + unsure) + late).report
  expect entries_under(report, "Flagged beer").last() == "went into BBT: unwashed since transfer 1"
}

test "an unknown valve doesn't hide that a chemical may have got in ahead of a top-up" {
  both = second_beer.replace("open f", "open c f")
  expect flags(washed + beer_in + both) == []
  expect entries_under(report_of(washed + beer_in + both), "Flagged beer")
    .has("caustic may have been pumped along with the beer")

  // The beer's valve is unknown, or the one by which beer may be getting into the caustic.
  flag: Text = "went into BBT: unwashed since transfer 1"
  expect flags(washed + beer_in + both.replace("open c f", "unknown f; open c")) == [flag]
  from_lye = "10:59 start Q\n" + both.replace("open c f", "open c")
  expect flags(washed + beer_in + from_lye, "pump Q FV q\nvalve leak q lye") == [flag]
}

test "beer is no top-up once the tank is emptied, even partway through, and nor is a fill" {
  flag: Text = "went into BBT: unwashed since transfer 1"
  third = second_beer.replace("11:", "13:")
  expect flags(washed + beer_in + "10:00 empty BBT\n" + second_beer + third) == [flag, flag]
  expect flags(washed + beer_in + "10:00 fill BBT beer\n" + second_beer) == [flag]
  slip = each("empty BBT", "fill BBT beer")
  expect flags(washed + beer_in + second_beer.replace("11:30", "11:10 {slip}\n11:30")) == [flag]
}

test "a top-up stands if its transfer is resumed after an `empty`, and the rest is judged again" {
  resumed = second_beer.replace("11:30", "11:10 stop S; empty BBT; start S\n11:30")
  expect of_tank(washed + beer_in + resumed)[2..] == [
    "11:00 transfer 2: beer topped it up",
    "11:10 transfer 2: beer went in while it was unwashed since transfer 2",
    "as the log ends: unwashed since transfer 2",
  ]
  expect flags(washed + beer_in + resumed) == ["went into BBT: unwashed since transfer 2"]
}

test "a tank that's emptied and washed starts afresh" {
  again = "08:00 empty BBT\n" + washed.replace("06:", "08:")
  log = "05:30 fill BBT beer\n{again}{beer_in}{second_beer}"
  expect flags(log) == []
  expect of_tank(log)[3] == "11:00 transfer 2: beer topped it up"
}

const since_first: Text = "went into BBT: unwashed since transfer 1"

test "beer can't be topped up once any may have been pumped to a drain or another tank" {
  route = each("open dump", "open back", "open rouse dump", "open rouse; unknown dump")
  drawn = "10:00 open bottom; {route}; start R; stop R; close bottom\n"
  expect flags(washed + beer_in + drawn + second_beer) == [since_first]
  expect flags(washed + "09:00 fill BBT beer\n" + drawn + second_beer)
    == ["went into BBT: unwashed"]
}

test "a tank still holds beer that was pumped out, so no wash counts for it until it's emptied" {
  drawn = washed + beer_in + "09:50 open bottom dump; start R; stop R\n"
  rewashed = washed.replace("06:", "10:") + second_beer
  expect flags(drawn + rewashed).size == 1
  expect flags(drawn + "09:55 empty BBT\n" + rewashed) == []
}

test "beer can be topped up if it only went back into its tank, had no way out, or left unpumped" {
  slip =
    each("open bottom rouse; start R; stop R", "open bottom; start R; stop R", "open bottom dump")
  expect flags(washed + beer_in + "10:00 {slip}\n" + second_beer) == []
}

test "beer that's already going in keeps its verdict, even if its route changes" {
  change = each("open waste", "open spray", "stop R; start R")
  drawn = second_beer.replace("11:30", "11:10 open bottom dump; start R\n11:20 {change}\n11:30")
  log = washed + beer_in + drawn + "11:40 stop R\n"
  expect flags(log) == []
  expect flags(log + second_beer.replace("11:", "13:"))
    == ["went into BBT: unwashed since transfer 2"]
}

test "beer is no top-up if it starts as the tank is drawn on, or is resumed afterwards" {
  both = second_beer.replace("start S", "open bottom dump; start {each("S R", "R S")}")
  expect flags(washed + beer_in + both) == [since_first]
  resumed = "11:10 stop S; open bottom dump; start R; stop R; start S\n11:30"
  expect flags(washed + beer_in + second_beer.replace("11:30", resumed))
    == ["went into BBT: unwashed since transfer 2"]
}

test "beer that goes on arriving after the drawing has stopped can be topped up" {
  sampled = beer_in.replace("09:45", "09:10 open bottom dump; start R\n09:11 stop R\n09:45")
  expect flags(washed + sampled + second_beer) == []
}
