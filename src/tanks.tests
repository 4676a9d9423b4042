// The rules for checked tanks, by example.
import ./tank_cellar { history, report_of, under }

fn of_tank(log: Str, more_layout: Str = "") -> List<Text> {
  history(report_of(log, more_layout), "tank BBT")
}

fn flags(log: Str, more_layout: Str = "") -> List<Text> {
  under(report_of(log, more_layout), "Flagged beer").filter(line => line.contains(" BBT: "))
}

fn warnings(log: Str, more_layout: Str = "") -> List<Text> {
  under(report_of(log, more_layout), "Warnings").map(line => copy line.cut_text("): ").1 else "")
}

const beer_in = "09:00 open f b-in; start S\n09:45 stop S; close f b-in\n"

test "beer is judged whichever end it goes in by" {
  log = beer_in.replace("b-in", each("b-in", "spray"))
  expect flags(log) == ["went into BBT: unwashed"]
  expect flags(log.replace("open f", "open f; unknown")) == ["may have gone into BBT: unwashed"]
}

test "topping up is judged again only in a later transfer" {
  expect flags(beer_in + "10:15 open f b-in; start S; stop S").size == 1
  expect flags(beer_in + "10:16 open f b-in; start S; stop S")
    == ["went into BBT: unwashed", "went into BBT: unwashed since transfer 1"]
}

test "a tank's own beer changes nothing, even if it's pushed out with water" {
  drawn = "12:00 close push; open bottom {each("dump", "rouse", "dump push")}; start R; stop R"
  expect of_tank(beer_in + drawn, "valve push mains r0") == of_tank(beer_in)
}

test "beer that only may be mixed with a tank's own only may have gone in" {
  roused = "12:00 open bottom rouse; start R; stop R"
  expect flags(beer_in + roused, "valve blend FV r0")
    == ["went into BBT: unwashed", "may have gone into BBT: unwashed since transfer 1"]
}

test "a tank that's open to an intake is a dead end to the beer, and flagged only if unrinsed" {
  past = "09:00 open bottom dump; start R\n09:10 stop R"
  expect of_tank(past, "pipe feed FV r0") == [
    "09:00 transfer 1: dead end open to the beer while it was unwashed",
    "as the log ends: unwashed since transfer 1",
  ]
  expect flags(past, "pipe feed FV r0") == []
  expect flags("06:00 open c b-in; start S; stop S; empty BBT\n{past}", "pipe feed FV r0")
    == ["passed the mouth of BBT: unwashed; unrinsed (caustic needs another 5m of rinsing)"]
}

test "water that may go by the ball into beer gets one warning for each flow" {
  sprayed = "10:00 open w spray; start S\n10:01 temp S 10C; close back\n10:02 stop S\n"
  warning: Text = "water went into BBT, which held beer"
  expect warnings(beer_in + sprayed) == [warning]
  expect warnings(beer_in + sprayed + "10:03 start S; stop S") == [warning, warning]
  expect warnings(beer_in + sprayed.replace("w spray", "w; unknown spray"))
    == ["water may have gone into BBT, which held beer"]
  expect warnings(beer_in + sprayed.replace("spray", "b-in")) == []
  expect warnings(beer_in + "09:50 empty BBT\n" + sprayed) == []
}
