// Two flows that meet in a checked tank, by example.
import ./tank_cellar { beer_in, flags, of_tank, recirculated, ring, unrinsed, washed }

test "two pumps that recirculate a tank at once don't count its time twice" {
  log = "06:00 open up bottom; fill BBT water; start R Q\n06:02 stop R\n06:03 stop Q"
  expect of_tank(log, "{ring}\npump Q BBT top").last()
    == "as the log ends: unwashed (pre-rinse had 3m of its 5m)"
}

test "a tank isn't flushed while another flow is open to it with beer or a chemical" {
  other = "{ring}\npump Q q floor\npipe side BBT q\npipe feed {each("FV", "lye")} q"
  log = "05:30 start Q\n{recirculated}06:30 stop Q"
  expect of_tank(log, other).all(line => not line.contains("clean"))
  expect of_tank(log, other.replace("FV", "mains").replace("lye", "mains")).last()
    == "as the log ends: clean until 2027-01-06 06:30"
}

test "a sanitizer that's only open to a tank doesn't stop it from being flushed" {
  other = "{ring}\ntank drum sanitizer\npump Q q floor\npipe side BBT q\npipe feed drum q"
  expect of_tank("05:30 start Q\n{recirculated}06:30 stop Q", other).last()
    == "as the log ends: clean until 2027-01-06 06:30"
}

test "a chemical that's pumped into water as that's recirculated leaves the tank unrinsed" {
  log = "06:00 open up bottom c b-in; fill BBT water; start R S\n06:05 stop R S"
  expect of_tank(log, ring).last() == "as the log ends: {unrinsed}"
}

test "adding cleaning liquid to a tank that's recirculated doesn't come between its readings" {
  top_up = each("fill BBT caustic", "open w b-in; start S; stop S; close w b-in")
  log = recirculated.replace("\n06:25", "\n06:10 {top_up}; open back; close back\n06:25")
  expect of_tank(log, ring)
    == ["06:00 cycle 1: flushed, now clean", "as the log ends: clean until 2027-01-06 06:30"]
}

test "beer is flagged if it goes on into a tank that a chemical has since got into" {
  flag: Text = "went into BBT: unrinsed (caustic needs another 5m of rinsing)"
  log = washed + beer_in.replace("\n09:45", "\n09:10 start Q; stop Q\n09:45")
  expect flags(log, "pump Q lye BBT") == [flag]
  expect flags(washed + beer_in.replace("start S", "start S Q"), "pump Q lye BBT") == [flag]

  // A fill takes the beer's place, so what follows is no top-up.
  expect flags(log.replace("start Q; stop Q", "fill BBT caustic"))
    == ["went into BBT: {unrinsed.replace("unwashed", "unwashed since transfer 1")}"]

  // The chemical may come along with another beer.
  expect flags(log, "pipe one lye q\npipe two FV2 q\npump Q q BBT\ntank FV2 beer") == [flag]
}

test "two beers that go into a tank at once are each judged" {
  log = beer_in.replace("\n09:45", "\n09:10 start Q\n09:20 stop Q\n09:45")
  second = "tank FV2 beer\npump Q FV2 BBT"
  expect flags(log, second) == ["went into BBT: unwashed", "went into BBT: unwashed"]
  expect of_tank(washed + log, second)[1..] == [
    "09:00 transfer 1: beer went in while it was clean",
    "09:10 transfer 2: beer topped it up",
    "as the log ends: unwashed since transfer 2",
  ]
}

test "an unknown valve between two pumps doesn't hide that they spoil a tank for each other" {
  (liquid, position) = (each("beer", "caustic"), each("close", "unknown"))
  second = "tank other {liquid}\npump Q other q\npipe leg q BBT\nvalve cross q s2"
  log = "05:00 close cross\n{washed}07:00 {position} cross\n"

  // One beer tops up another only if that's known to have gone in.
  is_top_up = liquid == "beer" and position == "close"
  expect flags(log + beer_in.replace(" S", " S Q"), second).size == if is_top_up { 0 } else { 1 }
}

test "an unknown valve on a tank's outlet doesn't hide that water got in during a transfer" {
  slip = "09:10 {each("close", "unknown")} bottom; open rouse push; start R; stop R"
  log = beer_in.replace("09:45", "{slip}\n09:11 open waste\n09:45")
  entries = of_tank("05:00 close push\n{washed}{log}", "valve push mains r0")
  expect entries.count(entry => entry.starts_with("09:11 transfer 1: beer topped it up")) == 1
  expect flags("05:00 close push\n{log}", "valve push mains r0")
    == ["went into BBT: unwashed", "went into BBT: unwashed"]
}
