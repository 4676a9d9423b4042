// A chemical that gets out of a checked tank as it's pumped in, by example.
import ./printed { entries_under, history }
import ./tank_cellar { report_of, unrinsed, washed }

// A line from BBT's bottom, which ends in a cap.
const leg = "valve low BBT g\npipe leg g cap\nport cap"

fn leg_after(log: Str, more_layout: Str = leg) -> Text {
  history(report_of(log, more_layout), "pipe leg").last() else panic("it has an ending")
}

test "a chemical that may be pumped into a tank gets into whatever may be open to that tank" {
  route =
    each("open c spray", "open c b-in", "open c waste; unknown spray", "open spray; unknown c")
  position = each("open", "unknown")
  log = "06:00 {position} low; {route}; start S; stop S"
  expect leg_after(log) == "as the log ends: {unrinsed}"

  // The route is printed as if that valve were closed.
  closed = log.replace("{position} low", "close low")
  expect report_of(log, leg).lines()[2] == report_of(closed, leg).lines()[2]
}

test "no chemical leaves a tank by a ball or a closed valve, once its pump stops, or if no-rinse" {
  sprayed = "06:00 open low c b-in; start S\n06:10 stop S"
  untouched: Text = "as the log ends: unwashed"
  expect leg_after(sprayed, leg.replace("BBT", "top")) == untouched
  expect leg_after(sprayed.replace("open low", "close low; open") + "; open low") == untouched
  expect leg_after("05:30 fill lye sanitizer\n{sprayed}") == untouched
}

test "water that drains by gravity rinses nothing" {
  log = "06:00 open low c spray; start S\n06:10 close c; open w\n06:40 stop S"
  expect leg_after(log, "valve low BBT g\npipe leg g floor") == "as the log ends: {unrinsed}"
}

test "a chemical seeps into another checked tank but no further, and leaves its own tank alone" {
  log = "06:00 open low c b-in; start S\n06:10 stop S"
  more = "tank next empty\nball crown next\nvalve low BBT next\npipe leg next floor\nball rose lye"
  report = report_of(log, more)
  expect history(report, "tank next").last() == "as the log ends: {unrinsed}"
  expect history(report, "pipe leg") == ["as the log ends: unwashed"]
  expect history(report, "tank lye").size == 1
}

// Q fills BBT through a line of its own.
fn second_line(supply: Str) -> Text { "pump Q {supply} q\npipe leg q BBT" }

test "water that's pumped into a tank beside a chemical rinses its line only once that stops" {
  start = each("start S Q", "start Q S", "start Q\n06:05 start S", "start S\n06:05 start Q")
  log = "06:00 open c spray; {start}\n06:20 stop S\n06:23 stop Q"
  expect leg_after(log, second_line("mains"))
    .ends_with("unrinsed (caustic needs another 2m of rinsing)")
  expect not leg_after(log.replace("06:23", "06:25"), second_line("mains")).contains("unrinsed")
}

test "beer that's going into a tank as a chemical is sprayed in is flagged for its line" {
  start = each("start S Q", "start Q S", "start Q\n06:05 start S")
  report = report_of("06:00 open c spray; {start}\n06:20 stop S Q", second_line("FV"))
  expect entries_under(report, "Flagged beer")
    .any(line => line.starts_with("went through leg: ") and line.contains("unrinsed"))
}

test "beer that's drawn from a tank as a chemical is sprayed in is flagged, even if it had some" {
  earlier = each("", "05:30 open c waste; unknown b-in; start S; stop S; close c waste b-in")
  log = "05:20 fill BBT beer\n{earlier}\n06:00 open bottom dump; start R\n"
    + "06:05 open c spray; start S\n06:10 stop S R"
  expect entries_under(report_of(log), "Flagged beer")
    .any(line => line.starts_with("went through return: ") and line.contains("unrinsed"))
}

test "a wash from a checked tank of caustic stands, while another pump stirs that tank" {
  stirred = washed.replace("\n06:25", "\n06:10 start Q\n06:12 open waste\n06:15 stop Q\n06:25")
  report = report_of(stirred, "ball rose lye\npump Q lye rose")
  expect history(report, "pipe supply").last() == "as the log ends: clean until 2027-01-06 06:30"
  expect history(report, "tank BBT").last() == "as the log ends: clean until 2027-01-06 06:30"
}

test "an unknown valve doesn't hide a flag for a line that beer and a chemical share with water" {
  log = "06:00 {each("open", "unknown")} V; open c f spray; start Q\n06:05 start S\n06:10 stop S Q"
  report = report_of(log, "valve V mains p\n{second_line("p")}")
  expect entries_under(report, "Flagged beer")
    .any(line => line.starts_with("passed the mouth of leg: "))
}
