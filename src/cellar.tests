import ./inputs { Inputs }

// Returns the positions of the valve, the pump and the first hose after these events.
fn positions_after(actions: [Str]) -> List<Position> {
  layout = "tank T beer\nport p link\nvalve V T a\npump P a p\nhose H I J"
  log = actions.map(action => "2027-01-04 06:00 {action}").join("\n")
  given = Inputs(layout, "rinse water\nstep rinse water 5m\nhold 1h\npause 1m", log)
  cellar = given.last_cellar()
  ["V", "P", "H"].map(
    name => cellar.position(given.layout.find_part(name) else panic("it's there"))
  )
}

test "events change the positions" {
  expect positions_after([]) == [:unknown, :closed, :closed]
  expect positions_after(["open V", "start P", "connect H p T"]) == [:open, :open, :open]
  expect positions_after(["close V", "start P", "stop P"]) == [:closed, :closed, :closed]
  expect positions_after(["connect H p T", "disconnect H", "connect I p T", "open V", "unknown V"])
    == [:unknown, :closed, :closed]
}

test "an event that shows a gap in the log is refused" {
  expect positions_after(["start P", "start P"]) fails Mistake { line: 2, .. }
  expect positions_after(["stop P"]) fails Mistake { line: 1, .. }
  expect positions_after(["disconnect H"]) fails Mistake { line: 1, .. }
  expect positions_after(["connect H p T", "connect H link T"]) fails Mistake { line: 2, .. }
  expect positions_after(["connect H p T", "connect I T p"]) fails Mistake { line: 2, .. }
  expect positions_after([
    "connect H link T", "connect I link T", "connect J link T",
  ]) fails Mistake { line: 3, .. }
}
