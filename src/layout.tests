import ./recipe as recipes

fn read(text: Str) -> Layout {
  parse(text, recipes.parse("rinse water\nstep rinse water 5m\nhold 1h\npause 1m"))
}

test "a layout is read, whatever the order of its lines" {
  layout = read("""
    valve outlet FV1 a
    pump P a b
    pipe main b panel
    tank FV1 beer
    tank BBT1 empty
    port panel spare
    hose red blue
    drain floor
    """)
  expect layout.places.map(place => (place.name, place.is_vessel(), place.fixed_parts.size)) == [
    ("FV1", true, 1),
    ("a", false, 2),
    ("b", false, 2),
    ("panel", false, 1),
    ("BBT1", true, 0),
    ("spare", false, 0),
    ("floor", true, 0),
  ]
  expect layout.parts.map(part => part.kind) == [:valve, :pump, :pipe, :hose, :hose]
  expect layout.parts[1].ends?.from == layout.find_place("a")
  expect layout.parts[1].ends?.to == layout.find_place("b")
}

test "a wrong line is refused, with its number" {
  wrong = each(
    "tube t a b",
    "pipe t a",
    "pipe t a a",
    "pipe main a b",
    "hose main",
    "port",
    "drain a",
    "tank T",
    "tank T lemonade",
    "pipe t a misspelled",
  )
  expect read("port a b\npipe main a b\n{wrong}") fails Mistake { line: 3, .. }
}

test "a ball makes its tank a section, in the place of the ball's line" {
  layout = read("pipe BBT top BBT\nball top BBT\nhose red\ntank BBT empty")
  expect layout.parts.map(part => (part.kind, part.name))
    == [(:pipe, "BBT"), (:tank, "BBT"), (:hose, "red")]
  expect layout.find_part("BBT").map(id => layout.parts[id].kind) == :pipe
}

test "a ball needs a tank of its own, and a name that's free" {
  known = "tank T empty\ntank U empty\ndrain floor\nport p\nball top T"
  stray = "ball new {each("floor", "p", "top", "new", "nowhere", "T")}"
  taken = "ball {each("T", "U", "floor", "p", "top")} U"
  wrong = each(stray, taken, "tank top empty", "port top", "ball new")
  expect read("{known}\n{wrong}") fails Mistake { line: 6, .. }
}
