import ./small_cellar

const water = Liquid { name: "water", kind: :rinse }
const caustic = Liquid { name: "caustic", kind: :chemical(5m) }
const beer = Liquid { name: "beer", kind: :beer }

fn filled_with(liquids: [Liquid]) -> Contents {
  tank = small_cellar.with_log("").layout.find_place("BBT") else panic("it's there")
  var contents = Contents.new()
  contents.fill(tank, liquids)
  contents
}

test "a chemical is a cleaner if a fill put it in, and dregs if it was pumped into an empty tank" {
  expect filled_with([caustic]).holding() == :cleaner
  var contents = filled_with([])
  expect contents.holding() == :nothing
  contents.receive(caustic, is_presumed: false)
  expect contents.holding() == :dregs
  contents.receive(beer, is_presumed: false)
  expect contents.holding() == :beer
}

test "a whole rinse takes dregs out of a tank, and leaves what it was filled with" {
  first: List<Liquid> = each([], [water])
  var contents = filled_with(first)
  contents.receive(caustic, is_presumed: false)
  contents.wet(caustic)
  contents.rinse(4m)
  expect contents.liquids == first + [caustic]
  contents.rinse(1m)
  expect contents.holding() == if first.is_empty() { :nothing } else { :cleaner }
}

test "an unknown valve may leave a tank dry only if that was empty, and has no sure beer" {
  var empty = filled_with([]), filled = filled_with([water])
  expect empty.certainty() == :certain
  empty.receive(beer, is_presumed: true)
  filled.receive(beer, is_presumed: true)
  expect empty.certainty() == :may_be_dry and filled.certainty() == :may_differ
  expect empty.receive_beer(filled_with([beer]), line: 1, is_in_doubt: false)
  expect empty.certainty() == :may_differ
}
