// What goes on in one line never changes the verdict on a line beside it. Each log here is audited
// twice: as written, and with the neighbor left out.
import random { Rng }
import ./hygiene { Fault }
import ./inputs { Inputs }

const recipe_text = """
  rinse water
  step hot-rinse water 3m 70C
  hold 1h
  pause 4m
  """

// Two lines, which may share a supply pipe, a return pipe or both. The second is the neighbor.
fn random_layout(edit rng: Rng) -> Text {
  from = if rng.below(4) > 0 { "tee" } else { "supply" }
  to = if rng.below(2) > 0 { "join" } else { "floor" }
  """
    pipe in tee a
    pump P a b
    pipe out b join
    tank supply water
    drain floor
    pipe header supply tee
    pipe return join floor
    pipe in2 {from} c
    pump Q c d
    pipe out2 d {to}
    """
}

// The faults that `in`, `P` and `out` are left with.
fn verdicts(layout_text: Str, log: Str) -> List<List<Fault>> {
  result = Inputs(layout_text, recipe_text, log).audited()
  result.histories[..3].map(history => copy history.condition.faults)
}

test "a neighbor's temperatures neither wash a line nor spoil its wash" {
  var washed = 0
  for seed in 0..500 {
    var rng = random.new(seed), minute = 0
    layout = random_layout(edit rng)
    var both = "2027-01-04 06:00 start P Q\n", alone = "2027-01-04 06:00 start P\n"
    for _ in 0..rng.below(10) {
      minute += rng.below(3)
      pump = if rng.below(2) == 0 { "P" } else { "Q" }
      line = "2027-01-04 06:{minute.zero_pad(2)} temp {pump} {68 + rng.below(8)}C\n"
      both.add(line)
      if pump == "P" { alone.add(line) }
    }

    expected = verdicts(layout, alone)
    expect (seed, verdicts(layout, both)) == (seed, expected)
    if expected.all(faults => faults.is_empty()) { washed += 1 }
  }

  expect 50 < washed < 450
}
