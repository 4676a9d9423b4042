// Checks the whole audit against the slow model of any cellar, on logs with no unknown valve.
import random
import ./audit { Audit }
import ./cellar_model { Watched, watch }
import ./log_lines { Line }
import ./random_cellar { Cellar }
import ./washing_model { Seen }

// Each chemical that was pumped along with beer, once for each transfer that it was in.
fn mixtures(seen: Map<Text, List<Seen>>) -> List<Text> {
  var found = Set<(Int, Text)>()
  for entry in seen["P"] + seen["Q"] {
    transfer = entry.transfer else continue
    for liquid in entry.liquids {
      if liquid is not "beer" | "water" { _ = found.add((transfer, liquid)) }
    }
  }

  found.map(pair => copy pair.1).sorted()
}

fn flagged_mixtures(result: Audit) -> List<Text> {
  result.flags
    .filter_map(flag => {
      :mixed(chemical) = flag.hazard else return none
      copy chemical.name
    })
    .sorted()
}

test "in random cellars, with random recipes, the flags and conditions agree with the model" {
  set_time_limit(120s)
  var outcomes = Set<List<Text>>(), clean_beer = Map<Text, Int>()
  for seed in 0..4000 {
    var rng = random.new(seed)
    cellar = random_cellar.generate(edit rng, has_doubt: false)
    result = cellar.audited()
    seen = watch(cellar).seen
    expect (seed, flagged_mixtures(result)) == (seed, mixtures(seen))
    end = cellar.log.sum(line => line.minutes)
    for index, name in cellar.section_names() {
      verdicts = cellar.recipe.expected(seen[name], end)
      expect (seed, name, washing_model.actual(result, result.histories[index]))
        == (seed, name, verdicts)
      outcomes.extend(verdicts.map(verdict => washing_model.kind_of(verdict)))
      has_had_beer = seen[name].any(entry => entry.flow is :through and entry.liquids.has("beer"))
      if has_had_beer and verdicts.size == 1 {
        clean_beer.increment(name)
        clean_beer.increment(cellar.recipe.steps[cellar.recipe.steps.size - 1].liquid)
      }
    }
  }

  // Every verdict comes up. Beer often goes unflagged through hoses and the second pump, and after
  // a wash that ends in water or in sanitizer.
  expect outcomes.size == 6
  for name in ["H1", "H2", "H3", "Q", "water", "sanitizer"] { expect clean_beer[name] > 20 }
}

test "after hours of cleaning liquids in any order, a pump's condition agrees with the model" {
  set_time_limit(120s)
  var washed = 0
  for seed in 0..1000 {
    var rng = random.new(seed)
    var cellar = random_cellar.generate(edit rng, has_doubt: false)
    cellar.log = [
      Line { verb: "close", operands: cellar.names_of("valve") },
      Line { verb: "open", operands: ["D"] },
      Line { verb: "start", operands: ["P"] },
    ]

    steps = cellar.recipe.steps
    for _ in 0..rng.below(30) {
      supply: List<Text> = ["{steps[rng.below(steps.size)].liquid}-out"]
      reading: List<Text> = ["P", random_cellar.pick(edit rng, ["59C", "80C", "80C"])]
      cellar.log += [
        Line { verb: "open", operands: supply },
        Line { verb: "temp", operands: reading, minutes: 1 + rng.below(3) },
        Line { verb: "temp", operands: reading },
        Line { verb: "close", operands: supply, minutes: rng.below(4) / 2 * rng.below(3) },
      ]
    }

    cellar.log.push(Line { verb: "stop", operands: ["P"] })
    result = cellar.audited()
    pump = cellar.history_in(result, "P")
    verdicts = cellar.recipe.expected(watch(cellar).seen["P"], cellar.log.sum(line => line.minutes))
    expect (seed, washing_model.actual(result, pump)) == (seed, verdicts)
    if not verdicts[0].has(:unwashed) { washed += 1 }
  }

  expect 200 < washed < 800
}

test "the report gives a break for just the unwashed sections that the model finds one for" {
  set_time_limit(120s)
  var breaks = 0
  for seed in 0..500 {
    var rng = random.new(seed)
    cellar = random_cellar.generate(edit rng, has_doubt: false)
    text = cellar.inputs().outcome().report
    endings = text.lines().filter(line => line.starts_with("  as the log ends: "))
    seen = watch(cellar).seen
    for index, name in cellar.section_names() {
      ending = endings[index]
      if ending.contains("unwashed") and cellar.recipe.latest_break(seen[name]) is some(minutes) {
        limit = cellar.recipe.pause
        expect ending.contains("; started over after a break of {minutes}m, limit {limit}m)")
        breaks += 1
      } else {
        expect not ending.contains("started over")
      }
    }
  }

  expect breaks > 50
}

// Returns the verdicts on the buffer tank, unless the model has no order for them.
fn check_with_balls(seed: Int, cellar: Cellar, result: Audit) -> List<List<washing_model.Fault>> {
  Watched { seen, shared } = watch(cellar)
  expect (seed, flagged_mixtures(result)) == (seed, mixtures(seen))
  end = cellar.log.sum(line => line.minutes)
  var on_buffer = List<List<washing_model.Fault>>()
  for index, name in cellar.section_names() {
    var verdicts = cellar.recipe.expected(seen[name], end)
    var found = washing_model.actual(result, result.histories[index])

    // How often a shared section is flagged depends on that order, but how it's left doesn't.
    if shared.has(name) {
      (found, verdicts) = (found.last_items(1), verdicts.last_items(1))
    }

    expect (seed, name, found) == (seed, name, verdicts)
    if name == "buffer" and not shared.has(name) { on_buffer = verdicts }
  }

  on_buffer
}

test "in cellars with spray balls, the flags and conditions agree with the model" {
  set_time_limit(120s)
  var outcomes = Set<List<Text>>(), clean_beer = 0
  for seed in 0..1500 {
    var rng = random.new(seed)
    cellar = random_cellar.generate(edit rng, has_doubt: false, has_balls: true)
    result = cellar.audited()
    verdicts = check_with_balls(seed, cellar, result)
    outcomes.extend(verdicts.map(verdict => washing_model.kind_of(verdict)))
    has_had_beer = cellar.history_in(result, "buffer").visits
      .any(visit => { result.operations[visit.operation].kind is :transfer })

    if verdicts.size == 1 and has_had_beer { clean_beer += 1 }
  }

  expect outcomes.size == 6 and clean_beer > 100
}

test "when a tank is topped up, the flags and conditions agree with the model" {
  set_time_limit(120s)
  var by_faults = Map<Int, Int>()
  for seed in 0..800 {
    var rng = random.new(seed)
    cellar = random_cellar.generate(edit rng, has_doubt: false, has_balls: true, has_top_ups: true)
    result = cellar.audited()
    if check_with_balls(seed, cellar, result).is_empty() { continue }
    for visit in cellar.history_in(result, "buffer").visits {
      if visit.is_top_up { by_faults.increment(visit.condition.faults.size) }
    }
  }

  // Top-ups often find the tank clean, and often with one fault or with two.
  for faults in 0..3 { expect by_faults[faults] > 50 }
}

test "a tank, and each pipe beside it, is washed just when the model finds a way through it" {
  set_time_limit(120s)
  var washed = Map<Text, Int>()
  for seed in 0..3000 {
    var rng = random.new(seed)
    cellar = random_cellar.rinsed_maze(edit rng)
    if check_with_balls(seed, cellar, cellar.audited()) == [[]] {
      washed.increment(cellar.log[1].verb)
    }
  }

  // It's often washed by passing through, and often by recirculating.
  expect washed["empty"] > 100 and washed["fill"] > 100
}

// Where flows meet like this, a tank may be judged again for reasons that the model doesn't have.
test "with any pipework and any log, each section ends as the model leaves it" {
  set_time_limit(120s)
  for seed in 0..1500 {
    var rng = random.new(seed)
    cellar = random_cellar.tangle(edit rng, has_doubt: false)
    result = cellar.audited()
    seen = watch(cellar).seen
    end = cellar.log.sum(line => line.minutes)
    for index, name in cellar.section_names() {
      expect (seed, name, washing_model.actual(result, result.histories[index]).last())
        == (seed, name, cellar.recipe.faults(seen[name], end))
    }
  }
}
