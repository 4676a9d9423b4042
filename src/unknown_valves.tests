// An unknown valve never helps. Each log here is audited twice: as written, and with every
// `unknown` replaced by a position that the valve might really have had.
import random { Rng }
import ./audit { Audit }
import ./flows { Flow }
import ./log_lines { Line }
import ./random_cellar { Cellar, pick }
import ./recipe { Liquid }

// Gives each valve a position wherever the log doesn't, and moves it now and then while it's
// unknown.
fn as_it_really_was(edit rng: Rng, written: Cellar) -> Cellar {
  var log = List<Line>(), in_doubt = written.names_of("valve")
  for valve in in_doubt { log.push(random_position(edit rng, valve)) }
  for line in written.log {
    if line.verb is "open" | "close" { in_doubt.retain(valve => not line.operands.has(valve)) }
    if line.verb == "unknown" {
      in_doubt.push_unique(line.operands[0])
      log.push(random_position(edit rng, line.operands[0]))
    } else {
      log.push(Line { ..line, minutes: 0 })
    }

    if not in_doubt.is_empty() and rng.below(10) == 0 {
      log.push(random_position(edit rng, pick(edit rng, in_doubt)))
    }

    log[log.size - 1].minutes = line.minutes
  }

  Cellar { ..written, log }
}

fn random_position(edit rng: Rng, valve: Text) -> Line {
  Line { verb: pick(edit rng, ["open", "close"]), operands: [valve] }
}

fn flagged_sections(result: Audit, first_beer_only: Bool = false) -> Set<Int> {
  Set.of(result.flags.filter_map(flag => {
    :unclean(visit) = flag.hazard else return none
    if first_beer_only and visit.condition.last_transfer is not none { return none }
    Int(visit.section)
  }))
}

// Returns the positions of the histories that end clean, though some flow was in doubt.
fn check_doubt_never_helps(seed: Int, written: Audit, real: Audit) -> List<Int> {
  var clean_despite_doubt = List<Int>()
  for index, history in written.histories {
    if not history.condition.faults.is_empty() { continue }
    truth = real.histories[index].condition
    expect (seed, truth.faults) == (seed, [])
    expect truth.washed_at is some(real_time)
      and history.condition.washed_at is some(time)
      and real_time >= time
    if written.runs.any(run => not run.flow.unknown_valves.is_empty()) {
      clean_despite_doubt.push(index)
    }
  }

  // Nor does the doubt hide beer that should have been flagged. These valves may move in the middle
  // of a flow, which can make two transfers look like one, and then there's a warning.
  is_warned = written.warnings.any(warning => warning.problem is :beer_in_doubt(_))
  hidden = flagged_sections(real, first_beer_only: is_warned).difference(flagged_sections(written))
  expect (seed, hidden.size) == (seed, 0)
  expect real.flags.is_empty() or not written.is_all_clear()
  clean_despite_doubt
}

test "a section that's called clean is clean however the unknown valves stood" {
  set_time_limit(120s)
  var clean_despite_doubt = 0
  for seed in 0..4000 {
    var rng = random.new(seed)
    cellar = random_cellar.nonstop(edit rng)
    real = as_it_really_was(edit rng, cellar).audited()
    clean_despite_doubt += check_doubt_never_helps(seed, cellar.audited(), real).size
  }

  expect clean_despite_doubt > 100
}

test "an unknown valve never helps with hoses, any recipe, or valves that the log never mentions" {
  set_time_limit(120s)
  var clean_hoses = 0, clean_beside_unmentioned = 0
  for seed in 0..3000 {
    var rng = random.new(seed)
    cellar = random_cellar.generate(edit rng, has_doubt: true)
    real = as_it_really_was(edit rng, cellar).audited()
    clean = check_doubt_never_helps(seed, cellar.audited(), real)
    if clean.any(index => index < random_cellar.hoses.size) { clean_hoses += 1 }
    mentioned = cellar.log.flat_map(line => line.operands)
    if not clean.is_empty() and not cellar.names_of("valve").all(valve => mentioned.has(valve)) {
      clean_beside_unmentioned += 1
    }
  }

  expect clean_hoses > 30 and clean_beside_unmentioned > 30
}

// When beer was filled into an unclean tank.
fn unclean_fills(result: Audit) -> List<Moment> {
  result.warnings
    .filter(warning => warning.problem is :unclean_fill(_, _))
    .map(warning => warning.at)
}

test "an unknown valve never helps a checked tank, or hides the warning for a fill" {
  set_time_limit(120s)
  var clean_tanks = 0
  for seed in 0..2000 {
    var rng = random.new(seed)
    cellar = random_cellar.generate(edit rng, has_doubt: true, has_balls: true)
    real = as_it_really_was(edit rng, cellar).audited()
    written = cellar.audited()
    clean = check_doubt_never_helps(seed, written, real)
    expect unclean_fills(real).all(at => unclean_fills(written).has(at))
    if clean.any(index => cellar.section_names()[index] == "buffer") { clean_tanks += 1 }
  }

  expect clean_tanks > 5
}

test "a top-up that finds a tank clean would however the unknown valves stood" {
  set_time_limit(120s)
  var clean_despite_doubt = 0
  for seed in 0..1500 {
    var rng = random.new(seed)
    cellar = random_cellar.generate(edit rng, has_doubt: true, has_balls: true, has_top_ups: true)
    real = as_it_really_was(edit rng, cellar).audited()
    written = cellar.audited()
    _ = check_doubt_never_helps(seed, written, real)
    for visit in cellar.history_in(written, "buffer").visits {
      if not visit.is_top_up or not visit.condition.faults.is_empty() or visit.from == visit.to {
        continue
      }

      truths = cellar.history_in(real, "buffer").visits.filter(truth => {
        truth.reach is not :dead_end and visit.from <= truth.from < truth.to <= visit.to
      })

      expect (seed, truths.flat_map(truth => truth.condition.faults)) == (seed, [])
      if written.runs[..visit.first_run + 1].any(run => not run.flow.unknown_valves.is_empty()) {
        clean_despite_doubt += 1
      }
    }
  }

  expect clean_despite_doubt > 20
}

// The flows as the log ends.
fn last_flows(cellar: Cellar) -> List<Flow> { flows.trace(cellar.inputs().last_cellar()) }

// Each section's reach, with the liquids that may have got to it.
fn by_section(traced: [Flow]) -> Map<Int, (flows.Reach, List<Liquid>)> {
  Map.of_pairs(traced.flat_map(flow => {
    flow.sections.map(reached => (Int(reached.section), (reached.reach, copy flow.liquids)))
  }))
}

test "a route holds for every way that its unknown valves could stand" {
  set_time_limit(120s)
  var certain_despite_doubt = 0
  for seed in 0..1000 {
    var rng = random.new(seed)
    var cellar = random_cellar.generate(edit rng, has_doubt: false)
    cellar.log.truncate(1 + rng.below(cellar.log.size))
    in_doubt = List.filled_by(3, _ => pick(edit rng, cellar.names_of("valve")))
    unknown = Line { verb: "unknown", operands: in_doubt }
    written = by_section(last_flows(Cellar { ..cellar, log: cellar.log + [unknown] }))
    if written.any((_, seen) => seen.0 is :through) { certain_despite_doubt += 1 }
    for positions in 0..8 {
      settings = List.filled_by(3, n => {
        Line {
          verb: if ((positions >> n) & 1) == 1 { "open" } else { "close" },
          operands: [in_doubt[n]],
        }
      })

      real = by_section(last_flows(Cellar { ..cellar, log: cellar.log + settings }))
      for section, (reach, _) in written {
        if reach is :through { expect (seed, real[section].0) == (seed, :through) }
      }

      for section, (reach, liquids) in real {
        expect liquids.all(liquid => written[section].1.has(liquid))
        if reach is not :dead_end { expect (seed, written[section].0) != (seed, :dead_end) }
      }
    }
  }

  expect certain_despite_doubt > 100
}

test "a section that ends clean, or rinsed, does so for any pipework however its valves stood" {
  set_time_limit(120s)
  for seed in 0..1000 {
    var rng = random.new(seed)
    cellar = random_cellar.tangle(edit rng, has_doubt: true, pump_count: 3)
    real = as_it_really_was(edit rng, cellar).audited()
    for index, history in cellar.audited().histories {
      missed = real.histories[index].condition.faults.filter(truth => {
        is_found =
          history.condition.faults.any(fault => (fault is :unrinsed(_)) == (truth is :unrinsed(_)))
        not is_found
      })

      expect (seed, missed) == (seed, [])
    }
  }
}
