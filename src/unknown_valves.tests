// An unknown valve never helps. Each log here is audited twice: as written, and with every
// `unknown` replaced by a position that the valve might really have had.
import random { Rng }
import ./audit { Audit }
import ./flows { Flow }
import ./inputs { Inputs }
import ./log_lines { Line }
import ./random_cellar { Cellar, pick }
import ./recipe { Liquid }

const recipe_text = """
  rinse water
  chemical caustic rinse 2m
  step pre-rinse water 1m
  step hot-caustic caustic 2m 70C
  step final-rinse water 2m
  hold 8m
  pause 4m
  """

// A line of pipes from a pump, and a second pump that draws on the buffer tank.
const backbone = """
  tank mains water
  tank lye caustic
  tank FV beer
  tank buffer empty
  drain floor
  port a b c d e f g h
  valve W mains a
  valve C lye a
  valve B FV a
  pump P a b
  pipe one b c
  pipe two c d
  valve D d floor
  valve S buffer e
  pump Q e f
  pipe three f g
  valve E g floor
  """
const places: List<Text> = ["a", "b", "c", "d", "e", "f", "g", "h", "buffer", "floor", "lye"]
const extra_valves: List<Text> = ["V1", "V2", "V3", "V4", "V5"]
const valves: List<Text> = ["W", "C", "B", "D", "S", "E"] + extra_valves

// Joins the backbone up at random, which gives it branches, loops, bypasses and pumps in series.
fn random_layout(edit rng: Rng) -> Text {
  var text = copy backbone
  for valve in extra_valves {
    from = pick(edit rng, places[..8])
    to = pick(edit rng, places)
    text.add("\npipe to-{valve} {from} at-{valve}\nvalve {valve} at-{valve} {to}")
  }

  text
}

// A good wash and a transfer. A number is a wait in minutes.
const routine = "open D;open W;1;open C;close W;temp P 75C;2;temp P 75C;open W;close C;3;close W;4;"
  + "open B;1;close B;"

fn random_slip(edit rng: Rng) -> Text {
  match rng.below(10) {
    0..=3 => "unknown {pick(edit rng, valves)}"
    4 | 5 => "open {pick(edit rng, valves)}"
    6 => "close {pick(edit rng, valves)}"
    7 => "fill buffer {pick(edit rng, ["water", "caustic", "beer"])}"
    8 => "temp Q {pick(edit rng, ["60C", "80C"])}"
    else => "{rng.below(7)}"
  }
}

// Returns the log as written, and as it really was.
fn random_logs(edit rng: Rng) -> (Text, Text) {
  pumps = pick(edit rng, ["P", "P Q"])
  var actions: List<Text> = ["close {valves.join(" ")}", "start {pumps}"]
  steps = routine.repeat(2).split(';').list()
  for step in steps[..12 + rng.below(steps.size - 12)] {
    actions.push(step)
    if rng.below(6) == 0 { actions.push(random_slip(edit rng)) }
  }

  var written = "", real = "", now = Moment.epoch()
  for action in actions + ["stop {pumps}"] {
    if action.to_int() is some(minutes) {
      now += 1m * minutes
    } else {
      stamp =
        "1970-01-01 {(now.seconds() / 3600).zero_pad(2)}:{(now.seconds() / 60 % 60).zero_pad(2)}"
      written.add("{stamp} {action}\n")
      real.add("{stamp} {action.replace("unknown", pick(edit rng, ["open", "close"]))}\n")
    }
  }

  (written, real)
}

fn flagged_sections(result: Audit, first_beer_only: Bool = false) -> Set<Int> {
  Set.of(result.flags.filter_map(flag => {
    :unclean(visit) = flag.hazard else return none
    if first_beer_only and visit.condition.last_transfer is not none { return none }
    Int(visit.section)
  }))
}

// Returns the positions of the histories that end clean, though some flow was in doubt.
fn check_doubt_never_helps(seed: Int, written: Audit, real: Audit) -> List<Int> {
  var clean_despite_doubt = List<Int>()
  for index, history in written.histories {
    if not history.condition.faults.is_empty() { continue }
    truth = real.histories[index].condition
    expect (seed, truth.faults) == (seed, [])
    expect truth.washed_at is some(real_time)
      and history.condition.washed_at is some(time)
      and real_time >= time
    if written.runs.any(run => not run.flow.unknown_valves.is_empty()) {
      clean_despite_doubt.push(index)
    }
  }

  // Nor does the doubt hide beer that should have been flagged. These valves may move in the middle
  // of a flow, which can make two transfers look like one, and then there's a warning.
  is_warned = written.warnings.any(warning => warning.problem is :beer_in_doubt(_))
  hidden = flagged_sections(real, first_beer_only: is_warned).difference(flagged_sections(written))
  expect (seed, hidden.size) == (seed, 0)
  expect real.flags.is_empty() or not written.is_all_clear()
  clean_despite_doubt
}

test "a section that's called clean is clean however the unknown valves stood" {
  set_time_limit(120s)
  var clean_despite_doubt = 0
  for seed in 0..4000 {
    var rng = random.new(seed)
    layout = random_layout(edit rng)
    (written_log, real_log) = random_logs(edit rng)
    written = Inputs(layout, recipe_text, written_log).audited()
    clean_despite_doubt += check_doubt_never_helps(
      seed,
      written,
      Inputs(layout, recipe_text, real_log).audited(),
    ).size
  }

  expect clean_despite_doubt > 100
}

// Gives each valve a position wherever the log doesn't, and moves it now and then while it's
// unknown.
fn as_it_really_was(edit rng: Rng, written: Cellar) -> Cellar {
  var log = List<Line>(), in_doubt = written.names_of("valve")
  for valve in in_doubt { log.push(random_position(edit rng, valve)) }
  for line in written.log {
    if line.verb is "open" | "close" { in_doubt.retain(valve => not line.operands.has(valve)) }
    if line.verb == "unknown" {
      in_doubt.push_unique(line.operands[0])
      log.push(random_position(edit rng, line.operands[0]))
    } else {
      log.push(Line { ..line, minutes: 0 })
    }

    if not in_doubt.is_empty() and rng.below(10) == 0 {
      log.push(random_position(edit rng, pick(edit rng, in_doubt)))
    }

    log[log.size - 1].minutes = line.minutes
  }

  Cellar { ..written, log }
}

fn random_position(edit rng: Rng, valve: Text) -> Line {
  Line { verb: pick(edit rng, ["open", "close"]), operands: [valve] }
}

test "the same goes for hoses, any recipe, and valves that the log never mentions" {
  set_time_limit(120s)
  var clean_hoses = 0, clean_beside_unmentioned = 0
  for seed in 0..3000 {
    var rng = random.new(seed)
    cellar = random_cellar.generate(edit rng, has_doubt: true)
    real = as_it_really_was(edit rng, cellar).audited()
    clean = check_doubt_never_helps(seed, cellar.audited(), real)
    if clean.any(index => index < random_cellar.hoses.size) { clean_hoses += 1 }
    mentioned = cellar.log.flat_map(line => line.operands)
    if not clean.is_empty() and not cellar.names_of("valve").all(valve => mentioned.has(valve)) {
      clean_beside_unmentioned += 1
    }
  }

  expect clean_hoses > 30 and clean_beside_unmentioned > 30
}

// When beer was filled into an unclean tank.
fn unclean_fills(result: Audit) -> List<Moment> {
  result.warnings
    .filter(warning => warning.problem is :unclean_fill(_, _))
    .map(warning => warning.at)
}

test "and for checked tanks" {
  set_time_limit(120s)
  var clean_tanks = 0
  for seed in 0..2000 {
    var rng = random.new(seed)
    cellar = random_cellar.generate(edit rng, has_doubt: true, has_balls: true)
    real = as_it_really_was(edit rng, cellar).audited()
    written = cellar.audited()
    clean = check_doubt_never_helps(seed, written, real)
    expect unclean_fills(real).all(at => unclean_fills(written).has(at))
    if clean.any(index => cellar.section_names()[index] == "buffer") { clean_tanks += 1 }
  }

  expect clean_tanks > 5
}

test "a top-up that finds a tank clean would however the unknown valves stood" {
  set_time_limit(120s)
  var clean_despite_doubt = 0
  for seed in 0..1500 {
    var rng = random.new(seed)
    cellar = random_cellar.generate(edit rng, has_doubt: true, has_balls: true, has_top_ups: true)
    real = as_it_really_was(edit rng, cellar).audited()
    written = cellar.audited()
    _ = check_doubt_never_helps(seed, written, real)
    for visit in cellar.history_in(written, "buffer").visits {
      if not visit.is_top_up or not visit.condition.faults.is_empty() or visit.from == visit.to {
        continue
      }

      truths = cellar.history_in(real, "buffer").visits.filter(truth => {
        truth.reach is not :dead_end and visit.from <= truth.from < truth.to <= visit.to
      })

      expect (seed, truths.flat_map(truth => truth.condition.faults)) == (seed, [])
      if written.runs[..visit.first_run + 1].any(run => not run.flow.unknown_valves.is_empty()) {
        clean_despite_doubt += 1
      }
    }
  }

  expect clean_despite_doubt > 20
}

// The flows as the log ends.
fn last_flows(cellar: Cellar) -> List<Flow> { flows.trace(cellar.inputs().last_cellar()) }

// Each section's reach, with the liquids that may have got to it.
fn by_section(traced: [Flow]) -> Map<Int, (flows.Reach, List<Liquid>)> {
  Map.of_pairs(traced.flat_map(flow => {
    flow.sections.map(reached => (Int(reached.section), (reached.reach, copy flow.liquids)))
  }))
}

test "a route holds for every way that its unknown valves could stand" {
  set_time_limit(120s)
  var certain_despite_doubt = 0
  for seed in 0..1000 {
    var rng = random.new(seed)
    var cellar = random_cellar.generate(edit rng, has_doubt: false)
    cellar.log.truncate(1 + rng.below(cellar.log.size))
    in_doubt = List.filled_by(3, _ => pick(edit rng, cellar.names_of("valve")))
    unknown = Line { verb: "unknown", operands: in_doubt }
    written = by_section(last_flows(Cellar { ..cellar, log: cellar.log + [unknown] }))
    if written.any((_, seen) => seen.0 is :through) { certain_despite_doubt += 1 }
    for positions in 0..8 {
      settings = List.filled_by(3, n => {
        Line {
          verb: if ((positions >> n) & 1) == 1 { "open" } else { "close" },
          operands: [in_doubt[n]],
        }
      })

      real = by_section(last_flows(Cellar { ..cellar, log: cellar.log + settings }))
      for section, (reach, _) in written {
        if reach is :through { expect (seed, real[section].0) == (seed, :through) }
      }

      for section, (reach, liquids) in real {
        expect liquids.all(liquid => written[section].1.has(liquid))
        if reach is not :dead_end { expect (seed, written[section].0) != (seed, :dead_end) }
      }
    }
  }

  expect certain_despite_doubt > 100
}

test "a section that ends clean, or rinsed, does so for any pipework however its valves stood" {
  set_time_limit(120s)
  for seed in 0..1000 {
    var rng = random.new(seed)
    cellar = random_cellar.tangle(edit rng, has_doubt: true, pump_count: 3)
    real = as_it_really_was(edit rng, cellar).audited()
    for index, history in cellar.audited().histories {
      missed = real.histories[index].condition.faults.filter(truth => {
        is_found =
          history.condition.faults.any(fault => (fault is :unrinsed(_)) == (truth is :unrinsed(_)))
        not is_found
      })

      expect (seed, missed) == (seed, [])
    }
  }
}
