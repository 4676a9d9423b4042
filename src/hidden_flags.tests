// An unknown valve never hides a flag. Each log here moves beer about a freshly washed cellar, and
// is audited twice: as written, and with the positions that its valves really had. A valve may move
// whenever it isn't part of a flow.
import random { Rng }
import ./audit { Audit }
import ./events
import ./flows
import ./histories { Visit }
import ./inputs { Inputs }
import ./layout { PartId }
import ./random_cellar { pick }
import ./small_cellar

const recipe_text = """
  rinse water
  chemical caustic rinse 1m
  step rinse water 1m
  hold 6m
  pause 2m
  """

const pumps: List<Text> = ["P", "Q"]
const sources: List<Text> = ["FV1", "FV2", "BBT1", "BBT2", "lye"]

fn destinations(has_balls: Bool) -> List<Text> {
  if has_balls { ["BBT1", "BBT2", "floor", "top1", "top2"] } else { ["BBT1", "BBT2", "floor"] }
}

// Each pump can draw on any source, and send to any destination, by a valve and a pipe of its own.
// The two lines can be joined before the pumps, or after them.
fn layout_text(has_balls: Bool) -> Text {
  var text = "tank FV1 beer\ntank FV2 beer\ntank BBT1 empty\ntank BBT2 empty\ntank lye caustic\n"
  text.add("drain floor\nvalve before P-in Q-in\nvalve after P-out Q-out\n")
  if has_balls { text.add("ball top1 BBT1\nball top2 BBT2\n") }
  for pump in pumps {
    text.add("pump {pump} {pump}-in {pump}-out\n")
    for tank in sources {
      name = "{tank}>{pump}"
      text.add("valve {name} {tank} {name}\npipe pipe-{name} {name} {pump}-in\n")
    }

    for vessel in destinations(has_balls) {
      name = "{pump}>{vessel}"
      text.add("pipe pipe-{name} {pump}-out {name}\nvalve {name} {name} {vessel}\n")
    }
  }

  text
}

fn valves_of(pump: Str, has_balls: Bool) -> List<Text> {
  sources.map(tank => "{tank}>{pump}") + destinations(has_balls).map(vessel => "{pump}>{vessel}")
}

// Rinses every pipe, and leaves the tanks as they were and the valves closed.
fn wash(has_balls: Bool) -> Text {
  valves = pumps.flat_map(pump => valves_of(pump, has_balls)).join(" ")
  water = sources.map(tank => "fill {tank} water").join("; ")
  """
    05:59 close before after; {water}; open {valves}; start P Q
    06:00 stop P Q; close {valves}
    06:00 fill FV1 beer; fill FV2 beer; empty BBT1; empty BBT2; fill lye caustic

    """
}

// P fills a tank that Q draws on, or each pump has a beer of its own.
const in_series: List<Text> = ["FV1>P", "P>BBT1", "BBT1>Q", "Q>floor"]
const side_by_side: List<Text> = ["FV1>P", "P>BBT1", "FV2>Q", "Q>BBT2"]

// P sprays the tank that Q drains, with caustic or with whatever FV2 holds.
const sprayed: List<Text> = ["lye>P", "FV2>P", "P>top1", "BBT1>Q", "Q>floor"]

// Lines such as "06:02 unknown FV1>P". Each log keeps to a few valves, so that its flows recur.
fn random_lines(edit rng: Rng, has_balls: Bool) -> List<Text> {
  var usual = if rng.below(2) == 0 { in_series } else { side_by_side }
  if has_balls and rng.below(2) == 0 { usual = sprayed }
  var valves = usual.filter(_ => rng.below(4) > 0) + [pick(edit rng, ["before", "after"])]
  for _ in 0..3 {
    valves.push(pick(edit rng, valves_of(pick(edit rng, pumps), has_balls)))
  }

  var lines = valves.map(valve => "06:00 {pick(edit rng, ["open", "open", "close"])} {valve}")
  if rng.below(if has_balls { 6 } else { 2 }) == 0 { lines.push("06:00 fill BBT1 beer") }
  if usual == sprayed { lines.push("06:00 fill FV2 water") }
  if usual != side_by_side { lines.push("06:00 unknown {pick(edit rng, usual)}") }

  var running = Set<Text>(), minute = 0
  for _ in 0..4 + rng.below(12) {
    minute += rng.below(3)
    pump = pick(edit rng, pumps)
    action = match rng.below(16) {
      0 | 1 => "unknown {pick(edit rng, valves)}"
      2..=5 => "{pick(edit rng, ["open", "close"])} {pick(edit rng, valves)}"
      6 => pick(edit rng, ["fill BBT1 beer", "fill FV1 beer", "empty BBT1"])
      7 | 8 if has_balls and running.is_empty() => {
        running.extend(pumps)
        "start P Q"
      }
      else => if running.swap_remove(pump) {
        "stop {pump}"
      } else {
        running.extend([pump])
        "start {pump}"
      }
    }

    lines.push("06:{minute.zero_pad(2)} {action}")
  }

  lines
}

// Before each line, every unknown valve that isn't part of a flow takes a new position.
fn as_it_really_was(edit rng: Rng, washed: Inputs, lines: [Text]) -> List<Text> {
  Inputs { layout, recipe, .. } = washed
  var real = List<Text>(), state = washed.last_cellar()
  for line in lines {
    time = line.cut(' ').0
    in_a_flow = flows.trace(state).flat_map(flow => flow.unknown_valves)
    for id: PartId, part in layout.parts {
      if state.position(id) is :unknown and not in_a_flow.has(id) {
        real.push("{time} {pick(edit rng, ["open", "close"])} {part.name}")
      }
    }

    state.apply(events.parse(small_cellar.dated(line), layout, recipe)[0])
    if in_a_flow.any(id => line == "{time} unknown {layout.parts[id].name}") {
      real.push("{time} temp P 20C")  // The valve stays as it is, and this only keeps the time.
    } else {
      real.push(line.replace("unknown", pick(edit rng, ["open", "close"])))
    }
  }

  real
}

// `washed` is the cellar, with the lines of its wash.
fn audited(washed: Inputs, lines: [Text]) -> Audit {
  washed.with_log(small_cellar.dated(wash(washed.layout.has_balls) + lines.join("\n"))).audited()
}

fn flagged_visits(result: Audit) -> List<Visit> {
  result.flags.filter_map(flag => {
    :unclean(visit) = flag.hazard else return none
    copy visit
  })
}

// Returns how many logs had no flag, though beer was pumped beside an unknown valve.
fn check_no_flag_is_hidden(seeds: Int, has_balls: Bool) -> Int {
  washed = Inputs(layout_text(has_balls), recipe_text, small_cellar.dated(wash(has_balls)))
  layout = washed.layout
  var unflagged_beside_doubt = 0
  for seed in 0..seeds {
    var rng = random.new(seed)
    lines = random_lines(edit rng, has_balls)
    written = audited(washed, lines)
    flagged = flagged_visits(written)
    real_lines = as_it_really_was(edit rng, washed, lines)
    real = audited(washed, real_lines)
    hidden = flagged_visits(real).filter(truth => {
      not flagged.any(visit => {
        visit.section == truth.section and visit.from <= truth.to and truth.from <= visit.to
      })
    })

    expect (seed, hidden.map(visit => copy layout.parts[visit.section].name)) == (seed, [])
    for at, history in written.histories {
      if history.condition.faults.is_empty() {
        expect (seed, real.histories[at].condition.faults) == (seed, [])
      }
    }

    has_doubt = written.warnings.any(warning => warning.problem is :beer_in_doubt(_))
    if has_doubt and flagged.is_empty() { unflagged_beside_doubt += 1 }
  }

  unflagged_beside_doubt
}

test "beer that would be flagged for some way that the valves stood is flagged there and then" {
  set_time_limit(120s)

  // It isn't that all beer near an unknown valve is flagged.
  expect check_no_flag_is_hidden(12_000, has_balls: false) > 500
}

test "an unknown valve hides no flag on beer that goes into a checked tank, or follows its wash" {
  set_time_limit(120s)
  expect check_no_flag_is_hidden(5000, has_balls: true) > 100
}
