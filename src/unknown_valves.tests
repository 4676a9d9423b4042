// An unknown valve never helps. Each log here is audited twice: as written, and with every
// `unknown` replaced by a position that the valve might really have had.
import random { Rng }
import ./audit { Audit }
import ./events
import ./layout as layouts
import ./recipe as recipes

const recipe_text = """
  rinse water
  chemical caustic rinse 2m
  step pre-rinse water 1m
  step hot-caustic caustic 2m 70C
  step final-rinse water 2m
  hold 8m
  pause 4m
  """

// A line of pipes from a pump, and a second pump that draws on the buffer tank.
const backbone = """
  tank mains water
  tank lye caustic
  tank FV beer
  tank buffer empty
  drain floor
  port a b c d e f g h
  valve W mains a
  valve C lye a
  valve B FV a
  pump P a b
  pipe one b c
  pipe two c d
  valve D d floor
  valve S buffer e
  pump Q e f
  pipe three f g
  valve E g floor
  """
const places: List<Text> = ["a", "b", "c", "d", "e", "f", "g", "h", "buffer", "floor", "lye"]
const extra_valves: List<Text> = ["V1", "V2", "V3", "V4", "V5"]
const valves: List<Text> = ["W", "C", "B", "D", "S", "E"] + extra_valves

fn pick(edit rng: Rng, names: [Text]) -> Text { names[rng.below(names.size)] }

// Joins the backbone up at random, which gives it branches, loops, bypasses and pumps in series.
fn random_layout(edit rng: Rng) -> Text {
  var text = copy backbone
  for valve in extra_valves {
    from = pick(edit rng, places[..8])
    to = pick(edit rng, places)
    text.add("\npipe to-{valve} {from} at-{valve}\nvalve {valve} at-{valve} {to}")
  }

  text
}

// A good wash and a transfer. A number is a wait in minutes.
const routine = "open D;open W;1;open C;close W;temp P 75C;2;temp P 75C;open W;close C;3;close W;4;"
  + "open B;1;close B;"

fn random_slip(edit rng: Rng) -> Text {
  match rng.below(10) {
    0..=3 => "unknown {pick(edit rng, valves)}"
    4 | 5 => "open {pick(edit rng, valves)}"
    6 => "close {pick(edit rng, valves)}"
    7 => "fill buffer {pick(edit rng, ["water", "caustic", "beer"])}"
    8 => "temp Q {pick(edit rng, ["60C", "80C"])}"
    else => "{rng.below(7)}"
  }
}

// Returns the log as written, and as it really was.
fn random_logs(edit rng: Rng) -> (Text, Text) {
  pumps = pick(edit rng, ["P", "P Q"])
  var actions: List<Text> = ["close {valves.join(" ")}", "start {pumps}"]
  steps = routine.repeat(2).split(';').list()
  for step in steps[..12 + rng.below(steps.size - 12)] {
    actions.push(step)
    if rng.below(6) == 0 { actions.push(random_slip(edit rng)) }
  }

  var written = "", real = "", now = Moment.epoch()
  for action in actions + ["stop {pumps}"] {
    if action.to_int() is some(minutes) {
      now += 1m * minutes
    } else {
      stamp =
        "1970-01-01 {(now.seconds() / 3600).zero_pad(2)}:{(now.seconds() / 60 % 60).zero_pad(2)}"
      written.add("{stamp} {action}\n")
      real.add("{stamp} {action.replace("unknown", pick(edit rng, ["open", "close"]))}\n")
    }
  }

  (written, real)
}

fn audited(layout_text: Str, log: Str) -> Audit {
  recipe = recipes.parse(recipe_text)
  layout = layouts.parse(layout_text, recipe)
  audit.of_log(layout, recipe, events.parse(log, layout, recipe))
}

fn flagged_sections(result: Audit, first_beer_only: Bool = false) -> Set<Int> {
  Set.of(result.flags.filter_map(flag => {
    :unclean(visit) = flag.hazard else return none
    if first_beer_only and visit.condition.last_transfer is not none { return none }
    Int(visit.section)
  }))
}

test "a section that's called clean is clean however the unknown valves stood" {
  set_time_limit(120s)
  var clean_despite_doubt = 0
  for seed in 0..4000 {
    var rng = random.new(seed)
    layout = random_layout(edit rng)
    (written_log, real_log) = random_logs(edit rng)
    written = audited(layout, written_log)
    real = audited(layout, real_log)
    for index, history in written.histories {
      if not history.condition.faults.is_empty() { continue }
      truth = real.histories[index].condition
      expect (seed, truth.faults) == (seed, [])
      expect truth.washed_at is some(real_time)
        and history.condition.washed_at is some(time)
        and real_time >= time
      if written.runs.any(run => not run.flow.unknown_valves.is_empty()) {
        clean_despite_doubt += 1
      }
    }

    // Nor does the doubt hide beer that should have been flagged. It can make two transfers look
    // like one, and then there's a warning.
    is_warned = written.warnings.any(warning => warning.problem is :beer_in_doubt(_))
    hidden =
      flagged_sections(real, first_beer_only: is_warned).difference(flagged_sections(written))
    expect (seed, hidden.size) == (seed, 0)
  }

  expect clean_despite_doubt > 100
}
