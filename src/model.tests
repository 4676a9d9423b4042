// Checks the whole audit against a slow model of the small cellar, on logs with no unknown valve.
// The model knows that one layout by heart, counts in minutes, and calls none of the real code.
import random
import ./inputs { Inputs }
import ./log_lines { Line }
import ./small_cellar
import ./washing_model { Fault, Recipe, Seen, Step }

const three_steps = Recipe {
  chemicals: [("caustic", 3)],
  steps: [
    Step { liquid: "water", minutes: 1 },
    Step { liquid: "caustic", minutes: 2, celsius: 70 },
    Step { liquid: "water", minutes: 2 },
  ],
  hold: 8,
  pause: 4,
}

fn watch(log: [Line], section: Str) -> List<Seen> {
  var seen = List<Seen>(), on = Set<Text>(), now = 0
  var transfers = Map<List<Text>, (Int, Int)>()  // For each beer, its transfer and when that ended.
  for index, line in log {
    if line.verb is "open" | "start" { on.extend(line.operands) }
    if line.verb is "close" | "stop" { on.retain(name => not line.operands.has(name)) }
    from = now
    now += line.minutes
    if not on.has("P") { continue }

    var liquids = List<Text>(), beers = List<Text>()
    if on.has("W") { liquids.push("water") }
    if on.has("C") { liquids.push("caustic") }
    for tank in ["1", "2"] {
      if on.has(tank) { beers.push(tank) }
    }

    var transfer: Int? = none
    if not beers.is_empty() {
      liquids.push("beer")
      id = if transfers.get(beers) is some((id, to)) and from - to <= three_steps.pause {
        id
      } else {
        index
      }

      transfers[beers] = (id, now)
      transfer = id
    }

    if liquids.is_empty() or (section == "branch" and not on.has("X")) { continue }
    by_branch = on.has("X") and (on.has("E") or on.has("U"))
    is_through = by_branch or (section == "main" and (on.has("D") or on.has("T")))
    seen.push(Seen {
      liquids,
      flow: if is_through { :through } else { :past_its_mouth },
      from,
      to: now,
      reading: if line.verb == "temp" { line.operands[1].trim_suffix("C").to_int() } else { none },
      transfer,
    })
  }

  seen
}

fn actual(log: [Line], section: Str) -> List<List<Fault>> {
  log_text = small_cellar.log_of("") + log_lines.text_of(log)
  given = Inputs(small_cellar.layout_text, three_steps.file_text(), log_text)
  result = given.audited()
  history = result.histories.first_where(
    history => given.layout.parts[history.section].name == section
  ) else panic("it's in the layout")
  washing_model.actual(result, history)
}

// Lines of a good wash and a transfer, each with the minutes that follow it.
const routine = """
  open D 0; open X 0; open E 0; open W 0; start P 1; open C 0; close W 0; temp P 70C 2; temp P 75C 0
  open W 0; close C 3; stop P 0; close W 0; close D 0; close E 5
  open 1 0; open T 0; start P 1; open U 1; stop P 0; close 1 0; close T 0; close U 0; close X 0
  """

const slips: List<Text> = [
  "open W", "open C", "open 1", "open 2", "open D", "close W", "close C", "close 1", "close 2",
  "close D", "close X", "close E", "temp P 69C", "temp P 80C", "stop P", "start P",
]

// Follows the routine three times, with lines dropped, added and delayed at random.
fn sloppy_log(seed: Int) -> List<Line> {
  var rng = random.new(seed), log = List<Line>(), is_running = false
  odds = 10 + rng.below(50)
  for step in "{routine.replace("\n", ";")};".repeat(3).split(';') {
    (action, some(minutes)) = step.trim().cut_last(' ') else continue
    var planned: List<(Text, Int)> = [(action, minutes.to_int() else panic("it's a number"))]
    if rng.below(odds) == 0 { planned[0].1 = rng.below(10) }
    if rng.below(odds) == 0 { planned.clear() }
    if rng.below(odds) == 0 { planned.push((slips[rng.below(slips.size)], rng.below(3))) }
    for (words, wait) in planned {
      next = log_lines.line(words, wait)
      if next.verb == (if is_running { "start" } else { "stop" }) { continue }
      if next.verb is "start" | "stop" { is_running = not is_running }
      log.push(next)
    }
  }

  log.push(log_lines.line("close W"))  // The log ends at its last line.
  log
}

test "the flags and the final conditions agree with the model" {
  set_time_limit(120s)
  var outcomes = Set<List<Text>>(), clean_logs = 0
  for seed in 0..3000 {
    log = sloppy_log(seed)
    for section in ["main", "branch"] {
      verdicts = three_steps.expected(watch(log, section), log.sum(line => line.minutes))
      expect (seed, actual(log, section)) == (seed, verdicts)
      outcomes.extend(verdicts.map(verdict => washing_model.kind_of(verdict)))
      if verdicts.size == 1 { clean_logs += 1 }
    }
  }

  // The logs are varied enough to bring up every verdict, and often pass without a flag.
  expect outcomes.size == 6 and clean_logs > 300
}
