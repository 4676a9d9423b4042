// Checks the whole audit against a slow model of the small cellar, on logs with no unknown valve.
// The model knows that one layout by heart, counts in minutes, and calls none of the real code.
import random
import ./audit
import ./events
import ./layout as layouts
import ./recipe as recipes
import ./small_cellar

const recipe_text = """
  rinse water
  chemical caustic rinse 3m
  step pre-rinse water 1m
  step hot-caustic caustic 2m 70C
  step final-rinse water 2m
  hold 8m
  pause 4m
  """
const recipe_minutes: List<Text> = ["water", "hot caustic", "hot caustic", "water", "water"]
const rinse_minutes = 3
const hold_minutes = 8
const pause_minutes = 4

// One line of a log. Nothing changes for `minutes` after it.
data Line { verb: Text, operand: Text, minutes: Int }

// What one section saw from one line until the next. `reading` was taken at its start.
data Seen {
  liquids: List<Text>,
  is_through: Bool,
  from: Int,
  to: Int,
  reading: Int?,
  transfer: Int?,
}

fn Seen.is_flush_of(self, liquid: Str) -> Bool { @is_through and @liquids == [liquid] }

fn Seen.is_flush(self) -> Bool { @is_flush_of("water") or @is_flush_of("caustic") }

fn watch(log: [Line], section: Str) -> List<Seen> {
  var seen = List<Seen>(), on = Set<Text>(), now = 0
  var transfers = Map<List<Text>, (Int, Int)>()  // For each beer, its transfer and when that ended.
  for index, line in log {
    if line.verb is "open" | "start" { _ = on.add(line.operand) }
    if line.verb is "close" | "stop" { on.retain(name => name != line.operand) }
    from = now
    now += line.minutes
    if not on.has("P") { continue }

    var liquids = List<Text>(), beers = List<Text>()
    if on.has("W") { liquids.push("water") }
    if on.has("C") { liquids.push("caustic") }
    for tank in ["1", "2"] {
      if on.has(tank) { beers.push(tank) }
    }

    var transfer: Int? = none
    if not beers.is_empty() {
      liquids.push("beer")
      id = if transfers.get(beers) is some((id, to)) and from - to <= pause_minutes {
        id
      } else {
        index
      }

      transfers[beers] = (id, now)
      transfer = id
    }

    if liquids.is_empty() or (section == "branch" and not on.has("X")) { continue }
    by_branch = on.has("X") and (on.has("E") or on.has("U"))
    is_through = by_branch or (section == "main" and (on.has("D") or on.has("T")))
    reading = line.operand.trim_prefix("P ").trim_suffix("C").to_int()
    seen.push(Seen {
      liquids,
      is_through,
      from,
      to: now,
      reading: if line.verb == "temp" { reading } else { none },
      transfer,
    })
  }

  seen
}

// Whether caustic flowed without a break from a hot reading before this entry to one after it.
fn is_hot(seen: [Seen], at: Int) -> Bool {
  first = seen[..at + 1].find_last_where(entry => entry.reading is not none) else return false
  offset = seen[at + 1..].find_where(entry => entry.reading is not none) else return false
  span = seen[first..at + offset + 2]
  for i in 1..span.size {
    if span[i - 1].to != span[i].from { return false }
  }

  span.all(entry => entry.is_flush_of("caustic") and (entry.reading else 70) >= 70)
}

// Whether the recipe's minutes can be found in order, going back from this entry.
fn wash_ends_at(seen: [Seen], last: Int) -> Bool {
  if not seen[last].is_flush_of("water") { return false }
  var wanted = copy recipe_minutes, later = seen[last].from
  for at in reverse 0..last + 1 {
    entry = seen[at]
    if entry.liquids.has("beer") { break }
    if not entry.is_flush() { continue }
    if later - entry.to > pause_minutes { break }
    later = entry.from
    kind = if is_hot(seen, at) { "hot caustic" } else { entry.liquids[0] }
    for _ in entry.from..entry.to {
      if wanted.last() == kind { _ = wanted.pop() }
    }
  }

  wanted.is_empty()
}

fn faults(seen: [Seen], now: Int) -> List<Text> {
  var washed_at: Int? = none
  for at, entry in seen {
    if entry.liquids.has("beer") { washed_at = none }
    if wash_ends_at(seen, at) { washed_at = entry.to }
  }

  var found = List<Text>()
  if washed_at is none { found.push("unwashed") }
  if washed_at is some(at) and now - at > hold_minutes { found.push("stood") }
  if seen.find_last_where(entry => entry.liquids.has("caustic")) is some(at) {
    rinses = seen[at..].filter(entry => entry.is_flush_of("water"))
    if rinses.sum(entry => entry.to - entry.from) < rinse_minutes { found.push("unrinsed") }
  }

  found
}

// The faults that each flagged transfer met, and then those that the section is left with.
fn expected(log: [Line], section: Str) -> List<List<Text>> {
  seen = watch(log, section)
  var verdicts = List<List<Text>>(), start = 0
  for stretch in seen.chunks_by(entry => entry.transfer) {
    if stretch.first_where(entry => entry.is_through and entry.transfer is not none)
        is some(first) {
      found = faults(seen[..start], first.from)
      if not found.is_empty() { verdicts.push(found) }
    }

    start += stretch.size
  }

  verdicts + [faults(seen, log.sum(line => line.minutes))]
}

fn actual(log: [Line], section: Str) -> List<List<Text>> {
  var text = "", now = 0
  for line in log {
    text.add("{(now / 60).zero_pad(2)}:{(now % 60).zero_pad(2)} {line.verb} {line.operand}\n")
    now += line.minutes
  }

  recipe = recipes.parse(recipe_text)
  layout = layouts.parse(small_cellar.layout_text, recipe)
  result = audit.of_log(layout, recipe, events.parse(small_cellar.log_of(text), layout, recipe))
  history = result.histories.first_where(history => layout.parts[history.section].name == section)
    else panic("it's in the layout")
  flagged = result.flags.filter_map(flag => {
    :unclean(visit) = flag.hazard else return none
    history.visits.find(visit)
  })

  // Flags are grouped by transfer, and one that's resumed can have visits after a later one's.
  conditions = flagged.sorted().map(at => history.visits[at].condition) + [history.condition]
  conditions.map(condition => condition.faults.map(fault => match fault {
    :unwashed => "unwashed"
    :unrinsed(_) => "unrinsed"
    :stood(_) => "stood"
  }))
}

// Lines of a good wash and a transfer, each with the minutes that follow it.
const routine = """
  open D 0; open X 0; open E 0; open W 0; start P 1; open C 0; close W 0; temp P 70C 2; temp P 75C 0
  open W 0; close C 3; stop P 0; close W 0; close D 0; close E 5
  open 1 0; open T 0; start P 1; open U 1; stop P 0; close 1 0; close T 0; close U 0; close X 0
  """

const slips: List<Text> = [
  "open W", "open C", "open 1", "open 2", "open D", "close W", "close C", "close 1", "close 2",
  "close D", "close X", "close E", "temp P 69C", "temp P 80C", "stop P", "start P",
]

// Follows the routine three times, with lines dropped, added and delayed at random.
fn sloppy_log(seed: Int) -> List<Line> {
  var rng = random.new(seed), log = List<Line>(), is_running = false
  odds = 10 + rng.below(50)
  for step in "{routine.replace("\n", ";")};".repeat(3).split(';') {
    (action, some(minutes)) = step.trim().cut_last(' ') else continue
    var planned: List<(Text, Int)> = [(action, minutes.to_int() else panic("it's a number"))]
    if rng.below(odds) == 0 { planned[0].1 = rng.below(10) }
    if rng.below(odds) == 0 { planned.clear() }
    if rng.below(odds) == 0 { planned.push((slips[rng.below(slips.size)], rng.below(3))) }
    for (words, wait) in planned {
      (verb, some(operand)) = words.cut(' ') else panic("it has two words")
      if verb == (if is_running { "start" } else { "stop" }) { continue }
      if verb is "start" | "stop" { is_running = not is_running }
      log.push(Line { verb, operand, minutes: wait })
    }
  }

  log.push(Line { verb: "close", operand: "W", minutes: 0 })  // The log ends at its last line.
  log
}

test "the flags and the final conditions agree with the model" {
  set_time_limit(120s)
  var outcomes = Set<List<Text>>(), clean_logs = 0
  for seed in 0..3000 {
    log = sloppy_log(seed)
    for section in ["main", "branch"] {
      verdicts = expected(log, section)
      expect (seed, actual(log, section)) == (seed, verdicts)
      outcomes.extend(verdicts)
      if verdicts.size == 1 { clean_logs += 1 }
    }
  }

  // The logs are varied enough to bring up every verdict, and often pass without a flag.
  expect outcomes.size == 6 and clean_logs > 300
}
