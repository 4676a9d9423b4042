// A slow model of the washing rules, for any recipe. It counts in minutes, searches the whole of a
// section's past for each verdict, and calls none of the real code.
import ./audit { Audit }
import ./histories { History }

pub data Step { liquid: Text, minutes: Int, celsius: Int? = none }

// The only rinse is water. A chemical has the minutes of rinsing that it needs, which may be 0.
pub data Recipe { chemicals: List<(Text, Int)>, steps: List<Step>, hold: Int, pause: Int }

pub fn Recipe.file_text(self) -> Text {
  var text = "rinse water\nhold {@hold}m\npause {@pause}m\n"
  for (name, minutes) in @chemicals {
    text.add(
      if minutes == 0 { "chemical {name} no-rinse\n" } else { "chemical {name} rinse {minutes}m\n" }
    )
  }

  for index, step in @steps {
    heat = step.celsius.map(celsius => "{celsius}C") else ""
    text.add("step {index} {step.liquid} {step.minutes}m {heat}\n")
  }

  text
}

pub type Flow = through | in_doubt | past_its_mouth

// What one section saw from one line of the log until the next. `reading` was taken at its start.
pub data Seen {
  liquids: List<Text>,
  flow: Flow,
  from: Int,
  to: Int,
  reading: Int?,
  transfer: Int?,
  is_on_beer: Bool = false,  // It's a tank, and certainly had beer in it already.
  seeped: List<Text> = [],   // The chemicals that got in from a tank all the while.
}

fn Seen.is_flush_of(self, liquid: Str) -> Bool { @flow is :through and @liquids == [liquid] }

fn Seen.is_flush(self) -> Bool {
  @is_flush_of(@liquids[0]) and not @liquids.has("beer") and @from < @to
}

// The lower of the readings on each side of this entry, if its liquid flowed all the way between.
fn heat(seen: [Seen], at: Int) -> Int? {
  first = try seen[..at + 1].find_last_where(entry => entry.reading is not none)
  offset = try seen[at + 1..].find_where(entry => entry.reading is not none)
  span = seen[first..at + offset + 2]
  for i in 1..span.size {
    if span[i - 1].to != span[i].from { return none }
  }

  if not span.all(entry => entry.is_flush_of(seen[at].liquids[0])) { return none }
  span.filter_map(entry => entry.reading).min()
}

fn counts_for(seen: [Seen], at: Int, step: Step) -> Bool {
  if not seen[at].is_flush() or seen[at].liquids != [step.liquid] { return false }
  least = step.celsius else return true
  heat(seen, at) is some(celsius) and celsius >= least
}

// Whether the recipe's minutes can be found in order, going back from this entry.
fn Recipe.wash_ends_at(self, seen: [Seen], last: Int) -> Bool {
  last_step = @steps[@steps.size - 1]
  if not counts_for(seen, last, last_step) { return false }
  var wanted = @steps.flat_map(step => List.filled(step.minutes, step)), later = seen[last].from
  var last_step_from = seen[last].from
  earlier_minutes = wanted.size - last_step.minutes
  for at in reverse 0..last + 1 {
    entry = seen[at]
    if entry.liquids.has("beer") { break }
    if not entry.is_flush() { continue }
    if later - entry.to > @pause { break }
    later = entry.from
    if wanted.size > earlier_minutes and counts_for(seen, at, last_step) {
      if last_step_from - entry.to > @pause { break }
      last_step_from = entry.from
    }

    for _ in entry.from..entry.to {
      if wanted.last() is some(step) and counts_for(seen, at, step) { _ = wanted.pop() }
    }
  }

  wanted.is_empty()
}

// The minutes of the latest break between flushes that was too long, if there's been no beer since.
pub fn Recipe.latest_break(self, seen: [Seen]) -> Int? {
  start = seen.find_last_where(entry => entry.liquids.has("beer")) else 0
  flushes = seen[start..].filter(entry => entry.is_flush())
  for at in reverse 1..flushes.size {
    minutes = flushes[at].from - flushes[at - 1].to
    if minutes > @pause { return minutes }
  }

  none
}

// Each chemical is followed separately, from the last time that it was in the section.
pub fn Recipe.rinse_owed(self, seen: [Seen]) -> Int {
  var owed = 0
  for (chemical, minutes) in @chemicals {
    at = seen.find_last_where(entry => (entry.liquids + entry.seeped).has(chemical)) else continue
    rinses = seen[at + 1..].filter(entry => entry.is_flush_of("water"))
    owed = max(owed, minutes - rinses.sum(entry => entry.to - entry.from))
  }

  owed
}

pub type Fault = unwashed | stood(Int) | unrinsed(Int)

pub fn Recipe.faults(self, seen: [Seen], now: Int) -> List<Fault> {
  var washed_at: Int? = none
  for at, entry in seen {
    if entry.liquids.has("beer") { washed_at = none }
    if @wash_ends_at(seen, at) { washed_at = entry.to }
  }

  var found = List<Fault>()
  if washed_at is none { found.push(:unwashed) }
  if washed_at is some(at) and now - at > @hold { found.push(:stood(now - at)) }
  if @rinse_owed(seen) > 0 { found.push(:unrinsed(@rinse_owed(seen))) }
  found
}

fn is_top_up(visit: [Seen]) -> Bool {
  flows = visit.filter(entry => entry.flow is not :past_its_mouth)
  not flows.is_empty() and flows.all(entry => entry.is_on_beer)
}

// Cuts a section's past where the transfer changes, where its beer comes back after a break, and
// where a top-up ends.
fn Recipe.visits(self, seen: [Seen]) -> List<List<Seen>> {
  var visits = List<List<Seen>>()
  for stretch in seen.chunks_by(entry => entry.transfer) {
    for at, entry in stretch {
      is_late = entry.transfer is not none
        and entry.flow is not :past_its_mouth
        and stretch[..at].last_where(other => other.flow is not :past_its_mouth) is some(earlier)
        and entry.from - earlier.to > @pause
      ends_top_up =
        visits.last() is some(last) and is_top_up(last) and not is_top_up(last + [entry])
      if at == 0 or is_late or ends_top_up { visits.push([]) }
      visits[visits.size - 1].push(entry)
    }
  }

  visits
}

// The faults that each flagged transfer met, and then those that the section is left with.
pub fn Recipe.expected(self, seen: [Seen], end: Int) -> List<List<Fault>> {
  var verdicts = List<List<Fault>>(), start = 0

  // Where the beer that a tank holds begins in its past, and when it arrived.
  var first_beer = 0, first_arrival = 0
  for stretch in @visits(seen) {
    arrival = stretch.first_where(entry => entry.flow is :through)?.from
      else stretch.last_where(entry => entry.flow is :in_doubt)?.to
    if stretch[0].transfer is none {
      if stretch.find_last_where(entry => entry.liquids.has("beer")) is some(fill) {
        (first_beer, first_arrival) = (start + fill, stretch[fill].from)
      }
    } else if arrival is some(now) {
      if is_top_up(stretch) {
        // A top-up is judged as if that beer had never come, and no time had passed since.
        no_beer = seen[first_beer..start].map(entry => {
          Seen { ..entry, liquids: entry.liquids.map(liquid => liquid.replace("beer", "air")) }
        })

        verdicts.push(@faults(seen[..first_beer] + no_beer, first_arrival))
      } else {
        (first_beer, first_arrival) = (start, now)
        verdicts.push(@faults(seen[..start], now))
      }
    } else if @rinse_owed(seen[..start]) > 0 {
      verdicts.push(@faults(seen[..start], stretch[0].from))
    }

    start += stretch.size
  }

  verdicts.filter(faults => not faults.is_empty()) + [@faults(seen, end)]
}

// What the real audit says of a section, in the same form.
pub fn actual(result: Audit, history: History) -> List<List<Fault>> {
  flagged = result.flags.filter_map(flag => {
    :unclean(visit) = flag.hazard else return none
    history.visits.find(visit)
  })

  // Flags are grouped by transfer, and one that's resumed can have visits after a later one's.
  conditions = flagged.sorted().map(at => history.visits[at].condition) + [history.condition]
  conditions.map(condition => condition.faults.map(fault => match fault {
    :unwashed => Fault.unwashed
    :unrinsed(residue) => Fault.unrinsed(residue.rinse_left / 1m)
    :stood(length) => Fault.stood(length / 1m)
  }))
}

// A verdict without its numbers. There are six of these.
pub fn kind_of(verdict: [Fault]) -> List<Text> {
  verdict.map(fault => match fault {
    :unwashed => "unwashed"
    :unrinsed(_) => "unrinsed"
    :stood(_) => "stood"
  })
}
