// Gives every section its history, and flags the transfers that put beer at risk.
import ./contacts { Contact }
import ./events { Event }
import ./flows { Reach }
import ./hygiene { Fault, Hygiene }
import ./layout { Layout, PartId }
import ./operations { Grouping, Operation }
import ./past
import ./recipe { Liquid, Recipe }
import ./replay { Problem, Replay, Run, Warning }

part proofs/audit

// The step that a wash didn't finish, as a position in the recipe, and the time that it did get.
// If it had started over, it also has the length of the break that made it.
pub data Stall { step: Size, time: Duration, after_break: Duration? }

// How a section stood at some time.
pub data Condition {
  faults: List<Fault>,
  washed_at: Moment?,
  last_transfer: Int?,  // A position in the list of operations. A fill with beer clears it.
  stall: Stall?,        // It's about the latest wash since beer was in it.
}

// An unbroken part that a section played in one operation.
pub data Visit {
  section: PartId,
  operation: Int,
  first_run: Int,
  from: Moment,
  to: Moment,
  reach: Reach,  // The most that it was reached.
  was_flushed: Bool,
  took_time: Bool,       // Liquid certainly flowed through for more than an instant.
  is_top_up: Bool,       // Its beer went, or may have gone, into a tank on top of other beer.
  condition: Condition,  // As a transfer or a fill found it, or as a cycle left it.
}

pub data History { section: PartId, visits: List<Visit>, condition: Condition }

pub type Hazard =
  | unclean(Visit)
  | mixed(Liquid)  // A chemical was, or may have been, pumped along with the beer.

pub data Flag { transfer: Int, hazard: Hazard }

pub data Audit {
  runs: List<Run>,
  operations: List<Operation>,
  histories: List<History>,  // In the layout's order, with each condition as the log ends.
  flags: List<Flag>,
  warnings: List<Warning>,
}

pub fn Audit.is_all_clear(self) -> Bool { @flags.is_empty() and @warnings.is_empty() }

pub fn of_log(layout: Layout, recipe: Recipe, log: [Event]) -> Audit {
  of_replay(layout, recipe, replay.play(layout, recipe, log))
}

fn of_replay(layout: Layout, recipe: Recipe, take played: Replay) -> Audit {
  spec grouped = operations.group((old played).runs, recipe)
  spec met = contacts.of_parts(layout, (old played).runs)

  // Every section has a history, and every history is true.
  claim every id, part in layout.parts {
    if part.kind is not :valve {
      any history in result.histories { Int(history.section) == id }
    }
  }

  claim every history in result.histories {
    is_history(
      history,
      recipe,
      result.runs,
      grouped,
      met[history.section].contacts,
      (old played).end else Moment.epoch(),
    )
  }

  // Beer that went, or may have gone, through a section is flagged exactly when that was unfit. If
  // it only passed the mouth, it's flagged exactly when the section was unrinsed. A top-up is
  // flagged exactly when the tank is unrinsed, or wasn't freshly washed as its first beer came.
  claim every history in result.histories {
    every at, visit in history.visits {
      result.flags.has(Flag { transfer: visit.operation, hazard: :unclean(visit) })
        == is_beer_at_risk(
          recipe,
          result.runs,
          stretches_of(recipe, result.runs, grouped, met[history.section].contacts),
          at,
        )
    }
  }

  // Beer that's filled into a section is warned of whenever that was unfit.
  claim every history in result.histories {
    every at, visit in history.visits {
      if is_fill_at_risk(
        recipe,
        result.runs,
        stretches_of(recipe, result.runs, grouped, met[history.section].contacts),
        at,
      ) {
        has_fill_warning(result.warnings, visit)
      }
    }
  }

  // A section that no run tops up is judged as if there were no such thing.
  claim every history in result.histories {
    if every run in result.runs {
      every tank in run.tops_up { tank.section != history.section }
    } {
      every contact in met[history.section].contacts { not past.is_on_beer(result.runs, contact) }
    }
  }

  // One verdict never covers beer that came back to a section after a long break.
  claim every history in result.histories {
    every stretch in stretches_of(recipe, result.runs, grouped, met[history.section].contacts) {
      every at, contact in stretch {
        if past.has_beer(past.liquids_in(result.runs, contact)) {
          not past.comes_back_late(recipe, stretch[..at], contact)
        }
      }
    }
  }

  Replay { runs, warnings, end } = take played
  grouping = operations.group(runs, recipe)
  timelines = contacts.of_parts(layout, runs)
  var histories = List<History>()

  // With an empty log nothing has been washed, so any time gives the same condition.
  now = end else Moment.epoch()
  for section: PartId, part in layout.parts {
    invariant every history in histories {
      is_history(history, recipe, runs, grouping, timelines[history.section].contacts, now)
    }

    if part.is_section() {
      histories.push(history_of(section, recipe, runs, grouping, timelines[section].contacts, now))
    }
  }

  prove every history in histories {
    every at, visit in history.visits {
      is_risky(grouping.operations, visit) == is_beer_at_risk(
        recipe,
        runs,
        stretches_of(recipe, runs, grouping, timelines[history.section].contacts),
        at,
      )
    }
  } by {
    risk_is_real(recipe, runs, grouping, timelines[history.section].contacts, visit, at)
  }

  prove every history in histories {
    every at, visit in history.visits {
      if is_fill_at_risk(
        recipe,
        runs,
        stretches_of(recipe, runs, grouping, timelines[history.section].contacts),
        at,
      ) {
        is_unclean_fill(runs, grouping.operations, visit)
      }
    }
  } by {
    risk_is_real(recipe, runs, grouping, timelines[history.section].contacts, visit, at)
  }

  flags = find_flags(runs, grouping.operations, histories)
  all_warnings = (warnings + fill_warnings(runs, grouping.operations, histories)).sorted_by(
    warning => warning.line
  )
  Audit { runs, operations: grouping.operations, histories, flags, warnings: all_warnings }
}

fn history_of(
  section: PartId,
  recipe: Recipe,
  runs: [Run],
  grouping: Grouping,
  met: [Contact],
  end: Moment,
) -> History {
  claim result.section == section and is_history(result, recipe, runs, grouping, met, end)

  var tracker = Tracker { section, runs, grouping, hygiene: Hygiene.new(recipe) }
  var visits = List<Visit>()
  stretches = stretches_of(recipe, runs, grouping, met)
  for at, stretch in stretches {
    invariant tracker.seen == before(stretches, at) and visits.size == at
    invariant identical(tracker.hygiene.wash.recipe, recipe)
    invariant tracker.first_beer == first_beer(runs, stretches, at)

    visits.push(tracker.visit(stretch))
  }

  History { section, visits, condition: tracker.condition(end) }
}

// Cuts a section's contacts wherever one operation gives way to another. A transfer may go on
// elsewhere while its beer stands here, so they're also cut where that comes back after a break,
// and where it stops being a top-up.
fn stretches_of(
  recipe: Recipe,
  runs: [Run],
  grouping: Grouping,
  met: [Contact],
) -> List<List<Contact>> {
  claim result.flat_map(stretch => stretch) == met and are_stretches(result, recipe, runs, grouping)

  var done = List<List<Contact>>(), current = List<Contact>()
  var last_flow: Moment? = none, is_top_up = false
  for contact in met {
    invariant last_flow == past.last_flow(current)
    invariant (last_flow is none) == (every earlier in current { earlier.reach is :dead_end })
    invariant is_top_up == past.is_top_up(runs, current)
    invariant if current.size == 0 {
      done.size == 0
    } else {
      are_stretches(done + [current], recipe, runs, grouping)
    }

    is_flow = contact.reach is not :dead_end
    is_late = is_flow
      and last_flow is some(end)
      and contact.from - end > recipe.pause
      and runs[contact.run].flow.liquids.any(liquid => liquid.kind is :beer)
    ends_top_up = is_top_up and is_flow and not tops_up(runs, contact)
    if current.first() is some(first)
        and (is_late
          or ends_top_up
          or grouping.operation_of.get(contact.run) != grouping.operation_of.get(first.run)) {
      done.push(replace(edit current, []))
      (last_flow, is_top_up) = (none, false)
    }

    current.push(contact)
    if is_flow {
      if last_flow is none { is_top_up = tops_up(runs, contact) }
      last_flow = contact.to
    }
  }

  if not current.is_empty() { done.push(current) }
  done
}

fn tops_up(runs: [Run], contact: Contact) -> Bool {
  runs[contact.run].tops_up.any(tank => tank.section == contact.section)
}

// The cuts are exactly where they should be.
spec fn are_stretches(
  stretches: [List<Contact>],
  recipe: Recipe,
  runs: [Run],
  grouping: Grouping,
) -> Bool {
  every n, stretch in stretches {
    stretch.size > 0
      and (n == 0 or not goes_on(recipe, runs, grouping, stretches[n - 1], stretch[0]))
      and every at in 1..stretch.size {
        goes_on(recipe, runs, grouping, stretch[..at], stretch[at])
      }
  }
}

spec fn goes_on(
  recipe: Recipe,
  runs: [Run],
  grouping: Grouping,
  stretch: [Contact],
  next: Contact,
) -> Bool {
  stretch.first() is some(first)
    and grouping.operation_of.get(next.run) == grouping.operation_of.get(first.run)
    and not (past.has_beer(past.liquids_in(runs, next))
      and past.comes_back_late(recipe, stretch, next))
    and if past.is_top_up(runs, stretch) { next.reach is :dead_end or past.is_on_beer(runs, next) }
}

spec fn before(stretches: [List<Contact>], at: Int) -> [Contact] {
  require 0 <= at <= stretches.size

  stretches[..at].flat_map(stretch => stretch)
}

// What a section had met when some beer came, and when that was.
spec data Arrival { seen: List<Contact>, at: Moment }

// The latest beer before this stretch that was no top-up. If there's none, a tank's beer is from
// the layout, and nothing came before it.
spec fn first_beer(runs: [Run], stretches: [List<Contact>], at: Int) -> Arrival {
  if at <= 0 or at > stretches.size { return Arrival { seen: [], at: Moment.epoch() } }
  if past.is_first_beer(runs, stretches[at - 1]) {
    Arrival { seen: before(stretches, at - 1), at: arrived_at(stretches[at - 1]) }
  } else {
    first_beer(runs, stretches, at - 1)
  }
}

// There's a true account of each stretch, and of how the section stands at the end.
spec fn is_history(
  history: History,
  recipe: Recipe,
  runs: [Run],
  grouping: Grouping,
  met: [Contact],
  end: Moment,
) -> Bool {
  stretches = stretches_of(recipe, runs, grouping, met)
  history.visits.size == stretches.size
    and is_condition(history.condition, recipe, runs, met, end)
    and every at, visit in history.visits {
      visit.section == history.section
        and is_account(
          visit,
          recipe,
          runs,
          grouping,
          before(stretches, at),
          first_beer(runs, stretches, at),
          stretches[at],
        )
    }
}

spec fn is_beer_at_risk(recipe: Recipe, runs: [Run], stretches: [List<Contact>], at: Int) -> Bool {
  0 <= at < stretches.size and any contact in stretches[at] {
    past.has_beer(past.liquids_in(runs, contact))
      and not past.is_fill(runs, contact)
      and if contact.reach is :dead_end {
        past.rinse_owed(runs, before(stretches, at)) > 0
      } else if past.is_top_up(runs, stretches[at]) {
        first = first_beer(runs, stretches, at)
        not past.is_freshly_washed(recipe, runs, first.seen, first.at)
          or past.rinse_owed(runs, before(stretches, at)) > 0
      } else {
        not past.is_fit(recipe, runs, before(stretches, at), arrived_at(stretches[at]))
      }
  }
}

spec fn is_fill_at_risk(recipe: Recipe, runs: [Run], stretches: [List<Contact>], at: Int) -> Bool {
  0 <= at < stretches.size
    and stretches[at].first() is some(contact)
    and past.is_fill(runs, contact)
    and past.has_beer(past.liquids_in(runs, contact))
    and not past.is_fit(recipe, runs, before(stretches, at), arrived_at(stretches[at]))
}

spec fn has_fill_warning(warnings: [Warning], visit: Visit) -> Bool {
  any warning in warnings {
    warning.problem == :unclean_fill(visit.section, visit.condition)
  }
}

// Follows one section through the log.
type Tracker {
  section: PartId,
  runs: [Run],
  grouping: read Grouping,
  hygiene: Hygiene,
  last_transfer: Int? = none,
  is_wash_begun: Bool = false,  // Since beer was last in it.

  // As it was found by the latest beer that went in and was no top-up.
  under_beer: Condition = Condition {
    faults: [:unwashed],
    washed_at: none,
    last_transfer: none,
    stall: none,
  },
  seen: ProofOnly<List<Contact>> = proof_only([]),
  first_beer: ProofOnly<Arrival> = proof_only(Arrival { seen: [], at: Moment.epoch() }),
}
  claim is_left_by(@hygiene, @runs, @seen)
  claim is_condition(@under_beer, @hygiene.wash.recipe, @runs, @first_beer.seen, @first_beer.at)

spec fn is_left_by(section: Hygiene, runs: [Run], seen: [Contact]) -> Bool {
  section.wash.flushes == past.flushes_since_beer(runs, seen)
    and hygiene.rinse_owed(section) == past.rinse_owed(runs, seen)
}

// Whether this is how a section with this past really stood at this time.
spec fn is_condition(
  condition: Condition,
  recipe: Recipe,
  runs: [Run],
  seen: [Contact],
  now: Moment,
) -> Bool {
  washed_at = past.washed_at(recipe, runs, seen)
  condition.washed_at == washed_at
    and hygiene.are_faults(condition.faults, recipe, washed_at, past.rinse_owed(runs, seen), now)
}

// A top-up finds the wash as the first beer did, and whatever rinse is owed now.
spec fn is_top_up_condition(
  condition: Condition,
  recipe: Recipe,
  runs: [Run],
  seen: [Contact],
  first: Arrival,
) -> Bool {
  washed_at = past.washed_at(recipe, runs, first.seen)
  condition.washed_at == washed_at
    and hygiene.are_faults(
      condition.faults,
      recipe,
      washed_at,
      past.rinse_owed(runs, seen),
      first.at,
    )
}

// Whether the visit is a true account of a stretch of contacts that came after those in `seen`.
spec fn is_account(
  visit: Visit,
  recipe: Recipe,
  runs: [Run],
  grouping: Grouping,
  seen: [Contact],
  first: Arrival,
  stretch: [Contact],
) -> Bool {
  stretch.size > 0
    and grouping.operation_of.get(stretch[0].run) == some(some(visit.operation))
    and visit.first_run == stretch[0].run
    and visit.from == stretch[0].from
    and visit.to == stretch[stretch.size - 1].to
    and (visit.reach is :through) == (any contact in stretch { contact.reach is :through })
    and (visit.reach is :dead_end) == (every contact in stretch { contact.reach is :dead_end })
    and visit.was_flushed == (any contact in stretch { past.flush_in(runs, contact) is not none })
    and visit.is_top_up
      == (grouping.operations.get(visit.operation)?.kind == :transfer
        and past.is_top_up(runs, stretch))
    and if grouping.operations.get(visit.operation)?.kind == :cycle {
      is_condition(visit.condition, recipe, runs, seen + stretch, visit.to)
    } else if visit.is_top_up {
      is_top_up_condition(visit.condition, recipe, runs, seen, first)
    } else {
      is_condition(visit.condition, recipe, runs, seen, arrived_at(stretch))
    }
}

// A transfer is judged by what came before it, so that its own beer isn't held against it.
fn Tracker.visit(edit self, stretch: [Contact]) -> Visit {
  // Liquid that didn't certainly flow through leaves the section no cleaner than it was.
  claim if stretch.all(contact => contact.reach is not :through) {
    is_no_cleaner(@hygiene, old @hygiene)
  }

  // Every contact is taken into account, so beer and chemicals leave their mark.
  claim @seen == old @seen + stretch
  claim result.section == @section
    and is_account(
      result,
      @hygiene.wash.recipe,
      @runs,
      @grouping,
      old @seen,
      old @first_beer,
      stretch,
    )
  claim @first_beer
    == if past.is_first_beer(@runs, stretch) {
      Arrival { seen: old @seen, at: arrived_at(stretch) }
    } else {
      old @first_beer
    }

  claim identical(@hygiene.wash.recipe, old @hygiene.wash.recipe)

  first = stretch[0]
  to = stretch[stretch.size - 1].to
  operation = @grouping.operation_of[first.run] else panic("a run with liquid is in an operation")
  found = @condition(arrival(stretch))
  var was_flushed = false
  var reach = first.reach
  for at, contact in stretch {
    // `reach` is the most that any contact so far had.
    invariant every earlier in stretch[..at] { Int(earlier.reach) <= Int(reach) }
    invariant any other in stretch { other.reach == reach }
    invariant was_flushed
      == any earlier in stretch[..at] { past.flush_in(@runs, earlier) is not none }

    if Int(contact.reach) > Int(reach) { reach = contact.reach }
    if meet(edit @hygiene, @runs, contact, proof_only(@seen + stretch[..at])) { was_flushed = true }
  }

  @seen = proof_only(@seen + stretch)
  kind = @grouping.operations[operation].kind
  has_beer = @runs[first.run].flow.has_beer()
  if has_beer {
    @last_transfer = if kind is :transfer { operation } else { none }
  }

  @is_wash_begun = not has_beer and (@is_wash_begun or was_flushed)
  is_on_beer = stretch.all(contact => contact.reach is :dead_end or tops_up(@runs, contact))
  proof top_up_is_true(
    @hygiene.wash.recipe,
    @runs,
    old @seen,
    old @first_beer,
    arrived_at(stretch),
    old @under_beer,
    found,
  )
  is_top_up = kind is :transfer and reach is not :dead_end and is_on_beer
  condition = if kind is :cycle {
    @condition(to)
  } else if is_top_up {
    found_by_top_up(@under_beer, found)
  } else {
    found
  }

  if has_beer and (@runs[first.run].flow.is_fill() or (reach is not :dead_end and not is_on_beer)) {
    @under_beer = found
    @first_beer = proof_only(Arrival { seen: old @seen, at: arrived_at(stretch) })
  }

  took_time = stretch.any(contact => contact.reach is :through and contact.from < contact.to)
  Visit {
    section: @section,
    operation,
    first_run: first.run,
    from: first.from,
    to,
    reach,
    was_flushed,
    took_time,
    is_top_up,
    condition,
  }
}

// The beer that's in a tank isn't held against a top-up, and nor is its time there. All else is:
// what was wrong with the wash as that beer arrived, and any chemical that's in the tank now.
fn found_by_top_up(under_beer: Condition, now: Condition) -> Condition {
  of_wash = under_beer.faults.filter(fault => fault is not :unrinsed(_))
  Condition { ..under_beer, faults: of_wash + now.faults.filter(fault => fault is :unrinsed(_)) }
}

// Records one contact, and returns whether it was a flush.
fn meet(
  edit section: Hygiene,
  runs: [Run],
  contact: Contact,
  seen: ProofOnly<List<Contact>>,
) -> Bool {
  proved require is_left_by(section, runs, seen)
  claim is_left_by(section, runs, seen + [contact])
  claim result == (past.flush_in(runs, contact) is not none)
  claim if not result { is_no_cleaner(section, old section) }
  claim identical(section.wash.recipe, old section.wash.recipe)

  flow = runs[contact.run].flow
  liquids = flow.liquids
  if contact.as_flush(liquids) is some(flush) {
    section.flush(flush)
    owe_rinses(edit section, flow.seepage)
    return true
  }

  for at, liquid in liquids {
    invariant identical(section.wash.recipe, old section.wash.recipe)
    invariant if past.has_beer(liquids[..at]) {
      section.wash.flushes.size == 0
    } else {
      identical(section.wash, old section.wash)
    }

    invariant hygiene.rinse_owed(section) == max(
      hygiene.rinse_owed(old section),
      past.most_rinse_needed(past.dirt_in(runs, contact, liquids[..at])),
    )

    if flow.dirties(contact.section, liquid) { section.wet(liquid) }
  }

  owe_rinses(edit section, flow.seepage)
  false
}

fn owe_rinses(edit section: Hygiene, liquids: [Liquid]) {
  claim identical(section.wash, old section.wash)
  claim hygiene.rinse_owed(section)
    == max(hygiene.rinse_owed(old section), past.most_rinse_needed(liquids))

  for liquid in liquids { section.owe_rinse_for(liquid) }
}

spec fn is_no_cleaner(now: Hygiene, before: Hygiene) -> Bool {
  (identical(now.wash, before.wash) or (now.wash.washed_at is none and now.wash.flushes.size == 0))
    and hygiene.rinse_owed(now) >= hygiene.rinse_owed(before)
}

// When the liquid first went through. If that's in doubt, it's the latest time that it could have.
spec fn arrived_at(stretch: [Contact]) -> Moment {
  if stretch.find_where(contact => contact.reach is :through) is some(at) {
    return stretch[at].from
  }

  if stretch.find_last_where(contact => contact.reach is :maybe) is some(at) {
    return stretch[at].to
  }

  stretch.first()?.from else Moment.epoch()
}

fn arrival(stretch: [Contact]) -> Moment {
  claim result == arrived_at(stretch)

  if stretch.first_where(contact => contact.reach is :through) is some(first) { return first.from }
  stretch.last_where(contact => contact.reach is :maybe)?.to else stretch[0].from
}

fn Tracker.condition(self, now: Moment) -> Condition {
  claim is_condition(result, @hygiene.wash.recipe, @runs, @seen, now)

  is_stalled = @is_wash_begun and @hygiene.wash.washed_at is none
  Condition {
    faults: @hygiene.faults(now),
    washed_at: @hygiene.wash.washed_at,
    last_transfer: @last_transfer,
    stall: if is_stalled {
      Stall {
        step: @hygiene.wash.steps_done,
        time: @hygiene.wash.step_time,
        after_break: @hygiene.wash.after_break,
      }
    } else {
      none
    },
  }
}

// Returns the flags in order of their transfers.
fn find_flags(runs: [Run], all: [Operation], histories: [History]) -> List<Flag> {
  // Every visit that puts beer at risk is flagged, and no other visit is.
  claim every history in histories {
    every visit in history.visits {
      if is_risky(all, visit) {
        result.has(Flag { transfer: visit.operation, hazard: :unclean(visit) })
      }
    }
  }

  claim every flag in result {
    if flag.hazard is :unclean(visit) { is_risky(all, visit) }
  }

  var flags = List<Flag>()
  for transfer, operation in all {
    if operation.kind is not :transfer { continue }
    for liquid in Set.of(operation.runs.flat_map(run => runs[run].flow.liquids)) {
      if liquid.kind is :chemical(_) { flags.push(Flag { transfer, hazard: :mixed(liquid) }) }
    }
  }

  for history in histories {
    for visit in history.visits {
      is_unfit = visit.condition.faults.any(fault => {
        visit.reach is not :dead_end or fault is :unrinsed(_)
      })

      if all[visit.operation].kind is :transfer and is_unfit {
        flags.push(Flag { transfer: visit.operation, hazard: :unclean(visit) })
      }
    }
  }

  flags.sorted_by(flag => flag.transfer)
}

spec fn is_risky(all: [Operation], visit: Visit) -> Bool {
  all.get(visit.operation)?.kind == :transfer
    and if visit.reach is :dead_end {
      any fault in visit.condition.faults { fault is :unrinsed(_) }
    } else {
      visit.condition.faults.size > 0
    }
}

fn fill_warnings(runs: [Run], all: [Operation], histories: [History]) -> List<Warning> {
  claim every history in histories {
    every visit in history.visits {
      if is_unclean_fill(runs, all, visit) { has_fill_warning(result, visit) }
    }
  }

  var warnings = List<Warning>()
  for history in histories {
    for visit in history.visits {
      if all[visit.operation].kind is not :fill or visit.condition.faults.is_empty() { continue }
      run = runs[visit.first_run]
      if run.flow.has_beer() {
        problem: Problem = :unclean_fill(visit.section, visit.condition)
        warnings.push(Warning { line: run.line, at: run.from, problem })
      }
    }
  }

  warnings
}

spec fn is_unclean_fill(runs: [Run], all: [Operation], visit: Visit) -> Bool {
  all.get(visit.operation)?.kind == :fill
    and runs.get(visit.first_run) is some(run)
    and past.has_beer(run.flow.liquids)
    and visit.condition.faults.size > 0
}
