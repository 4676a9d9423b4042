// Follows one section through the log, and says how each transfer found it and each cycle left it.
import ./accounts { Arrival }
import ./contacts { Contact }
import ./flows { Reach }
import ./hygiene { Fault, Hygiene }
import ./layout { PartId }
import ./operations { Grouping }
import ./past
import ./recipe { Liquid, Recipe }
import ./replay { Run }
import ./stretches { Stretch, stretches_of }

part proofs/histories

// The step that a wash didn't finish, as a position in the recipe, and the time that it did get.
// If it had started over, it also has the length of the break that made it.
pub data Stall { step: Size, time: Duration, after_break: Duration? }

// How a section stood at some time.
pub data Condition {
  faults: List<Fault>,
  washed_at: Moment?,
  last_transfer: Int?,  // A position in the list of operations. A fill with beer clears it.
  stall: Stall?,        // It's about the latest wash since beer was in it.
}

// An unbroken part that a section played in one operation.
pub data Visit {
  section: PartId,
  operation: Int,
  first_run: Int,
  from: Moment,
  to: Moment,
  reach: Reach,  // The most that it was reached.
  was_flushed: Bool,
  took_time: Bool,       // Liquid certainly flowed through for more than an instant.
  is_top_up: Bool,       // Its beer went, or may have gone, into a tank on top of other beer.
  condition: Condition,  // As a transfer or a fill found it, or as a cycle left it.
}

pub data History { section: PartId, visits: List<Visit>, condition: Condition }

pub fn history_of(
  section: PartId,
  recipe: Recipe,
  runs: [Run],
  grouping: Grouping,
  met: [Contact],
  end: Moment,
) -> History {
  claim result.section == section and accounts.is_history(result, recipe, runs, grouping, met, end)

  var tracker = Tracker { section, runs, grouping, hygiene: Hygiene.new(recipe) }
  var visits = List<Visit>()
  stretches = stretches_of(recipe, runs, grouping, met)
  for at, stretch in stretches {
    invariant tracker.seen == accounts.before(stretches, at) and visits.size == at
    invariant identical(tracker.hygiene.wash.recipe, recipe)
    invariant tracker.first_beer == accounts.first_beer(runs, stretches, at)

    visits.push(tracker.visit(stretch))
  }

  History { section, visits, condition: tracker.condition(end) }
}

// Follows one section through the log.
type Tracker {
  section: PartId,
  runs: [Run],
  grouping: read Grouping,
  hygiene: Hygiene,
  last_transfer: Int? = none,
  is_wash_begun: Bool = false,  // Since beer was last in it.

  // As it was found by the latest beer that went in and was no top-up.
  under_beer: Condition = Condition {
    faults: [:unwashed],
    washed_at: none,
    last_transfer: none,
    stall: none,
  },
  seen: ProofOnly<List<Contact>> = proof_only([]),
  first_beer: ProofOnly<Arrival> = proof_only(Arrival { seen: [], at: Moment.epoch() }),
}
  claim accounts.is_left_by(@hygiene, @runs, @seen)
  claim accounts.is_condition(
    @under_beer, @hygiene.wash.recipe, @runs, @first_beer.seen, @first_beer.at,
  )

// A transfer is judged by what came before it, so that its own beer isn't held against it.
fn Tracker.visit(edit self, stretch: Stretch) -> Visit {
  proved require stretch.is_top_up == past.is_top_up(@runs, stretch.contacts)

  // Liquid that didn't certainly flow through leaves the section no cleaner than it was.
  claim if stretch.contacts.all(contact => contact.reach is not :through) {
    accounts.is_no_cleaner(@hygiene, old @hygiene)
  }

  // Every contact is taken into account, so beer and chemicals leave their mark.
  claim @seen == old @seen + stretch.contacts
  claim result.section == @section
    and accounts.is_account(
      result,
      @hygiene.wash.recipe,
      @runs,
      @grouping,
      old @seen,
      old @first_beer,
      stretch.contacts,
    )
  claim @first_beer
    == if past.is_first_beer(@runs, stretch.contacts) {
      Arrival { seen: old @seen, at: accounts.arrived_at(stretch.contacts) }
    } else {
      old @first_beer
    }

  claim identical(@hygiene.wash.recipe, old @hygiene.wash.recipe)

  met = stretch.contacts
  (first, to) = (met[0], met[met.size - 1].to)
  operation = @grouping.operation_of[first.run] else panic("a run with liquid is in an operation")
  kind = @grouping.operations[operation].kind
  found = @condition(arrival(met))
  was_flushed = @meet_all(met, operation)
  proof top_up_is_true(
    @hygiene.wash.recipe,
    @runs,
    old @seen,
    old @first_beer,
    accounts.arrived_at(met),
    old @under_beer,
    found,
  )
  condition = match kind {
    :cycle => @condition(to)
    :transfer if stretch.is_top_up => found_by_top_up(@under_beer, found)
    :transfer | :fill => found
  }

  if brings_first_beer(@runs, stretch) {
    @under_beer = found
    @first_beer = proof_only(Arrival { seen: old @seen, at: accounts.arrived_at(met) })
  }

  Visit {
    section: @section,
    operation,
    first_run: first.run,
    from: first.from,
    to,
    reach: most_reach(met),
    was_flushed,
    took_time: met.any(contact => contact.reach is :through and contact.from < contact.to),
    is_top_up: kind is :transfer and stretch.is_top_up,
    condition,
  }
}

// Records one operation's contacts, and returns whether any was a flush.
fn Tracker.meet_all(edit self, met: [Contact], operation: Int) -> Bool {
  claim @seen == old @seen + met
  claim result == any contact in met { past.flush_in(@runs, contact) is not none }
  claim if met.all(contact => contact.reach is not :through) {
    accounts.is_no_cleaner(@hygiene, old @hygiene)
  }

  claim identical(@hygiene.wash.recipe, old @hygiene.wash.recipe)

  var was_flushed = false
  for at, contact in met {
    invariant was_flushed == any earlier in met[..at] { past.flush_in(@runs, earlier) is not none }

    if meet(edit @hygiene, @runs, contact, proof_only(@seen + met[..at])) { was_flushed = true }
  }

  @seen = proof_only(@seen + met)
  if @runs[met[0].run].flow.has_beer() {
    @last_transfer = if @grouping.operations[operation].kind is :transfer {
      operation
    } else {
      none
    }

    @is_wash_begun = false
  } else if was_flushed {
    @is_wash_begun = true
  }

  was_flushed
}

fn Tracker.condition(self, now: Moment) -> Condition {
  claim accounts.is_condition(result, @hygiene.wash.recipe, @runs, @seen, now)

  is_stalled = @is_wash_begun and @hygiene.wash.washed_at is none
  Condition {
    faults: @hygiene.faults(now),
    washed_at: @hygiene.wash.washed_at,
    last_transfer: @last_transfer,
    stall: if is_stalled {
      Stall {
        step: @hygiene.wash.steps_done,
        time: @hygiene.wash.step_time,
        after_break: @hygiene.wash.after_break,
      }
    } else {
      none
    },
  }
}

// The beer that's in a tank isn't held against a top-up, and nor is its time there. All else is:
// what was wrong with the wash as that beer arrived, and any chemical that's in the tank now.
fn found_by_top_up(under_beer: Condition, now: Condition) -> Condition {
  of_wash = under_beer.faults.filter(fault => fault is not :unrinsed(_))
  Condition { ..under_beer, faults: of_wash + now.faults.filter(fault => fault is :unrinsed(_)) }
}

// Whether beer came by a fill, or may have been pumped in other than as a top-up.
fn brings_first_beer(runs: [Run], stretch: Stretch) -> Bool {
  flow = runs[stretch.contacts[0].run].flow
  may_go_in = stretch.contacts.any(contact => contact.reach is not :dead_end)
  flow.has_beer() and (flow.is_fill() or (may_go_in and not stretch.is_top_up))
}

fn most_reach(met: [Contact]) -> Reach {
  if met.any(contact => contact.reach is :through) { return :through }
  if met.any(contact => contact.reach is :maybe) { :maybe } else { :dead_end }
}

fn arrival(met: [Contact]) -> Moment {
  claim result == accounts.arrived_at(met)

  if met.first_where(contact => contact.reach is :through) is some(first) { return first.from }
  met.last_where(contact => contact.reach is :maybe)?.to else met[0].from
}

// Records one contact, and returns whether it was a flush.
fn meet(
  edit section: Hygiene,
  runs: [Run],
  contact: Contact,
  seen: ProofOnly<List<Contact>>,
) -> Bool {
  proved require accounts.is_left_by(section, runs, seen)
  claim accounts.is_left_by(section, runs, seen + [contact])
  claim result == (past.flush_in(runs, contact) is not none)
  claim if not result { accounts.is_no_cleaner(section, old section) }
  claim identical(section.wash.recipe, old section.wash.recipe)

  flow = runs[contact.run].flow
  liquids = flow.liquids
  if contact.as_flush(liquids) is some(flush) {
    section.flush(flush)
    owe_rinses(edit section, flow.seepage)
    return true
  }

  for at, liquid in liquids {
    invariant identical(section.wash.recipe, old section.wash.recipe)
    invariant if past.has_beer(liquids[..at]) {
      section.wash.flushes.size == 0
    } else {
      identical(section.wash, old section.wash)
    }

    invariant hygiene.rinse_owed(section) == max(
      hygiene.rinse_owed(old section),
      past.most_rinse_needed(past.dirt_in(runs, contact, liquids[..at])),
    )

    if flow.dirties(contact.section, liquid) { section.wet(liquid) }
  }

  owe_rinses(edit section, flow.seepage)
  false
}

fn owe_rinses(edit section: Hygiene, liquids: [Liquid]) {
  claim identical(section.wash, old section.wash)
  claim hygiene.rinse_owed(section)
    == max(hygiene.rinse_owed(old section), past.most_rinse_needed(liquids))

  for liquid in liquids { section.owe_rinse_for(liquid) }
}
