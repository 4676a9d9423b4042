// What makes a section's history true, and which beer in it is at risk. Only claims use this.
import ./contacts { Contact }
import ./histories { Condition, History, Visit }
import ./hygiene { Hygiene }
import ./operations { Grouping, Operation }
import ./past
import ./recipe { Recipe }
import ./replay { Run, Warning }
import ./stretches { Stretch, stretches_of }

// The cuts are exactly where they should be.
pub spec fn are_stretches(
  stretches: [Stretch],
  recipe: Recipe,
  runs: [Run],
  grouping: Grouping,
) -> Bool {
  every n in 0..stretches.size {
    stretch = stretches[n].contacts
    stretch.size > 0
      and (n == 0 or not goes_on(recipe, runs, grouping, stretches[n - 1].contacts, stretch[0]))
      and every at in 1..stretch.size {
        goes_on(recipe, runs, grouping, stretch[..at], stretch[at])
      }
  }
}

spec fn goes_on(
  recipe: Recipe,
  runs: [Run],
  grouping: Grouping,
  stretch: [Contact],
  next: Contact,
) -> Bool {
  stretch.first() is some(first)
    and grouping.operation_of.get(next.run) == grouping.operation_of.get(first.run)
    and not (past.has_beer(past.liquids_in(runs, next))
      and past.comes_back_late(recipe, stretch, next))
    and if past.is_top_up(runs, stretch) { next.reach is :dead_end or past.is_on_beer(runs, next) }
}

pub spec fn before(stretches: [Stretch], at: Int) -> [Contact] {
  require 0 <= at <= stretches.size

  stretches[..at].flat_map(stretch => stretch.contacts)
}

// When the liquid first went through. If that's in doubt, it's the latest time that it could have.
pub spec fn arrived_at(stretch: [Contact]) -> Moment {
  if stretch.find_where(contact => contact.reach is :through) is some(at) {
    return stretch[at].from
  }

  if stretch.find_last_where(contact => contact.reach is :maybe) is some(at) {
    return stretch[at].to
  }

  stretch.first()?.from else Moment.epoch()
}

// What a section had met when some beer came, and when that was.
pub spec data Arrival { seen: List<Contact>, at: Moment }

// The latest beer before this stretch that was no top-up. If there's none, a tank's beer is from
// the layout, and nothing came before it.
pub spec fn first_beer(runs: [Run], stretches: [Stretch], at: Int) -> Arrival {
  if at <= 0 or at > stretches.size { return Arrival { seen: [], at: Moment.epoch() } }
  if past.is_first_beer(runs, stretches[at - 1].contacts) {
    Arrival { seen: before(stretches, at - 1), at: arrived_at(stretches[at - 1].contacts) }
  } else {
    first_beer(runs, stretches, at - 1)
  }
}

pub spec fn is_left_by(section: Hygiene, runs: [Run], seen: [Contact]) -> Bool {
  section.wash.flushes == past.flushes_since_beer(runs, seen)
    and hygiene.rinse_owed(section) == past.rinse_owed(runs, seen)
}

pub spec fn is_no_cleaner(now: Hygiene, before: Hygiene) -> Bool {
  (identical(now.wash, before.wash) or (now.wash.washed_at is none and now.wash.flushes.size == 0))
    and hygiene.rinse_owed(now) >= hygiene.rinse_owed(before)
}

// Whether this is how a section with this past really stood at this time.
pub spec fn is_condition(
  condition: Condition,
  recipe: Recipe,
  runs: [Run],
  seen: [Contact],
  now: Moment,
) -> Bool {
  washed_at = past.washed_at(recipe, runs, seen)
  condition.washed_at == washed_at
    and hygiene.are_faults(condition.faults, recipe, washed_at, past.rinse_owed(runs, seen), now)
}

// A top-up finds the wash as the first beer did, and whatever rinse is owed now.
pub spec fn is_top_up_condition(
  condition: Condition,
  recipe: Recipe,
  runs: [Run],
  seen: [Contact],
  first: Arrival,
) -> Bool {
  washed_at = past.washed_at(recipe, runs, first.seen)
  condition.washed_at == washed_at
    and hygiene.are_faults(
      condition.faults,
      recipe,
      washed_at,
      past.rinse_owed(runs, seen),
      first.at,
    )
}

// Whether the visit is a true account of a stretch of contacts that came after those in `seen`.
pub spec fn is_account(
  visit: Visit,
  recipe: Recipe,
  runs: [Run],
  grouping: Grouping,
  seen: [Contact],
  first: Arrival,
  stretch: [Contact],
) -> Bool {
  stretch.size > 0
    and grouping.operation_of.get(stretch[0].run) == some(some(visit.operation))
    and visit.first_run == stretch[0].run
    and visit.from == stretch[0].from
    and visit.to == stretch[stretch.size - 1].to
    and (visit.reach is :through) == (any contact in stretch { contact.reach is :through })
    and (visit.reach is :dead_end) == (every contact in stretch { contact.reach is :dead_end })
    and visit.was_flushed == (any contact in stretch { past.flush_in(runs, contact) is not none })
    and visit.is_top_up
      == (grouping.operations.get(visit.operation)?.kind == :transfer
        and past.is_top_up(runs, stretch))
    and if grouping.operations.get(visit.operation)?.kind == :cycle {
      is_condition(visit.condition, recipe, runs, seen + stretch, visit.to)
    } else if visit.is_top_up {
      is_top_up_condition(visit.condition, recipe, runs, seen, first)
    } else {
      is_condition(visit.condition, recipe, runs, seen, arrived_at(stretch))
    }
}

// There's a true account of each stretch, and of how the section stands at the end.
pub spec fn is_history(
  history: History,
  recipe: Recipe,
  runs: [Run],
  grouping: Grouping,
  met: [Contact],
  end: Moment,
) -> Bool {
  stretches = stretches_of(recipe, runs, grouping, met)
  history.visits.size == stretches.size
    and is_condition(history.condition, recipe, runs, met, end)
    and every at, visit in history.visits {
      visit.section == history.section
        and is_account(
          visit,
          recipe,
          runs,
          grouping,
          before(stretches, at),
          first_beer(runs, stretches, at),
          stretches[at].contacts,
        )
    }
}

pub spec fn is_beer_at_risk(recipe: Recipe, runs: [Run], stretches: [Stretch], at: Int) -> Bool {
  0 <= at < stretches.size and any contact in stretches[at].contacts {
    past.has_beer(past.liquids_in(runs, contact))
      and not past.is_fill(runs, contact)
      and if contact.reach is :dead_end {
        past.rinse_owed(runs, before(stretches, at)) > 0
      } else if past.is_top_up(runs, stretches[at].contacts) {
        first = first_beer(runs, stretches, at)
        not past.is_freshly_washed(recipe, runs, first.seen, first.at)
          or past.rinse_owed(runs, before(stretches, at)) > 0
      } else {
        not past.is_fit(recipe, runs, before(stretches, at), arrived_at(stretches[at].contacts))
      }
  }
}

pub spec fn is_fill_at_risk(recipe: Recipe, runs: [Run], stretches: [Stretch], at: Int) -> Bool {
  0 <= at < stretches.size
    and stretches[at].contacts.first() is some(contact)
    and past.is_fill(runs, contact)
    and past.has_beer(past.liquids_in(runs, contact))
    and not past.is_fit(recipe, runs, before(stretches, at), arrived_at(stretches[at].contacts))
}

pub spec fn is_risky(all: [Operation], visit: Visit) -> Bool {
  all.get(visit.operation)?.kind == :transfer
    and if visit.reach is :dead_end {
      any fault in visit.condition.faults { fault is :unrinsed(_) }
    } else {
      visit.condition.faults.size > 0
    }
}

pub spec fn is_unclean_fill(runs: [Run], all: [Operation], visit: Visit) -> Bool {
  all.get(visit.operation)?.kind == :fill
    and runs.get(visit.first_run) is some(run)
    and past.has_beer(run.flow.liquids)
    and visit.condition.faults.size > 0
}

pub spec fn has_fill_warning(warnings: [Warning], visit: Visit) -> Bool {
  any warning in warnings {
    warning.problem == :unclean_fill(visit.section, visit.condition)
  }
}
