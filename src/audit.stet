// Gives every section its history, and flags the transfers that put beer at risk.
import ./accounts
import ./contacts { Contact, Timeline }
import ./events { Event }
import ./histories { History, Visit, history_of }
import ./layout { Layout, PartId }
import ./operations { Grouping, Operation }
import ./past
import ./recipe { Liquid, Recipe }
import ./replay { Problem, Replay, Run, Warning }
import ./stretches { stretches_of }

part proofs/audit

pub type Hazard =
  | unclean(Visit)
  | mixed(Liquid)  // A chemical was, or may have been, pumped along with the beer.

pub data Flag { transfer: Int, hazard: Hazard }

pub data Audit {
  runs: List<Run>,
  operations: List<Operation>,
  histories: List<History>,  // In the layout's order, with each condition as the log ends.
  flags: List<Flag>,
  warnings: List<Warning>,
}

pub fn Audit.is_all_clear(self) -> Bool { @flags.is_empty() and @warnings.is_empty() }

pub fn of_log(layout: Layout, recipe: Recipe, log: [Event]) -> Audit {
  of_replay(layout, recipe, replay.play(layout, recipe, log))
}

fn of_replay(layout: Layout, recipe: Recipe, take played: Replay) -> Audit {
  spec grouped = operations.group((old played).runs, recipe)
  spec met = contacts.of_parts(layout, (old played).runs)

  // Every section has a history, and every history is true.
  claim every id, part in layout.parts {
    if part.kind is not :valve {
      any history in result.histories { Int(history.section) == id }
    }
  }

  claim every history in result.histories {
    accounts.is_history(
      history,
      recipe,
      result.runs,
      grouped,
      met[history.section].contacts,
      (old played).end else Moment.epoch(),
    )
  }

  // Beer that went, or may have gone, through a section is flagged exactly when that was unfit. If
  // it only passed the mouth, it's flagged exactly when the section was unrinsed. A top-up is
  // flagged exactly when the tank is unrinsed, or wasn't freshly washed as its first beer came.
  claim every history in result.histories {
    every at, visit in history.visits {
      result.flags.has(Flag { transfer: visit.operation, hazard: :unclean(visit) })
        == accounts.is_beer_at_risk(
          recipe,
          result.runs,
          stretches_of(recipe, result.runs, grouped, met[history.section].contacts),
          at,
        )
    }
  }

  // Beer that's filled into a section is warned of whenever that was unfit.
  claim every history in result.histories {
    every at, visit in history.visits {
      if accounts.is_fill_at_risk(
        recipe,
        result.runs,
        stretches_of(recipe, result.runs, grouped, met[history.section].contacts),
        at,
      ) {
        accounts.has_fill_warning(result.warnings, visit)
      }
    }
  }

  // A section that no run tops up is judged as if there were no such thing.
  claim every history in result.histories {
    if every run in result.runs {
      every tank in run.tops_up { tank.section != history.section }
    } {
      every contact in met[history.section].contacts { not past.is_on_beer(result.runs, contact) }
    }
  }

  // One verdict never covers beer that came back to a section after a long break.
  claim every history in result.histories {
    every stretch in stretches_of(recipe, result.runs, grouped, met[history.section].contacts) {
      every at, contact in stretch.contacts {
        if past.has_beer(past.liquids_in(result.runs, contact)) {
          not past.comes_back_late(recipe, stretch.contacts[..at], contact)
        }
      }
    }
  }

  Replay { runs, warnings, end } = take played
  grouping = operations.group(runs, recipe)
  timelines = contacts.of_parts(layout, runs)
  var histories = List<History>()

  // With an empty log nothing has been washed, so any time gives the same condition.
  now = end else Moment.epoch()
  for section: PartId, part in layout.parts {
    if part.is_section() {
      histories.push(history_of(section, recipe, runs, grouping, timelines[section].contacts, now))
    }
  }

  proof risks_are_real(recipe, runs, grouping, timelines, histories, now)
  flags = find_flags(runs, grouping.operations, histories)
  all_warnings = (warnings + fill_warnings(runs, grouping.operations, histories)).sorted_by(
    warning => warning.line
  )
  Audit { runs, operations: grouping.operations, histories, flags, warnings: all_warnings }
}

// Returns the flags in order of their transfers.
fn find_flags(runs: [Run], all: [Operation], histories: [History]) -> List<Flag> {
  // Every visit that puts beer at risk is flagged, and no other visit is.
  claim every history in histories {
    every visit in history.visits {
      if accounts.is_risky(all, visit) {
        result.has(Flag { transfer: visit.operation, hazard: :unclean(visit) })
      }
    }
  }

  claim every flag in result {
    if flag.hazard is :unclean(visit) { accounts.is_risky(all, visit) }
  }

  var flags = List<Flag>()
  for transfer, operation in all {
    if operation.kind is not :transfer { continue }
    for liquid in Set.of(operation.runs.flat_map(run => runs[run].flow.liquids)) {
      if liquid.kind is :chemical(_) { flags.push(Flag { transfer, hazard: :mixed(liquid) }) }
    }
  }

  for history in histories {
    for visit in history.visits {
      is_unfit = visit.condition.faults.any(fault => {
        visit.reach is not :dead_end or fault is :unrinsed(_)
      })

      if all[visit.operation].kind is :transfer and is_unfit {
        flags.push(Flag { transfer: visit.operation, hazard: :unclean(visit) })
      }
    }
  }

  flags.sorted_by(flag => flag.transfer)
}

fn fill_warnings(runs: [Run], all: [Operation], histories: [History]) -> List<Warning> {
  claim every history in histories {
    every visit in history.visits {
      if accounts.is_unclean_fill(runs, all, visit) { accounts.has_fill_warning(result, visit) }
    }
  }

  var warnings = List<Warning>()
  for history in histories {
    for visit in history.visits {
      if all[visit.operation].kind is not :fill or visit.condition.faults.is_empty() { continue }
      run = runs[visit.first_run]
      if run.flow.has_beer() {
        problem: Problem = :unclean_fill(visit.section, visit.condition)
        warnings.push(Warning { line: run.line, at: run.from, problem })
      }
    }
  }

  warnings
}
