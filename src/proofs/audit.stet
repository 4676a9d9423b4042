// Why a true history gives the right flags.
part of audit

proof fn risks_are_real(
  recipe: Recipe,
  runs: [Run],
  grouping: Grouping,
  timelines: SideTable<PartId, Timeline>,
  histories: [History],
  end: Moment,
) {
  require operations.is_grouping_of(grouping, runs)
  require every history in histories {
    Int(history.section) < timelines.items.size
      and accounts.is_history(
        history,
        recipe,
        runs,
        grouping,
        timelines[history.section].contacts,
        end,
      )
  }

  claim every history in histories {
    every at, visit in history.visits {
      accounts.is_risky(grouping.operations, visit) == accounts.is_beer_at_risk(
        recipe,
        runs,
        stretches_of(recipe, runs, grouping, timelines[history.section].contacts),
        at,
      )
    }
  } by {
    risk_is_real(recipe, runs, grouping, timelines[history.section].contacts, visit, at)
  }

  claim every history in histories {
    every at, visit in history.visits {
      if accounts.is_fill_at_risk(
        recipe,
        runs,
        stretches_of(recipe, runs, grouping, timelines[history.section].contacts),
        at,
      ) {
        accounts.is_unclean_fill(runs, grouping.operations, visit)
      }
    }
  } by {
    risk_is_real(recipe, runs, grouping, timelines[history.section].contacts, visit, at)
  }
}

proof fn risk_is_real(
  recipe: Recipe,
  runs: [Run],
  grouping: Grouping,
  met: [Contact],
  visit: Visit,
  at: Int,
) {
  spec stretches = stretches_of(recipe, runs, grouping, met)

  require operations.is_grouping_of(grouping, runs) and 0 <= at < stretches.size
  require accounts.is_account(
    visit,
    recipe,
    runs,
    grouping,
    accounts.before(stretches, at),
    accounts.first_beer(runs, stretches, at),
    stretches[at].contacts,
  )

  claim accounts.is_risky(grouping.operations, visit)
    == accounts.is_beer_at_risk(recipe, runs, stretches, at)
  claim if accounts.is_fill_at_risk(recipe, runs, stretches, at) {
    accounts.is_unclean_fill(runs, grouping.operations, visit)
  }

  // A stretch is all of one operation, so it has pumped beer throughout or not at all.
  prove every contact in stretches[at].contacts {
    (past.has_beer(past.liquids_in(runs, contact)) and not past.is_fill(runs, contact))
      == (grouping.operations.get(visit.operation)?.kind == :transfer)
  }
}
