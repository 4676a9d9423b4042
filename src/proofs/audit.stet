// Why a true history gives the right flags.
part of audit

proof fn risk_is_real(
  recipe: Recipe,
  runs: [Run],
  grouping: Grouping,
  met: [Contact],
  visit: Visit,
  at: Int,
) {
  spec stretches = stretches_of(recipe, runs, grouping, met)

  require operations.is_grouping_of(grouping, runs) and 0 <= at < stretches.size
  require is_account(
    visit,
    recipe,
    runs,
    grouping,
    before(stretches, at),
    first_beer(runs, stretches, at),
    stretches[at],
  )

  claim is_risky(grouping.operations, visit) == is_beer_at_risk(recipe, runs, stretches, at)
  claim if is_fill_at_risk(recipe, runs, stretches, at) {
    is_unclean_fill(runs, grouping.operations, visit)
  }

  // A stretch is all of one operation, so it has pumped beer throughout or not at all.
  prove every contact in stretches[at] {
    (past.has_beer(past.liquids_in(runs, contact)) and not past.is_fill(runs, contact))
      == (grouping.operations.get(visit.operation)?.kind == :transfer)
  }
}

proof fn top_up_is_true(
  recipe: Recipe,
  runs: [Run],
  seen: [Contact],
  first: Arrival,
  now: Moment,
  under_beer: Condition,
  found: Condition,
) {
  require is_condition(under_beer, recipe, runs, first.seen, first.at)
  require is_condition(found, recipe, runs, seen, now)
  claim is_top_up_condition(found_by_top_up(under_beer, found), recipe, runs, seen, first)
}
