// Why a top-up is given the right faults.
part of histories

proof fn top_up_is_true(
  recipe: Recipe,
  runs: [Run],
  seen: [Contact],
  first: Arrival,
  now: Moment,
  under_beer: Condition,
  found: Condition,
) {
  require accounts.is_condition(under_beer, recipe, runs, first.seen, first.at)
  require accounts.is_condition(found, recipe, runs, seen, now)
  claim accounts.is_top_up_condition(found_by_top_up(under_beer, found), recipe, runs, seen, first)
}
