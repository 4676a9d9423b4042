// Why a true history gives the right flags.
part of audit

proof fn risk_is_real(
  recipe: Recipe,
  runs: [Run],
  grouping: Grouping,
  met: [Contact],
  visit: Visit,
  at: Int,
) {
  spec stretches = stretches_of(grouping, met)

  require operations.is_grouping_of(grouping, runs) and 0 <= at < stretches.size
  require is_account(visit, recipe, runs, grouping, before(stretches, at), stretches[at])

  claim is_risky(grouping.operations, visit) == is_beer_at_risk(recipe, runs, stretches, at)

  one_operation_each(grouping, met)

  prove every contact in stretches[at] {
    past.has_beer(past.liquids_in(runs, contact))
      == (grouping.operations.get(visit.operation)?.kind == :transfer)
  }
}

proof fn one_operation_each(grouping: Grouping, met: [Contact]) {
  claim every stretch in stretches_of(grouping, met) {
    every contact in stretch {
      grouping.operation_of.get(contact.run) == grouping.operation_of.get(stretch[0].run)
    }
  }

  decreases met.size

  if stretches_of(grouping, met).first() is some(first) {
    one_operation_each(grouping, met[first.size..])
  }
}
