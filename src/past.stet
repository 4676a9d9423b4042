// What a section's past contacts with liquid mean for it. Only claims use this, so it's written to
// be read, and shares nothing with the code that it judges.
import ./contacts { Contact }
import ./hygiene { rinse_needed }
import ./recipe { Liquid, Recipe }
import ./replay { Run }
import ./wash { Flush }

pub spec fn liquids_in(runs: [Run], contact: Contact) -> [Liquid] {
  if 0 <= contact.run < runs.size { runs[contact.run].flow.liquids } else { [] }
}

pub spec fn is_fill(runs: [Run], contact: Contact) -> Bool {
  0 <= contact.run < runs.size and runs[contact.run].flow.pumps.size == 0
}

pub spec fn has_beer(liquids: [Liquid]) -> Bool {
  any liquid in liquids { liquid.kind is :beer }
}

// A contact cleans only if one liquid, other than beer, certainly flowed through for some time.
pub spec fn flush_in(runs: [Run], contact: Contact) -> Flush? {
  [liquid] = liquids_in(runs, contact) else return none
  if contact.reach is not :through or liquid.kind is :beer or contact.to <= contact.from {
    return none
  }

  Flush { liquid, from: contact.from, to: contact.to, celsius: contact.celsius }
}

// Beer wipes out all washing, however it reached the section.
pub spec fn flushes_since_beer(runs: [Run], past: [Contact]) -> [Flush] {
  last = past.last() else return []
  if has_beer(liquids_in(runs, last)) { return [] }
  earlier = flushes_since_beer(runs, past[..past.size - 1])
  if flush_in(runs, last) is some(flush) { earlier + [flush] } else { earlier }
}

pub spec fn washed_at(recipe: Recipe, runs: [Run], past: [Contact]) -> Moment? {
  wash.wash_end(recipe, flushes_since_beer(runs, past))
}

// These three are in microseconds.
pub spec fn rinse_given(runs: [Run], contact: Contact) -> Int {
  flush = flush_in(runs, contact) else return 0
  if flush.liquid.kind is :rinse { flush.to.micros() - flush.from.micros() } else { 0 }
}

pub spec fn most_rinse_needed(liquids: [Liquid]) -> Int {
  claim result >= 0 and every liquid in liquids { rinse_needed(liquid) <= result }

  last = liquids.last() else return 0
  max(most_rinse_needed(liquids[..liquids.size - 1]), rinse_needed(last))
}

// Whether the section is a tank, and the flow only has this chemical because it draws on that.
pub spec fn is_leftover(runs: [Run], contact: Contact, liquid: Liquid) -> Bool {
  0 <= contact.run < runs.size
    and liquid.kind is not :beer
    and flush_in(runs, contact) is none
    and any own in runs[contact.run].flow.leftovers {
      own.tank.section == contact.section and own.liquid == liquid
    }
}

pub spec fn dirt_in(runs: [Run], contact: Contact, liquids: [Liquid]) -> [Liquid] {
  liquids.filter(liquid => not is_leftover(runs, contact, liquid))
}

// What was getting in from a tank for as long as the contact lasted.
pub spec fn seepage_in(runs: [Run], contact: Contact) -> [Liquid] {
  if 0 <= contact.run < runs.size { runs[contact.run].flow.seepage } else { [] }
}

pub spec fn rinse_owed(runs: [Run], past: [Contact]) -> Int {
  claim result >= 0

  last = past.last() else return 0
  max(
    rinse_owed(runs, past[..past.size - 1]) - rinse_given(runs, last),
    max(
      most_rinse_needed(dirt_in(runs, last, liquids_in(runs, last))),
      most_rinse_needed(seepage_in(runs, last)),
    ),
  )
}

// Washed, rinsed and within the hold time.
pub spec fn is_fit(recipe: Recipe, runs: [Run], past: [Contact], now: Moment) -> Bool {
  is_freshly_washed(recipe, runs, past, now) and rinse_owed(runs, past) == 0
}

pub spec fn is_freshly_washed(recipe: Recipe, runs: [Run], past: [Contact], now: Moment) -> Bool {
  washed_at(recipe, runs, past) is some(end) and now.micros() - end.micros() <= recipe.hold.micros()
}

// Whether liquid went into a tank, or may have, and all of it on top of beer that was there.
pub spec fn is_top_up(runs: [Run], stretch: [Contact]) -> Bool {
  (any contact in stretch { contact.reach is not :dead_end })
    and every contact in stretch { contact.reach is :dead_end or is_on_beer(runs, contact) }
}

pub spec fn is_on_beer(runs: [Run], contact: Contact) -> Bool {
  0 <= contact.run < runs.size
    and any tank in runs[contact.run].tops_up { tank.section == contact.section }
}

// Whether beer came by a fill, or was pumped in other than as a top-up.
pub spec fn is_first_beer(runs: [Run], stretch: [Contact]) -> Bool {
  stretch.first() is some(first)
    and has_beer(liquids_in(runs, first))
    and (is_fill(runs, first) or any contact in stretch {
      contact.reach is not :dead_end and not is_on_beer(runs, contact)
    })
}

// When liquid last went, or may have gone, through the section.
pub spec fn last_flow(past: [Contact]) -> Moment? {
  last = try past.last()
  if last.reach is :dead_end { last_flow(past[..past.size - 1]) } else { last.to }
}

// Whether liquid goes through again, after standing in the section for longer than the pause.
pub spec fn comes_back_late(recipe: Recipe, past: [Contact], next: Contact) -> Bool {
  next.reach is not :dead_end and last_flow(past) is some(end) and next.from - end > recipe.pause
}

// Once beer has got into a section, or may have, only what came afterwards can wash it.
pub proof fn beer_undoes_all_washing(recipe: Recipe, runs: [Run], past: [Contact], at: Int) {
  require 0 <= at < past.size and has_beer(liquids_in(runs, past[at]))
  claim flushes_since_beer(runs, past) == flushes_since_beer(runs, past[at + 1..])
  claim if every later in past[at + 1..] { later.reach is not :through } {
    washed_at(recipe, runs, past) is none
  }

  decreases past.size

  if at < past.size - 1 {
    beer_undoes_all_washing(recipe, runs, past[..past.size - 1], at)
  }
}

// Every chemical that got in, or may have, is owed its whole rinse from then on, whatever other
// chemicals came before or after it.
pub proof fn each_chemical_needs_its_rinse(
  runs: [Run],
  past: [Contact],
  at: Int,
  chemical: Liquid,
) {
  require 0 <= at < past.size and liquids_in(runs, past[at]).has(chemical)
  require not is_leftover(runs, past[at], chemical)
  claim rinse_owed(runs, past)
    >= rinse_needed(chemical) - past[at + 1..].sum(later => rinse_given(runs, later))
  decreases past.size

  if at < past.size - 1 {
    each_chemical_needs_its_rinse(runs, past[..past.size - 1], at, chemical)
  }
}
