// Decides which flow, if any, flushes a checked tank that several meet in at once.
import ./cellar { Cellar }
import ./flows { Flow, Reached }
import ./layout { PartId }

// Only the first flow that may recirculate a tank can flush it, and none can while another is open
// to it with beer, or a different chemical that needs rinsing. The others are harmless to a tank
// that is flushed, so they leave it out, and don't come between its readings.
pub fn share(cellar: Cellar, edit traced: List<Flow>) {
  claim gains_no_credit(traced, old traced)

  for at in 0..traced.size {
    if traced[at].has_beer() { continue }
    for n in 0..traced[at].sections.size {
      Reached { section, reach } = traced[at].sections[n]
      if not cellar.layout.is_tank(section) { continue }
      if is_contested(traced, at, section) {
        traced[at].sections[n].reach = :dead_end
      } else if reach is :through and traced[at].liquids.size == 1 {
        for other, edit flow in traced {
          if other != at { flow.sections.retain(met => met.section != section) }
        }
      }
    }
  }
}

pub spec fn gains_no_credit(now: [Flow], before: [Flow]) -> Bool {
  now.size == before.size and every at, flow in now {
    every met in flow.sections { met.reach is :dead_end or before[at].sections.has(met) }
  }
}

fn is_contested(traced: [Flow], at: Int, section: PartId) -> Bool {
  for other, flow in traced {
    if other == at { continue }
    reached = flow.sections.first_where(reached => reached.section == section) else continue
    brings_dirt = flow.liquids.any(liquid => {
      (liquid.kind is :beer or liquid.rinse_time() > 0s) and not traced[at].liquids.has(liquid)
    })

    if brings_dirt or (other < at and reached.reach is not :dead_end) { return true }
  }

  false
}
