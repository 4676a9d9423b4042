// How a flow meets the checked tanks at its ends.
import ./cellar { Cellar }
import ./flows { Motions, Reach, Reached }
import ./layout { PlaceId }

// Returns none if the flow changes nothing in the tank.
pub fn reached(cellar: Cellar, tank: PlaceId, motions: Motions) -> Reached? {
  Reached { section: cellar.layout.section_of(tank), reach: try reach_of(cellar, tank, motions) }
}

fn reach_of(cellar: Cellar, tank: PlaceId, motions: Motions) -> Reach? {
  possible = motions.possible
  others = possible.sources.map(mouth => mouth.vessel).filter(source => source != tank)
  if others.any(source => cellar.has_beer(source)) {
    if not possible.sends_to(tank) { return :dead_end }
    is_sure = motions.surely(motion => {
      motion.sends_to(tank) and motion.sources.any(mouth => mouth.vessel != tank)
    })

    return if is_sure { :through } else { :maybe }
  }

  // A transfer of the tank's own beer is no part of its history, even if water pushes it out.
  is_own_transfer = cellar.has_beer(tank) and possible.sources.any(mouth => mouth.vessel == tank)
  is_met = others.any(source => {
    cellar.contents[source].any(liquid => not is_own_transfer or liquid.rinse_time() > 0s)
  })

  if is_met { :dead_end } else { none }
}
