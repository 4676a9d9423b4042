// How a flow meets the checked tanks at its ends.
import ./cellar { Cellar }
import ./circuit { Motion }
import ./flows { Motions, Reach, Reached, Terminal }
import ./layout { PlaceId }
import ./recipe { Liquid }

// Returns none if the flow changes nothing in the tank.
pub fn reached(cellar: Cellar, tank: PlaceId, motions: Motions) -> Reached? {
  Reached { section: cellar.layout.section_of(tank), reach: try reach_of(cellar, tank, motions) }
}

fn reach_of(cellar: Cellar, tank: PlaceId, motions: Motions) -> Reach? {
  possible = motions.possible
  others = other_sources(possible, tank)
  if others.any(source => cellar.has_beer(source)) {
    if not possible.sends_to(tank) { return :dead_end }
    is_sure = motions.surely(motion => {
      motion.sends_to(tank) and motion.sources.any(mouth => mouth.vessel != tank)
    })

    return if is_sure { :through } else { :maybe }
  }

  // A transfer of the tank's own beer is no part of its history, even if water pushes it out.
  is_own_transfer = cellar.has_beer(tank) and possible.sources.any(mouth => mouth.vessel == tank)
  is_met = others.any(source => {
    cellar.contents[source].any(liquid => not is_own_transfer or liquid.rinse_time() > 0s)
  })

  if is_met { :dead_end } else { none }
}

fn other_sources(motion: Motion, tank: PlaceId) -> List<PlaceId> {
  motion.sources.map(mouth => mouth.vessel).filter(source => source != tank)
}

// Rinse liquid that may go by a ball into beer. Nobody pushes beer out that way.
pub data Dilution { rinse: Liquid, tank: Terminal, held: List<Liquid> }

pub fn dilutions(cellar: Cellar, tank: Terminal, possible: Motion) -> List<Dilution> {
  if not cellar.has_beer(tank.vessel) or not possible.sprays(tank.vessel) { return [] }
  liquids = other_sources(possible, tank.vessel).flat_map(source => cellar.contents[source])
  Set.of(liquids.filter(liquid => liquid.kind is :rinse))
    .map(rinse => { Dilution { rinse, tank, held: cellar.contents[tank.vessel] } })
}
