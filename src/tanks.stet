// How flows meet checked tanks, and what they leave in them.
import ./cellar { Cellar }
import ./circuit { Motion }
import ./events { Event }
import ./flows { Flow, Reach, Reached }
import ./layout { CheckedTank, PlaceId }
import ./motions { Motions }
import ./past
import ./recipe { Liquid }

// Returns none if the flow changes nothing in the tank.
pub fn reached(cellar: Cellar, tank: CheckedTank, motions: Motions) -> Reached? {
  require cellar.layout.is_tank(tank.section)
  claim if result is some(met) { cellar.kind_of(met.section) == :tank }

  // Without another tank's beer, it's flushed only if it's certainly drawn on, and that liquid is
  // pumped round to its ball.
  claim if result?.reach == :through {
    motions.certain.is_complete
      and not motions.possible.is_short_circuit
      and (has_other_beer(cellar, motions.possible, tank.place)
        or (is_sprayed_and_drawn(motions.certain, tank.place)
          and motions.certain.recirculated.has(tank.place)))
  }

  // Another tank's beer that may be pumped in is always judged.
  claim if has_other_beer(cellar, motions.possible, tank.place)
      and (any mouth in motions.possible.destinations { mouth.vessel == tank.place }) {
    result is some(met) and met.reach is not :dead_end
  }

  Reached { section: tank.section, reach: try reach_of(cellar, tank.place, motions) }
}

spec fn has_other_beer(cellar: Cellar, motion: Motion, tank: PlaceId) -> Bool {
  any mouth in motion.sources {
    mouth.vessel != tank
      and cellar.contents.items.get(Int(mouth.vessel)) is some(held)
      and past.has_beer(held.liquids)
  }
}

spec fn is_sprayed_and_drawn(motion: Motion, tank: PlaceId) -> Bool {
  (any mouth in motion.destinations { mouth.vessel == tank and mouth.is_ball })
    and any mouth in motion.sources { mouth.vessel == tank }
}

fn reach_of(cellar: Cellar, tank: PlaceId, motions: Motions) -> Reach? {
  possible = motions.possible
  others = other_liquids(cellar, possible, tank)
  if others.any(liquid => liquid.kind is :beer) {
    if not possible.sends_to(tank) { return :dead_end }
    is_sure = motions.surely(motion => {
      motion.sends_to(tank) and motion.sources.any(mouth => mouth.vessel != tank)
    })

    return if is_sure { :through } else { :maybe }
  }

  if cellar.contents[tank].holding() is :cleaner and recirculates(possible, tank) {
    return if motions.surely(motion => recirculates(motion, tank)) { :through } else { :maybe }
  }

  // A transfer of the tank's own beer is no part of its history, even if water pushes it out.
  is_one_flow = motions.certain.is_joined and not motions.may_not_pass
  is_own_transfer =
    cellar.contents[tank].has_beer() and motions.certain.draws_on(tank) and is_one_flow
  is_met = others.any(liquid => not is_own_transfer or liquid.rinse_time() > 0s)
  if is_met { :dead_end } else { none }
}

fn recirculates(motion: Motion, tank: PlaceId) -> Bool {
  motion.draws_on(tank) and motion.sprays(tank) and motion.recirculated.has(tank)
}

// All that a flow may draw from other tanks than this.
pub fn other_liquids(cellar: Cellar, possible: Motion, tank: PlaceId) -> List<Liquid> {
  claim every liquid: Liquid {
    result.has(liquid) == any mouth in possible.sources {
      mouth.vessel != tank and cellar.holds(mouth.vessel, liquid)
    }
  }

  var liquids = List<Liquid>()
  for mouth in possible.sources {
    if mouth.vessel == tank { continue }
    for liquid in cellar.contents[mouth.vessel].liquids {
      if not liquids.has(liquid) { liquids.push(liquid) }
    }
  }

  liquids
}

// What a flow draws from a checked tank, and from no other. That may have been partly rinsed out,
// and it doesn't dirty the tank afresh by leaving.
pub data Leftover { tank: CheckedTank, liquid: Liquid }

pub fn leftovers(cellar: Cellar, tank: CheckedTank, possible: Motion) -> List<Leftover> {
  if not possible.draws_on(tank.place) { return [] }
  others = other_liquids(cellar, possible, tank.place)
  cellar.contents[tank.place].liquids
    .filter(liquid => liquid.rinse_time() > 0s and not others.has(liquid))
    .map(liquid => Leftover { tank, liquid })
}

// The flow that stands for a line of the log, if that's a `fill` that dirties a checked tank. More
// of the cleaner that the tank was filled with changes nothing.
pub fn flow_of_fill(cellar: Cellar, event: Event) -> Flow? {
  :fill(place, liquids) = event.action else return none
  tank = try cellar.layout.checked_tank_at(place)
  held = cellar.contents[place]
  is_same_cleaner = held.holding() is :cleaner and held.liquids == liquids
  if liquids.is_empty() or is_same_cleaner { none } else { flows.of_fill(tank, liquids) }
}

// Records how a flow dirties, rinses or passes through its checked tanks, between two times.
pub fn record_flow(edit cellar: Cellar, flow: Flow, from: Moment, to: Moment) {
  // Nothing but a flush of rinse liquid takes anything out of a tank, and that never takes beer.
  claim every tank: PlaceId {
    every liquid: Liquid {
      if (old cellar).holds(tank, liquid) and not cellar.holds(tank, liquid) {
        liquid.kind is not :beer
          and flow.liquids is [only]
          and only.kind is :rinse
          and any met in flow.sections {
            met.reach is :through and cellar.layout.parts.get(Int(met.section))?.ends?.to == tank
          }
      }
    }
  }

  is_rinse = flow.liquids is [liquid] and liquid.kind is :rinse
  for met in flow.sections {
    tank = cellar.layout.checked_tank_of(met.section) else continue
    edit held = cellar.contents[tank.place]
    for liquid in flow.liquids {
      if flow.dirties(tank.section, liquid) { held.wet(liquid) }
    }

    for liquid in flow.seepage { held.wet(liquid) }
    if met.reach is not :through { continue }
    if is_rinse { held.rinse(to - from) }
    if flow.passages.any(passage => passage.tank == tank) { held.pass_through(until: to) }
  }

  if flow.is_presumed(cellar) {
    for passage in flow.passages { cellar.contents[passage.tank.place].presume() }
  }
}
