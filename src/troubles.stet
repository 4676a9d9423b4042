// Finds what a person should be warned of in a flow.
import ./cellar { Cellar }
import ./circuit { Circuit, Motion }
import ./flows { Terminal }
import ./recipe { Liquid }
import ./tanks

// Why a running pump can't have moved liquid from one vessel to another.
pub type Trouble = no_source | no_way_out | no_route | short_circuit

pub fn of_pumps(possible: Motion) -> Trouble? {
  if possible.sources.is_empty() { return :no_source }
  if possible.destinations.is_empty() { return :no_way_out }
  if not possible.is_complete { return :no_route }
  if possible.is_short_circuit { :short_circuit } else { none }
}

// If pumps have nothing to draw only because liquid has stopped passing through the tanks that they
// drain, returns when it stopped for the one that has gone without for longest.
pub fn runs_on_since(cellar: Cellar, circuit: Circuit, possible: Motion) -> Moment? {
  if possible.is_fed { return none }
  if not cellar.layout.has_balls { return none }  // This only saves time.
  certain = circuit.without_doubt()
  open_to_intake = certain.drained()
  drained = certain.checked_tanks(cellar)
    .map(tank => tank.place)
    .filter(tank => cellar.contents[tank].passed_at is not none and open_to_intake.has(tank))
    .sorted_by(tank => cellar.contents[tank].passed_at else panic("it was passed through"))
  for at, tank in reverse drained {
    fed = certain.with_wet(drained[at..]).motion()
    is_sound = fed.is_complete and not possible.is_short_circuit
    if fed.is_fed and (possible.sources.is_empty() or is_sound) {
      return cellar.contents[tank].passed_at
    }
  }

  none
}

// Rinse liquid that may go by a ball into beer. Nobody pushes beer out that way.
pub data Dilution { rinse: Liquid, tank: Terminal, held: List<Liquid> }

pub fn dilutions(cellar: Cellar, tank: Terminal, possible: Motion) -> List<Dilution> {
  if not cellar.contents[tank.vessel].has_beer() or not possible.sprays(tank.vessel) { return [] }
  liquids = tanks.other_liquids(cellar, possible, tank.vessel)
  Set.of(liquids.filter(liquid => liquid.kind is :rinse)).map(rinse => {
    Dilution { rinse, tank, held: cellar.contents[tank.vessel].liquids }
  })
}
