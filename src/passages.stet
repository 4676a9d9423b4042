// Finds the checked tanks that liquid passes through, by being sprayed in while it's drawn out.
import ./cellar { Cellar }
import ./circuit as circuits { Circuit }
import ./layout { PlaceId }

// A passage is in doubt if it depends on an unknown valve, or on a source in doubt. The tank may
// then be a destination after all, and a source too unless it's certainly hollow and sprayed.
pub data Passage { tank: PlaceId, is_in_doubt: Bool, may_be_source: Bool }

// Some may be through a tank that holds beer, if it's only by an unknown valve that it does.
pub fn find(cellar: Cellar) -> List<Passage> {
  possible = circuits.around(cellar, cellar.running, [])
  certain = possible.without_doubt()
  checked = possible.checked_tanks(cellar)
  hollow = checked.filter(tank => {
    cellar.is_hollow(tank) and not is_sent_beer(cellar, possible, tank)
  })

  maybe_hollow = checked.filter(tank => cellar.has_beer(tank) and cellar.may_be_dry(tank))
  sure = passed(cellar, certain, hollow)
  passed(cellar, possible, hollow + maybe_hollow).map(tank => {
    may_be_source = cellar.has_beer(tank) or not is_sprayed(cellar, certain, tank, sure)
    Passage { tank, is_in_doubt: not sure.has(tank), may_be_source }
  })
}

// What passes through one tank may be sprayed into the next.
fn passed(cellar: Cellar, circuit: Circuit, tanks: [PlaceId]) -> List<PlaceId> {
  drained = tanks.filter(tank => circuit.drains(tank))
  var found = List<PlaceId>()
  loop {
    next = drained.first_where(tank => {
      not found.has(tank) and is_sprayed(cellar, circuit, tank, found)
    })

    found.push(next else return found)
  }
}

fn is_sprayed(cellar: Cellar, circuit: Circuit, tank: PlaceId, passed_tanks: [PlaceId]) -> Bool {
  fed = circuit.fed_by(mouth => {
    has_cleaner =
      mouth.has_liquid and cellar.contents[mouth.vessel].any(liquid => liquid.kind is not :beer)
    mouth.vessel != tank and (has_cleaner or passed_tanks.has(mouth.vessel))
  })

  fed.any(mouth => mouth.vessel == tank and mouth.is_ball)
}

// Beer stays in the tank, whichever end it comes by.
fn is_sent_beer(cellar: Cellar, circuit: Circuit, tank: PlaceId) -> Bool {
  circuit.fed_by(mouth => cellar.has_beer(mouth.vessel)).any(mouth => mouth.vessel == tank)
}
