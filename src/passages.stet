// Finds the checked tanks that liquid passes through, by being sprayed in while it's drawn out.
import ./cellar { Cellar }
import ./circuit as circuits { Circuit, Delivery }
import ./layout { PlaceId }

// A passage is in doubt if it depends on an unknown valve, or on a source in doubt. The tank may
// then be a destination after all, and a source too unless it's certainly hollow and sprayed.
pub data Passage { tank: PlaceId, is_in_doubt: Bool, may_be_source: Bool }

// Some may be through a tank that holds beer, if it's only by an unknown valve that it does.
pub fn find(cellar: Cellar) -> List<Passage> {
  possible = circuits.around(cellar, cellar.running, [])
  certain = possible.without_doubt()
  checked = possible.checked_tanks(cellar)

  // Beer stays in a tank, whichever end it comes by.
  with_beer = possible.deliveries()
    .filter(delivery => delivery.supplies.any(mouth => cellar.has_beer(mouth.vessel)))
  hollow = checked.filter(tank => {
    cellar.is_hollow(tank) and not with_beer.any(delivery => delivery.filled.has(tank))
  })

  maybe_hollow = checked.filter(tank => cellar.has_beer(tank) and cellar.may_be_dry(tank))
  sure = passed(cellar, certain, hollow)
  sure_deliveries = certain.deliveries()
  passed(cellar, possible, hollow + maybe_hollow).map(tank => {
    may_be_source = cellar.has_beer(tank) or not is_sprayed(cellar, sure_deliveries, tank, sure)
    Passage { tank, is_in_doubt: not sure.has(tank), may_be_source }
  })
}

// What passes through one tank may be sprayed into the next.
fn passed(cellar: Cellar, circuit: Circuit, tanks: [PlaceId]) -> Set<PlaceId> {
  if tanks.is_empty() { return Set() }
  drained = circuit.drained()
  deliveries = circuit.deliveries()
  var waiting = tanks.filter(tank => drained.has(tank)), found = Set<PlaceId>()
  while waiting.find_where(tank => is_sprayed(cellar, deliveries, tank, found)) is some(at) {
    _ = found.add(waiting.remove(at))
  }

  found
}

fn is_sprayed(
  cellar: Cellar,
  deliveries: [Delivery],
  tank: PlaceId,
  passed_tanks: Set<PlaceId>,
) -> Bool {
  deliveries.any(delivery => {
    delivery.sprayed.has(tank) and delivery.supplies.any(mouth => {
      has_cleaner =
        mouth.has_liquid and cellar.contents[mouth.vessel].any(liquid => liquid.kind is not :beer)
      mouth.vessel != tank and (has_cleaner or passed_tanks.has(mouth.vessel))
    })
  })
}
