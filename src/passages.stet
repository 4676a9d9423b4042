// Finds the checked tanks that liquid passes through, by being sprayed in while it's drawn out.
import ./cellar { Cellar }
import ./circuit as circuits { Delivery }
import ./layout { CheckedTank }

// A passage is in doubt if it depends on an unknown valve, or on a source in doubt. The tank may
// then be a destination after all, and a source too unless it's certainly sprayed and has no beer.
pub data Passage { tank: CheckedTank, is_in_doubt: Bool, may_be_source: Bool }

// Some may be through a tank that holds beer, if it's only by an unknown valve that it does.
pub fn find(cellar: Cellar) -> List<Passage> {
  possible = circuits.around(cellar, cellar.running, [])
  open_to_intake = possible.drained()
  drained = possible.checked_tanks(cellar).filter(tank => open_to_intake.has(tank.place))
  if drained.is_empty() { return [] }

  // Beer stays in a tank, whichever end it comes by.
  deliveries = possible.deliveries()
  with_beer = deliveries.filter(delivery => {
    delivery.supplies.any(mouth => cellar.contents[mouth.vessel].has_beer())
  })

  // Liquid can pass through a hollow tank, which is one with nothing in it but dregs at most.
  hollow = drained.filter(tank => {
    cellar.contents[tank.place].holding() is :nothing | :dregs
      and not with_beer.any(delivery => delivery.filled.has(tank.place))
  })

  maybe_hollow = drained.filter(tank => {
    cellar.contents[tank.place].has_beer()
      and cellar.contents[tank.place].certainty() is :may_be_dry
  })

  certain = possible.without_doubt()
  (sure_deliveries, surely_drained) = (certain.deliveries(), certain.drained())
  sure = passed(cellar, sure_deliveries, hollow.filter(tank => surely_drained.has(tank.place)))
  passed(cellar, deliveries, hollow + maybe_hollow).map(tank => {
    may_be_source =
      cellar.contents[tank.place].has_beer() or not is_sprayed(cellar, sure_deliveries, tank, sure)
    Passage { tank, is_in_doubt: not sure.has(tank), may_be_source }
  })
}

// Those of the drained tanks that are sprayed. What passes through one may be sprayed into the
// next.
fn passed(cellar: Cellar, deliveries: [Delivery], drained: [CheckedTank]) -> Set<CheckedTank> {
  var waiting = copy drained, found = Set<CheckedTank>()
  while waiting.find_where(tank => is_sprayed(cellar, deliveries, tank, found)) is some(at) {
    _ = found.add(waiting.remove(at))
  }

  found
}

fn is_sprayed(
  cellar: Cellar,
  deliveries: [Delivery],
  tank: CheckedTank,
  passed_tanks: Set<CheckedTank>,
) -> Bool {
  deliveries.any(delivery => {
    delivery.sprayed.has(tank.place) and delivery.supplies.any(mouth => {
      has_cleaner = mouth.has_liquid
        and cellar.contents[mouth.vessel].liquids.any(liquid => liquid.kind is not :beer)
      mouth.vessel != tank.place
        and (has_cleaner
          or (cellar.layout.checked_tank_at(mouth.vessel) is some(other)
            and passed_tanks.has(other)))
    })
  })
}
