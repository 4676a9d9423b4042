// Follows the flows from one line of the log to the next, and puts what they bring into the tanks.
import ./cellar { Cellar }
import ./events { Event }
import ./flows { Flow }
import ./hygiene
import ./layout { PlaceId }
import ./recipe { Liquid }
import ./replay { Warning }

// A flow that has gone on unchanged since this line.
pub data Stream { flow: Flow, since_line: Int }

// Returns the streams after an event, which the cellar has already had.
pub fn after(
  event: Event,
  before: [Stream],
  edit cellar: Cellar,
  edit warnings: List<Warning>,
) -> List<Stream> {
  claim identical(cellar.layout, old cellar.layout)

  var streams = List<Stream>()
  for flow in take settle(event, before, edit cellar, edit warnings) {
    line = since_line(before, flow, event)
    streams.push(Stream { flow, since_line: line })
  }

  streams
}

fn since_line(before: [Stream], flow: Flow, event: Event) -> Int {
  before.first_where(stream => stream.flow == flow)?.since_line else event.line
}

// Returns the flows, once each tank holds what they bring it. Another flow may draw on that tank,
// so this goes round until nothing new arrives.
fn settle(
  event: Event,
  before: [Stream],
  edit cellar: Cellar,
  edit warnings: List<Warning>,
) -> List<Flow> {
  // A chemical that needs rinsing is in every tank that it may have been pumped into.
  claim every flow in result {
    every destination in flow.destinations {
      every liquid in flow.liquids {
        if cellar.is_tank(destination.vessel) and hygiene.rinse_needed(liquid) > 0 {
          cellar.holds(destination.vessel, liquid)
        }
      }
    }
  }

  // It's in every tank that it may have passed through, too.
  claim every flow in result {
    every passage in flow.passages {
      every liquid in flow.liquids {
        if cellar.is_tank(passage.tank.place) and hygiene.rinse_needed(liquid) > 0 {
          cellar.holds(passage.tank.place, liquid)
        }
      }
    }
  }

  // Pumping never takes a liquid out of a tank.
  claim every tank: PlaceId {
    every liquid: Liquid {
      if (old cellar).holds(tank, liquid) { cellar.holds(tank, liquid) }
    }
  }

  loop {
    traced = flows.trace(cellar)
    var is_settled = true
    for flow in traced {
      line = since_line(before, flow, event)
      for destination in flow.destinations {
        for liquid in flow.liquids {
          if not cellar.would_keep(destination.vessel, liquid) { continue }
          held = cellar.contents[destination.vessel].liquids
          if not held.is_empty() {
            warnings.push(Warning(event, :spill(liquid, destination, held)))
          }

          cellar.contents[destination.vessel].receive(liquid, flow.is_presumed(cellar))
          is_settled = false
        }

        for batch in flow.batches {
          is_in_doubt = batch.tank.is_in_doubt or destination.is_in_doubt or flow.may_be_split
          if cellar.pass_beer(batch.tank.vessel, destination.vessel, line, is_in_doubt) {
            is_settled = false
          }
        }
      }

      for passage in flow.passages {
        for liquid in flow.liquids {
          if liquid.rinse_time() > 0s and cellar.would_keep(passage.tank.place, liquid) {
            cellar.contents[passage.tank.place].receive(liquid, flow.is_presumed(cellar))
            is_settled = false
          }
        }
      }
    }

    if is_settled { return traced }
  }
}
