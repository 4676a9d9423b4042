// What a circuit's pumps may do, and what they certainly do, given the valves that are unknown.
import ./cellar { Cellar }
import ./circuit as circuits { Circuit, Motion }

// A circuit is solved in up to three ways.
pub data Motions {
  // With its unknown valves open, it shows all that the liquid may have reached.
  possible: Motion,

  // With them closed, and its sources in doubt dry, it shows what the liquid certainly did.
  certain: Motion,

  // If one source gives beer, and an earlier unknown valve may have left another dry, it's solved
  // a third time without the sources that may be dry.
  lacking: Motion?,
  may_not_pass: Bool,  // A passage is in doubt, and then nothing is certain.
}

pub fn Motions.new(cellar: Cellar, circuit: Circuit) -> Motions {
  proved require circuit.is_in(cellar)
  claim every part in result.certain.carrying { circuits.is_surely_on_route(cellar, part) }
  claim result.certain.is_complete == circuit.without_doubt().motion().is_complete
  claim result.possible.is_short_circuit == circuit.motion().is_short_circuit

  // With no doubt there's nothing to leave out, so the one motion serves for both.
  possible = circuit.motion()
  has_doubt = circuit.has_doubt()
  certain = if has_doubt { circuit.without_doubt().motion() } else { copy possible }
  prove every part in certain.carrying { circuits.is_surely_on_route(cellar, part) } by {
    circuits.known_route_is_sure(
      cellar,
      if has_doubt { circuit.without_doubt() } else { circuit },
      part,
    )
  }

  prove if not has_doubt { circuit.without_doubt() == circuit }
  lacking = without_dry_sources(cellar, circuit, possible)
  may_not_pass = circuit.passages.any(passage => passage.is_in_doubt)
  Motions { possible, certain, lacking, may_not_pass }
}

// Returns none unless one source may be dry while another gives beer.
fn without_dry_sources(cellar: Cellar, circuit: Circuit, possible: Motion) -> Motion? {
  sources = possible.sources.map(mouth => mouth.vessel)
  dry = sources.filter(tank => cellar.contents[tank].certainty() is :may_be_dry)
  may_lack_a_source = sources.any(tank => {
    cellar.contents[tank].has_beer() and dry.any(other => other != tank)
  })

  if may_lack_a_source { circuit.without_doubt().with_dry(dry).motion() } else { none }
}

// Whether liquid certainly flows, and does this. Opening a valve never takes anything off a route,
// but it can let a pump churn its own liquid.
pub fn Motions.surely(self, happens: fn(Motion) -> Bool) -> Bool {
  if @lacking is some(motion) and not (motion.is_complete and happens(motion)) { return false }
  @certain.is_complete
    and happens(@certain)
    and not @possible.is_short_circuit
    and not @may_not_pass
}
