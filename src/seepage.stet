// A chemical that's pumped into a checked tank gets into all that may be open to that tank.
import ./cellar { Cellar }
import ./circuit as circuits { Circuit }
import ./flows { Flow, Reached }
import ./layout { PartId }
import ./passages { Passage }
import ./shared_tanks

// Gives each flow with a chemical that needs rinsing the dead ends that it reaches in that way. If
// they take in a cleaning flow, that has the chemical as its seepage, and so rinses nothing.
pub fn spread(cellar: Cellar, passages: [Passage], edit traced: List<Flow>) {
  claim shared_tanks.gains_no_credit(traced, old traced)

  for at in 0..traced.size {
    if not traced[at].needs_rinsing() { continue }
    (liquids, has_beer) = (copy traced[at].liquids, traced[at].has_beer())
    var sections = beyond(cellar, traced[at], open_to_its_tanks(cellar, traced[at], passages))
    for edit flow in traced {
      is_cleaning = not flow.liquids.is_empty() and not flow.has_beer()
      if not is_cleaning or not sections.has(flow.any_pump()) { continue }

      // A contact between that flow's readings would break its step, so what it flushes is left
      // out. Beer undoes the wash anyway.
      if not has_beer { sections = sections.difference(flushed_by(cellar, flow)) }
      for liquid in liquids {
        if liquid.kind is not :rinse and not flow.liquids.has(liquid) {
          flow.seepage.push_unique(liquid)
        }
      }
    }

    for section in sections.keys().sorted_by(section => Int(section)) {
      traced[at].sections.push(Reached { section, reach: :dead_end })
    }
  }
}

// All that may be open to the checked tanks that a flow may fill, other than by their balls.
fn open_to_its_tanks(cellar: Cellar, flow: Flow, passages: [Passage]) -> Circuit {
  starts = flow.destinations
    .filter_map(destination => cellar.layout.checked_tank_at(destination.vessel))
    .flat_map(tank => cellar.parts_joining(tank.place))
    .filter(part => not cellar.layout.is_tank(part) and cellar.position(part) is not :closed)
  circuits.around(cellar, Set.of(starts).keys(), passages)
}

// The sections of a circuit that a flow doesn't already reach, or draw on.
fn beyond(cellar: Cellar, flow: Flow, circuit: Circuit) -> Set<PartId> {
  layout = cellar.layout
  parts = circuit.links.map(link => link.part).filter(part => layout.parts[part].is_section())
  at_ends = circuit.checked_tanks(cellar)
    .filter(tank => not flow.sources.any(source => source.vessel == tank.place))
    .map(tank => tank.section)
  Set.of(parts + at_ends).difference(flow.section_set())
}

// The pipes, hoses and pumps that a cleaning flow flushes. Tanks are left to `shared_tanks`.
fn flushed_by(cellar: Cellar, flow: Flow) -> Set<PartId> {
  if flow.liquids.size != 1 { return Set() }
  through = flow.sections.filter(met => met.reach is :through)
  Set.of(through.map(met => met.section).filter(section => not cellar.layout.is_tank(section)))
}
