// Decides which flows get a new run at a line of the log.
//
// A new flow does, and usually keeps that one run until it changes. But the audit takes runs in the
// order that they began, and judges beer by what came before its run. So if something spoils a
// section while beer is going through, the rest of that beer needs a run that begins afterwards.
import ./flows { Flow }
import ./layout { Layout }
import ./streams { Stream }

// Returns them in the order that the audit has to take them. If some pumps are in two, then their
// first run takes no time. `fill` is the flow that stands for this line, if it's a `fill`.
pub fn flows_to_begin(layout: Layout, take fill: Flow?, now: [Stream], line: Int) -> List<Flow> {
  // What a fill puts in a tank is there before anything that's pumped in afterwards.
  var beginning = List<Flow>()
  if take fill is some(flow) { beginning.push(flow) }
  for Stream { flow, since_line } in now {
    if since_line != line { continue }

    // An instant of it stands for whichever came first, and leaves the warnings to the rest.
    if may_spoil_itself(layout, flow) {
      beginning.push(Flow { ..flow, unknown_valves: [], dilutions: [] })
    }

    beginning.push(flow)
  }

  // This has to wait for all the new flows, since any of them may be the one that spoils a beer.
  for Stream { flow, .. } in now {
    own = beginning.find_last_where(other => other.pumps == flow.pumps)
    later = beginning[(own.map(at => at + 1) else 0)..]
    if later.any(other => spoils(layout, other, beer: flow)) { beginning.push(flow) }
  }

  beginning
}

// Whether the flow may really be a beer and something else that spoils a tank for it, from pumps
// that only meet there.
fn may_spoil_itself(layout: Layout, flow: Flow) -> Bool {
  flow.may_be_split
    and flow.has_beer()
    and (flow.batches.size > 1 or flow.needs_rinsing())
    and flow.sections.any(met => layout.is_tank(met.section))
}

// Whether a flow leaves a chemical where another's beer goes. That may be in a tank, or in the
// beer's line by way of a tank, or in a cleaning flow's line that's among the beer's dead ends.
fn spoils(layout: Layout, flow: Flow, beer: Flow) -> Bool {
  if not beer.has_beer() { return false }
  (flow.needs_rinsing() and (meets_tank_of(layout, flow, beer) or has_in_dead_end(flow, beer)))
    or (not flow.seepage.is_empty() and has_in_dead_end(beer, flow))
}

// Whether a flow meets a checked tank that the beer may be going into.
fn meets_tank_of(layout: Layout, flow: Flow, beer: Flow) -> Bool {
  beer.sections.any(met => {
    layout.is_tank(met.section)
      and met.reach is not :dead_end
      and flow.sections.any(other => other.section == met.section)
  })
}

// Whether the other flow's line is among this one's dead ends.
fn has_in_dead_end(flow: Flow, other: Flow) -> Bool {
  flow.sections.any(met => met.reach is :dead_end and other.pumps.has(met.section))
}
