// Works out where liquid goes while the cellar stands as it does.
import ./cellar { Cellar }
import ./circuit as circuits { Circuit, Link, Mouth }
import ./layout { CheckedTank, PartId, PlaceId }
import ./motions { Motions }
import ./passages { Passage }
import ./recipe { Liquid }
import ./seepage
import ./shared_tanks
import ./tanks { Leftover }
import ./troubles { Dilution, Trouble }

// How a liquid met a section, from least to most.
pub type Reach =
  | dead_end  // It could get in, but there was no way through.
  | maybe     // The log doesn't show whether it flowed through.
  | through

pub data Reached { section: PartId, reach: Reach }

// A tank or drain at one end of a flow. It's in doubt if that depends on an unknown valve, or if
// it's a source that may have too little to draw.
pub data Terminal { vessel: PlaceId, is_in_doubt: Bool }

// The beer in one tank. Each time that the tank is refilled, it's a different batch.
pub data Batch { tank: Terminal, fills: Int }

pub data Flow {
  pumps: List<PartId>,
  sources: List<Terminal>,
  destinations: List<Terminal>,
  liquids: List<Liquid>,  // All that the sources hold.
  batches: List<Batch>,   // The beer among that.

  // The route in order from the sources, then the checked tanks at its ends, and then what its
  // chemical gets into from those. It's empty if there's no liquid.
  sections: List<Reached>,
  // What's getting into all of them from a tank that another flow fills.
  seepage: List<Liquid> = [],
  passages: List<Passage> = [],
  leftovers: List<Leftover> = [],
  unknown_valves: List<PartId>,
  may_be_split: Bool,  // Only unknown valves join its pumps, so it may really be several flows.

  // An unknown valve in an earlier flow may have left one source dry, while another gives beer.
  may_lack_a_source: Bool,
  trouble: Trouble?,

  // If the trouble is that return pumps have nothing to draw, when liquid last came to them.
  runs_on_since: Moment? = none,
  dilutions: List<Dilution> = [],
}

// What a `fill` or the layout puts in a checked tank dirties it as a dead end does, so it's kept as
// a flow with no pumps.
pub fn of_fill(tank: CheckedTank, liquids: [Liquid]) -> Flow {
  Flow {
    pumps: [],
    sources: [],
    destinations: [],
    liquids,
    batches: [],
    sections: [Reached { section: tank.section, reach: :dead_end }],
    unknown_valves: [],
    may_be_split: false,
    may_lack_a_source: false,
    trouble: none,
  }
}

pub fn Flow.is_fill(self) -> Bool { @pumps.is_empty() }

// A flow's pumps are all joined, so whatever is open to one of them is open to the rest, and any
// one can stand for the whole flow.
pub fn Flow.any_pump(self) -> PartId { @pumps[0] }

pub fn Flow.has_beer(self) -> Bool { @liquids.any(liquid => liquid.kind is :beer) }

pub fn Flow.needs_rinsing(self) -> Bool { @liquids.any(liquid => liquid.rinse_time() > 0s) }

pub fn Flow.dirties(self, section: PartId, liquid: Liquid) -> Bool {
  liquid.kind is :beer
    or not @leftovers.any(own => own.tank.section == section and own.liquid == liquid)
}

pub fn Flow.section_set(self) -> Set<PartId> { Set.of(@sections.map(reached => reached.section)) }

// Whether an unknown valve, now or earlier, may decide what the flow does to a tank.
pub fn Flow.is_presumed(self, cellar: Cellar) -> Bool {
  not @unknown_valves.is_empty()
    or @sources.any(source => cellar.contents[source.vessel].certainty() is not :certain)
}

// Returns a flow for each set of running pumps that may be joined. No section is flushed by two of
// them.
pub fn trace(cellar: Cellar) -> List<Flow> {
  // Liquid is only said to flow through a section that isn't in a dead end, whichever way each
  // unknown valve really stands.
  claim every flow in result { has_sure_route(cellar, flow) }

  apart = trace_with(cellar, [], [])
  if not cellar.layout.has_balls { return apart }  // This only saves time.
  found = passages.find(cellar)
  var joined = found.filter(passage => not cellar.contents[passage.tank.place].has_beer())
  var flows = if joined.is_empty() { copy apart } else { trace_with(cellar, joined, apart) }

  // Beer that may be in a tank is taken to be there, except where that would help.
  loop {
    harmful = next_harmful(cellar, found, joined, apart, flows)
    if harmful.is_empty() { break }
    joined += harmful
    flows = trace_with(cellar, joined, apart)
  }

  seepage.spread(cellar, found, edit flows)
  shared_tanks.share(cellar, edit flows)
  flows
}

// `apart` is what the flows would be with no passages, if there are any.
fn trace_with(cellar: Cellar, found: [Passage], apart: [Flow]) -> List<Flow> {
  claim every flow in result { has_sure_route(cellar, flow) }

  var flows = List<Flow>()
  for pump in cellar.running {
    if flows.any(flow => flow.pumps.has(pump)) { continue }
    var circuit = circuits.around(cellar, [pump], found)
    if not circuit.passages.is_empty() {
      joined = apart.filter(flow => circuit.links.any(link => link.part == flow.any_pump()))
      circuit.draw_only(joined.flat_map(flow => flow.sources))
    }

    flows.push(solve(cellar, circuit))
  }

  flows
}

// Some of the passages that aren't joined yet and would do harm, if any would. Only one between two
// flows can be harmless, so those within one flow need no trial, and are all taken at once.
fn next_harmful(
  cellar: Cellar,
  found: [Passage],
  joined: [Passage],
  apart: [Flow],
  flows: [Flow],
) -> List<Passage> {
  waiting = found.filter(passage => not joined.has(passage))
  if waiting.is_empty() { return [] }
  met = flows.map(flow => circuits.around(cellar, flow.pumps, joined).checked_tanks(cellar))
  within = waiting.filter(passage => met.count(tanks => tanks.has(passage.tank)) == 1)
  if not within.is_empty() { return within }
  first = waiting.first_where(passage => would_do_harm(cellar, passage.tank, joined, apart, flows))
  [first else return []]
}

// Whether liquid that passed through this tank might do worse than the flows that stop at it. It
// wouldn't if it only carried the supply's liquid along the same two lines, just as surely.
fn would_do_harm(
  cellar: Cellar,
  tank: CheckedTank,
  joined: [Passage],
  apart: [Flow],
  flows: [Flow],
) -> Bool {
  passage = Passage { tank, is_in_doubt: false, may_be_source: false }
  passing = trace_with(cellar, joined + [passage], apart)
  whole = passing.first_where(flow => flow.passages.has(passage)) else panic("a pump drains it")
  [first, second] = flows.filter(flow => whole.pumps.has(flow.any_pump())) else return true
  sections = Set.of(first.sections + second.sections)
  destinations = first.destinations + second.destinations
  (whole.sources != first.sources and whole.sources != second.sources)
    or whole.destinations.any(destination => not destinations.has(destination))
    or whole.sections.any(met => { met.section != tank.section and not sections.has(met) })
}

// Whether a flow would be one with another pump's, but for beer that may not be in a tank.
pub fn may_be_joined(cellar: Cellar, flow: Flow, pump: PartId) -> Bool {
  if not cellar.layout.has_balls { return false }  // This only saves time.
  not flow.pumps.has(pump)
    and circuits.around(cellar, [pump], passages.find(cellar)).links
      .any(link => link.part == flow.any_pump())
}

spec fn has_sure_route(cellar: Cellar, flow: Flow) -> Bool {
  every reached in flow.sections {
    if reached.reach is :through and cellar.kind_of(reached.section) != :tank {
      circuits.is_surely_on_route(cellar, reached.section)
    }
  }
}

fn solve(cellar: Cellar, circuit: Circuit) -> Flow {
  proved require circuit.is_in(cellar)
  claim has_sure_route(cellar, result)

  // The pumps have to manage with every unknown valve closed, and mustn't churn with them all open.
  claim every reached in result.sections {
    if reached.reach is :through {
      circuit.without_doubt().motion().is_complete and not circuit.motion().is_short_circuit
    }
  }

  motions = Motions.new(cellar, circuit)
  Motions { possible, certain, .. } = motions
  sources = terminals(possible.sources, certain.sources)
  surely_sent = certain.destinations.filter(mouth => not circuit.passes(mouth.vessel))
  destinations = terminals(possible.destinations, surely_sent)
  liquids = liquids_in(cellar, sources)
  batches = batches_in(cellar, sources)
  has_beer = not batches.is_empty()
  links = circuit.links_from(possible.sources.filter(mouth => not circuit.passes(mouth.vessel)))
  route = if liquids.is_empty() { [] } else { route_along(cellar, links, motions, has_beer) }
  checked = circuit.checked_tanks(cellar)
  ends = tanks_at_ends(circuit, checked, has_beer)
    .filter_map(tank => tanks.reached(cellar, tank, motions))
  dilutions = destinations.flat_map(tank => troubles.dilutions(cellar, tank, possible))
  Flow {
    pumps: links.filter(link => link.is_pump).map(link => link.part),
    sources,
    destinations,
    liquids,
    batches,
    sections: route + ends,
    passages: circuit.passages,
    leftovers: checked.flat_map(tank => tanks.leftovers(cellar, tank, possible)),
    unknown_valves: links.filter(link => link.is_in_doubt).map(link => link.part),
    may_be_split: motions.may_not_pass or not certain.is_joined,
    may_lack_a_source: motions.lacking is not none,
    trouble: troubles.of_pumps(possible),
    runs_on_since: troubles.runs_on_since(cellar, circuit, possible),
    dilutions,
  }
}

fn liquids_in(cellar: Cellar, sources: [Terminal]) -> List<Liquid> {
  var liquids = List<Liquid>()
  for source in sources {
    for liquid in cellar.contents[source.vessel].liquids { liquids.push_unique(liquid) }
  }

  liquids
}

fn batches_in(cellar: Cellar, sources: [Terminal]) -> List<Batch> {
  sources
    .filter(tank => cellar.contents[tank.vessel].has_beer())
    .map(tank => Batch { tank, fills: cellar.contents[tank.vessel].fills })
}

// The sections among these links. Beer never passes through a tank, so a flow with beer leaves
// them out of its route, and meets each one as it would at an end.
fn route_along(cellar: Cellar, links: [Link], motions: Motions, has_beer: Bool) -> List<Reached> {
  wetted = links.filter(link => {
    part = cellar.layout.parts[link.part]
    part.is_section() and not (has_beer and part.kind is :tank)
  })

  wetted.map(link => Reached { section: link.part, reach: reach_of(link.part, motions) })
}

// The checked tanks that a flow meets and that aren't on its route, given those at its mouths.
fn tanks_at_ends(circuit: Circuit, at_mouths: [CheckedTank], has_beer: Bool) -> List<CheckedTank> {
  ends = at_mouths.filter(tank => not circuit.passes(tank.place))
  if has_beer { ends + circuit.passages.map(passage => passage.tank) } else { ends }
}

fn reach_of(part: PartId, motions: Motions) -> Reach {
  if motions.surely(motion => motion.carrying.has(part)) {
    :through
  } else if motions.possible.carrying.has(part) {
    :maybe
  } else {
    :dead_end
  }
}

// The sections of a flow that one of its pumps can't vouch for.
pub data Bypassed {
  surely: Set<PartId> = Set(),  // Their liquid doesn't go through that pump.
  maybe: Set<PartId> = Set(),  // Whether it does depends on an unknown valve, or a source in doubt.
}

pub fn bypassed(cellar: Cellar, flow: Flow, pump: PartId) -> Bypassed {
  if flow.pumps.size == 1 { return Bypassed {} }
  var circuit = circuits.around(cellar, [pump], flow.passages)
  if not flow.passages.is_empty() { circuit.draw_only(flow.sources) }
  possible = circuit.line_of(cellar, pump)
  certain = circuit.without_doubt().line_of(cellar, pump)
  sections = flow.section_set()
  Bypassed {
    surely: sections.difference(possible),
    maybe: sections.intersection(possible).difference(certain),
  }
}

// Lists each vessel once, in the layout's order.
fn terminals(possible: [Mouth], certain: [Mouth]) -> List<Terminal> {
  var vessels = possible.map(mouth => mouth.vessel).sorted_by(vessel => Int(vessel))
  vessels.dedup()
  vessels.map(vessel => {
    Terminal { vessel, is_in_doubt: not certain.any(mouth => mouth.vessel == vessel) }
  })
}
