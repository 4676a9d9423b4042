// The parts that are joined to a running pump, as a network of numbered points.
import graph { Graph }
import ./cellar { Cellar }
import ./flows { Terminal }
import ./layout { CheckedTank, Ends, PartId, PlaceId }
import ./one_way
import ./passages { Passage }
import ./routes { Branch }

part proofs/circuit

// A part that isn't known to be closed. Only a valve can be in doubt.
pub data Link {
  part: PartId,
  from: Size,
  to: Size,
  is_pump: Bool,
  is_in_doubt: Bool,

  // It's the inside of a tank, which liquid never leaves by its ball. A passage in doubt earns no
  // credit, so its direction is left open.
  is_one_way: Bool,
}

// Where a link meets a vessel. Each has its own point, so that no route passes through the vessel.
// It's in doubt if the vessel's liquid may be too little to draw.
pub data Mouth { point: Size, vessel: PlaceId, is_ball: Bool, has_liquid: Bool, is_in_doubt: Bool }

pub type Circuit {
  pub readonly links: List<Link> = [],
  pub readonly passages: List<Passage> = [],
  mouths: List<Mouth> = [],
  point_count: Size = 0,
  places: ProofOnly<List<PlaceId>> = proof_only([]),  // Where each point is.
}

// Each link is a part of the cellar, between the right places, and a junction has only one point.
pub spec fn Circuit.is_in(self, cellar: Cellar) -> Bool {
  @places.size == @point_count
    and (every a in 0..@places.size {
      every b in 0..a {
        if @places[a] == @places[b] { cellar.is_vessel(@places[a]) }
      }
    })
    and (every mouth in @mouths {
      mouth.point < @point_count and cellar.is_vessel(@places[mouth.point])
    })
    and every link in @links {
      link.from < @point_count
        and link.to < @point_count
        and cellar.span(link.part) == Ends { from: @places[link.from], to: @places[link.to] }
        and link.is_pump == (cellar.kind_of(link.part) == :pump)
        and link.is_in_doubt == not cellar.is_known_open(link.part)
    }
}

// Some junctions and ports, and the one junction or port at which they hang off the rest.
pub spec data Leg { places: List<PlaceId>, mouth: PlaceId }

// Whether the leg would be a dead end if these unknown valves were really open, and the rest
// closed. It would if it has no vessel and no running pump, and nothing leads out of it but its
// mouth.
pub spec fn is_dead_leg(cellar: Cellar, really_open: [PartId], leg: Leg) -> Bool {
  not leg.places.has(leg.mouth)
    and not cellar.is_vessel(leg.mouth)
    and (every place in leg.places { not cellar.is_vessel(place) })
    and every part: PartId {
      is_open = cellar.is_known_open(part) or really_open.has(part)
      if is_open and is_in_leg(cellar, part, leg) and cellar.span(part) is some(ends) {
        cellar.kind_of(part) != :pump
          and (leg.places.has(ends.from) or ends.from == leg.mouth)
          and (leg.places.has(ends.to) or ends.to == leg.mouth)
      }
    }
}

spec fn is_in_leg(cellar: Cellar, part: PartId, leg: Leg) -> Bool {
  cellar.span(part) is some(ends) and (leg.places.has(ends.from) or leg.places.has(ends.to))
}

// The log shows that the part is open, and it's in no dead end however the unknown valves stand.
pub spec fn is_surely_on_route(cellar: Cellar, part: PartId) -> Bool {
  cellar.is_known_open(part) and every really_open: List<PartId> {
    every leg: Leg {
      if is_dead_leg(cellar, really_open, leg) { not is_in_leg(cellar, part, leg) }
    }
  }
}

// Gathers all that's joined to these parts, such as running pumps, if every unknown valve is open.
// A tank with a passage is like a pipe, between a junction at its ball and one at its own place.
pub fn around(cellar: Cellar, starts: [PartId], passages: [Passage]) -> Circuit {
  claim result.is_in(cellar)

  var circuit = Circuit {}
  var junctions = Map<PlaceId, Size>()
  var seen = Set.of(starts)
  var pending = List<PartId>()
  for start in starts {
    if cellar.position(start) is :closed { panic("a circuit starts from parts that may be open") }
    pending.push(start)
  }

  while pending.pop() is some(part) {
    invariant circuit.is_in(cellar) and are_junctions(junctions, circuit, cellar)
    invariant every next in pending { may_be_open(cellar, next) }

    ends = cellar.ends_of(part)
    for at, place in [ends.from, ends.to] {
      invariant circuit.is_in(cellar) and are_junctions(junctions, circuit, cellar)
      invariant every next in pending { may_be_open(cellar, next) }
      invariant every done in [ends.from, ends.to][..at] {
        cellar.is_vessel(done) or junctions.has(done)
      }

      if junctions.has(place) { continue }
      if cellar.layout.places[place].is_vessel() {
        tank = cellar.layout.vessel_at(place)
        passage = passages.first_where(passage => passage.tank.place == tank) else continue
        junctions[place] = circuit.add_passage(cellar, place, passage)
      } else {
        junctions[place] = circuit.add_point(proof_only(place))
      }

      for next in cellar.parts_joining(place) {
        invariant every other in pending { may_be_open(cellar, other) }

        if cellar.position(next) is not :closed and seen.add(next) { pending.push(next) }
      }
    }

    from = junctions.get(ends.from) else circuit.add_mouth(cellar, ends.from)
    to = junctions.get(ends.to) else circuit.add_mouth(cellar, ends.to)
    is_pump = cellar.layout.parts[part].kind is :pump
    circuit.links.push(Link {
      part,
      from,
      to,
      is_pump,
      is_in_doubt: cellar.position(part) is :unknown,
      is_one_way: cellar.layout.is_tank(part)
        and passages.any(passage => passage.tank.place == ends.to and not passage.is_in_doubt),
    })
  }

  circuit
}

fn Circuit.add_point(edit self, place: ProofOnly<PlaceId>) -> Size {
  @places = proof_only(@places + [place])
  @point_count += 1
  @point_count - 1
}

fn Circuit.add_mouth(edit self, cellar: Cellar, place: PlaceId) -> Size {
  point = @add_point(proof_only(place))
  vessel = cellar.layout.vessel_at(place)
  is_ball = vessel != place
  has_liquid = not is_ball and not cellar.contents[vessel].liquids.is_empty()
  is_in_doubt = has_liquid and cellar.contents[vessel].holding() is :dregs
  @mouths.push(Mouth { point, vessel, is_ball, has_liquid, is_in_doubt })
  point
}

fn Circuit.add_passage(edit self, cellar: Cellar, place: PlaceId, passage: Passage) -> Size {
  @passages.push_unique(passage)
  if not passage.is_in_doubt { return @add_point(proof_only(place)) }
  point = @add_mouth(cellar, place)
  edit mouth = @mouths[@mouths.size - 1]
  mouth.has_liquid = mouth.has_liquid and passage.may_be_source
  mouth.is_in_doubt = true
  point
}

// The checked tanks that it has a mouth at.
pub fn Circuit.checked_tanks(self, cellar: Cellar) -> List<CheckedTank> {
  Set.of(@mouths.filter_map(mouth => cellar.layout.checked_tank_at(mouth.vessel))).keys()
}

pub fn Circuit.passes(self, vessel: PlaceId) -> Bool {
  @passages.any(passage => passage.tank.place == vessel)
}

pub fn Circuit.has_doubt(self) -> Bool {
  @links.any(link => link.is_in_doubt) or @mouths.any(mouth => mouth.is_in_doubt)
}

// The same circuit if every unknown valve is closed, and every source in doubt is dry.
pub fn Circuit.without_doubt(self) -> Circuit {
  claim every link in result.links { not link.is_in_doubt and @links.has(link) }
  claim every link in @links { link.is_in_doubt or result.links.has(link) }
  claim every cellar: Cellar {
    if @is_in(cellar) { result.is_in(cellar) }
  }

  Circuit {
    ..self,
    links: @links.filter(link => not link.is_in_doubt),
    mouths: @mouths.map(mouth => {
      Mouth { ..mouth, has_liquid: mouth.has_liquid and not mouth.is_in_doubt, is_in_doubt: false }
    }),
  }
}

// The same circuit if these tanks have nothing to draw.
pub fn Circuit.with_dry(self, tanks: [PlaceId]) -> Circuit {
  Circuit {
    ..self,
    mouths: @mouths.map(mouth => {
      Mouth { ..mouth, has_liquid: mouth.has_liquid and not tanks.has(mouth.vessel) }
    }),
  }
}

// The same circuit if these tanks have something to draw.
pub fn Circuit.with_wet(self, tanks: [PlaceId]) -> Circuit {
  Circuit {
    ..self,
    mouths: @mouths.map(mouth => {
      Mouth {
        ..mouth,
        has_liquid: mouth.has_liquid or (tanks.has(mouth.vessel) and not mouth.is_ball),
      }
    }),
  }
}

// Leaves every other tank with nothing to draw. A pump can't suck on a tank that's only joined to
// it by way of a passage.
pub fn Circuit.draw_only(edit self, sources: [Terminal]) {
  for edit mouth in @mouths {
    own = sources.filter(source => source.vessel == mouth.vessel)
    if own.is_empty() { mouth.has_liquid = false }
    if mouth.has_liquid and own.all(source => source.is_in_doubt) { mouth.is_in_doubt = true }
  }
}

// The vessels that some pump's intake is open to, other than by a ball.
pub fn Circuit.drained(self) -> Set<PlaceId> {
  zones = @zones()
  intakes = intakes_of(@links.filter(link => link.is_pump))
  open = @mouths.filter(mouth => not mouth.is_ball and shares_zone(zones, mouth.point, intakes))
  Set.of(open.map(mouth => mouth.vessel))
}

// The mouths that a pump would get liquid from, by itself or by way of other pumps, and the vessels
// that it would send that to.
pub data Delivery { supplies: List<Mouth>, filled: Set<PlaceId>, sprayed: Set<PlaceId> }

// There's one for each pump.
pub fn Circuit.deliveries(self) -> List<Delivery> {
  zones = @zones()
  pumps = @links.filter(link => link.is_pump)
  backwards = @between(zones, pumps).reversed()
  pumps.map(pump => {
    // allow(slow-guard): there's only one start to check
    is_upstream = backwards.reached([Int(zones[pump.from])])
    ends = @mouths.filter(mouth => zones[mouth.point] == zones[pump.to])
    Delivery {
      supplies: @mouths.filter(mouth => not mouth.is_ball and is_upstream[zones[mouth.point]]),
      filled: Set.of(ends.map(mouth => mouth.vessel)),
      sprayed: Set.of(ends.filter(mouth => mouth.is_ball).map(mouth => mouth.vessel)),
    }
  })
}

// What the pumps do to a circuit whose links are all open.
pub data Motion {
  sources: List<Mouth>,
  destinations: List<Mouth>,
  carrying: Set<PartId>,  // The parts that are on a route, as opposed to in a dead end.
  recirculated: Set<PlaceId>,
  is_short_circuit: Bool,  // Liquid can get from a pump's outlet back to its intake.
  is_joined: Bool,         // The pumps are all joined.
  is_fed: Bool,            // Each has something to draw.
  is_complete: Bool,       // Both of those hold, and each has somewhere to send it.
}

pub fn Motion.draws_on(self, tank: PlaceId) -> Bool { @sources.any(mouth => mouth.vessel == tank) }

pub fn Motion.sends_to(self, vessel: PlaceId) -> Bool {
  @destinations.any(mouth => mouth.vessel == vessel)
}

pub fn Motion.sprays(self, tank: PlaceId) -> Bool {
  @destinations.any(mouth => mouth.vessel == tank and mouth.is_ball)
}

// A pump draws from the tanks in the zone of its intake, and sends to the vessels in the zone of
// its outlet.
pub fn Circuit.motion(self) -> Motion {
  // No part of a side branch carries flow.
  claim every part in result.carrying {
    any link in @links { link.part == part and is_in_no_side_branch(self, link) }
  }

  pumps = @links.filter(link => link.is_pump)
  zones = @zones()
  intakes = intakes_of(pumps)
  outlets = outlets_of(pumps)
  sources = @mouths.filter(mouth => mouth.has_liquid and shares_zone(zones, mouth.point, intakes))
  destinations = @mouths.filter(mouth => shares_zone(zones, mouth.point, outlets))

  // Another pump can feed a pump, or take its liquid away, as well as a vessel can.
  feeds = points_of(sources) + outlets
  exits = points_of(destinations) + intakes
  on_route = pumps + @carriers(feeds, intakes) + @carriers(outlets, exits)
  prove every link in on_route { @links.has(link) and is_in_no_side_branch(self, link) }
  carrying = Set.of(on_route.map(link => link.part))

  is_joined = @joins(pumps)
  is_fed = pumps.all(pump => shares_zone(zones, pump.from, feeds))
  is_complete = is_joined and is_fed and pumps.all(pump => shares_zone(zones, pump.to, exits))

  between_zones = @between(zones, pumps)
  is_short_circuit = between_zones.cycles().any(cycle => cycle is not none)
  Motion {
    sources,
    destinations,
    carrying,
    recirculated: @recirculated(),
    is_short_circuit,
    is_joined,
    is_fed,
    is_complete,
  }
}

fn Circuit.joins(self, pumps: [Link]) -> Bool {
  if pumps.size == 1 { return true }  // This only saves time.
  pieces = @graph_of(ends_of(@links)).connected_components().labels
  pumps.all(pump => pieces[pump.from] == pieces[pumps[0].from])
}

// The links other than pumps that are on a route from one of these inlets to one of these outlets.
fn Circuit.carriers(self, inlets: [Int], outlets: [Int]) -> List<Link> {
  proved require every point in inlets { is_terminal(self, point) }
  proved require every point in outlets { is_terminal(self, point) }
  claim every link in result { @links.has(link) and is_in_no_side_branch(self, link) }

  two_way = ends_of(@links.filter(link => not link.is_pump and not link.is_one_way))
  tanks = ends_of(@links.filter(link => link.is_one_way))
  backward = one_way.unused(@point_count, two_way, tanks, inlets, outlets)
  pipework = @links.filter(link => {
    not link.is_pump and not (link.is_one_way and backward.has((link.from, link.to)))
  })

  is_carrying = routes.carrying(@point_count, ends_of(pipework), inlets, outlets)
  prove every index, link in pipework {
    if is_carrying[index] { is_in_no_side_branch(self, link) }
  } by {
    carrier_is_in_no_side_branch(self, ends_of(pipework), inlets, outlets, link)
  }

  var found = List<Link>()
  for index, link in pipework {
    if is_carrying[index] { found.push(link) }
  }

  found
}

// The tanks whose own liquid is pumped round to their balls.
fn Circuit.recirculated(self) -> Set<PlaceId> {
  balls = Set.of(@mouths.filter(mouth => mouth.is_ball).map(mouth => mouth.vessel))
  if not @mouths.any(mouth => mouth.has_liquid and balls.has(mouth.vessel)) { return Set() }
  Set.of(@deliveries().flat_map(delivery => {
    delivery.supplies
      .filter(mouth => mouth.has_liquid and delivery.sprayed.has(mouth.vessel))
      .map(mouth => mouth.vessel)
  }))
}

// The parts whose liquid also goes through this pump, before or afterwards. That takes in pumps in
// series with it, but not a line that only shares its supply or its return.
pub fn Circuit.line_of(self, cellar: Cellar, part: PartId) -> Set<PartId> {
  pumps = @links.filter(link => link.is_pump)
  zones = @zones()
  between_zones = @between(zones, pumps)
  own = pumps.first_where(pump => pump.part == part) else panic("the pump is in the circuit")

  // allow(slow-guard): there's only one start to check
  is_upstream = between_zones.reversed().reached([Int(zones[own.from])])

  // allow(slow-guard): there's only one start to check
  is_downstream = between_zones.reached([Int(zones[own.to])])
  before = pumps.filter(pump => pump == own or is_upstream[zones[pump.to]])
  after = pumps.filter(pump => pump == own or is_downstream[zones[pump.from]])

  feeds = points_of(@mouths.filter(mouth => mouth.has_liquid)) + outlets_of(pumps)
  exits = points_of(@mouths) + intakes_of(pumps)
  drawn = @carriers(feeds, intakes_of(before))
  sent = @carriers(outlets_of(after), exits)
  var line = Set.of((before + after + drawn + sent).map(link => link.part))

  // A checked tank is on the line that draws on it, and on the one that sprays it.
  for mouth in @mouths {
    tank = cellar.layout.places[mouth.vessel].section else continue
    is_drawn = mouth.has_liquid and shares_zone(zones, mouth.point, intakes_of(before))
    is_sprayed = mouth.is_ball and shares_zone(zones, mouth.point, outlets_of(after))
    if is_drawn or is_sprayed { _ = line.add(tank) }
  }

  line
}

// The links in the order that liquid from these mouths would get to them.
pub fn Circuit.links_from(self, sources: [Mouth]) -> List<Link> {
  backwards = @links.filter(link => not link.is_pump).map(link => (Int(link.to), Int(link.from)))
  var arrival = List.filled(@point_count, @point_count)

  // allow(slow-guard): it's one pass over the sources, beside a search of the whole circuit
  for order, point in @graph_of(ends_of(@links) + backwards).reachable(points_of(sources)) {
    arrival[point] = order
  }

  @links.sorted_by(link => max(arrival[link.from], arrival[link.to]))
}

// Each point's zone, which is all the points that are joined to it without a pump between them.
fn Circuit.zones(self) -> List<u32> {
  @graph_of(ends_of(@links.filter(link => not link.is_pump))).connected_components().labels
}

fn Circuit.between(self, zones: [u32], pumps: [Link]) -> Graph {
  @graph_of(pumps.map(pump => (Int(zones[pump.from]), Int(zones[pump.to]))))
}

fn Circuit.graph_of(self, edges: [(Int, Int)]) -> Graph {
  Graph.from_edges(@point_count, edges) else panic("edges only join the circuit's points")
}

fn ends_of(links: [Link]) -> List<(Int, Int)> { links.map(link => (Int(link.from), Int(link.to))) }

fn intakes_of(pumps: [Link]) -> List<Int> { pumps.map(pump => Int(pump.from)) }

fn outlets_of(pumps: [Link]) -> List<Int> { pumps.map(pump => Int(pump.to)) }

fn points_of(mouths: [Mouth]) -> List<Int> { mouths.map(mouth => Int(mouth.point)) }

fn shares_zone(zones: [u32], point: Size, others: [Int]) -> Bool {
  others.any(other => zones[other] == zones[point])
}
