// The parts that are joined to a running pump, as a network of numbered points.
import graph { Graph }
import ./cellar { Cellar }
import ./layout { PartId, PlaceId }
import ./routes

// A part that isn't known to be closed. Only a valve can be in doubt.
pub data Link { part: PartId, from: Size, to: Size, is_pump: Bool, is_in_doubt: Bool }

// Where a link meets a vessel. Each has its own point, so that no route passes through the vessel.
pub data Mouth { point: Size, vessel: PlaceId, has_liquid: Bool }

pub type Circuit {
  pub readonly links: List<Link> = [],
  mouths: List<Mouth> = [],
  point_count: Size = 0,
}

// Gathers all that's joined to a running pump if every unknown valve is open.
pub fn around(cellar: Cellar, pump: PartId) -> Circuit {
  var circuit = Circuit {}
  var junctions = Map<PlaceId, Size>()
  var seen = Set.of([pump])
  var pending: List<PartId> = [pump]
  while pending.pop() is some(part) {
    ends = cellar.ends_of(part)
    for place in [ends.from, ends.to] {
      if cellar.layout.places[place].is_vessel() or junctions.has(place) { continue }
      junctions[place] = circuit.add_point()
      for next in cellar.parts_joining(place) {
        if cellar.position(next) is not :closed and seen.add(next) { pending.push(next) }
      }
    }

    from = junctions.get(ends.from) else circuit.add_mouth(cellar, ends.from)
    to = junctions.get(ends.to) else circuit.add_mouth(cellar, ends.to)
    is_pump = cellar.layout.parts[part].kind is :pump
    circuit.links.push(Link {
      part,
      from,
      to,
      is_pump,
      is_in_doubt: cellar.position(part) is :unknown,
    })
  }

  circuit
}

fn Circuit.add_point(edit self) -> Size {
  @point_count += 1
  @point_count - 1
}

fn Circuit.add_mouth(edit self, cellar: Cellar, vessel: PlaceId) -> Size {
  point = @add_point()
  @mouths.push(Mouth { point, vessel, has_liquid: not cellar.contents[vessel].is_empty() })
  point
}

// The same circuit if every unknown valve is closed.
pub fn Circuit.without_doubt(self) -> Circuit {
  Circuit { ..self, links: @links.filter(link => not link.is_in_doubt) }
}

// What the pumps do to a circuit whose links are all open.
pub data Motion {
  sources: List<Mouth>,
  destinations: List<Mouth>,
  carrying: Set<PartId>,   // The parts that are on a route, as opposed to in a dead end.
  is_short_circuit: Bool,  // Liquid can get from a pump's outlet back to its intake.

  // The pumps are all joined, and each has something to draw and somewhere to send it.
  is_complete: Bool,
}

// A zone is a set of points that are joined without a pump between them. A pump draws from the
// tanks in the zone of its intake, and sends to the vessels in the zone of its outlet.
pub fn Circuit.motion(self) -> Motion {
  pumps = @links.filter(link => link.is_pump)
  pipework = @links.filter(link => not link.is_pump)
  zones = @graph_of(ends_of(pipework)).connected_components().labels
  intakes: List<Int> = pumps.map(pump => Int(pump.from))
  outlets: List<Int> = pumps.map(pump => Int(pump.to))
  sources = @mouths.filter(mouth => mouth.has_liquid and shares_zone(zones, mouth.point, intakes))
  destinations = @mouths.filter(mouth => shares_zone(zones, mouth.point, outlets))

  // Another pump can feed a pump, or take its liquid away, as well as a vessel can.
  feeds = points_of(sources) + outlets
  exits = points_of(destinations) + intakes
  drawn = routes.carrying(@point_count, ends_of(pipework), feeds, intakes)
  sent = routes.carrying(@point_count, ends_of(pipework), outlets, exits)
  var carrying = Set.of(pumps.map(pump => pump.part))
  for index, link in pipework {
    if drawn[index] or sent[index] { _ = carrying.add(link.part) }
  }

  pieces = @graph_of(ends_of(@links)).connected_components().labels
  is_complete = pumps.all(pump => {
    pieces[pump.from] == pieces[pumps[0].from]
      and shares_zone(zones, pump.from, feeds)
      and shares_zone(zones, pump.to, exits)
  })

  between_zones = @graph_of(pumps.map(pump => (Int(zones[pump.from]), Int(zones[pump.to]))))
  is_short_circuit = between_zones.cycles().any(cycle => cycle is not none)
  Motion { sources, destinations, carrying, is_short_circuit, is_complete }
}

// The links in the order that liquid from these mouths would get to them.
pub fn Circuit.links_from(self, sources: [Mouth]) -> List<Link> {
  backwards = @links.filter(link => not link.is_pump).map(link => (Int(link.to), Int(link.from)))
  var arrival = List.filled(@point_count, @point_count)

  // allow(slow-guard): it's one pass over the sources, beside a search of the whole circuit
  for order, point in @graph_of(ends_of(@links) + backwards).reachable(points_of(sources)) {
    arrival[point] = order
  }

  @links.sorted_by(link => max(arrival[link.from], arrival[link.to]))
}

fn Circuit.graph_of(self, edges: [(Int, Int)]) -> Graph {
  Graph.from_edges(@point_count, edges) else panic("edges only join the circuit's points")
}

fn ends_of(links: [Link]) -> List<(Int, Int)> { links.map(link => (Int(link.from), Int(link.to))) }

fn points_of(mouths: [Mouth]) -> List<Int> { mouths.map(mouth => Int(mouth.point)) }

fn shares_zone(zones: [u32], point: Size, others: [Int]) -> Bool {
  others.any(other => zones[other] == zones[point])
}
