// Finds the one-way links that no route can take, in a network of numbered points.
import graph { Graph }

// Returns those of `one_way` that are on no route from an inlet to an outlet that visits no point
// twice. They lead from their first point to their second, and the links in `two_way` either way.
pub fn unused(
  point_count: Size,
  two_way: [(Int, Int)],
  one_way: [(Int, Int)],
  inlets: [Int],
  outlets: [Int],
) -> List<(Int, Int)> {
  if one_way.is_empty() { return [] }
  (start, end) = (point_count, point_count + 1)
  edges = two_way.flat_map(((a, b)) => [(a, b), (b, a)])
    + one_way
    + inlets.map(inlet => (Int(start), inlet))
    + outlets.map(outlet => (outlet, end))
  network = Graph.from_edges(point_count + 2, edges) else panic("links only join its points")
  one_way.filter(((from, to)) => not are_ways_apart(network, (start, from), (to, end)))
}

// The points that each of two ways has to keep off.
data Trial { first: List<Int>, second: List<Int> }

// Whether there's a way between each pair of points, with no point on both. If the shortest ways
// meet, one of them has to go round that point, so this tries each. That's quick for headers, rings
// and ladders, but can take exponential time in a wide, flat mesh.
fn are_ways_apart(network: Graph, first: (Int, Int), second: (Int, Int)) -> Bool {
  var trials: List<Trial> = [Trial { first: [second.0], second: [first.0] }]
  while trials.pop() is some(trial) {
    one = shortest_way(network, first, trial.first) else continue
    other = Set.of(shortest_way(network, second, trial.second) else continue)
    meeting = one.last_where(point => other.has(point)) else return true
    trials.push(Trial { ..trial, first: trial.first + [meeting] })
    trials.push(Trial { ..trial, second: trial.second + [meeting] })
  }

  false
}

// Returns its points, from the last to the first.
fn shortest_way(network: Graph, ends: (Int, Int), barred: [Int]) -> List<Int>? {
  (from, to) = ends
  var came_from = List<Int?>.filled(network.node_count, none)
  if barred.has(from) or barred.has(to) { return none }
  for point in barred + [from] { came_from[point] = point }
  var found: List<Int> = [from], done = 0
  while came_from[to] is none {
    here = try found.get(done)
    done += 1
    for next in network.successors(here) {
      if came_from[next] is not none { continue }
      came_from[next] = here
      found.push(next)
    }
  }

  var way: List<Int> = [to], point = to
  while point != from {
    point = came_from[point] else panic("the search reached it")
    way.push(point)
  }

  way
}
