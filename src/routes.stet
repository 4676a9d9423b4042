// Tells the links that liquid flows through from the dead ends, in a network of numbered points.

// Returns, for each link, whether some route from an inlet to an outlet uses it without visiting
// any point twice. So a loop that hangs off a single point is a dead end too.
//
// Join all the inlets to a new point `start`, all the outlets to a new point `end`, and those two
// to each other. The links that we want are then those on a cycle with that last one, which is to
// say its biconnected component. One depth-first search finds it.
pub fn carrying(
  point_count: Size,
  links: [(Int, Int)],
  inlets: [Int],
  outlets: [Int],
) -> List<Bool> {
  start = point_count
  end = point_count + 1
  var neighbors = List.filled(point_count + 2, List<Int>())
  for (a, b) in links { join(edit neighbors, a, b) }
  for inlet in inlets { join(edit neighbors, start, inlet) }
  for outlet in outlets { join(edit neighbors, end, outlet) }

  // A point's rank is its place in the order of the search, which goes from start to end first.
  var rank = List<Int?>.filled(neighbors.size, none)
  var visits = List<Visit>()
  var pending: List<Visit> = [Visit { point: end, parent: start }]
  rank[start] = 0
  while pending.pop() is some(visit) {
    if rank[visit.point] is not none { continue }
    visits.push(visit)
    rank[visit.point] = visits.size
    for point in neighbors[visit.point] { pending.push(Visit { point, parent: visit.point }) }
  }

  // The lowest rank that's next to a point, or to any point that the search reached through it.
  var lowest = List.filled(neighbors.size, neighbors.size)
  for visit in reverse visits {
    for point in neighbors[visit.point] {
      lowest[visit.point] = min(lowest[visit.point], rank_of(rank, point))
    }

    lowest[visit.parent] = min(lowest[visit.parent], lowest[visit.point])
  }

  // A point is on a route if its parent is, and it has a way back that avoids that parent.
  var is_on_route = List.filled(neighbors.size, false)
  is_on_route[end] = true
  for visit in visits[1..] {
    has_other_way = lowest[visit.point] < rank_of(rank, visit.parent)
    is_on_route[visit.point] = is_on_route[visit.parent] and has_other_way
  }

  links.map(((a, b)) => a != b and is_on_route[a] and is_on_route[b])
}

type Visit { point: Int, parent: Int }

fn join(edit neighbors: [List<Int>], a: Int, b: Int) {
  neighbors[a].push(b)
  neighbors[b].push(a)
}

fn rank_of(rank: [Int?], point: Int) -> Int { rank[point] else panic("the search reached it") }
