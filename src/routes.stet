// Tells the links that liquid flows through from the dead ends, in a network of numbered points.

part proofs/routes

// Some points that liquid can only get into or out of by way of one other point, their mouth. The
// inlets, all together, count as a point numbered `point_count`, and the outlets as the next one.
pub spec data Branch { points: List<Int>, mouth: Int }

pub spec fn is_joined(
  point_count: Int,
  links: [(Int, Int)],
  inlets: [Int],
  outlets: [Int],
  a: Int,
  b: Int,
) -> Bool {
  links.has((a, b))
    or links.has((b, a))
    or (a == point_count and inlets.has(b))
    or (b == point_count and inlets.has(a))
    or (a == point_count + 1 and outlets.has(b))
    or (b == point_count + 1 and outlets.has(a))
}

pub spec fn is_dead_end(
  point_count: Int,
  links: [(Int, Int)],
  inlets: [Int],
  outlets: [Int],
  branch: Branch,
) -> Bool {
  not branch.points.has(branch.mouth) and every a in branch.points {
    0 <= a < point_count and every b in 0..point_count + 2 {
      if is_joined(point_count, links, inlets, outlets, a, b) {
        branch.points.has(b) or b == branch.mouth
      }
    }
  }
}

pub spec fn is_in_dead_end(
  point_count: Int,
  links: [(Int, Int)],
  inlets: [Int],
  outlets: [Int],
  point: Int,
) -> Bool {
  any branch: Branch {
    is_dead_end(point_count, links, inlets, outlets, branch) and branch.points.has(point)
  }
}

// Returns, for each link, whether some route from an inlet to an outlet uses it without visiting
// any point twice. So a loop that hangs off a single point is a dead end too.
//
// Join all the inlets to a new point `start`, all the outlets to a new point `end`, and those two
// to each other. The links that we want are then those on a cycle with that last one, which is to
// say its biconnected component. One depth-first search finds it.
pub fn carrying(
  point_count: Size,
  links: [(Int, Int)],
  inlets: [Int],
  outlets: [Int],
) -> List<Bool> {
  // A link carries flow exactly when neither of its ends is in a dead end.
  claim result.size == links.size and every at, (a, b) in links {
    if 0 <= a < point_count and 0 <= b < point_count {
      result[at]
        == (a != b
          and not is_in_dead_end(point_count, links, inlets, outlets, a)
          and not is_in_dead_end(point_count, links, inlets, outlets, b))
    }
  }

  neighbors = neighbors_of(point_count, links, inlets, outlets)
  tree = search(neighbors)
  lowest = lowest_ranks(neighbors, tree)
  is_on_route = points_on_route(tree, lowest)
  spec found = Findings { neighbors, tree, lowest, is_on_route }
  prove every point in 0..point_count {
    is_on_route[point] == not is_in_dead_end(point_count, links, inlets, outlets, point)
  } by {
    findings_are_right(point_count, links, inlets, outlets, found, point)
  }

  links.map(((a, b)) => a != b and is_on_route[a] and is_on_route[b])
}

// Opening a valve adds links, inlets or outlets, and that never takes a link off a route.
pub proof fn opening_never_cuts_a_route(
  point_count: Size,
  links: [(Int, Int)],
  inlets: [Int],
  outlets: [Int],
  more_links: [(Int, Int)],
  more_inlets: [Int],
  more_outlets: [Int],
) {
  require every (a, b) in links {
    0 <= a < point_count and 0 <= b < point_count and more_links.has((a, b))
  }

  require every inlet in inlets { more_inlets.has(inlet) }
  require every outlet in outlets { more_outlets.has(outlet) }
  claim if carrying(point_count, links, inlets, outlets) returns before
      and carrying(point_count, more_links, more_inlets, more_outlets) returns after {
    every at, link in links {
      every same, other in more_links {
        if link == other and before[at] { after[same] }
      }
    }
  }

  prove every branch: Branch {
    if is_dead_end(point_count, more_links, more_inlets, more_outlets, branch) {
      is_dead_end(point_count, links, inlets, outlets, branch)
    }
  }
}

// The last two points are `start` and `end`.
fn neighbors_of(
  point_count: Size,
  links: [(Int, Int)],
  inlets: [Int],
  outlets: [Int],
) -> List<List<Int>> {
  claim lists_joins(result, point_count, links, inlets, outlets)

  var neighbors = List.filled(point_count + 2, List<Int>())
  for at, (a, b) in links {
    invariant lists_joins(neighbors, point_count, links[..at], [], [])

    join(edit neighbors, a, b)
  }

  for at, inlet in inlets {
    invariant lists_joins(neighbors, point_count, links, inlets[..at], [])

    join(edit neighbors, point_count, inlet)
  }

  for at, outlet in outlets {
    invariant lists_joins(neighbors, point_count, links, inlets, outlets[..at])

    join(edit neighbors, point_count + 1, outlet)
  }

  neighbors
}

fn join(edit neighbors: [List<Int>], a: Int, b: Int) {
  neighbors[a].push(b)
  neighbors[b].push(a)
}

type Visit { point: Int, parent: Int }

// A point's rank is its place in the order of the search, which goes from start to end first.
type Tree { rank: List<Int?>, visits: List<Visit> }

fn Tree.rank_of(self, point: Int) -> Int { @rank[point] else panic("the search reached it") }

fn search(neighbors: [List<Int>]) -> Tree {
  proved require is_network(neighbors)
  claim is_tree(neighbors, result)
    and is_depth_first(neighbors, result)
    and is_whole(neighbors, result, [])

  (start, end) = (neighbors.size - 2, neighbors.size - 1)
  var tree = Tree {
    rank: List<Int?>.filled(neighbors.size, none),
    visits: [Visit { point: end, parent: start }],
  }

  tree.rank[start] = 0
  tree.rank[end] = 1
  var pending = neighbors[end].map(point => Visit { point, parent: end })
  while pending.pop() is some(visit) {
    invariant is_tree(neighbors, tree)
    invariant is_depth_first(neighbors, tree)
    invariant is_whole(neighbors, tree, pending)
    invariant is_stack(neighbors, tree, pending)

    if tree.rank[visit.point] is not none { continue }
    tree.visits.push(visit)
    tree.rank[visit.point] = tree.visits.size
    spec below = pending
    for at, point in neighbors[visit.point] {
      invariant pending
        == below
          + neighbors[visit.point][..at].map(next => Visit { point: next, parent: visit.point })

      pending.push(Visit { point, parent: visit.point })
    }
  }

  tree
}

// The lowest rank that's next to a point, or to any point that the search reached through it.
fn lowest_ranks(neighbors: [List<Int>], tree: Tree) -> List<Int> {
  proved require is_network(neighbors)
    and is_tree(neighbors, tree)
    and is_whole(neighbors, tree, [])
  claim are_lowest(neighbors, tree, result, 0)

  var lowest = List.filled(neighbors.size, Int(neighbors.size))
  for at, visit in reverse tree.visits {
    invariant are_lowest(neighbors, tree, lowest, at)

    var low = lowest[visit.point]
    for n, point in neighbors[visit.point] {
      invariant low <= lowest[visit.point]
        and every next in neighbors[visit.point][..n] { low <= rank(tree, next) }
      invariant low == lowest[visit.point]
        or any next in neighbors[visit.point] { low == rank(tree, next) }

      low = min(low, tree.rank_of(point))
    }

    lowest[visit.point] = low
    lowest[visit.parent] = min(lowest[visit.parent], low)
  }

  lowest
}

// A point is on a route if its parent is, and it has a way back that avoids that parent.
fn points_on_route(tree: Tree, lowest: [Int]) -> List<Bool> {
  proved require is_ranked(tree) and lowest.size == tree.rank.size
  claim are_on_route(tree, lowest, result, tree.visits.size)

  var is_on_route = List.filled(lowest.size, false)
  is_on_route[lowest.size - 1] = true
  for at in 1..tree.visits.size {
    visit = tree.visits[at]
    has_other_way = lowest[visit.point] < tree.rank_of(visit.parent)
    is_on_route[visit.point] = is_on_route[visit.parent] and has_other_way
  }

  is_on_route
}
