// Why one depth-first search finds exactly the dead ends.
part of routes

spec fn lists_joins(
  neighbors: [List<Int>],
  point_count: Int,
  links: [(Int, Int)],
  inlets: [Int],
  outlets: [Int],
) -> Bool {
  neighbors.size == point_count + 2 and every a in 0..neighbors.size {
    (every b in neighbors[a] { 0 <= b < neighbors.size }) and every b in 0..neighbors.size {
      neighbors[a].has(b) == is_joined(point_count, links, inlets, outlets, a, b)
    }
  }
}

spec fn is_network(neighbors: [List<Int>]) -> Bool {
  neighbors.size >= 2 and every a in 0..neighbors.size {
    every b in neighbors[a] { 0 <= b < neighbors.size and neighbors[b].has(a) }
  }
}

// It's -1 for a point that the search hasn't reached. Visit number k is to the point of rank k + 1.
spec fn rank(tree: Tree, point: Int) -> Int {
  if 0 <= point < tree.rank.size { tree.rank[point] else -1 } else { -1 }
}

spec fn is_ranked(tree: Tree) -> Bool {
  size = tree.rank.size
  size >= 2
    and tree.visits.size > 0
    and tree.visits[0].point == size - 1
    and tree.visits[0].parent == size - 2
    and rank(tree, size - 2) == 0
    and (every k, visit in tree.visits {
      rank(tree, visit.point) == k + 1 and if k > 0 { 1 <= rank(tree, visit.parent) <= k }
    })
    and every point in 0..size {
      if tree.rank[point] is some(r) and point != size - 2 {
        1 <= r <= tree.visits.size and tree.visits[r - 1].point == point
      }
    }
}

spec fn is_tree(neighbors: [List<Int>], tree: Tree) -> Bool {
  tree.rank.size == neighbors.size
    and is_ranked(tree)
    and tree.visits.size + 1 == tree.rank.count(r => r is not none)
    and every k in 1..tree.visits.size {
      neighbors[tree.visits[k].parent].has(tree.visits[k].point)
    }
}

// Whether all the visits after the one of rank `top`, up to that of rank `last`, were made through
// it.
spec fn stays_below(tree: Tree, top: Int, last: Int) -> Bool {
  every k in 0..tree.visits.size {
    if top <= k < last { rank(tree, tree.visits[k].parent) >= top }
  }
}

// The search doesn't go back above a point until it has been to all that point's neighbors.
spec fn is_depth_first(neighbors: [List<Int>], tree: Tree) -> Bool {
  every a in 0..neighbors.size {
    if rank(tree, a) >= 1 {
      every b in neighbors[a] { stays_below(tree, rank(tree, a), rank(tree, b)) }
    }
  }
}

spec fn is_whole(neighbors: [List<Int>], tree: Tree, pending: [Visit]) -> Bool {
  every a in 0..neighbors.size {
    if rank(tree, a) >= 1 {
      every b in neighbors[a] {
        rank(tree, b) >= 0 or any visit in pending { visit.point == b and visit.parent == a }
      }
    }
  }
}

spec fn is_stack(neighbors: [List<Int>], tree: Tree, pending: [Visit]) -> Bool {
  tree.rank.size == neighbors.size
    and (every visit in pending {
      rank(tree, visit.parent) >= 1
        and neighbors[visit.parent].has(visit.point)
        and stays_below(tree, rank(tree, visit.parent), tree.visits.size)
    })
    and every j in 0..pending.size {
      every i in 0..j {
        rank(tree, pending[i].parent) <= rank(tree, pending[j].parent)
      }
    }
}

// The visits from `done` on have been taken into account.
spec fn are_lowest(neighbors: [List<Int>], tree: Tree, lowest: [Int], done: Int) -> Bool {
  is_tree(neighbors, tree)
    and lowest.size == neighbors.size
    and done >= 0
    and (every k in done..tree.visits.size {
      visit = tree.visits[k]
      lowest[visit.parent] <= lowest[visit.point]
        and every next in neighbors[visit.point] { lowest[visit.point] <= rank(tree, next) }
    })
    and every point in 0..lowest.size {
      lowest[point] == lowest.size
        or (any next in neighbors[point] { lowest[point] == rank(tree, next) })
        or any k in done..tree.visits.size {
          tree.visits[k].parent == point and lowest[tree.visits[k].point] == lowest[point]
        }
    }
}

// The visits before `done` have been taken into account.
spec fn are_on_route(tree: Tree, lowest: [Int], is_on_route: [Bool], done: Int) -> Bool {
  is_ranked(tree)
    and lowest.size == tree.rank.size
    and is_on_route.size == lowest.size
    and done <= tree.visits.size
    and is_on_route[lowest.size - 1]
    and (every point in 0..lowest.size {
      if rank(tree, point) < 1 { not is_on_route[point] }
    })
    and every k in 1..done {
      visit = tree.visits[k]
      is_on_route[visit.point]
        == (is_on_route[visit.parent] and lowest[visit.point] < rank(tree, visit.parent))
    }
}

spec data Findings {
  neighbors: List<List<Int>>,
  tree: Tree,
  lowest: List<Int>,
  is_on_route: List<Bool>,
}

spec fn are_findings(found: Findings) -> Bool {
  is_network(found.neighbors)
    and is_depth_first(found.neighbors, found.tree)
    and is_whole(found.neighbors, found.tree, [])
    and are_lowest(found.neighbors, found.tree, found.lowest, 0)
    and are_on_route(found.tree, found.lowest, found.is_on_route, found.tree.visits.size)
}

spec fn is_closed(neighbors: [List<Int>], branch: Branch) -> Bool {
  not branch.points.has(branch.mouth) and every a in branch.points {
    0 <= a < neighbors.size - 2
      and every b in neighbors[a] { branch.points.has(b) or b == branch.mouth }
  }
}

// The search only gets into a dead end through its mouth.
proof fn mouth_comes_first(neighbors: [List<Int>], tree: Tree, branch: Branch, point: Int) {
  require is_network(neighbors) and is_tree(neighbors, tree) and is_closed(neighbors, branch)
  require branch.points.has(point) and rank(tree, point) >= 0
  claim 1 <= rank(tree, branch.mouth) < rank(tree, point)
  decreases rank(tree, point)

  parent = tree.visits[rank(tree, point) - 1].parent
  if parent != branch.mouth { mouth_comes_first(neighbors, tree, branch, parent) }
}

// So nothing in it is next to a point that comes before the mouth.
proof fn no_way_back(found: Findings, branch: Branch, point: Int) {
  spec tree = found.tree

  require is_network(found.neighbors) and is_whole(found.neighbors, tree, [])
  require are_lowest(found.neighbors, tree, found.lowest, 0)
  require is_closed(found.neighbors, branch) and branch.points.has(point) and rank(tree, point) >= 0

  claim found.lowest[point] >= rank(tree, branch.mouth)

  decreases tree.visits.size - rank(tree, point)

  mouth_comes_first(found.neighbors, tree, branch, point)

  prove every k in 1..tree.visits.size {
    if tree.visits[k].parent == point {
      found.lowest[tree.visits[k].point] >= rank(tree, branch.mouth)
    }
  } by {
    no_way_back(found, branch, tree.visits[k].point)
  }
}

proof fn dead_end_is_off_route(found: Findings, branch: Branch, point: Int) {
  spec tree = found.tree

  require are_findings(found) and is_closed(found.neighbors, branch) and branch.points.has(point)

  claim not found.is_on_route[point]

  decreases rank(tree, point) + 1

  if rank(tree, point) >= 0 {
    parent = tree.visits[rank(tree, point) - 1].parent
    prove found.neighbors[point].has(parent)
    if parent == branch.mouth {
      no_way_back(found, branch, point)
    } else {
      dead_end_is_off_route(found, branch, parent)
    }
  }
}

// The rank of the point at which the way to this one left the route.
spec fn turning(found: Findings, r: Int) -> Int {
  require are_findings(found)
    and 2 <= r <= found.tree.visits.size
    and not found.is_on_route[found.tree.visits[r - 1].point]
  claim 2 <= result <= r and stays_below(found.tree, result, r)
  claim found.lowest[found.tree.visits[result - 1].point]
    >= rank(found.tree, found.tree.visits[result - 1].parent)
  decreases r

  parent = found.tree.visits[r - 1].parent
  prove stays_below(found.tree, rank(found.tree, parent), r)
  if found.is_on_route[parent] { r } else { turning(found, rank(found.tree, parent)) }
}

// The last rank that the search gave out before it went back above `top`.
spec fn last_below(tree: Tree, top: Int, r: Int) -> Int {
  require 1 <= top <= r <= tree.visits.size and stays_below(tree, top, r)
  claim r <= result <= tree.visits.size and stays_below(tree, top, result)
  claim result == tree.visits.size or rank(tree, tree.visits[result].parent) < top
  decreases tree.visits.size - r

  if r < tree.visits.size and rank(tree, tree.visits[r].parent) >= top {
    last_below(tree, top, r + 1)
  } else {
    r
  }
}

proof fn top_is_lowest(found: Findings, top: Int, r: Int) {
  spec tree = found.tree

  require are_lowest(found.neighbors, tree, found.lowest, 0)
  require 1 <= top <= r <= tree.visits.size and stays_below(tree, top, r)

  claim found.lowest[tree.visits[top - 1].point] <= found.lowest[tree.visits[r - 1].point]

  decreases r

  if r > top {
    top_is_lowest(found, top, rank(tree, tree.visits[r - 1].parent))
  }
}

// All that the search reached through a turning is joined to the rest only at its parent.
proof fn turning_is_closed(found: Findings, top: Int, last: Int, a: Int, b: Int) {
  spec tree = found.tree

  require are_findings(found) and 2 <= top <= rank(tree, a) <= last <= tree.visits.size
  require stays_below(tree, top, last)
  require last == tree.visits.size or rank(tree, tree.visits[last].parent) < top

  spec mouth = tree.visits[top - 1].parent

  require found.lowest[tree.visits[top - 1].point] >= rank(tree, mouth)
    and found.neighbors[a].has(b)

  claim b == mouth or top <= rank(tree, b) <= last

  top_is_lowest(found, top, rank(tree, a))
  prove stays_below(tree, rank(tree, a), rank(tree, b))
  prove found.neighbors[b].has(a)
}

spec fn ranked_between(tree: Tree, low: Int, high: Int) -> List<Int> {
  claim every point in result {
    0 <= point < tree.rank.size and low <= rank(tree, point) <= high
  }

  claim every point in 0..tree.rank.size {
    if low <= rank(tree, point) <= high { result.has(point) }
  }

  range_list(0, tree.rank.size).filter(point => low <= rank(tree, point) <= high)
}

// A dead end that has this point in it.
spec fn branch_around(found: Findings, point: Int) -> Branch {
  require are_findings(found)
    and 0 <= point < found.neighbors.size - 2
    and not found.is_on_route[point]
  claim is_closed(found.neighbors, result) and result.points.has(point)

  if rank(found.tree, point) < 0 {
    return Branch { points: ranked_between(found.tree, -1, -1), mouth: found.neighbors.size - 2 }
  }

  top = turning(found, rank(found.tree, point))
  last = last_below(found.tree, top, rank(found.tree, point))
  branch = Branch {
    points: ranked_between(found.tree, top, last),
    mouth: found.tree.visits[top - 1].parent,
  }

  prove every a in branch.points {
    every b in found.neighbors[a] { branch.points.has(b) or b == branch.mouth }
  } by {
    turning_is_closed(found, top, last, a, b)
  }

  branch
}

proof fn findings_are_right(
  point_count: Int,
  links: [(Int, Int)],
  inlets: [Int],
  outlets: [Int],
  found: Findings,
  point: Int,
) {
  require are_findings(found) and lists_joins(found.neighbors, point_count, links, inlets, outlets)
  require 0 <= point < point_count
  claim found.is_on_route[point] == not is_in_dead_end(point_count, links, inlets, outlets, point)

  if found.is_on_route[point] {
    prove every branch: Branch {
      if is_dead_end(point_count, links, inlets, outlets, branch) and branch.points.has(point) {
        false
      }
    } by {
      dead_end_is_off_route(found, branch, point)
    }
  } else {
    prove is_dead_end(point_count, links, inlets, outlets, branch_around(found, point))
  }
}
