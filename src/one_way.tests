test "a link is unused if the ways to it and from it would have to meet" {
  header = [(0, 1), (1, 2), (2, 3), (1, 4), (2, 5)]
  expect unused(6, header, [(4, 5)], [0], [3]) == []
  expect unused(6, header, [(5, 4)], [0], [3]) == [(5, 4)]
  expect unused(6, header + [(4, 3)], [(5, 4)], [0], [3]) == []
}

test "a link is unused if the ways to it and from it would have to cross, however many there are" {
  var ladder = List<(Int, Int)>()
  for n in 0..100 { ladder += [(n, n + 100)] }
  for n in 0..99 { ladder += [(n, n + 1), (n + 100, n + 101)] }
  expect unused(200, ladder, [(97, 2)], [0], [199]) == [(97, 2)]
  expect unused(200, ladder, [(97, 102)], [0], [199]) == []
}

// The model: whether some way on from these points takes the link, and ends at an outlet.
fn takes(edges: [(Int, Int)], outlets: [Int], link: (Int, Int), points: [Int]) -> Bool {
  here = points[points.size - 1]
  is_taken = points.find(link.0) is some(at) and points.get(at + 1) == link.1
  (is_taken and outlets.has(here)) or edges.any(((from, to)) => {
    from == here and not points.has(to) and takes(edges, outlets, link, points + [to])
  })
}

type Point = Int where 0 <= it < 8
type Links = List<(Point, Point)> where it.size <= 11
type Points = List<Point> where it.size <= 2

fn pairs(links: Links) -> List<(Int, Int)> {
  links.filter(((a, b)) => a != b).map(((a, b)) => (Int(a), Int(b)))
}

test "unused links match a full walk" (pipes: Links, tanks: Links, ins: Points, outs: Points) {
  (inlets, outlets) = (ins.map(point => Int(point)), outs.map(point => Int(point)))
  edges = pairs(pipes).flat_map(((a, b)) => [(a, b), (b, a)]) + pairs(tanks)
  expect unused(8, pairs(pipes), pairs(tanks), inlets, outlets)
    == pairs(tanks).filter(link => not inlets.any(inlet => takes(edges, outlets, link, [inlet])))
}
