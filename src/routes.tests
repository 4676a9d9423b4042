test "a branch with no other way out carries nothing" {
  expect carrying(5, [(0, 1), (1, 2), (1, 3), (3, 4)], [0], [2]) == [true, true, false, false]
}

test "a loop that hangs off one point carries nothing" {
  expect carrying(5, [(0, 1), (1, 2), (1, 3), (3, 4), (4, 1)], [0], [2])
    == [true, true, false, false, false]
}

test "both legs of a split carry the flow" {
  expect carrying(3, [(0, 1), (0, 1), (1, 2)], [0], [2]) == [true, true, true]
  expect carrying(4, [(0, 1), (1, 2), (1, 3)], [0], [2, 3]) == [true, true, true]
}

test "nothing flows without both an inlet and an outlet" {
  expect carrying(3, [(0, 1), (1, 2)], [0, 2], []) == [false, false]
  expect carrying(3, [(0, 1), (1, 2)], [], [0, 2]) == [false, false]
}

// The model: walks every route that visits no point twice, and marks the links of those that reach
// an outlet.
fn walk(links: [(Int, Int)], outlets: [Int], points: [Int], used: [Int], edit marks: [Bool]) {
  here = points[points.size - 1]
  if outlets.has(here) {
    for link in used { marks[link] = true }
  }

  for link, (a, b) in links {
    next = if a == here { b } else if b == here { a } else { continue }
    if not points.has(next) {
      walk(links, outlets, points + [next], used + [link], edit marks)
    }
  }
}

fn check_against_model(point_count: Size, links: [(Int, Int)], inlets: [Int], outlets: [Int]) {
  var marks = List.filled(links.size, false)
  for inlet in inlets { walk(links, outlets, [inlet], [], edit marks) }
  expect carrying(point_count, links, inlets, outlets) == marks
}

test "every network of six points agrees with walking each route" {
  set_time_limit(120s)
  var pairs = List<(Int, Int)>()
  for a in 0..6 {
    for b in 0..a { pairs.push((a, b)) }
  }

  for chosen in 0..(1 << 15) {
    var links = List<(Int, Int)>()
    for bit, pair in pairs {
      if ((chosen >> bit) & 1) == 1 { links.push(pair) }
    }

    check_against_model(6, links, [0], [1])
  }
}

type Point = Int where 0 <= it < 9
type Links = List<(Point, Point)> where it.size <= 12
type Points = List<Point> where it.size <= 3

test "many inlets and outlets match a full walk" (links: Links, ins: Points, outs: Points) {
  pairs = links.map(((a, b)) => (Int(a), Int(b)))
  check_against_model(9, pairs, ins.map(point => Int(point)), outs.map(point => Int(point)))
}
