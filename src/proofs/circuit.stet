// Why a part that carries flow in a circuit with no doubt is in no dead end of the real cellar.
part of circuit

spec fn may_be_open(cellar: Cellar, part: PartId) -> Bool {
  cellar.is_known_open(part) or (cellar.kind_of(part) == :valve and cellar.logged(part) == :unknown)
}

spec fn are_junctions(junctions: Map<PlaceId, Size>, circuit: Circuit, cellar: Cellar) -> Bool {
  (every place, point in junctions {
    point < circuit.places.size and circuit.places[point] == place
  }) and every place in circuit.places { cellar.is_vessel(place) or junctions.has(place) }
}

spec fn touches(link: Link, branch: Branch) -> Bool {
  branch.points.has(link.from) or branch.points.has(link.to)
}

// It has no vessel and no pump, and nothing leads out of it but its mouth.
spec fn is_side_branch(circuit: Circuit, branch: Branch) -> Bool {
  not branch.points.has(branch.mouth)
    and (every point in branch.points { 0 <= point < circuit.point_count })
    and (every mouth in circuit.mouths { not branch.points.has(mouth.point) })
    and every link in circuit.links {
      link.from < circuit.point_count
        and link.to < circuit.point_count
        and if touches(link, branch) {
          not link.is_pump
            and (branch.points.has(link.from) or link.from == branch.mouth)
            and (branch.points.has(link.to) or link.to == branch.mouth)
        }
    }
}

pub spec fn is_in_no_side_branch(circuit: Circuit, link: Link) -> Bool {
  every branch: Branch {
    if is_side_branch(circuit, branch) { not touches(link, branch) }
  }
}

spec fn is_terminal(circuit: Circuit, point: Int) -> Bool {
  (any mouth in circuit.mouths { mouth.point == point })
    or any link in circuit.links { link.is_pump and (link.from == point or link.to == point) }
}

proof fn carrier_is_in_no_side_branch(
  circuit: Circuit,
  pairs: [(Int, Int)],
  inlets: [Int],
  outlets: [Int],
  link: Link,
) {
  require every (a, b) in pairs {
    any other in circuit.links { other.from == a and other.to == b }
  }

  require every point in inlets { is_terminal(circuit, point) }
  require every point in outlets { is_terminal(circuit, point) }
  require circuit.links.has(link)
  require if link.from < circuit.point_count and link.to < circuit.point_count {
    not routes.is_in_dead_end(circuit.point_count, pairs, inlets, outlets, link.from)
      and not routes.is_in_dead_end(circuit.point_count, pairs, inlets, outlets, link.to)
  }

  claim is_in_no_side_branch(circuit, link)

  // Every inlet and outlet is a vessel's mouth or a pump's end, and a side branch has neither.
  prove every branch: Branch {
    if is_side_branch(circuit, branch) {
      routes.is_dead_end(circuit.point_count, pairs, inlets, outlets, branch)
    }
  }
}

spec fn branch_for(circuit: Circuit, leg: Leg) -> Branch {
  require circuit.places.size == circuit.point_count
  claim every point in result.points { 0 <= point < circuit.point_count }
  claim every point, place in circuit.places { result.points.has(point) == leg.places.has(place) }
  claim if circuit.places.has(leg.mouth) {
    circuit.places.get(result.mouth) == leg.mouth
  } else {
    result.mouth == -1
  }

  Branch {
    points: range_list(0, circuit.places.size)
      .filter(point => leg.places.has(circuit.places[point])),
    mouth: circuit.places.find_where(place => place == leg.mouth) else -1,
  }
}

// Opening more valves can't make a dead end, so one in the real cellar is one in this circuit too.
proof fn dead_leg_is_side_branch(
  cellar: Cellar,
  circuit: Circuit,
  really_open: [PartId],
  leg: Leg,
) {
  require circuit.is_in(cellar) and every link in circuit.links { not link.is_in_doubt }
  require is_dead_leg(cellar, really_open, leg)
  claim is_side_branch(circuit, branch_for(circuit, leg))
}

pub proof fn known_route_is_sure(cellar: Cellar, circuit: Circuit, part: PartId) {
  require circuit.is_in(cellar) and every link in circuit.links { not link.is_in_doubt }
  require any link in circuit.links { link.part == part and is_in_no_side_branch(circuit, link) }
  claim is_surely_on_route(cellar, part)

  // This is where the unknown valves' real positions drop out.
  prove every really_open: List<PartId> {
    every leg: Leg {
      if is_dead_leg(cellar, really_open, leg) { is_side_branch(circuit, branch_for(circuit, leg)) }
    }
  } by {
    // Closing the unknown valves only makes more dead ends.
    dead_leg_is_side_branch(cellar, circuit, really_open, leg)
  }
}
