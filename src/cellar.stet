// How the cellar stands at one point in the log: its valves, hoses, pumps and tanks.
import ./contents { Contents }
import ./events { Event, Position }
import ./layout { Ends, Layout, PartId, PartKind, PlaceId }
import ./lines { Mistake }
import ./recipe { Liquid }

pub type Cellar {
  pub readonly layout: read Layout,
  pub readonly running: List<PartId> = [],
  valves: SideTable<PartId, Position>,
  ends: SideTable<PartId, Ends?>,
  parts_at: SideTable<PlaceId, List<PartId>>,
  pub contents: SideTable<PlaceId, Contents>,  // Every place but a tank stays empty.
}

// Until the log says otherwise, valves are unknown, hoses are off and pumps are stopped.
pub fn Cellar.new(layout: Layout) -> Cellar {
  claim result.running.is_empty() and every id: PartId, part in layout.parts {
    if part.kind is :valve { result.position(id) is :unknown }
  }

  var cellar = Cellar {
    layout,
    valves: SideTable<PartId, Position>.filled(layout.parts, :unknown),
    ends: SideTable<PartId, Ends?>.filled(layout.parts, none),
    parts_at: SideTable<PlaceId, List<PartId>>.filled(layout.places, []),
    contents: SideTable<PlaceId, Contents>.filled(layout.places, Contents.new()),
  }

  for id: PartId, part in layout.parts { cellar.ends[id] = part.ends }
  for id: PlaceId, place in layout.places {
    cellar.parts_at[id] = place.fixed_parts
    if place.kind is :tank(liquids) { cellar.contents[id].fill(id, liquids) }
  }

  cellar
}

// Whether liquid can get through a part.
pub fn Cellar.position(self, part: PartId) -> Position {
  claim (result is :open) == @is_known_open(part)
  claim (result is :unknown) == (@kind_of(part) == :valve and @logged(part) == :unknown)

  match @layout.parts[part].kind {
    :pipe | :tank => :open
    :valve => @valves[part]
    :hose => if @ends[part] is none { :closed } else { :open }
    :pump => if @running.has(part) { :open } else { :closed }
  }
}

// What the log last said of a valve.
pub spec fn Cellar.logged(self, valve: PartId) -> Position? { @valves.items.get(Int(valve)) }

pub spec fn Cellar.kind_of(self, part: PartId) -> PartKind? { @layout.parts.get(Int(part))?.kind }

pub spec fn Cellar.is_vessel(self, place: PlaceId) -> Bool {
  @layout.places.get(Int(place)) is some(found) and found.kind is :tank(_) | :drain | :ball(_)
}

pub spec fn Cellar.is_tank(self, place: PlaceId) -> Bool {
  @layout.places.get(Int(place)) is some(found) and found.kind is :tank(_)
}

pub spec fn Cellar.holds(self, tank: PlaceId, liquid: Liquid) -> Bool {
  @contents.items.get(Int(tank)) is some(held) and held.liquids.has(liquid)
}

pub spec fn Cellar.span(self, part: PartId) -> Ends? { try @ends.items.get(Int(part)) }

// Whether the log shows that liquid can get through a part.
pub spec fn Cellar.is_known_open(self, part: PartId) -> Bool {
  match @kind_of(part) {
    some(:valve) => @logged(part) == :open
    some(:pump) => @running.has(part)
    some(:hose) => @span(part) is not none
    some(:pipe | :tank) => true
    none => false
  }
}

pub fn Cellar.ends_of(self, part: PartId) -> Ends {
  claim @span(part) == result

  @ends[part] else panic("a hose is only looked at while it's connected")
}

pub fn Cellar.parts_joining(self, place: PlaceId) -> [PartId] { @parts_at[place] }

// Whether pumping this liquid in changes what a vessel holds. A drain keeps nothing.
pub fn Cellar.would_keep(self, vessel: PlaceId, liquid: Liquid) -> Bool {
  @layout.places[vessel].kind is not :drain and @contents[vessel].would_keep(liquid)
}

// Records that one tank's beer was, or may have been, pumped into a vessel by a flow that began on
// this line, and returns whether that refilled it.
pub fn Cellar.pass_beer(
  edit self,
  from: PlaceId,
  to: PlaceId,
  line: Int,
  is_in_doubt: Bool,
) -> Bool {
  if @layout.places[to].kind is :drain or from == to { return false }
  @contents.items.edit_two(Int(from), Int(to), (source, tank) => {
    tank.receive_beer(source, line, is_in_doubt)
  })
}

// Fails if the event can't have happened, which means that the log has lost an earlier one.
pub fn Cellar.apply(edit self, event: Event) {
  // A valve's position is the one on the last line that named it.
  claim every valve: PartId {
    @logged(valve)
      == if event.action is :set_valves(valves, position) and valves.has(valve) {
        some(position)
      } else {
        (old self).logged(valve)
      }
  }

  // A tank forgets nothing, unless this line fills or empties it.
  claim every tank: PlaceId {
    every liquid: Liquid {
      if (old self).holds(tank, liquid) {
        @holds(tank, liquid) or (event.action is :fill(filled, _) and filled == tank)
      }
    }
  }

  match event.action {
    :set_valves(valves, position) => for valve in valves { @valves[valve] = position }
    :start(pumps) => for pump in pumps {
      if @running.has(pump) { fail @impossible(event, pump, "is already running") }
      @running.push(pump)
    }
    :stop(pumps) => for pump in pumps {
      _ = @running.remove(@running.find(pump) else fail @impossible(event, pump, "isn't running"))
    }
    :connect(hose, ends) => @connect(event, hose, ends)
    :disconnect(hose) => {
      ends = @ends[hose].take() else fail @impossible(event, hose, "isn't connected")
      for place in [ends.from, ends.to] { @parts_at[place].retain(part => part != hose) }
    }
    :fill(tank, liquids) => @contents[tank].fill(tank, liquids)
    :reading(_, _) => {}
  }
}

fn Cellar.connect(edit self, event: Event, hose: PartId, ends: Ends) {
  if @ends[hose] is not none { fail @impossible(event, hose, "is already connected") }
  for place in [ends.from, ends.to] {
    if not @has_room(place) {
      fail @impossible(event, hose, "can't go on '{@layout.places[place].name}', which is in use")
    }
  }

  @ends[hose] = ends
  for place in [ends.from, ends.to] { @parts_at[place].push(hose) }
}

// A port takes one hose. One with no fixed part is a coupling, which joins two.
fn Cellar.has_room(self, id: PlaceId) -> Bool {
  place = @layout.places[id]
  hoses = @parts_at[id].size - place.fixed_parts.size
  place.is_vessel() or hoses < (if place.fixed_parts.is_empty() { 2 } else { 1 })
}

fn Cellar.impossible(self, event: Event, part: PartId, why: Str) -> Mistake {
  Mistake { line: event.line, message: "'{@layout.parts[part].name}' {why}" }
}
