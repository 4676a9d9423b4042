// How the cellar stands at one point in the log: its valves, hoses, pumps and tanks.
import ./events { Event, Position }
import ./layout { Ends, Layout, PartId, PlaceId }
import ./lines { Mistake }
import ./recipe { Liquid }

pub type Cellar {
  pub readonly layout: read Layout,
  pub readonly running: List<PartId> = [],
  valves: SideTable<PartId, Position>,
  ends: SideTable<PartId, Ends?>,
  parts_at: SideTable<PlaceId, List<PartId>>,
  pub readonly contents: SideTable<PlaceId, List<Liquid>>,
  pub readonly fills: SideTable<PlaceId, Int>,  // How many times the log has filled or emptied it.
}

// Until the log says otherwise, valves are unknown, hoses are off and pumps are stopped.
pub fn Cellar.new(layout: Layout) -> Cellar {
  var cellar = Cellar {
    layout,
    valves: SideTable<PartId, Position>.filled(layout.parts, :unknown),
    ends: SideTable<PartId, Ends?>.filled(layout.parts, none),
    parts_at: SideTable<PlaceId, List<PartId>>.filled(layout.places, []),
    contents: SideTable<PlaceId, List<Liquid>>.filled(layout.places, []),
    fills: SideTable<PlaceId, Int>.filled(layout.places, 0),
  }

  for id: PartId, part in layout.parts { cellar.ends[id] = part.ends }
  for id: PlaceId, place in layout.places {
    cellar.parts_at[id] = place.fixed_parts
    if place.kind is :tank(liquids) { cellar.contents[id] = liquids }
  }

  cellar
}

// Whether liquid can get through a part.
pub fn Cellar.position(self, part: PartId) -> Position {
  match @layout.parts[part].kind {
    :pipe => :open
    :valve => @valves[part]
    :hose => if @ends[part] is none { :closed } else { :open }
    :pump => if @running.has(part) { :open } else { :closed }
  }
}

pub fn Cellar.ends_of(self, part: PartId) -> Ends {
  @ends[part] else panic("a hose is only looked at while it's connected")
}

pub fn Cellar.parts_joining(self, place: PlaceId) -> [PartId] { @parts_at[place] }

// Whether a vessel's contents change when this liquid is pumped in. Pumping only ever spoils them:
// it takes a `fill` line to make a tank a source of cleaning liquid.
pub fn Cellar.would_keep(self, vessel: PlaceId, liquid: Liquid) -> Bool {
  if @layout.places[vessel].kind is :drain or @contents[vessel].has(liquid) { return false }
  match liquid.kind {
    :beer => true
    :chemical(_) => not @contents[vessel].is_empty()
    :rinse => false
  }
}

pub fn Cellar.receive(edit self, tank: PlaceId, take liquid: Liquid) {
  @contents[tank].push(liquid)
}

// Fails if the event can't have happened, which means that the log has lost an earlier one.
pub fn Cellar.apply(edit self, event: Event) {
  match event.action {
    :set_valves(valves, position) => for valve in valves { @valves[valve] = position }
    :start(pumps) => for pump in pumps {
      if @running.has(pump) { fail @impossible(event, pump, "is already running") }
      @running.push(pump)
    }
    :stop(pumps) => for pump in pumps {
      _ = @running.remove(@running.find(pump) else fail @impossible(event, pump, "isn't running"))
    }
    :connect(hose, ends) => @connect(event, hose, ends)
    :disconnect(hose) => {
      ends = @ends[hose].take() else fail @impossible(event, hose, "isn't connected")
      for place in [ends.from, ends.to] { @parts_at[place].retain(part => part != hose) }
    }
    :fill(tank, liquids) => {
      @contents[tank] = liquids
      @fills[tank] += 1
    }
    :reading(_, _) => {}
  }
}

fn Cellar.connect(edit self, event: Event, hose: PartId, ends: Ends) {
  if @ends[hose] is not none { fail @impossible(event, hose, "is already connected") }
  for place in [ends.from, ends.to] {
    if not @has_room(place) {
      fail @impossible(event, hose, "can't go on '{@layout.places[place].name}', which is in use")
    }
  }

  @ends[hose] = ends
  for place in [ends.from, ends.to] { @parts_at[place].push(hose) }
}

// A port takes one hose. One with no fixed part is a coupling, which joins two.
fn Cellar.has_room(self, id: PlaceId) -> Bool {
  place = @layout.places[id]
  hoses = @parts_at[id].size - place.fixed_parts.size
  place.is_vessel() or hoses < (if place.fixed_parts.is_empty() { 2 } else { 1 })
}

fn Cellar.impossible(self, event: Event, part: PartId, why: Str) -> Mistake {
  Mistake { line: event.line, message: "'{@layout.parts[part].name}' {why}" }
}
