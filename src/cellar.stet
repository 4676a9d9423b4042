// How the cellar stands at one point in the log: its valves, hoses, pumps and tanks.
import ./events { Event, Position }
import ./layout { Ends, Layout, PartId, PartKind, PlaceId }
import ./lines { Mistake }
import ./recipe { Liquid }

// One beer, known by the tank that the layout or the log put it in, and by that tank's fills then.
data Brew { tank: PlaceId, fills: Int }

// Whether a beer is in a tank. If that's in doubt, it has the line of the latest flow that may have
// brought it.
type Presence = sure | maybe(line: Int)

pub type Cellar {
  pub readonly layout: read Layout,
  pub readonly running: List<PartId> = [],
  valves: SideTable<PartId, Position>,
  ends: SideTable<PartId, Ends?>,
  parts_at: SideTable<PlaceId, List<PartId>>,
  pub readonly contents: SideTable<PlaceId, List<Liquid>>,
  was_empty: SideTable<PlaceId, Bool>,    // As the layout or the log last gave it.
  is_presumed: SideTable<PlaceId, Bool>,  // An unknown valve may have decided what's come in since.
  brews: SideTable<PlaceId, Map<Brew, Presence>>,

  // What a checked tank is still owed. The audit works that out afterwards, but what the tank holds
  // depends on it now.
  rinse_left: SideTable<PlaceId, Duration>,
  pub passed_at: SideTable<PlaceId, Moment?>,  // When liquid last certainly passed through.

  // Whether a checked tank has beer to top up: the layout or a `fill` put it there, or it certainly
  // went in, and none may have been pumped out since.
  pub can_top_up: SideTable<PlaceId, Bool>,

  // How many times the log has filled or emptied it, or another beer has been pumped in.
  pub readonly fills: SideTable<PlaceId, Int>,
}

// Until the log says otherwise, valves are unknown, hoses are off and pumps are stopped.
pub fn Cellar.new(layout: Layout) -> Cellar {
  claim result.running.is_empty() and every id: PartId, part in layout.parts {
    if part.kind is :valve { result.position(id) is :unknown }
  }

  var cellar = Cellar {
    layout,
    valves: SideTable<PartId, Position>.filled(layout.parts, :unknown),
    ends: SideTable<PartId, Ends?>.filled(layout.parts, none),
    parts_at: SideTable<PlaceId, List<PartId>>.filled(layout.places, []),
    contents: SideTable<PlaceId, List<Liquid>>.filled(layout.places, []),
    was_empty: SideTable<PlaceId, Bool>.filled(layout.places, false),
    is_presumed: SideTable<PlaceId, Bool>.filled(layout.places, false),
    brews: SideTable<PlaceId, Map<Brew, Presence>>.filled(layout.places, Map()),
    rinse_left: SideTable<PlaceId, Duration>.filled(layout.places, 0s),
    passed_at: SideTable<PlaceId, Moment?>.filled(layout.places, none),
    can_top_up: SideTable<PlaceId, Bool>.filled(layout.places, false),
    fills: SideTable<PlaceId, Int>.filled(layout.places, 0),
  }

  for id: PartId, part in layout.parts { cellar.ends[id] = part.ends }
  for id: PlaceId, place in layout.places {
    cellar.parts_at[id] = place.fixed_parts
    if place.kind is :tank(liquids) { cellar.fill(id, liquids) }
  }

  cellar
}

// Whether liquid can get through a part.
pub fn Cellar.position(self, part: PartId) -> Position {
  claim (result is :open) == @is_known_open(part)
  claim (result is :unknown) == (@kind_of(part) == :valve and @logged(part) == :unknown)

  match @layout.parts[part].kind {
    :pipe | :tank => :open
    :valve => @valves[part]
    :hose => if @ends[part] is none { :closed } else { :open }
    :pump => if @running.has(part) { :open } else { :closed }
  }
}

// What the log last said of a valve.
pub spec fn Cellar.logged(self, valve: PartId) -> Position? { @valves.items.get(Int(valve)) }

pub spec fn Cellar.kind_of(self, part: PartId) -> PartKind? { @layout.parts.get(Int(part))?.kind }

pub spec fn Cellar.is_vessel(self, place: PlaceId) -> Bool {
  @layout.places.get(Int(place)) is some(found) and found.kind is :tank(_) | :drain | :ball(_)
}

pub spec fn Cellar.is_tank(self, place: PlaceId) -> Bool {
  @layout.places.get(Int(place)) is some(found) and found.kind is :tank(_)
}

pub spec fn Cellar.holds(self, tank: PlaceId, liquid: Liquid) -> Bool {
  @contents.items.get(Int(tank)) is some(liquids) and liquids.has(liquid)
}

pub spec fn Cellar.span(self, part: PartId) -> Ends? { try @ends.items.get(Int(part)) }

// Whether the log shows that liquid can get through a part.
pub spec fn Cellar.is_known_open(self, part: PartId) -> Bool {
  match @kind_of(part) {
    some(:valve) => @logged(part) == :open
    some(:pump) => @running.has(part)
    some(:hose) => @span(part) is not none
    some(:pipe | :tank) => true
    none => false
  }
}

pub fn Cellar.ends_of(self, part: PartId) -> Ends {
  claim @span(part) == result

  @ends[part] else panic("a hose is only looked at while it's connected")
}

pub fn Cellar.parts_joining(self, place: PlaceId) -> [PartId] { @parts_at[place] }

pub fn Cellar.has_beer(self, tank: PlaceId) -> Bool {
  @contents[tank].any(liquid => liquid.kind is :beer)
}

// Whether a tank would have beer however each unknown valve had stood.
pub fn Cellar.has_sure_beer(self, tank: PlaceId) -> Bool {
  @brews[tank].any((_, presence) => presence is :sure)
}

// Whether some beer only may have got into a tank.
pub fn Cellar.has_unsure_beer(self, tank: PlaceId) -> Bool {
  @brews[tank].any((_, presence) => presence is :maybe(_))
}

// Whether a tank is empty, or holds only chemicals that were pumped in.
pub fn Cellar.is_hollow(self, tank: PlaceId) -> Bool { @was_empty[tank] and not @has_beer(tank) }

pub fn Cellar.was_filled_with_cleaner(self, tank: PlaceId) -> Bool {
  not @was_empty[tank] and not @has_beer(tank)
}

// Whether all that a tank holds is chemicals that were pumped in. Nobody knows how much is there.
pub fn Cellar.is_source_in_doubt(self, tank: PlaceId) -> Bool {
  liquids = @contents[tank]
  @was_empty[tank] and not liquids.is_empty() and liquids.all(liquid => liquid.kind is not :beer)
}

pub fn Cellar.has_presumed_liquid(self, tank: PlaceId) -> Bool { @is_presumed[tank] }

// Whether a tank would have less to draw, had some unknown valve stood another way.
pub fn Cellar.may_be_dry(self, tank: PlaceId) -> Bool {
  @was_empty[tank] and @is_presumed[tank] and not @has_sure_beer(tank)
}

// Whether a vessel's contents change when this liquid is pumped in. Pumping only ever spoils them:
// it takes a `fill` line to make a tank a source of cleaning liquid.
pub fn Cellar.would_keep(self, vessel: PlaceId, liquid: Liquid) -> Bool {
  if @layout.places[vessel].kind is :drain or @contents[vessel].has(liquid) { return false }
  match liquid.kind {
    :beer => true
    :chemical(rinse_time) => rinse_time > 0s or not @contents[vessel].is_empty()
    :rinse => false
  }
}

pub fn Cellar.receive(edit self, tank: PlaceId, take liquid: Liquid, is_presumed: Bool) {
  @contents[tank].push(liquid)
  if is_presumed { @is_presumed[tank] = true }
}

// Records that an unknown valve may have decided what's left in a tank.
pub fn Cellar.presume(edit self, tank: PlaceId) {
  if not @contents[tank].is_empty() { @is_presumed[tank] = true }
}

// Records that a liquid got into a tank, or may have, whether or not it stays.
pub fn Cellar.wet(edit self, tank: PlaceId, liquid: Liquid) {
  @rinse_left[tank] = max(@rinse_left[tank], liquid.rinse_time())
}

// Chemicals that were pumped into an empty tank are gone once it's no longer unrinsed.
pub fn Cellar.rinse(edit self, tank: PlaceId, length: Duration) {
  @rinse_left[tank] = max(@rinse_left[tank] - length, 0s)
  if @rinse_left[tank] == 0s and @is_hollow(tank) {
    @contents[tank].clear()
    @is_presumed[tank] = false
  }
}

// Records that one tank's beer was, or may have been, pumped into a vessel by a flow that began on
// this line, and returns whether that refilled it. More of the same beer doesn't, so a transfer can
// go on by way of a buffer tank.
pub fn Cellar.pass_beer(
  edit self,
  from: PlaceId,
  to: PlaceId,
  line: Int,
  is_in_doubt: Bool,
) -> Bool {
  if @layout.places[to].kind is :drain or from == to { return false }
  new = @brews[from].filter_map((brew, presence) => {
    arrival: Presence = if is_in_doubt or presence is :maybe(_) { :maybe(line) } else { :sure }
    is_known = match @brews[to].get(brew) {
      none => false
      some(:sure) => true

      // Beer that only may have come in an earlier flow could really be coming for the first time.
      some(:maybe(latest)) => arrival is :maybe(_) and line <= latest
    }

    if is_known { none } else { some((brew, arrival)) }
  })

  if new.is_empty() { return false }
  for (brew, arrival) in new { @brews[to][brew] = arrival }
  @fills[to] += 1
  true
}

fn Cellar.fill(edit self, tank: PlaceId, liquids: [Liquid]) {
  @contents[tank] = liquids
  @was_empty[tank] = liquids.is_empty()
  @is_presumed[tank] = false
  @fills[tank] += 1
  @brews[tank].clear()
  for liquid in liquids { @wet(tank, liquid) }
  @can_top_up[tank] = @has_beer(tank)
  if @has_beer(tank) { @brews[tank][Brew { tank, fills: @fills[tank] }] = :sure }
}

// Fails if the event can't have happened, which means that the log has lost an earlier one.
pub fn Cellar.apply(edit self, event: Event) {
  // A valve's position is the one on the last line that named it.
  claim every valve: PartId {
    @logged(valve)
      == if event.action is :set_valves(valves, position) and valves.has(valve) {
        some(position)
      } else {
        (old self).logged(valve)
      }
  }

  // A tank forgets nothing, unless this line fills or empties it.
  claim every tank: PlaceId {
    every liquid: Liquid {
      if (old self).holds(tank, liquid) {
        @holds(tank, liquid) or (event.action is :fill(filled, _) and filled == tank)
      }
    }
  }

  match event.action {
    :set_valves(valves, position) => for valve in valves { @valves[valve] = position }
    :start(pumps) => for pump in pumps {
      if @running.has(pump) { fail @impossible(event, pump, "is already running") }
      @running.push(pump)
    }
    :stop(pumps) => for pump in pumps {
      _ = @running.remove(@running.find(pump) else fail @impossible(event, pump, "isn't running"))
    }
    :connect(hose, ends) => @connect(event, hose, ends)
    :disconnect(hose) => {
      ends = @ends[hose].take() else fail @impossible(event, hose, "isn't connected")
      for place in [ends.from, ends.to] { @parts_at[place].retain(part => part != hose) }
    }
    :fill(tank, liquids) => @fill(tank, liquids)
    :reading(_, _) => {}
  }
}

fn Cellar.connect(edit self, event: Event, hose: PartId, ends: Ends) {
  if @ends[hose] is not none { fail @impossible(event, hose, "is already connected") }
  for place in [ends.from, ends.to] {
    if not @has_room(place) {
      fail @impossible(event, hose, "can't go on '{@layout.places[place].name}', which is in use")
    }
  }

  @ends[hose] = ends
  for place in [ends.from, ends.to] { @parts_at[place].push(hose) }
}

// A port takes one hose. One with no fixed part is a coupling, which joins two.
fn Cellar.has_room(self, id: PlaceId) -> Bool {
  place = @layout.places[id]
  hoses = @parts_at[id].size - place.fixed_parts.size
  place.is_vessel() or hoses < (if place.fixed_parts.is_empty() { 2 } else { 1 })
}

fn Cellar.impossible(self, event: Event, part: PartId, why: Str) -> Mistake {
  Mistake { line: event.line, message: "'{@layout.parts[part].name}' {why}" }
}
