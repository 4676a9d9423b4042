// A slow model of where liquid goes in a random cellar with no unknown valve, and of what the tanks
// hold. It walks every route after every line of the log, and calls none of the real code.
import ./log_lines { Line }
import ./random_cellar { Part, tanks }
import ./washing_model

pub data State {
  parts: List<Part>,      // The fixed parts, and the hoses that are connected.
  on: Set<Text> = Set(),  // The open valves and the running pumps.
  contents: Map<Text, List<Text>>,
  unmeasured: Set<Text> = Set(),  // The tanks that were empty until a chemical was pumped in.
  fills: Map<Text, Int> = Map(),
  brews: Map<Text, Set<Text>>,  // The beers in each tank, named for where they began.
  // The tanks that liquid passes through, and whether that's sure.
  passed: Map<Text, Bool> = Map(),
  apart: List<Stream> = [],  // What the streams would be if no liquid passed through a tank.
}

pub fn State.new(parts: [Part]) -> State {
  contents = Map.of(tanks, tank => (tank, random_cellar.first_contents(tank)))
  brews = Map.of(tanks, tank => (tank, brews_in(tank, contents[tank])))
  State { parts, contents, brews }
}

pub fn State.apply(edit self, line: Line) {
  name = line.operands[0]
  match line.verb {
    "open" | "start" => @on.extend(line.operands)
    "close" | "stop" => @on.retain(part => not line.operands.has(part))
    "connect" => {
      @parts.push(Part { kind: "hose", name, from: line.operands[1], to: line.operands[2] })
    }
    "disconnect" => @parts.retain(part => part.name != name)
    "fill" | "empty" => {
      @contents[name] = line.operands[1..]
      _ = @unmeasured.swap_remove(name)
      @fills.increment(name)
      @brews[name] = brews_in("{name} {@fills[name]}", @contents[name])
    }
    else => {}
  }
}

fn brews_in(name: Text, contents: [Text]) -> Set<Text> {
  if contents.has("beer") { Set.of([name]) } else { Set() }
}

const balls: Map<Text, Text> =
  Map.of_pairs([("top", "buffer"), ("crown", "caustic"), ("rose", "FV2")])

fn is_vessel(place: Text) -> Bool { place == "floor" or tanks.has(place) or balls.has(place) }

fn are_joined(a: Part, b: Part) -> Bool {
  [a.from, a.to].any(place => not is_vessel(place) and (place == b.from or place == b.to))
}

// A way along open parts other than pumps, which visits no place twice and stops at any vessel.
pub data Route { places: List<Text>, parts: List<Text> }

fn Route.end(self) -> Text { @places[@places.size - 1] }

// Liquid never leaves a tank by its ball. A route to an intake is walked from the pump, upstream.
fn routes_from(start: Text, parts: [Part], is_upstream: Bool = false) -> List<Route> {
  var routes: List<Route> = [Route { places: [start], parts: [] }], done = 0
  while done < routes.size {
    route = routes[done]
    done += 1
    if is_vessel(route.end()) { continue }
    for part in parts {
      if part.kind == "pump" or (part.from != route.end() and part.to != route.end()) { continue }
      if part.kind == "ball" and (part.to == route.end()) != is_upstream { continue }
      next = if part.from == route.end() { part.to } else { part.from }
      if not route.places.has(next) {
        routes.push(Route { places: route.places + [next], parts: route.parts + [part.name] })
      }
    }
  }

  routes
}

// A running pump, and all that's joined to it.
pub data Stream {
  parts: List<Part>,
  on_a_route: Set<Text> = Set(),
  feeds: Map<Text, List<Route>> = Map(),  // Each pump's routes back from its intake,
  exits: Map<Text, List<Route>> = Map(),  // and on from its outlet.
  sources: Set<Text> = Set(),
  destinations: Set<Text> = Set(),
  is_sound: Bool = true,  // Each pump has a feed and a way out, and none can feed itself.
}

pub fn Stream.vessels_filled(self) -> List<Text> {
  @destinations.map(end => copy balls.get(end) else end)
}

pub fn Stream.has(self, name: Str) -> Bool { @parts.any(part => part.name == name) }

// A tank that's passed through becomes a pipe, between two joints that stand for it and its ball.
// If that's in doubt, the tank is still there too, on a stub.
fn State.open_parts(self) -> List<Part> {
  var open = @parts.filter(part => {
    if part.kind == "ball" {
      @passed.has(part.name)
    } else {
      part.kind is "pipe" | "hose" or @on.has(part.name)
    }
  })

  for edit part in open {
    if @passed.has(balls.get(part.from) else part.from) { part.from += "*" }
    if @passed.has(balls.get(part.to) else part.to) { part.to += "*" }
  }

  for tank, is_sure in @passed {
    if not is_sure {
      open.push(Part { kind: "valve", name: "stub", from: "{tank}*", to: tank })
    }
  }

  open
}

// The tanks in `dry` are taken to have nothing to give.
pub fn State.stream_of(self, first: Str, dry: [Text] = []) -> Stream {
  open = @open_parts()
  var parts = open.filter(part => part.name == first)
  while open.first_where(a => not parts.has(a) and parts.any(b => are_joined(a, b))) is some(next) {
    parts.push(next)
  }

  var stream = Stream { parts }, pumps_fed = 0
  pumps = parts.filter(part => part.kind == "pump")
  for pump in pumps {
    feeds = routes_from(pump.from, parts, is_upstream: true).filter(route => {
      // No pump draws on a tank by way of one that's passed through.
      is_drawn = @passed.is_empty() or @apart.any(own => {
        own.sources.has(route.end()) and pumps.any(other => own.has(other.name))
      })

      has_liquid =
        (@contents.get(route.end())?.size else 0) > 0 and not dry.has(route.end()) and is_drawn
      has_liquid or pumps.any(other => other.to == route.end())
    })

    exits = routes_from(pump.to, parts).filter(route => {
      is_vessel(route.end()) or pumps.any(other => other.from == route.end())
    })

    stream.on_a_route.extend([pump.name] + (feeds + exits).flat_map(route => route.parts))
    stream.sources.extend(feeds.map(route => route.end()).filter(place => is_vessel(place)))
    stream.destinations.extend(exits.map(route => route.end()).filter(place => is_vessel(place)))
    if feeds.is_empty() or exits.is_empty() or exits.any(route => route.end() == pump.from) {
      stream.is_sound = false
    }

    if feeds.any(route => not is_vessel(route.end())) { pumps_fed += 1 }
    stream.feeds[pump.name] = feeds
    stream.exits[pump.name] = exits
  }

  // If every pump is fed by a pump, then they make a ring.
  if pumps_fed == pumps.size { stream.is_sound = false }
  stream
}

// Whether the liquid in a part also goes through this pump, before or afterwards. A cellar has only
// two pumps, so there's at most one more on the way.
pub fn Stream.is_moved_by(self, pump: Text, part: Text) -> Bool {
  feeds = @feeds.get(pump) else return false
  exits = @exits[pump]
  var routes = feeds + exits, names: List<Text> = [pump]
  var drawn = ends_of(feeds), filled = ends_of(exits)
  for other in @parts.filter(other => other.kind == "pump") {
    if feeds.any(route => route.end() == other.to) {
      names.push(other.name)
      routes += @feeds[other.name]
      drawn += ends_of(@feeds[other.name])
    }

    if exits.any(route => route.end() == other.from) {
      names.push(other.name)
      routes += @exits[other.name]
      filled += ends_of(@exits[other.name])
    }
  }

  is_tank_on_line = drawn.has(part) or filled.any(end => balls.get(end) == part)
  names.has(part) or routes.any(route => route.parts.has(part)) or is_tank_on_line
}

// Whether a tank's own liquid comes back by its ball, through one pump or through both.
fn Stream.returns(self, tank: Text, ball: Text) -> Bool {
  pumps = @parts.filter(part => part.kind == "pump")
  first = pumps.filter(pump => ends_of(@feeds[pump.name]).has(tank))
  second = pumps.filter(pump => first.any(other => ends_of(@exits[other.name]).has(pump.from)))
  (first + second).any(pump => ends_of(@exits[pump.name]).has(ball))
}

pub fn State.liquids_of(self, stream: Stream) -> List<Text> {
  Set.of(stream.sources.keys().flat_map(tank => @contents[tank])).keys()
}

fn State.streams(self) -> List<Stream> {
  var streams = List<Stream>()
  for pump in ["P", "Q"] {
    if @on.has(pump) and not streams.any(stream => stream.has(pump)) {
      streams.push(@stream_of(pump))
    }
  }

  streams
}

pub fn State.is_hollow(self, tank: Text) -> Bool {
  @contents[tank].is_empty() or @unmeasured.has(tank)
}

pub fn State.rinse_out(edit self, tank: Text) {
  @contents[tank].clear()
  _ = @unmeasured.swap_remove(tank)
}

// The places that a running pump's routes end at, on one side of it.
fn ends_of(sides: [Route]) -> List<Text> { sides.map(route => route.end()) }

// The ends that liquid from these tanks is pumped to, by one pump or by two in a row.
fn State.pumped_to(self, supplies: [Text]) -> List<Text> {
  open = @open_parts()
  var wet = copy supplies, ends = List<Text>()
  for _ in 0..2 {
    for pump in open.filter(part => part.kind == "pump") {
      if ends_of(routes_from(pump.from, open)).any(end => wet.has(end)) {
        wet.push(pump.to)
        ends += ends_of(routes_from(pump.to, open))
      }
    }
  }

  ends
}

// The tanks that are sprayed with another's liquid and drained, if those in `dry` give nothing.
fn State.passed_through(self, dry: [Text]) -> List<Text> {
  open = @open_parts()
  intakes = open.filter(part => part.kind == "pump").map(pump => pump.from)
  drained = intakes.flat_map(intake => ends_of(routes_from(intake, open)))
  sent_beer = @pumped_to(tanks.filter(tank => @contents[tank].has("beer")))
  var found = List<Text>()
  for _ in 0..2 {
    for ball, tank in balls {
      supplies =
        found + tanks.filter(other => not @contents[other].is_empty() and not dry.has(other))
      if @is_hollow(tank)
          and drained.has(tank)
          and @pumped_to(supplies.filter(other => other != tank)).has(ball)
          and not sent_beer.has(ball)
          and not sent_beer.has(tank) {
        found.push_unique(tank)
      }
    }
  }

  found
}

fn State.find_passages(edit self) {
  @passed.clear()
  if not @parts.any(part => part.kind == "ball") { return }
  @apart = @streams()
  sure = @passed_through(dry: @unmeasured.keys())
  @passed = Map.of(@passed_through(dry: []), tank => (tank, sure.has(tank)))
}

// Returns the streams, once every tank has been spoiled by what they bring it.
pub fn State.settle(edit self) -> List<Stream> {
  loop {
    before = (copy @contents, copy @brews)
    @find_passages()
    streams = @streams()
    for stream in streams {
      brews = stream.sources.keys().flat_map(tank => @brews[tank].keys())
      for vessel in stream.vessels_filled() {
        if edit @brews.get(vessel) is some(held) { held.extend(brews) }
      }

      for liquid in @liquids_of(stream) {
        is_left_behind = liquid is "caustic" | "acid"
        passed = @passed.keys().filter(tank => is_left_behind and stream.has(tank))
        for vessel in stream.vessels_filled() + passed {
          edit held = @contents.get(vessel) else continue
          if liquid == "water" or (liquid == "sanitizer" and held.is_empty()) { continue }
          if held.is_empty() { _ = @unmeasured.add(vessel) }
          if liquid == "beer" { _ = @unmeasured.swap_remove(vessel) }
          held.push_unique(liquid)
        }
      }
    }

    if (@contents, @brews) == before { return streams }
  }
}

// How a stream meets a checked tank that isn't on its route, and with which liquids.
pub fn State.meeting(
  self,
  tank: Text,
  stream: Stream,
  sure: Stream,
) -> (washing_model.Flow, List<Text>)? {
  ball = balls.keys().first_where(ball => balls[ball] == tank) else panic("it's checked")
  is_open = stream.parts.any(part => [part.from, part.to].any(end => end == tank or end == ball))
  others =
    Set.of(stream.sources.keys().filter(other => other != tank).flat_map(other => @contents[other]))
  if not is_open and not stream.has(tank) { return none }
  if others.has("beer") and stream.vessels_filled().has(tank) {
    return (if sure.is_sound { :through } else { :in_doubt }, others.keys())
  }

  is_drawn = stream.sources.has(tank)
  has_beer = @contents[tank].has("beer")
  if is_drawn
      and stream.returns(tank, ball)
      and not has_beer
      and not @is_hollow(tank)
      and not others.has("beer") {
    return (if sure.is_sound { :through } else { :in_doubt }, @liquids_of(stream))
  }

  if others.is_empty()
      or (is_drawn and has_beer and others.all(other => other is "water" | "sanitizer")) {
    return none
  }

  (:past_its_mouth, others.keys() + (if is_drawn and has_beer { ["beer"] } else { [] }))
}

// The sections outside a stream that its chemical gets into, by being open to a checked tank that
// it's pumped into.
pub fn State.seeped_into(self, stream: Stream, checked: [Text]) -> Set<Text> {
  if not @liquids_of(stream).any(liquid => liquid is "caustic" | "acid") { return Set() }
  filled = stream.vessels_filled().filter(vessel => checked.has(vessel))
  open = @open_parts()
  var parts = open.filter(part => filled.has(part.from) or filled.has(part.to))
  while open.first_where(a => not parts.has(a) and parts.any(b => are_joined(a, b))) is some(next) {
    parts.push(next)
  }

  sections_of(parts, checked).difference(sections_of(stream.parts, checked))
}

// Those of the parts that are sections, and the checked tanks at their ends.
fn sections_of(parts: [Part], checked: [Text]) -> Set<Text> {
  ends = parts.flat_map(part => [part.from, part.to]).map(end => copy balls.get(end) else end)
  Set.of(
    parts.filter(part => part.kind != "valve").map(part => part.name)
      + ends.filter(end => checked.has(end))
  )
}

// All that tells one flow from another, apart from its beers. The lists are each in a fixed order.
pub data Shape {
  on_a_route: List<Text>,
  dead_ends: List<Text>,
  tanks_met: List<Text>,
  seeped_into: List<Text>,
  sources: List<Text>,
  destinations: List<Text>,
  liquids: List<Text>,
}

pub fn State.shape_of(self, stream: Stream, checked: [Text]) -> Shape {
  sections = stream.parts.filter(part => part.kind != "valve").map(part => part.name).sorted()
  Shape {
    on_a_route: sections.filter(name => stream.on_a_route.has(name)),
    dead_ends: sections.filter(name => not stream.on_a_route.has(name)),
    tanks_met: checked.filter(tank => @meeting(tank, stream, stream) is not none),
    seeped_into: @seeped_into(stream, checked).keys().sorted(),
    sources: stream.sources.keys().sorted(),
    destinations: Set.of(stream.vessels_filled()).keys().sorted(),
    liquids: @liquids_of(stream).sorted(),
  }
}
