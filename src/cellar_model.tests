// Checks the whole audit against a slow model of any cellar, on logs with no unknown valve. The
// model walks every route after every line of the log, and calls none of the real code.
import random
import ./audit { Audit }
import ./log_lines { Line }
import ./random_cellar { Cellar, Part, tanks }
import ./washing_model { Seen }

type State {
  parts: List<Part>,      // The fixed parts, and the hoses that are connected.
  on: Set<Text> = Set(),  // The open valves and the running pumps.
  contents: Map<Text, List<Text>>,
  unmeasured: Set<Text> = Set(),  // The tanks that were empty until a chemical was pumped in.
  fills: Map<Text, Int> = Map(),
  brews: Map<Text, Set<Text>>,  // The beers in each tank, named for where they began.
  // The tanks that liquid passes through, and whether that's sure.
  passed: Map<Text, Bool> = Map(),
  apart: List<Stream> = [],  // What the streams would be if no liquid passed through a tank.
}

fn State.apply(edit self, line: Line) {
  name = line.operands[0]
  match line.verb {
    "open" | "start" => @on.extend(line.operands)
    "close" | "stop" => @on.retain(part => not line.operands.has(part))
    "connect" => {
      @parts.push(Part { kind: "hose", name, from: line.operands[1], to: line.operands[2] })
    }
    "disconnect" => @parts.retain(part => part.name != name)
    "fill" | "empty" => {
      @contents[name] = line.operands[1..]
      _ = @unmeasured.swap_remove(name)
      @fills.increment(name)
      @brews[name] = brews_in("{name} {@fills[name]}", @contents[name])
    }
    else => {}
  }
}

fn brews_in(name: Text, contents: [Text]) -> Set<Text> {
  if contents.has("beer") { Set.of([name]) } else { Set() }
}

const balls: Map<Text, Text> =
  Map.of_pairs([("top", "buffer"), ("crown", "caustic"), ("rose", "FV2")])

fn is_vessel(place: Text) -> Bool { place == "floor" or tanks.has(place) or balls.has(place) }

fn are_joined(a: Part, b: Part) -> Bool {
  [a.from, a.to].any(place => not is_vessel(place) and (place == b.from or place == b.to))
}

// A way along open parts other than pumps, which visits no place twice and stops at any vessel.
data Route { places: List<Text>, parts: List<Text> }

fn Route.end(self) -> Text { @places[@places.size - 1] }

// Liquid never leaves a tank by its ball. A route to an intake is walked from the pump, upstream.
fn routes_from(start: Text, parts: [Part], is_upstream: Bool = false) -> List<Route> {
  var routes: List<Route> = [Route { places: [start], parts: [] }], done = 0
  while done < routes.size {
    route = routes[done]
    done += 1
    if is_vessel(route.end()) { continue }
    for part in parts {
      if part.kind == "pump" or (part.from != route.end() and part.to != route.end()) { continue }
      if part.kind == "ball" and (part.to == route.end()) != is_upstream { continue }
      next = if part.from == route.end() { part.to } else { part.from }
      if not route.places.has(next) {
        routes.push(Route { places: route.places + [next], parts: route.parts + [part.name] })
      }
    }
  }

  routes
}

// A running pump, and all that's joined to it.
data Stream {
  parts: List<Part>,
  on_a_route: Set<Text> = Set(),
  feeds: Map<Text, List<Route>> = Map(),  // Each pump's routes back from its intake,
  exits: Map<Text, List<Route>> = Map(),  // and on from its outlet.
  sources: Set<Text> = Set(),
  destinations: Set<Text> = Set(),
  is_sound: Bool = true,  // Each pump has a feed and a way out, and none can feed itself.
}

fn Stream.vessels_filled(self) -> List<Text> {
  @destinations.map(end => copy balls.get(end) else end)
}

fn Stream.has(self, name: Str) -> Bool { @parts.any(part => part.name == name) }

// A tank that's passed through becomes a pipe, between two joints that stand for it and its ball.
// If that's in doubt, the tank is still there too, on a stub.
fn State.open_parts(self) -> List<Part> {
  var open = @parts.filter(part => {
    if part.kind == "ball" {
      @passed.has(part.name)
    } else {
      part.kind is "pipe" | "hose" or @on.has(part.name)
    }
  })

  for edit part in open {
    if @passed.has(balls.get(part.from) else part.from) { part.from += "*" }
    if @passed.has(balls.get(part.to) else part.to) { part.to += "*" }
  }

  for tank, is_sure in @passed {
    if not is_sure {
      open.push(Part { kind: "valve", name: "stub", from: "{tank}*", to: tank })
    }
  }

  open
}

// The tanks in `dry` are taken to have nothing to give.
fn State.stream_of(self, first: Str, dry: [Text] = []) -> Stream {
  open = @open_parts()
  var parts = open.filter(part => part.name == first)
  while open.first_where(a => not parts.has(a) and parts.any(b => are_joined(a, b))) is some(next) {
    parts.push(next)
  }

  var stream = Stream { parts }, pumps_fed = 0
  pumps = parts.filter(part => part.kind == "pump")
  for pump in pumps {
    feeds = routes_from(pump.from, parts, is_upstream: true).filter(route => {
      // No pump draws on a tank by way of one that's passed through.
      is_drawn = @passed.is_empty() or @apart.any(own => {
        own.sources.has(route.end()) and pumps.any(other => own.has(other.name))
      })

      has_liquid =
        (@contents.get(route.end())?.size else 0) > 0 and not dry.has(route.end()) and is_drawn
      has_liquid or pumps.any(other => other.to == route.end())
    })

    exits = routes_from(pump.to, parts).filter(route => {
      is_vessel(route.end()) or pumps.any(other => other.from == route.end())
    })

    stream.on_a_route.extend([pump.name] + (feeds + exits).flat_map(route => route.parts))
    stream.sources.extend(feeds.map(route => route.end()).filter(place => is_vessel(place)))
    stream.destinations.extend(exits.map(route => route.end()).filter(place => is_vessel(place)))
    if feeds.is_empty() or exits.is_empty() or exits.any(route => route.end() == pump.from) {
      stream.is_sound = false
    }

    if feeds.any(route => not is_vessel(route.end())) { pumps_fed += 1 }
    stream.feeds[pump.name] = feeds
    stream.exits[pump.name] = exits
  }

  // If every pump is fed by a pump, then they make a ring.
  if pumps_fed == pumps.size { stream.is_sound = false }
  stream
}

// Whether the liquid in a part also goes through this pump, before or afterwards. A cellar has only
// two pumps, so there's at most one more on the way.
fn Stream.is_moved_by(self, pump: Text, part: Text) -> Bool {
  feeds = @feeds.get(pump) else return false
  exits = @exits[pump]
  var routes = feeds + exits, names: List<Text> = [pump]
  var drawn = ends_of(feeds), filled = ends_of(exits)
  for other in @parts.filter(other => other.kind == "pump") {
    if feeds.any(route => route.end() == other.to) {
      names.push(other.name)
      routes += @feeds[other.name]
      drawn += ends_of(@feeds[other.name])
    }

    if exits.any(route => route.end() == other.from) {
      names.push(other.name)
      routes += @exits[other.name]
      filled += ends_of(@exits[other.name])
    }
  }

  is_tank_on_line = drawn.has(part) or filled.any(end => balls.get(end) == part)
  names.has(part) or routes.any(route => route.parts.has(part)) or is_tank_on_line
}

// Whether a tank's own liquid comes back by its ball, through one pump or through both.
fn Stream.returns(self, tank: Text, ball: Text) -> Bool {
  pumps = @parts.filter(part => part.kind == "pump")
  first = pumps.filter(pump => ends_of(@feeds[pump.name]).has(tank))
  second = pumps.filter(pump => first.any(other => ends_of(@exits[other.name]).has(pump.from)))
  (first + second).any(pump => ends_of(@exits[pump.name]).has(ball))
}

fn State.liquids_of(self, stream: Stream) -> List<Text> {
  Set.of(stream.sources.keys().flat_map(tank => @contents[tank])).keys()
}

fn State.streams(self) -> List<Stream> {
  var streams = List<Stream>()
  for pump in ["P", "Q"] {
    if @on.has(pump) and not streams.any(stream => stream.has(pump)) {
      streams.push(@stream_of(pump))
    }
  }

  streams
}

fn State.is_hollow(self, tank: Text) -> Bool { @contents[tank].is_empty() or @unmeasured.has(tank) }

// The places that a running pump's routes end at, on one side of it.
fn ends_of(sides: [Route]) -> List<Text> { sides.map(route => route.end()) }

// The ends that liquid from these tanks is pumped to, by one pump or by two in a row.
fn State.pumped_to(self, supplies: [Text]) -> List<Text> {
  open = @open_parts()
  var wet = copy supplies, ends = List<Text>()
  for _ in 0..2 {
    for pump in open.filter(part => part.kind == "pump") {
      if ends_of(routes_from(pump.from, open)).any(end => wet.has(end)) {
        wet.push(pump.to)
        ends += ends_of(routes_from(pump.to, open))
      }
    }
  }

  ends
}

// The tanks that are sprayed with another's liquid and drained, if those in `dry` give nothing.
fn State.passed_through(self, dry: [Text]) -> List<Text> {
  open = @open_parts()
  intakes = open.filter(part => part.kind == "pump").map(pump => pump.from)
  drained = intakes.flat_map(intake => ends_of(routes_from(intake, open)))
  sent_beer = @pumped_to(tanks.filter(tank => @contents[tank].has("beer")))
  var found = List<Text>()
  for _ in 0..2 {
    for ball, tank in balls {
      supplies =
        found + tanks.filter(other => not @contents[other].is_empty() and not dry.has(other))
      if @is_hollow(tank)
          and drained.has(tank)
          and @pumped_to(supplies.filter(other => other != tank)).has(ball)
          and not sent_beer.has(ball)
          and not sent_beer.has(tank) {
        found.push_unique(tank)
      }
    }
  }

  found
}

fn State.find_passages(edit self) {
  @passed.clear()
  if not @parts.any(part => part.kind == "ball") { return }
  @apart = @streams()
  sure = @passed_through(dry: @unmeasured.keys())
  @passed = Map.of(@passed_through(dry: []), tank => (tank, sure.has(tank)))
}

// Returns the streams, once every tank has been spoiled by what they bring it.
fn State.settle(edit self) -> List<Stream> {
  loop {
    before = (copy @contents, copy @brews)
    @find_passages()
    streams = @streams()
    for stream in streams {
      brews = stream.sources.keys().flat_map(tank => @brews[tank].keys())
      for vessel in stream.vessels_filled() {
        if edit @brews.get(vessel) is some(held) { held.extend(brews) }
      }

      for liquid in @liquids_of(stream) {
        is_left_behind = liquid is "caustic" | "acid"
        passed = @passed.keys().filter(tank => is_left_behind and stream.has(tank))
        for vessel in stream.vessels_filled() + passed {
          edit held = @contents.get(vessel) else continue
          if liquid == "water" or (liquid == "sanitizer" and held.is_empty()) { continue }
          if held.is_empty() { _ = @unmeasured.add(vessel) }
          if liquid == "beer" { _ = @unmeasured.swap_remove(vessel) }
          held.push_unique(liquid)
        }
      }
    }

    if (@contents, @brews) == before { return streams }
  }
}

// How a stream meets a checked tank that isn't on its route, and with which liquids.
fn State.meeting(
  self,
  tank: Text,
  stream: Stream,
  sure: Stream,
) -> (washing_model.Flow, List<Text>)? {
  ball = balls.keys().first_where(ball => balls[ball] == tank) else panic("it's checked")
  is_open = stream.parts.any(part => [part.from, part.to].any(end => end == tank or end == ball))
  others =
    Set.of(stream.sources.keys().filter(other => other != tank).flat_map(other => @contents[other]))
  if not is_open and not stream.has(tank) { return none }
  if others.has("beer") and stream.vessels_filled().has(tank) {
    return (if sure.is_sound { :through } else { :in_doubt }, others.keys())
  }

  is_drawn = stream.sources.has(tank)
  has_beer = @contents[tank].has("beer")
  if is_drawn
      and stream.returns(tank, ball)
      and not has_beer
      and not @is_hollow(tank)
      and not others.has("beer") {
    return (if sure.is_sound { :through } else { :in_doubt }, @liquids_of(stream))
  }

  if others.is_empty()
      or (is_drawn and has_beer and others.all(other => other is "water" | "sanitizer")) {
    return none
  }

  (:past_its_mouth, others.keys() + (if is_drawn and has_beer { ["beer"] } else { [] }))
}

// The sections outside a stream that its chemical gets into, by being open to a checked tank that
// it's pumped into.
fn State.seeped_into(self, stream: Stream, checked: [Text]) -> Set<Text> {
  if not @liquids_of(stream).any(liquid => liquid is "caustic" | "acid") { return Set() }
  filled = stream.vessels_filled().filter(vessel => checked.has(vessel))
  open = @open_parts()
  var parts = open.filter(part => filled.has(part.from) or filled.has(part.to))
  while open.first_where(a => not parts.has(a) and parts.any(b => are_joined(a, b))) is some(next) {
    parts.push(next)
  }

  sections_of(parts, checked).difference(sections_of(stream.parts, checked))
}

// Those of the parts that are sections, and the checked tanks at their ends.
fn sections_of(parts: [Part], checked: [Text]) -> Set<Text> {
  ends = parts.flat_map(part => [part.from, part.to]).map(end => copy balls.get(end) else end)
  Set.of(
    parts.filter(part => part.kind != "valve").map(part => part.name)
      + ends.filter(end => checked.has(end))
  )
}

// This stays the same for as long as a flow does.
fn State.description(self, stream: Stream, checked: [Text]) -> Text {
  sections = stream.parts
    .filter(part => part.kind != "valve")
    .map(part => (copy part.name, stream.on_a_route.has(part.name)))
  met = checked.filter(tank => @meeting(tank, stream, stream) is not none)
  ends = (stream.sources.keys().sorted(), Set.of(stream.vessels_filled()).keys().sorted())
  seeped = @seeped_into(stream, checked).keys().sorted()
  "{sections.sorted()} {met} {seeped} {ends} {@liquids_of(stream).sorted()}"
}

fn reading_for(section: Text, line: Line, stream: Stream, sure: Stream) -> Int? {
  if line.verb != "temp" or not stream.is_moved_by(line.operands[0], section) { return none }
  is_sure = sure.is_moved_by(line.operands[0], section)
  if is_sure { line.operands[1].trim_suffix("C").to_int() } else { 0 }
}

fn filled_with(liquids: [Text], at: Int) -> Seen {
  Seen { liquids, flow: :past_its_mouth, from: at, to: at, reading: none, transfer: none }
}

// What each section saw. Those in `shared` were open to two streams at once, or were filled while
// beer was going in, and the model has no order for what happens at the same time.
data Watched { seen: Map<Text, List<Seen>>, shared: Set<Text> }

fn watch(cellar: Cellar) -> Watched {
  var shared = Set<Text>(), met = Set<Text>()
  var seen = Map.of(cellar.section_names(), name => (name, List<Seen>()))
  checked = cellar.names_of("ball")
  for tank in checked {
    if tank != "buffer" {
      seen[tank].push(filled_with(random_cellar.first_contents(tank), 0))
    }
  }

  contents = Map.of(tanks, tank => (tank, random_cellar.first_contents(tank)))
  brews = Map.of(tanks, tank => (tank, brews_in(tank, contents[tank])))
  var state = State { parts: cellar.parts, contents, brews }, now = 0
  var transfers = Map<List<(Text, Int, Int)>, (Int, Int)>()  // Each beer's transfer, and its end.
  var transfer_count = 0
  var with_beer = Set.of(tanks.filter(tank => contents[tank].has("beer")))  // Certainly so.
  var flowing = Map<Text, Int>()  // Where each flow that meets a tank begins in that tank's past.
  var going_in = Set<(Text, (Text, Int, Int))>()  // Each tank, with a beer that's surely going in.
  for line in cellar.log {
    if line.verb == "fill" and line.operands is [tank, liquid] and checked.has(tank) {
      held = state.contents[tank]
      if met.has(tank) and held.has("beer") { _ = shared.add(tank) }

      // More of the cleaner that it already holds changes nothing.
      if liquid == "beer" or held != [liquid] or state.is_hollow(tank) {
        seen[tank].push(filled_with([liquid], now))
      }
    }

    state.apply(line)
    filled: Text? = if line.verb is "fill" | "empty" { line.operands[0] } else { none }
    if filled is not none {
      going_in.retain(pair => pair.0 != filled)
      _ = with_beer.swap_remove(line.operands[0])
      if line.operands.has("beer") { _ = with_beer.add(line.operands[0]) }
    }

    from = now
    now += line.minutes
    met.clear()
    was_flowing = replace(edit flowing, Map())
    was_going_in = replace(edit going_in, Set())
    streams = state.settle()

    // Beer that may have been pumped to another tank or a drain can't be topped up.
    drawn_off = tanks.filter(tank => streams.any(stream => {
      stream.sources.has(tank) and stream.vessels_filled().any(vessel => vessel != tank)
    }))

    with_beer.retain(tank => not drawn_off.has(tank))
    var seeping = List<(Text, Seen)>()
    var wetted = Set<Text>()  // The sections that some stream's liquid has got into.
    for stream in streams {
      liquids = state.liquids_of(stream)
      if liquids.is_empty() { continue }
      beers = tanks
        .filter(tank => stream.sources.has(tank) and state.contents[tank].has("beer"))
        .map(tank => (tank, state.fills.get(tank) else 0, Int(state.brews[tank].size)))
      var transfer: Int? = none
      if not beers.is_empty() {
        transfer_count += 1
        id = match transfers.get(beers) {
          some((earlier, to)) if from - to <= cellar.recipe.pause => earlier
          else => transfer_count
        }

        transfers[beers] = (id, now)
        transfer = id
      }

      wetted.extend(stream.parts.map(part => part.name))

      // A cleaning stream that another's chemical gets into takes that along.
      seeped = streams
        .filter(
          other => beers.is_empty() and state.seeped_into(other, checked).has(stream.parts[0].name)
        )
        .flat_map(other => state.liquids_of(other))
      for section in state.seeped_into(stream, checked) {
        seeping.push(
          (
            section,
            Seen { liquids, flow: :past_its_mouth, from, to: now, reading: none, transfer, seeped },
          )
        )
      }

      var sure = state.stream_of(stream.parts[0].name, dry: state.unmeasured.keys())
      if stream.has("stub") { sure.is_sound = false }
      for part in stream.parts {
        if part.kind == "ball" and not beers.is_empty() { continue }
        edit entries = seen.get(part.name) else continue
        reading = reading_for(part.name, line, stream, sure)
        flow: washing_model.Flow = if not stream.on_a_route.has(part.name) {
          :past_its_mouth
        } else if sure.is_sound and sure.on_a_route.has(part.name) {
          :through
        } else {
          :in_doubt
        }

        // A tank's own liquid changes nothing in it.
        others = stream.sources.keys().filter(source => source != part.name)
        brought = Set.of(others.flat_map(source => state.contents[source])).keys()
        entries.push(Seen { liquids: brought, flow, from, to: now, reading, transfer })
      }

      for tank in checked {
        if stream.has(tank) and beers.is_empty() { continue }
        (flow, brought) = state.meeting(tank, stream, sure) else continue
        reading = reading_for(tank, line, stream, sure)
        if not met.add(tank) { _ = shared.add(tank) }
        going = "{tank} {flow} {state.description(stream, checked)} {beers}"

        // Beer that's already going in keeps its verdict.
        incoming = beers.filter(beer => beer.0 != tank).map(beer => (copy tank, beer))
        is_on_beer = with_beer.has(tank)
          or incoming.all(pair => was_going_in.has(pair))
          or (was_flowing.has(going) and filled != tank)
        seen[tank].push(Seen {
          liquids: brought,
          flow,
          from,
          to: now,
          reading,
          transfer,
          is_on_beer,
          seeped,
        })

        // A flow that goes on unchanged is a top-up throughout, or not at all.
        flowing[going] = was_flowing.get(going) else seen[tank].size - 1
        edit unchanged = seen[tank][flowing[going]..]
        if unchanged.any(other => not other.is_on_beer) {
          for edit other in unchanged { other.is_on_beer = false }
        }

        if flow is :through and brought.has("beer") {
          going_in.extend(incoming)
          if not drawn_off.has(tank) { _ = with_beer.add(tank) }
        }
      }
    }

    // A pipe that's being flushed meanwhile has its step but no rinse, and beer undoes the step.
    for (section, entry) in seeping {
      edit past = seen[section]
      is_shared = not wetted.add(section) or met.has(section)
      if is_shared and edit past.last() is some(own) {
        if own.flow is :through
            and own.liquids.size == 1
            and own.transfer is none
            and not checked.has(section) {
          own.seeped = entry.liquids
          if entry.transfer is none { continue }
        }

        if own.transfer is not none or entry.transfer is not none { _ = shared.add(section) }
      }

      past.push(entry)
    }

    for tank in checked {
      if state.is_hollow(tank) and cellar.recipe.rinse_owed(seen[tank]) == 0 {
        state.contents[tank].clear()
        _ = state.unmeasured.swap_remove(tank)
      }
    }
  }

  Watched { seen, shared }
}

// Each chemical that was pumped along with beer, once for each transfer that it was in.
fn mixtures(seen: Map<Text, List<Seen>>) -> List<Text> {
  var found = Set<(Int, Text)>()
  for entry in seen["P"] + seen["Q"] {
    transfer = entry.transfer else continue
    for liquid in entry.liquids {
      if liquid is not "beer" | "water" { _ = found.add((transfer, liquid)) }
    }
  }

  found.map(pair => copy pair.1).sorted()
}

fn flagged_mixtures(result: Audit) -> List<Text> {
  result.flags
    .filter_map(flag => {
      :mixed(chemical) = flag.hazard else return none
      copy chemical.name
    })
    .sorted()
}

test "in random cellars, with random recipes, the flags and conditions agree with the model" {
  set_time_limit(120s)
  var outcomes = Set<List<Text>>(), clean_beer = Map<Text, Int>()
  for seed in 0..4000 {
    var rng = random.new(seed)
    cellar = random_cellar.generate(edit rng, has_doubt: false)
    result = cellar.audited()
    seen = watch(cellar).seen
    expect (seed, flagged_mixtures(result)) == (seed, mixtures(seen))
    end = cellar.log.sum(line => line.minutes)
    for index, name in cellar.section_names() {
      verdicts = cellar.recipe.expected(seen[name], end)
      expect (seed, name, washing_model.actual(result, result.histories[index]))
        == (seed, name, verdicts)
      outcomes.extend(verdicts.map(verdict => washing_model.kind_of(verdict)))
      has_had_beer = seen[name].any(entry => entry.flow is :through and entry.liquids.has("beer"))
      if has_had_beer and verdicts.size == 1 {
        clean_beer.increment(name)
        clean_beer.increment(cellar.recipe.steps[cellar.recipe.steps.size - 1].liquid)
      }
    }
  }

  // Every verdict comes up. Beer often goes unflagged through hoses and the second pump, and after
  // a wash that ends in water or in sanitizer.
  expect outcomes.size == 6
  for name in ["H1", "H2", "H3", "Q", "water", "sanitizer"] { expect clean_beer[name] > 20 }
}

test "after hours of cleaning liquids in any order, a pump's condition agrees with the model" {
  set_time_limit(120s)
  var washed = 0
  for seed in 0..1000 {
    var rng = random.new(seed)
    var cellar = random_cellar.generate(edit rng, has_doubt: false)
    cellar.log = [
      Line { verb: "close", operands: cellar.names_of("valve") },
      Line { verb: "open", operands: ["D"] },
      Line { verb: "start", operands: ["P"] },
    ]

    steps = cellar.recipe.steps
    for _ in 0..rng.below(30) {
      supply: List<Text> = ["{steps[rng.below(steps.size)].liquid}-out"]
      reading: List<Text> = ["P", random_cellar.pick(edit rng, ["59C", "80C", "80C"])]
      cellar.log += [
        Line { verb: "open", operands: supply },
        Line { verb: "temp", operands: reading, minutes: 1 + rng.below(3) },
        Line { verb: "temp", operands: reading },
        Line { verb: "close", operands: supply, minutes: rng.below(4) / 2 * rng.below(3) },
      ]
    }

    cellar.log.push(Line { verb: "stop", operands: ["P"] })
    result = cellar.audited()
    pump = cellar.history_in(result, "P")
    verdicts = cellar.recipe.expected(watch(cellar).seen["P"], cellar.log.sum(line => line.minutes))
    expect (seed, washing_model.actual(result, pump)) == (seed, verdicts)
    if not verdicts[0].has(:unwashed) { washed += 1 }
  }

  expect 200 < washed < 800
}

test "the report gives a break for just the unwashed sections that the model finds one for" {
  set_time_limit(120s)
  var breaks = 0
  for seed in 0..500 {
    var rng = random.new(seed)
    cellar = random_cellar.generate(edit rng, has_doubt: false)
    text = cellar.inputs().outcome().report
    endings = text.lines().filter(line => line.starts_with("  as the log ends: "))
    seen = watch(cellar).seen
    for index, name in cellar.section_names() {
      ending = endings[index]
      if ending.contains("unwashed") and cellar.recipe.latest_break(seen[name]) is some(minutes) {
        limit = cellar.recipe.pause
        expect ending.contains("; started over after a break of {minutes}m, limit {limit}m)")
        breaks += 1
      } else {
        expect not ending.contains("started over")
      }
    }
  }

  expect breaks > 50
}

// Returns the verdicts on the buffer tank, unless the model has no order for them.
fn check_with_balls(seed: Int, cellar: Cellar, result: Audit) -> List<List<washing_model.Fault>> {
  Watched { seen, shared } = watch(cellar)
  expect (seed, flagged_mixtures(result)) == (seed, mixtures(seen))
  end = cellar.log.sum(line => line.minutes)
  var on_buffer = List<List<washing_model.Fault>>()
  for index, name in cellar.section_names() {
    var verdicts = cellar.recipe.expected(seen[name], end)
    var found = washing_model.actual(result, result.histories[index])

    // How often a shared section is flagged depends on that order, but how it's left doesn't.
    if shared.has(name) {
      (found, verdicts) = (found.last_items(1), verdicts.last_items(1))
    }

    expect (seed, name, found) == (seed, name, verdicts)
    if name == "buffer" and not shared.has(name) { on_buffer = verdicts }
  }

  on_buffer
}

test "in cellars with spray balls, the flags and conditions agree with the model" {
  set_time_limit(120s)
  var outcomes = Set<List<Text>>(), clean_beer = 0
  for seed in 0..1500 {
    var rng = random.new(seed)
    cellar = random_cellar.generate(edit rng, has_doubt: false, has_balls: true)
    result = cellar.audited()
    verdicts = check_with_balls(seed, cellar, result)
    outcomes.extend(verdicts.map(verdict => washing_model.kind_of(verdict)))
    has_had_beer = cellar.history_in(result, "buffer").visits
      .any(visit => { result.operations[visit.operation].kind is :transfer })

    if verdicts.size == 1 and has_had_beer { clean_beer += 1 }
  }

  expect outcomes.size == 6 and clean_beer > 100
}

test "when a tank is topped up, the flags and conditions agree with the model" {
  set_time_limit(120s)
  var by_faults = Map<Int, Int>()
  for seed in 0..800 {
    var rng = random.new(seed)
    cellar = random_cellar.generate(edit rng, has_doubt: false, has_balls: true, has_top_ups: true)
    result = cellar.audited()
    if check_with_balls(seed, cellar, result).is_empty() { continue }
    for visit in cellar.history_in(result, "buffer").visits {
      if visit.is_top_up { by_faults.increment(visit.condition.faults.size) }
    }
  }

  // Top-ups often find the tank clean, and often with one fault or with two.
  for faults in 0..3 { expect by_faults[faults] > 50 }
}

test "a tank, and each pipe beside it, is washed just when the model finds a way through it" {
  set_time_limit(120s)
  var washed = Map<Text, Int>()
  for seed in 0..3000 {
    var rng = random.new(seed)
    cellar = random_cellar.rinsed_maze(edit rng)
    if check_with_balls(seed, cellar, cellar.audited()) == [[]] {
      washed.increment(cellar.log[1].verb)
    }
  }

  // It's often washed by passing through, and often by recirculating.
  expect washed["empty"] > 100 and washed["fill"] > 100
}

// Where flows meet like this, a tank may be judged again for reasons that the model doesn't have.
test "with any pipework and any log, each section ends as the model leaves it" {
  set_time_limit(120s)
  for seed in 0..1500 {
    var rng = random.new(seed)
    cellar = random_cellar.tangle(edit rng, has_doubt: false)
    result = cellar.audited()
    seen = watch(cellar).seen
    end = cellar.log.sum(line => line.minutes)
    for index, name in cellar.section_names() {
      expect (seed, name, washing_model.actual(result, result.histories[index]).last())
        == (seed, name, cellar.recipe.faults(seen[name], end))
    }
  }
}
