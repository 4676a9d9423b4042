// Checks the whole audit against a slow model of any cellar, on logs with no unknown valve. The
// model walks every route after every line of the log, and calls none of the real code.
import random
import ./audit { Audit }
import ./layout as layouts
import ./random_cellar { Cellar, Line, Part, tanks }
import ./recipe as recipes
import ./report
import ./washing_model { Seen }

type State {
  parts: List<Part>,      // The fixed parts, and the hoses that are connected.
  on: Set<Text> = Set(),  // The open valves and the running pumps.
  contents: Map<Text, List<Text>>,
  unmeasured: Set<Text> = Set(),  // The tanks that were empty until a chemical was pumped in.
  fills: Map<Text, Int> = Map(),
  brews: Map<Text, Set<Text>>,  // The beers in each tank, named for where they began.
}

fn State.apply(edit self, line: Line) {
  name = line.operands[0]
  match line.verb {
    "open" | "start" => @on.extend(line.operands)
    "close" | "stop" => @on.retain(part => not line.operands.has(part))
    "connect" => {
      @parts.push(Part { kind: "hose", name, from: line.operands[1], to: line.operands[2] })
    }
    "disconnect" => @parts.retain(part => part.name != name)
    "fill" | "empty" => {
      @contents[name] = line.operands[1..]
      _ = @unmeasured.swap_remove(name)
      @fills.increment(name)
      @brews[name] = brews_in("{name} {@fills[name]}", @contents[name])
    }
    else => {}
  }
}

fn brews_in(name: Text, contents: [Text]) -> Set<Text> {
  if contents.has("beer") { Set.of([name]) } else { Set() }
}

fn is_vessel(place: Text) -> Bool { place == "floor" or tanks.has(place) }

fn are_joined(a: Part, b: Part) -> Bool {
  [a.from, a.to].any(place => not is_vessel(place) and (place == b.from or place == b.to))
}

// A way along open parts other than pumps, which visits no place twice and stops at any vessel.
data Route { places: List<Text>, parts: List<Text> }

fn Route.end(self) -> Text { @places[@places.size - 1] }

fn routes_from(start: Text, parts: [Part]) -> List<Route> {
  var routes: List<Route> = [Route { places: [start], parts: [] }], done = 0
  while done < routes.size {
    route = routes[done]
    done += 1
    if is_vessel(route.end()) { continue }
    for part in parts {
      if part.kind == "pump" or (part.from != route.end() and part.to != route.end()) { continue }
      next = if part.from == route.end() { part.to } else { part.from }
      if not route.places.has(next) {
        routes.push(Route { places: route.places + [next], parts: route.parts + [part.name] })
      }
    }
  }

  routes
}

// A running pump, and all that's joined to it.
data Stream {
  parts: List<Part>,
  on_a_route: Set<Text> = Set(),
  feeds: Map<Text, List<Route>> = Map(),  // Each pump's routes back from its intake,
  exits: Map<Text, List<Route>> = Map(),  // and on from its outlet.
  sources: Set<Text> = Set(),
  destinations: Set<Text> = Set(),
  is_sound: Bool = true,  // Each pump has a feed and a way out, and none can feed itself.
}

// The tanks in `dry` are taken to have nothing to give.
fn State.stream_of(self, first: Part, dry: [Text] = []) -> Stream {
  open = @parts.filter(part => part.kind is "pipe" | "hose" or @on.has(part.name))
  var parts: List<Part> = [first]
  while open.first_where(a => not parts.has(a) and parts.any(b => are_joined(a, b))) is some(next) {
    parts.push(next)
  }

  var stream = Stream { parts }, pumps_fed = 0
  pumps = parts.filter(part => part.kind == "pump")
  for pump in pumps {
    feeds = routes_from(pump.from, parts).filter(route => {
      has_liquid = (@contents.get(route.end())?.size else 0) > 0 and not dry.has(route.end())
      has_liquid or pumps.any(other => other.to == route.end())
    })

    exits = routes_from(pump.to, parts).filter(route => {
      is_vessel(route.end()) or pumps.any(other => other.from == route.end())
    })

    stream.on_a_route.extend([pump.name] + (feeds + exits).flat_map(route => route.parts))
    stream.sources.extend(feeds.map(route => route.end()).filter(place => is_vessel(place)))
    stream.destinations.extend(exits.map(route => route.end()).filter(place => is_vessel(place)))
    if feeds.is_empty() or exits.is_empty() or exits.any(route => route.end() == pump.from) {
      stream.is_sound = false
    }

    if feeds.any(route => not is_vessel(route.end())) { pumps_fed += 1 }
    stream.feeds[pump.name] = feeds
    stream.exits[pump.name] = exits
  }

  // If every pump is fed by a pump, then they make a ring.
  if pumps_fed == pumps.size { stream.is_sound = false }
  stream
}

// Whether the liquid in a part also goes through this pump, before or afterwards. A cellar has only
// two pumps, so there's at most one more on the way.
fn Stream.is_moved_by(self, pump: Text, part: Text) -> Bool {
  feeds = @feeds.get(pump) else return false
  exits = @exits[pump]
  var names = [pump] + (feeds + exits).flat_map(route => route.parts)
  for other in @parts.filter(other => other.kind == "pump") {
    if feeds.any(route => route.end() == other.to) {
      names += [other.name] + @feeds[other.name].flat_map(route => route.parts)
    }

    if exits.any(route => route.end() == other.from) {
      names += [other.name] + @exits[other.name].flat_map(route => route.parts)
    }
  }

  names.has(part)
}

fn State.liquids_of(self, stream: Stream) -> List<Text> {
  Set.of(stream.sources.keys().flat_map(tank => @contents[tank])).keys()
}

// Returns the streams, once every tank has been spoiled by what they bring it.
fn State.settle(edit self) -> List<Stream> {
  loop {
    before = (copy @contents, copy @brews)
    var streams = List<Stream>()
    for pump in @parts.filter(part => part.kind == "pump" and @on.has(part.name)) {
      if not streams.any(stream => stream.parts.has(pump)) { streams.push(@stream_of(pump)) }
    }

    for stream in streams {
      brews = stream.sources.keys().flat_map(tank => @brews[tank].keys())
      for vessel in stream.destinations {
        if edit @brews.get(vessel) is some(held) { held.extend(brews) }
      }

      for liquid in @liquids_of(stream) {
        for vessel in stream.destinations {
          edit held = @contents.get(vessel) else continue
          if liquid == "water" or (liquid == "sanitizer" and held.is_empty()) { continue }
          if held.is_empty() { _ = @unmeasured.add(vessel) }
          if liquid == "beer" { _ = @unmeasured.swap_remove(vessel) }
          held.push_unique(liquid)
        }
      }
    }

    if (@contents, @brews) == before { return streams }
  }
}

// What each section saw.
fn watch(cellar: Cellar) -> Map<Text, List<Seen>> {
  var seen = Map.of(cellar.section_names(), name => (name, List<Seen>()))
  contents = Map.of(tanks, tank => (tank, random_cellar.first_contents(tank)))
  brews = Map.of(tanks, tank => (tank, brews_in(tank, contents[tank])))
  var state = State { parts: cellar.parts, contents, brews }, now = 0
  var transfers = Map<List<(Text, Int, Int)>, (Int, Int)>()  // Each beer's transfer, and its end.
  var transfer_count = 0
  for line in cellar.log {
    state.apply(line)
    from = now
    now += line.minutes
    for stream in state.settle() {
      liquids = state.liquids_of(stream)
      if liquids.is_empty() { continue }
      beers = tanks
        .filter(tank => stream.sources.has(tank) and state.contents[tank].has("beer"))
        .map(tank => (tank, state.fills.get(tank) else 0, Int(state.brews[tank].size)))
      var transfer: Int? = none
      if not beers.is_empty() {
        transfer_count += 1
        id = match transfers.get(beers) {
          some((earlier, to)) if from - to <= cellar.recipe.pause => earlier
          else => transfer_count
        }

        transfers[beers] = (id, now)
        transfer = id
      }

      sure = state.stream_of(stream.parts[0], dry: state.unmeasured.keys())
      for part in stream.parts {
        edit entries = seen.get(part.name) else continue
        var reading: Int? = none
        if line.verb == "temp" and stream.is_moved_by(line.operands[0], part.name) {
          is_sure = sure.is_moved_by(line.operands[0], part.name)
          reading = if is_sure { line.operands[1].trim_suffix("C").to_int() } else { 0 }
        }

        flow: washing_model.Flow = if not stream.on_a_route.has(part.name) {
          :past_its_mouth
        } else if sure.is_sound and sure.on_a_route.has(part.name) {
          :through
        } else {
          :in_doubt
        }

        entries.push(Seen { liquids, flow, from, to: now, reading, transfer })
      }
    }
  }

  seen
}

// Each chemical that was pumped along with beer, once for each transfer that it was in.
fn mixtures(seen: Map<Text, List<Seen>>) -> List<Text> {
  var found = Set<(Int, Text)>()
  for entry in seen["P"] + seen["Q"] {
    transfer = entry.transfer else continue
    for liquid in entry.liquids {
      if liquid is not "beer" | "water" { _ = found.add((transfer, liquid)) }
    }
  }

  found.map(pair => copy pair.1).sorted()
}

fn flagged_mixtures(result: Audit) -> List<Text> {
  result.flags
    .filter_map(flag => {
      :mixed(chemical) = flag.hazard else return none
      copy chemical.name
    })
    .sorted()
}

test "in random cellars, with random recipes, the flags and conditions agree with the model" {
  set_time_limit(120s)
  var outcomes = Set<List<Text>>(), clean_beer = Map<Text, Int>()
  for seed in 0..4000 {
    var rng = random.new(seed)
    cellar = random_cellar.generate(edit rng, has_doubt: false)
    result = cellar.audited()
    seen = watch(cellar)
    expect (seed, flagged_mixtures(result)) == (seed, mixtures(seen))
    end = cellar.log.sum(line => line.minutes)
    for index, name in cellar.section_names() {
      verdicts = cellar.recipe.expected(seen[name], end)
      expect (seed, name, washing_model.actual(result, result.histories[index]))
        == (seed, name, verdicts)
      outcomes.extend(verdicts.map(verdict => washing_model.kind_of(verdict)))
      has_had_beer = seen[name].any(entry => entry.flow is :through and entry.liquids.has("beer"))
      if has_had_beer and verdicts.size == 1 {
        clean_beer.increment(name)
        clean_beer.increment(cellar.recipe.steps[cellar.recipe.steps.size - 1].liquid)
      }
    }
  }

  // Every verdict comes up. Beer often goes unflagged through hoses and the second pump, and after
  // a wash that ends in water or in sanitizer.
  expect outcomes.size == 6
  for name in ["H1", "H2", "H3", "Q", "water", "sanitizer"] { expect clean_beer[name] > 20 }
}

test "so does a pipe's condition after hours of cleaning liquids in any order" {
  set_time_limit(120s)
  var washed = 0
  for seed in 0..1000 {
    var rng = random.new(seed)
    var cellar = random_cellar.generate(edit rng, has_doubt: false)
    cellar.log = [
      Line { verb: "close", operands: cellar.names_of("valve") },
      Line { verb: "open", operands: ["D"] },
      Line { verb: "start", operands: ["P"] },
    ]

    steps = cellar.recipe.steps
    for _ in 0..rng.below(30) {
      supply: List<Text> = ["{steps[rng.below(steps.size)].liquid}-out"]
      reading: List<Text> = ["P", random_cellar.pick(edit rng, ["59C", "80C", "80C"])]
      cellar.log += [
        Line { verb: "open", operands: supply },
        Line { verb: "temp", operands: reading, minutes: 1 + rng.below(3) },
        Line { verb: "temp", operands: reading },
        Line { verb: "close", operands: supply, minutes: rng.below(4) / 2 * rng.below(3) },
      ]
    }

    cellar.log.push(Line { verb: "stop", operands: ["P"] })
    result = cellar.audited()
    pump = result.histories[cellar.section_names().find("P") else panic("it's a section")]
    verdicts = cellar.recipe.expected(watch(cellar)["P"], cellar.log.sum(line => line.minutes))
    expect (seed, washing_model.actual(result, pump)) == (seed, verdicts)
    if not verdicts[0].has(:unwashed) { washed += 1 }
  }

  expect 200 < washed < 800
}

test "the report gives a break for just the unwashed sections that the model finds one for" {
  set_time_limit(120s)
  var breaks = 0
  for seed in 0..500 {
    var rng = random.new(seed)
    cellar = random_cellar.generate(edit rng, has_doubt: false)
    recipe = recipes.parse(cellar.recipe.file_text())
    text = report.text(layouts.parse(cellar.layout_text(), recipe), recipe, cellar.audited())
    endings = text.lines().filter(line => line.starts_with("  as the log ends: "))
    seen = watch(cellar)
    for index, name in cellar.section_names() {
      ending = endings[index]
      if ending.contains("unwashed") and cellar.recipe.latest_break(seen[name]) is some(minutes) {
        limit = cellar.recipe.pause
        expect ending.contains("; started over after a break of {minutes}m, limit {limit}m)")
        breaks += 1
      } else {
        expect not ending.contains("started over")
      }
    }
  }

  expect breaks > 50
}
