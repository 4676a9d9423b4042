// A slow model of what each section of a random cellar sees, on logs with no unknown valve. It
// takes the streams from stream_model.tests, and calls none of the real code.
import ./log_lines { Line }
import ./random_cellar { Cellar, tanks }
import ./stream_model { State, Stream, brews_in }
import ./washing_model { Seen }

// This stays the same for as long as a flow does.
fn State.description(self, stream: Stream, checked: [Text]) -> Text {
  sections = stream.parts
    .filter(part => part.kind != "valve")
    .map(part => (copy part.name, stream.on_a_route.has(part.name)))
  met = checked.filter(tank => @meeting(tank, stream, stream) is not none)
  ends = (stream.sources.keys().sorted(), Set.of(stream.vessels_filled()).keys().sorted())
  seeped = @seeped_into(stream, checked).keys().sorted()
  "{sections.sorted()} {met} {seeped} {ends} {@liquids_of(stream).sorted()}"
}

fn reading_for(section: Text, line: Line, stream: Stream, sure: Stream) -> Int? {
  if line.verb != "temp" or not stream.is_moved_by(line.operands[0], section) { return none }
  is_sure = sure.is_moved_by(line.operands[0], section)
  if is_sure { line.operands[1].trim_suffix("C").to_int() } else { 0 }
}

fn filled_with(liquids: [Text], at: Int) -> Seen {
  Seen { liquids, flow: :past_its_mouth, from: at, to: at, reading: none, transfer: none }
}

// What each section saw. Those in `shared` were open to two streams at once, or were filled while
// beer was going in, and the model has no order for what happens at the same time.
pub data Watched { seen: Map<Text, List<Seen>>, shared: Set<Text> }

pub fn watch(cellar: Cellar) -> Watched {
  var shared = Set<Text>(), met = Set<Text>()
  var seen = Map.of(cellar.section_names(), name => (name, List<Seen>()))
  checked = cellar.names_of("ball")
  for tank in checked {
    if tank != "buffer" {
      seen[tank].push(filled_with(random_cellar.first_contents(tank), 0))
    }
  }

  contents = Map.of(tanks, tank => (tank, random_cellar.first_contents(tank)))
  brews = Map.of(tanks, tank => (tank, brews_in(tank, contents[tank])))
  var state = State { parts: cellar.parts, contents, brews }, now = 0
  var transfers = Map<List<(Text, Int, Int)>, (Int, Int)>()  // Each beer's transfer, and its end.
  var transfer_count = 0
  var with_beer = Set.of(tanks.filter(tank => contents[tank].has("beer")))  // Certainly so.
  var flowing = Map<Text, Int>()  // Where each flow that meets a tank begins in that tank's past.
  var going_in = Set<(Text, (Text, Int, Int))>()  // Each tank, with a beer that's surely going in.
  for line in cellar.log {
    if line.verb == "fill" and line.operands is [tank, liquid] and checked.has(tank) {
      held = state.contents[tank]
      if met.has(tank) and held.has("beer") { _ = shared.add(tank) }

      // More of the cleaner that it already holds changes nothing.
      if liquid == "beer" or held != [liquid] or state.is_hollow(tank) {
        seen[tank].push(filled_with([liquid], now))
      }
    }

    state.apply(line)
    filled: Text? = if line.verb is "fill" | "empty" { line.operands[0] } else { none }
    if filled is not none {
      going_in.retain(pair => pair.0 != filled)
      _ = with_beer.swap_remove(line.operands[0])
      if line.operands.has("beer") { _ = with_beer.add(line.operands[0]) }
    }

    from = now
    now += line.minutes
    met.clear()
    was_flowing = replace(edit flowing, Map())
    was_going_in = replace(edit going_in, Set())
    streams = state.settle()

    // Beer that may have been pumped to another tank or a drain can't be topped up.
    drawn_off = tanks.filter(tank => streams.any(stream => {
      stream.sources.has(tank) and stream.vessels_filled().any(vessel => vessel != tank)
    }))

    with_beer.retain(tank => not drawn_off.has(tank))
    var seeping = List<(Text, Seen)>()
    var wetted = Set<Text>()  // The sections that some stream's liquid has got into.
    for stream in streams {
      liquids = state.liquids_of(stream)
      if liquids.is_empty() { continue }
      beers = tanks
        .filter(tank => stream.sources.has(tank) and state.contents[tank].has("beer"))
        .map(tank => (tank, state.fills.get(tank) else 0, Int(state.brews[tank].size)))
      var transfer: Int? = none
      if not beers.is_empty() {
        transfer_count += 1
        id = match transfers.get(beers) {
          some((earlier, to)) if from - to <= cellar.recipe.pause => earlier
          else => transfer_count
        }

        transfers[beers] = (id, now)
        transfer = id
      }

      wetted.extend(stream.parts.map(part => part.name))

      // A cleaning stream that another's chemical gets into takes that along.
      seeped = streams
        .filter(
          other => beers.is_empty() and state.seeped_into(other, checked).has(stream.parts[0].name)
        )
        .flat_map(other => state.liquids_of(other))
      for section in state.seeped_into(stream, checked) {
        seeping.push(
          (
            section,
            Seen { liquids, flow: :past_its_mouth, from, to: now, reading: none, transfer, seeped },
          )
        )
      }

      var sure = state.stream_of(stream.parts[0].name, dry: state.unmeasured.keys())
      if stream.has("stub") { sure.is_sound = false }
      for part in stream.parts {
        if part.kind == "ball" and not beers.is_empty() { continue }
        edit entries = seen.get(part.name) else continue
        reading = reading_for(part.name, line, stream, sure)
        flow: washing_model.Flow = if not stream.on_a_route.has(part.name) {
          :past_its_mouth
        } else if sure.is_sound and sure.on_a_route.has(part.name) {
          :through
        } else {
          :in_doubt
        }

        // A tank's own liquid changes nothing in it.
        others = stream.sources.keys().filter(source => source != part.name)
        brought = Set.of(others.flat_map(source => state.contents[source])).keys()
        entries.push(Seen { liquids: brought, flow, from, to: now, reading, transfer })
      }

      for tank in checked {
        if stream.has(tank) and beers.is_empty() { continue }
        (flow, brought) = state.meeting(tank, stream, sure) else continue
        reading = reading_for(tank, line, stream, sure)
        if not met.add(tank) { _ = shared.add(tank) }
        going = "{tank} {flow} {state.description(stream, checked)} {beers}"

        // Beer that's already going in keeps its verdict.
        incoming = beers.filter(beer => beer.0 != tank).map(beer => (copy tank, beer))
        is_on_beer = with_beer.has(tank)
          or incoming.all(pair => was_going_in.has(pair))
          or (was_flowing.has(going) and filled != tank)
        seen[tank].push(Seen {
          liquids: brought,
          flow,
          from,
          to: now,
          reading,
          transfer,
          is_on_beer,
          seeped,
        })

        // A flow that goes on unchanged is a top-up throughout, or not at all.
        flowing[going] = was_flowing.get(going) else seen[tank].size - 1
        edit unchanged = seen[tank][flowing[going]..]
        if unchanged.any(other => not other.is_on_beer) {
          for edit other in unchanged { other.is_on_beer = false }
        }

        if flow is :through and brought.has("beer") {
          going_in.extend(incoming)
          if not drawn_off.has(tank) { _ = with_beer.add(tank) }
        }
      }
    }

    // A pipe that's being flushed meanwhile has its step but no rinse, and beer undoes the step.
    for (section, entry) in seeping {
      edit past = seen[section]
      is_shared = not wetted.add(section) or met.has(section)
      if is_shared and edit past.last() is some(own) {
        if own.flow is :through
            and own.liquids.size == 1
            and own.transfer is none
            and not checked.has(section) {
          own.seeped = entry.liquids
          if entry.transfer is none { continue }
        }

        if own.transfer is not none or entry.transfer is not none { _ = shared.add(section) }
      }

      past.push(entry)
    }

    for tank in checked {
      if state.is_hollow(tank) and cellar.recipe.rinse_owed(seen[tank]) == 0 {
        state.contents[tank].clear()
        _ = state.unmeasured.swap_remove(tank)
      }
    }
  }

  Watched { seen, shared }
}
