// A slow model of what each section of a random cellar sees, on logs with no unknown valve. It
// takes the streams from stream_model.tests, and calls none of the real code.
import ./log_lines { Line }
import ./random_cellar { Cellar }
import ./stream_model { State, Stream }
import ./top_up_model { Beer, Meeting, TopUps }
import ./washing_model { Flow, Recipe, Seen }

// What each section saw. Those in `shared` were open to two streams at once, or were filled while
// beer was going in, and the model has no order for what happens at the same time.
pub data Watched { seen: Map<Text, List<Seen>>, shared: Set<Text> }

pub fn watch(cellar: Cellar) -> Watched {
  var watcher = Watcher {
    recipe: cellar.recipe,
    checked: cellar.names_of("ball"),
    state: State.new(cellar.parts),
    top_ups: TopUps.new(),
    seen: Map.of(cellar.section_names(), name => (name, List<Seen>())),
  }

  watcher.see_first_contents()
  for line in cellar.log { watcher.follow(line) }
  Watched { seen: watcher.seen, shared: watcher.shared }
}

type Watcher {
  recipe: Recipe,
  checked: List<Text>,
  state: State,
  top_ups: TopUps,
  transfers: Transfers = Transfers {},
  now: Int = 0,
  seen: Map<Text, List<Seen>>,
  shared: Set<Text> = Set(),
  // The checked tanks that the latest line's streams meet off their routes.
  met: Set<Text> = Set(),
}

// Follows one line of the log, and the minutes after it.
fn Watcher.follow(edit self, line: Line) {
  @see_fill(line)
  @state.apply(line)
  streams = @state.settle()
  @top_ups.begin_line(line, streams)
  @met.clear()
  var moving = List<Moving>()
  for stream in streams {
    if not @state.liquids_of(stream).is_empty() { moving.push(@moving(stream, streams, line)) }
  }

  for one in moving {
    @see_route(one)
    @see_tanks(one)
  }

  @see_seepage(moving)
  @empty_rinsed_tanks()
  @now += line.minutes
}

fn Watcher.see_first_contents(edit self) {
  for tank in @checked {
    contents = random_cellar.first_contents(tank)
    if not contents.is_empty() { @seen[tank].push(filled_with(contents, 0)) }
  }
}

// This comes before the fill replaces what the tank held.
fn Watcher.see_fill(edit self, line: Line) {
  [tank, liquid] = line.operands else return
  if line.verb != "fill" or not @checked.has(tank) { return }
  held = @state.contents[tank]
  if @met.has(tank) and held.has("beer") { _ = @shared.add(tank) }

  // More of the cleaner that it already holds changes nothing.
  if liquid == "beer" or held != [liquid] or @state.is_hollow(tank) {
    @seen[tank].push(filled_with([liquid], @now))
  }
}

fn filled_with(liquids: [Text], at: Int) -> Seen {
  Seen { liquids, flow: :past_its_mouth, from: at, to: at, reading: none, transfer: none }
}

data Transfer { id: Int, end: Int }

type Transfers { latest: Map<List<Beer>, Transfer> = Map(), count: Int = 0 }

// The same beers go on in the same transfer, unless they stopped for longer than the pause.
fn Transfers.id_for(edit self, beers: List<Beer>, from: Int, to: Int, pause: Int) -> Int? {
  if beers.is_empty() { return none }
  @count += 1
  id = match @latest.get(beers) {
    some(earlier) if from - earlier.end <= pause => earlier.id
    else => @count
  }

  @latest[beers] = Transfer { id, end: to }
  id
}

// A stream that has liquid, from one line of the log until the next.
data Moving {
  line: Line,
  from: Int,
  stream: Stream,
  sure: Stream,  // The same stream if every source in doubt is dry.
  liquids: List<Text>,
  beers: List<Beer>,
  transfer: Int?,
  seeped: List<Text>,  // What gets into it from a tank that another stream fills.
}

fn Watcher.moving(edit self, stream: Stream, streams: [Stream], line: Line) -> Moving {
  pump = stream.parts[0].name
  var sure = @state.stream_of(pump, dry: @state.unmeasured.keys())
  if stream.has("stub") { sure.is_sound = false }
  beers = top_up_model.beers_in(@state, stream)
  transfer = @transfers.id_for(beers, @now, @now + line.minutes, @recipe.pause)

  // A cleaning stream that another's chemical gets into takes that along.
  seeped = streams
    .filter(other => beers.is_empty() and @state.seeped_into(other, @checked).has(pump))
    .flat_map(other => @state.liquids_of(other))
  Moving {
    line,
    from: @now,
    stream,
    sure,
    liquids: @state.liquids_of(stream),
    beers,
    transfer,
    seeped,
  }
}

// What a section sees of it.
fn Moving.entry(self, section: Text, flow: Flow, liquids: [Text]) -> Seen {
  reading = @reading_for(section)
  Seen { liquids, flow, from: @from, to: @from + @line.minutes, reading, transfer: @transfer }
}

// A reading that only may be from the section's line shows no heat.
fn Moving.reading_for(self, section: Text) -> Int? {
  if @line.verb != "temp" or not @stream.is_moved_by(@line.operands[0], section) { return none }
  is_sure = @sure.is_moved_by(@line.operands[0], section)
  if is_sure { @line.operands[1].trim_suffix("C").to_int() } else { 0 }
}

fn Moving.flow_in(self, section: Text) -> Flow {
  if not @stream.on_a_route.has(section) { return :past_its_mouth }
  if @sure.is_sound and @sure.on_a_route.has(section) { :through } else { :in_doubt }
}

// The pipes, hoses and pumps of a stream, and the tanks that it passes through, as beer never does.
fn Watcher.see_route(edit self, moving: Moving) {
  for part in moving.stream.parts {
    if part.kind == "valve" or (part.kind == "ball" and not moving.beers.is_empty()) { continue }

    // A tank's own liquid changes nothing in it.
    others = moving.stream.sources.keys().filter(source => source != part.name)
    brought = Set.of(others.flat_map(source => @state.contents[source])).keys()
    @seen[part.name].push(moving.entry(part.name, moving.flow_in(part.name), brought))
  }
}

// The checked tanks that a stream meets, and doesn't pass through.
fn Watcher.see_tanks(edit self, moving: Moving) {
  for tank in @checked {
    if moving.stream.has(tank) and moving.beers.is_empty() { continue }
    (flow, brought) = @state.meeting(tank, moving.stream, moving.sure) else continue
    if not @met.add(tank) { _ = @shared.add(tank) }
    entry = Seen { ..moving.entry(tank, flow, brought), seeped: moving.seeped }
    shape = @state.shape_of(moving.stream, @checked)
    @top_ups.see(edit @seen[tank], entry, Meeting { tank, flow, shape, beers: moving.beers })
  }
}

// The sections that a chemical gets into from a tank. Some have seen a stream already.
fn Watcher.see_seepage(edit self, all: [Moving]) {
  var wetted = Set.of(all.flat_map(moving => moving.stream.parts.map(part => part.name)))
  for moving in all {
    for section in @state.seeped_into(moving.stream, @checked) {
      entry = Seen {
        ..moving.entry(section, :past_its_mouth, moving.liquids),
        seeped: moving.seeped,
      }

      if wetted.add(section) and not @met.has(section) {
        @seen[section].push(entry)
      } else {
        @seep_into_stream(section, entry)
      }
    }
  }
}

// A pipe that's being flushed meanwhile has its step but no rinse, and beer undoes the step.
fn Watcher.seep_into_stream(edit self, section: Text, take entry: Seen) {
  edit past = @seen[section]
  if edit past.last() is some(own) {
    is_flushed = own.flow is :through and own.liquids.size == 1 and own.transfer is none
    if is_flushed and not @checked.has(section) {
      own.seeped = entry.liquids
      if entry.transfer is none { return }
    }

    if own.transfer is not none or entry.transfer is not none { _ = @shared.add(section) }
  }

  past.push(entry)
}

fn Watcher.empty_rinsed_tanks(edit self) {
  for tank in @checked {
    if @state.is_hollow(tank) and @recipe.rinse_owed(@seen[tank]) == 0 { @state.rinse_out(tank) }
  }
}
