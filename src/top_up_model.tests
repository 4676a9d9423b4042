// A slow model of which beer goes into a checked tank on top of other beer. It calls none of the
// real code.
import ./log_lines { Line }
import ./random_cellar { tanks }
import ./stream_model { Shape, State, Stream }
import ./washing_model { Flow, Seen }

// The beer in a tank. It's another beer once the tank is refilled, by the log or with a new brew.
pub data Beer { tank: Text, fills: Int, brew_count: Int }

pub fn beers_in(state: State, stream: Stream) -> List<Beer> {
  tanks
    .filter(tank => stream.sources.has(tank) and state.contents[tank].has("beer"))
    .map(tank => Beer {
      tank,
      fills: state.fills.get(tank) else 0,
      brew_count: state.brews[tank].size,
    })
}

// How a stream meets a checked tank. This stays the same for as long as the flow does.
pub data Meeting { tank: Text, flow: Flow, shape: Shape, beers: List<Beer> }

data Inflow { tank: Text, beer: Beer }

// What goes on from one line of the log until the next.
data Interval {
  filled: Text? = none,                 // The tank that the line fills or empties.
  drawn_off: List<Text> = [],           // The tanks that may be pumped to another tank or a drain.
  inflows: Set<Inflow> = Set(),         // The beers that are certainly going in.
  meetings: Map<Meeting, Int> = Map(),  // Where each began in its tank's past.
}

pub type TopUps {
  // The tanks that certainly have beer, none of which may have been drawn off.
  with_beer: Set<Text>,
  before: Interval = Interval {},
  now: Interval = Interval {},
}

pub fn TopUps.new() -> TopUps {
  TopUps { with_beer: Set.of(tanks.filter(tank => random_cellar.first_contents(tank).has("beer"))) }
}

// `streams` is what flows after the line.
pub fn TopUps.begin_line(edit self, line: Line, streams: [Stream]) {
  @before = replace(edit @now, Interval {})
  if line.verb is "fill" | "empty" {
    tank = line.operands[0]
    @now.filled = tank
    @before.inflows.retain(inflow => inflow.tank != tank)
    if line.operands.has("beer") {
      _ = @with_beer.add(tank)
    } else {
      _ = @with_beer.swap_remove(tank)
    }
  }

  @now.drawn_off = tanks.filter(tank => streams.any(stream => {
    stream.sources.has(tank) and stream.vessels_filled().any(vessel => vessel != tank)
  }))

  for tank in @now.drawn_off { _ = @with_beer.swap_remove(tank) }
}

// Adds an entry to a tank's past, and says there whether it's on top of beer.
pub fn TopUps.see(edit self, edit past: List<Seen>, take entry: Seen, meeting: Meeting) {
  tank = meeting.tank
  inflows = meeting.beers.filter(beer => beer.tank != tank).map(beer => Inflow { tank, beer })
  is_beer_going_in = entry.flow is :through and entry.liquids.has("beer")

  // Beer that's already going in keeps its verdict.
  is_on_beer = @with_beer.has(tank)
    or inflows.all(inflow => @before.inflows.has(inflow))
    or (@before.meetings.has(meeting) and @now.filled != tank)
  past.push(Seen { ..entry, is_on_beer })

  // A flow that goes on unchanged is a top-up throughout, or not at all.
  start = @before.meetings.get(meeting) else past.size - 1
  @now.meetings[meeting] = start
  if past[start..].any(other => not other.is_on_beer) {
    for edit other in past[start..] { other.is_on_beer = false }
  }

  if is_beer_going_in {
    @now.inflows.extend(inflows)
    if not @now.drawn_off.has(tank) { _ = @with_beer.add(tank) }
  }
}
