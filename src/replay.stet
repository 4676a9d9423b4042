// Plays the log forward, and cuts it into runs: stretches of time in which a flow didn't change.
import ./audit { Condition }
import ./cellar { Cellar }
import ./events { Event }
import ./flows { Bypassed, Flow, Terminal, Trouble }
import ./hygiene
import ./layout { CheckedTank, Layout, PartId, PlaceId }
import ./recipe { Liquid, Recipe }
import ./seepage
import ./tanks
import ./units { Celsius }

pub data Reading { at: Moment, celsius: Celsius, bypassed: Bypassed }

// Lines with the same time are played one by one, so a run may take no time. It still wets pipes.
pub data Run {
  flow: Flow,
  line: Int,
  // Where its flow began, which is earlier if that was only cut to be judged again.
  flow_line: Int,
  from: Moment,
  to: Moment,
  readings: List<Reading>,

  // The checked tanks that its beer may go into, that had beer as it began, and that weren't filled
  // or emptied before it ended. It's no part of the flow, so that it never ends a run or a
  // transfer.
  tops_up: List<CheckedTank> = [],
}

// Something that a person should look into, apart from the state of the pipes.
pub type Problem =
  | pumping(List<PartId>, Trouble, Duration)
  | spill(Liquid, Terminal, held: List<Liquid>)
  | beer_in_doubt(unknown_valves: List<PartId>)
  | idle_reading(PartId)
  | never_stopped(PartId)
  | unclean_fill(PartId, Condition)  // With beer. It takes the audit to find these.

pub data Warning { line: Int, at: Moment, problem: Problem }

// Both lists are in order of time. `end` is the time of the last event.
pub data Replay { runs: List<Run> = [], warnings: List<Warning> = [], end: Moment? = none }

pub fn play(layout: Layout, recipe: Recipe, log: [Event]) -> Replay {
  // A pipe, a hose or a pump is never topped up.
  claim if succeeds { only_tanks_are_topped_up(layout, result.runs) }

  var replay = Replay {}
  var cellar = Cellar.new(layout)
  replay.add_first_contents(layout)
  var current = List<Int>()  // The runs that were going when the event came.
  for index, event in log {
    invariant identical(cellar.layout, layout) and only_tanks_are_topped_up(layout, replay.runs)

    first_new = replay.runs.size
    if tanks.flow_of_fill(cellar, event) is some(flow) { _ = replay.start(flow, event) }

    cellar.apply(event)
    if event.action is :reading(pump, celsius) {
      replay.add_reading(cellar, recipe, current, event, pump, celsius)
    }

    until = log.get(index + 1)?.at else event.at
    var next = List<Int>()
    for flow in take replay.settle(edit cellar, current, event) {
      next.push(replay.run_for(cellar, current, flow, event))
    }

    for edit run in next {
      if layout.has_balls {
        run = replay.after_chemicals(cellar, run, first_new, event)
        tanks.wash(edit cellar, replay.runs[run].flow, event.at, until)
      }

      replay.runs[run].to = until
    }

    if layout.has_balls {
      replay.find_top_ups(edit cellar, current, next, first_new, event)
    }

    current = next
  }

  if log.last() is some(last) {
    replay.end = last.at
    for pump in cellar.running { replay.warn(last, :never_stopped(pump)) }
  }

  replay.warn_of_runs(recipe.pause)
  replay
}

pub spec fn only_tanks_are_topped_up(layout: Layout, runs: [Run]) -> Bool {
  every run in runs {
    every tank in run.tops_up { layout.parts.get(Int(tank.section))?.kind == :tank }
  }
}

// A tank starts out unwashed anyway, so beer that the layout puts in it is left out.
fn Replay.add_first_contents(edit self, layout: Layout) {
  claim if only_tanks_are_topped_up(layout, old @runs) { only_tanks_are_topped_up(layout, @runs) }

  for id: PlaceId, place in layout.places {
    tank = layout.checked_tank_at(id) else continue
    if place.kind is :tank([liquid]) and liquid.kind is not :beer {
      flow = flows.of_fill(tank, [liquid])
      at = Moment.epoch()
      @runs.push(Run { flow, line: 0, flow_line: 0, from: at, to: at, readings: [] })
    }
  }
}

// Finds the run that a flow continues, or starts one.
fn Replay.run_for(edit self, cellar: Cellar, current: [Int], take flow: Flow, event: Event) -> Int {
  if current.first_where(run => @runs[run].flow == flow) is some(run) { return run }

  // An instant of it stands for whichever came first, and leaves the warnings to the rest.
  if tanks.may_follow_itself(cellar, flow) {
    _ = @start(Flow { ..flow, unknown_valves: [], dilutions: [] }, event)
  }

  @start(flow, event)
}

// If a new run gets a chemical into a tank while this one's beer is going in, or into pipes that
// the beer meets, the rest of that beer is a run after it, so that they're judged again.
fn Replay.after_chemicals(
  edit self,
  cellar: Cellar,
  run: Int,
  first_new: Int,
  event: Event,
) -> Int {
  flow = @runs[run].flow
  later = @runs[max(first_new, run + 1)..]
  is_spoiled = later.any(other => {
    tanks.spoils(cellar, other.flow, flow) or seepage.spoils(other.flow, flow)
  })

  if not is_spoiled { return run }
  rest = @start(flow, event)
  @runs[rest].flow_line = @runs[run].flow_line
  rest
}

// `current` is the runs that were going when an event came, and `going` those that go on after it.
// Those that it began are taken in order, so the second of two beers that go in at once tops up the
// first.
fn Replay.find_top_ups(
  edit self,
  edit cellar: Cellar,
  current: [Int],
  going: [Int],
  first_new: Int,
  event: Event,
) {
  claim identical(cellar.layout, old cellar.layout)
  claim if only_tanks_are_topped_up(cellar.layout, old @runs) {
    only_tanks_are_topped_up(cellar.layout, @runs)
  }

  earlier = going.filter(run => run < first_new)
  var already = current.flat_map(run => tanks.inflows(cellar, @runs[run].flow))

  // After a `fill` or an `empty`, the beer that they were topping up is gone.
  if event.action is :fill(tank, _) {
    already.retain(inflow => inflow.tank.place != tank)
    for run in earlier { @runs[run].tops_up.retain(other => other.place != tank) }
  }

  // The log has no volumes, so any beer that's pumped out may be the last of it.
  leaving = going.flat_map(run => tanks.drawn_off(@runs[run].flow))
  for tank in leaving { cellar.can_top_up[tank] = false }
  for run in earlier { tanks.pour_beer(edit cellar, @runs[run].flow, leaving) }
  for edit run in @runs[first_new..] {
    run.tops_up = tanks.topped_up(cellar, run.flow, already)
    tanks.pour_beer(edit cellar, run.flow, leaving)
  }
}

fn Replay.start(edit self, take flow: Flow, event: Event) -> Int {
  line = event.line
  @runs.push(Run { flow, line, flow_line: line, from: event.at, to: event.at, readings: [] })
  @runs.size - 1
}

fn Replay.add_reading(
  edit self,
  cellar: Cellar,
  recipe: Recipe,
  current: [Int],
  event: Event,
  pump: PartId,
  celsius: Celsius,
) {
  claim if only_tanks_are_topped_up(cellar.layout, old @runs) {
    only_tanks_are_topped_up(cellar.layout, @runs)
  }

  match current.first_where(run => @runs[run].flow.pumps.has(pump)) {
    some(run) => {
      bypassed = flows.bypassed(cellar, @runs[run].flow, pump)
      @runs[run].readings.push(Reading { at: event.at, celsius, bypassed })
    }
    none => return @warn(event, :idle_reading(pump))
  }

  // One that's too cold for a step also counts against a line that may really be joined to its own.
  for index in current {
    edit run = @runs[index]
    is_too_cold = recipe.steps.any(step => {
      run.flow.liquids == [step.liquid] and step.min_celsius is some(least) and celsius < least
    })

    if is_too_cold and flows.may_be_joined(cellar, run.flow, pump) {
      bypassed = Bypassed { maybe: run.flow.section_set() }
      run.readings.push(Reading { at: event.at, celsius, bypassed })
    }
  }
}

// Returns the flows, once each tank holds what they bring it. Another flow may draw on that tank,
// so this goes round until nothing new arrives.
fn Replay.settle(edit self, edit cellar: Cellar, current: [Int], event: Event) -> List<Flow> {
  // A chemical that needs rinsing is in every tank that it may have been pumped into.
  claim every flow in result {
    every destination in flow.destinations {
      every liquid in flow.liquids {
        if cellar.is_tank(destination.vessel) and hygiene.rinse_needed(liquid) > 0 {
          cellar.holds(destination.vessel, liquid)
        }
      }
    }
  }

  // It's in every tank that it may have passed through, too.
  claim every flow in result {
    every passage in flow.passages {
      every liquid in flow.liquids {
        if cellar.is_tank(passage.tank.place) and hygiene.rinse_needed(liquid) > 0 {
          cellar.holds(passage.tank.place, liquid)
        }
      }
    }
  }

  // Pumping never takes a liquid out of a tank.
  claim every tank: PlaceId {
    every liquid: Liquid {
      if (old cellar).holds(tank, liquid) { cellar.holds(tank, liquid) }
    }
  }

  loop {
    traced = flows.trace(cellar)
    var is_settled = true
    for flow in traced {
      line = current.first_where(run => @runs[run].flow == flow).map(run => @runs[run].flow_line)
        else event.line
      for destination in flow.destinations {
        for liquid in flow.liquids {
          if not cellar.would_keep(destination.vessel, liquid) { continue }
          held = cellar.contents[destination.vessel].liquids
          if not held.is_empty() { @warn(event, :spill(liquid, destination, held)) }
          cellar.contents[destination.vessel].receive(liquid, flow.is_presumed(cellar))
          is_settled = false
        }

        for batch in flow.batches {
          is_in_doubt = batch.tank.is_in_doubt or destination.is_in_doubt or flow.may_be_split
          if cellar.pass_beer(batch.tank.vessel, destination.vessel, line, is_in_doubt) {
            is_settled = false
          }
        }
      }

      for passage in flow.passages {
        for liquid in flow.liquids {
          if liquid.rinse_time() > 0s and cellar.would_keep(passage.tank.place, liquid) {
            cellar.contents[passage.tank.place].receive(liquid, flow.is_presumed(cellar))
            is_settled = false
          }
        }
      }
    }

    if is_settled { return traced }
  }
}

fn Replay.warn_of_runs(edit self, pause: Duration) {
  for run in @runs {
    for problem in problems_of(run, pause) {
      @warnings.push(Warning { line: run.line, at: run.from, problem })
    }
  }

  @warnings.sort_by(warning => warning.line)
}

fn problems_of(run: Run, pause: Duration) -> List<Problem> {
  flow = run.flow
  var problems = flow.dilutions.map(found => Problem.spill(found.rinse, found.tank, found.held))

  // A run that takes no time is only the moment between two lines, such as closing one valve and
  // opening the next. And a return pump usually runs on after the supply stops.
  is_run_on = flow.runs_on_since is some(since) and run.to - since <= pause
  if flow.trouble is some(trouble) and run.from < run.to and not is_run_on {
    problems.push(:pumping(flow.pumps, trouble, run.to - run.from))
  }

  // What looks like one transfer may have been two, with no wash between them.
  if not flow.batches.is_empty() and not flow.unknown_valves.is_empty() {
    problems.push(:beer_in_doubt(flow.unknown_valves))
  }

  problems
}

fn Replay.warn(edit self, event: Event, take problem: Problem) {
  @warnings.push(Warning { line: event.line, at: event.at, problem })
}
