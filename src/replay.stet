// Plays the log forward, and cuts it into runs: stretches of time in which a flow didn't change.
import ./cellar { Cellar }
import ./cuts
import ./events { Event }
import ./flows { Bypassed, Flow, Terminal }
import ./histories { Condition }
import ./layout { CheckedTank, Layout, PartId, PlaceId }
import ./recipe { Liquid, Recipe }
import ./streams { Stream }
import ./tanks
import ./top_ups { TopUps }
import ./troubles { Trouble }
import ./units { Celsius }

pub data Reading { at: Moment, celsius: Celsius, bypassed: Bypassed }

// Lines with the same time are played one by one, so a run may take no time. It still wets pipes.
pub data Run {
  flow: Flow,
  number: Int,  // Runs are numbered as they begin.
  line: Int,
  from: Moment,
  to: Moment,
  readings: List<Reading>,

  // The checked tanks in which its beer may be going in on top of other beer. Each had beer as the
  // run began, none of which may have been pumped out, or else this beer was already going in. A
  // tank that's filled or emptied before the run ends is left out. This is no part of the flow, so
  // that it never ends a run or a transfer.
  tops_up: List<CheckedTank> = [],
}

// Something that a person should look into, apart from the state of the pipes.
pub type Problem =
  | pumping(List<PartId>, Trouble, Duration)
  | spill(Liquid, Terminal, held: List<Liquid>)
  | beer_in_doubt(unknown_valves: List<PartId>)
  | idle_reading(PartId)
  | never_stopped(PartId)
  | unclean_fill(PartId, Condition)  // With beer. It takes the audit to find these.

pub data Warning { line: Int, at: Moment, problem: Problem }

pub fn Warning.new(event: Event, take problem: Problem) -> Warning {
  Warning { line: event.line, at: event.at, problem }
}

// Both lists are in order of time. `end` is the time of the last event.
pub data Replay { runs: List<Run>, warnings: List<Warning>, end: Moment? }

pub fn play(layout: Layout, recipe: Recipe, log: [Event]) -> Replay {
  // A pipe, a hose or a pump is never topped up.
  claim if succeeds { only_tanks_are_topped_up(layout, result.runs) }

  cellar = Cellar.new(layout)
  var player = Player { recipe, top_ups: TopUps.new(cellar), cellar }
  player.add_first_contents()
  for index, event in log {
    player.play_line(event, until: log.get(index + 1)?.at else event.at)
  }

  player.finish(log.last())
}

pub spec fn only_tanks_are_topped_up(layout: Layout, runs: [Run]) -> Bool {
  every run in runs {
    every tank in run.tops_up { layout.parts.get(Int(tank.section))?.kind == :tank }
  }
}

// The replay, as far as it has got.
type Player {
  recipe: read Recipe,
  cellar: Cellar,
  top_ups: TopUps,
  streams: List<Stream> = [],
  going: List<Run> = [],  // The latest run of each stream.
  ended: List<Run> = [],
  run_count: Int = 0,
  warnings: List<Warning> = [],
}
  claim only_tanks_are_topped_up(@cellar.layout, @going)
  claim only_tanks_are_topped_up(@cellar.layout, @ended)

// Plays one line of the log, and then the time until the next.
fn Player.play_line(edit self, event: Event, until: Moment) {
  claim identical(@cellar.layout, old @cellar.layout)

  // Whether a fill changes a tank depends on what that held, so it's asked before that's replaced.
  fill = tanks.flow_of_fill(@cellar, event)
  @cellar.apply(event)

  // A reading is of the liquid that has been flowing, so it's added before any run ends.
  if event.action is :reading(pump, celsius) { @add_reading(event, pump, celsius) }

  // What the tanks hold decides the flows, and the flows decide the runs.
  before = replace(edit @streams, [])
  @streams = streams.after(event, before, edit @cellar, edit @warnings)
  beginning = cuts.flows_to_begin(@cellar.layout, fill, @streams, event.line)
  @end_runs(beginning)

  // Top-ups treat runs that go on and new ones differently, so they're found before the two mix.
  var begun = List<Run>()
  for flow in take beginning { begun.push(@new_run(flow, event.line, event.at)) }
  @top_ups.mark(@cellar, event, before, edit @going, edit begun)
  for run in take begun { @begin(run) }

  // Only now does time pass. If that rinses a tank empty, the flows change at the next line.
  for edit run in @going { run.to = until }
  for stream in @streams {
    tanks.record_flow(edit @cellar, stream.flow, event.at, until)
  }
}

// A tank starts out unwashed anyway, so beer that the layout puts in it is left out.
fn Player.add_first_contents(edit self) {
  for id: PlaceId, place in @cellar.layout.places {
    tank = @cellar.layout.checked_tank_at(id) else continue
    if place.kind is :tank([liquid]) and liquid.kind is not :beer {
      @begin(@new_run(flows.of_fill(tank, [liquid]), line: 0, at: Moment.epoch()))
    }
  }
}

fn Player.new_run(edit self, take flow: Flow, line: Int, at: Moment) -> Run {
  @run_count += 1
  Run { flow, number: @run_count, line, from: at, to: at, readings: [] }
}

// Ends each run whose pumps no longer make a flow, or are about to begin another run.
fn Player.end_runs(edit self, beginning: [Flow]) {
  for run in take replace(edit @going, []) {
    goes_on = @streams.any(stream => stream.flow.pumps == run.flow.pumps)
      and not beginning.any(flow => flow.pumps == run.flow.pumps)
    if goes_on { @going.push(run) } else { @ended.push(run) }
  }
}

// A fill is over at once, and so is a run that another of the same pumps follows on the same line.
fn Player.begin(edit self, take run: Run) {
  proved require only_tanks_are_topped_up(@cellar.layout, [run])

  if @going.find_where(other => other.flow.pumps == run.flow.pumps) is some(at) {
    @ended.push(@going.remove(at))
  }

  if run.flow.is_fill() { @ended.push(run) } else { @going.push(run) }
}

fn Player.add_reading(edit self, event: Event, pump: PartId, celsius: Celsius) {
  if edit @going.first_where(run => run.flow.pumps.has(pump)) is some(own) {
    own.readings.push(Reading {
      at: event.at,
      celsius,
      bypassed: flows.bypassed(@cellar, own.flow, pump),
    })
  } else {
    return @warnings.push(Warning(event, :idle_reading(pump)))
  }

  // One that's too cold for a step also counts against a line that may really be joined to its own.
  for edit run in @going {
    is_too_cold = @recipe.steps.any(step => {
      run.flow.liquids == [step.liquid] and step.min_celsius is some(least) and celsius < least
    })

    if is_too_cold and flows.may_be_joined(@cellar, run.flow, pump) {
      bypassed = Bypassed { maybe: run.flow.section_set() }
      run.readings.push(Reading { at: event.at, celsius, bypassed })
    }
  }
}

fn Player.finish(take self, last: read Event?) -> Replay {
  claim only_tanks_are_topped_up((old self).cellar.layout, result.runs)

  Player { recipe, cellar, going, ended, warnings: so_far, .. } = take self
  var runs = ended, warnings = so_far
  runs.append(going)
  runs.sort_by_int(run => run.number)
  if last is some(event) {
    for pump in cellar.running { warnings.push(Warning(event, :never_stopped(pump))) }
  }

  for run in runs {
    for problem in problems_of(run, recipe.pause) {
      warnings.push(Warning { line: run.line, at: run.from, problem })
    }
  }

  warnings.sort_by(warning => warning.line)
  Replay { runs, warnings, end: last?.at }
}

fn problems_of(run: Run, pause: Duration) -> List<Problem> {
  flow = run.flow
  var problems = flow.dilutions.map(found => Problem.spill(found.rinse, found.tank, found.held))

  // A run that takes no time is only the moment between two lines, such as closing one valve and
  // opening the next. And a return pump usually runs on after the supply stops.
  is_run_on = flow.runs_on_since is some(since) and run.to - since <= pause
  if flow.trouble is some(trouble) and run.from < run.to and not is_run_on {
    problems.push(:pumping(flow.pumps, trouble, run.to - run.from))
  }

  // What looks like one transfer may have been two, with no wash between them.
  if not flow.batches.is_empty() and not flow.unknown_valves.is_empty() {
    problems.push(:beer_in_doubt(flow.unknown_valves))
  }

  problems
}
