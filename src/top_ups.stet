// Decides which beer tops up a checked tank, by going in on top of beer that's still there.
import ./cellar { Cellar }
import ./events { Event }
import ./flows { Batch, Flow }
import ./layout { CheckedTank, PlaceId }
import ./replay { Run, only_tanks_are_topped_up }
import ./streams { Stream }

pub type TopUps {
  // Whether a tank has beer to top up: the layout or a `fill` put it there, or it certainly went
  // in, and none may have been pumped out since.
  can_top_up: SideTable<PlaceId, Bool>,
}

// The cellar has to be as the layout gives it.
pub fn TopUps.new(cellar: Cellar) -> TopUps {
  TopUps {
    can_top_up: SideTable<PlaceId, Bool>.filled_by(cellar.contents.items, held => held.has_beer()),
  }
}

// One beer that's certainly going into a checked tank.
data Inflow { tank: CheckedTank, batch: Batch }

// Sets `tops_up` in the runs that go on through an event, and in those that it has begun. `before`
// is what was flowing when it came.
pub fn TopUps.mark(
  edit self,
  cellar: Cellar,
  event: Event,
  before: [Stream],
  edit continued: List<Run>,
  edit begun: List<Run>,
) {
  claim if only_tanks_are_topped_up(cellar.layout, old continued) {
    only_tanks_are_topped_up(cellar.layout, continued)
  }

  claim only_tanks_are_topped_up(cellar.layout, begun)

  var already = before.flat_map(stream => inflows(cellar, stream.flow))

  // After a `fill` or an `empty`, the beer that was being topped up is gone.
  if event.action is :fill(place, liquids) {
    @can_top_up[place] = liquids.any(liquid => liquid.kind is :beer)
    already.retain(inflow => inflow.tank.place != place)
    for edit run in continued { run.tops_up.retain(tank => tank.place != place) }
  }

  // The log has no volumes, so any beer that's pumped out may be the last of it.
  leaving =
    continued.flat_map(run => drawn_off(run.flow)) + begun.flat_map(run => drawn_off(run.flow))
  for place in leaving { @can_top_up[place] = false }

  // Runs are taken in order, so the second of two beers that go in at once tops up the first.
  for run in continued { @pour(cellar, run.flow, leaving) }
  for edit run in begun {
    run.tops_up = @topped_up(cellar, run.flow, already)
    @pour(cellar, run.flow, leaving)
  }
}

// The checked tanks in which a flow's beer would, or might, land on beer that can be topped up.
// Beer that was `already` going in can always top itself up, so that it keeps its verdict.
fn TopUps.topped_up(self, cellar: Cellar, flow: Flow, already: [Inflow]) -> List<CheckedTank> {
  // A pipe, a hose or a pump is never topped up.
  claim every tank in result { cellar.kind_of(tank.section) == :tank }

  if not flow.has_beer() or may_bring_chemical_first(cellar, flow) { return [] }
  flow.sections.filter_map(met => {
    if met.reach is :dead_end { return none }
    tank = try cellar.layout.checked_tank_of(met.section)
    goes_on = flow.batches.all(batch => {
      batch.tank.vessel == tank.place or already.has(Inflow { tank, batch })
    })

    if @can_top_up[tank.place] or goes_on { tank } else { none }
  })
}

// Records the checked tanks that a flow certainly puts beer in, but for those that it may be
// `leaving` meanwhile.
fn TopUps.pour(edit self, cellar: Cellar, flow: Flow, leaving: [PlaceId]) {
  for inflow in inflows(cellar, flow) {
    if not leaving.has(inflow.tank.place) { @can_top_up[inflow.tank.place] = true }
  }
}

// If an unknown valve decides which beer comes with a chemical, that beer may really have begun
// later, and found the tank unrinsed.
fn may_bring_chemical_first(cellar: Cellar, flow: Flow) -> Bool {
  flow.needs_rinsing() and flow.batches.any(batch => {
    batch.tank.is_in_doubt or cellar.contents[batch.tank.vessel].has_unsure_beer()
  })
}

// A route that's certain isn't enough, since all that certainly takes it may be water.
fn inflows(cellar: Cellar, flow: Flow) -> List<Inflow> {
  sure = flow.batches.filter(batch => {
    not batch.tank.is_in_doubt and cellar.contents[batch.tank.vessel].has_sure_beer()
  })

  if sure.is_empty() { return [] }
  flow.sections
    .filter_map(met => if met.reach is :through {
      cellar.layout.checked_tank_of(met.section)
    } else {
      none
    })
    .flat_map(tank => {
      sure.filter(batch => batch.tank.vessel != tank.place).map(batch => Inflow { tank, batch })
    })
}

// The tanks whose beer a flow may be pumping to another tank or a drain.
fn drawn_off(flow: Flow) -> List<PlaceId> {
  flow.batches
    .map(batch => batch.tank.vessel)
    .filter(tank => flow.destinations.any(destination => destination.vessel != tank))
}
