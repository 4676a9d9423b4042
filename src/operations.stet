// Groups runs into beer transfers and cleaning cycles.
import ./flows { Batch, Flow }
import ./layout { PartId }
import ./past
import ./recipe { Recipe }
import ./replay { Run }

// Each fill of a checked tank is an operation by itself, which has no number.
pub type Kind = transfer | cycle | fill

// Transfers and cycles are each numbered from 1. `runs` has positions in the replay's list.
pub data Operation { kind: Kind, number: Int, from: Moment, to: Moment, runs: List<Int> }

pub data Grouping {
  operations: List<Operation>,  // In order of their start.
  operation_of: List<Int?>,     // For each run. It's none if the run moved no liquid.
}

// How far a cycle has got, going by its liquids alone. This only decides where a cycle ends.
type Progress { steps_begun: Size = 0, sections: Set<PartId> = Set() }

type Grouper {
  recipe: read Recipe,
  operations: List<Operation> = [],
  transfer_count: Int = 0,
  open_transfers: Map<List<Batch>, Int> = Map(),  // The one that more of each beer may continue.
  latest_through: Map<PartId, Int> = Map(),  // The last operation that may have used each section.
  cycles: Map<Int, Progress> = Map(),
}

spec fn has_kind(operations: [Operation], id: Int, kind: Kind) -> Bool {
  0 <= id < operations.size and operations[id].kind == kind
}

spec fn is_sorted_by_kind(grouper: Grouper) -> Bool {
  (every _, id in grouper.open_transfers { has_kind(grouper.operations, id, :transfer) })
    and every id, _ in grouper.cycles { has_kind(grouper.operations, id, :cycle) }
}

spec fn keeps_kinds(now: [Operation], before: [Operation]) -> Bool {
  before.size <= now.size and every id in 0..before.size { now[id].kind == before[id].kind }
}

// A pumped run that may have beer in it belongs to a transfer, and any other with liquid to a
// cycle.
pub spec fn is_right_operation(operations: [Operation], run: Run, operation: Int?) -> Bool {
  id = operation else return run.flow.liquids.size == 0
  if run.flow.pumps.size == 0 { return has_kind(operations, id, :fill) }
  has_kind(operations, id, if past.has_beer(run.flow.liquids) { :transfer } else { :cycle })
}

pub spec fn is_grouping_of(grouping: Grouping, runs: [Run]) -> Bool {
  grouping.operation_of.size == runs.size and every index in 0..runs.size {
    is_right_operation(grouping.operations, runs[index], grouping.operation_of[index])
  }
}

pub fn group(runs: [Run], recipe: Recipe) -> Grouping {
  claim is_grouping_of(result, runs)

  var grouper = Grouper { recipe }
  var operation_of = List<Int?>()
  for index, run in runs {
    // Transfers and cycles are never mixed up, and each run so far has its entry.
    invariant is_sorted_by_kind(grouper) and operation_of.size == index

    operation_of.push(if run.flow.liquids.is_empty() { none } else { grouper.add(index, run) })
  }

  Grouping { operations: take grouper.operations, operation_of }
}

fn Grouper.add(edit self, index: Int, run: Run) -> Int {
  proved require is_sorted_by_kind(self)
  claim is_sorted_by_kind(self) and keeps_kinds(@operations, old @operations)
  claim is_right_operation(@operations, run, result)

  id = if run.flow.is_fill() {
    @begin(:fill, 0, run)
  } else if run.flow.has_beer() {
    @transfer_for(run)
  } else {
    @cycle_for(run)
  }

  @operations[id].runs.push(index)
  @operations[id].to = max(@operations[id].to, run.to)
  for section in used_by(run.flow) { @latest_through[section] = id }
  id
}

// A transfer goes on for as long as the same beer is known to. Beer that's in doubt isn't the same
// as beer that's certain, and no flow can follow on from one that may not have gone as it seems.
fn Grouper.transfer_for(edit self, run: Run) -> Int {
  // What looks like more of a blend may be each of its beers by itself.
  may_be_other_beer = run.flow.may_be_split and run.flow.batches.size > 1
  id = match @open_transfers.swap_remove(run.flow.batches) {
    some(earlier) if @is_recent(earlier, run) and not may_be_other_beer => earlier
    else => {
      @transfer_count += 1
      @begin(:transfer, @transfer_count, run)
    }
  }

  if not is_beer_in_doubt(run.flow) { @open_transfers[run.flow.batches] = id }
  id
}

// Whether an unknown valve may decide which beer flowed, or where it went through.
fn is_beer_in_doubt(flow: Flow) -> Bool {
  (not flow.unknown_valves.is_empty() or flow.may_lack_a_source or flow.may_be_split)
    and (flow.sections.any(reached => reached.reach is :maybe)
      or flow.batches.any(batch => batch.tank.is_in_doubt))
}

fn Grouper.cycle_for(edit self, run: Run) -> Int {
  earlier = Set.of(used_by(run.flow).filter_map(section => try @latest_through.get(section)))
  id = earlier.keys().filter(id => @continues_cycle(id, run)).max()
    else @begin(:cycle, @cycles.size + 1, run)
  steps = @recipe.steps
  edit progress = @cycles.get_or_insert(id, Progress {})
  progress.sections.extend(used_by(run.flow))
  while steps.get(progress.steps_begun) is some(step) and run.flow.liquids == [step.liquid] {
    progress.steps_begun += 1
  }

  id
}

// Once a cycle has come to its last step, liquid sent anywhere new is the start of another.
fn Grouper.continues_cycle(self, id: Int, run: Run) -> Bool {
  progress = @cycles.get(id) else return false
  has_steps_left = progress.steps_begun < @recipe.steps.size
  @is_recent(id, run)
    and (has_steps_left or used_by(run.flow).all(section => progress.sections.has(section)))
}

fn Grouper.is_recent(self, id: Int, run: Run) -> Bool {
  run.from - @operations[id].to <= @recipe.pause
}

fn Grouper.begin(edit self, kind: Kind, number: Int, run: Run) -> Int {
  @operations.push(Operation { kind, number, from: run.from, to: run.to, runs: [] })
  @operations.size - 1
}

fn used_by(flow: Flow) -> List<PartId> {
  flow.sections.filter(reached => reached.reach is not :dead_end).map(reached => reached.section)
}
