// Puts an audit into words. The flags come last, where they're left on the screen.
import ./audit { Audit, Flag }
import ./flows { Reach, Terminal }
import ./histories { Condition, History, Stall, Visit }
import ./hygiene { Fault }
import ./layout { Layout, PartId }
import ./operations { Operation }
import ./recipe { Liquid, Recipe }
import ./replay { Problem, Run }
import ./troubles { Trouble }
import ./units { celsius_text, duration_text, moment_text }

type Report { layout: read Layout, recipe: read Recipe, audit: read Audit }

pub fn text(layout: Layout, recipe: Recipe, audit: Audit) -> Text {
  report = Report { layout, recipe, audit }
  var out = ""
  report.add_operations(edit out)
  report.add_histories(edit out)
  report.add_unreached(edit out)
  report.add_warnings(edit out)
  report.add_flags(edit out)
  out
}

fn add_heading(edit out: Text, heading: Str, is_empty: Bool) {
  if not out.is_empty() { out.add("\n") }
  out.add("== {heading} ==\n")
  if is_empty { out.add("None.\n") }
}

fn Report.add_operations(self, edit out: Text) {
  is_empty = @audit.operations.all(operation => operation.kind is :fill)
  add_heading(edit out, "Transfers and cleaning cycles", is_empty)
  outcomes = @outcomes()
  for id, operation in @audit.operations {
    if operation.kind is :fill { continue }
    out.add("{@title(id)}\n")
    for index in @runs_to_show(operation) { out.add("  {@run_text(@audit.runs[index])}\n") }
    for outcome, sections in outcomes[id] { out.add("  {@names(sections)}: {outcome}\n") }
  }
}

// Leaves out a cycle's changeovers: runs that take no time, and whose liquids are all in longer
// runs that begin or end then.
fn Report.runs_to_show(self, operation: Operation) -> List<Int> {
  if operation.kind is :transfer { return operation.runs }
  var ends = Set<(Moment, Liquid)>()
  for index in operation.runs {
    run = @audit.runs[index]
    if run.from == run.to { continue }
    for liquid in run.flow.liquids { ends.extend([(run.from, liquid), (run.to, liquid)]) }
  }

  operation.runs.filter(index => {
    run = @audit.runs[index]
    run.from < run.to or not run.flow.liquids.all(liquid => ends.has((run.from, liquid)))
  })
}

// For each operation, its sections, grouped by what there is to say of them.
fn Report.outcomes(self) -> List<Map<Text, List<PartId>>> {
  var outcomes = List.filled(@audit.operations.size, Map<Text, List<PartId>>())
  for history in @audit.histories {
    @each_entry(history, visit => {
      outcomes[visit.operation].get_or_insert(@visit_text(visit), []).push(visit.section)
    })
  }

  outcomes
}

// A fill with anything but beer has no entry, and doesn't split a cycle's.
fn Report.each_entry(self, history: History, show: fn(Visit)) {
  if not @layout.is_tank(history.section) {
    for visit in history.visits { show(visit) }
    return
  }

  var entries = List<Visit>()
  for visit in history.visits {
    operation = @audit.operations[visit.operation]
    if operation.kind is :fill and not @audit.runs[visit.first_run].flow.has_beer() { continue }
    if operation.kind is :cycle
        and edit entries.last() is some(last)
        and last.operation == visit.operation {
      last = joined(last, visit)
    } else {
      entries.push(visit)
    }
  }

  for entry in entries { show(entry) }
}

fn joined(earlier: Visit, later: Visit) -> Visit {
  Visit {
    ..later,
    first_run: earlier.first_run,
    from: earlier.from,
    reach: if Int(earlier.reach) > Int(later.reach) { earlier.reach } else { later.reach },
    was_flushed: earlier.was_flushed or later.was_flushed,
    took_time: earlier.took_time or later.took_time,
  }
}

fn Report.run_text(self, run: Run) -> Text {
  flow = run.flow
  passed = flow.passages.map(passage => passage.tank.section)
  route = flow.sections
    .filter(reached => reached.reach is not :dead_end)
    .filter(reached => not @layout.is_tank(reached.section) or passed.has(reached.section))
    .map(reached => doubted(@layout.parts[reached.section].name, reached.reach is :maybe))

  destinations = if flow.destinations.is_empty() { "nowhere" } else { @vessels(flow.destinations) }
  var text =
    "{moment_text(run.from)} {mixture(flow.liquids)} for {duration_text(run.to - run.from)}"
  readings = run.readings.map(reading => reading.celsius)
  if readings.min() is some(lowest) { text.add(", lowest return {celsius_text(lowest)}") }
  text.add(": {@vessels(flow.sources)} -> {route.join(", ")} -> {destinations}")
  if not flow.unknown_valves.is_empty() { text.add(" (unknown: {@names(flow.unknown_valves)})") }
  text
}

fn Report.vessels(self, terminals: [Terminal]) -> Text {
  terminals.map(end => doubted(@layout.places[end.vessel].name, end.is_in_doubt)).join(" + ")
}

fn doubted(name: Str, is_in_doubt: Bool) -> Text {
  if is_in_doubt { "{name}?" } else { name }
}

fn Report.visit_text(self, visit: Visit) -> Text {
  condition = @condition_text(visit.condition)
  match @audit.operations[visit.operation].kind {
    :transfer if visit.is_top_up and visit.condition.faults.is_empty() => {
      if visit.reach is :through { "beer topped it up" } else { "beer may have topped it up" }
    }
    :transfer => {
      "{beer_text(visit.reach, @layout.is_tank(visit.section))} while it was {condition}"
    }
    :cycle => "{@credit_text(visit)}, now {condition}"
    :fill => "filled with beer while it was {condition}"
  }
}

table beer_text(reach: Reach, is_tank: Bool) -> Str {
  :through  | false => "beer went through"
  :through  | true  => "beer went in"
  :maybe    | false => "beer may have gone through"
  :maybe    | true  => "beer may have gone in"
  :dead_end | _     => "dead end open to the beer"
}

fn Report.credit_text(self, visit: Visit) -> Text {
  if visit.reach is :dead_end and @layout.is_tank(visit.section) {
    return "no credit unless sprayed and drained"
  }

  cleaning_text(visit.reach, visit.took_time, visit.was_flushed)
}

table cleaning_text(reach: Reach, took_time: Bool, was_flushed: Bool) -> Str {
  :through  | _     | true  => "flushed"
  :through  | true  | false => "no credit for mixed liquids"
  :through  | false | false => "no credit for a flow that took no time"
  :maybe    | _     | _     => "no credit for a route in doubt"
  :dead_end | _     | _     => "no credit for a dead end"
}

fn Report.add_histories(self, edit out: Text) {
  add_heading(edit out, "History of each section", @audit.histories.is_empty())
  for history in @audit.histories {
    part = @layout.parts[history.section]
    out.add("{part.kind.name} {part.name}\n")
    @each_entry(history, visit => {
      is_fill = @audit.operations[visit.operation].kind is :fill
      label = if is_fill { "" } else { "{@label(visit.operation)}: " }
      out.add("  {moment_text(visit.from)} {label}{@visit_text(visit)}\n")
    })

    condition = history.condition
    out.add("  as the log ends: {@condition_text(condition)}")
    if condition.faults.is_empty() and condition.washed_at is some(washed_at) {
      out.add(" until {moment_text(washed_at + @recipe.hold)}")
    }

    out.add("\n")
  }
}

// The sections that no cleaning liquid is known to have flowed through, anywhere in the log.
fn Report.add_unreached(self, edit out: Text) {
  unreached = @audit.histories.filter(history => not history.visits.any(visit => visit.was_flushed))
  add_heading(edit out, "Never reached by cleaning", unreached.is_empty())
  for history in unreached {
    out.add("{@names([history.section])}: {@near_misses(history)}\n")
  }
}

fn Report.near_misses(self, history: History) -> Text {
  var counts = Map<Text, Int>()
  @each_entry(history, visit => {
    if @audit.operations[visit.operation].kind is :cycle { counts.increment(@credit_text(visit)) }
  })

  if counts.is_empty() { return "no cycle was open to it" }
  counts.map((why, count) => "{why} ({count.with_noun("time", "times")})").join("; ")
}

fn Report.add_warnings(self, edit out: Text) {
  add_heading(edit out, "Warnings", @audit.warnings.is_empty())
  for warning in @audit.warnings {
    out.add("{moment_text(warning.at)} (line {warning.line}): {@problem_text(warning.problem)}\n")
  }
}

fn Report.problem_text(self, problem: Problem) -> Text {
  match problem {
    :pumping(pumps, trouble, length) => {
      "{@names(pumps)} ran for {duration_text(length)} {trouble_text(trouble)}"
    }
    :spill(liquid, tank, held) => {
      verb = if tank.is_in_doubt { "may have gone" } else { "went" }
      "{liquid.name} {verb} into {@layout.places[tank.vessel].name}, which held {mixture(held)}"
    }
    :beer_in_doubt(valves) =>
      "beer may have been pumped with no position known for {@names(valves)}"
    :idle_reading(pump) => "{@names([pump])} wasn't running, so this temperature counts for nothing"
    :never_stopped(pump) => "{@names([pump])} is still running as the log ends"
    :unclean_fill(tank, condition) => {
      "{@names([tank])} was filled with beer while it was {@condition_text(condition)}"
    }
  }
}

table trouble_text(trouble: Trouble) -> Str {
  :no_source     => "with no liquid to draw"
  :no_way_out    => "with no way out for the liquid"
  :no_route      => "while one of them had nothing to draw or no way out"
  :short_circuit => "while liquid may have been going from outlet back to intake"
}

fn Report.add_flags(self, edit out: Text) {
  add_heading(edit out, "Flagged beer", @audit.flags.is_empty())
  for flags in @audit.flags.chunks_by(flag => flag.transfer) {
    out.add("{@title(flags[0].transfer)}\n")
    for flag in flags { out.add("  {@flag_text(flag)}\n") }
  }
}

fn Report.flag_text(self, flag: Flag) -> Text {
  match flag.hazard {
    :mixed(chemical) => "{chemical.name} may have been pumped along with the beer"
    :unclean(visit) => {
      verb = flag_verb(visit.reach, @layout.is_tank(visit.section))
      "{verb} {@names([visit.section])}: {@condition_text(visit.condition)}"
    }
  }
}

table flag_verb(reach: Reach, is_tank: Bool) -> Str {
  :through  | false => "went through"
  :through  | true  => "went into"
  :maybe    | false => "may have gone through"
  :maybe    | true  => "may have gone into"
  :dead_end | _     => "passed the mouth of"
}

fn Report.condition_text(self, condition: Condition) -> Text {
  if condition.faults.is_empty() { return "clean" }
  condition.faults.map(fault => @fault_text(fault, condition)).join("; ")
}

fn Report.fault_text(self, fault: Fault, condition: Condition) -> Text {
  match fault {
    :unwashed => {
      since = condition.last_transfer.map(transfer => " since {@label(transfer)}") else ""
      stall = condition.stall.map(stall => " ({@stall_text(stall)})") else ""
      "unwashed{since}{stall}"
    }
    :unrinsed(residue) => {
      "unrinsed ({residue.chemical} needs another {duration_text(residue.rinse_left)} of rinsing)"
    }
    :stood(length) => {
      "left standing too long ({duration_text(length)}, limit {duration_text(@recipe.hold)})"
    }
  }
}

fn Report.stall_text(self, stall: Stall) -> Text {
  step = @recipe.steps[stall.step]
  heat = step.min_celsius.map(celsius => " at {celsius_text(celsius)}") else ""
  lack = "{step.name} had {duration_text(stall.time)} of its {duration_text(step.time)}{heat}"
  length = stall.after_break else return lack
  limit = duration_text(@recipe.pause)
  "{lack}; started over after a break of {duration_text(length)}, limit {limit}"
}

fn Report.label(self, operation: Int) -> Text {
  "{@audit.operations[operation].kind.name} {@audit.operations[operation].number}"
}

fn Report.title(self, id: Int) -> Text {
  operation = @audit.operations[id]
  "{@label(id)}, {moment_text(operation.from)}, for {duration_text(operation.to - operation.from)}"
}

fn Report.names(self, parts: [PartId]) -> Text {
  parts.map(part => @layout.parts[part].name).join(", ")
}

fn mixture(liquids: [Liquid]) -> Text { liquids.map(liquid => liquid.name).join(" + ") }
