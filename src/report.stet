// Puts an audit into words. The flags come last, where they're left on the screen.
import ./audit { Audit, Condition, Flag, Stall }
import ./flows { Trouble }
import ./hygiene { Fault }
import ./layout { Layout, PartId }
import ./recipe { Liquid, Recipe }
import ./replay { Problem }
import ./units { celsius_text, duration_text, moment_text }

type Report { layout: read Layout, recipe: read Recipe, audit: read Audit }

pub fn text(layout: Layout, recipe: Recipe, audit: Audit) -> Text {
  report = Report { layout, recipe, audit }
  var out = ""
  report.add_warnings(edit out)
  report.add_flags(edit out)
  out
}

fn add_heading(edit out: Text, heading: Str, is_empty: Bool) {
  if not out.is_empty() { out.add("\n") }
  out.add("== {heading} ==\n")
  if is_empty { out.add("None.\n") }
}

fn Report.add_warnings(self, edit out: Text) {
  add_heading(edit out, "Warnings", @audit.warnings.is_empty())
  for warning in @audit.warnings {
    out.add("{moment_text(warning.at)} (line {warning.line}): {@problem_text(warning.problem)}\n")
  }
}

fn Report.problem_text(self, problem: Problem) -> Text {
  match problem {
    :pumping(pumps, trouble, length) => {
      "{@names(pumps)} ran for {duration_text(length)} {trouble_text(trouble)}"
    }
    :spill(liquid, tank, held) => {
      verb = if tank.is_in_doubt { "may have gone" } else { "went" }
      "{liquid.name} {verb} into {@layout.places[tank.vessel].name}, which held {mixture(held)}"
    }
    :idle_reading(pump) => "{@names([pump])} wasn't running, so this temperature counts for nothing"
    :never_stopped(pump) => "{@names([pump])} is still running as the log ends"
  }
}

table trouble_text(trouble: Trouble) -> Str {
  :no_source     => "with no liquid to draw"
  :no_way_out    => "with no way out for the liquid"
  :no_route      => "while one of them had nothing to draw or no way out"
  :short_circuit => "while liquid may have been going from outlet back to intake"
}

fn Report.add_flags(self, edit out: Text) {
  add_heading(edit out, "Flagged beer", @audit.flags.is_empty())
  for flags in @audit.flags.chunks_by(flag => flag.transfer) {
    out.add("{@title(flags[0].transfer)}\n")
    for flag in flags { out.add("  {@flag_text(flag)}\n") }
  }
}

fn Report.flag_text(self, flag: Flag) -> Text {
  match flag.hazard {
    :mixed(chemical) => "{chemical.name} may have been pumped along with the beer"
    :unclean(visit) => {
      verb = if visit.reach is :through { "went" } else { "may have gone" }
      "{verb} through {@names([visit.section])}: {@condition_text(visit.condition)}"
    }
  }
}

fn Report.condition_text(self, condition: Condition) -> Text {
  if condition.faults.is_empty() { return "clean" }
  condition.faults.map(fault => @fault_text(fault, condition)).join("; ")
}

fn Report.fault_text(self, fault: Fault, condition: Condition) -> Text {
  match fault {
    :unwashed => {
      since = condition.last_transfer.map(transfer => " since {@label(transfer)}") else ""
      stall = condition.stall.map(stall => " ({@stall_text(stall)})") else ""
      "unwashed{since}{stall}"
    }
    :unrinsed(residue) => {
      "unrinsed ({residue.chemical} needs another {duration_text(residue.rinse_left)} of rinsing)"
    }
    :stood(length) => {
      "left standing too long ({duration_text(length)}, limit {duration_text(@recipe.hold)})"
    }
  }
}

fn Report.stall_text(self, stall: Stall) -> Text {
  step = @recipe.steps[stall.step]
  heat = step.min_celsius.map(celsius => " at {celsius_text(celsius)}") else ""
  "{step.name} had {duration_text(stall.time)} of its {duration_text(step.time)}{heat}"
}

fn Report.label(self, operation: Int) -> Text {
  "{@audit.operations[operation].kind.name} {@audit.operations[operation].number}"
}

fn Report.title(self, id: Int) -> Text {
  operation = @audit.operations[id]
  "{@label(id)}, {moment_text(operation.from)}, for {duration_text(operation.to - operation.from)}"
}

fn Report.names(self, parts: [PartId]) -> Text {
  parts.map(part => @layout.parts[part].name).join(", ")
}

fn mixture(liquids: [Liquid]) -> Text { liquids.map(liquid => liquid.name).join(" + ") }
