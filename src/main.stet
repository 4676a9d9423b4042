// pipecheck LAYOUT RECIPE LOG
//
// Reads the three files, and prints the report. This is the only module that uses ports.
import cli
import io
import system
import ./audit
import ./events
import ./layout as layouts
import ./lines { Mistake }
import ./recipe as recipes
import ./report

// Replays a brewery's log over its pipe layout, and flags beer sent through unclean pipes.
data Options {
  layout: cli.File,  // the tanks, pipes, valves, pumps and hoses
  recipe: cli.File,  // the steps of a wash, and its time limits
  log: cli.File,     // the valve, hose, pump and temperature events
}

Options is cli.Cli { layout as "LAYOUT", recipe as "RECIPE", log as "LOG" }

const all_clear: u8 = 0
const needs_attention: u8 = 1
const bad_input: u8 = 2
const output_lost: u8 = 3

type Failure { exit_code: u8, message: Text }

fn read(file: cli.File) -> Text {
  io.read_text(file.path()) catch e {
    fail Failure { exit_code: bad_input, message: "{e.unquoted()}" }
  }
}

fn mistake_in(file: cli.File, mistake: Mistake) -> Failure {
  line = mistake.line.map(number => ":{number}") else ""
  Failure { exit_code: bad_input, message: "{file.text()}{line}: {mistake.message}" }
}

fn run(options: Options) -> u8 {
  layout_text = read(options.layout)
  recipe_text = read(options.recipe)
  log_text = read(options.log)
  recipe = recipes.parse(recipe_text) catch e { fail mistake_in(options.recipe, e) }
  layout = layouts.parse(layout_text, recipe) catch e { fail mistake_in(options.layout, e) }
  findings = audit.of_log(layout, recipe, events.parse(log_text, layout, recipe)) catch e {
    fail mistake_in(options.log, e)
  }

  io.with_stdout(add => add(report.text(layout, recipe, findings))) catch e {
    fail Failure { exit_code: output_lost, message: "the report is incomplete: {e.text()}" }
  }

  if findings.is_all_clear() { all_clear } else { needs_attention }
}

fn main() -> u8 {
  options = cli.read<Options>("pipecheck") catch e { return cli.report(e) }
  run(options) catch failure {
    io.report(failure.exit_code, "pipecheck: {system.unquoted_line(failure.message)}")
  }
}
