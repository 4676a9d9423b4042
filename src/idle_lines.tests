// A line of the log that changes nothing in the cellar changes nothing in the report.
import random
import ./log_lines { Line }
import ./random_cellar { Cellar }

// The same log, with more lines at each minute between its first and its last. They repeat a
// valve's position, and move a valve that's joined to nothing.
fn with_idle_lines(cellar: Cellar) -> Cellar {
  var log = List<Line>()
  var repeated = Line { verb: "close", operands: ["idle"] }
  for at, line in cellar.log {
    log.push(Line { ..line, minutes: 0 })
    if line.verb is "open" | "close" | "unknown" { repeated = Line { ..line, minutes: 0 } }
    if at == cellar.log.size - 1 { break }
    for minute in 0..=line.minutes {
      verb: Text = if minute % 2 == 0 { "open" } else { "unknown" }
      log += [repeated, Line { verb, operands: ["idle"], minutes: min(line.minutes - minute, 1) }]
    }
  }

  Cellar { ..cellar, log }
}

// The report, with no line numbers.
fn report_of(cellar: Cellar) -> Text {
  given = cellar.inputs(more_layout: "port x y\nvalve idle x y")
  var result = given.audited()
  for edit warning in result.warnings { warning.line = 0 }
  given.report(result)
}

test "idle lines don't change the report on three pumps with any pipework" {
  set_time_limit(120s)
  for seed in 0..1000 {
    var rng = random.new(seed)
    cellar = random_cellar.tangle(edit rng, has_doubt: seed % 4 > 0, pump_count: 3)
    expect (seed, report_of(with_idle_lines(cellar))) == (seed, report_of(cellar))
  }
}

test "idle lines don't change the report on washes and transfers with slips in them" {
  set_time_limit(120s)
  for seed in 0..300 {
    var rng = random.new(seed)
    cellar = random_cellar.generate(edit rng, has_doubt: true, has_balls: true, has_top_ups: true)
    expect (seed, report_of(with_idle_lines(cellar))) == (seed, report_of(cellar))
  }
}
