import random
import time
import ./printed { lines_under }
import ./random_cellar

test "the report leaves out no flag, fault or warning, and no section that cleaning never reached" {
  set_time_limit(120s)
  var most_flags = 0
  for seed in 0..500 {
    var rng = random.new(seed)
    given = random_cellar.generate(edit rng, has_doubt: true).inputs()
    (layout, result) = (given.layout, given.audited())
    report = given.report(result)
    flag_lines = lines_under(report, "Flagged beer").filter(line => line.starts_with(" "))
    expect flag_lines.size == result.flags.size
    for at, flag in result.flags {
      :unclean(visit) = flag.hazard else continue
      line = flag_lines[at]
      faults = visit.condition.faults
      verb = if visit.reach is :dead_end { "passed the mouth of" } else { "through" }
      expect line.contains(" {verb} {layout.parts[visit.section].name}: ")
      expect line.contains("unwashed") == faults.has(:unwashed)
      expect line.contains("unrinsed") == faults.any(fault => fault is :unrinsed(_))
      expect line.contains("standing too long") == faults.any(fault => fault is :stood(_))
    }

    expect lines_under(report, "Warnings").size == result.warnings.size
    unreached = lines_under(report, "Never reached by cleaning").map(line => line.cut(':').0)
    for history in result.histories {
      expect unreached.has(layout.parts[history.section].name)
        == history.visits.all(visit => not visit.was_flushed)
    }

    most_flags = max(most_flags, result.flags.size)
  }

  expect most_flags > 10
}

// Whether a line such as "  2027-01-04 06:00 water for 5m: ..." shows this liquid flowing then.
fn shows(line: Str, liquid: Liquid, at: Moment) -> Bool {
  (flow, some(rest)) = line.cut_text(" for ") else return false
  words = flow.words().list()
  from = (time.Date.parse(words[0]) else return false).at(
    time.TimeOfDay.parse(words[1]) else panic("a time follows the date")
  )
  length = time.parse_duration(rest.cut(':').0.cut(',').0) else panic("a length follows 'for'")
  words.has(liquid.name) and from <= at <= from + length
}

test "whenever a liquid flowed, its transfer or cycle shows it" {
  set_time_limit(120s)
  for seed in 0..500 {
    var rng = random.new(seed)
    given = random_cellar.generate(edit rng, has_doubt: true).inputs()
    result = given.audited()
    report = given.report(result)
    listed = lines_under(report, "Transfers and cleaning cycles")
    blocks = listed.chunks_by(line => line.starts_with(" "))  // Each title, and then its lines.
    for id, operation in result.operations {
      for run in operation.runs.map(index => copy result.runs[index]) {
        missing = run.flow.liquids.filter(liquid => {
          not blocks[2 * id + 1].any(line => shows(line, liquid, run.from))
        })

        expect (seed, missing) == (seed, [])
      }
    }
  }
}
