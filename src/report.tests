import random
import ./layout as layouts
import ./random_cellar
import ./recipe as recipes

// The lines under a heading.
fn lines_under(report: Str, heading: Str) -> List<Str> {
  (_, some(rest)) = report.cut_text("== {heading} ==\n") else panic("every heading is printed")
  rest.cut_text("\n\n").0.lines().filter(line => line != "None.")
}

test "the report leaves out no flag, fault or warning, and no section that cleaning never reached" {
  set_time_limit(120s)
  var most_flags = 0
  for seed in 0..500 {
    var rng = random.new(seed)
    cellar = random_cellar.generate(edit rng, has_doubt: true)
    recipe = recipes.parse(cellar.recipe.file_text())
    layout = layouts.parse(cellar.layout_text(), recipe)
    result = cellar.audited()
    report = text(layout, recipe, result)
    flag_lines = lines_under(report, "Flagged beer").filter(line => line.starts_with(" "))
    expect flag_lines.size == result.flags.size
    for at, flag in result.flags {
      :unclean(visit) = flag.hazard else continue
      printed = flag_lines[at]
      faults = visit.condition.faults
      expect printed.contains(" through {layout.parts[visit.section].name}: ")
      expect printed.contains("unwashed") == faults.has(:unwashed)
      expect printed.contains("unrinsed") == faults.any(fault => fault is :unrinsed(_))
      expect printed.contains("standing too long") == faults.any(fault => fault is :stood(_))
    }

    expect lines_under(report, "Warnings").size == result.warnings.size
    unreached = lines_under(report, "Never reached by cleaning").map(line => line.cut(':').0)
    for history in result.histories {
      expect unreached.has(layout.parts[history.section].name)
        == history.visits.all(visit => not visit.was_flushed)
    }

    most_flags = max(most_flags, result.flags.size)
  }

  expect most_flags > 10
}
