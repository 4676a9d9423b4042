// The three files of a test, parsed, and what each stage of the program makes of them.
import ./audit { Audit }
import ./cellar { Cellar }
import ./events { Event }
import ./layout as layouts { Layout }
import ./recipe as recipes { Recipe }
import ./replay { Replay }
import ./report

pub data Inputs { layout: Layout, recipe: Recipe, log: List<Event> }

pub fn Inputs.new(layout_text: Str, recipe_text: Str, log_text: Str = "") -> Inputs {
  recipe = recipes.parse(recipe_text)
  layout = layouts.parse(layout_text, recipe)
  log = events.parse(log_text, layout, recipe)
  Inputs { layout, recipe, log }
}

pub fn Inputs.with_log(self, log_text: Str) -> Inputs {
  Inputs { layout: @layout, recipe: @recipe, log: events.parse(log_text, @layout, @recipe) }
}

// The valves, hoses and pumps as the log leaves them. No liquid has been moved.
pub fn Inputs.last_cellar(self) -> Cellar {
  var cellar = Cellar.new(@layout)
  for event in @log { cellar.apply(event) }
  cellar
}

pub fn Inputs.played(self) -> Replay { replay.play(@layout, @recipe, @log) }

pub fn Inputs.audited(self) -> Audit { audit.of_log(@layout, @recipe, @log) }

pub fn Inputs.report(self, result: Audit) -> Text { report.text(@layout, @recipe, result) }

pub data Outcome { is_all_clear: Bool, report: Text }

pub fn Inputs.outcome(self) -> Outcome {
  result = @audited()
  Outcome { is_all_clear: result.is_all_clear(), report: @report(result) }
}
