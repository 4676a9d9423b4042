// A cellar with one checked tank, which the tests of several modules share.
import ./audit
import ./events
import ./layout as layouts
import ./recipe as recipes
import ./report
import ./small_cellar

// mains -w-+                +-spray- top                           +-dump-- floor
// lye   -c-+- S - supply ---+-b-in-- BBT -bottom- R - return ------+-back-- lye
// FV    -f-+                +-waste- floor                         +-rouse- BBT
pub const layout_text = """
  tank mains water
  tank lye caustic
  tank FV beer
  tank BBT empty
  drain floor
  valve w mains in
  valve c lye in
  valve f FV in
  pump S in s1
  pipe supply s1 s2
  valve waste s2 floor
  valve b-in s2 BBT
  valve spray s2 top
  ball top BBT
  valve bottom BBT r0
  pump R r0 r1
  pipe return r1 r2
  valve dump r2 floor
  valve back r2 lye
  valve rouse r2 BBT
  """

pub data Outcome { is_all_clear: Bool, report: Text }

pub fn outcome(layout_file: Str, log: Str) -> Outcome {
  recipe = recipes.parse("{small_cellar.recipe_text}\n{more_chemicals}")
  layout = layouts.parse(layout_file, recipe)
  result = audit.of_log(layout, recipe, events.parse(log, layout, recipe))
  Outcome { is_all_clear: result.is_all_clear(), report: report.text(layout, recipe, result) }
}

const more_chemicals = "chemical acid rinse 2m\nchemical sanitizer no-rinse"

// A log that begins by closing the valves above.
pub fn dated_log(log: Str) -> Text {
  small_cellar.dated("05:00 close w c f waste b-in spray bottom dump back rouse\n{log}")
}

pub fn report_of(log: Str, more_layout: Str = "") -> Text {
  outcome("{layout_text}\n{more_layout}", dated_log(log)).report
}

// The lines under a heading of a report, without their dates.
pub fn under(text: Str, heading: Str) -> List<Text> {
  (_, some(rest)) = text.cut_text("== {heading} ==\n") else panic("every heading is printed")
  rest.cut_text("\n\n").0.lines().filter(line => line != "None.").map(line => undated(line))
}

pub fn history(text: Str, section: Str) -> List<Text> {
  (_, some(rest)) = text.cut_text("\n{section}\n") else panic("every section has a history")
  lines = rest.lines()
  count = lines.find_where(line => not line.starts_with(" ")) else panic("a blank line follows")
  lines[..count].map(line => undated(line))
}

fn undated(line: Str) -> Text { line.trim().replace("2027-01-04 ", "") }
