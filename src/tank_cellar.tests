// A cellar with one checked tank, which the tests of several modules share.
import ./inputs { Inputs, Outcome }
import ./small_cellar

// mains -w-+                +-spray- top                           +-dump-- floor
// lye   -c-+- S - supply ---+-b-in-- BBT -bottom- R - return ------+-back-- lye
// FV    -f-+                +-waste- floor                         +-rouse- BBT
pub const layout_text = """
  tank mains water
  tank lye caustic
  tank FV beer
  tank BBT empty
  drain floor
  valve w mains in
  valve c lye in
  valve f FV in
  pump S in s1
  pipe supply s1 s2
  valve waste s2 floor
  valve b-in s2 BBT
  valve spray s2 top
  ball top BBT
  valve bottom BBT r0
  pump R r0 r1
  pipe return r1 r2
  valve dump r2 floor
  valve back r2 lye
  valve rouse r2 BBT
  """

pub fn outcome(layout_file: Str, log: Str) -> Outcome {
  Inputs(layout_file, "{small_cellar.recipe_text}\n{more_chemicals}", log).outcome()
}

const more_chemicals = "chemical acid rinse 2m\nchemical sanitizer no-rinse"

// A log that begins by closing the valves above.
pub fn dated_log(log: Str) -> Text {
  small_cellar.dated("05:00 close w c f waste b-in spray bottom dump back rouse\n{log}")
}

pub fn report_of(log: Str, more_layout: Str = "") -> Text {
  outcome("{layout_text}\n{more_layout}", dated_log(log)).report
}
