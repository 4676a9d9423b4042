// A cellar with one checked tank, which the tests of several modules share.
import ./inputs { Inputs, Outcome }
import ./printed { entries_under, history }
import ./small_cellar

// mains -w-+                +-spray- top                           +-dump-- floor
// lye   -c-+- S - supply ---+-b-in-- BBT -bottom- R - return ------+-back-- lye
// FV    -f-+                +-waste- floor                         +-rouse- BBT
pub const layout_text = """
  tank mains water
  tank lye caustic
  tank FV beer
  tank BBT empty
  drain floor
  valve w mains in
  valve c lye in
  valve f FV in
  pump S in s1
  pipe supply s1 s2
  valve waste s2 floor
  valve b-in s2 BBT
  valve spray s2 top
  ball top BBT
  valve bottom BBT r0
  pump R r0 r1
  pipe return r1 r2
  valve dump r2 floor
  valve back r2 lye
  valve rouse r2 BBT
  """

pub fn outcome(layout_file: Str, log: Str) -> Outcome {
  Inputs(layout_file, "{small_cellar.recipe_text}\n{more_chemicals}", log).outcome()
}

const more_chemicals = "chemical acid rinse 2m\nchemical sanitizer no-rinse"

// A log that begins by closing the valves above.
pub fn dated_log(log: Str) -> Text {
  small_cellar.dated("05:00 close w c f waste b-in spray bottom dump back rouse\n{log}")
}

pub fn report_of(log: Str, more_layout: Str = "") -> Text {
  outcome("{layout_text}\n{more_layout}", dated_log(log)).report
}

// BBT's history.
pub fn of_tank(log: Str, more_layout: Str = "") -> List<Text> {
  history(report_of(log, more_layout), "tank BBT")
}

// The flags on BBT.
pub fn flags(log: Str, more_layout: Str = "") -> List<Text> {
  entries_under(report_of(log, more_layout), "Flagged beer").filter(line => line.contains(" BBT: "))
}

pub fn warnings(log: Str, more_layout: Str = "") -> List<Text> {
  entries_under(report_of(log, more_layout), "Warnings")
    .map(line => copy line.cut_text("): ").1 else "")
}

pub const beer_in = "09:00 open f b-in; start S\n09:45 stop S; close f b-in\n"

pub const unrinsed = "unwashed; unrinsed (caustic needs another 5m of rinsing)"

// With this, R can return to the ball.
pub const ring = "valve up r2 top"

// Washes BBT by way of that ring, until 06:30.
pub const recirculated = """
  06:00 open up bottom; fill BBT water; start R
  06:05 fill BBT caustic; temp R 75C
  06:25 temp R 75C; fill BBT water
  06:30 stop R; close up bottom; empty BBT

  """

// Washes BBT and both lines by the book, until 06:30.
pub const washed = """
  06:00 open w spray bottom dump; start S R
  06:05 open c; close w; temp R 75C
  06:25 temp R 75C; open w; close c
  06:30 stop S R; close w spray bottom dump

  """
