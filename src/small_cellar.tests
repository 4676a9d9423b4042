// A small cellar that the tests of several modules share.
import ./inputs { Inputs }

pub const recipe_text = """
  rinse water
  chemical caustic rinse 5m
  step pre-rinse water 5m
  step hot-caustic caustic 20m 70C
  step final-rinse water 5m
  hold 48h
  pause 30m
  """

// mains  -W-+                 +-D- floor
// lye    -C-+- P - main ------+-T- BBT
// FV1    -1-+                 +-X- branch -+-E- floor
// FV2    -2-+                              +-U- BBT
pub const layout_text = """
  tank mains water
  tank lye caustic
  tank FV1 beer
  tank FV2 beer
  tank BBT empty
  drain floor
  valve W mains a
  valve C lye a
  valve 1 FV1 a
  valve 2 FV2 a
  pump P a b
  pipe main b c
  valve D c floor
  valve T c BBT
  valve X c d
  pipe branch d e
  valve E e floor
  valve U e BBT
  """

// The small cellar, with a log such as "06:00 open W; start P".
pub fn with_log(log: Str, more_layout: Str = "", recipe: Str = recipe_text) -> Inputs {
  Inputs("{layout_text}\n{more_layout}", recipe, log_of(log))
}

// A log that begins with one line that closes every valve.
pub fn log_of(text: Str) -> Text { dated("00:00 close W C 1 2 D T X E U\n{text}") }

// Makes a log for 2027-01-04 from lines such as "06:00 open W; start P".
pub fn dated(text: Str) -> Text {
  var log = ""
  for line in text.lines() {
    (time, some(actions)) = line.cut(' ') else continue
    for action in actions.split(';') { log.add("2027-01-04 {time} {action}\n") }
  }

  log
}
