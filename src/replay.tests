import random
import ./random_cellar
import ./small_cellar

fn played(text: Str, more_layout: Str = "") -> Replay {
  small_cellar.with_log(text, more_layout).played()
}

fn Replay.summary(self) -> List<Text> {
  @runs.map(run => {
    liquids = run.flow.liquids.map(liquid => liquid.name).join("+")
    "{liquids} {units.duration_text(run.to - run.from)}"
  })
}

test "a run lasts until its own flow changes" {
  replay = played("""
    06:00 open W D; start P
    06:02 open E; temp P 12C
    06:05 open C; close W
    06:25 stop P
    """)
  expect replay.summary() == ["water 5m", "water+caustic 0s", "caustic 20m"]
  expect replay.runs.map(run => run.readings.size) == [1, 0, 0]
  expect replay.warnings == []
}

test "a pump that ran against closed valves is reported, unless that took no time" {
  expect played("06:00 start P; open W; open D\n06:05 stop P").warnings == []
  expect played("06:00 open W; start P\n06:05 stop P").warnings
    is [Warning { line: 3, problem: :pumping(_, :no_way_out, _), .. }]
}

test "a reading from a stopped pump, and a pump that's never stopped, are reported" {
  expect played("06:00 temp P 80C; open W D; start P").warnings.map(warning => warning.problem)
    is [:idle_reading(_), :never_stopped(_)]
}

test "beer stays in a tank, even one that's being drawn on, until the log says otherwise" {
  replay = played(
    """
      06:00 fill BBT water; start Q
      06:01 open 1 T; start P
      06:02 stop P
      06:04 fill BBT water
      06:08 stop Q
      """,
    "pump Q BBT floor",
  )
  expect replay.summary() == ["water 1m", "water+beer 3m", "beer 1m", "water 4m"]
  expect replay.warnings is [Warning { problem: :spill(_, _, _), .. }]
}

test "a chemical gets a warning if it goes into a tank that holds something" {
  expect played("06:00 open C T; start P\n06:01 stop P").warnings == []
  expect played("06:00 fill BBT beer; open C D; unknown T; start P\n06:01 stop P").warnings
    is [Warning { problem: :spill(_, Terminal { is_in_doubt: true, .. }, _), .. }]
}

test "a chemical that needs no rinsing gets a warning if it goes into beer" {
  recipe = "{small_cellar.recipe_text}\nchemical peracetic no-rinse"
  log = "06:00 fill BBT beer; fill lye peracetic; open C T; start P; stop P"
  expect small_cellar.with_log(log, recipe: recipe).played().warnings
    is [Warning { problem: :spill(_, _, _), .. }]
}

// The liquids that Q draws from BBT, after caustic may have gone into it and these events followed.
fn drawn_after(events: Str) -> Text {
  inlet = each("open", "unknown")
  log = "06:00 open C; {inlet} T; start P; stop P; close C T\n06:10 {events}; start Q"
  run = played(log, "pump Q BBT floor").runs.last() else panic("Q is running")
  doubt = if run.flow.sources.any(source => source.is_in_doubt) { "?" } else { "" }
  run.flow.liquids.map(liquid => liquid.name).join("+") + doubt
}

test "a chemical in an empty tank is a source in doubt, until a fill or until beer may go in" {
  expect drawn_after("open {each("W", "C")} T; start P; stop P") == "caustic?"
  expect drawn_after("open 1; {each("open", "unknown")} T; start P; stop P") == "caustic+beer"
  expect drawn_after("fill BBT caustic") == "caustic"
  expect drawn_after("fill BBT water; open C T; start P; stop P") == "water+caustic"
  expect drawn_after("empty BBT") == ""
}

test "an unknown valve is reported if beer may have met it" {
  expect played("06:00 open W D; unknown X; start P\n06:01 stop P").warnings == []
  expect played("06:00 open 1 D; unknown E; start P\n06:01 stop P").warnings == []
  doubt = each("unknown 1", "open 1; unknown X")
  expect played("06:00 open D; {doubt}; start P\n06:01 stop P").warnings
    is [Warning { problem: :beer_in_doubt([_]), .. }]
}

// Whether each pumped run tops up BBT, once that's checked.
fn top_ups(text: Str, more_layout: Str = "") -> List<Bool> {
  pumped = played(text, "ball top BBT\n{more_layout}").runs.filter(run => not run.flow.is_fill())
  pumped.map(run => not run.tops_up.is_empty())
}

const first_beer = "06:00 open 1 T; start P\n06:10 stop P; close 1 T\n"
const second_beer = "08:00 open 2 T; start P\n08:10 stop P\n"

test "beer tops up a checked tank that has beer, until the log fills or empties it" {
  expect top_ups(first_beer + second_beer) == [false, true]
  expect top_ups("06:00 fill BBT beer\n" + second_beer) == [true]
  gone = each("empty BBT", "fill BBT water")
  expect top_ups(first_beer + "07:00 {gone}\n" + second_beer) == [false, false]
  expect top_ups(first_beer + second_beer.replace("stop P", "{gone}; stop P")) == [false, false]
}

test "only a checked tank is topped up, and only by beer" {
  expect played(first_beer + second_beer).runs.all(run => run.tops_up.is_empty())
  expect top_ups(first_beer + second_beer.replace("open 2", "open W")) == [false, false]
}

test "beer that only may be in a tank can't be topped up" {
  doubt = each("open 1 D; unknown T", "open T; unknown 1", "open W T; unknown 1")
  log = "06:00 {doubt}; start P\n06:10 stop P; close 1 W D T\n"
  expect top_ups(log + second_beer) == [false, false]
}

test "beer from a tank that only may have had any can't be topped up" {
  maybe_filled = "05:00 fill FV1 water; unknown V; start Q; stop Q\n"
  expect top_ups(maybe_filled + first_beer + second_beer, "pump Q FV2 q\nvalve V q FV1")
    == [false, false, false]
}

test "the second of two beers that go in at once tops up the first" {
  expect top_ups("06:00 open 1 T; start P Q\n06:10 stop P Q", "pump Q FV2 BBT") == [false, true]
}

test "the shortcuts for a layout with no ball change no run and no warning" {
  set_time_limit(120s)
  for seed in 0..300 {
    var rng = random.new(seed)
    cellar = random_cellar.generate(edit rng, has_doubt: true)
    with_ball = cellar.inputs(more_layout: "tank spare empty\nball spare-top spare")
    expect (seed, with_ball.played()) == (seed, cellar.inputs().played())
  }
}
