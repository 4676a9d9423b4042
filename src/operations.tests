import random
import ./inputs { Inputs }
import ./small_cellar
import ./units

fn grouped(text: Str, more_layout: Str = "") -> List<Text> {
  given = small_cellar.with_log(text, more_layout)
  group(given.played().runs, given.recipe).operations.map(operation => {
    "{operation.kind.name} {operation.number} {units.duration_text(operation.to - operation.from)}"
  })
}

const wash = """
  06:00 open W D; start P
  06:05 open C; close W
  06:25 open W; close C
  """

test "the steps of a wash make one cycle" {
  expect grouped("{wash}\n06:30 stop P") == ["cycle 1 30m"]
}

test "washing a new route straight afterwards is another cycle" {
  expect grouped("{wash}\n06:30 open X E; close D\n06:40 stop P") == ["cycle 1 30m", "cycle 2 10m"]
}

test "a cycle ends at a long break, or when beer comes through" {
  rinse = "06:00 open W D; start P\n06:05 stop P"
  expect grouped("{rinse}\n06:35 start P\n06:40 stop P") == ["cycle 1 40m"]
  expect grouped("{rinse}\n06:36 start P\n06:40 stop P") == ["cycle 1 5m", "cycle 2 4m"]
  expect grouped("{rinse}\n06:06 open 1; start P\n06:07 close 1\n06:09 stop P")
    == ["cycle 1 5m", "transfer 1 1m", "cycle 2 2m"]
}

test "washes at the same time on separate routes are separate cycles" {
  expect grouped("06:00 open W D; start P Q\n06:05 stop P Q", "pump Q mains floor")
    == ["cycle 1 5m", "cycle 2 5m"]
}

test "a transfer outlasts a pause and a change of destination" {
  expect grouped(
    "06:00 open 1 T; start P\n06:10 stop P\n06:40 close T; open D; start P\n06:50 stop P"
  ) == ["transfer 1 50m"]
}

test "a long break, another tank, a refill or a doubt begins another transfer" {
  second = each(
    "06:41 start P",
    "06:11 close 1; open 2; start P",
    "06:11 fill FV1 beer; start P",
    "06:11 unknown 1; start P",
  )
  expect grouped("06:00 open 1 T; start P\n06:10 stop P\n{second}; stop P")
    == ["transfer 1 10m", "transfer 2 0s"]
}

test "a pump that moved nothing is in no operation" {
  expect grouped("06:00 start P\n06:10 stop P") == []
}

test "another beer that's pumped into a tank begins another transfer out of it" {
  first = "06:00 open 1 T; start P\n06:10 stop P; close 1; start Q\n06:20 stop Q"
  second = "start P\n06:25 stop P; start Q\n06:40 stop Q"
  expect grouped("{first}; open 1; {second}", "pump Q BBT floor")
    == ["transfer 1 25m", "transfer 2 30m"]
  refill = each("open 2", "fill FV1 beer; open 1")
  expect grouped("{first}; {refill}; {second}", "pump Q BBT floor")
    == ["transfer 1 10m", "transfer 2 10m", "transfer 3 5m", "transfer 4 15m"]
}

test "two runs are in one transfer exactly when they carry the same brews from the same tank" {
  var layout_text = "drain T3\n"
  for from in 0..3 {
    layout_text.add("tank T{from} beer\n")
    for to in 0..4 {
      layout_text.add(
        "pump P{from}{to} T{from} at{from}{to}\npipe L{from}{to} at{from}{to} T{to}\n"
      )
    }
  }

  given = Inputs(layout_text, small_cellar.recipe_text)
  for seed in 0..500 {
    var rng = random.new(seed), log = "", carried = List<(Int, Set<Int>)>()
    var brews = List.filled_by(4, tank => Set.of([Int(tank)]))
    for minute in 10..20 {
      (from, to) = (rng.below(3), rng.below(4))
      stamp = "2027-01-04 06:{minute}"
      if rng.below(5) == 0 {
        log.add("{stamp} fill T{from} beer\n")
        brews[from] = Set.of([Int(minute)])
      } else {
        log.add("{stamp} start P{from}{to}\n{stamp}:30 stop P{from}{to}\n")
        carried.push((from, brews[from]))
        brews[to] = brews[to].union(brews[from])
      }
    }

    transfers = group(given.with_log(log).played().runs, given.recipe).operation_of
    expect (seed, transfers.map(transfer => transfers.find(transfer)))
      == (seed, carried.map(beer => carried.find(beer)))
  }
}

test "beer that may have got into a tank earlier still refills it when it surely does" {
  log = """
    06:00 fill BBT beer; open 2 D; unknown T; start P; stop P; close T; start Q
    06:10 stop Q; open T; start P; stop P; start Q
    06:20 stop Q
    """
  expect grouped(log, "pump Q BBT floor") == ["transfer 1 10m", "transfer 2 10m", "transfer 3 10m"]
}

test "a flow with an unknown valve ends its transfer only if a section or the beer is in doubt" {
  pumped = "start P\n06:10 stop P; start P\n06:20 stop P"
  in_doubt = each("unknown T", "open T X; unknown U", "open T; unknown 2")
  expect grouped("06:00 open 1; {in_doubt}; {pumped}") == ["transfer 1 10m", "transfer 2 10m"]

  // These put a `?` only on a dead end's valve, a destination, a water tank or a pump with no exit.
  for harmless in ["open T; unknown X", "open T; unknown D", "open T; unknown W", "close T"] {
    expect grouped("06:00 open 1; {harmless}; {pumped}") == ["transfer 1 20m"]
  }
}

test "each flow that may be the first to bring a tank a beer refills it, but only once" {
  begun = "06:00 fill BBT beer; open 2 D; unknown T; start P; start Q"
  expect grouped("{begun}\n06:10 open E\n06:20 stop P Q", "pump Q BBT floor")
    == ["transfer 1 20m", "transfer 2 20m"]
  expect grouped("{begun}\n06:10 stop P; start P\n06:20 stop P Q", "pump Q BBT floor")
    == ["transfer 1 20m", "transfer 2 10m", "transfer 3 10m"]
}

test "beer that could only reach a tank by a valve between two pumps isn't surely in it" {
  log = """
    06:00 open 1 D; start P R; stop P R; close cross; start Q
    06:10 stop Q; open T; start P; stop P; start Q
    06:20 stop Q
    """
  expect grouped(log, "pump Q BBT floor\npump R FV2 f\npipe other f BBT\nvalve cross f c")
    == ["transfer 1 0s", "transfer 2 10m", "transfer 3 0s", "transfer 4 10m"]
}

test "a flow ends its transfer if a section is only fed by a tank that may have been left dry" {
  inlet = each("open", "unknown")
  log = """
    05:00 close S; open {each("2", "C")}; {inlet} T; start P; stop P; close 2 C T
    06:00 open 1 S D; start P
    06:10 stop P; start P
    06:20 stop P
    """
  expect grouped(log, "valve S BBT f\npipe leg f a")[1..].size
    == if inlet == "open" { 1 } else { 2 }
}
