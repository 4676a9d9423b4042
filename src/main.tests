// These tests run the real main on a simulated machine.
import server/scenarios { CommandResult, run_command, start_command, write_file }
import ./small_cellar

const example_layout: [u8] = embed "../example/layout.txt"
const example_recipe: [u8] = embed "../example/recipe.txt"
const example_log: [u8] = embed "../example/log.txt"
const example_report: [u8] = embed "../example/report.txt"

const arguments = "layout recipe log"

// Runs a test's commands on a machine that starts with the example's files.
fn with_example(scene: fn()) {
  scenarios.run(main, autostart: false, () => {
    write_file("layout", example_layout)
    write_file("recipe", example_recipe)
    write_file("log", example_log)
    scene()
  })
}

fn run_small_cellar(log: Str) -> CommandResult {
  write_file("layout", small_cellar.layout_text)
  write_file("recipe", small_cellar.recipe_text)
  write_file("log", small_cellar.log_of(log))
  run_command(arguments)
}

fn refusal(message: Str) -> CommandResult {
  CommandResult { exit_code: 2, stderr: "pipecheck: {message}\n" }
}

test "the example gives its report" with scenarios {
  with_example(() => {
    expect run_command(arguments)
      == CommandResult { exit_code: 1, stdout: example_report.utf8_lossy() }
  })
}

test "a clean section's history says how long it stays clean" with scenarios {
  with_example(() => {
    result = run_small_cellar("""
      06:00 open W D X E; start P
      06:05 open C; close W; temp P 70C
      06:25 temp P 70C; open W; close C
      06:30 stop P; close W D X E
      07:00 open 1 T; start P
      07:10 stop P
      """)
    expect result.exit_code == 0
    expect result.stdout.contains("""
      pipe main
        2027-01-04 06:00 cycle 1: flushed, now clean
        2027-01-04 07:00 transfer 1: beer went through while it was clean
        as the log ends: unwashed since transfer 1
      pipe branch
        2027-01-04 06:00 cycle 1: flushed, now clean
        as the log ends: clean until 2027-01-06 06:30

      == Never reached by cleaning ==
      None.
      """)
  })
}

test "a log with nothing wrong in it exits with 0" with scenarios {
  with_example(() => {
    write_file("log", each("", "2027-01-04 06:00 close dump"))
    result = run_command(arguments)
    expect result.exit_code == 0 and result.stdout.ends_with("== Flagged beer ==\nNone.\n")
  })
}

test "a warning is enough to exit with 1" with scenarios {
  with_example(() => {
    result = run_small_cellar("""
      06:00 temp P 80C; fill BBT beer; open C; start P
      06:02 unknown T
      06:03 close C
      06:04 open W
      """)
    expect result.exit_code == 1
    expect result.stdout.ends_with("""
      == Warnings ==
      2027-01-04 06:00 (line 2): P wasn't running, so this temperature counts for nothing
      2027-01-04 06:00 (line 5): P ran for 2m with no way out for the liquid
      2027-01-04 06:02 (line 6): caustic may have gone into BBT, which held beer
      2027-01-04 06:03 (line 7): P ran for 1m with no liquid to draw
      2027-01-04 06:04 (line 8): P is still running as the log ends

      == Flagged beer ==
      None.

      """)
  })
}

test "a flag says what the last wash lacked, and what's in doubt" with scenarios {
  with_example(() => {
    result = run_small_cellar("""
      05:00 open 1 D; start P; stop P; close 1
      06:00 open W; start P
      06:05 open C; close W; temp P 75C
      06:17 temp P 75C; open W; close C
      06:20 stop P; close W
      07:00 open 2; unknown C X U; start P
      07:10 stop P
      """)
    lack = "unwashed since transfer 1 (hot-caustic had 12m of its 20m at 70C); "
      + "unrinsed (caustic needs another 2m of rinsing)"
    expect result.stdout.ends_with("""
      transfer 2, 2027-01-04 07:00, for 10m
        caustic may have been pumped along with the beer
        went through P: {lack}
        went through main: {lack}
        may have gone through branch: unwashed

      """)
  })
}

test "routes show their doubts, and a cycle says why a section got no credit" with scenarios {
  with_example(() => {
    result = run_small_cellar("""
      06:00 open W D X; unknown E; start P
      06:05 stop P
      08:00 close X; unknown C; start P
      08:05 stop P; close W C D
      09:00 open 1; start P; open T
      09:10 stop P
      """)
    unrinsed = "unrinsed (caustic needs another 5m of rinsing)"
    stall = "(hot-caustic had 0s of its 20m at 70C)"
    expect result.stdout.starts_with("""
      == Transfers and cleaning cycles ==
      cycle 1, 2027-01-04 06:00, for 5m
        2027-01-04 06:00 water for 5m: mains -> P, main, branch? -> floor (unknown: E)
        P, main: flushed, now unwashed {stall}
        branch: no credit for a route in doubt, now unwashed
      cycle 2, 2027-01-04 08:00, for 5m
        2027-01-04 08:00 water + caustic for 5m: mains + lye? -> P, main -> floor (unknown: C)
        P, main: no credit for mixed liquids, now unwashed {stall}; {unrinsed}
      transfer 1, 2027-01-04 09:00, for 10m
        2027-01-04 09:00 beer for 0s: FV1 -> P? -> nowhere
        2027-01-04 09:00 beer for 10m: FV1 -> P, main -> BBT
        P, main: beer went through while it was unwashed {stall}; {unrinsed}

      """)
  })
}

test "the warnings say what was wrong with a route" with scenarios {
  with_example(() => {
    write_file("layout", "{small_cellar.layout_text}\nvalve bypass a b\nport dry\npump Q dry c")
    write_file("log", small_cellar.log_of("""
      06:00 open bypass W D; start P
      06:01 close bypass; start Q
      06:03 stop P Q; fill BBT water; close W D; open 1 T X; start P
      06:04 stop P
      """))
    report = run_command(arguments).stdout
    expect report.contains("transfer 1: dead end open to the beer while it was unwashed\n")
    expect report.contains("""
      == Warnings ==
      2027-01-04 06:00 (line 3): P ran for 1m while liquid may have been going from outlet back to intake
      2027-01-04 06:01 (line 5): P, Q ran for 2m while one of them had nothing to draw or no way out
      2027-01-04 06:03 (line 10): beer went into BBT, which held water
      """)
  })
}

test "a mistake is named with its file and line, and there's no report" with scenarios {
  with_example(() => {
    expect run_command("layout recipe x") == refusal("x: no such file or folder")
    write_file("log", "\n2027-01-04 06:00 stop P1")
    expect run_command(arguments) == refusal("log:2: 'P1' isn't running")
    write_file("log", "2027-01-04 06:00 open V9")
    expect run_command(arguments) == refusal("log:1: the layout has no valve named 'V9'")
    write_file("layout", "tank T cider")
    expect run_command(arguments) == refusal("layout:1: the recipe has no liquid named 'cider'")
    write_file("recipe", "")
    expect run_command(arguments) == refusal("recipe: the recipe needs a 'step' line")
    expect run_command("layout").exit_code == 2
  })
}

test "a log with bare CR line ends is refused, and not read as one comment" with scenarios {
  with_example(() => {
    write_file("log", "# January\n{example_log.utf8_lossy()}".replace("\n", "\r"))
    expect run_command(arguments) == refusal("log:1: each line has to end with LF or CR LF")
  })
}

test "a reader that goes away ends the tool with 141" with scenarios {
  with_example(() => {
    process = start_command(arguments)
    process.close_output()
    expect process.wait_for_exit(1m) == 141
  })
}

test "a branch that was open only between two lines of the log was never reached" with scenarios {
  with_example(() => {
    report = run_small_cellar("06:00 open W D X E; start P; close E\n06:05 stop P").stdout
    expect report.contains("""
      == Never reached by cleaning ==
      branch: no credit for a flow that took no time (1 time)
      """)
  })
}

test "a brief flow of caustic after the rinse is shown in its cycle" with scenarios {
  with_example(() => {
    time = each("06:05", "06:15")
    report = run_small_cellar("""
      06:00 open W D; start P
      06:05 stop P; close W
      {time} open C; start P; stop P
      """).stdout
    expect report.contains("  2027-01-04 {time} caustic for 0s: lye -> P, main -> floor\n")
  })
}

test "an unwashed section gives only its latest break, and none from before beer" with scenarios {
  with_example(() => {
    twice = "06:00 open W D; start P\n06:01 stop P\n07:00 start P\n07:01 stop P\n"
    expect run_small_cellar(twice + "07:31 start P\n07:33 stop P").stdout
      .contains("ends: unwashed (pre-rinse had 3m of its 5m; started over after a break of 59m,")
    expect run_small_cellar(twice + "07:32 start P\n07:33 stop P").stdout
      .contains("(pre-rinse had 1m of its 5m; started over after a break of 31m, limit 30m)\n")
    expect run_small_cellar(twice + "07:32 open 1; start P; close 1\n07:33 stop P").stdout
      .contains("ends: unwashed since transfer 1 (pre-rinse had 1m of its 5m)\n")
  })
}

test "a ball in something that isn't a tank is refused" with scenarios {
  with_example(() => {
    write_file("layout", "drain floor\nball top floor")
    expect run_command(arguments) == refusal("layout:2: the layout has no tank named 'floor'")
  })
}

test "a second hose on one port is refused" with scenarios {
  with_example(() => {
    write_file("layout", "tank BBT empty\ndrain floor\nport in out\npump P in out\nhose red blue")
    write_file("log", small_cellar.dated("06:00 connect red out floor\n06:05 connect blue out BBT"))
    expect run_command(arguments) == refusal("log:2: 'blue' can't go on 'out', which is in use")
  })
}
