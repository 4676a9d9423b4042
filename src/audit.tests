import ./hygiene { Fault }
import ./small_cellar

// Describes each flag. ? marks beer that only may have gone through, and brackets a dead end.
fn flags_of(text: Str, hold: Str = "48h", more_layout: Str = "") -> List<Text> {
  given = small_cellar.with_log(text, more_layout, small_cellar.recipe_text.replace("48h", hold))
  given.audited().flags.map(flag => match flag.hazard {
    :mixed(liquid) => "mixed with {liquid.name}"
    :unclean(visit) => {
      name = given.layout.parts[visit.section].name
      faults = visit.condition.faults.map(fault_name).join(" ")
      match visit.reach {
        :through => "{name} {faults}"
        :maybe => "{name}? {faults}"
        :dead_end => "[{name}] {faults}"
      }
    }
  })
}

fn fault_name(fault: Fault) -> Text {
  match fault {
    :unwashed => "unwashed"
    :unrinsed(_) => "unrinsed"
    :stood(_) => "stood"
  }
}

// Washes the pump and the main line, and whatever else these events open up, until 06:30.
fn wash(before: Str = "close X") -> Text {
  """
    06:00 {before}; open W D; start P
    06:05 open C; close W; temp P 72C
    06:25 temp P 71C; open W; close C
    06:30 stop P; close W D X E

    """
}

const by_main = "07:00 open 1 T; start P\n07:20 stop P; close 1 T\n"
const by_branch = "07:00 open 1 X U; start P\n07:20 stop P; close 1 X U\n"

test "beer through washed pipes isn't flagged" {
  expect flags_of(wash() + by_main) == []
  expect flags_of(wash("open X E") + by_branch) == []
}

test "beer through pipes that were never washed is flagged" {
  expect flags_of(by_main) == ["P unwashed", "main unwashed"]
  expect flags_of(wash() + by_branch) == ["branch unwashed"]
}

test "a dead end gets no credit from the wash, and keeps its caustic" {
  expect flags_of(wash("open X") + by_branch) == ["branch unwashed unrinsed"]
}

test "an unknown valve gives no credit, and lets beer through" {
  expect flags_of(wash("open X; unknown E") + by_branch) == ["branch unwashed unrinsed"]
  expect flags_of(wash() + "07:00 unknown X U\n" + by_main) == ["branch? unwashed"]
}

test "beer past the mouth of an unwashed branch isn't flagged, but does dirty it" {
  expect flags_of(wash() + "07:00 open X\n" + by_main) == []
  second = wash().replace("06:", "08:") + by_branch.replace("07:", "09:")
  expect flags_of(wash("open X E") + "07:00 open X\n" + by_main + "07:20 close X\n" + second)
    == ["branch unwashed"]
}

test "beer past the mouth of a branch is flagged only if that's unrinsed" {
  beside = "07:00 {each("open", "unknown")} X\n" + by_main
  expect flags_of(wash("open X") + beside) == ["[branch] unwashed unrinsed"]
  expect flags_of(wash("open X") + by_main) == []
  expect flags_of(wash("open X E") + beside, hold: "29m") == ["P stood", "main stood"]

  splash = "06:40 open C X; start P; stop P; close C X\n"
  expect flags_of(wash("open X E") + splash + beside, more_layout: "pipe last c floor")
    == ["P unrinsed", "main unrinsed", "[branch] unrinsed", "last unrinsed"]
}

test "caustic after the wash leaves the pipes unrinsed" {
  expect flags_of(wash() + "06:40 open C D; start P; stop P; close C D\n" + by_main)
    == ["P unrinsed", "main unrinsed"]
}

test "the hold time runs until the beer first goes through" {
  expect flags_of(wash() + by_main, hold: "30m") == []
  expect flags_of(wash() + by_main, hold: "29m") == ["P stood", "main stood"]

  late = "07:00 open 1 T X; start P\n07:10 open U\n07:20 stop P"
  expect flags_of(wash("open X E") + late, hold: "35m") == ["branch stood"]
  expect flags_of(wash("open X E") + late.replace("open U", "unknown U"), hold: "45m")
    == ["branch? stood"]
}

test "a paused transfer isn't flagged for its own beer, but a second beer is" {
  expect flags_of(wash() + by_main + "07:30 open 1 T; start P; stop P") == []
  expect flags_of(wash() + by_main + "07:30 open 2 T; start P; stop P")
    == ["P unwashed", "main unwashed"]
}

test "caustic during a transfer's pause is noticed" {
  pause = "07:25 open C D; start P; stop P; close C D\n07:30 open 1 T; start P; stop P"
  expect flags_of(wash() + by_main + pause) == ["P unwashed unrinsed", "main unwashed unrinsed"]
}

test "a chemical that may have been drawn along with the beer is flagged" {
  expect flags_of(wash() + "07:00 unknown C\n" + by_main) == ["mixed with caustic"]
}

test "a pump's temperature says nothing of another line that shares its supply" {
  second_line = "pump Q a f\npipe other f floor"
  readings = each("temp P 75C; temp Q 40C", "temp Q 40C; temp P 75C", "temp P 75C")
  washed = """
    06:00 open W D; start P Q
    06:05 open C; close W; {readings}
    06:25 {each(readings, "temp P 75C; temp Q 40C")}; open W; close C
    06:30 stop P Q; close W D

    """
  expect flags_of(washed + "07:00 open 1; start Q\n07:20 stop Q", more_layout: second_line)
    == ["Q unwashed", "other unwashed"]
  expect flags_of(washed + by_main, more_layout: second_line) == []
}

test "a reading counts along pumps in series, but not for a leg that leaves between them" {
  booster = "valve V c f\npump Q f g\npipe other g floor"
  washed = wash("open V X E; start Q").replace("temp P", "temp Q").replace("stop P", "stop P Q")
  beer = "07:00 open 1 X E; start P Q\n07:20 stop P Q"
  expect flags_of(washed + beer, more_layout: booster) == ["branch unwashed"]
  expect flags_of(washed.replace("temp Q", "temp P") + beer, more_layout: booster) == []
}

test "a cold reading counts against a line that an unknown valve may join to its pump" {
  second_line = "pump Q a f\npipe other f floor\nvalve cross f b"
  washed = wash("close X; start Q")
    .replace("\n06:25", "\n06:15 temp Q 40C\n06:25")
    .replace("stop P", "stop P Q; close cross")
  expect flags_of("05:00 close cross\n" + washed + by_main, more_layout: second_line) == []
  cross = each("open", "unknown")
  expect flags_of("05:00 {cross} cross\n" + washed + by_main, more_layout: second_line)
    == ["main unwashed"]
}

test "a transfer that goes on elsewhere doesn't excuse a branch in which its beer stood" {
  shut = each("close X U", "close U")
  left = wash("open X E") + "07:00 open 1 T X U; start P\n07:10 {shut}\n"
  expect flags_of(left + "07:40 open X U\n23:10 stop P", hold: "1h") == []
  expect flags_of(left + "{each("23:00", "07:41")} open X U\n23:10 stop P", hold: "1h")
    == ["branch unwashed"]
}

test "a flow that takes no time neither keeps a wash going nor restarts the hold time" {
  blip = "06:55 open W D; start P; stop P; close W D\n"
  expect flags_of(wash() + blip + by_main, hold: "29m") == ["P stood", "main stood"]

  unfinished = wash().replace("06:30", "06:25")
  rinse = "07:20 open W D; start P\n07:25 stop P; close W D\n"
  expect flags_of(unfinished + blip + rinse + by_main.replace("07:", "08:"))
    == ["P unwashed", "main unwashed"]
}

test "an unknown valve between two pumps doesn't hide that a blend gave way to one beer" {
  second_line = "pump Q FV2 f\npipe other f floor\nvalve cross f b"
  blend = "05:00 close cross\n" + wash() + "07:00 open 1 T cross; start P Q\n"
  really = flags_of(blend + "07:10 close cross\n07:20 stop P Q", more_layout: second_line)
  written = flags_of(blend + "07:10 unknown cross\n07:20 stop P Q", more_layout: second_line)
  expect really.has("main unwashed") and written.has("main? unwashed")
}

test "a tank that an unknown valve may have left dry doesn't show when other beer arrived" {
  earlier = "05:00 open 2 D; {each("close", "unknown")} T; start P; stop P; close 2 D T\n"
  log = earlier + wash() + "07:00 open 1 D; start P Q\n07:20 stop P Q"
  expect flags_of(log, hold: "40m", more_layout: "pump Q BBT c").has("main? stood")
}
