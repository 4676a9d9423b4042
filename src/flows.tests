import ./inputs { Inputs }
import ./layout { Layout }

const recipe_text = "rinse water\nstep rinse water 5m\nhold 1h\npause 1m"

// Describes each flow after these events. ? marks a doubt, and brackets a dead end.
fn flows_after(layout_text: Str, actions: [Str]) -> List<Text> {
  log = actions.map(action => "2027-01-04 06:00 {action}").join("\n")
  given = Inputs("tank mains water\ntank FV beer\ndrain floor\n{layout_text}", recipe_text, log)
  layout = given.layout
  trace(given.last_cellar()).map(flow => {
    sections = flow.sections.map(reached => {
      name = layout.parts[reached.section].name
      match reached.reach {
        :through => "{name}"
        :maybe => "{name}?"
        :dead_end => "[{name}]"
      }
    })

    var words = names(layout, flow.sources) + sections + names(layout, flow.destinations)
    if flow.trouble is some(trouble) { words.push("!{trouble.name}") }
    words.join(" ")
  })
}

fn names(layout: Layout, ends: [Terminal]) -> List<Text> {
  ends.map(end => layout.places[end.vessel].name + (if end.is_in_doubt { "?" } else { "" }))
}

const tee = """
  valve W mains a
  valve B FV a
  pump P a b
  pipe main b c
  valve D c floor
  pipe branch c d
  valve E d floor
  """

test "a branch is a dead end until its far end is known to be open" {
  expect flows_after(tee, ["open W D", "close B E"]) == []
  expect flows_after(tee, ["open W D", "close B E", "start P"]) == ["mains P main [branch] floor"]
  expect flows_after(tee, ["open W D", "close B", "start P"]) == ["mains P main branch? floor"]
  expect flows_after(tee, ["open W D E", "close B", "start P"]) == ["mains P main branch floor"]
}

test "an unknown valve at either end puts the whole route in doubt" {
  expect flows_after(tee, ["open D", "close B E", "start P"]) == ["mains? P? main? [branch] floor"]
  expect flows_after(tee, ["open W", "close B E", "start P"]) == ["mains P? main? [branch] floor?"]
}

test "an unknown valve may let in a second liquid" {
  expect flows_after(tee, ["open W D", "close E", "start P"]) == ["mains FV? P main [branch] floor"]
}

test "a pump with nothing to draw, or no way out, is in trouble" {
  expect flows_after(tee, ["open D", "close W B E", "start P"]) == ["floor !no_source"]
  expect flows_after(tee, ["open W D", "close B E", "empty mains", "start P"])
    == ["floor !no_source"]
  expect flows_after(tee, ["open W", "close B D E", "start P"])
    == ["mains P? [main] [branch] !no_way_out"]
}

test "a bypass that may be open lets the pump churn, so nothing is certain" {
  bypassed = "pump P a b\npipe in mains a\npipe out b floor\nvalve X a b"
  expect flows_after(bypassed, ["close X", "start P"]) == ["mains in P out floor"]
  expect flows_after(bypassed, ["start P"]) == ["mains in? P? out? mains? floor !short_circuit"]
}

test "pumps in series make one flow, and a stopped pump blocks it" {
  series = "pump P mains a\npipe one a b\npump Q b c\npipe two c floor"
  expect flows_after(series, ["start Q P"]) == ["mains P one Q two floor"]
  expect flows_after(series, ["start P"]) == ["mains P? [one] !no_way_out"]
}

test "a pump with no feed of its own can't vouch for its outlet" {
  pair = "port dry\npump P mains a\npump Q dry b\npipe leg b a\npipe out a floor"
  expect flows_after(pair, ["start P Q"]) == ["mains P? out? leg? Q? floor !no_route"]
}

test "pumps that only an unknown valve joins get no credit" {
  pair = "pump P mains a\npipe one a floor\npump Q mains b\npipe two b floor\nvalve X a b"
  expect flows_after(pair, ["open X", "start P Q"]) == ["mains P Q one two floor"]
  expect flows_after(pair, ["start P Q"]) == ["mains P? Q? one? two? floor"]
}

test "two flows into one drain stay apart" {
  both = "pump P mains a\npipe one a floor\npump Q FV b\npipe two b floor"
  expect flows_after(both, ["start P Q"]) == ["mains P one floor", "FV Q two floor"]
}

test "liquid can go round through a tank" {
  expect flows_after("pump P mains a\npipe loop a mains", ["start P"]) == ["mains P loop mains"]
}

test "hoses make a route only while they're connected" {
  portable = "port in out link\npump P in out\nhose H I J"
  hooked_up = ["connect H FV in", "connect I link out", "connect J link floor", "start P"]
  expect flows_after(portable, hooked_up) == ["FV H P I J floor"]
  expect flows_after(portable, hooked_up + ["disconnect J"]) == ["FV H? P? [I] !no_way_out"]
}

test "liquid enters a tank by its ball, and is never drawn out that way" {
  sprayer = "ball top FV\nport in out\npump P in out\nhose H I"
  expect flows_after(sprayer, ["connect H mains in", "connect I out top", "start P"])
    == ["mains H P I [FV] FV"]
  expect flows_after(sprayer, ["connect H top in", "connect I out floor", "start P"])
    == ["floor !no_source"]
}

const sprayed = """
  tank T empty
  ball top T
  valve W mains a
  pump S a b
  valve V b top
  valve X T c
  pump R c d
  valve D d floor
  """

test "liquid passes through a tank that's sprayed while it's drained" {
  all_open = "open W V X D"
  expect flows_after(sprayed, [all_open, "start R S"]) == ["mains S T R floor"]
  expect flows_after(sprayed, [all_open, "start S"]) == ["mains S [T] T"]
  expect flows_after(sprayed, [all_open, "close D", "start S R"]) == ["mains S? T? R? !no_way_out"]
  expect flows_after(sprayed.replace("b top", "b T"), [all_open, "start S R"])
    == ["mains S [T] T", "floor !no_source"]
  expect flows_after(sprayed, [all_open, "fill T water", "start S R"])
    == ["mains S [T] T", "T R floor"]
  expect flows_after(sprayed, [all_open, "fill mains beer", "start S R"])
    == ["mains S T T", "floor !no_source"]
}

test "if an unknown valve decides whether liquid passes through a tank, nothing is certain" {
  doubt = each("V", "X")
  expect flows_after(sprayed, ["open W V X D", "unknown {doubt}", "start S R"])
    == ["mains S? T? R? floor T?"]
  expect flows_after("{sprayed}\nvalve Y b floor", ["open W V X D", "start S R"])
    == ["mains S T R floor"]
}

test "a tank that's passed through is like a pipe" {
  washing = ["open W V X D", "start S R"]
  expect flows_after("{sprayed}\nport cap\npipe leg T cap", washing) == ["mains S T [leg] R floor"]
  expect flows_after("{sprayed}\npipe side b T", washing) == ["mains S side T R floor"]
  expect flows_after("{sprayed}\npipe back d T", washing)
    == ["mains S? T? back? R? floor !short_circuit"]
}

test "the return pump draws nothing from a tank that's only open to the supply's outlet" {
  expect flows_after("{sprayed}\npipe side b FV", ["open W V X D", "start S R"])
    == ["mains S side T R FV floor"]
}

test "beer that joins the return line doesn't go through the tank" {
  expect flows_after("{sprayed}\npipe side FV c", ["open W V X D", "start S R"])
    == ["mains FV side R S [T] FV floor"]
}

test "liquid can pass through one tank after another" {
  second = "tank U empty\nball crown U\npipe link d crown\npump Q U floor"
  expect flows_after("{sprayed}\n{second}", ["open W V X", "close D", "start Q R S"])
    == ["mains S T R link U Q floor"]
}

test "no route leaves a tank by its ball, so the legs to one that can't be drained are dead ends" {
  header = """
    tank T empty
    ball top T
    pump S mains near
    pipe inlet near T
    pipe header near far
    pipe riser far top
    valve X T far-end
    pipe loop far far-end
    pump R far-end floor
    """
  expect flows_after(header, ["close X", "start S R"])[0]
      .words()
      .filter(word => word.has('['))
      .sorted()
    == ["[T]", "[inlet]", "[riser]"]
  expect flows_after(header, ["start S R"])[0].words().filter(word => word.has('?')).sorted()
    == ["T?", "inlet?", "riser?"]
  expect not flows_after(header, ["open X", "start S R"])[0].has('[')
}
