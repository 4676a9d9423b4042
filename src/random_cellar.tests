// Random cellars for tests: each has its own pipework and recipe, two pumps, three hoses, and a log
// of washes and transfers with slips in it.
import random { Rng }
import ./audit { Audit }
import ./histories { History }
import ./inputs { Inputs }
import ./log_lines { Line, line }
import ./washing_model { Recipe, Step }

pub data Part { kind: Text, name: Text, from: Text, to: Text }

pub data Cellar { recipe: Recipe, parts: List<Part>, log: List<Line> }

// Each cleaning liquid comes from a tank of the same name.
const cleaners: List<Text> = ["water", "caustic", "acid", "sanitizer"]
const supplies: List<Text> = cleaners + ["FV1", "FV2"]
pub const tanks: List<Text> = supplies + ["buffer"]
pub const hoses: List<Text> = ["H1", "H2", "H3"]
const joints: List<Text> = ["a", "b", "c", "d", "e", "f", "g", "h"]

// Q draws on the buffer tank. `coupling` has no fixed part, so it can join two hoses.
const backbone = "pump P a b;pipe one b c;pipe two c d;valve D d floor;valve T d buffer;"
  + "valve S buffer e;pump Q e f;pipe three f g;valve E g floor"

// A ball is a part that's named for its tank. U sprays the buffer from P, and the rest follow Q.
const spray_lines = "ball buffer top buffer;ball caustic crown caustic;ball FV2 rose FV2;"
  + "valve U d top;valve R g top;valve X g crown;valve Y g rose"

pub fn first_contents(tank: Str) -> List<Text> {
  if tank == "buffer" { [] } else if tank.starts_with("FV") { ["beer"] } else { [tank] }
}

pub fn pick(edit rng: Rng, names: [Text]) -> Text { names[rng.below(names.size)] }

pub fn Cellar.names_of(self, kind: Str) -> List<Text> {
  @parts.filter(part => part.kind == kind).map(part => part.name)
}

// Half are recipes that a brewery might have, and the rest are any steps at all.
fn random_recipe(edit rng: Rng) -> Recipe {
  liquids: List<Text> = match rng.below(6) {
    0 => ["water", "caustic", "water", "acid", "water"]
    1 => ["caustic", "water", "sanitizer"]
    2 => ["caustic", "water", "acid", "water", "sanitizer"]
    else => List.filled_by(1 + rng.below(4), _ => pick(edit rng, cleaners))
  }

  Recipe {
    chemicals: [("caustic", 1 + rng.below(4)), ("acid", 1 + rng.below(3)), ("sanitizer", 0)],
    steps: liquids.map(liquid => {
      celsius: Int? = if rng.below(3) == 0 { 60 + 10 * rng.below(2) } else { none }
      Step { liquid, minutes: 1 + rng.below(3), celsius }
    }),
    hold: 4 + rng.below(8),
    pause: 1 + rng.below(5),
  }
}

// Joins the backbone up at random, which gives it branches, loops, bypasses and pumps in series.
fn random_parts(edit rng: Rng, leg_count: Int = 4) -> List<Part> {
  var parts = supplies.map(tank => Part { kind: "valve", name: "{tank}-out", from: tank, to: "a" })
  parts += parts_in(backbone)
  for n in 0..leg_count {
    from = pick(edit rng, joints)
    to = pick(edit rng, joints + ["buffer", "floor", "floor", "caustic"])
    parts.push(Part { kind: "pipe", name: "leg{n}", from, to: "end{n}" })
    parts.push(Part { kind: "valve", name: "V{n}", from: "end{n}", to })
  }

  parts
}

fn parts_in(statements: Str) -> List<Part> {
  statements.split(';').map(statement => {
    [kind, name, from, to] = statement.words().list() else panic("it has four words")
    Part { kind, name, from, to }
  })
}

fn readings(edit rng: Rng, pumps: [Text], step: Step) -> List<Line> {
  celsius = step.celsius else return []
  pumps.map(pump => line("temp {pump} {celsius + rng.below(2)}C"))
}

// A wash by the recipe, and perhaps a transfer, which go out by a valve or by hoses. Q may run
// after P, or beside it on the same supply.
fn routine(edit rng: Rng, recipe: Recipe) -> List<Line> {
  (setup, teardown): (List<Text>, List<Text>) = match rng.below(5) {
    0 => (["connect H1 d floor"], ["disconnect H1"])
    1 => (["connect H1 d coupling", "connect H2 floor coupling"], ["disconnect H2"])
    2 => (["connect H3 d e", "open E", "start Q"], ["stop Q", "close E", "disconnect H3"])
    3 => (["connect H3 a e", "open D E", "start Q"], ["stop Q", "close D E", "disconnect H3"])
    else => (["open D"], ["close D"])
  }

  measured: List<Text> = if setup.has("start Q") and rng.below(3) > 0 { ["P", "Q"] } else { ["P"] }
  var lines = setup.map(text => line(text)) + [line("start P")]
  for step in recipe.steps {
    lines.push(line("open {step.liquid}-out"))
    lines += readings(edit rng, measured, step)
    lines[lines.size - 1].minutes = step.minutes + rng.below(2)
    lines += readings(edit rng, measured, step)
    lines.push(line("close {step.liquid}-out"))
  }

  lines.push(line("stop P", rng.below(7)))
  if rng.below(4) > 0 {
    tank = pick(edit rng, ["FV1", "FV2"])
    lines += [line("open {tank}-out"), line("start P", 2), line("stop P"), line("close {tank}-out")]
  }

  lines + teardown.map(text => line(text))
}

// A wash of the buffer tank, by passing through or by recirculating, and then perhaps beer.
fn tank_routine(edit rng: Rng, recipe: Recipe) -> List<Line> {
  is_passing = rng.below(3) > 0
  valves = if is_passing { "S U {pick(edit rng, ["E", "E", "E", "E", "X", "E Y"])}" } else { "S R" }
  pumps = if is_passing { ["P", "Q"] } else { ["Q", "Q"] }
  var lines = [line("open {valves}")] + pumps.map(pump => line("start {pump}"))
  if rng.below(3) > 0 { lines.insert(0, line("empty buffer")) }
  measured: List<Text> = if is_passing and rng.below(2) == 0 { ["P", "Q"] } else { ["Q"] }
  for step in recipe.steps {
    lines.push(
      line(if is_passing { "open {step.liquid}-out" } else { "fill buffer {step.liquid}" })
    )
    lines += readings(edit rng, measured, step)
    lines[lines.size - 1].minutes = step.minutes + rng.below(2)
    lines += readings(edit rng, measured, step)
    lines.push(line(if is_passing { "close {step.liquid}-out" } else { "empty buffer" }))
  }

  lines += [line("stop P", rng.below(2)), line("stop Q"), line("close {valves}", rng.below(5))]
  if rng.below(5) == 0 { return lines + [line("fill buffer beer")] }
  if rng.below(5) == 0 { return lines }
  lines + to_buffer(edit rng, ["FV1", "FV2"])
}

fn to_buffer(edit rng: Rng, sources: [Text]) -> List<Line> {
  route = "{pick(edit rng, sources)}-out {pick(edit rng, ["T", "T", "U"])}"
  [line("open {route}"), line("start P", 2), line("stop P"), line("close {route}")]
}

// More for the buffer tank, which is mostly beer, and may come after the hold time. Q may draw on
// the tank before that or meanwhile, to the floor, to another tank or back to its own ball.
fn top_ups(edit rng: Rng) -> List<Line> {
  var lines = List<Line>()
  for _ in 0..rng.below(4) {
    lines.push(line(if rng.below(8) == 0 { "empty buffer" } else { "close D" }, rng.below(12)))
    var more = to_buffer(edit rng, if rng.below(6) == 0 { cleaners } else { ["FV1", "FV2"] })
    if rng.below(4) == 0 {
      route = "S {pick(edit rng, ["E", "Y", "R"])}"
      var drawing: List<Line> = [line("open {route}"), line("start Q", 1)]
      if rng.below(2) == 0 { drawing += [line("open D", 1), line("close D")] }
      drawing += [line("stop Q"), line("close {route}", rng.below(2))]
      at = 2 * rng.below(2)
      more = more[..at] + drawing + more[at..]
    }

    lines += more
  }

  lines
}

fn random_slip(edit rng: Rng, valves: [Text], has_doubt: Bool) -> Text {
  pump = pick(edit rng, ["P", "Q"])
  hose = pick(edit rng, hoses)
  hose_ends = joints + ["coupling", "buffer", "floor", "water"]
  match rng.below(if has_doubt { 16 } else { 12 }) {
    0..=2 => "open {pick(edit rng, valves)}"
    3 | 4 => "close {pick(edit rng, valves)}"
    5 | 6 => "connect {hose} {pick(edit rng, joints)} {pick(edit rng, hose_ends)}"
    7 => "disconnect {hose}"
    8 => "{pick(edit rng, ["start", "stop"])} {pump}"
    9 => "temp {pump} {pick(edit rng, ["59C", "69C", "80C"])}"
    10 => "fill {pick(edit rng, ["buffer", "FV1"])} {pick(edit rng, cleaners + ["beer"])}"
    11 => "empty {pick(edit rng, tanks)}"
    else => "unknown {pick(edit rng, valves)}"
  }
}

// Leaves out the lines that the program would refuse, such as starting a running pump.
fn possible_lines(planned: [Line]) -> List<Line> {
  var log = List<Line>(), running = Set<Text>(), hose_ends = Map<Text, List<Text>>()
  for next in planned {
    name = next.operands[0]
    match next.verb {
      "start" => if not running.add(name) { continue }
      "stop" => if not running.swap_remove(name) { continue }
      "disconnect" => if hose_ends.swap_remove(name) is none { continue }
      "connect" => {
        ends = next.operands[1..]
        taken = hose_ends.values().flat_map(places => places)
        is_full = ends.any(end => joints.has(end) and taken.has(end))
          or (ends.has("coupling") and taken.count(end => end == "coupling") == 2)
        if is_full or ends[0] == ends[1] or hose_ends.has(name) { continue }
        hose_ends[name] = ends
      }
      else => {}
    }

    log.push(next)
  }

  log
}

// With `has_doubt`, some valves are logged as unknown, and the first line leaves others out.
pub fn generate(
  edit rng: Rng,
  has_doubt: Bool,
  has_balls: Bool = false,
  has_top_ups: Bool = false,
) -> Cellar {
  var cellar = Cellar { recipe: random_recipe(edit rng), parts: random_parts(edit rng), log: [] }
  if has_balls { cellar.parts += parts_in(spray_lines) }
  valves = cellar.names_of("valve")
  listed = valves.filter(valve => not has_doubt or valve.ends_with("-out") or rng.below(8) > 0)
  var planned: List<Line> = [Line { verb: "close", operands: listed }]
  odds = 4 + rng.below(30)
  for _ in 0..1 + rng.below(3) {
    lines = if has_balls and rng.below(4) > 0 {
      tank_routine(edit rng, cellar.recipe) + if has_top_ups { top_ups(edit rng) } else { [] }
    } else {
      routine(edit rng, cellar.recipe)
    }

    for next in lines {
      if rng.below(2 * odds) > 0 { planned.push(next) }
      if rng.below(2 * odds) == 0 { planned[planned.size - 1].minutes = rng.below(10) }
      if rng.below(odds) == 0 {
        planned.push(line(random_slip(edit rng, valves, has_doubt), rng.below(3)))
      }
    }
  }

  cellar.log = possible_lines(planned) + [line("close D")]  // The log ends at its last line.
  cellar
}

const hot_wash = Recipe {
  chemicals: [("caustic", 2), ("acid", 1), ("sanitizer", 0)],
  steps: [
    Step { liquid: "water", minutes: 1 },
    Step { liquid: "caustic", minutes: 2, celsius: 70 },
    Step { liquid: "water", minutes: 2 },
  ],
  hold: 8,
  pause: 4,
}

// That wash and a transfer, by valves alone. A number is a wait in minutes.
const nonstop_routine = "open D;open water-out;1;open caustic-out;close water-out;temp P 75C;2;"
  + "temp P 75C;open water-out;close caustic-out;3;close water-out;4;open FV1-out;1;close FV1-out;"

fn nonstop_slip(edit rng: Rng, valves: [Text]) -> Text {
  match rng.below(10) {
    0..=3 => "unknown {pick(edit rng, valves)}"
    4 | 5 => "open {pick(edit rng, valves)}"
    6 => "close {pick(edit rng, valves)}"
    7 => "fill buffer {pick(edit rng, ["water", "caustic", "beer"])}"
    8 => "temp Q {pick(edit rng, ["60C", "80C"])}"
    else => "{rng.below(7)}"
  }
}

// A cellar whose pumps run from the start of the log to its end, and whose valves are often logged
// as unknown meanwhile. The log may stop partway through a wash.
pub fn nonstop(edit rng: Rng) -> Cellar {
  var cellar = Cellar { recipe: hot_wash, parts: random_parts(edit rng, leg_count: 5), log: [] }
  valves = cellar.names_of("valve")
  in_use = valves.filter(valve => valve is not "acid-out" | "sanitizer-out" | "FV2-out" | "T")
  pumps = pick(edit rng, ["P", "P Q"])
  var actions: List<Text> = ["close {valves.join(" ")}", "start {pumps}"]
  steps = nonstop_routine.repeat(2).split(';').list()
  for step in steps[..12 + rng.below(steps.size - 12)] {
    actions.push(step)
    if rng.below(6) == 0 { actions.push(nonstop_slip(edit rng, in_use)) }
  }

  for action in actions + ["stop {pumps}"] {
    match action.to_int() {
      some(minutes) => cellar.log[cellar.log.size - 1].minutes += minutes
      none => cellar.log.push(line(action))
    }
  }

  cellar
}

// Any pipework between the pumps and the checked tanks, so that flows often meet in a tank, and go
// through one in odd ways.
fn tangled_parts(edit rng: Rng, pumps: [Part]) -> List<Part> {
  checked: List<Text> = ["buffer", "buffer", "FV2", "caustic"]
  ends = checked + ["top", "top", "top", "rose", "crown", "floor", "floor"]
  var spans: List<(Text, Text)> = [("water", "a")]
  for pump in pumps {
    for _ in 0..2 {
      spans.push((pick(edit rng, checked + ["water", "FV1"]), pump.from))
      spans.push((pump.to, pick(edit rng, ends)))
    }
  }

  for _ in 0..rng.below(7) {
    spans.push((pick(edit rng, joints), pick(edit rng, joints + ends)))
  }

  var parts = parts_in(spray_lines).filter(part => part.kind == "ball") + pumps
  for n, (from, to) in spans {
    parts.push(Part { kind: "pipe", name: "leg{n}", from, to: "end{n}" })
    parts.push(Part { kind: "valve", name: "V{n}", from: "end{n}", to })
  }

  parts
}

const one_rinse = Recipe {
  chemicals: [("caustic", 2), ("acid", 1), ("sanitizer", 0)],
  steps: [Step { liquid: "water", minutes: 1 }],
  hold: 20,
  pause: 3,
}

// A cellar with such pipework, and a log with no plan.
pub fn tangle(edit rng: Rng, has_doubt: Bool, pump_count: Size = 2) -> Cellar {
  pumps = parts_in("pump P a b;pump Q e f;pump O g h")[..pump_count]
  var cellar = Cellar { recipe: one_rinse, parts: tangled_parts(edit rng, pumps), log: [] }
  valves = cellar.names_of("valve")
  verbs: List<Text> = ["open", "open", "close", "close"] + if has_doubt { ["unknown"] } else { [] }
  var planned = valves.map(valve => line("{pick(edit rng, verbs)} {valve}"))
  for _ in 0..5 + rng.below(25) {
    tank = pick(edit rng, ["buffer", "buffer", "FV2", "caustic"])
    text = match rng.below(10) {
      0..=3 => "{pick(edit rng, ["start", "start", "stop"])} {pumps[rng.below(pump_count)].name}"
      4..=7 => "{pick(edit rng, verbs)} {pick(edit rng, valves)}"
      8 => "empty {tank}"
      else => "fill {tank} {pick(edit rng, ["water", "caustic", "acid", "beer"])}"
    }

    planned.push(line(text, rng.below(3) * rng.below(3)))
  }

  cellar.log = possible_lines(planned) + [line("close V0")]
  cellar
}

// Water is pumped for a minute into a maze of pipes, which joins two checked tanks by any of their
// ends, and Q pumps it out. The buffer tank is empty, or filled with water.
pub fn rinsed_maze(edit rng: Rng) -> Cellar {
  var parts = parts_in(spray_lines).filter(part => part.kind == "ball")
    + parts_in("pipe in water a;pump P a b;pump Q e f;pipe out f floor")
  inner: List<Text> = ["b", "c", "d", "e", "g"]
  var ends: List<Text> = ["top", "buffer"]
  for _ in 0..3 + rng.below(7) {
    ends.push(pick(edit rng, inner + inner + ["f", "top", "buffer", "rose", "FV2"]))
  }

  for n, to in ends {
    from = pick(edit rng, inner + if n == 0 { ["f"] } else { [] })
    if from != to { parts.push(Part { kind: "pipe", name: "leg{n}", from, to }) }
  }

  first = pick(edit rng, ["empty buffer", "fill buffer water"])
  log: List<Line> = [line("empty FV2"), line(first), line("start P Q", 1), line("stop P Q")]
  Cellar { recipe: one_rinse, parts, log }
}

fn Cellar.layout_text(self) -> Text {
  var text = "drain floor\nport coupling {joints.join(" ")}\nhose {hoses.join(" ")}\n"
  for tank in tanks {
    text.add("tank {tank} {first_contents(tank).first() else "empty"}\n")
  }

  for part in @parts {
    name = if part.kind == "ball" { "" } else { part.name }
    text.add("{part.kind} {name} {part.from} {part.to}\n")
  }

  text
}

pub fn Cellar.inputs(self, more_layout: Str = "") -> Inputs {
  Inputs(@layout_text() + more_layout, @recipe.file_text(), log_lines.text_of(@log))
}

// Its histories are in the order of `section_names`.
pub fn Cellar.audited(self) -> Audit { @inputs().audited() }

pub fn Cellar.history_in(self, result: Audit, section: Str) -> read History {
  result.histories[@section_names().find(section) else panic("it's a section")]
}

pub fn Cellar.section_names(self) -> List<Text> {
  hoses + @parts.filter(part => part.kind != "valve").map(part => part.name)
}
