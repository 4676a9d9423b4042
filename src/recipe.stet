// The brewery's washing recipe: its liquids, its steps and its time limits.
import ./lines { Line, Mistake }
import ./units { Celsius }

pub type LiquidKind =
  | beer
  | rinse
  | chemical(rinse_time: Duration)  // The time is 0s for one that may be left in the pipe.

pub data Liquid { name: Text, kind: LiquidKind }

pub fn Liquid.rinse_time(self) -> Duration {
  if @kind is :chemical(time) { time } else { 0s }
}

pub type StepTime = Duration where it > 0s
pub data Step { name: Text, liquid: Liquid, time: StepTime, min_celsius: Celsius? }
pub type Steps = List<Step> where it.size > 0

pub data Recipe {
  liquids: List<Liquid>,  // Beer is always among them.
  steps: Steps,
  hold: Duration,   // How long a washed section may stand before beer goes through it.
  pause: Duration,  // The longest break within one wash or one transfer.
}

pub fn Recipe.liquid(self, line: Line, name: Str) -> Liquid { read_liquid(@liquids, line, name) }

fn read_liquid(liquids: [Liquid], line: Line, name: Str) -> Liquid {
  liquids.first_where(liquid => liquid.name == name)
    else fail line.mistake("the recipe has no liquid named '{name}'")
}

const forms = "expected 'rinse LIQUID', 'chemical LIQUID rinse TIME', 'chemical LIQUID no-rinse', "
  + "'step NAME LIQUID TIME [TEMPERATURE]', 'hold TIME' or 'pause TIME'"

pub fn parse(text: Str) -> Recipe {
  var liquids: List<Liquid> = [Liquid { name: "beer", kind: :beer }]
  var steps = List<Step>()
  var hold: Duration? = none
  var pause: Duration? = none
  for line in lines.split(text) {
    match line.words {
      ["rinse", name] => add_liquid(edit liquids, line, name, :rinse)
      ["chemical", name, "no-rinse"] => add_liquid(edit liquids, line, name, :chemical(0s))
      ["chemical", name, "rinse", time] => {
        add_liquid(edit liquids, line, name, :chemical(units.read_duration(line, time)))
      }
      ["step", name, liquid, time] => steps.push(read_step(liquids, line, name, liquid, time, none))
      ["step", name, liquid, time, heat] => {
        steps.push(read_step(liquids, line, name, liquid, time, units.read_celsius(line, heat)))
      }
      ["hold", time] => set_once(edit hold, line, time)
      ["pause", time] => set_once(edit pause, line, time)
      else => fail line.mistake(forms)
    }
  }

  Recipe {
    liquids,
    steps: Steps.of(steps) else fail missing("step"),
    hold: hold else fail missing("hold"),
    pause: pause else fail missing("pause"),
  }
}

fn missing(keyword: Str) -> Mistake {
  Mistake { line: none, message: "the recipe needs a '{keyword}' line" }
}

fn add_liquid(edit liquids: List<Liquid>, line: Line, name: Str, kind: LiquidKind) {
  if liquids.any(liquid => liquid.name == name) {
    fail line.mistake("there's already a liquid named '{name}'")
  }

  liquids.push(Liquid { name, kind })
}

fn read_step(
  liquids: [Liquid],
  line: Line,
  name: Str,
  liquid_name: Str,
  time: Str,
  min_celsius: Celsius?,
) -> Step {
  liquid = read_liquid(liquids, line, liquid_name)
  if liquid.kind is :beer { fail line.mistake("a step can't wash with beer") }
  Step { name, liquid, time: units.read_duration(line, time), min_celsius }
}

fn set_once(edit limit: Duration?, line: Line, time: Str) {
  if limit is not none {
    fail line.mistake("there's already a '{line.words[0]}' line")
  }

  limit = units.read_duration(line, time)
}
