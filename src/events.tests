import ./inputs { Inputs }
import ./lines { Mistake }

fn read(text: Str) -> List<Event> {
  layout = "tank T beer\nport p\nvalve V T a\nvalve W T a\npump P a p\nhose H"
  Inputs(layout, "rinse water\nstep rinse water 5m\nhold 1h\npause 1m", text).log
}

test "each kind of event is read" {
  events = read("""
    2027-01-04 23:59 unknown V W
    2027-01-04 23:59 connect H p T
    2027-01-04 23:59:30 start P
    2027-01-05 00:01 temp P 71.5C
    2027-01-05 00:02 fill T water
    2027-01-05 00:02 empty T
    """)
  expect events.map(event => event.at - events[0].at) == [0s, 0s, 30s, 2m, 3m, 3m]
  expect events[0].action is :set_valves([_, _], :unknown)
  expect events[1].action is :connect(_, _)
  expect events[2].action is :start([_])
  expect events[3].action is :reading(_, celsius) and celsius == 71.5
  expect events[4].action is :fill(_, [liquid]) and liquid.name == "water"
  expect events[5].action is :fill(_, [])
}

test "a wrong event is refused, with its line" {
  wrong = each(
    "open",
    "shut V",
    "open V X",
    "open P",
    "start V",
    "connect H p",
    "connect H p p",
    "connect H p a",
    "connect P p T",
    "fill p water",
    "fill T lemonade",
    "temp P 71",
  )
  expect read("# Monday\n2027-01-04 06:00 {wrong}") fails Mistake { line: 2, .. }
}

test "a time has to be real, in whole seconds, and no earlier than the last" {
  wrong = each("2027-02-30 06:00", "2027-01-04 25:00", "2027-01-04 06:00:00.5", "2027-01-04 05:59")
  expect read("2027-01-04 06:00 open V\n{wrong} close V") fails Mistake { line: 2, .. }
}
