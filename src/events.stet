// The cellar log: what the staff did, and when.
import ./layout { Ends, Layout, PartId, PartKind, PlaceId }
import ./lines { Line }
import ./recipe { Liquid, Recipe }
import ./units { Celsius }

pub type Position = open | closed | unknown

pub type Action =
  | set_valves(List<PartId>, Position)
  | start(List<PartId>)
  | stop(List<PartId>)
  | connect(PartId, Ends)
  | disconnect(PartId)
  | fill(PlaceId, List<Liquid>)  // With no liquids, the tank is emptied.
  | reading(PartId, Celsius)     // The return temperature of the circuit that this pump drives.

pub data Event { line: Int, at: Moment, action: Action }

const forms = "expected a date, a time, and then 'open VALVE...', 'close VALVE...', "
  + "'unknown VALVE...', 'start PUMP...', 'stop PUMP...', 'connect HOSE END END', "
  + "'disconnect HOSE', 'fill TANK LIQUID', 'empty TANK' or 'temp PUMP TEMPERATURE'"

// Returns the events, whose times never go backwards.
pub fn parse(text: Str, layout: Layout, recipe: Recipe) -> List<Event> {
  // No statement is skipped: each one becomes an event, or the whole log is refused.
  claim if succeeds {
    result.map(event => event.line) == lines.split(text).map(line => line.number)
  }

  claim if succeeds {
    every i in 1..result.size { result[i - 1].at <= result[i].at }
  }

  var events = List<Event>()
  for line in lines.split(text) {
    [date, time, _, _, ..] = line.words else fail line.mistake(forms)
    at = units.read_moment(line, date, time)
    if events.last() is some(previous) and at < previous.at {
      fail line.mistake("this time is earlier than the one on line {previous.line}")
    }

    events.push(Event { line: line.number, at, action: read_action(line, layout, recipe) })
  }

  events
}

fn read_action(line: Line, layout: Layout, recipe: Recipe) -> Action {
  match line.words[2..] {
    ["open", ..] => :set_valves(read_parts(line, layout, :valve), :open)
    ["close", ..] => :set_valves(read_parts(line, layout, :valve), :closed)
    ["unknown", ..] => :set_valves(read_parts(line, layout, :valve), :unknown)
    ["start", ..] => :start(read_parts(line, layout, :pump))
    ["stop", ..] => :stop(read_parts(line, layout, :pump))
    ["connect", hose, from, to] => {
      ends = Ends { from: read_hose_end(line, layout, from), to: read_hose_end(line, layout, to) }
      if from == to { fail line.mistake("both ends of '{hose}' are at '{from}'") }
      :connect(read_part(line, layout, :hose, hose), ends)
    }
    ["disconnect", hose] => :disconnect(read_part(line, layout, :hose, hose))
    ["fill", tank, liquid] => :fill(read_tank(line, layout, tank), [recipe.liquid(line, liquid)])
    ["empty", tank] => :fill(read_tank(line, layout, tank), [])
    ["temp", pump, celsius] => {
      :reading(read_part(line, layout, :pump, pump), units.read_celsius(line, celsius))
    }
    else => fail line.mistake(forms)
  }
}

// Reads all the names that follow the date, the time and the verb.
fn read_parts(line: Line, layout: Layout, kind: PartKind) -> List<PartId> {
  line.words[3..].map(name => read_part(line, layout, kind, name))
}

fn read_part(line: Line, layout: Layout, kind: PartKind, name: Str) -> PartId {
  if layout.find_part(name) is some(id) and layout.parts[id].kind == kind { return id }
  fail line.mistake("the layout has no {kind.name} named '{name}'")
}

fn read_tank(line: Line, layout: Layout, name: Str) -> PlaceId {
  if layout.find_place(name) is some(id) and layout.places[id].kind is :tank(_) { return id }
  fail line.mistake("the layout has no tank named '{name}'")
}

fn read_hose_end(line: Line, layout: Layout, name: Str) -> PlaceId {
  if layout.find_place(name) is some(id) and layout.places[id].kind is not :junction { return id }
  fail line.mistake("the layout has no port, tank or drain named '{name}'")
}
