// The pipe layout: places, and the parts that join them.
import ./lines { Line, Mistake }
import ./recipe { Liquid, Recipe }

pub type PlaceId = index of Layout.places
pub type PartId = index of Layout.parts

pub type PlaceKind =
  | junction
  | port                // A junction that takes a hose, and is capped when it has none.
  | tank(List<Liquid>)  // It holds these when the log begins.
  | drain
  | ball(PlaceId)  // A spray ball, by which liquid enters this tank and is never drawn out.

// A tank with a ball is checked, and has a section.
pub data Place { name: Text, kind: PlaceKind, fixed_parts: List<PartId>, section: PartId? = none }

// A route starts or ends at a vessel, unless that's a checked tank which liquid passes through.
pub fn Place.is_vessel(self) -> Bool { @kind is :tank(_) | :drain | :ball(_) }

// The part that's a tank is the inside of a checked one, which leads from its ball to its place.
pub type PartKind = pipe | hose | pump | valve | tank

// The order matters only for a pump or a tank.
pub data Ends { from: PlaceId, to: PlaceId }

// A hose has no ends here, since the log says where it's connected.
pub data Part { name: Text, kind: PartKind, ends: Ends? }

// A section is a part that has a history, and has to be washed.
pub fn Part.is_section(self) -> Bool { @kind is not :valve }

// A tank with a ball. It's both a place, which holds liquid, and a section, which has a history.
pub data CheckedTank { place: PlaceId, section: PartId }

pub type Layout {
  pub readonly places: List<Place> = [],
  pub readonly parts: List<Part> = [],

  // Testing this only ever saves time, by skipping a search that would find no checked tank.
  pub readonly has_balls: Bool = false,
  place_ids: Map<Text, PlaceId> = Map(),
  part_ids: Map<Text, PartId> = Map(),
}
  claim every place in @places {
    if place.section is some(id) { @parts.get(Int(id))?.kind == :tank }
  }

pub fn Layout.find_place(self, name: Str) -> PlaceId? { try @place_ids.get(name) }

pub fn Layout.find_part(self, name: Str) -> PartId? { try @part_ids.get(name) }

pub fn Layout.checked_tank_at(self, place: PlaceId) -> CheckedTank? {
  CheckedTank { place, section: try @places[place].section }
}

// Returns none for a pipe, a hose or a pump.
pub fn Layout.checked_tank_of(self, section: PartId) -> CheckedTank? {
  if not @is_tank(section) { return none }
  CheckedTank { place: @parts[section].ends?.to else panic("a tank has ends"), section }
}

pub fn Layout.is_tank(self, section: PartId) -> Bool { @parts[section].kind is :tank }

// The tank that a ball is in. Any other place is its own vessel.
pub fn Layout.vessel_at(self, place: PlaceId) -> PlaceId {
  if @places[place].kind is :ball(tank) { tank } else { place }
}

const forms = "expected 'tank NAME LIQUID', 'tank NAME empty', 'ball NAME TANK', 'drain NAME', "
  + "'port NAME...', 'hose NAME...', 'pipe NAME END END', 'valve NAME END END' or "
  + "'pump NAME FROM TO'"

pub fn parse(text: Str, recipe: Recipe) -> Layout {
  var layout = Layout {}
  statements = lines.split(text)
  for line in statements {
    match line.words {
      ["tank", name, "empty"] => layout.declare(line, name, :tank([]))
      ["tank", name, liquid] => layout.declare(line, name, :tank([recipe.liquid(line, liquid)]))
      ["ball", name, tank] => layout.add_ball(line, name, tank)
      ["drain", name] => layout.declare(line, name, :drain)
      ["port", _, ..] => for name in line.words[1..] { layout.declare(line, name, :port) }
      ["hose", _, ..] => for name in line.words[1..] {
        _ = layout.add_part(line, name, :hose, none)
      }
      ["pipe", name, from, to] => layout.add_fixed_part(line, name, :pipe, from, to)
      ["valve", name, from, to] => layout.add_fixed_part(line, name, :valve, from, to)
      ["pump", name, from, to] => layout.add_fixed_part(line, name, :pump, from, to)
      else => fail line.mistake(forms)
    }
  }

  layout.refuse_stray_balls(statements)
  layout.refuse_loose_ends(statements)
  layout
}

// A place is a junction unless some line, earlier or later, says that it's something else.
fn Layout.mention(edit self, name: Str) -> PlaceId {
  if @find_place(name) is some(id) { return id }
  @places.push(Place { name, kind: :junction, fixed_parts: [] })
  id = PlaceId.at(@places, @places.size - 1)
  @place_ids[name] = id
  id
}

fn Layout.declare(edit self, line: Line, name: Str, take kind: PlaceKind) {
  id = @mention(name)
  if @places[id].kind is :ball(_) { fail line.mistake("there's already a ball named '{name}'") }
  if @places[id].kind is not :junction {
    fail line.mistake("there's already a tank, drain or port named '{name}'")
  }

  @places[id].kind = kind
}

fn Layout.add_part(edit self, line: Line, name: Str, kind: PartKind, ends: Ends?) -> PartId {
  if @part_ids.has(name) {
    fail line.mistake("there's already a pipe, hose, pump or valve named '{name}'")
  }

  @parts.push(Part { name, kind, ends })
  id = PartId.at(@parts, @parts.size - 1)
  @part_ids[name] = id
  id
}

fn Layout.add_fixed_part(edit self, line: Line, name: Str, kind: PartKind, from: Str, to: Str) {
  if from == to { fail line.mistake("both ends of '{name}' are at '{from}'") }
  ends = Ends { from: @mention(from), to: @mention(to) }
  id = @add_part(line, name, kind, ends)
  @places[ends.from].fixed_parts.push(id)
  @places[ends.to].fixed_parts.push(id)
}

// The log never names a tank as a part, so a pipe may still have the same name.
fn Layout.add_ball(edit self, line: Line, name: Str, tank: Str) {
  ends = Ends { from: @mention(name), to: @mention(tank) }
  @declare(line, name, :ball(ends.to))
  if @places[ends.to].section is not none { fail line.mistake("'{tank}' already has a ball") }
  @parts.push(Part { name: tank, kind: :tank, ends })
  id = PartId.at(@parts, @parts.size - 1)
  @places[ends.to].section = id
  @has_balls = true
  for end in [ends.from, ends.to] { @places[end].fixed_parts.push(id) }
}

// A tank may be declared after its ball, so this has to wait for the last line.
fn Layout.refuse_stray_balls(self, statements: [Line]) {
  for line in statements {
    ["ball", _, name] = line.words else continue
    place = @places[@find_place(name) else panic("every ball's tank was added as a place")]
    if place.kind is not :tank(_) { fail line.mistake("the layout has no tank named '{name}'") }
  }
}

// A junction that joins nothing is most likely a misspelled name, which would hide a real route.
fn Layout.refuse_loose_ends(self, statements: [Line]) {
  for line in statements {
    ["pipe" | "valve" | "pump", _, from, to] = line.words else continue
    for name in [from, to] {
      place = @places[@find_place(name) else panic("every end was added as a place")]
      if place.kind is :junction and place.fixed_parts.size == 1 {
        fail line.mistake("nothing else joins '{name}': if it's a capped end, add 'port {name}'")
      }
    }
  }
}
