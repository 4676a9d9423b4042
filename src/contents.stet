// What one tank holds at a point in the log. `holding` says what that is, and `certainty` says how
// far it can be trusted.
import ./layout { PlaceId }
import ./recipe { Liquid }

pub type Holding =
  | nothing
  | dregs    // Only chemicals that were pumped in while it was empty. Nobody knows how much.
  | cleaner  // The layout or a `fill` put a cleaning liquid in it, and no beer has followed.
  | beer     // Beer may be in it, with or without other liquids.

// What unknown valves may have changed, since the tank was last filled or empty.
pub type Certainty =
  | certain
  | may_differ  // It has something to draw, but a valve may have decided what else came in.
  | may_be_dry  // A valve may have decided whether it has anything to draw.

// One beer, known by the tank that the layout or the log put it in, and by that tank's fills then.
data Brew { tank: PlaceId, fills: Int }

// Whether a beer is in a tank. If that's in doubt, it has the line of the latest flow that may have
// brought it.
type Presence = sure | maybe(line: Int)

pub type Contents {
  pub readonly liquids: List<Liquid> = [],  // All that may be in it.
  was_empty: Bool = true,  // As the layout or the log last gave it.
  is_presumed: Bool = false,  // An unknown valve may have decided what's come in since.
  brews: Map<Brew, Presence> = Map(),

  // How many times the log has filled or emptied it, or another beer has been pumped in.
  pub readonly fills: Int = 0,

  // What a checked tank is still owed. The audit works that out afterwards, but what the tank holds
  // depends on it now.
  rinse_left: Duration = 0s,
  pub readonly passed_at: Moment? = none,  // When liquid last certainly passed through.
}

pub fn Contents.new() -> Contents { Contents {} }

pub fn Contents.holding(self) -> Holding {
  if @has_beer() { return :beer }
  if @liquids.is_empty() { return :nothing }
  if @was_empty { :dregs } else { :cleaner }
}

pub fn Contents.certainty(self) -> Certainty {
  if not @is_presumed { return :certain }
  if @was_empty and not @has_sure_beer() { :may_be_dry } else { :may_differ }
}

pub fn Contents.has_beer(self) -> Bool { @liquids.any(liquid => liquid.kind is :beer) }

// Whether it would have beer however each unknown valve had stood.
pub fn Contents.has_sure_beer(self) -> Bool { @brews.any((_, presence) => presence is :sure) }

// Whether some beer only may have got into it. Another beer may be there for sure.
pub fn Contents.has_unsure_beer(self) -> Bool { @brews.any((_, presence) => presence is :maybe(_)) }

// Replaces all that it held, as the layout, a `fill` or an `empty` does. That rinses nothing.
pub fn Contents.fill(edit self, tank: PlaceId, liquids: [Liquid]) {
  @liquids = liquids
  @was_empty = liquids.is_empty()
  @is_presumed = false
  @fills += 1
  @brews.clear()
  for liquid in liquids { @wet(liquid) }
  if @has_beer() { @brews[Brew { tank, fills: @fills }] = :sure }
}

// Whether pumping this liquid in changes what it holds. Pumping only ever spoils that: it takes a
// `fill` line to make a tank a source of cleaning liquid.
pub fn Contents.would_keep(self, liquid: Liquid) -> Bool {
  if @liquids.has(liquid) { return false }
  match liquid.kind {
    :beer => true
    :chemical(rinse_time) => rinse_time > 0s or not @liquids.is_empty()
    :rinse => false
  }
}

pub fn Contents.receive(edit self, take liquid: Liquid, is_presumed: Bool) {
  @liquids.push(liquid)
  if is_presumed { @is_presumed = true }
}

// Records that another tank's beer was, or may have been, pumped in by a flow that began on this
// line, and returns whether that refilled it. More of the same beer doesn't, so a transfer can go
// on by way of a buffer tank.
pub fn Contents.receive_beer(edit self, source: Contents, line: Int, is_in_doubt: Bool) -> Bool {
  var is_refilled = false
  for brew, presence in source.brews {
    arrival: Presence = if is_in_doubt or presence is :maybe(_) { :maybe(line) } else { :sure }
    is_known = match @brews.get(brew) {
      none => false
      some(:sure) => true

      // Beer that only may have come in an earlier flow could really be coming for the first time.
      some(:maybe(latest)) => arrival is :maybe(_) and line <= latest
    }

    if is_known { continue }
    @brews[brew] = arrival
    is_refilled = true
  }

  if is_refilled { @fills += 1 }
  is_refilled
}

// Records that an unknown valve may have decided what's left in it.
pub fn Contents.presume(edit self) {
  if not @liquids.is_empty() { @is_presumed = true }
}

// Records that a liquid got in, or may have, whether or not it stays.
pub fn Contents.wet(edit self, liquid: Liquid) {
  @rinse_left = max(@rinse_left, liquid.rinse_time())
}

// Dregs are gone once the tank is no longer unrinsed.
pub fn Contents.rinse(edit self, length: Duration) {
  @rinse_left = max(@rinse_left - length, 0s)
  if @rinse_left == 0s and @holding() is :nothing | :dregs {
    @liquids.clear()
    @is_presumed = false
  }
}

pub fn Contents.pass_through(edit self, until: Moment) { @passed_at = until }
