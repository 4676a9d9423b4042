// How clean one section is, given all that has been in it. This module knows nothing of routes.
import ./recipe { Liquid, Recipe }
import ./wash { Flush, Wash }

// A chemical that's still in the section, and how much more rinsing it takes to get it out.
pub data Residue { chemical: Text, rinse_left: Duration }

// A reason why beer shouldn't go through the section.
pub type Fault = unwashed | unrinsed(Residue) | stood(Duration)

pub type Hygiene { pub readonly wash: Wash, pub readonly residue: Residue? = none }
  claim if @residue is some(residue) { residue.rinse_left > 0s }

// These are in microseconds.
pub spec fn rinse_owed(section: Hygiene) -> Int {
  if section.residue is some(residue) { residue.rinse_left.micros() } else { 0 }
}

pub spec fn rinse_needed(liquid: Liquid) -> Int {
  if liquid.kind is :chemical(rinse_time) { rinse_time.micros() } else { 0 }
}

// Each fault is there exactly when it should be, with the right length of time.
pub spec fn are_faults(
  faults: [Fault],
  recipe: Recipe,
  washed_at: Moment?,
  owed: Int,
  now: Moment,
) -> Bool {
  has_stood = washed_at is some(end) and now - end > recipe.hold
  faults.size
      == (if washed_at is none or has_stood { 1 } else { 0 }) + (if owed > 0 { 1 } else { 0 })
    and (if washed_at is none { faults[0] is :unwashed })
    and (if washed_at is some(end) and has_stood { faults[0] == :stood(now - end) })
    and if owed > 0 {
      faults[faults.size - 1] is :unrinsed(residue) and residue.rinse_left.micros() == owed
    }
}

// Nothing is known of the time before the log, so a section starts out unwashed.
pub fn Hygiene.new(recipe: Recipe) -> Hygiene { Hygiene { wash: Wash.new(recipe) } }

// Records that a liquid got into the section, or may have. This can only make things worse.
pub fn Hygiene.wet(edit self, liquid: Liquid) {
  claim if liquid.kind is :beer {
    @wash.washed_at is none and @wash.flushes.size == 0
  } else {
    identical(@wash, old @wash)
  }

  claim rinse_owed(self) == max(rinse_owed(old self), rinse_needed(liquid))

  if liquid.kind is :beer { @wash.undo() }
  @owe_rinse_for(liquid)
}

pub fn Hygiene.owe_rinse_for(edit self, liquid: Liquid) {
  claim identical(@wash, old @wash)
  claim rinse_owed(self) == max(rinse_owed(old self), rinse_needed(liquid))

  if liquid.kind is :chemical(rinse_time) and rinse_time > @rinse_left() {
    @residue = Residue { chemical: liquid.name, rinse_left: rinse_time }
  }
}

fn Hygiene.rinse_left(self) -> Duration { @residue?.rinse_left else 0s }

// Records a flush, which is the only thing that cleans. Flushes come in order of time.
pub fn Hygiene.flush(edit self, flush: Flush) {
  require flush.liquid.kind is not :beer
  claim @wash.flushes == old @wash.flushes + [flush]

  // Only a rinse takes a chemical out, and only by as much time as it flows for.
  claim rinse_owed(self)
    == if flush.liquid.kind is :rinse {
      max(rinse_owed(old self) - (flush.to.micros() - flush.from.micros()), 0)
    } else {
      max(rinse_owed(old self), rinse_needed(flush.liquid))
    }

  @wet(flush.liquid)
  if flush.liquid.kind is :rinse { @rinse(flush.to - flush.from) }
  @wash.add(flush)
}

fn Hygiene.rinse(edit self, length: Duration) {
  if length >= @rinse_left() {
    @residue = none
  } else if edit @residue is some(residue) {
    residue.rinse_left -= length
  }
}

// What's wrong with sending beer through the section at this time. It's empty if nothing is.
pub fn Hygiene.faults(self, now: Moment) -> List<Fault> {
  claim result.is_empty()
    == (rinse_owed(self) == 0
      and @wash.washed_at is some(end)
      and now.micros() - end.micros() <= @wash.recipe.hold.micros())
  claim are_faults(result, @wash.recipe, @wash.washed_at, rinse_owed(self), now)

  var faults = List<Fault>()
  match @wash.washed_at {
    none => faults.push(:unwashed)
    some(washed_at) => if now - washed_at > @wash.recipe.hold {
      faults.push(:stood(now - washed_at))
    }
  }

  if @residue is some(residue) { faults.push(:unrinsed(residue)) }
  faults
}
