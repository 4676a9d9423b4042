// How clean one section is, given all that has been in it. This module knows nothing of routes.
import ./recipe { Liquid, Recipe, Step }
import ./units { Celsius }

// A stretch of time for which one cleaning liquid certainly flowed through the section. It has a
// temperature only if it's known to have been at least that hot throughout.
pub data Flush { liquid: Liquid, from: Moment, to: Moment, celsius: Celsius? } where from <= to

// A chemical that's still in the section, and how much more rinsing it takes to get it out.
pub data Residue { chemical: Text, rinse_left: Duration }

// A reason why beer shouldn't go through the section.
pub type Fault = unwashed | unrinsed(Residue) | stood(Duration)

pub type Hygiene {
  pub readonly recipe: read Recipe,

  // The latest attempt at a wash has finished this many steps, and this much of the next.
  pub readonly steps_done: Size = 0,
  pub readonly step_time: Duration = 0s,
  last_flush: Moment? = none,

  // When the latest full wash ended, unless beer has been in the section since.
  pub readonly washed_at: Moment? = none,
  pub readonly residue: Residue? = none,
}

// Nothing is known of the time before the log, so a section starts out unwashed.
pub fn Hygiene.new(recipe: Recipe) -> Hygiene { Hygiene { recipe } }

// Records that a liquid got into the section, or may have. This can only make things worse.
pub fn Hygiene.wet(edit self, liquid: Liquid) {
  match liquid.kind {
    :beer => {
      @steps_done = 0
      @step_time = 0s
      @washed_at = none
    }
    :chemical(rinse_time) => if rinse_time > @rinse_left() {
      @residue = Residue { chemical: liquid.name, rinse_left: rinse_time }
    }
    :rinse => {}
  }
}

fn Hygiene.rinse_left(self) -> Duration { @residue?.rinse_left else 0s }

// Records a flush, which is the only thing that cleans. Flushes come in order of time.
pub fn Hygiene.flush(edit self, flush: Flush) {
  require flush.liquid.kind is not :beer
  require if @last_flush is some(last) { last <= flush.from }

  @wet(flush.liquid)
  if flush.liquid.kind is :rinse { @rinse(flush.to - flush.from) }
  if @last_flush is some(last) and flush.from - last > @recipe.pause {
    @steps_done = 0
    @step_time = 0s
  }

  @last_flush = flush.to
  @advance(flush)
}

fn Hygiene.rinse(edit self, length: Duration) {
  if length >= @rinse_left() {
    @residue = none
  } else if edit @residue is some(residue) {
    residue.rinse_left -= length
  }
}

// Spends the flush on the steps that are due. A long one may finish several that use its liquid.
fn Hygiene.advance(edit self, flush: Flush) {
  steps = @recipe.steps
  var now = flush.from
  while @steps_done < steps.size {
    step = steps[@steps_done]
    if not serves(flush, step) { return }
    needed = step.time - @step_time
    if flush.to - now < needed {
      @step_time += flush.to - now
      return
    }

    now += needed
    @steps_done += 1
    @step_time = 0s
  }

  // The wash ends when its last step does, even if that step runs longer than it has to.
  if serves(flush, steps[steps.size - 1]) { @washed_at = flush.to }
}

fn serves(flush: Flush, step: Step) -> Bool {
  if flush.liquid != step.liquid { return false }
  min_celsius = step.min_celsius else return true
  flush.celsius is some(celsius) and celsius >= min_celsius
}

// What's wrong with sending beer through the section at this time. It's empty if nothing is.
pub fn Hygiene.faults(self, now: Moment) -> List<Fault> {
  var faults = List<Fault>()
  match @washed_at {
    none => faults.push(:unwashed)
    some(washed_at) => if now - washed_at > @recipe.hold { faults.push(:stood(now - washed_at)) }
  }

  if @residue is some(residue) { faults.push(:unrinsed(residue)) }
  faults
}
