// How far one section has got through the recipe, since beer was last in it.
import ./recipe { Liquid, Recipe, Step }
import ./units { Celsius }

// A stretch of time for which one cleaning liquid certainly flowed through the section. It has a
// temperature only if it's known to have been at least that hot throughout.
pub data Flush { liquid: Liquid, from: Moment, to: Moment, celsius: Celsius? } where from <= to

pub type Wash {
  pub readonly recipe: read Recipe,

  // The latest attempt has finished this many steps, and this much of the next.
  pub readonly steps_done: Size = 0,
  pub readonly step_time: Duration = 0s,
  last_flush: Moment? = none,

  // When the latest full wash ended.
  pub readonly washed_at: Moment? = none,
}

pub fn Wash.new(recipe: Recipe) -> Wash { Wash { recipe } }

// Forgets all washing, because beer has been in the section.
pub fn Wash.undo(edit self) { self = Wash.new(@recipe) }

// Flushes come in order of time.
pub fn Wash.add(edit self, flush: Flush) {
  require if @last_flush is some(last) { last <= flush.from }

  if @last_flush is some(last) and flush.from - last > @recipe.pause {
    @steps_done = 0
    @step_time = 0s
  }

  @advance(flush)
}

// Spends the flush on the steps that are due. A long one may finish several that use its liquid.
fn Wash.advance(edit self, flush: Flush) {
  @last_flush = flush.to
  steps = @recipe.steps
  var now = flush.from
  while @steps_done < steps.size {
    step = steps[@steps_done]
    if not serves(flush, step) { return }
    needed = step.time - @step_time
    if flush.to - now < needed {
      @step_time += flush.to - now
      return
    }

    now += needed
    @steps_done += 1
    @step_time = 0s
  }

  // The wash ends when its last step does, even if that step runs longer than it has to.
  if serves(flush, steps[steps.size - 1]) { @washed_at = flush.to }
}

fn serves(flush: Flush, step: Step) -> Bool {
  if flush.liquid != step.liquid { return false }
  min_celsius = step.min_celsius else return true
  flush.celsius is some(celsius) and celsius >= min_celsius
}
