// How far one section has got through the recipe, since beer was last in it.
import ./recipe { Liquid, Recipe, Step }
import ./units { Celsius }

// A stretch of time for which one cleaning liquid certainly flowed through the section. It has a
// temperature only if it's known to have been at least that hot throughout.
pub data Flush { liquid: Liquid, from: Moment, to: Moment, celsius: Celsius? } where from <= to

pub type Wash {
  pub readonly recipe: read Recipe,

  // The latest attempt has finished this many steps, and this much of the next.
  pub readonly steps_done: Size = 0,
  pub readonly step_time: Duration = 0s,
  last_flush: Moment? = none,

  // When the latest full wash ended.
  pub readonly washed_at: Moment? = none,

  // The flushes since the last beer. The marks are the times that divide them among the steps, for
  // the latest attempt and for the latest full wash.
  pub readonly flushes: ProofOnly<List<Flush>> = proof_only([]),
  attempt_marks: ProofOnly<List<Moment>> = proof_only([before_all]),
  wash_marks: ProofOnly<List<Moment>> = proof_only([]),
}
  // A section is washed only if each step has had its own stretch of time, one after another, in
  // which its liquid flowed for long enough and hot enough.
  claim if @washed_at is not none {
    @wash_marks.size == @recipe.steps.size + 1
      and follows_steps(@flushes, @recipe.steps, @wash_marks)
  }

  // The wash is dated by a flush of its last step.
  claim if @washed_at is some(end) {
    any flush in @flushes {
      flush.to == end and suits(flush, @recipe.steps[@recipe.steps.size - 1])
    }
  }

  // No moment is counted twice.
  claim every i in 1..@flushes.size { @flushes[i - 1].to <= @flushes[i].from }
  claim @last_flush == @flushes.last()?.to

  // The attempt that's under way has earned what it has so far.
  claim @attempt_marks.size == @steps_done + 1
    and follows_steps(@flushes, @recipe.steps, @attempt_marks)
  claim @steps_done <= @recipe.steps.size
    and @attempt_marks[@steps_done] <= (@last_flush else before_all)
  claim if @steps_done < @recipe.steps.size {
    0s <= @step_time < @recipe.steps[@steps_done].time
      and @step_time.micros() <= time_given(
        @flushes,
        @recipe.steps[@steps_done],
        @attempt_marks[@steps_done],
        @last_flush else before_all,
      )
  }

// The earliest Moment that there is.
const before_all = Moment.epoch() - Duration.from_ms(Int.max_value())

pub spec fn suits(flush: Flush, step: Step) -> Bool {
  flush.liquid == step.liquid
    and if step.min_celsius is some(least) { flush.celsius is some(celsius) and least <= celsius }
}

spec fn overlap(flush: Flush, step: Step, from: Moment, to: Moment) -> Int {
  if suits(flush, step) {
    max(min(flush.to.micros(), to.micros()) - max(flush.from.micros(), from.micros()), 0)
  } else {
    0
  }
}

// How many microseconds of flow that suits the step there were between two times.
spec fn time_given(flushes: [Flush], step: Step, from: Moment, to: Moment) -> Int {
  flushes.sum(flush => overlap(flush, step, from, to))
}

// Between each mark and the next, one step got all of its time.
spec fn follows_steps(flushes: [Flush], steps: [Step], marks: [Moment]) -> Bool {
  marks.size <= steps.size + 1 and every k in 0..marks.size - 1 {
    marks[k] < marks[k + 1]
      and time_given(flushes, steps[k], marks[k], marks[k + 1]) >= steps[k].time.micros()
  }
}

pub fn Wash.new(recipe: Recipe) -> Wash { Wash { recipe } }

// Forgets all washing, because beer has been in the section.
pub fn Wash.undo(edit self) {
  claim @flushes.size == 0 and @washed_at is none

  self = Wash.new(@recipe)
}

// Spends a flush on the steps that are due. A long one may finish several that use its liquid.
// Flushes come in order of time.
pub fn Wash.add(edit self, flush: Flush) {
  require if @last_flush is some(last) { last <= flush.from }
  claim @flushes == old @flushes + [flush]
  claim @washed_at == old @washed_at or @washed_at == flush.to

  if @last_flush is some(last) and flush.from - last > @recipe.pause {
    @steps_done = 0
    @step_time = 0s
    @attempt_marks = proof_only([before_all])
  }

  steps = @recipe.steps
  spec earlier = @flushes
  spec earlier_end = @last_flush else before_all
  @flushes = proof_only(@flushes + [flush])
  @last_flush = flush.to
  var now = flush.from
  while @steps_done < steps.size {
    invariant flush.from <= now <= flush.to and @steps_done <= steps.size
    invariant @attempt_marks.size == @steps_done + 1 and @attempt_marks[@steps_done] <= now
    invariant follows_steps(@flushes, steps, @attempt_marks)
    invariant if @steps_done < steps.size {
      0s <= @step_time < steps[@steps_done].time
        and @step_time.micros()
          <= time_given(earlier, steps[@steps_done], @attempt_marks[@steps_done], earlier_end)
    }

    step = steps[@steps_done]
    proof time_grows(earlier, flush, step, @attempt_marks[@steps_done], earlier_end, flush.to)
    if not serves(flush, step) { return }
    needed = step.time - @step_time
    if flush.to - now < needed {
      @step_time += flush.to - now
      return
    }

    now += needed
    proof time_grows(earlier, flush, step, @attempt_marks[@steps_done], earlier_end, now)
    @attempt_marks = proof_only(@attempt_marks + [now])
    @steps_done += 1
    @step_time = 0s
  }

  // The wash ends when its last step does, even if that step runs longer than it has to.
  if serves(flush, steps[steps.size - 1]) {
    @washed_at = flush.to
    @wash_marks = @attempt_marks
  }
}

fn serves(flush: Flush, step: Step) -> Bool {
  claim result == suits(flush, step)

  if flush.liquid != step.liquid { return false }
  min_celsius = step.min_celsius else return true
  flush.celsius is some(celsius) and celsius >= min_celsius
}

// Another flush, or a later end, never takes time away from a step.
proof fn time_grows(
  flushes: [Flush],
  flush: Flush,
  step: Step,
  from: Moment,
  to: Moment,
  later: Moment,
) {
  require to <= later
  claim time_given(flushes + [flush], step, from, later)
    >= time_given(flushes, step, from, to) + overlap(flush, step, from, later)
  claim time_given(flushes, step, from, to) >= 0
}
