// How far one section has got through the recipe, since beer was last in it.
import ./recipe { Liquid, Recipe, Step }
import ./units { Celsius }

part proofs/wash

// A stretch of time for which one cleaning liquid certainly flowed through the section. It has a
// temperature only if it's known to have been at least that hot throughout.
pub data Flush { liquid: Liquid, from: Moment, to: Moment, celsius: Celsius? } where from < to

pub type Wash {
  pub readonly recipe: read Recipe,

  // The latest attempt has left this many steps behind, and has had this much of the next. It never
  // leaves the last step, whose time may start over.
  pub readonly steps_done: Size = 0,
  pub readonly step_time: Duration = 0s,
  pub readonly after_break: Duration? = none,  // The break that ended the attempt before it.
  last_flush: Moment? = none,
  last_step_flush: Moment? = none,  // When the latest flush that suited the last step ended.

  // When the latest full wash ended.
  pub readonly washed_at: Moment? = none,

  // The flushes since the last beer. The marks are the times that divide them among the steps, for
  // the latest attempt and for the latest full wash.
  pub readonly flushes: ProofOnly<List<Flush>> = proof_only([]),
  attempt_marks: ProofOnly<List<Moment>> = proof_only([before_all]),
  wash_marks: ProofOnly<List<Moment>> = proof_only([]),

  // When the last step's time last started over.
  resumed_at: ProofOnly<Moment> = proof_only(before_all),
}
  // It's washed exactly when the flushes hold a full wash, and the hold time runs from the latest.
  claim @washed_at == wash_end(@recipe, @flushes)

  // A section is washed only if each step has had its own stretch of time, one after another, in
  // which its liquid flowed for long enough and hot enough.
  claim if @washed_at is not none {
    @wash_marks.size == @recipe.steps.size + 1
      and follows_steps(@flushes, @recipe.steps, @wash_marks)
  }

  // The wash is dated by a flush of its last step.
  claim if @washed_at is some(end) {
    any flush in @flushes {
      flush.to == end and suits(flush, @recipe.steps[@recipe.steps.size - 1])
    }
  }

  claim @after_break == latest_break(@flushes, @recipe.pause)

  // No moment is counted twice.
  claim every i in 1..@flushes.size { @flushes[i - 1].to <= @flushes[i].from }
  claim @last_flush == @flushes.last()?.to

  claim every flush in @flushes { flush.to <= (@last_flush else before_all) }

  // The attempt that's under way began after the last long break. It has earned what it has so far,
  // and has been given all that it earned.
  claim @attempt_marks.size == @steps_done + 1
    and follows_steps(@flushes, @recipe.steps, @attempt_marks)
    and is_earliest(@flushes, @recipe.steps, @attempt_marks)
    and is_attempt_start(@flushes, @recipe.pause, @attempt_marks[0])
  claim @steps_done < @recipe.steps.size
    and @attempt_marks[@steps_done] <= (@last_flush else before_all)
  claim has_had(@recipe, @flushes, @attempt_marks, @resumed_at, @step_time)
  claim is_last_end(@flushes, @recipe.steps[@recipe.steps.size - 1], @last_step_flush)
    and is_resumption(@flushes, @recipe.steps[@recipe.steps.size - 1], @recipe.pause, @resumed_at)

// The earliest and the latest Moment that there are.
const before_all = Moment.epoch() - Duration.from_ms(Int.max_value())
const after_all = Moment.epoch() + Duration.from_ms(Int.max_value())

pub spec fn suits(flush: Flush, step: Step) -> Bool {
  flush.liquid == step.liquid
    and if step.min_celsius is some(least) { flush.celsius is some(celsius) and least <= celsius }
}

spec fn overlap(flush: Flush, step: Step, from: Moment, to: Moment) -> Int {
  if suits(flush, step) {
    max(min(flush.to.micros(), to.micros()) - max(flush.from.micros(), from.micros()), 0)
  } else {
    0
  }
}

// How many microseconds of flow that suits the step there were between two times.
spec fn time_given(flushes: [Flush], step: Step, from: Moment, to: Moment) -> Int {
  flushes.sum(flush => overlap(flush, step, from, to))
}

// Between each mark and the next, one step got all of its time.
spec fn follows_steps(flushes: [Flush], steps: [Step], marks: [Moment]) -> Bool {
  marks.size <= steps.size + 1 and every k in 0..marks.size - 1 {
    marks[k] < marks[k + 1]
      and time_given(flushes, steps[k], marks[k], marks[k + 1]) >= steps[k].time.micros()
  }
}

// Whether nothing flowed for longer than the pause, just before this flush.
spec fn follows_break(flushes: [Flush], pause: Duration, at: Int) -> Bool {
  1 <= at < flushes.size
    and flushes[at].from.micros() - flushes[at - 1].to.micros() > pause.micros()
}

// The length of the latest break between these flushes that was longer than the pause.
pub spec fn latest_break(flushes: [Flush], pause: Duration) -> Duration? {
  at = flushes.size - 1
  if at < 1 { return none }
  if follows_break(flushes, pause, at) {
    flushes[at].from - flushes[at - 1].to
  } else {
    latest_break(flushes[..at], pause)
  }
}

spec fn is_unbroken_since(flushes: [Flush], pause: Duration, start: Moment) -> Bool {
  every at in 1..flushes.size {
    if follows_break(flushes, pause, at) { flushes[at].from <= start }
  }
}

// Whether this flush suits the step, and no other had for longer than the pause.
spec fn follows_lapse(flushes: [Flush], step: Step, pause: Duration, at: Int) -> Bool {
  0 <= at < flushes.size and suits(flushes[at], step) and every i in 0..at {
    if suits(flushes[i], step) {
      flushes[at].from.micros() - flushes[i].to.micros() > pause.micros()
    }
  }
}

spec fn is_kept_up_since(flushes: [Flush], step: Step, pause: Duration, start: Moment) -> Bool {
  every at in 0..flushes.size {
    if follows_lapse(flushes, step, pause, at) { flushes[at].from <= start }
  }
}

// A full wash that ends with the last flush: every step had its time, in order, and the last flush
// suits the last step. There has been no long break since the first step began, and none in the
// last step's own flow since that began.
spec fn is_wash(recipe: Recipe, flushes: [Flush], marks: [Moment]) -> Bool {
  last = recipe.steps.size - 1
  flushes.size > 0
    and suits(flushes[flushes.size - 1], recipe.steps[last])
    and marks.size == recipe.steps.size + 1
    and follows_steps(flushes, recipe.steps, marks)
    and is_unbroken_since(flushes, recipe.pause, marks[0])
    and is_kept_up_since(flushes, recipe.steps[last], recipe.pause, marks[last])
}

spec data Marks { times: List<Moment> }

// Any way of dividing the time among the steps will do, and not just the one that the code finds.
spec fn ends_in_wash(recipe: Recipe, flushes: [Flush]) -> Bool {
  any marks: Marks { is_wash(recipe, flushes, marks.times) }
}

// When the latest full wash among these flushes ended.
pub spec fn wash_end(recipe: Recipe, flushes: [Flush]) -> Moment? {
  last = try flushes.last()
  if ends_in_wash(recipe, flushes) {
    last.to
  } else {
    wash_end(recipe, flushes[..flushes.size - 1])
  }
}

// A wash by the book is accepted, whatever came before it: one flush for each step, in order.
pub proof fn proper_wash_is_accepted(recipe: Recipe, before: [Flush], wash: [Flush]) {
  require wash.size == recipe.steps.size
  require every flush in before { flush.to <= wash[0].from }
  require every k in 0..wash.size {
    suits(wash[k], recipe.steps[k]) and wash[k].to - wash[k].from >= recipe.steps[k].time
  }

  require every k in 1..wash.size { 0s <= wash[k].from - wash[k - 1].to <= recipe.pause }
  claim wash_end(recipe, before + wash) == wash[wash.size - 1].to

  marks = wash.map(flush => flush.from) + [wash[wash.size - 1].to]
  prove every k in 0..wash.size {
    time_given(before + wash, recipe.steps[k], marks[k], marks[k + 1])
      >= recipe.steps[k].time.micros()
  } by {
    one_counts(before + wash, before.size + k, recipe.steps[k], marks[k], marks[k + 1])
  }

  prove every k in reverse 0..wash.size { wash[k].from <= wash[wash.size - 1].from }
  wash_found(recipe, before + wash, Marks { times: marks })
}

// After a long break, a rinse doesn't restart the hold time, unless it's a whole wash by itself.
pub proof fn late_rinse_renews_nothing(recipe: Recipe, before: [Flush], rinse: Flush, k: Int) {
  require before.size > 0 and every flush in before { rinse.from - flush.to > recipe.pause }
  require recipe.pause >= 0s and 0 <= k < recipe.steps.size and not suits(rinse, recipe.steps[k])
  claim wash_end(recipe, before + [rinse]) == wash_end(recipe, before)

  prove every marks: Marks {
    if is_wash(recipe, before + [rinse], marks.times) { false }
  } by {
    none_yet(before, recipe.steps[k], marks.times[k])
  }
}

// Whatever else kept flowing, a late flush that's shorter than the last step doesn't restart it.
pub proof fn splash_renews_nothing(recipe: Recipe, before: [Flush], splash: Flush) {
  spec step = recipe.steps[recipe.steps.size - 1]

  require splash.to.micros() - splash.from.micros() < step.time.micros()
  require every flush in before {
    flush.to <= splash.from and if suits(flush, step) { splash.from - flush.to > recipe.pause }
  }

  claim wash_end(recipe, before + [splash]) == wash_end(recipe, before)

  spec last = recipe.steps.size - 1
  prove every marks: Marks {
    if is_wash(recipe, before + [splash], marks.times) { false }
  } by {
    prove follows_lapse(before + [splash], step, recipe.pause, before.size)
    none_yet(before, step, marks.times[last])
    time_adds(before, splash, step, marks.times[last], marks.times[last + 1])
  }
}

pub fn Wash.new(recipe: Recipe) -> Wash { Wash { recipe } }

// Forgets all washing, because beer has been in the section.
pub fn Wash.undo(edit self) {
  claim @flushes.size == 0 and @washed_at is none

  self = Wash.new(@recipe)
}

// Spends a flush on the steps that are due. A long one may finish several that use its liquid.
// Flushes come in order of time.
pub fn Wash.add(edit self, flush: Flush) {
  require if @last_flush is some(last) { last <= flush.from }
  claim @flushes == old @flushes + [flush]
  claim @washed_at == old @washed_at or @washed_at == flush.to

  if @last_flush is some(last) and flush.from - last > @recipe.pause {
    @steps_done = 0
    @step_time = 0s
    @after_break = flush.from - last
    @attempt_marks = proof_only([flush.from])
  }

  steps = @recipe.steps
  last_step = steps.size - 1
  spec earlier = @flushes
  spec start = @attempt_marks[0]

  // Other liquids keep the attempt going, but only its own flow keeps the last step's time.
  if serves(flush, steps[last_step]) {
    is_kept_up = @last_step_flush is some(end) and flush.from - end <= @recipe.pause
    if not is_kept_up {
      if @steps_done == last_step { @step_time = 0s }
      @resumed_at = proof_only(flush.from)
    }

    @last_step_flush = flush.to
  }

  // The attempt still begins after the last long break, and keeps all that it had earned.
  proof attempt_goes_on(earlier, flush, @recipe.pause, (old @attempt_marks)[0], start)
  proof last_step_goes_on(
    earlier,
    flush,
    steps[last_step],
    @recipe.pause,
    old @resumed_at,
    @resumed_at,
  )
  proof marks_stand(earlier, flush, steps, @attempt_marks)
  proof none_yet(earlier, steps[@steps_done], flush.from)
  @flushes = proof_only(@flushes + [flush])
  @last_flush = flush.to
  var now = flush.from
  loop {
    invariant flush.from <= now <= flush.to and @steps_done < steps.size
    invariant @attempt_marks.size == @steps_done + 1 and @attempt_marks[0] == start
    invariant now == max(@attempt_marks[@steps_done], flush.from)
    invariant follows_steps(@flushes, steps, @attempt_marks)
    invariant is_earliest(@flushes, steps, @attempt_marks)
    invariant has_had(@recipe, earlier, @attempt_marks, @resumed_at, @step_time)
    invariant @washed_at == old @washed_at and @wash_marks == old @wash_marks

    step = steps[@steps_done]
    spec mark = step_start(@recipe, @attempt_marks, @resumed_at)
    proof time_adds(earlier, flush, step, mark, after_all)
    if not serves(flush, step) {
      proof if @step_time < step.time {
        no_wash_yet(@recipe, @flushes, @attempt_marks, @resumed_at)
      }

      return
    }

    needed = step.time - @step_time
    if flush.to - now < needed {
      @step_time += flush.to - now
      proof no_wash_yet(@recipe, @flushes, @attempt_marks, @resumed_at)
      return
    }

    if @steps_done == last_step { break }
    now += needed
    proof step_ends(earlier, flush, steps, @attempt_marks, now)
    @attempt_marks = proof_only(@attempt_marks + [now])
    @steps_done += 1
    @step_time = 0s
  }

  // The wash ends when its last step does, even if that step runs longer than it has to.
  @step_time = steps[last_step].time
  @washed_at = flush.to
  @wash_marks = proof_only(full_marks(@recipe, @attempt_marks, @resumed_at, flush.to))
  proof wash_ends(@recipe, @flushes, @attempt_marks, @resumed_at)
}

fn serves(flush: Flush, step: Step) -> Bool {
  claim result == suits(flush, step)

  if flush.liquid != step.liquid { return false }
  min_celsius = step.min_celsius else return true
  flush.celsius is some(celsius) and celsius >= min_celsius
}
