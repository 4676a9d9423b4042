// Why giving each step the earliest time that suits it finds a wash whenever there is one.
part of wash

// No step could have ended any sooner than its mark.
spec fn is_earliest(flushes: [Flush], steps: [Step], marks: [Moment]) -> Bool {
  marks.size <= steps.size + 1 and every k in 0..marks.size - 1 {
    time_given(flushes, steps[k], marks[k], marks[k + 1] - 1us) < steps[k].time.micros()
  }
}

// The end of the last long break, if there has been one.
spec fn is_attempt_start(flushes: [Flush], pause: Duration, start: Moment) -> Bool {
  is_unbroken_since(flushes, pause, start)
    and (start == before_all or any at in 1..flushes.size {
      follows_break(flushes, pause, at) and flushes[at].from == start
    })
}

// The end of the latest flush that suits the step, if there has been one.
spec fn is_last_end(flushes: [Flush], step: Step, last_end: Moment?) -> Bool {
  end = last_end else return every flush in flushes { not suits(flush, step) }
  (any flush in flushes { suits(flush, step) and flush.to == end }) and every flush in flushes {
    if suits(flush, step) { flush.to <= end }
  }
}

// The end of the last lapse in the step's flow, if it has flowed.
spec fn is_resumption(flushes: [Flush], step: Step, pause: Duration, start: Moment) -> Bool {
  is_kept_up_since(flushes, step, pause, start)
    and (start == before_all or any at in 0..flushes.size {
      follows_lapse(flushes, step, pause, at) and flushes[at].from == start
    })
}

// When the time of the step that's under way began to count.
spec fn step_start(recipe: Recipe, marks: [Moment], resumed_at: Moment) -> Moment {
  mark = marks.last() else before_all
  if marks.size == recipe.steps.size { max(mark, resumed_at) } else { mark }
}

// The step that's under way has had this much of its time. Only the last can have had it all.
spec fn has_had(
  recipe: Recipe,
  flushes: [Flush],
  marks: [Moment],
  resumed_at: Moment,
  time: Duration,
) -> Bool {
  step = recipe.steps.get(marks.size - 1) else return false
  given = time_given(flushes, step, step_start(recipe, marks, resumed_at), after_all)
  0s <= time
    and time.micros() == min(given, step.time.micros())
    and (time < step.time or marks.size == recipe.steps.size)
}

// The marks of an attempt whose last step ends at this time.
spec fn full_marks(recipe: Recipe, marks: [Moment], resumed_at: Moment, end: Moment) -> [Moment] {
  marks[..max(marks.size - 1, 0)] + [step_start(recipe, marks, resumed_at), end]
}

spec fn all_end_by(flushes: [Flush], time: Moment) -> Bool {
  every flush in flushes { flush.to <= time }
}

proof fn attempt_goes_on(
  earlier: [Flush],
  flush: Flush,
  pause: Duration,
  was: Moment,
  start: Moment,
) {
  require is_attempt_start(earlier, pause, was) and all_end_by(earlier, flush.from)
  require start
    == if follows_break(earlier + [flush], pause, earlier.size) { flush.from } else { was }
  claim is_attempt_start(earlier + [flush], pause, start)
}

proof fn last_step_goes_on(
  earlier: [Flush],
  flush: Flush,
  step: Step,
  pause: Duration,
  was: Moment,
  start: Moment,
) {
  require is_resumption(earlier, step, pause, was) and all_end_by(earlier, flush.from)
  require start
    == if follows_lapse(earlier + [flush], step, pause, earlier.size) { flush.from } else { was }
  claim is_resumption(earlier + [flush], step, pause, start) and start <= flush.from
}

// A shorter stretch never has more of a step.
proof fn time_shrinks(
  flushes: [Flush],
  step: Step,
  from: Moment,
  to: Moment,
  a: Moment,
  b: Moment,
) {
  require from <= a and b <= to
  claim 0 <= time_given(flushes, step, a, b) <= time_given(flushes, step, from, to)
}

proof fn none_yet(flushes: [Flush], step: Step, from: Moment) {
  require all_end_by(flushes, from)
  claim time_given(flushes, step, from, after_all) == 0
}

proof fn time_adds(earlier: [Flush], flush: Flush, step: Step, from: Moment, to: Moment) {
  claim time_given(earlier + [flush], step, from, to)
    == time_given(earlier, step, from, to) + overlap(flush, step, from, to)
  claim if all_end_by(earlier, to) {
    time_given(earlier, step, from, to) == time_given(earlier, step, from, after_all)
  }
}

// A later flush changes nothing about the steps that are done.
proof fn marks_stand(earlier: [Flush], flush: Flush, steps: [Step], marks: [Moment]) {
  require follows_steps(earlier, steps, marks) and is_earliest(earlier, steps, marks)
  require marks.size > 0 and marks[marks.size - 1] <= flush.from
  claim follows_steps(earlier + [flush], steps, marks)
    and is_earliest(earlier + [flush], steps, marks)

  prove every k in reverse 0..marks.size { marks[k] <= flush.from }
}

proof fn step_ends(earlier: [Flush], flush: Flush, steps: [Step], marks: [Moment], now: Moment) {
  require 0 < marks.size <= steps.size and all_end_by(earlier, flush.from)
  require follows_steps(earlier + [flush], steps, marks)
    and is_earliest(earlier + [flush], steps, marks)

  spec step = steps[marks.size - 1]
  spec mark = marks[marks.size - 1]

  require suits(flush, step) and max(mark, flush.from) < now <= flush.to
  require time_given(earlier, step, mark, after_all) + now.micros() - max(mark, flush.from).micros()
    == step.time.micros()

  claim follows_steps(earlier + [flush], steps, marks + [now])
  claim is_earliest(earlier + [flush], steps, marks + [now])
  claim if marks.size < steps.size { time_given(earlier, steps[marks.size], now, after_all) == 0 }
}

// No other marks for the same attempt are ahead of the earliest ones.
proof fn never_behind(
  flushes: [Flush],
  steps: [Step],
  earliest: [Moment],
  other: [Moment],
  k: Int,
) {
  require is_earliest(flushes, steps, earliest) and follows_steps(flushes, steps, other)
  require 0 <= k < earliest.size <= other.size and earliest[0] <= other[0]
  claim earliest[k] <= other[k]
  decreases k

  if k > 0 { never_behind(flushes, steps, earliest, other, k - 1) }
}

// If the earliest marks are stuck at a step, then so are all others.
proof fn no_wash_yet(recipe: Recipe, flushes: [Flush], marks: [Moment], resumed_at: Moment) {
  require 0 < marks.size <= recipe.steps.size
  require is_earliest(flushes, recipe.steps, marks)
    and is_attempt_start(flushes, recipe.pause, marks[0])
  require is_resumption(flushes, recipe.steps[recipe.steps.size - 1], recipe.pause, resumed_at)

  spec k = marks.size - 1
  spec start = step_start(recipe, marks, resumed_at)

  require time_given(flushes, recipe.steps[k], start, after_all) < recipe.steps[k].time.micros()

  claim not ends_in_wash(recipe, flushes)

  prove every other: Marks {
    if is_wash(recipe, flushes, other.times) { false }
  } by {
    never_behind(flushes, recipe.steps, marks, other.times, k)
    time_shrinks(flushes, recipe.steps[k], start, after_all, other.times[k], other.times[k + 1])
  }
}

// Once the last step has had its time, the attempt's marks are one way to divide up a wash.
proof fn wash_ends(recipe: Recipe, flushes: [Flush], marks: [Moment], resumed_at: Moment) {
  require marks.size == recipe.steps.size and flushes.size > 0

  spec k = marks.size - 1
  spec step = recipe.steps[k]
  spec start = step_start(recipe, marks, resumed_at)
  spec end = flushes[flushes.size - 1].to
  spec full = full_marks(recipe, marks, resumed_at, end)

  require suits(flushes[flushes.size - 1], step) and all_end_by(flushes, end)
  require follows_steps(flushes, recipe.steps, marks)
    and is_unbroken_since(flushes, recipe.pause, marks[0])
    and is_kept_up_since(flushes, step, recipe.pause, resumed_at)
  require time_given(flushes, step, start, after_all) >= step.time.micros()

  claim is_wash(recipe, flushes, full) and ends_in_wash(recipe, flushes)

  if k > 0 {
    time_shrinks(flushes, recipe.steps[k - 1], marks[k - 1], start, marks[k - 1], marks[k])
  }
}

proof fn wash_found(recipe: Recipe, flushes: [Flush], marks: Marks) {
  require is_wash(recipe, flushes, marks.times)
  claim ends_in_wash(recipe, flushes)
}

proof fn one_counts(flushes: [Flush], at: Int, step: Step, from: Moment, to: Moment) {
  require 0 <= at < flushes.size
  claim time_given(flushes, step, from, to) >= overlap(flushes[at], step, from, to)
}
