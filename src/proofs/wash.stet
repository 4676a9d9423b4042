// Why giving each step the earliest time that suits it finds a wash whenever there is one.
part of wash

// No step could have ended any sooner than its mark.
spec fn is_earliest(flushes: [Flush], steps: [Step], marks: [Moment]) -> Bool {
  marks.size <= steps.size + 1 and every k in 0..marks.size - 1 {
    time_given(flushes, steps[k], marks[k], marks[k + 1] - 1us) < steps[k].time.micros()
  }
}

// The end of the last long break, if there has been one.
spec fn is_attempt_start(flushes: [Flush], pause: Duration, start: Moment) -> Bool {
  is_unbroken_since(flushes, pause, start)
    and (start == before_all or any at in 1..flushes.size {
      follows_break(flushes, pause, at) and flushes[at].from == start
    })
}

spec fn all_end_by(flushes: [Flush], time: Moment) -> Bool {
  every flush in flushes { flush.to <= time }
}

proof fn attempt_goes_on(
  earlier: [Flush],
  flush: Flush,
  pause: Duration,
  was: Moment,
  start: Moment,
) {
  require is_attempt_start(earlier, pause, was) and all_end_by(earlier, flush.from)
  require start
    == if follows_break(earlier + [flush], pause, earlier.size) { flush.from } else { was }
  claim is_attempt_start(earlier + [flush], pause, start)
}

// A shorter stretch never has more of a step.
proof fn time_shrinks(
  flushes: [Flush],
  step: Step,
  from: Moment,
  to: Moment,
  a: Moment,
  b: Moment,
) {
  require from <= a and b <= to
  claim 0 <= time_given(flushes, step, a, b) <= time_given(flushes, step, from, to)
}

proof fn none_yet(flushes: [Flush], step: Step, from: Moment) {
  require all_end_by(flushes, from)
  claim time_given(flushes, step, from, after_all) == 0
}

proof fn time_adds(earlier: [Flush], flush: Flush, step: Step, from: Moment, to: Moment) {
  claim time_given(earlier + [flush], step, from, to)
    == time_given(earlier, step, from, to) + overlap(flush, step, from, to)
  claim if all_end_by(earlier, to) {
    time_given(earlier, step, from, to) == time_given(earlier, step, from, after_all)
  }
}

// A later flush changes nothing about the steps that are done.
proof fn marks_stand(earlier: [Flush], flush: Flush, steps: [Step], marks: [Moment]) {
  require follows_steps(earlier, steps, marks) and is_earliest(earlier, steps, marks)
  require marks.size > 0 and marks[marks.size - 1] <= flush.from
  claim follows_steps(earlier + [flush], steps, marks)
    and is_earliest(earlier + [flush], steps, marks)

  prove every k in reverse 0..marks.size { marks[k] <= flush.from }
}

proof fn step_ends(earlier: [Flush], flush: Flush, steps: [Step], marks: [Moment], now: Moment) {
  require 0 < marks.size <= steps.size and all_end_by(earlier, flush.from)
  require follows_steps(earlier + [flush], steps, marks)
    and is_earliest(earlier + [flush], steps, marks)

  spec step = steps[marks.size - 1]
  spec mark = marks[marks.size - 1]

  require suits(flush, step) and max(mark, flush.from) < now <= flush.to
  require time_given(earlier, step, mark, after_all) + now.micros() - max(mark, flush.from).micros()
    == step.time.micros()

  claim follows_steps(earlier + [flush], steps, marks + [now])
  claim is_earliest(earlier + [flush], steps, marks + [now])
  claim if marks.size < steps.size { time_given(earlier, steps[marks.size], now, after_all) == 0 }
}

// No other marks for the same attempt are ahead of the earliest ones.
proof fn never_behind(
  flushes: [Flush],
  steps: [Step],
  earliest: [Moment],
  other: [Moment],
  k: Int,
) {
  require is_earliest(flushes, steps, earliest) and follows_steps(flushes, steps, other)
  require 0 <= k < earliest.size <= other.size and earliest[0] <= other[0]
  claim earliest[k] <= other[k]
  decreases k

  if k > 0 { never_behind(flushes, steps, earliest, other, k - 1) }
}

// If the earliest marks are stuck at a step, then so are all others.
proof fn no_wash_yet(recipe: Recipe, flushes: [Flush], marks: [Moment]) {
  require 0 < marks.size <= recipe.steps.size
  require is_earliest(flushes, recipe.steps, marks)
    and is_attempt_start(flushes, recipe.pause, marks[0])

  spec k = marks.size - 1

  require time_given(flushes, recipe.steps[k], marks[k], after_all) < recipe.steps[k].time.micros()

  claim not ends_in_wash(recipe, flushes)

  prove every other: Marks {
    if is_wash(recipe, flushes, other.times) { false }
  } by {
    never_behind(flushes, recipe.steps, marks, other.times, k)
    time_shrinks(flushes, recipe.steps[k], marks[k], after_all, other.times[k], other.times[k + 1])
  }
}

proof fn wash_found(recipe: Recipe, flushes: [Flush], marks: Marks) {
  require is_wash(recipe, flushes, marks.times)
  claim ends_in_wash(recipe, flushes)
}

proof fn one_counts(flushes: [Flush], at: Int, step: Step, from: Moment, to: Moment) {
  require 0 <= at < flushes.size
  claim time_given(flushes, step, from, to) >= overlap(flushes[at], step, from, to)
}
