// How a section's time is cut up by runs and readings, and which of that time counts as hot. Only
// claims use this.
import ./flows { Reach, Reached }
import ./layout { PartId }
import ./recipe { Liquid }
import ./replay { Reading, Run }
import ./units { Celsius }

pub data Piece {
  section: PartId,
  run: Int,
  reach: Reach,
  from: Moment,
  to: Moment,
  cleaner: Liquid?,   // The one liquid, other than beer, that certainly flowed through.
  reading: Celsius?,  // It was taken at the piece's end.
}

pub spec fn cleaner_in(run: Run, reach: Reach) -> Liquid? {
  [liquid] = run.flow.liquids else return none
  if reach is :through and liquid.kind is not :beer { liquid } else { none }
}

// Only a run that cleans is cut at its readings.
pub spec fn cut_count(run: Run, reach: Reach) -> Int {
  if cleaner_in(run, reach) is none { 0 } else { run.readings.size }
}

// A reading says nothing of another pump's line, and shows no heat where that's in doubt.
pub spec fn reading_for(reading: Reading, section: PartId) -> Celsius? {
  if reading.bypassed.surely.has(section) { return none }
  if reading.bypassed.maybe.has(section) { units.coldest } else { reading.celsius }
}

pub spec fn piece_of(run: Run, index: Int, reached: Reached, n: Int) -> Piece {
  require 0 <= n <= cut_count(run, reached.reach) and 0 <= index <= Int.max_value()

  reach = reached.reach
  is_last = n == cut_count(run, reach)
  Piece {
    section: reached.section,
    run: index,
    reach,
    from: if n == 0 { run.from } else { run.readings[n - 1].at },
    to: if is_last { run.to } else { run.readings[n].at },
    cleaner: cleaner_in(run, reach),
    reading: if is_last { none } else { reading_for(run.readings[n], reached.section) },
  }
}

// The first `count` pieces of a run.
pub spec fn first_pieces(run: Run, index: Int, reached: Reached, count: Int) -> [Piece] {
  require 0 <= count <= cut_count(run, reached.reach) + 1 and 0 <= index <= Int.max_value()
  claim every piece in result { piece.section == reached.section }

  if count == 0 { return [] }
  first_pieces(run, index, reached, count - 1) + [piece_of(run, index, reached, count - 1)]
}

// The pieces that a run gives a section, going by these entries of its route.
pub spec fn from_run(run: Run, index: Int, route: [Reached], section: Int) -> [Piece] {
  require 0 <= index <= Int.max_value()
  claim every piece in result { Int(piece.section) == section }

  last = route.last() else return []
  earlier = from_run(run, index, route[..route.size - 1], section)
  if Int(last.section) != section { return earlier }
  earlier + first_pieces(run, index, last, cut_count(run, last.reach) + 1)
}

// All that the first `count` runs give a section.
pub spec fn from_runs(runs: [Run], count: Int, section: Int) -> [Piece] {
  require 0 <= count <= runs.size and count <= Int.max_value()
  claim every piece in result { Int(piece.section) == section }

  if count == 0 { return [] }
  run = runs[count - 1]
  from_runs(runs, count - 1, section) + from_run(run, count - 1, run.flow.sections, section)
}

// Whether the same cleaner flows on into this piece from the one before, with no gap.
pub spec fn flows_on(pieces: [Piece], at: Int) -> Bool {
  1 <= at < pieces.size
    and pieces[at].cleaner is not none
    and pieces[at - 1].cleaner == pieces[at].cleaner
    and pieces[at - 1].to == pieces[at].from
}

pub spec fn reading_before(pieces: [Piece], at: Int) -> Celsius? {
  decreases max(at, 0)

  if not flows_on(pieces, at) { return none }
  pieces[at - 1].reading else reading_before(pieces, at - 1)
}

pub spec fn reading_after(pieces: [Piece], at: Int) -> Celsius? {
  require 0 <= at < pieces.size
  decreases pieces.size - at

  if pieces[at].reading is some(celsius) { return celsius }
  if flows_on(pieces, at + 1) { reading_after(pieces, at + 1) } else { none }
}

// A piece has a temperature only between two readings of one unbroken flow, and it's the lower one.
pub spec fn heat(pieces: [Piece], at: Int) -> Celsius? {
  require 0 <= at < pieces.size

  min(try reading_before(pieces, at), try reading_after(pieces, at))
}

// No run is ever left out of the past of a section that it reached, even if it took no time.
pub proof fn no_run_is_lost(runs: [Run], count: Size, index: Size, reached: Reached) {
  require index < count <= runs.size and runs[index].flow.sections.has(reached)
  claim any piece in from_runs(runs, count, Int(reached.section)) {
    piece.run == index and piece.reach == reached.reach
  }

  decreases count

  if index < count - 1 {
    no_run_is_lost(runs, count - 1, index, reached)
  } else {
    entry_is_kept(runs[index], index, runs[index].flow.sections, reached)
  }
}

proof fn entry_is_kept(run: Run, index: Size, route: [Reached], reached: Reached) {
  require route.has(reached)
  claim any piece in from_run(run, index, route, Int(reached.section)) {
    piece.run == index and piece.reach == reached.reach
  }

  decreases route.size

  if route[route.size - 1] != reached {
    entry_is_kept(run, index, route[..route.size - 1], reached)
  }
}
