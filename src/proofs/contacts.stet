// Why keeping just the last reading gives every contact its temperature.
part of contacts

// Whether the flow has gone on from this piece to the last, with no reading yet.
spec fn is_waiting(all: [Piece], at: Int) -> Bool {
  (every n in at..all.size { n >= 0 and all[n].reading is none })
    and every n in at + 1..all.size { pieces.flows_on(all, n) }
}

// The reading that the next piece would follow, if the flow went on.
spec fn latest_reading(all: [Piece]) -> Celsius? {
  (try all.last()).reading else pieces.reading_before(all, all.size - 1)
}

// A new piece only matters to those that were waiting for a reading.
proof fn wait_ends(all: [Piece], next: Piece, at: Int) {
  require 0 <= at < all.size
  claim if is_waiting(all, at) {
    pieces.reading_after(all, at) is none
      and pieces.reading_before(all, at) == latest_reading(all)
      and pieces.reading_after(all + [next], at)
        == if pieces.flows_on(all + [next], all.size) { next.reading } else { none }
  } else {
    pieces.reading_after(all + [next], at) == pieces.reading_after(all, at)
  }

  claim is_waiting(all + [next], at)
    == (is_waiting(all, at) and pieces.flows_on(all + [next], all.size) and next.reading is none)
  decreases all.size - at

  if at + 1 < all.size { wait_ends(all, next, at + 1) }
}

proof fn piece_added(all: [Piece], next: Piece) {
  spec goes_on = pieces.flows_on(all + [next], all.size)
  spec earlier = if goes_on { latest_reading(all) } else { none }
  spec measured = if earlier is some(a) and next.reading is some(b) {
    some(min(a, b))
  } else {
    none
  }

  claim every at in 0..all.size {
    pieces.heat(all + [next], at)
      == if is_waiting(all, at) { measured } else { pieces.heat(all, at) }
  } by {
    wait_ends(all, next, at)
  }

  claim every at in 0..all.size {
    if is_waiting(all, at) { pieces.heat(all, at) is none }
  } by {
    wait_ends(all, next, at)
  }

  claim every at in 0..all.size {
    is_waiting(all + [next], at) == (is_waiting(all, at) and goes_on and next.reading is none)
  }

  claim pieces.heat(all + [next], all.size) == measured
  claim latest_reading(all + [next]) == (next.reading else earlier)
  claim is_waiting(all + [next], all.size) == (next.reading is none)
}
