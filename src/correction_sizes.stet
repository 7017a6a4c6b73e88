// What it means for a correction to be the smallest possible. Only proofs use this.
import ./counts { Counts }

// How many boardings and exits have to be added or removed to turn `a` into `b`.
pub spec fn correction_size(a: Counts, b: Counts) -> Int {
  correction_size_before(a, b, a.boardings.size)
}

pub spec fn correction_size_before(a: Counts, b: Counts, end: Int) -> Int {
  if end <= 0 or end > a.boardings.size or end > b.boardings.size { return 0 }
  correction_size_before(a, b, end - 1)
    + (a.boardings[end - 1] - b.boardings[end - 1]).abs()
    + (a.exits[end - 1] - b.exits[end - 1]).abs()
}

// How far below zero the counts take the bus at the stops before `end`.
pub spec fn shortfall(counts: Counts, end: Int) -> Int {
  claim 0 <= result <= counts.exits.sum()

  if end <= 0 or end > counts.boardings.size { return 0 }
  max(shortfall(counts, end - 1), -counts.staying_at(end - 1))
}

// It takes one boarding for each person of the shortfall, and then one exit for each person who
// would be left on the bus.
pub spec fn least_correction(counts: Counts) -> Int {
  missed_boardings = shortfall(counts, counts.boardings.size)
  missed_exits = counts.boardings.sum() + missed_boardings - counts.exits.sum()
  missed_boardings + missed_exits
}

// No correction that makes the counts possible is smaller than `least_correction` says.
pub proof fn none_is_smaller(counted: Counts, other: Counts) {
  require other.boardings.size == counted.boardings.size and other.is_possible()
  claim correction_size(counted, other) >= least_correction(counted)

  none_is_smaller_before(counted, other, counted.boardings.size)
}

// The changes so far have paid for the shortfall, and for the difference between the two loads.
proof fn none_is_smaller_before(counted: Counts, other: Counts, end: Int) {
  require other.boardings.size == counted.boardings.size and other.is_possible()
  require 0 <= end <= counted.boardings.size

  spec load = counted.load_after(end - 1) + shortfall(counted, end)
  claim correction_size_before(counted, other, end)
    >= shortfall(counted, end) + (load - other.load_after(end - 1)).abs()

  if end > 0 {
    none_is_smaller_before(counted, other, end - 1)
    prove other.staying_at(end - 1) >= 0
  }
}
