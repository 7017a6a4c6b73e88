// Makes sure that a trip's table matches its counts, whatever scaling and rounding came up with.
import ./counts { Counts }
import ./ride_tables { RideTable, rides_from }
import ./scaling { is_triangle }

// Follows the bus along its route, and at each stop lets off as many as the counts say, from among
// those aboard. The proposed table only chooses who, so no error in it can spoil the totals.
//
// The table that's proposed is already rounded, and comes out as it went in if it matches the
// counts. So this only changes one that scaling or rounding got wrong, and no such trip is known.
pub fn match_counts(counts: Counts, proposed: [List<F64>]) -> RideTable {
  proved require counts.is_possible() and is_triangle(proposed, counts.boardings.size)
  claim result.matches(counts)

  var arrivals = List<List<Size>>()

  // For each origin, how many are still aboard, and how many more the proposed table has let off so
  // far than really got off. That stays at zero if the table matches the counts.
  var aboard = List<Size>(), overdue = List<F64>()
  for stop, exiting in counts.exits {
    invariant is_triangle(arrivals, stop) and aboard.size == stop and overdue.size == stop
    invariant aboard.sum() == counts.load_after(stop - 1)
    invariant every to, origins in arrivals { origins.sum() == counts.exits[to] }
    invariant every from in 0..stop {
      rides_from(arrivals, from) + aboard[from] == counts.boardings[from]
    }

    for from, riders in proposed[stop] { overdue[from] += riders }
    arrivals.push(let_off(edit aboard, edit overdue, exiting))
    aboard.push(counts.boardings[stop])
    overdue.push(0.0)
  }

  RideTable { arrivals }
}

// Returns how many from each origin got off.
fn let_off(edit aboard: List<Size>, edit overdue: List<F64>, exiting: Size) -> List<Size> {
  proved require exiting <= aboard.sum() and overdue.size == aboard.size
  claim aboard.size == old aboard.size
    and overdue.size == aboard.size
    and result.size == aboard.size
  claim result.sum() == exiting and aboard.sum() == (old aboard).sum() - exiting
  claim every from in 0..aboard.size { result[from] + aboard[from] == (old aboard)[from] }

  var leaving: List<Size> = List.filled(aboard.size, 0)
  for left in 0..exiting {
    invariant leaving.sum() == left and aboard.sum() == (old aboard).sum() - left
    invariant every from in 0..aboard.size { leaving[from] + aboard[from] == (old aboard)[from] }

    origin = most_overdue(aboard, overdue)
    aboard[origin] -= 1
    overdue[origin] -= 1.0
    leaving[origin] += 1
  }

  leaving
}

// Chooses among the origins that have someone aboard. In a tie, whoever boarded first gets off.
fn most_overdue(aboard: [Size], overdue: [F64]) -> Size {
  proved require aboard.sum() > 0 and overdue.size == aboard.size
  claim never panics
  claim result < aboard.size and aboard[result] > 0

  var best = aboard.find_where(riders => riders > 0) else panic("someone is aboard")
  for from in best + 1..aboard.size {
    if aboard[from] > 0 and overdue[from] > overdue[best] { best = from }
  }

  best
}
