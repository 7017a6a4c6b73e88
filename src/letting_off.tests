import ./rounding

test "a table that never converged still gives whole passengers that match the counts" {
  riders = each(0.0, -1.0, 1e300, F64.infinity(), F64.infinity() - F64.infinity())
  wrong = List.filled_by(4, to => List.filled(to, riders))
  counts = Counts { boardings: [8, 3, 0, 0], exits: [0, 2, 3, 6] }
  table = if each(false, true) { rounding.round(wrong, seed: 0) } else { wrong }
  arrivals = match_counts(counts, table).arrivals
  expect arrivals.map(origins => origins.sum()) == [0, 2, 3, 6]
  expect List.filled_by(4, from => arrivals.sum(origins => origins.get(from) else 0))
    == [8, 3, 0, 0]
}

test "if a whole table lets someone off at a stop with no exits, they're the next to get off" {
  counts = Counts { boardings: [1, 1, 0, 0, 0], exits: [0, 0, 0, 1, 1] }
  early: List<List<F64>> = [[], [0.0], [0.0, 1.0], [0.0, 0.0, 0.0], [1.0, 0.0, 0.0, 0.0]]
  expect match_counts(counts, early).arrivals == [[], [0], [0, 0], [0, 1, 0], [1, 0, 0, 0]]
}

// ## Who is chosen
//
// The server never proposes a table that isn't whole. These tests do, since no real trip is known
// to leave a choice of who gets off, and a table of fractions leaves one at every stop.

fn without_rounding(counts: Counts) -> RideTable { match_counts(counts, scaling.scale(counts)) }

test "in a table that isn't whole, a lone exit goes to the origin with the largest share" {
  table = without_rounding(Counts { boardings: [1, 3, 0, 0], exits: [0, 0, 1, 3] })
  expect table.arrivals == [[], [0], [0, 1], [1, 2, 0]]
}

test "in a table that isn't whole, a rider from a quiet stop isn't always left until last" {
  table =
    without_rounding(Counts { boardings: [4, 1, 0, 0, 0, 0, 0], exits: [0, 0, 1, 1, 1, 1, 1] })
  expect table.arrivals[2..].map(origins => origins[1]) == [0, 0, 1, 0, 0]
}
