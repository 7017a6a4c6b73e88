// Scales a table of fractional riders until it matches a trip's counts. The textbook name for the
// method is iterative proportional fitting.
import ./counts { Counts, max_total }

const tolerance = 0.000_1  // in riders

// `result[to][from]` is how many rode from one stop to a later one.
//
// In exact arithmetic, it converges in two rounds. If it never does, this returns the last round's
// table, since a retry would do no better, and `letting_off.match_counts` mends any table.
pub fn scale(counts: Counts, max_rounds: Size = 100) -> List<List<F64>> {
  proved require counts.is_possible() and counts.total() <= 2 * max_total
  claim is_triangle(result, counts.boardings.size)

  loads = counts.loads()
  staying = List.filled_by(loads.size, stop => loads[stop] - counts.boardings[stop])

  // Every ride starts out equally likely.
  var arrivals = List.filled_by(counts.stop_count(), to => List.filled(to, 1.0))
  for _ in 0..max_rounds {
    scale_to_exits(edit arrivals, counts.exits)
    boarded = totals_by_origin(arrivals)
    if is_close(boarded, counts.boardings) { break }
    scale_to_boardings(edit arrivals, boarded, counts.boardings)
    scale_to_staying(edit arrivals, staying)
  }

  arrivals
}

// There's a list for each stop, with an entry for each stop before it.
pub spec fn is_triangle<T: Exact>(arrivals: [List<T>], stop_count: Int) -> Bool {
  arrivals.size == stop_count and every to, origins in arrivals { origins.size == to }
}

fn scale_to_exits(edit arrivals: List<List<F64>>, exits: [Size]) {
  proved require exits.size == arrivals.size

  for to, edit origins in arrivals {
    factor = scale_factor(origins.sum(), exits[to])
    for edit riders in origins { riders *= factor }
  }
}

fn scale_to_boardings(edit arrivals: List<List<F64>>, boarded: [F64], boardings: [Size]) {
  proved require is_triangle(arrivals, boardings.size) and boarded.size == boardings.size

  factors = List.filled_by(boardings.size, from => scale_factor(boarded[from], boardings[from]))
  for edit origins in arrivals {
    for from, edit riders in origins { riders *= factors[from] }
  }
}

// Scales the rides that pass through each stop in turn, to match the number who stay on there.
// Those numbers follow from the boardings and exits, so this doesn't change the table that scaling
// converges to. But without it, a long trip can be hundreds of riders out after 10,000 rounds.
fn scale_to_staying(edit arrivals: List<List<F64>>, staying: [Int]) {
  proved require is_triangle(arrivals, staying.size)

  passing = rides_passing(arrivals)

  // For each origin, the product of the factors of the stops since, which is applied on arrival.
  var factors = List.filled(arrivals.size, 1.0)
  for stop, edit origins in arrivals {
    var total = 0.0
    for from, edit riders in origins {
      riders *= factors[from]
      total += passing[stop][from] * factors[from]
    }

    factor = scale_factor(total, staying[stop])
    for from in 0..stop { factors[from] *= factor }
  }
}

// `result[stop][from]` is how many of those who boarded at `from` ride on beyond `stop`.
fn rides_passing(arrivals: [List<F64>]) -> List<List<F64>> {
  proved require is_triangle(arrivals, arrivals.size)
  claim is_triangle(result, arrivals.size)

  var passing = List.filled_by(arrivals.size, stop => List.filled(stop, 0.0))
  for next in reverse 1..arrivals.size {
    for from in 0..next - 1 {
      passing[next - 1][from] = passing[next][from] + arrivals[next][from]
    }
  }

  passing
}

// A total of zero is a stop that nobody uses, and its entries stay at zero.
fn scale_factor(total: F64, wanted: Int) -> F64 {
  if total > 0.0 { F64(wanted) / total } else { 0.0 }
}

fn totals_by_origin(arrivals: [List<F64>]) -> List<F64> {
  var totals = List.filled(arrivals.size, 0.0)
  for origins in arrivals {
    for from, riders in origins { totals[from] += riders }
  }

  totals
}

fn is_close(totals: [F64], wanted: [Size]) -> Bool {
  every stop, total in totals { (total - F64(wanted[stop])).abs() <= tolerance }
}
