// Turns several trips' counts, added up, into those of the average trip.
import ./counts { Counts }

// Returns the average counts in tenths of a person, each rounded up or down.
//
// It rounds the running totals, and not each stop's own figure. Otherwise the errors would pile up
// along the route, and the bus could carry fewer than nobody, or end its trip with people aboard.
pub fn in_tenths(totals: Counts, trip_count: Int) -> Counts {
  require trip_count > 0
  claim result.boardings.size == totals.boardings.size
  claim every stop in 0..totals.boardings.size {
    is_within_a_tenth(result.boardings[stop], totals.boardings[stop], trip_count)
      and is_within_a_tenth(result.exits[stop], totals.exits[stop], trip_count)
      and is_within_a_tenth(result.load_after(stop), totals.load_after(stop), trip_count)
  }

  // Nobody gets off before boarding, and the bus ends empty.
  claim if totals.is_possible() { result.is_possible() }

  Counts {
    boardings: column_in_tenths(totals.boardings, trip_count),
    exits: column_in_tenths(totals.exits, trip_count),
  }
}

fn column_in_tenths(totals: [Size], trip_count: Int) -> List<Size> {
  require trip_count > 0
  claim result.size == totals.size
  claim every end in 0..=totals.size {
    is_nearest_tenth(result[..end].sum(), totals[..end].sum(), trip_count)
  }

  var column = List<Size>(), people = 0, shown = 0
  for done, total in totals {
    invariant people == totals[..done].sum() and shown == column.sum()
    invariant every end in 0..=done {
      is_nearest_tenth(column[..end].sum(), totals[..end].sum(), trip_count)
    }

    people += total
    nearest = (20 * people + trip_count) / (2 * trip_count)
    column.push(nearest - shown)
    shown = nearest
  }

  column
}

// ## How close a figure is to the exact average, `people / trip_count`

pub spec fn is_within_a_tenth(tenths: Int, people: Int, trip_count: Int) -> Bool {
  (tenths * trip_count - 10 * people).abs() < trip_count
}

// Halves go up.
spec fn is_nearest_tenth(tenths: Int, people: Int, trip_count: Int) -> Bool {
  -trip_count < 2 * (tenths * trip_count - 10 * people) <= trip_count
}
