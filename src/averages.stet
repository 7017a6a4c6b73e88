// Turns several trips' counts, added up, into those of the average trip.
import ./counts { Counts }

// Returns the average counts in tenths of a person, each rounded up or down.
//
// It rounds the running totals, and not each stop's own figure. Otherwise the errors would pile up
// along the route, and the bus could carry fewer than nobody, or end its trip with people aboard.
pub fn in_tenths(totals: Counts, trip_count: Int) -> Counts {
  require trip_count > 0

  Counts {
    boardings: column_in_tenths(totals.boardings, trip_count),
    exits: column_in_tenths(totals.exits, trip_count),
  }
}

fn column_in_tenths(totals: [Size], trip_count: Int) -> List<Size> {
  require trip_count > 0

  var column = List<Size>(), people = 0, shown = 0
  for total in totals {
    people += total
    nearest = (20 * people + trip_count) / (2 * trip_count)
    column.push(nearest - shown)
    shown = nearest
  }

  column
}
