import ./counts { Counts }
import ./repair { TooMuchCorrection }
import ./routes { Metres, Place }

fn totals_along(distances: [Metres]) -> TravelTotals {
  TravelTotals(Route { places: distances.map(metres => Place { name: "A", metres }) })
}

// Adds a trip that only stops at two places.
fn TravelTotals.add_express(edit self, from: Size, to: Size, riders: Size) {
  counts = Counts { boardings: [riders, 0], exits: [0, riders] }
  @add("t", :included([from, to], counts, RideTable { arrivals: [[], [riders]] }))
}

fn TravelTotals.band_listing(self, width: Int) -> List<Text> {
  @bands(width).map(it => "{it.from}-{it.to} {it.riders}")
}

fn TravelTotals.pair_listing(self, count: Size) -> List<Text> {
  @busiest(count).map(it => "{it.pair.from}-{it.pair.to} {it.riders}")
}

test "rides between the same places are added up, wherever they come in each trip" {
  var totals = totals_along([0, 100, 300, 700])
  counts = Counts { boardings: [2, 3, 0], exits: [0, 2, 3] }
  totals.add("t1", :included([0, 1, 3], counts, RideTable { arrivals: [[], [2], [0, 3]] }))
  totals.add_express(1, 3, 4)
  expect totals.roster.included == 2 and totals.riders == 9 and totals.metres == 4400
  expect totals.pair_listing(9) == ["1-3 7", "0-1 2"]
  expect totals.pair_listing(1) == ["1-3 7"]
}

test "ties go by the first place, and then by the second" {
  var totals = totals_along([0, 1, 2, 3])
  totals.add_express(1, 2, 5)
  totals.add_express(0, 3, 5)
  totals.add_express(0, 2, 5)
  expect totals.pair_listing(9) == ["0-2 5", "0-3 5", "1-2 5"]
}

test "a band includes its start but not its end, and empty ones are left out" {
  var totals = totals_along([0, 99, 100, 1_000_000])
  totals.add_express(0, 3, 1)
  totals.add_express(0, 2, 2)
  totals.add_express(0, 1, 4)
  totals.add_express(1, 2, 8)
  totals.add_express(2, 3, 0)
  expect totals.band_listing(100) == ["0-100 12", "100-200 2", "1000000-1000100 1"]
  expect totals.band_listing(1_000_000) == ["0-1000000 14", "1000000-2000000 1"]
}

test "the mean is rounded to the nearest metre, with halves up" {
  (short, long, mean) = each((2, 1, 2), (1, 1, 3), (1, 2, 3), (0, 0, 0))
  var totals = totals_along([0, 2, 5])
  totals.add_express(0, 1, short)
  totals.add_express(1, 2, long)
  expect totals.mean() == mean
}

test "rejected and off-route trips are named, and add no riders" {
  var totals = totals_along([0, 1])
  totals.add("t1", :off_route)
  totals.add("t2", :rejected(TooMuchCorrection { needed: 9, allowed: 2 }))
  expect totals.roster.off_route == ["t1"] and totals.roster.rejected.map(((id, _)) => id) == ["t2"]
  expect totals.roster.included == 0 and totals.riders == 0 and totals.pair_listing(9).is_empty()
}
