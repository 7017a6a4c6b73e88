import ./repair { TooMuchCorrection }
import ./routes { Metres, Place }

fn tally_along(distances: [Metres]) -> Tally {
  Tally(Route { places: distances.map(metres => Place { name: "A", metres }) })
}

// Adds a trip that only stops at two places.
fn Tally.add_express(edit self, from: Size, to: Size, riders: Size) {
  counts = Counts { boardings: [riders, 0], exits: [0, riders] }
  @add("t", :included([from, to], counts, RideTable { arrivals: [[], [riders]] }))
}

fn Tally.band_listing(self, width: Int) -> List<Text> {
  @bands(width).map(it => "{it.from}-{it.to} {it.riders}")
}

fn Tally.pair_listing(self, count: Size) -> List<Text> {
  @busiest(count).map(it => "{it.pair.from}-{it.pair.to} {it.riders}")
}

test "rides between the same places are added up, wherever they come in each trip" {
  var tally = tally_along([0, 100, 300, 700])
  counts = Counts { boardings: [2, 3, 0], exits: [0, 2, 3] }
  tally.add("t1", :included([0, 1, 3], counts, RideTable { arrivals: [[], [2], [0, 3]] }))
  tally.add_express(1, 3, 4)
  expect tally.roster.included == 2 and tally.riders == 9 and tally.metres == 4400
  expect tally.pair_listing(9) == ["1-3 7", "0-1 2"]
  expect tally.pair_listing(1) == ["1-3 7"]
}

test "ties go by the first place, and then by the second" {
  var tally = tally_along([0, 1, 2, 3])
  tally.add_express(1, 2, 5)
  tally.add_express(0, 3, 5)
  tally.add_express(0, 2, 5)
  expect tally.pair_listing(9) == ["0-2 5", "0-3 5", "1-2 5"]
}

test "a band includes its start but not its end, and empty ones are left out" {
  var tally = tally_along([0, 99, 100, 1_000_000])
  tally.add_express(0, 3, 1)
  tally.add_express(0, 2, 2)
  tally.add_express(0, 1, 4)
  tally.add_express(1, 2, 8)
  tally.add_express(2, 3, 0)
  expect tally.band_listing(100) == ["0-100 12", "100-200 2", "1000000-1000100 1"]
  expect tally.band_listing(1_000_000) == ["0-1000000 14", "1000000-2000000 1"]
}

test "the mean is rounded to the nearest metre, with halves up" {
  (short, long, mean) = each((2, 1, 2), (1, 1, 3), (1, 2, 3), (0, 0, 0))
  var tally = tally_along([0, 2, 5])
  tally.add_express(0, 1, short)
  tally.add_express(1, 2, long)
  expect tally.mean() == mean
}

test "rejected and off-route trips are named, and add no riders" {
  var tally = tally_along([0, 1])
  tally.add("t1", :off_route)
  tally.add("t2", :rejected(TooMuchCorrection { needed: 9, allowed: 2 }))
  expect tally.roster.off_route == ["t1"] and tally.roster.rejected.map(((id, _)) => id) == ["t2"]
  expect tally.roster.included == 0 and tally.riders == 0 and tally.pair_listing(9).is_empty()
}

test "the average trip is over every included trip, even at places where some didn't stop" {
  var tally = tally_along([0, 1, 2, 3, 4])
  counts = Counts { boardings: [2, 3, 0], exits: [0, 2, 3] }
  tally.add("t1", :included([0, 1, 3], counts, RideTable { arrivals: [[], [2], [0, 3]] }))
  tally.add_express(1, 4, 4)
  expect tally.average_trip() == Counts { boardings: [10, 35, 0, 0, 0], exits: [0, 10, 0, 15, 20] }
}

test "rejected and off-route trips are no part of the average trip" {
  var tally = tally_along([0, 1])
  tally.add("t1", :off_route)
  tally.add("t2", :rejected(TooMuchCorrection { needed: 9, allowed: 2 }))
  expect tally.average_trip() is none

  tally.add_express(0, 1, 3)
  expect tally.average_trip() == Counts { boardings: [30, 0], exits: [0, 30] }
}
