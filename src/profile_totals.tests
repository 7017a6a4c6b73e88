import ./repair { TooMuchCorrection }
import ./ride_tables { RideTable }
import ./routes { Metres, Place }

fn totals_along(distances: [Metres]) -> ProfileTotals {
  ProfileTotals(Route { places: distances.map(metres => Place { name: "A", metres }) })
}

// Adds a trip that only stops at two places.
fn ProfileTotals.add_express(edit self, from: Size, to: Size, riders: Size) {
  counts = Counts { boardings: [riders, 0], exits: [0, riders] }
  @add("t", :included([from, to], counts, RideTable { arrivals: [[], [riders]] }))
}

test "the average trip is over every included trip, even at places where some didn't stop" {
  var totals = totals_along([0, 1, 2, 3, 4])
  counts = Counts { boardings: [2, 3, 0], exits: [0, 2, 3] }
  totals.add("t1", :included([0, 1, 3], counts, RideTable { arrivals: [[], [2], [0, 3]] }))
  totals.add_express(1, 4, 4)
  expect totals.average_trip() == Counts { boardings: [10, 35, 0, 0, 0], exits: [0, 10, 0, 15, 20] }
}

test "rejected and off-route trips are no part of the average trip" {
  var totals = totals_along([0, 1])
  totals.add("t1", :off_route)
  totals.add("t2", :rejected(TooMuchCorrection { needed: 9, allowed: 2 }))
  expect totals.average_trip() is none

  totals.add_express(0, 1, 3)
  expect totals.average_trip() == Counts { boardings: [30, 0], exits: [0, 30] }
}
