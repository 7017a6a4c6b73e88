import ./samples { DoorCount, SampleStop }

type TripCount = Int where 1 <= it <= 10_000

test "the running totals go to the nearest tenth, with halves up" {
  expect column_in_tenths([1, 1, 1, 0, 9], 3) == [3, 4, 3, 0, 30]
  expect column_in_tenths([1, 1, 1, 1], 20) == [1, 0, 1, 0]
}

// Rounding each figure to its nearest tenth would have 0.3 get on twice, and 0.7 get off.
test "no more get off than got on" {
  expect in_tenths(Counts { boardings: [1, 1, 0], exits: [0, 0, 2] }, 3)
    == Counts { boardings: [3, 4, 0], exits: [0, 0, 7] }
}

// Here it would have 0.7 get on, and 0.3 get off twice.
test "nobody is left aboard" {
  expect in_tenths(Counts { boardings: [2, 0, 0], exits: [0, 1, 1] }, 3)
    == Counts { boardings: [7, 0, 0], exits: [0, 3, 4] }
}

fn check_average(totals: Counts, trip_count: TripCount) {
  shown = in_tenths(totals, trip_count)
  exact_loads = totals.loads()
  for stop, load in shown.loads() {
    expect (shown.boardings[stop] * trip_count - 10 * totals.boardings[stop]).abs() < trip_count
    expect (shown.exits[stop] * trip_count - 10 * totals.exits[stop]).abs() < trip_count
    expect (load * trip_count - 10 * exact_loads[stop]).abs() < trip_count
    expect load >= shown.boardings[stop]
  }

  expect shown.loads().last() == 0
}

test "the average is a possible trip, and within a tenth of the exact one" (
  first_boardings: DoorCount,
  stops: List<SampleStop>,
  trip_count: TripCount,
) {
  check_average(samples.driven(first_boardings, stops), trip_count)
}

test "errors don't pile up along the longest route" {
  totals = each(samples.uneven(1), samples.random_rides(1, 250, 300), samples.full_bus(250, 2, 1))
  check_average(totals, each(1, 3, 7, 20, 21, 10_000))
}
