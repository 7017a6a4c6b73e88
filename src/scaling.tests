import ./samples { DoorCount, SampleStop, largest_error }

test "exits are shared among those aboard" {
  arrivals = scale(Counts { boardings: [8, 3, 0, 0], exits: [0, 2, 3, 6] })
  expect arrivals.map(origins => origins.map(riders => riders.to_fixed(2)).join(" "))
    == ["", "2.00", "2.00 1.00", "4.00 2.00 0.00"]
}

test "nobody rides through a stop where the bus emptied" {
  arrivals = scale(Counts { boardings: [5, 7, 0], exits: [0, 5, 7] })
  expect arrivals[2] == [0.0, 7.0]
}

test "scaling reaches the exact table" (first_boardings: DoorCount, stops: List<SampleStop>) {
  counts = samples.driven(first_boardings, stops)
  expect largest_error(counts, scale(counts)) < 0.001
}

test "a long trip converges, however few stay on at each stop" {
  counts = samples.full_bus(stop_count: 250, load: 999, staying: each(0, 1, 30, 300, 998, 999))
  expect largest_error(counts, scale(counts)) < 0.001
}

test "scaling that runs out of rounds returns the table that it has" {
  counts = Counts { boardings: [8, 3, 0, 0], exits: [0, 2, 3, 6] }
  expect scale(counts, max_rounds: 0) == [[], [1.0], [1.0, 1.0], [1.0, 1.0, 1.0]]
}

// Otherwise scaling could become fifty times slower, and still pass the other tests.
test "two rounds are enough for a long trip" {
  counts = samples.uneven(each(20..30))
  expect largest_error(counts, scale(counts, max_rounds: 2)) < 0.001
}

test "a long trip converges when its counts are of very different sizes" {
  counts = samples.uneven(each(0..20))
  expect largest_error(counts, scale(counts)) < 0.001
}
