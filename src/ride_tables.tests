import ./samples { DoorCount, SampleStop }

test "a table that's already whole is kept" {
  table = estimate(Counts { boardings: [8, 3, 0, 0], exits: [0, 2, 3, 6] }, seed: 0)
  expect table.arrivals == [[], [2], [2, 1], [4, 2, 0]]
}

test "an empty bus has no rides" {
  expect estimate(Counts { boardings: [0, 0], exits: [0, 0] }, seed: 0).arrivals == [[], [0]]
}

test "rounding keeps the totals, so letting riders off changes nothing" (
  first: DoorCount,
  stops: List<SampleStop>,
  seed: u64,
) {
  counts = samples.driven(first, stops)
  rounded = rounding.round(scaling.scale(counts), seed)
  arrivals = estimate(counts, seed).arrivals
  expect arrivals.map(origins => origins.map(riders => F64(riders))) == rounded
}
