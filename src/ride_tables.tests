import ./samples { DoorCount, SampleStop }

fn rounding_error(counts: Counts, seed: u64) -> F64 {
  arrivals = estimate(counts, seed).arrivals
  samples.largest_error(counts, arrivals.map(origins => origins.map(riders => F64(riders))))
}

test "a table that's already whole is kept" {
  table = estimate(Counts { boardings: [8, 3, 0, 0], exits: [0, 2, 3, 6] }, seed: 0)
  expect table.arrivals == [[], [2], [2, 1], [4, 2, 0]]
}

fn without_rounding(counts: Counts) -> RideTable {
  to_whole_passengers(counts, scaling.scale(counts))
}

test "in a table that isn't whole, a lone exit goes to the origin with the largest share" {
  table = without_rounding(Counts { boardings: [1, 3, 0, 0], exits: [0, 0, 1, 3] })
  expect table.arrivals == [[], [0], [0, 1], [1, 2, 0]]
}

test "in a table that isn't whole, a rider from a quiet stop isn't always left until last" {
  table =
    without_rounding(Counts { boardings: [4, 1, 0, 0, 0, 0, 0], exits: [0, 0, 1, 1, 1, 1, 1] })
  expect table.arrivals[2..].map(origins => origins[1]) == [0, 0, 1, 0, 0]
}

test "an empty bus has no rides" {
  expect estimate(Counts { boardings: [0, 0], exits: [0, 0] }, seed: 0).arrivals == [[], [0]]
}

test "each exact entry is just rounded up or down" (
  first: DoorCount,
  stops: List<SampleStop>,
  seed: u64,
) {
  expect rounding_error(samples.driven(first, stops), seed) < 1.0
}

test "rounding keeps the totals, so letting riders off changes nothing" (
  first: DoorCount,
  stops: List<SampleStop>,
  seed: u64,
) {
  counts = samples.driven(first, stops)
  rounded = rounding.round(scaling.scale(counts), seed)
  arrivals = to_whole_passengers(counts, rounded).arrivals
  expect arrivals.map(origins => origins.map(riders => F64(riders))) == rounded
}

test "rounding errors don't build up along a long trip" {
  seed = each(0..10)
  expect rounding_error(samples.uneven(seed), u64(seed)) < 1.0
}

// Fair rounding takes 0.3 up three times in ten, so its errors add up as those of coin tosses do.
// This allows five standard deviations, and two riders for the rarest rides.
test "over many trips, rounding favors no pair of stops" {
  riders = each(10, 40, 150)
  var errors = Map<(Size, Size), F64>(), variances = Map<(Size, Size), F64>()
  for seed in 0..1000 {
    counts = samples.random_rides(seed, stop_count: 20, riders: riders)
    arrivals = estimate(counts, u64(1000 + seed)).arrivals  // not the seed that made the trip
    for to, origins in samples.exact_table(counts) {
      for from, exact in origins {
        fraction = exact - exact.floor()
        errors.get_or_insert((from, to), 0.0) += F64(arrivals[to][from]) - exact
        variances.get_or_insert((from, to), 0.0) += fraction * (1.0 - fraction)
      }
    }
  }

  for ride, error in errors { expect error.abs() <= 5.0 * variances[ride].sqrt() + 2.0 }
}

test "a table that never fitted still gives whole passengers that match the counts" {
  riders = each(0.0, -1.0, 1e300, F64.infinity(), F64.infinity() - F64.infinity())
  unfitted = List.filled_by(4, to => List.filled(to, riders))
  counts = Counts { boardings: [8, 3, 0, 0], exits: [0, 2, 3, 6] }
  table = if each(false, true) { rounding.round(unfitted, seed: 0) } else { unfitted }
  arrivals = to_whole_passengers(counts, table).arrivals
  expect arrivals.map(origins => origins.sum()) == [0, 2, 3, 6]
  expect List.filled_by(4, from => arrivals.sum(origins => origins.get(from) else 0))
    == [8, 3, 0, 0]
}

// With three aboard, each has a one in three chance of being the next off, so about 34 of these 101
// riders go just one stop.
test "short rides aren't lost on a quiet bus" {
  arrivals = estimate(samples.full_bus(stop_count: 100, load: 3, staying: 2), seed: 0).arrivals
  one_stop_rides = arrivals[1..].sum(origins => origins[origins.size - 1])
  expect 24 <= one_stop_rides <= 44
}

// Scaling has 2.996 people riding from the 15th stop to the 60th.
test "a ride that scaling puts at three people isn't given five" {
  boardings = same(14, 5) + [88, 5, 5] + same(25, 0) + [2, 83] + same(5, 0) + same(10, 2) + [33, 0]
  exits = same(17, 0) + same(33, 1) + same(9, 0) + [10, 263]
  expect estimate(Counts { boardings, exits }, seed: 0).arrivals[59][14] is 2 | 3
}

fn same(stops: Size, count: Size) -> List<Size> { List.filled(stops, count) }
