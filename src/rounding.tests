// These check the table that a trip ends up with. It's the rounded one, as ride_tables.tests shows.
import ./counts { Counts }
import ./ride_tables { estimate }
import ./samples { DoorCount, SampleStop }

fn rounding_error(counts: Counts, seed: u64) -> F64 {
  arrivals = estimate(counts, seed).arrivals
  samples.largest_error(counts, arrivals.map(origins => origins.map(riders => F64(riders))))
}

test "each exact entry is just rounded up or down" (
  first: DoorCount,
  stops: List<SampleStop>,
  seed: u64,
) {
  expect rounding_error(samples.driven(first, stops), seed) < 1.0
}

test "rounding errors don't build up along a long trip" {
  seed = each(0..10)
  expect rounding_error(samples.uneven(seed), u64(seed)) < 1.0
}

// Fair rounding takes 0.3 up three times in ten, so its errors add up as those of coin tosses do.
// This allows five standard deviations, and two riders for the rarest rides.
test "over many trips, rounding favors no pair of stops" {
  riders = each(10, 40, 150)
  var errors = Map<(Size, Size), F64>(), variances = Map<(Size, Size), F64>()
  for seed in 0..1000 {
    counts = samples.random_rides(seed, stop_count: 20, riders: riders)
    arrivals = estimate(counts, u64(1000 + seed)).arrivals  // not the seed that made the trip
    for to, origins in samples.exact_table(counts) {
      for from, exact in origins {
        fraction = exact - exact.floor()
        errors.get_or_insert((from, to), 0.0) += F64(arrivals[to][from]) - exact
        variances.get_or_insert((from, to), 0.0) += fraction * (1.0 - fraction)
      }
    }
  }

  for ride, error in errors { expect error.abs() <= 5.0 * variances[ride].sqrt() + 2.0 }
}

// With three aboard, each has a one in three chance of being the next off, so about 34 of these 101
// riders go just one stop.
test "short rides aren't lost on a quiet bus" {
  arrivals = estimate(samples.full_bus(stop_count: 100, load: 3, staying: 2), seed: 0).arrivals
  one_stop_rides = arrivals[1..].sum(origins => origins[origins.size - 1])
  expect 24 <= one_stop_rides <= 44
}

fn same(stops: Size, count: Size) -> List<Size> { List.filled(stops, count) }

// Scaling has 2.996 people riding from the 15th stop to the 60th.
test "a ride that scaling puts at three people isn't given five" {
  boardings = same(14, 5) + [88, 5, 5] + same(25, 0) + [2, 83] + same(5, 0) + same(10, 2) + [33, 0]
  exits = same(17, 0) + same(33, 1) + same(9, 0) + [10, 263]
  expect estimate(Counts { boardings, exits }, seed: 0).arrivals[59][14] is 2 | 3
}
