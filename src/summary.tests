// Adds a trip whose riders all go from its first stop to its last.
fn Summary.add_ride(edit self, stops: List<StopName>, riders: Size) {
  unused: List<Size> = List.filled(stops.size - 1, 0)
  @add_accepted(stops, Counts { boardings: [riders] + unused, exits: unused + [riders] })
}

fn Summary.listing(self, count: Size) -> List<Text> {
  @busiest(count).map(it => {
    "{it.stretch.from}-{it.stretch.to} {it.traffic.riders} {it.traffic.passes} {it.traffic.peak}"
  })
}

test "trips that share a stretch are added up, wherever it comes in each" {
  var summary = Summary()
  summary.add_accepted(["A", "B", "C"], Counts { boardings: [7, 1, 0], exits: [0, 3, 5] })
  summary.add_ride(["B", "C", "D"], 4)
  expect summary.accepted == 2
  expect summary.listing(9) == ["B-C 9 2 5", "A-B 7 1 7", "C-D 4 1 4"]
  expect summary.listing(1) == ["B-C 9 2 5"]
}

test "each direction is a stretch of its own, and a loop counts each time around" {
  var summary = Summary()
  summary.add_ride(["A", "B", "A", "B"], 3)
  expect summary.listing(9) == ["A-B 6 2 3", "B-A 3 1 3"]
}

test "ties go by name" {
  var summary = Summary()
  summary.add_ride(["C", "A", "D", "A", "B"], 0)
  expect summary.listing(3) == ["A-B 0 1 0", "A-D 0 1 0", "C-A 0 1 0"]
}

test "a rejected trip is named, and adds no riders" {
  var summary = Summary()
  summary.add_rejected("t1", TooMuchCorrection { needed: 9, allowed: 2 })
  expect summary.rejected.map(((id, _)) => id) == ["t1"]
  expect summary.accepted == 0 and summary.listing(9).is_empty()
}

test "a summary has room for 10,000 stretches" {
  var summary = Summary()
  for i in 0..10_000 { summary.add_ride(["A", "B{i}"], 1) }
  summary.add_ride(["A", "B0"], 1)
  expect summary.add_ride(["A", "C"], 1) fails TooManyStretches {}
}
