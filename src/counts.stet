// How many people got on and off at each stop of one trip.
import ./correction_sizes { correction_size }

// The analysis is proved not to overflow for up to this many boardings plus exits, which is far
// more than a trip may have.
pub const max_total = 1_000_000_000

// Both lists are in the order of the stops. At a stop, people get off before others get on.
pub data Counts { boardings: List<Size>, exits: List<Size> }
  where boardings.size == exits.size and boardings.size >= 2

pub fn Counts.stop_count(self) -> Size { @boardings.size }

// Only claims and proofs can call this, since its sum is exact and can't overflow. Code that runs,
// which includes a plain `require`, has to add the two sums itself.
pub spec fn Counts.total(self) -> Int { @boardings.sum() + @exits.sum() }

// How many people are on the bus as it leaves a stop.
pub spec fn Counts.load_after(self, stop: Int) -> Int {
  @boardings[..stop + 1].sum() - @exits[..stop + 1].sum()
}

// How many people stay on through a stop: those who boarded before it, less all who have got off.
pub spec fn Counts.staying_at(self, stop: Int) -> Int {
  @boardings[..stop].sum() - @exits[..stop + 1].sum()
}

// Whether a real bus could have these counts: everyone who gets off boarded at an earlier stop, and
// everyone who boards gets off.
pub spec fn Counts.is_possible(self) -> Bool {
  (every stop in 0..@boardings.size { @staying_at(stop) >= 0 }) and @boardings.sum() == @exits.sum()
}

// Returns how many people are on the bus as it leaves each stop.
pub inline fn Counts.loads(self) -> List<Int> {
  claim result.size == @boardings.size
  claim every stop, load in result { load == @load_after(stop) }

  // **Loads.** They're never negative, and the bus ends its trip empty.
  claim if @is_possible() {
    (every load in result { load >= 0 }) and result.last() == some(0)
  }

  var loads = List<Int>(), aboard = 0
  for stop in 0..@stop_count() {
    invariant aboard == @boardings[..stop].sum() - @exits[..stop].sum()

    aboard += @boardings[stop] - @exits[stop]
    loads.push(aboard)
  }

  loads
}

expect Counts { boardings: [3, 0, 2, 0], exits: [0, 4, 0, 1] }.loads() == [3, -1, 1, 0]

// Returns how many boardings and exits were added or removed to make `corrected`.
pub fn Counts.changes_to(self, corrected: Counts) -> Int {
  require corrected.stop_count() == @stop_count()
  claim result == correction_size(self, corrected)

  var changes = 0
  for stop in 0..@stop_count() {
    changes += (corrected.boardings[stop] - @boardings[stop]).abs()
    changes += (corrected.exits[stop] - @exits[stop]).abs()
  }

  changes
}

expect Counts { boardings: [3, 1], exits: [1, 2] }.changes_to(Counts {
  boardings: [3, 0],
  exits: [0, 3],
}) == 3
