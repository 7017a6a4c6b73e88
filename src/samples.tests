// Trips for tests, and an independent way to work out their tables.
import random
import ./counts { Counts }

pub type DoorCount = Int where 0 <= it <= 999
pub data SampleStop { boardings: DoorCount, exits: DoorCount }

// Returns the counts of a real bus, which lets off only those who are aboard, and ends empty.
pub fn driven(first_boardings: DoorCount, stops: [SampleStop]) -> Counts {
  var boardings: List<Size> = [first_boardings], exits: List<Size> = [0]
  for stop in stops {
    exits.push(min(stop.exits, boardings.sum() - exits.sum()))
    boardings.push(stop.boardings)
  }

  exits.push(boardings.sum() - exits.sum())
  boardings.push(0)
  Counts { boardings, exits }
}

// A bus that's full between stops, where all but `staying` people get off.
pub fn full_bus(stop_count: Size, load: Size, staying: Size) -> Counts {
  between: List<Size> = List.filled(stop_count - 2, load - staying)
  Counts { boardings: [load] + between + [0], exits: [0] + between + [load] }
}

// A trip of 250 stops, where crowds, single riders and unused stops are mixed at random.
pub fn uneven(seed: Int) -> Counts {
  sizes: List<DoorCount> = [0, 0, 1, 2, 30, 500, 999]
  var rng = random.new(seed)
  driven(999, List.filled_by(248, _ => {
    SampleStop { boardings: sizes[rng.below(sizes.size)], exits: sizes[rng.below(sizes.size)] }
  }))
}

// A trip whose riders each go between two stops that are picked at random.
pub fn random_rides(seed: Int, stop_count: Size, riders: Size) -> Counts {
  var rng = random.new(seed)
  var boardings: List<Size> = List.filled(stop_count, 0), exits: List<Size> = copy boardings
  for _ in 0..riders {
    ends = rng.sample(List.filled_by(stop_count, stop => stop), 2).sorted()
    boardings[ends[0]] += 1
    exits[ends[1]] += 1
  }

  Counts { boardings, exits }
}

// The table that scaling converges to is known to be the one in which everyone aboard is equally
// likely to get off. This works that one out directly.
pub fn exact_table(counts: Counts) -> List<List<F64>> {
  var arrivals = List<List<F64>>(), aboard = List<F64>(), load = 0
  for stop, exiting in counts.exits {
    share = if load == 0 { 0.0 } else { F64(exiting) / F64(load) }
    arrivals.push(aboard.map(riders => riders * share))
    aboard = aboard.map(riders => riders * (1.0 - share))
    aboard.push(F64(counts.boardings[stop]))
    load += counts.boardings[stop] - exiting
  }

  arrivals
}

// Returns the most that any entry differs from the exact table's.
pub fn largest_error(counts: Counts, arrivals: [List<F64>]) -> F64 {
  var largest = 0.0
  for to, origins in exact_table(counts) {
    for from, riders in origins {
      error = (arrivals[to][from] - riders).abs()
      expect not error.is_nan()
      largest = max(largest, error)
    }
  }

  largest
}
