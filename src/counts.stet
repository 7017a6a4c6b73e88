// How many people got on and off at each stop of one trip.

// Both lists are in the order of the stops. At a stop, people get off before others get on.
pub data Counts { boardings: List<Size>, exits: List<Size> }
  where boardings.size == exits.size and boardings.size >= 2

pub fn Counts.stop_count(self) -> Size { @boardings.size }
