// Estimates how many whole passengers rode between each pair of a trip's stops.
import ./counts { Counts, max_total }
import ./letting_off
import ./rounding
import ./scaling { is_triangle }

// `arrivals[to][from]` is how many rode from one stop to a later one. A stop's list only has
// entries for the stops before it, so there's no place for someone who got off before boarding.
pub data RideTable { arrivals: List<List<Size>> }

pub spec fn RideTable.matches(self, counts: Counts) -> Bool {
  is_triangle(@arrivals, counts.boardings.size)
    and (every to, origins in @arrivals { origins.sum() == counts.exits[to] })
    and (every from, boarded in counts.boardings { rides_from(@arrivals, from) == boarded })
}

pub spec fn rides_from(arrivals: [List<Size>], from: Int) -> Int {
  arrivals.sum(origins => origins.get(from) else 0)
}

// Scaling decides who rode where, and rounding makes those figures whole. Both use floating point,
// and are only tested. Letting riders off is the step that's proved to match the counts.
pub fn estimate(counts: Counts, seed: u64) -> RideTable {
  proved require counts.is_possible() and counts.total() <= 2 * max_total
  claim result.matches(counts)

  scaled = scaling.scale(counts)
  rounded = rounding.round(scaled, seed)
  letting_off.match_counts(counts, rounded)
}
