// Adds up finished trips, to find the stretches that carried the most riders.
import ./counts { Counts }
import ./repair { TooMuchCorrection }
import ./trips { StopName, TripId }

// Far more than a route has. It bounds the memory that one summary takes.
pub const max_stretches = 10_000

pub data TooManyStretches {}

// The ride from one stop to the next.
pub data Stretch { from: StopName, to: StopName }

// `passes` is how many times a bus drove the stretch, and `peak` is the most that one carried.
pub data Traffic { riders: Int = 0, passes: Int = 0, peak: Int = 0 }

pub data RankedStretch { stretch: Stretch, traffic: Traffic }

pub type Summary {
  pub readonly accepted: Int = 0,
  pub readonly rejected: List<(TripId, TooMuchCorrection)> = [],
  stretches: Map<Stretch, Traffic> = Map(),
}

pub fn Summary.new() -> Summary { Summary {} }

pub fn Summary.add_rejected(edit self, id: TripId, reason: TooMuchCorrection) {
  @rejected.push((id, reason))
}

// If this fails, discard the summary, since it has only part of the trip.
pub fn Summary.add_accepted(edit self, stops: [StopName], corrected: Counts) {
  require stops.size == corrected.stop_count()

  loads = corrected.loads()
  for stop in 0..stops.size - 1 {
    stretch = Stretch { from: stops[stop], to: stops[stop + 1] }
    edit traffic = @stretches.get_or_insert(stretch, Traffic {})
    traffic.riders += loads[stop]
    traffic.passes += 1
    traffic.peak = max(traffic.peak, loads[stop])
  }

  if @stretches.size > max_stretches { fail TooManyStretches {} }
  @accepted += 1
}

pub fn Summary.busiest(self, count: Size) -> List<RankedStretch> {
  busiest_of(@stretches.map((stretch, traffic) => RankedStretch { stretch, traffic }), count)
}

// Ties go by the stops' names, so the order in which trips were named makes no difference.
fn busiest_of(all: [RankedStretch], count: Size) -> List<RankedStretch> {
  claim result.size == min(count, all.size)
  claim every i in 1..result.size { result[i - 1].traffic.riders >= result[i].traffic.riders }

  // No stretch is left out in favor of a quieter one.
  claim every other in all {
    result.has(other) or every shown in result { shown.traffic.riders >= other.traffic.riders }
  }

  var ranked = all.sorted_by(it => (-it.traffic.riders, it.stretch.from[..], it.stretch.to[..]))
  ranked.truncate(count)
  ranked
}
