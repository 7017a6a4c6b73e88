// Adds up finished trips, to find the stretches that carried the most riders.
import ./counts { Counts }
import ./repair { TooMuchCorrection }
import ./trips { StopName, TripId }

// Far more than a route has. It bounds the memory that one summary takes.
pub const max_stretches = 10_000

pub data TooManyStretches {}

// The ride from one stop to the next.
pub data Stretch { from: StopName, to: StopName }

// `passes` is how many times a bus drove the stretch, and `peak` is the most that one carried.
pub data Traffic { riders: Int = 0, passes: Int = 0, peak: Int = 0 }

pub data RankedStretch { stretch: Stretch, traffic: Traffic }

pub type Summary {
  pub readonly accepted: Int = 0,
  pub readonly rejected: List<(TripId, TooMuchCorrection)> = [],
  stretches: Map<Stretch, Traffic> = Map(),
  pub readonly passes: ProofOnly<List<Pass>> = proof_only([]),  // of all the accepted trips
}
  // It has the right figures for each stretch that was driven, and none for any other.
  claim every stretch, traffic in @stretches { traffic.is_total(stretch, @passes) }
  claim every pass in @passes { @stretches.has(pass.stretch) }
  claim @stretches.size == stretch_count(@passes)

pub fn Summary.new() -> Summary { Summary {} }

pub fn Summary.add_rejected(edit self, id: TripId, reason: TooMuchCorrection) {
  @rejected.push((id, reason))
}

// If this fails, discard the summary, since it has only part of the trip.
pub fn Summary.add_accepted(edit self, stops: [StopName], corrected: Counts) {
  require stops.size == corrected.stop_count()
  claim @passes == old @passes + passes_of(stops, corrected)
  claim fails == has_too_many_stretches(@passes)

  loads = corrected.loads()
  for stop in 0..stops.size - 1 {
    invariant @passes == old @passes + passes_of(stops, corrected)[..stop]

    @add_pass(Stretch { from: stops[stop], to: stops[stop + 1] }, loads[stop])
  }

  if @stretches.size > max_stretches { fail TooManyStretches {} }
  @accepted += 1
}

fn Summary.add_pass(edit self, stretch: Stretch, load: Int) {
  claim @passes == old @passes + [Pass { stretch, load }]

  edit traffic = @stretches.get_or_insert(stretch, Traffic {})
  traffic.riders += load
  traffic.passes += 1
  traffic.peak = max(traffic.peak, load)
  @passes = proof_only(@passes + [Pass { stretch, load }])
}

pub fn Summary.busiest(self, count: Size) -> List<RankedStretch> {
  claim is_ranking(result, @passes, count)

  busiest_of(@stretches.map((stretch, traffic) => RankedStretch { stretch, traffic }), count)
}

// Ties go by the stops' names, so the order in which trips were named makes no difference.
fn busiest_of(all: [RankedStretch], count: Size) -> List<RankedStretch> {
  proved require has_no_repeats(all)
  claim result.size == min(count, all.size) and has_no_repeats(result)
  claim every shown in result { all.has(shown) }
  claim every i in 1..result.size { result[i - 1].rank() <= result[i].rank() }

  // No stretch is left out in favor of a quieter one.
  claim every other in all {
    result.has(other)
      or (result.size == count and every shown in result { shown.rank() <= other.rank() })
  }

  var ranked = all.sorted_by(it => (-it.traffic.riders, it.stretch.from[..], it.stretch.to[..]))
  ranked.truncate(count)
  ranked
}

// ## What a summary should say

// One bus driving one stretch, with `load` people aboard.
pub spec data Pass { stretch: Stretch, load: Int }

pub spec fn passes_of(stops: [StopName], counts: Counts) -> [Pass] {
  range_list(0, min(stops.size, counts.boardings.size) - 1).map(stop => Pass {
    stretch: Stretch { from: stops[stop], to: stops[stop + 1] },
    load: counts.load_after(stop),
  })
}

spec fn loads_on(stretch: Stretch, passes: [Pass]) -> [Int] {
  passes.filter(pass => pass.stretch == stretch).map(pass => pass.load)
}

// How many different stretches were driven.
spec fn stretch_count(passes: [Pass]) -> Int {
  last = passes.last() else return 0
  earlier = passes[..passes.size - 1]
  stretch_count(earlier) + if earlier.any(pass => pass.stretch == last.stretch) { 0 } else { 1 }
}

// The limit as README.md gives it. It doesn't use `max_stretches`, so that it checks that constant.
pub spec fn has_too_many_stretches(passes: [Pass]) -> Bool { stretch_count(passes) > 10_000 }

pub proof fn more_passes_lose_no_stretch(passes: [Pass], more: [Pass]) {
  claim stretch_count(passes + more) >= stretch_count(passes)

  if more.size > 0 { more_passes_lose_no_stretch(passes, more[..more.size - 1]) }
}

// Whether some bus drove the stretch, and these are its figures.
spec fn Traffic.is_total(self, stretch: Stretch, passes: [Pass]) -> Bool {
  loads = loads_on(stretch, passes)
  loads.size > 0
    and @riders == loads.sum()
    and @passes == loads.size
    and (every load in loads { load <= @peak })
    and (@peak == 0 or loads.has(@peak))
}

// Whether these are the `count` busiest stretches, or all if there are fewer, with their figures.
pub spec fn is_ranking(ranked: [RankedStretch], passes: [Pass], count: Int) -> Bool {
  ranked.size == min(count, stretch_count(passes))
    and has_no_repeats(ranked)
    and (every shown in ranked { shown.traffic.is_total(shown.stretch, passes) })
    and (every i in 1..ranked.size { ranked[i - 1].rank() <= ranked[i].rank() })
    and every pass in passes {
      other = rank_of(pass.stretch, loads_on(pass.stretch, passes).sum())
      (any shown in ranked { shown.stretch == pass.stretch })
        or (ranked.size == count and every shown in ranked { shown.rank() <= other })
    }
}

spec fn has_no_repeats(ranked: [RankedStretch]) -> Bool {
  every j in 0..ranked.size {
    every i in 0..j { ranked[i].stretch != ranked[j].stretch }
  }
}

// A lower rank is listed first.
spec fn rank_of(stretch: Stretch, riders: Int) -> (Int, StopName, StopName) {
  (-riders, stretch.from, stretch.to)
}

spec fn RankedStretch.rank(self) -> (Int, StopName, StopName) { rank_of(@stretch, @traffic.riders) }
