// Adds up the rides of finished trips along a route, for TRAVEL to say how far people rode.
import ./passenger_metres
import ./ride_tables { RideTable }
import ./rosters { Member, Roster, Standing, are_sound }
import ./routes { Route }
import ./trips { TripId }

// The indexes of the places where a ride began and ended.
pub data Pair { from: Size, to: Size }

pub data RankedPair { pair: Pair, riders: Int }

// How many rides were at least `from` metres long, and less than `to`.
pub data Band { from: Int, to: Int, riders: Int }

pub type TravelTotals {
  pub readonly route: Route,
  pub readonly roster: Roster = Roster(),
  pub readonly riders: Int = 0,
  pub readonly metres: Int = 0,
  pairs: Map<Pair, Int> = Map(),  // the riders of each pair that has any
}
  // The totals come from the tables, and these check them against the corrected counts.
  claim if are_sound(@roster.members) { @riders == boardings_of(@roster.members) }
  claim if are_sound(@roster.members) { @metres == load_metres_of(@roster.members, @route) }
  claim @pairs.values().sum() == @riders

pub fn TravelTotals.new(take route: Route) -> TravelTotals { TravelTotals { route } }

pub fn TravelTotals.add(edit self, id: TripId, standing: Standing) {
  claim @roster.members == old @roster.members + [Member { id, standing }] and @route == old @route

  if standing is :included(fit, corrected, rides) {
    (riders, metres) = add_rides(edit @pairs, @route, fit, rides)
    proof if standing.is_sound() {
      passenger_metres.rides_agree_with_loads(corrected, rides, marks(@route, fit))
      passenger_metres.rides_agree_with_exits(rides.arrivals, corrected.exits)
    }

    @riders += riders
    @metres += metres
  }

  @roster.add(id, standing)
}

// Returns how many rode on the trip, and their metres.
fn add_rides(
  edit pairs: Map<Pair, Int>,
  route: Route,
  fit: [Size],
  rides: RideTable,
) -> (Int, Int) {
  claim result.0 == rides.arrivals.sum(origins => origins.sum())
  claim result.1 == passenger_metres.by_rides(rides.arrivals, marks(route, fit))
  claim pairs.values().sum() == (old pairs).values().sum() + result.0

  var all_riders = 0, metres = 0
  for to, origins in rides.arrivals {
    invariant all_riders == rides.arrivals[..to].sum(earlier => earlier.sum())
    invariant metres == passenger_metres.by_rides(rides.arrivals[..to], marks(route, fit))
    invariant pairs.values().sum() == (old pairs).values().sum() + all_riders

    spec riders_before = all_riders
    spec metres_before = metres
    for from, riders in origins {
      invariant all_riders == riders_before + origins[..from].sum()
      invariant metres
        == metres_before + passenger_metres.arriving(origins[..from], marks(route, fit), to)
      invariant pairs.values().sum() == (old pairs).values().sum() + all_riders

      if riders == 0 { continue }
      pair = Pair { from: fit[from], to: fit[to] }
      all_riders += riders
      metres += riders * route.distance(pair.from, pair.to)
      pairs.get_or_insert(pair, 0) += riders
    }
  }

  (all_riders, metres)
}

// Returns the metres per rider, to the nearest whole number with halves up.
pub fn TravelTotals.mean(self) -> Int {
  if @riders == 0 { 0 } else { (2 * @metres + @riders) / (2 * @riders) }
}

// Returns the bands that have riders, shortest first.
pub fn TravelTotals.bands(self, width: Int) -> List<Band> {
  require width > 0
  claim result.sum(band => band.riders) == @riders

  var by_start = Map<Int, Int>()
  for pair, riders in @pairs {
    invariant by_start.values().sum() + _rest.entry_list().sum(entry => entry.value) == @riders

    length = @route.distance(pair.from, pair.to)
    by_start.get_or_insert(length - length % width, 0) += riders
  }

  by_start.map((from, riders) => Band { from, to: from + width, riders }).sorted_by(it => it.from)
}

// Ties go by place, so the order in which trips were named makes no difference.
pub fn TravelTotals.busiest(self, count: Size) -> List<RankedPair> {
  claim result.size == min(count, @pairs.size)
  claim if count >= @pairs.size { result.sum(ranked => ranked.riders) == @riders }

  var ranked = @pairs.map((pair, riders) => RankedPair { pair, riders })
  ranked.sort_by(it => (-it.riders, it.pair.from, it.pair.to))
  ranked.truncate(count)
  ranked
}

// ## What the totals should be

// The included trips' corrected boardings.
pub spec fn boardings_of(members: [Member]) -> Int {
  members.sum(member => if member.standing is :included(_, corrected, _) {
    corrected.boardings.sum()
  } else {
    0
  })
}

// Each included trip's corrected load on each stretch, times that stretch's length.
pub spec fn load_metres_of(members: [Member], route: Route) -> Int {
  members.sum(member => if member.standing is :included(fit, corrected, _) {
    passenger_metres.by_loads(corrected, marks(route, fit))
  } else {
    0
  })
}

spec fn marks(route: Route, fit: [Size]) -> [Int] { fit.map(place => route.metres_at(place)) }
