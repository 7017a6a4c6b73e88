// Adds up finished trips along a route, to say how far people rode and where they got on and off.
import ./averages
import ./counts { Counts }
import ./passenger_metres
import ./rosters { Member, Roster, Standing, are_sound, is_in_order }
import ./routes { Route }
import ./ride_tables { RideTable }
import ./trips { TripId }

// The indexes of the places where a ride began and ended.
pub data Pair { from: Size, to: Size }

pub data RankedPair { pair: Pair, riders: Int }

// How many rides were at least `from` metres long, and less than `to`.
pub data Band { from: Int, to: Int, riders: Int }

pub type Tally {
  pub readonly route: Route,
  pub readonly roster: Roster = Roster(),
  pub readonly riders: Int = 0,
  pub readonly metres: Int = 0,
  by_place: Counts,  // the included trips' corrected counts, added up at each of the route's places
  pairs: Map<Pair, Int> = Map(),  // the riders of each pair that has any
}
  // The totals come from the tables, and these check them against the corrected counts.
  claim if are_sound(@roster.members) { @riders == boardings_of(@roster.members) }
  claim if are_sound(@roster.members) { @metres == load_metres_of(@roster.members, @route) }
  claim @pairs.values().sum() == @riders

  claim @by_place.boardings.size == @route.places.size
  claim every place in 0..@by_place.boardings.size {
    @by_place.boardings[place] == boardings_at(@roster.members, place)
      and @by_place.exits[place] == exits_at(@roster.members, place)
  }

  claim if are_sound(@roster.members) { @by_place.is_possible() }

pub fn Tally.new(take route: Route) -> Tally {
  nobody: List<Size> = List.filled(route.places.size, 0)
  Tally { route, by_place: Counts { boardings: nobody, exits: nobody } }
}

pub fn Tally.add(edit self, id: TripId, standing: Standing) {
  claim @roster.members == old @roster.members + [Member { id, standing }] and @route == old @route

  if standing is :included(fit, corrected, rides) {
    (riders, metres) = add_rides(edit @pairs, @route, fit, rides)
    proof if standing.is_sound() {
      passenger_metres.rides_agree_with_loads(corrected, rides, marks(@route, fit))
      passenger_metres.rides_agree_with_exits(rides.arrivals, corrected.exits)
    }

    add_counts(edit @by_place, fit, corrected)
    @riders += riders
    @metres += metres
  }

  @roster.add(id, standing)
}

// Returns how many rode on the trip, and their metres.
fn add_rides(
  edit pairs: Map<Pair, Int>,
  route: Route,
  fit: [Size],
  rides: RideTable,
) -> (Int, Int) {
  claim result.0 == rides.arrivals.sum(origins => origins.sum())
  claim result.1 == passenger_metres.by_rides(rides.arrivals, marks(route, fit))
  claim pairs.values().sum() == (old pairs).values().sum() + result.0

  var all_riders = 0, metres = 0
  for to, origins in rides.arrivals {
    invariant all_riders == rides.arrivals[..to].sum(earlier => earlier.sum())
    invariant metres == passenger_metres.by_rides(rides.arrivals[..to], marks(route, fit))
    invariant pairs.values().sum() == (old pairs).values().sum() + all_riders

    spec riders_before = all_riders
    spec metres_before = metres
    for from, riders in origins {
      invariant all_riders == riders_before + origins[..from].sum()
      invariant metres
        == metres_before + passenger_metres.arriving(origins[..from], marks(route, fit), to)
      invariant pairs.values().sum() == (old pairs).values().sum() + all_riders

      if riders == 0 { continue }
      pairs.get_or_insert(Pair { from: fit[from], to: fit[to] }, 0) += riders
      all_riders += riders
      metres += riders * route.distance(fit[from], fit[to])
    }
  }

  (all_riders, metres)
}

fn add_counts(edit by_place: Counts, fit: [Size], corrected: Counts) {
  spec before = old by_place
  claim by_place.boardings.size == before.boardings.size
  claim every at in 0..by_place.boardings.size {
    by_place.boardings[at] == before.boardings[at] + people_at(corrected.boardings, fit, at)
      and by_place.exits[at] == before.exits[at] + people_at(corrected.exits, fit, at)
  }

  spec is_sound = before.is_possible() and corrected.is_possible() and is_in_order(fit, corrected)
  claim if is_sound { by_place.is_possible() }

  for stop, place in fit {
    // Whoever is aboard so far stays on through every later place.
    invariant if is_sound {
      by_place.boardings.sum() - by_place.exits.sum() == corrected.load_after(stop - 1)
        and every at in 0..by_place.boardings.size {
          by_place.staying_at(at)
            >= if stop > 0 and at > fit[stop - 1] { corrected.load_after(stop - 1) } else { 0 }
        }
    }

    by_place.boardings[place] += corrected.boardings[stop]
    by_place.exits[place] += corrected.exits[stop]
  }
}

// Returns the included trips' average counts at each place, in tenths of a person.
pub fn Tally.average_trip(self) -> Counts? {
  claim (result is none) == (@roster.included == 0)
  claim if result is some(shown) { is_average(shown, @roster.members, @route) }
  claim if result is some(shown) and are_sound(@roster.members) { shown.is_possible() }

  if @roster.included == 0 { none } else { averages.in_tenths(@by_place, @roster.included) }
}

// Returns the metres per rider, to the nearest whole number with halves up.
pub fn Tally.mean(self) -> Int {
  if @riders == 0 { 0 } else { (2 * @metres + @riders) / (2 * @riders) }
}

// Returns the bands that have riders, shortest first.
pub fn Tally.bands(self, width: Int) -> List<Band> {
  require width > 0
  claim result.sum(band => band.riders) == @riders

  var by_start = Map<Int, Int>()
  for pair, riders in @pairs {
    invariant by_start.values().sum() + _rest.entry_list().sum(entry => entry.value) == @riders

    length = @route.distance(pair.from, pair.to)
    by_start.get_or_insert(length - length % width, 0) += riders
  }

  by_start.map((from, riders) => Band { from, to: from + width, riders }).sorted_by(it => it.from)
}

// Ties go by place, so the order in which trips were named makes no difference.
pub fn Tally.busiest(self, count: Size) -> List<RankedPair> {
  claim result.size == min(count, @pairs.size)
  claim if count >= @pairs.size { result.sum(ranked => ranked.riders) == @riders }

  var ranked = @pairs.map((pair, riders) => RankedPair { pair, riders })
  ranked.sort_by(it => (-it.riders, it.pair.from, it.pair.to))
  ranked.truncate(count)
  ranked
}

// ## What the totals should be

// The included trips' corrected boardings.
pub spec fn boardings_of(members: [Member]) -> Int {
  members.sum(member => if member.standing is :included(_, corrected, _) {
    corrected.boardings.sum()
  } else {
    0
  })
}

// Each included trip's corrected load on each stretch, times that stretch's length.
pub spec fn load_metres_of(members: [Member], route: Route) -> Int {
  members.sum(member => if member.standing is :included(fit, corrected, _) {
    passenger_metres.by_loads(corrected, marks(route, fit))
  } else {
    0
  })
}

// Whether each figure is less than a tenth from the included trips' exact average at its place.
pub spec fn is_average(shown: Counts, members: [Member], route: Route) -> Bool {
  included = members.count(member => member.standing is :included(_, _, _))
  shown.boardings.size == route.places.size and every place in 0..route.places.size {
    averages.is_within_a_tenth(shown.boardings[place], boardings_at(members, place), included)
      and averages.is_within_a_tenth(shown.exits[place], exits_at(members, place), included)
  }
}

spec fn boardings_at(members: [Member], place: Int) -> Int {
  members.sum(member => if member.standing is :included(fit, corrected, _) {
    people_at(corrected.boardings, fit, place)
  } else {
    0
  })
}

spec fn exits_at(members: [Member], place: Int) -> Int {
  members.sum(member => if member.standing is :included(fit, corrected, _) {
    people_at(corrected.exits, fit, place)
  } else {
    0
  })
}

// A trip's count at a place, which is 0 if it didn't stop there.
spec fn people_at(people: [Size], fit: [Size], place: Int) -> Int {
  last = fit.last() else return 0
  stop = fit.size - 1
  people_at(people, fit[..stop], place) + if last == place { people.get(stop) else 0 } else { 0 }
}

// The order in which trips were named makes no difference to their average.
pub proof fn order_is_ignored(a: Tally, b: Tally) {
  require a.route == b.route and is_permutation(a.roster.members, b.roster.members)
  claim a.average_trip() == b.average_trip()
}

spec fn marks(route: Route, fit: [Size]) -> [Int] { fit.map(place => route.metres_at(place)) }
