// Adds up the counts of finished trips along a route, for PROFILE to show the average trip.
import ./averages
import ./counts { Counts }
import ./rosters { Member, Roster, Standing, are_sound, is_in_order }
import ./routes { Route }
import ./trips { TripId }

pub type ProfileTotals {
  pub readonly route: Route,
  pub readonly roster: Roster = Roster(),
  by_place: Counts,  // the included trips' corrected counts, added up at each of the route's places
}
  claim @by_place.boardings.size == @route.places.size
  claim every place in 0..@by_place.boardings.size {
    @by_place.boardings[place] == boardings_at(@roster.members, place)
      and @by_place.exits[place] == exits_at(@roster.members, place)
  }

  claim if are_sound(@roster.members) { @by_place.is_possible() }

pub fn ProfileTotals.new(take route: Route) -> ProfileTotals {
  nobody: List<Size> = List.filled(route.places.size, 0)
  ProfileTotals { route, by_place: Counts { boardings: nobody, exits: nobody } }
}

pub fn ProfileTotals.add(edit self, id: TripId, standing: Standing) {
  claim @roster.members == old @roster.members + [Member { id, standing }] and @route == old @route

  if standing is :included(fit, corrected, _) { add_counts(edit @by_place, fit, corrected) }
  @roster.add(id, standing)
}

fn add_counts(edit by_place: Counts, fit: [Size], corrected: Counts) {
  spec before = old by_place
  claim by_place.boardings.size == before.boardings.size
  claim every at in 0..by_place.boardings.size {
    by_place.boardings[at] == before.boardings[at] + people_at(corrected.boardings, fit, at)
      and by_place.exits[at] == before.exits[at] + people_at(corrected.exits, fit, at)
  }

  spec is_sound = before.is_possible() and corrected.is_possible() and is_in_order(fit, corrected)
  claim if is_sound { by_place.is_possible() }

  for stop, place in fit {
    // Whoever is aboard so far stays on through every later place.
    invariant if is_sound {
      by_place.boardings.sum() - by_place.exits.sum() == corrected.load_after(stop - 1)
        and every at in 0..by_place.boardings.size {
          by_place.staying_at(at)
            >= if stop > 0 and at > fit[stop - 1] { corrected.load_after(stop - 1) } else { 0 }
        }
    }

    by_place.boardings[place] += corrected.boardings[stop]
    by_place.exits[place] += corrected.exits[stop]
  }
}

// Returns the included trips' average counts at each place, in tenths of a person.
pub fn ProfileTotals.average_trip(self) -> Counts? {
  claim (result is none) == (@roster.included == 0)
  claim if result is some(shown) { is_average(shown, @roster.members, @route) }
  claim if result is some(shown) and are_sound(@roster.members) { shown.is_possible() }

  if @roster.included == 0 { none } else { averages.in_tenths(@by_place, @roster.included) }
}

// ## What the average should be

// Whether each figure is less than a tenth from the included trips' exact average at its place.
pub spec fn is_average(shown: Counts, members: [Member], route: Route) -> Bool {
  included = members.count(member => member.standing is :included(_, _, _))
  shown.boardings.size == route.places.size and every place in 0..route.places.size {
    averages.is_within_a_tenth(shown.boardings[place], boardings_at(members, place), included)
      and averages.is_within_a_tenth(shown.exits[place], exits_at(members, place), included)
  }
}

spec fn boardings_at(members: [Member], place: Int) -> Int {
  members.sum(member => if member.standing is :included(fit, corrected, _) {
    people_at(corrected.boardings, fit, place)
  } else {
    0
  })
}

spec fn exits_at(members: [Member], place: Int) -> Int {
  members.sum(member => if member.standing is :included(fit, corrected, _) {
    people_at(corrected.exits, fit, place)
  } else {
    0
  })
}

// A trip's count at a place, which is 0 if it didn't stop there.
spec fn people_at(people: [Size], fit: [Size], place: Int) -> Int {
  last = fit.last() else return 0
  stop = fit.size - 1
  people_at(people, fit[..stop], place) + if last == place { people.get(stop) else 0 } else { 0 }
}

// The order in which trips were named makes no difference to their average.
pub proof fn order_is_ignored(a: ProfileTotals, b: ProfileTotals) {
  require a.route == b.route and is_permutation(a.roster.members, b.roster.members)
  claim a.average_trip() == b.average_trip()
}
