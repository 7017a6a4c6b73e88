// Lists which of the named trips a TRAVEL or a PROFILE includes, and which it leaves out.
import ./counts { Counts }
import ./repair { TooMuchCorrection }
import ./ride_tables { RideTable }
import ./trips { TripId }

// What a finished trip comes to on a route. `fit` has the index of each stop's place.
pub type Standing =
  | included(fit: List<Size>, corrected: Counts, rides: RideTable)
  | rejected(TooMuchCorrection)
  | off_route

pub type Roster {
  pub readonly included: Int = 0,
  pub readonly rejected: List<(TripId, TooMuchCorrection)> = [],
  pub readonly off_route: List<TripId> = [],
  pub readonly members: ProofOnly<List<Member>> = proof_only([]),  // the trips that were added
}
  // Each trip is included once, or named once.
  claim @included == @members.count(member => member.standing is :included(_, _, _))
  claim @rejected == @members.flat_map(rejection_of)
  claim @off_route == @members.filter(member => member.standing is :off_route).map(it => it.id)
  claim @included + @rejected.size + @off_route.size == @members.size

pub fn Roster.new() -> Roster { Roster {} }

pub fn Roster.add(edit self, id: TripId, standing: Standing) {
  claim @members == old @members + [Member { id, standing }]

  match standing {
    :included(_, _, _) => @included += 1
    :rejected(reason) => @rejected.push((id, reason))
    :off_route => @off_route.push(id)
  }

  @members = proof_only(@members + [Member { id, standing }])
}

// ## The trips, as claims read them

pub spec data Member { id: TripId, standing: Standing }

// Whether an included trip's table and fit match its counts, as those from the store do.
pub spec fn Standing.is_sound(self) -> Bool {
  if self is :included(fit, corrected, rides) {
    corrected.is_possible() and rides.matches(corrected) and is_in_order(fit, corrected)
  } else {
    true
  }
}

pub spec fn is_in_order(fit: [Size], corrected: Counts) -> Bool {
  fit.size == corrected.boardings.size and every stop in 1..fit.size { fit[stop - 1] < fit[stop] }
}

pub spec fn are_sound(members: [Member]) -> Bool {
  every member in members { member.standing.is_sound() }
}

pub spec fn rejection_of(member: Member) -> [(TripId, TooMuchCorrection)] {
  if member.standing is :rejected(reason) { [(member.id, reason)] } else { [] }
}
