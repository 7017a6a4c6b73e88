// What each reply should say, as README.md describes it. Only proofs use this.
//
// Whether a trip is rejected, its corrections, `needed` and `allowed` are all worked out here from
// the counts that were sent, and not read from its saved result.
import ./analysis { Analysis, allowance }
import ./correction_sizes { least_correction }
import ./counts { Counts }
import ./profile_totals { ProfileTotals }
import ./ride_tables { RideTable }
import ./rosters { Member }
import ./routes { Route }
import ./state { State }
import ./summary { RankedStretch }
import ./travel_totals { Band, RankedPair, TravelTotals }
import ./trips { StopName, Trip, TripId }

pub spec fn ok(lines: [List<u8>]) -> [u8] {
  "OK {lines.size}\n".bytes + lines.flat_map(line => line + ['\n'])
}

pub spec fn trip_reply(id: TripId, sent: Trip, found: Analysis) -> [u8] {
  match found {
    :accepted(corrected, rides) => {
      heading = "accepted {id} {least_correction(sent.counted)}".bytes
      ok([heading] + stop_lines(sent.stops, corrected) + ride_lines(rides, sent.stops.size))
    }
    :rejected(_) => ok(rejection(id, sent.counted))
  }
}

pub spec fn summary_reply(state: State, ids: [TripId], ranked: [RankedStretch]) -> [u8] {
  rejected = rejections(state, ids)
  heading = "trips {ids.size - rejected.size} {rejected.size}".bytes
  ok([heading] + ranked.map(stretch_line) + rejected)
}

// Its riders and metres are worked out here from the corrected counts, and not from the tables.
pub spec fn travel_reply(totals: TravelTotals, bands: [Band], pairs: [RankedPair]) -> [u8] {
  members = totals.roster.members
  metres = travel_totals.load_metres_of(members, totals.route)
  heading = [
    trips_line(members),
    "total {travel_totals.boardings_of(members)} {metres} {totals.mean()}".bytes,
  ]
  ok(
    heading
      + bands.map(band => "band {band.from} {band.to} {band.riders}".bytes)
      + pairs.map(ranked => pair_line(totals.route, ranked))
      + left_out_lines(members)
  )
}

pub spec fn profile_reply(totals: ProfileTotals, average: Counts?) -> [u8] {
  stops = if average is some(tenths) { average_stop_lines(totals.route, tenths) } else { [] }
  ok([trips_line(totals.roster.members)] + stops + left_out_lines(totals.roster.members))
}

pub spec fn trips_line(members: [Member]) -> [u8] {
  included = members.count(member => member.standing is :included(_, _, _))
  "trips {included} {members.flat_map(rosters.rejection_of).size} {off_route(members).size}".bytes
}

pub spec fn left_out_lines(members: [Member]) -> [List<u8>] {
  rejected = members.flat_map(rosters.rejection_of)
  rejected.map(((id, reason)) => "rejected {id} {reason.needed} {reason.allowed}".bytes)
    + off_route(members).map(id => "off_route {id}".bytes)
}

spec fn off_route(members: [Member]) -> [TripId] {
  members.filter(member => member.standing is :off_route).map(it => it.id)
}

pub spec fn stop_lines(names: [StopName], counts: Counts) -> [List<u8>] {
  range_list(0, min(names.size, counts.boardings.size)).map(at => {
    load = counts.load_after(at)
    "stop {at + 1} {names[at]} {counts.boardings[at]} {counts.exits[at]} {load}".bytes
  })
}

pub spec fn average_stop_lines(route: Route, tenths: Counts) -> [List<u8>] {
  range_list(0, min(route.places.size, tenths.boardings.size)).map(at => {
    "stop {at + 1} {route.places[at].name}".bytes
      + figure(tenths.boardings[at])
      + figure(tenths.exits[at])
      + figure(tenths.load_after(at))
  })
}

spec fn figure(tenths: Int) -> [u8] { " {tenths / 10}.{tenths % 10}".bytes }

// The lines for the rides that began before the stop `end`.
pub spec fn ride_lines(rides: RideTable, end: Int) -> [List<u8>] {
  range_list(0, end).flat_map(from => ride_lines_from(rides, from, rides.arrivals.size))
}

// The lines for the rides that began at `from`, and were over before the stop `end`.
pub spec fn ride_lines_from(rides: RideTable, from: Int, end: Int) -> [List<u8>] {
  range_list(from + 1, end).flat_map(to => ride(rides, from, to))
}

// A line if anyone rode between the two stops, or else nothing.
spec fn ride(rides: RideTable, from: Int, to: Int) -> [List<u8>] {
  origins = rides.arrivals.get(to) else return []
  riders = origins.get(from) else 0
  if riders > 0 { ["ride {from + 1} {to + 1} {riders}".bytes] } else { [] }
}

pub spec fn stretch_line(ranked: RankedStretch) -> [u8] {
  RankedStretch { stretch, traffic } = ranked
  "stretch {stretch.from} {stretch.to} {traffic.riders} {traffic.passes} {traffic.peak}".bytes
}

pub spec fn pair_line(route: Route, ranked: RankedPair) -> [u8] {
  from = route.places.get(ranked.pair.from) else return []
  to = route.places.get(ranked.pair.to) else return []
  places = "{ranked.pair.from + 1} {ranked.pair.to + 1} {from.name} {to.name}"
  "pair {places} {ranked.riders} {to.metres - from.metres}".bytes
}

pub spec fn rejections(state: State, ids: [TripId]) -> [List<u8>] {
  ids.flat_map(id => if state.sent(id) is some(trip) { rejection(id, trip.counted) } else { [] })
}

// A line if the counts need too much correction, or else nothing.
spec fn rejection(id: TripId, counted: Counts) -> [List<u8>] {
  needed = least_correction(counted)
  allowed = allowance(counted)
  if needed > allowed { ["rejected {id} {needed} {allowed}".bytes] } else { [] }
}
