// Writes the replies to requests that succeed. README.md describes their lines.
import ./counts { Counts }
import ./profile_totals { ProfileTotals }
import ./repair { TooMuchCorrection }
import ./ride_tables { RideTable }
import ./rosters { Roster }
import ./routes { Route }
import ./state { State }
import ./summary { RankedStretch }
import ./travel_totals { RankedPair, TravelTotals }
import ./trips { StopName, TripId }
import ./wording

pub fn ok(lines: [Text]) -> Text {
  claim result == wording.ok(lines.map(line => line.bytes))

  var reply = "OK {lines.size}\n"
  for line in lines { reply.add("{line}\n") }
  reply
}

// The trip has to have finished.
pub fn for_trip(state: State, id: TripId) -> Text {
  claim if state.is_valid() {
    state.sent(id) is some(trip)
      and state.saved_analysis(id) is some(saved)
      and saved.is_right_for(trip.counted)
      and result == wording.trip_reply(id, trip, saved)
  }

  sent = state.trip(id)
  match state.analysis(id) {
    :accepted(corrected, rides) => {
      heading: List<Text> = ["accepted {id} {sent.counted.changes_to(corrected)}"]
      ok(heading + stop_lines(sent.stops, corrected) + ride_lines(rides))
    }
    :rejected(reason) => ok([rejected_line(id, reason)])
  }
}

// The trips have to have finished.
pub fn for_summary(state: State, ids: [TripId], top: Size) -> Text {
  claim fails == summary.has_too_many_stretches(state.passes(ids))
  claim if succeeds and state.is_valid() {
    any ranked: List<RankedStretch> {
      summary.is_ranking(ranked, state.passes(ids), top)
        and result == wording.summary_reply(state, ids, ranked)
    }
  }

  totals = state.summarize(ids)
  heading: List<Text> = ["trips {totals.accepted} {totals.rejected.size}"]
  rejected = totals.rejected.map(((id, reason)) => rejected_line(id, reason))
  proof if state.is_valid() { rejections_are_true(state, ids) }
  ok(heading + totals.busiest(top).map(stretch_line) + rejected)
}

pub fn for_travel(totals: TravelTotals, top: Size, band_width: Size) -> Text {
  claim if rosters.are_sound(totals.roster.members) {
    result == wording.travel_reply(totals, totals.bands(band_width), totals.busiest(top))
  }

  heading: List<Text> = [
    trips_line(totals.roster),
    "total {totals.riders} {totals.metres} {totals.mean()}",
  ]
  bands = totals.bands(band_width).map(band => "band {band.from} {band.to} {band.riders}")
  pairs = totals.busiest(top).map(ranked => pair_line(totals.route, ranked))

  // The proof of the reply has to take one kind of line at a time.
  prove pairs.map(line => line.bytes)
    == totals.busiest(top).map(it => wording.pair_line(totals.route, it))
  prove bands.map(line => line.bytes)
    == totals.bands(band_width).map(band => "band {band.from} {band.to} {band.riders}".bytes)

  ok(heading + bands + pairs + left_out_lines(totals.roster))
}

pub fn for_profile(totals: ProfileTotals) -> Text {
  claim result == wording.profile_reply(totals, totals.average_trip())

  heading: List<Text> = [trips_line(totals.roster)]
  stops = totals.average_trip().map(tenths => average_stop_lines(totals.route, tenths)) else []
  ok(heading + stops + left_out_lines(totals.roster))
}

fn trips_line(roster: Roster) -> Text {
  claim result == wording.trips_line(roster.members)

  "trips {roster.included} {roster.rejected.size} {roster.off_route.size}"
}

fn left_out_lines(roster: Roster) -> List<Text> {
  claim result.map(line => line.bytes) == wording.left_out_lines(roster.members)

  rejected = roster.rejected.map(((id, reason)) => rejected_line(id, reason))
  off_route = roster.off_route.map(id => "off_route {id}")
  rejected + off_route
}

fn stop_lines(names: [StopName], counts: Counts) -> List<Text> {
  claim result.map(line => line.bytes) == wording.stop_lines(names, counts)

  loads = counts.loads()
  List.filled_by(names.size, stop => {
    "stop {stop + 1} {names[stop]} {counts.boardings[stop]} {counts.exits[stop]} {loads[stop]}"
  })
}

fn average_stop_lines(route: Route, tenths: Counts) -> List<Text> {
  claim result.map(line => line.bytes) == wording.average_stop_lines(route, tenths)

  loads = tenths.loads()
  List.filled_by(route.places.size, at => {
    doors = "{one_decimal(tenths.boardings[at])} {one_decimal(tenths.exits[at])}"
    "stop {at + 1} {route.places[at].name} {doors} {one_decimal(loads[at])}"
  })
}

fn one_decimal(tenths: Size) -> Text { "{tenths / 10}.{tenths % 10}" }

fn ride_lines(rides: RideTable) -> List<Text> {
  claim result.map(line => line.bytes) == wording.ride_lines(rides, rides.arrivals.size)

  var lines = List<Text>()
  for from in 0..rides.arrivals.size {
    invariant lines.map(line => line.bytes) == wording.ride_lines(rides, from)

    for to in from + 1..rides.arrivals.size {
      invariant lines.map(line => line.bytes)
        == wording.ride_lines(rides, from) + wording.ride_lines_from(rides, from, to)

      riders = rides.arrivals[to][from]
      if riders > 0 { lines.push("ride {from + 1} {to + 1} {riders}") }
    }
  }

  lines
}

fn stretch_line(ranked: RankedStretch) -> Text {
  RankedStretch { stretch, traffic } = ranked
  "stretch {stretch.from} {stretch.to} {traffic.riders} {traffic.passes} {traffic.peak}"
}

fn pair_line(route: Route, ranked: RankedPair) -> Text {
  claim result == wording.pair_line(route, ranked)

  (from, to) = (ranked.pair.from, ranked.pair.to)
  names = "{route.places[from].name} {route.places[to].name}"
  "pair {from + 1} {to + 1} {names} {ranked.riders} {route.distance(from, to)}"
}

fn rejected_line(id: TripId, reason: TooMuchCorrection) -> Text {
  "rejected {id} {reason.needed} {reason.allowed}"
}

// ## Proofs

// The saved rejections are just those that the saved counts call for.
proof fn rejections_are_true(state: State, ids: [TripId]) {
  require state.is_valid(), every id in ids { state.is_finished(id) }
  claim ids
      .flat_map(id => state.rejection(id))
      .map(((id, reason)) => "rejected {id} {reason.needed} {reason.allowed}".bytes)
    == wording.rejections(state, ids)

  if ids.size > 0 { rejections_are_true(state, ids[..ids.size - 1]) }
}
