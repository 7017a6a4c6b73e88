// Writes the replies to requests that succeed. README.md describes their lines.
import ./analysis { Analysis }
import ./counts { Counts }
import ./repair { TooMuchCorrection }
import ./summary { RankedStretch, Summary }
import ./travel { TravelTable }
import ./trips { StopName, Trip, TripId }

pub fn ok(lines: [Text]) -> Text {
  var reply = "OK {lines.size}\n"
  for line in lines { reply.add("{line}\n") }
  reply
}

pub fn for_trip(id: TripId, sent: Trip, found: Analysis) -> Text {
  match found {
    :accepted(corrected, rides) => {
      heading: List<Text> = ["accepted {id} {sent.counted.changes_to(corrected)}"]
      ok(heading + stop_lines(sent.stops, corrected) + ride_lines(rides))
    }
    :rejected(reason) => ok([rejected_line(id, reason)])
  }
}

pub fn for_summary(totals: Summary, top: Size) -> Text {
  heading: List<Text> = ["trips {totals.accepted} {totals.rejected.size}"]
  rejected = totals.rejected.map(((id, reason)) => rejected_line(id, reason))
  ok(heading + totals.busiest(top).map(stretch_line) + rejected)
}

fn stop_lines(names: [StopName], counts: Counts) -> List<Text> {
  loads = counts.loads()
  List.filled_by(names.size, stop => {
    "stop {stop + 1} {names[stop]} {counts.boardings[stop]} {counts.exits[stop]} {loads[stop]}"
  })
}

fn ride_lines(rides: TravelTable) -> List<Text> {
  var lines = List<Text>()
  for from in 0..rides.arrivals.size {
    for to in from + 1..rides.arrivals.size {
      riders = rides.arrivals[to][from]
      if riders > 0 { lines.push("ride {from + 1} {to + 1} {riders}") }
    }
  }

  lines
}

fn stretch_line(ranked: RankedStretch) -> Text {
  RankedStretch { stretch, traffic } = ranked
  "stretch {stretch.from} {stretch.to} {traffic.riders} {traffic.passes} {traffic.peak}"
}

fn rejected_line(id: TripId, reason: TooMuchCorrection) -> Text {
  "rejected {id} {reason.needed} {reason.allowed}"
}
