// Why a trip's rides add up to the same metres as its loads, and to the same riders as its exits.
// Only proofs use this.
//
// Everywhere here, `marks` has each of the trip's stops' distance from the start of the route.
import ./counts { Counts }
import ./ride_tables { RideTable, rides_from }

// The load on each stretch times its length, added up.
pub spec fn by_loads(counts: Counts, marks: [Int]) -> Int {
  by_loads_before(counts, marks, counts.boardings.size - 1)
}

spec fn by_loads_before(counts: Counts, marks: [Int], end: Int) -> Int {
  if end <= 0 or end > counts.boardings.size { return 0 }
  by_loads_before(counts, marks, end - 1)
    + counts.load_after(end - 1) * (mark(marks, end) - mark(marks, end - 1))
}

// The length of every ride, added up.
pub spec fn by_rides(arrivals: [List<Size>], marks: [Int]) -> Int {
  origins = arrivals.last() else return 0
  to = arrivals.size - 1
  by_rides(arrivals[..to], marks) + arriving(origins, marks, to)
}

// The same, for just those that end at the stop `to`.
pub spec fn arriving(origins: [Size], marks: [Int], to: Int) -> Int {
  riders = origins.last() else return 0
  from = origins.size - 1
  arriving(origins[..from], marks, to) + riders * (mark(marks, to) - mark(marks, from))
}

// Both come to the marks where everyone got off, less the marks where everyone boarded.
pub proof fn rides_agree_with_loads(counts: Counts, rides: RideTable, marks: [Int]) {
  require rides.matches(counts) and counts.is_possible()
  claim by_rides(rides.arrivals, marks) == by_loads(counts, marks)

  size = counts.boardings.size
  rides_by_ends(rides.arrivals, counts.exits, marks, size)
  departures_are_boardings(rides.arrivals, counts.boardings, marks, size)
  loads_by_ends(counts, marks, size - 1)
}

pub proof fn rides_agree_with_exits(arrivals: [List<Size>], exits: [Size]) {
  require arrivals.size == exits.size
  require every to, origins in arrivals { origins.sum() == exits[to] }
  claim arrivals.sum(origins => origins.sum()) == exits.sum()

  if arrivals.size > 0 {
    rides_agree_with_exits(arrivals[..arrivals.size - 1], exits[..exits.size - 1])
  }
}

spec fn mark(marks: [Int], stop: Int) -> Int { marks.get(stop) else 0 }

// The marks of these people's stops, added up, for the stops before `end`.
spec fn weighted(people: [Size], marks: [Int], end: Int) -> Int {
  if end <= 0 { return 0 }
  weighted(people, marks, end - 1) + (people.get(end - 1) else 0) * mark(marks, end - 1)
}

// The same, for the stops where a table's riders boarded.
spec fn departures(arrivals: [List<Size>], marks: [Int], end: Int) -> Int {
  if end <= 0 { return 0 }
  departures(arrivals, marks, end - 1) + rides_from(arrivals, end - 1) * mark(marks, end - 1)
}

proof fn loads_by_ends(counts: Counts, marks: [Int], end: Int) {
  require 0 <= end < counts.boardings.size
  claim by_loads_before(counts, marks, end)
    == weighted(counts.exits, marks, end + 1)
      - weighted(counts.boardings, marks, end + 1)
      + counts.load_after(end) * mark(marks, end)

  if end > 0 { loads_by_ends(counts, marks, end - 1) }
}

proof fn rides_by_ends(arrivals: [List<Size>], exits: [Size], marks: [Int], size: Int) {
  require arrivals.size <= exits.size and size >= 0
  require every to, origins in arrivals { origins.size <= size and origins.sum() == exits[to] }
  claim by_rides(arrivals, marks)
    == weighted(exits, marks, arrivals.size) - departures(arrivals, marks, size)

  if arrivals.size > 0 {
    to = arrivals.size - 1
    rides_by_ends(arrivals[..to], exits, marks, size)
    arriving_by_ends(arrivals[to], marks, to, size)
  }

  last_departures(arrivals, marks, size)
}

proof fn arriving_by_ends(origins: [Size], marks: [Int], to: Int, end: Int) {
  require end >= 0

  spec taken = origins[..min(end, origins.size)]
  claim arriving(taken, marks, to) == taken.sum() * mark(marks, to) - weighted(origins, marks, end)

  if end > 0 { arriving_by_ends(origins, marks, to, end - 1) }
}

proof fn last_departures(arrivals: [List<Size>], marks: [Int], end: Int) {
  claim departures(arrivals, marks, end)
    == if arrivals.last() is some(origins) {
      departures(arrivals[..arrivals.size - 1], marks, end) + weighted(origins, marks, end)
    } else {
      0
    }

  if end > 0 { last_departures(arrivals, marks, end - 1) }
}

proof fn departures_are_boardings(
  arrivals: [List<Size>],
  boardings: [Size],
  marks: [Int],
  end: Int,
) {
  require end <= boardings.size
  require every from, boarded in boardings { rides_from(arrivals, from) == boarded }
  claim departures(arrivals, marks, end) == weighted(boardings, marks, end)

  if end > 0 {
    departures_are_boardings(arrivals, boardings, marks, end - 1)
  }
}
