import ./samples { DoorCount }

data SentStop { name: StopName, boardings: DoorCount, exits: DoorCount }
type SentStops = List<SentStop> where 2 <= it.size <= 250

test "any trip is read as it was written" (id: TripId, stops: SentStops) {
  words = stops.map(stop => "{stop.name}:{stop.boardings}:{stop.exits}")
  expect parse("TRIP {id} {words.join(" ")}") is :trip(read_id, trip)
    and read_id == id
    and trip.stops == stops.map(stop => stop.name)
    and trip.counted.boardings == stops.map(stop => stop.boardings)
    and trip.counted.exits == stops.map(stop => stop.exits)
}

test "a trip is read stop by stop, and a stop's name may contain colons" {
  counted = Counts { boardings: [999, 0], exits: [1, 7] }
  expect parse("TRIP t1  Depot:999:1 de:08:42:0:7")
    == :trip("t1", Trip { stops: ["Depot", "de:08:42"], counted })
}

test "a malformed stop is refused" {
  stop =
    each("A", "A:1", ":1:1", "A::1", "A:1:", "A:-1:0", "A:1.5:0", "A:1000:0", "A:0:1000", "É:1:1")
  expect parse("TRIP t1 {stop} B:0:1") fails :bad(:stop)
}

test "a trip has from 2 to 250 stops" {
  count = each(0, 1, 2, 250, 251)
  line = "TRIP t1{" A:0:0".repeat(count)}"
  if count is 2 | 250 {
    expect parse(line) is :trip(_, trip) and trip.stops.size == count
  } else {
    expect parse(line) fails :bad(:stop_count)
  }
}

test "a summary names from 1 to 10,000 trips, and has each once" {
  expect parse("SUMMARY 3 b a b") == :summary(3, ["b", "a"])
  expect parse("SUMMARY 10000{" a".repeat(10_000)}") == :summary(10_000, ["a"])
  expect parse("SUMMARY 3{" a".repeat(each(0, 10_001))}") fails :bad(:trip_count)
}

test "a summary says how many stretches it wants" {
  expect parse("SUMMARY {each("", "t1 t2", "0 t1", "-1 t1", "10001 t1")}") fails :bad(:top)
}

test "a route is read place by place, and a name may repeat or contain colons" {
  places = [
    Place { name: "Depot", metres: 0 },
    Place { name: "de:08:1", metres: 1 },
    Place { name: "Depot", metres: 1_000_000 },
  ]
  expect parse("ROUTE r1 Depot:0 de:08:1:1 Depot:1000000") == :route("r1", Route { places })
}

test "a route's malformed stop or wrong distance is refused" {
  stops = each("A:5 B:9", "A:0 B:9 C:9", "A:0 B:9 C:8", "A:0 B:0", "A:0 B:1000001")
  expect parse("ROUTE r2 {stops}") fails :bad(:stop)

  stop = each("B", "9", ":9", "B:", "B:-9", "B:+9", "B:9.5", "É:9", "B:99999999999999999999")
  expect parse("ROUTE r2 A:0 {stop}") fails :bad(:stop)
}

test "a route has from 2 to 250 stops" {
  count = each(0, 1, 2, 250, 251)
  line = "ROUTE r2{List.filled_by(count, at => " A:{at}").join("")}"
  if count is 2 | 250 {
    expect parse(line) is :route(_, route) and route.places.size == count
  } else {
    expect parse(line) fails :bad(:stop_count)
  }
}

test "a TRAVEL's numbers may be at their limits, and it has each trip once" {
  expect parse("TRAVEL r1 1 1 b a b") == :travel("r1", 1, 1, ["b", "a"])
  expect parse("TRAVEL r1 50000 1000000{" a".repeat(10_000)}")
    == :travel("r1", 50_000, 1_000_000, ["a"])
}

test "a TRAVEL's first malformed or missing word is the one that's refused" {
  expect parse("TRAVEL {each("", "É 0 0 É")}") fails :bad(:route)
  expect parse("TRAVEL r1 {each("", "0 0 É", "50001 1 a", "a b")}") fails :bad(:top)
  expect parse("TRAVEL r1 1 {each("", "0 É", "1000001 a", "a b")}") fails :bad(:band)
  expect parse("TRAVEL r1 1 1{" É".repeat(each(0, 10_001))}") fails :bad(:trip_count)
  expect parse("TRAVEL r1 1 1 a É") fails :bad(:id)
}

test "a PROFILE names up to 10,000 trips, and has each once" {
  expect parse("PROFILE r1 b a b") == :profile("r1", ["b", "a"])
  expect parse("PROFILE r1{" a".repeat(10_000)}") == :profile("r1", ["a"])
}

test "a PROFILE's first malformed or missing word is the one that's refused" {
  expect parse("PROFILE {each("", "É", "É É")}") fails :bad(:route)
  expect parse("PROFILE r1{" É".repeat(each(0, 10_001))}") fails :bad(:trip_count)
  expect parse("PROFILE r1 a É") fails :bad(:id)
}

expect parse("ROUTE") fails :bad(:route)
expect parse("ROUTE {"x".repeat(65)} A") fails :bad(:route)
expect parse("TRIP t1 A:99999999999999999999:0 B:0:1") fails :bad(:stop)
expect parse("TRIP {"x".repeat(65)} A:1:0 B:0:1") fails :bad(:id)
expect parse("TRIP") fails :bad(:id)
expect parse("RESULT t1") == :result("t1")
expect parse("RESULT t1 t2") fails :bad(:id)
expect parse("") fails :unknown
