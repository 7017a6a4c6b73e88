// Parses a line into a request. README.md lists the commands.
import ./counts { Counts, max_total }
import ./refusal { Argument, Refusal }
import ./routes { Metres, Place, Route, RouteName }
import ./summary
import ./trips { StopName, Trip, TripId }

const max_named_trips = 10_000
const max_top_pairs = 50_000

pub type Request =
  | trip(id: TripId, trip: Trip)
  | result(id: TripId)
  | summary(top: Size, ids: List<TripId>)
  | route(name: RouteName, route: Route)
  | travel(route_name: RouteName, top: Size, band: Size, ids: List<TripId>)
  | profile(route_name: RouteName, ids: List<TripId>)

// A blank line isn't a request, and gets no reply.
pub fn is_blank(line: [u8]) -> Bool { line.all(c => c is ' ' | '\t' | '\r') }

pub fn parse(line: [u8]) -> Request {
  // Any trip that gets past this is one that the analysis is proved to finish.
  claim if succeeds and result is :trip(_, trip) { trip.counted.total() <= max_total }
  claim if succeeds and result is :summary(_, ids) | :travel(_, _, _, ids) | :profile(_, ids) {
    every id in ids { ids.count_of(id) == 1 }
  }

  text = line.utf8_lossy()
  words = text.words().list()
  match words[..] {
    ["TRIP", id, ..] => :trip(parse_id(id), parse_trip(words[2..]))
    ["RESULT", id] => :result(parse_id(id))
    ["SUMMARY", top, ..] => {
      :summary(parse_number(top, summary.max_stretches, :top), parse_members(words[2..]))
    }
    ["ROUTE", name, ..] => :route(parse_route_name(name), parse_route(words[2..]))
    ["TRAVEL", name, ..] => :travel(
      parse_route_name(name),
      parse_number(words.get(2) else "", max_top_pairs, :top),
      parse_number(words.get(3) else "", routes.max_metres, :band),
      parse_members(words[4..]),
    )
    ["PROFILE", name, ..] => :profile(parse_route_name(name), parse_members(words[2..]))
    ["SUMMARY"] => fail Refusal.bad(:top)
    ["TRIP"] | ["RESULT", ..] => fail Refusal.bad(:id)
    ["ROUTE"] | ["TRAVEL"] | ["PROFILE"] => fail Refusal.bad(:route)
    else => fail Refusal.unknown
  }
}

fn parse_id(word: Str) -> TripId { TripId.of(word) else fail Refusal.bad(:id) }

fn parse_number(word: Str, largest: Size, argument: Argument) -> Size {
  number = word.parse_digits(10) else fail Refusal.bad(argument)
  if not (1 <= number <= largest) { fail Refusal.bad(argument) }
  number
}

// A trip that's named twice is kept once.
fn parse_members(words: [Str]) -> List<TripId> {
  claim if succeeds {
    (every word in words { result.count(id => id == word) == 1 })
      and every id in result { words.has(id) }
  }

  if not (1 <= words.size <= max_named_trips) { fail Refusal.bad(:trip_count) }
  Set.of(words.map(parse_id)).keys()
}

data Stop { name: StopName, boardings: Size, exits: Size }

fn parse_trip(words: [Str]) -> Trip {
  claim if succeeds { result.counted.total() <= max_total }

  if not (2 <= words.size <= trips.max_stops) { fail Refusal.bad(:stop_count) }
  stops = words.map(word => parse_stop(word) else fail Refusal.bad(:stop))
  Trip {
    stops: stops.map(stop => stop.name),
    counted: Counts {
      boardings: stops.map(stop => stop.boardings),
      exits: stops.map(stop => stop.exits),
    },
  }
}

// Reads NAME:BOARDINGS:EXITS from the right, since many agencies' stop ids contain colons.
fn parse_stop(word: Str) -> Stop? {
  (rest, exits) = word.cut_last(':')
  (name, boardings) = rest.cut_last(':')
  Stop {
    name: try StopName.of(name),
    boardings: try parse_door_count(try boardings),
    exits: try parse_door_count(try exits),
  }
}

fn parse_door_count(word: Str) -> Size? {
  count = try word.parse_digits(10)
  if count <= trips.max_door_count { count } else { none }
}

fn parse_route_name(word: Str) -> RouteName { RouteName.of(word) else fail Refusal.bad(:route) }

fn parse_route(words: [Str]) -> Route {
  if not (2 <= words.size <= trips.max_stops) { fail Refusal.bad(:stop_count) }
  places = words.map(word => parse_place(word) else fail Refusal.bad(:stop))
  if not routes.has_right_distances(places) { fail Refusal.bad(:stop) }
  Route { places }
}

// Reads NAME:METRES from the right, as for a trip's stop.
fn parse_place(word: Str) -> Place? {
  (name, digits) = word.cut_last(':')
  metres = try (try digits).parse_digits(10)
  Place { name: try StopName.of(name), metres: try Metres.of(metres) }
}
