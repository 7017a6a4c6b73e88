// Compares the server with a plain model, which shares none of its code.
import server/scenarios { power_loss, start }
import ./helpers { send, with_server }

with scenarios

// There are few of each, so that requests often meet. A trip has two stops, so its result is plain.
type Id = t1 | t2 | t3 | t4
type Place = a | b
type People = Int where 0 <= it <= 5
type Top = Int where 1 <= it <= 4

type Metres = Int where 1 <= it <= 3

// Each place, and how far the next one is.
type ModelRoute = List<(Place, Metres)> where 2 <= it.size <= 5

data ModelTrip { from: Place, to: Place, boardings: People, exits: People }

fn ModelTrip.needed(self) -> Int { (@boardings - @exits).abs() }
fn ModelTrip.load(self) -> Int { max(@boardings, @exits) }
fn ModelTrip.is_rejected(self) -> Bool { @needed() > 2 }

type Action =
  | trip(Id, ModelTrip)
  | result(Id)
  | summary(Top, first: Id, others: List<Id>)
  | route(Id, ModelRoute)
  | travel(route_name: Id, Top, band: Metres, first: Id, others: List<Id>)
  | profile(route_name: Id, first: Id, others: List<Id>)
  | power_cut

type Actions = List<Action> where it.size <= 16

fn model_reply(lines: List<Text>) -> Text { "OK {lines.size}\n{lines.join("\n")}" }

fn model_result(id: Id, trip: ModelTrip) -> Text {
  if trip.is_rejected() { return model_reply(["rejected {id.name} {trip.needed()} 2"]) }

  load = trip.load()
  var lines: List<Text> = [
    "accepted {id.name} {trip.needed()}",
    "stop 1 {trip.from.name} {load} 0 {load}",
    "stop 2 {trip.to.name} 0 {load} 0",
  ]
  if load > 0 { lines.push("ride 1 2 {load}") }
  model_reply(lines)
}

// The trips that a request names, each once, and the lines for those that are rejected.
data Named { accepted: List<(Id, ModelTrip)> = [], rejected: List<Text> = [] }

data Missing { id: Id }

fn model_named(sent: Map<Id, ModelTrip>, ids: [Id]) -> Named {
  var seen = Set<Id>(), named = Named {}
  for id in ids {
    trip = sent.get(id) else fail Missing { id }
    if not seen.add(id) { continue }
    if trip.is_rejected() {
      named.rejected.push("rejected {id.name} {trip.needed()} 2")
    } else {
      named.accepted.push((id, trip))
    }
  }

  named
}

fn model_summary(sent: Map<Id, ModelTrip>, top: Top, ids: [Id]) -> Text {
  named = model_named(sent, ids) catch missing { return "ERR missing {missing.id.name}" }
  accepted = named.accepted.map(((_, trip)) => trip)
  rejected = named.rejected

  var stretches = List<(Int, Text)>()
  for from in Place.all {
    for to in Place.all {
      loads = accepted.filter(trip => trip.from == from and trip.to == to).map(trip => trip.load())
      peak = loads.max() else continue
      line = "stretch {from.name} {to.name} {loads.sum()} {loads.size} {peak}"
      stretches.push((-loads.sum(), line))
    }
  }

  heading: List<Text> = ["trips {accepted.size} {rejected.size}"]
  model_reply(heading + stretches.sorted().first_items(top).map(((_, line)) => line) + rejected)
}

fn model_length(route: ModelRoute, from: Int, to: Int) -> Int { route[from..to].sum(it => it.1) }

fn model_places(route: ModelRoute) -> Text {
  List.filled_by(route.size, at => "{route[at].0.name}:{model_length(route, 0, at)}").join(" ")
}

// Returns the length and the two places of the shortest fit, or the earliest of several.
fn model_fit(route: ModelRoute, trip: ModelTrip) -> (Int, Int, Int)? {
  var fits = List<(Int, Int, Int)>()
  for from in 0..route.size {
    for to in from + 1..route.size {
      if route[from].0 != trip.from or route[to].0 != trip.to { continue }
      fits.push((model_length(route, from, to), from, to))
    }
  }

  fits.min()
}

// What TRAVEL and PROFILE both make of the trips that they name.
data OnRoute {
  trip_count: Int,               // of those that are accepted and fit
  rides: List<(Int, Int, Int)>,  // its trip's `model_fit`, for each rider
  heading: Text,
  left_out: List<Text>,
}

fn model_on_route(named: Named, route: ModelRoute) -> OnRoute {
  var trip_count = 0, rides = List<(Int, Int, Int)>(), off_route = List<Text>()
  for (id, trip) in named.accepted {
    if model_fit(route, trip) is some(ride) {
      trip_count += 1
      rides.grow_by(trip.load(), ride)
    } else {
      off_route.push("off_route {id.name}")
    }
  }

  heading = "trips {trip_count} {named.rejected.size} {off_route.size}"
  OnRoute { trip_count, rides, heading, left_out: named.rejected + off_route }
}

fn model_travel(
  sent: Map<Id, ModelTrip>,
  route: ModelRoute,
  top: Top,
  band: Metres,
  ids: [Id],
) -> Text {
  named = model_named(sent, ids) catch missing { return "ERR missing {missing.id.name}" }
  OnRoute { rides, heading, left_out, .. } = model_on_route(named, route)

  metres = rides.sum(ride => ride.0)
  mean = if rides.is_empty() { 0.0 } else { (F64(metres) / F64(rides.size)).round() }
  var lines: List<Text> = [heading, "total {rides.size} {metres} {mean}"]
  for i in 0..=model_length(route, 0, route.size) {
    riders = rides.count(ride => i * band <= ride.0 < (i + 1) * band)
    if riders > 0 { lines.push("band {i * band} {(i + 1) * band} {riders}") }
  }

  pairs = Set.of(rides).map(((length, from, to)) => {
    riders = rides.count(ride => ride.1 == from and ride.2 == to)
    names = "{route[from].0.name} {route[to].0.name}"
    (-riders, from, to, "pair {from + 1} {to + 1} {names} {riders} {length}")
  })

  model_reply(lines + pairs.sorted().first_items(top).map(it => it.3) + left_out)
}

fn model_profile(sent: Map<Id, ModelTrip>, route: ModelRoute, ids: [Id]) -> Text {
  named = model_named(sent, ids) catch missing { return "ERR missing {missing.id.name}" }
  OnRoute { trip_count, rides, heading, left_out } = model_on_route(named, route)
  boarded_at = rides.map(((_, from, _)) => from)
  left_at = rides.map(((_, _, to)) => to)

  var lines: List<Text> = [heading]
  if trip_count > 0 {
    for at, (place, _) in route {
      on = model_average_up_to(at, boarded_at, trip_count)
      off = model_average_up_to(at, left_at, trip_count)
      figures = [
        on - model_average_up_to(at - 1, boarded_at, trip_count),
        off - model_average_up_to(at - 1, left_at, trip_count),
        on - off,
      ]
      lines.push("stop {at + 1} {place.name} {figures.map(it => it.to_fixed(1)).join(" ")}")
    }
  }

  model_reply(lines + left_out)
}

fn model_average_up_to(last: Int, places: [Int], trip_count: Int) -> F64 {
  (10.0 * F64(places.count(at => at <= last)) / F64(trip_count)).round() / 10.0
}

test "the server agrees with a plain model" (
  first_trips: [ModelTrip; 3],
  first_routes: [ModelRoute; 3],
  actions: Actions,
) {
  opening = List.filled_by(3, i => Action.trip(Id.all[i], first_trips[i]))
    + List.filled_by(3, i => Action.route(Id.all[i], first_routes[i]))
  with_server(() => {
    var sent = Map<Id, ModelTrip>(), routes = Map<Id, ModelRoute>()
    for step, action in opening + actions {
      client = "client-{step}"
      match action {
        :trip(id, trip) => {
          stops = "{trip.from.name}:{trip.boardings}:0 {trip.to.name}:0:{trip.exits}"
          is_own_id = sent.get_or_insert(id, trip) == trip
          expect send(client, "TRIP {id.name} {stops}")
            == if is_own_id { "OK 0" } else { "ERR exists {id.name}" }
        }
        :result(id) => {
          expect send(client, "RESULT {id.name}")
            == (sent.get(id).map(trip => model_result(id, trip)) else "ERR missing {id.name}")
        }
        :summary(top, first, others) => {
          ids = [first] + others
          expect send(client, "SUMMARY {top} {ids.map(id => id.name).join(" ")}")
            == model_summary(sent, top, ids)
        }
        :route(name, route) => {
          is_own_name = model_places(routes.get_or_insert(name, route)) == model_places(route)
          expect send(client, "ROUTE {name.name} {model_places(route)}")
            == if is_own_name { "OK 0" } else { "ERR exists {name.name}" }
        }
        :travel(name, top, band, first, others) => {
          ids = [first] + others
          reply = routes.get(name).map(route => model_travel(sent, route, top, band, ids))
          expect send(client, "TRAVEL {name.name} {top} {band} {ids.map(id => id.name).join(" ")}")
            == (reply else "ERR no_route {name.name}")
        }
        :profile(name, first, others) => {
          ids = [first] + others
          reply = routes.get(name).map(route => model_profile(sent, route, ids))
          expect send(client, "PROFILE {name.name} {ids.map(id => id.name).join(" ")}")
            == (reply else "ERR no_route {name.name}")
        }
        :power_cut => {
          power_loss()
          start([])
        }
      }
    }
  })
}
