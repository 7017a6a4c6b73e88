// These tests break the store's rules on purpose, which the commands never do.
import sim
import tasks
import ./routes { Metres, Place }

fn short_trip(boardings: Size, exits: Size) -> Trip {
  Trip { stops: ["A", "B"], counted: Counts { boardings: [boardings, 0], exits: [0, exits] } }
}

fn short_route(metres: Metres) -> Route {
  Route { places: [Place { name: "A", metres: 0 }, Place { name: "B", metres }] }
}

// Returns whether the rules allow this edit, starting from one finished trip and one route.
fn is_allowed(make_edit: fn(edit State)) -> Bool {
  var before = State {}
  _ = before.add_trip("t1", short_trip(1, 1))
  before.finish("t1", analysis.analyze("t1", short_trip(1, 1).counted))
  before.add_route("r1", short_route(100))

  var after = copy before, tx = saved_state.fake_tx("", Moment.epoch())
  make_edit(edit after)
  saved_state.run_rules(before, after, edit tx)
  tx.broken_rule is none
}

test "no part of a finished trip can be removed" {
  expect is_allowed(_ => {})
  expect not is_allowed(state => state.trips.remove("t1"))
  expect not is_allowed(state => state.outcomes.remove("t1"))
  expect not is_allowed(state => state.tables.remove("t1"))
}

test "no part of a finished trip can be replaced" {
  expect not is_allowed(state => state.trips.put("t1", short_trip(2, 2)))
  expect not is_allowed(state => state.outcomes.put("t1", :accepted(short_trip(2, 2).counted)))
  expect not is_allowed(state => state.tables.put("t1", RideTable { arrivals: [[], [2]] }))
}

test "a route can't be removed or replaced" {
  expect not is_allowed(state => state.routes.remove("r1"))
  expect not is_allowed(state => state.routes.put("r1", short_route(101)))
}

test "a trip can't be given the analysis of other counts" {
  sim.allow_panics(1)
  expect tasks.isolated(() => {
    var state = State {}
    _ = state.add_trip("t1", short_trip(1, 1))
    state.finish("t1", analysis.analyze("t1", short_trip(2, 2).counted))
  }) fails tasks.StopReport { .. }
}
