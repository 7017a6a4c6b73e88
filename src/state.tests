// These tests break the store's rules on purpose, which the commands never do.

// Returns whether the rules allow this edit, starting from a State with one finished trip.
fn is_allowed(make_edit: fn(edit State)) -> Bool {
  counted = Counts { boardings: [1, 0], exits: [0, 1] }
  var before = State {}
  _ = before.add_trip("t1", Trip { stops: ["A", "B"], counted })
  before.finish("t1", analysis.analyze(counted))

  var after = copy before, tx = saved_state.fake_tx("", Moment.epoch())
  make_edit(edit after)
  saved_state.run_rules(before, after, edit tx)
  tx.broken_rule is none
}

test "no part of a finished trip can be removed" {
  expect is_allowed(_ => {})
  expect not is_allowed(state => state.trips.remove("t1"))
  expect not is_allowed(state => state.outcomes.remove("t1"))
  expect not is_allowed(state => state.tables.remove("t1"))
}
