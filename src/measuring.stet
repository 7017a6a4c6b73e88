// Reads the trips of a TRAVEL or a PROFILE from the store, without holding up other clients.
import error
import tasks
import server/store
import ./profile_totals { ProfileTotals }
import ./rosters { Standing }
import ./routes { Route }
import ./state { database }
import ./travel_totals { TravelTotals }
import ./trips { TripId }

pub fn for_travel(route: Route, ids: [TripId]) -> TravelTotals {
  claim if succeeds {
    result.route == route and result.roster.members.map(it => it.id) == ids
  }

  claim before TravelTotals.add(so_far, _, _) { give_way.calls.size == so_far.roster.members.size }

  var totals = TravelTotals(route)
  read_each(route, ids, (id, standing) => totals.add(id, standing))
  totals
}

pub fn for_profile(route: Route, ids: [TripId]) -> ProfileTotals {
  claim if succeeds {
    result.route == route and result.roster.members.map(it => it.id) == ids
  }

  claim before ProfileTotals.add(so_far, _, _) { give_way.calls.size == so_far.roster.members.size }

  var totals = ProfileTotals(route)
  read_each(route, ids, (id, standing) => totals.add(id, standing))
  totals
}

// The trips have to have finished. Their tables may have 300 million entries in all, so it reads
// one trip at a time, and lets other tasks run in between. A finished trip never changes meanwhile.
fn read_each(route: Route, ids: [TripId], add: fn(TripId, Standing)) {
  for id in ids {
    add(id, store.read_state(database.state(), state => state.standing(id, route)))
    give_way()
  }
}

// Lets other tasks run, every time. `yield_now` only does after a millisecond's work, which isn't
// enough here: with it, 200 short TRAVELs at once kept a new client waiting until they were done.
// A simulation can't tell the two apart, so the claims do.
fn give_way() {
  claim tasks.Tasks.sleep called
  claim never uses tasks except [tasks.sleep]

  if tasks.sleep(0s) is not :woke { fail error.other("the request was canceled") }
}
