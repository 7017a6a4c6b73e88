// Reads the trips of a TRAVEL or a PROFILE from the store, without holding up other clients.
import error
import tasks
import server/store
import ./routes { Route }
import ./state { database }
import ./tally { Tally }
import ./trips { TripId }

// The trips have to have finished. Their tables may have 300 million entries in all, so it reads
// one trip at a time, and lets other tasks run in between. A finished trip never changes meanwhile.
pub fn measure(route: Route, ids: [TripId]) -> Tally {
  claim if succeeds {
    result.route == route and result.members.map(member => member.id) == ids
  }

  var totals = Tally(route)
  for id in ids {
    totals.add(id, store.read_state(database.state(), state => state.standing(id, route)))

    // With `yield_now`, 200 of these at once kept a new client waiting until they were done.
    if tasks.sleep(0s) is not :woke { fail error.other("the request was canceled") }
  }

  totals
}
