// Reads the trips of a TRAVEL or a PROFILE from the store, without holding up other clients.
import error
import tasks
import server/store
import ./routes { Route }
import ./state { database }
import ./tally { Tally }
import ./trips { TripId }

// The trips have to have finished. Their tables may have 300 million entries in all, so it reads
// one trip at a time, and lets other tasks run in between. A finished trip never changes meanwhile.
pub fn measure(route: Route, ids: [TripId]) -> Tally {
  claim if succeeds {
    result.route == route and result.roster.members.map(member => member.id) == ids
  }

  claim before Tally.add(so_far, _, _) { give_way.calls.size == so_far.roster.members.size }

  var totals = Tally(route)
  for id in ids {
    totals.add(id, store.read_state(database.state(), state => state.standing(id, route)))
    give_way()
  }

  totals
}

// Lets other tasks run, every time. With `yield_now`, 200 TRAVELs at once kept a new client waiting
// until they were done, and a simulation can't tell the two apart.
fn give_way() {
  claim tasks.Tasks.sleep called
  claim never uses tasks except [tasks.sleep]

  if tasks.sleep(0s) is not :woke { fail error.other("the request was canceled") }
}
