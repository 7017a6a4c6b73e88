// The stored data, and the rules that every change to it has to follow.
import server/saved_state
import server/store
import ./refusal { Refusal }
import ./trips { Trip, TripId }

// Trips are never removed, so they're kept on disk and not in memory.
pub type State { trips: store.Table<TripId, Trip, store.OnDisk> = store.Table() }

pub State is store.Tables

pub const database = saved_state.Database<State>.new()

pub State is saved_state.Stored {
  fn rules(before: State, after: State, edit tx: saved_state.Tx) {
    trips_are_fixed = after.trips.all_old_rows(before.trips, _ => false)
    tx.guard_rule("a trip is never changed or removed", trips_are_fixed)
  }
}

// Returns whether the trip is new. Sending the same one again is harmless, so a client can retry.
pub fn State.add_trip(edit self, id: TripId, trip: Trip) -> Bool {
  if @trips.get(id) is some(earlier) {
    if earlier != trip { fail Refusal.exists(id) }
    return false
  }

  @trips.insert(id, trip)
  true
}
