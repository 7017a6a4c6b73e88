// Holds a request until the trips that it names have finished.
import server/listener
import server/store
import ./refusal { Refusal }
import ./state { database }
import ./trips { TripId }

// A client that has left looks the same as one that has only closed its sending side, so without a
// limit it could keep its connection's slot for as long as a trip is stuck.
const max_wait = 5m

const shutdown_check_interval = 500ms

// A finished trip stays finished, so it's enough to wait for each in turn.
pub fn until_finished(edit connection: listener.Connection, ids: [TripId]) {
  deadline = Clock.monotonic() + max_wait
  for id in store.read_state(database.state(), state => state.still_running(ids)) {
    while not store.read_state(database.state(), state => state.has_finished(id)) {
      if Clock.monotonic() >= deadline or listener.is_draining() { fail Refusal.running(id) }

      news = database.watch(state => state.has_finished(id))
      _ = connection.wait_for(news.key, shutdown_check_interval, () => news.is_due())
    }
  }
}
