// Analyzes each trip in a job of its own, which outlives the connection and the process.
import cores
import error
import server/jobs
import server/rules
import server/store
import ./analysis { Analyzed }
import ./counts { max_total }
import ./state { database }
import ./trips { Trip, TripId }

// Each job holds a trip's id.
data Analyses {}

Analyses is jobs.Queue { name = "analyses" }

// Returns once the trip and its job are on disk. Senders take turns, so that one's backlog doesn't
// hold up the others' trips.
pub fn submit(sender: Str, id: TripId, trip: Trip) {
  proved require trip.counted.total() <= max_total

  database.change(rules.no_caller(), (state, tx) => {
    // allow(slow-guard): it adds up one trip's counts, which is far less work than saving them.
    if state.add_trip(id, trip) { Analyses {}.add(edit tx, sender, id) }
  })
}

// Runs until the server stops. A job is never given up, since summaries may be waiting for it.
pub fn analyze_trips() {
  Analyses {}.run(
    database,
    :exact,
    job => analyze_trip(job.value),
    (state, _, id, analyzed) => state.finish(id, analyzed),
    jobs.Options { give_up: :not_ever, max_concurrent: 32 },
  )
}

fn analyze_trip(id: TripId) -> Analyzed {
  trip = store.read_state(database.state(), state => state.trip(id))
  cores.compute(() => analysis.analyze(id, trip.counted))
    else fail error.other("the analysis was canceled, or there was no core free for it")
}
