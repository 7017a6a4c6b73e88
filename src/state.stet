// The stored data, and the rules that every change to it has to follow.
import server/saved_state
import server/store
import ./analysis { Analysis, Analyzed, is_right_to_accept, is_right_to_reject }
import ./counts { Counts, max_total }
import ./fitting
import ./refusal { Refusal }
import ./repair { TooMuchCorrection }
import ./ride_tables { RideTable }
import ./rosters { Standing }
import ./routes { Route, RouteName }
import ./summary { Pass, Summary }
import ./trips { Trip, TripId }

// An analysis without its table, which is large, and which summaries don't need.
pub type Outcome = accepted(corrected: Counts) | rejected(TooMuchCorrection)

// Trips and routes are never removed, so they're kept on disk and not in memory.
pub type State {
  trips: store.Table<TripId, Trip, store.OnDisk> = store.Table(),
  outcomes: store.Table<TripId, Outcome, store.OnDisk> = store.Table(),  // for finished trips
  tables: store.Table<TripId, RideTable, store.OnDisk> = store.Table(),  // for accepted trips
  routes: store.Table<RouteName, Route, store.OnDisk> = store.Table(),
}

pub State is store.Tables

pub const database = saved_state.Database<State>.new()

pub State is saved_state.Stored {
  keeps_jobs = true

  fn rules(before: State, after: State, edit tx: saved_state.Tx) {
    trips_are_fixed = after.trips.all_old_rows(before.trips, _ => false)
    kept_trips = tx.keeps_rule("a trip is never changed or removed", trips_are_fixed)
    proved require kept_trips

    results_are_fixed = after.outcomes.all_old_rows(before.outcomes, _ => false)
      and after.tables.all_old_rows(before.tables, _ => false)
    kept_results = tx.keeps_rule("a result is never changed or removed", results_are_fixed)
    proved require kept_results

    routes_are_fixed = after.routes.all_old_rows(before.routes, _ => false)
    kept_routes = tx.keeps_rule("a route is never changed or removed", routes_are_fixed)
    proved require kept_routes

    if not tx.skips_proof {
      proved require if before.is_valid() { after.is_valid() }
    }
  }
}

// Each saved result is the right one for the counts that are saved under its id, and a trip has a
// table just when it has been accepted.
pub spec fn State.is_valid(self) -> Bool {
  every id: TripId { @is_valid_at(id) }
}

spec fn State.is_valid_at(self, id: TripId) -> Bool {
  match (@trips.row(id), @outcomes.row(id), @tables.row(id)) {
    (none, none, none) => true
    (some(trip), none, none) => trip.counted.total() <= max_total
    (some(trip), some(:accepted(corrected)), some(rides)) => {
      is_right_to_accept(trip.counted, corrected, rides)
    }
    (some(trip), some(:rejected(reason)), none) => is_right_to_reject(trip.counted, reason)
    else => false
  }
}

pub proof fn new_state_is_valid() { claim State {}.is_valid() }

// Returns whether the trip is new. Sending the same one again is harmless, so a client can retry.
pub fn State.add_trip(edit self, id: TripId, trip: Trip) -> Bool {
  // This is `total()`, spelled out so that it's tested before the trip is saved.
  require trip.counted.boardings.sum() + trip.counted.exits.sum() <= max_total
  claim fails == ((old self).sent(id) is some(earlier) and earlier != trip)
  claim if succeeds {
    @sent(id) == some(trip) and result == ((old self).sent(id) is none)
  }

  if @trips.get(id) is some(earlier) {
    if earlier != trip { fail Refusal.exists(id) }
    return false
  }

  @trips.insert(id, trip)
  true
}

pub fn State.trip(self, id: TripId) -> Trip { @trips.get(id) else panic("the trip was added") }

pub fn State.finish(edit self, id: TripId, analyzed: Analyzed) {
  claim @saved_analysis(id) == some(analyzed.found)

  // A proof can't follow a job from its id to its answer, so this ties the two together.
  if analyzed.counted != @trip(id).counted { panic("the job analyzed its own trip") }

  match analyzed.found {
    :accepted(corrected, rides) => {
      @outcomes.insert(id, :accepted(corrected))
      @tables.insert(id, rides)
    }
    :rejected(reason) => @outcomes.insert(id, :rejected(reason))
  }
}

pub fn State.has_finished(self, id: TripId) -> Bool { @outcomes.has(id) }

// Returns those of the trips that haven't finished, or fails if one was never sent.
pub fn State.still_running(self, ids: [TripId]) -> List<TripId> {
  claim fails == any id in ids { not @is_finished(id) and @sent(id) is none }
  claim if succeeds { result == ids.filter(id => not @is_finished(id)) }

  var running = List<TripId>()
  for id in ids {
    if @has_finished(id) { continue }
    if not @trips.has(id) { fail Refusal.missing(id) }
    running.push(id)
  }

  running
}

fn State.outcome(self, id: TripId) -> Outcome {
  @outcomes.get(id) else panic("the trip has finished")
}

pub fn State.analysis(self, id: TripId) -> Analysis {
  claim @saved_analysis(id) == some(result)
  claim if @is_valid() {
    @sent(id) is some(trip) and result.is_right_for(trip.counted)
  }

  match @outcome(id) {
    :accepted(corrected) => :accepted(corrected, @tables.get(id) else panic("it has a table"))
    :rejected(reason) => :rejected(reason)
  }
}

pub fn State.summarize(self, ids: [TripId]) -> Summary {
  // No trip drops out: there's a count or a name for each.
  claim if succeeds { result.accepted + result.rejected.size == ids.size }
  claim if succeeds {
    result.accepted == ids.count(id => @outcomes.row(id) is some(:accepted(_)))
      and result.rejected == ids.flat_map(id => @rejection(id))
      and result.passes == @passes(ids)
      and every id in ids { @is_finished(id) }
  }

  claim fails == summary.has_too_many_stretches(@passes(ids))

  var totals = Summary()
  for done, id in ids {
    invariant totals.rejected == ids[..done].flat_map(it => @rejection(it))

    // This ties the summary's figures to the saved trips.
    invariant totals.passes == @passes(ids[..done])

    proof summary.more_passes_lose_no_stretch(@passes(ids[..done + 1]), @passes(ids[done + 1..]))
    match @outcome(id) {
      :accepted(corrected) => {
        totals.add_accepted(@trip(id).stops, corrected) catch _ { fail Refusal.too_many_stretches }
      }
      :rejected(reason) => totals.add_rejected(id, reason)
    }
  }

  totals
}

// Sending the same route again is harmless, so a client can retry.
pub fn State.add_route(edit self, name: RouteName, route: Route) {
  claim fails == ((old self).routes.row(name) is some(earlier) and earlier != route)
  claim if succeeds { @routes.row(name) == some(route) }

  if @routes.get(name) is some(earlier) {
    if earlier != route { fail Refusal.route_exists(name) }
    return
  }

  @routes.insert(name, route)
}

pub fn State.route(self, name: RouteName) -> Route {
  @routes.get(name) else fail Refusal.no_route(name)
}

// The trip has to have finished.
pub fn State.standing(self, id: TripId, route: Route) -> Standing {
  claim if @is_valid() {
    result.is_sound()
      and @sent(id) is some(trip)
      and @saved_analysis(id) is some(saved)
      and saved.is_right_for(trip.counted)
      and match result {
        :included(fit, corrected, rides) => {
          saved == :accepted(corrected, rides) and fitting.is_best_fit(route, trip.stops, fit)
        }
        :rejected(reason) => saved == :rejected(reason)
        :off_route => saved is :accepted(_, _) and fitting.has_no_fit(route, trip.stops)
      }
  }

  match @outcome(id) {
    :accepted(corrected) => {
      fit = fitting.best_fit(route, @trip(id).stops) else return :off_route
      :included(fit, corrected, @tables.get(id) else panic("it has a table"))
    }
    :rejected(reason) => :rejected(reason)
  }
}

// ## The saved rows, as claims read them

pub spec fn State.sent(self, id: TripId) -> Trip? { @trips.row(id) }

pub spec fn State.saved_analysis(self, id: TripId) -> Analysis? {
  match try @outcomes.row(id) {
    :accepted(corrected) => :accepted(corrected, try @tables.row(id))
    :rejected(reason) => :rejected(reason)
  }
}

pub spec fn State.is_finished(self, id: TripId) -> Bool { @outcomes.row(id) is not none }

// The trip's id and reason if it was rejected, or else nothing.
pub spec fn State.rejection(self, id: TripId) -> [(TripId, TooMuchCorrection)] {
  if @outcomes.row(id) is some(:rejected(reason)) { [(id, reason)] } else { [] }
}

// Every pass that the accepted ones among these trips made, by their corrected counts.
pub spec fn State.passes(self, ids: [TripId]) -> [Pass] { ids.flat_map(id => @passes_of(id)) }

spec fn State.passes_of(self, id: TripId) -> [Pass] {
  match (@trips.row(id), @outcomes.row(id)) {
    (some(trip), some(:accepted(corrected))) => summary.passes_of(trip.stops, corrected)
    else => []
  }
}
