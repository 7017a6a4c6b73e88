// Works out where on a route a trip ran. A fit has the index of a place for each of its stops.
import ./routes { Route }
import ./trips { StopName }

// Returns the fit with the shortest distance from its first stop to its last, and of those, the one
// that puts each stop earliest. Returns none if the stops don't come in the route's order.
pub fn best_fit(route: Route, stops: [StopName]) -> List<Size>? {
  require stops.size > 0
  claim if result is some(fit) { is_best_fit(route, stops, fit) } else { has_no_fit(route, stops) }

  var best: List<Size>? = none
  for start, place in route.places {
    // The best fit so far is no later than any that's still to come, so it wins a tie.
    invariant if best is some(fit) {
      is_fit(route, stops, fit) and every other: List<Size> {
        if is_fit(route, stops, other) and other[0] >= start { is_no_later(fit, other) }
      }
    }

    invariant every other: List<Size> {
      if is_fit(route, stops, other) and other[0] < start {
        best is some(fit) and is_as_good(route, fit, other)
      }
    }

    if place.name != stops[0] { continue }
    fit = earliest_fit(route, stops, start) else continue
    proof routes.distances_increase(route)
    if best is some(shortest) and span(route, shortest) <= span(route, fit) { continue }
    best = fit
  }

  best
}

// Puts each stop at the first place that it can have, from `start` on.
fn earliest_fit(route: Route, stops: [StopName], start: Size) -> List<Size>? {
  proved require stops.size > 0 and start < route.places.size
  claim if result is some(fit) {
    is_fit(route, stops, fit) and (route.places[start].name != stops[0] or fit[0] == start)
  }

  claim every other: List<Size> {
    if is_fit(route, stops, other) and other[0] >= start {
      result is some(fit) and is_no_later(fit, other)
    }
  }

  var fit = List<Size>()
  for at in start..route.places.size {
    // Taking the first place never rules a fit out, since no other fit gets ahead of this one.
    invariant every other: List<Size> {
      if is_fit(route, stops, other) and other[0] >= start {
        is_no_later(fit, other) and other[fit.size] >= at
      }
    }

    if route.places[at].name != stops[fit.size] { continue }
    fit.push(at)
    if fit.size == stops.size { return fit }
  }

  none
}

fn span(route: Route, fit: [Size]) -> Int { route.distance(fit[0], fit[fit.size - 1]) }

// ## The rule, as README.md gives it

pub spec fn is_fit(route: Route, stops: [StopName], fit: [Size]) -> Bool {
  fit.size == stops.size
    and (every stop, at in fit {
      at < route.places.size and route.places[at].name == stops[stop]
    })
    and every stop in 1..fit.size { fit[stop - 1] < fit[stop] }
}

pub spec fn has_no_fit(route: Route, stops: [StopName]) -> Bool {
  every fit: List<Size> { not is_fit(route, stops, fit) }
}

pub spec fn is_best_fit(route: Route, stops: [StopName], fit: [Size]) -> Bool {
  is_fit(route, stops, fit) and every other: List<Size> {
    if is_fit(route, stops, other) { is_as_good(route, fit, other) }
  }
}

spec fn is_as_good(route: Route, fit: [Size], other: [Size]) -> Bool {
  length_of(route, fit) < length_of(route, other)
    or (length_of(route, fit) == length_of(route, other) and is_no_later(fit, other))
}

spec fn length_of(route: Route, fit: [Size]) -> Int {
  route.metres_at(fit.last() else 0) - route.metres_at(fit.first() else 0)
}

spec fn is_no_later(fit: [Size], other: [Size]) -> Bool {
  fit.size <= other.size and every stop, at in fit { at <= other[stop] }
}
