// Works out where on a route a trip ran. A fit has the index of a place for each of its stops.
import ./routes { Route }
import ./trips { StopName }

// Returns the fit with the shortest distance from its first stop to its last, and of those, the one
// that puts each stop earliest. Returns none if the stops don't come in the route's order.
pub fn best_fit(route: Route, stops: [StopName]) -> List<Size>? {
  require stops.size > 0

  var best: List<Size>? = none
  for start, place in route.places {
    if place.name != stops[0] { continue }
    fit = earliest_fit(route, stops, start) else continue
    if best is some(shortest) and span(route, shortest) <= span(route, fit) { continue }
    best = fit
  }

  best
}

// Puts each stop at the first place that it can have, from `start` on.
fn earliest_fit(route: Route, stops: [StopName], start: Size) -> List<Size>? {
  var fit = List<Size>()
  for at in start..route.places.size {
    if route.places[at].name != stops[fit.size] { continue }
    fit.push(at)
    if fit.size == stops.size { return fit }
  }

  none
}

fn span(route: Route, fit: [Size]) -> Int { route.distance(fit[0], fit[fit.size - 1]) }
