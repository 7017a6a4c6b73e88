import ./routes { Metres, Place }

fn route_of(places: [(StopName, Metres)]) -> Route {
  Route { places: places.map(((name, metres)) => Place { name, metres }) }
}

test "a trip may start late, end early or skip stops, but must keep to the route's order" {
  route = route_of([("A", 0), ("B", 1), ("C", 2), ("D", 3), ("E", 4)])
  expect best_fit(route, ["B", "D"]) == [1, 3]
  expect best_fit(route, ["D", "B"]) is none
  expect best_fit(route, ["B", "B"]) is none
  expect best_fit(route, ["B", "c"]) is none
}

test "the shortest fit is the one with the fewest metres, and not the fewest places" {
  route = route_of([("A", 0), ("B", 100), ("A", 200), ("C", 210), ("B", 299)])
  expect best_fit(route, ["A", "B"]) == [2, 4]
}

test "of equally short fits, the one that puts each stop earliest is taken" {
  route = route_of([("A", 0), ("B", 1), ("B", 2), ("C", 9), ("A", 10), ("B", 11), ("C", 19)])
  expect best_fit(route, ["A", "B", "C"]) == [0, 1, 3]
}

// There are few names and short gaps, so that a trip often has several fits, which often tie.
type Name = a | b | c
type Gap = Int where 1 <= it <= 3
type Legs = List<(Name, Gap)> where 2 <= it.size <= 9
type Names = List<Name> where 2 <= it.size <= 4

test "the best fit is the one that's found by trying every set of places" (
  legs: Legs,
  names: Names,
) {
  route = route_of(List.filled_by(legs.size, at => (legs[at].0.name, legs[..at].sum(it => it.1))))
  stops: List<StopName> = names.map(it => it.name)

  var fits = List<(Int, List<Size>)>()
  for chosen in 0..1 << legs.size {
    var fit = List<Size>()
    for at in 0..legs.size {
      if (chosen >> at) & 1 == 1 { fit.push(at) }
    }

    if fit.map(at => legs[at].0) != names { continue }
    fits.push((legs[fit[0]..fit[fit.size - 1]].sum(it => it.1), fit))
  }

  expect best_fit(route, stops) == fits.min().map(((_, fit)) => fit)
}
