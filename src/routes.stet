// A route, as an analyst sends it.
import ./trips { StopName, is_name, max_stops }

pub const max_metres = 1_000_000

pub type RouteName = Text where is_name(it)
pub type Metres = Int where 0 <= it <= max_metres

// A stop, and its distance from the start of the route.
pub data Place { name: StopName, metres: Metres }

// The places are in driving order. Several may have the same name, as on a circular route.
pub data Route { places: List<Place> }
  where 2 <= places.size <= max_stops and has_right_distances(places)

pub fn has_right_distances(places: [Place]) -> Bool {
  places.first()?.metres == 0
    and every at in 1..places.size { places[at - 1].metres < places[at].metres }
}

// Returns how many metres it is between the places at these two indexes.
pub fn Route.distance(self, from: Size, to: Size) -> Int {
  @places[to].metres - @places[from].metres
}

pub spec fn Route.metres_at(self, place: Int) -> Int { @places.get(place)?.metres else 0 }

pub proof fn distances_increase(route: Route) {
  claim every to in 0..route.places.size {
    every from in 0..to { route.places[from].metres < route.places[to].metres }
  }
}
