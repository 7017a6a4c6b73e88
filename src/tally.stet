// Adds up finished trips along a route, to say how far people rode.
import ./repair { TooMuchCorrection }
import ./routes { Route }
import ./travel { TravelTable }
import ./trips { TripId }

// What a finished trip comes to on a route. `fit` has the index of each stop's place.
pub type Standing =
  | counted(fit: List<Size>, rides: TravelTable)
  | rejected(TooMuchCorrection)
  | off_route

// The indexes of the places where a ride began and ended.
pub data Pair { from: Size, to: Size }

pub data RankedPair { pair: Pair, riders: Int }

// How many rides were at least `from` metres long, and less than `to`.
pub data Band { from: Int, to: Int, riders: Int }

pub type Tally {
  pub readonly route: Route,
  pub readonly counted: Int = 0,
  pub readonly rejected: List<(TripId, TooMuchCorrection)> = [],
  pub readonly off_route: List<TripId> = [],
  pub readonly riders: Int = 0,
  pub readonly metres: Int = 0,
  pairs: Map<Pair, Int> = Map(),  // the riders of each pair that has any
}

pub fn Tally.new(take route: Route) -> Tally { Tally { route } }

pub fn Tally.add(edit self, id: TripId, standing: Standing) {
  match standing {
    :counted(fit, rides) => {
      @add_rides(fit, rides)
      @counted += 1
    }
    :rejected(reason) => @rejected.push((id, reason))
    :off_route => @off_route.push(id)
  }
}

fn Tally.add_rides(edit self, fit: [Size], rides: TravelTable) {
  for to, origins in rides.arrivals {
    for from, riders in origins {
      if riders == 0 { continue }
      @pairs.get_or_insert(Pair { from: fit[from], to: fit[to] }, 0) += riders
      @riders += riders
      @metres += riders * @route.distance(fit[from], fit[to])
    }
  }
}

// Returns the metres per rider, to the nearest whole number with halves up.
pub fn Tally.mean(self) -> Int {
  if @riders == 0 { 0 } else { (2 * @metres + @riders) / (2 * @riders) }
}

// Returns the bands that have riders, shortest first.
pub fn Tally.bands(self, width: Int) -> List<Band> {
  require width > 0

  var by_start = Map<Int, Int>()
  for pair, riders in @pairs {
    length = @route.distance(pair.from, pair.to)
    by_start.get_or_insert(length - length % width, 0) += riders
  }

  by_start.map((from, riders) => Band { from, to: from + width, riders }).sorted_by(it => it.from)
}

// Ties go by place, so the order in which trips were named makes no difference.
pub fn Tally.busiest(self, count: Size) -> List<RankedPair> {
  var ranked = @pairs.map((pair, riders) => RankedPair { pair, riders })
  ranked.sort_by(it => (-it.riders, it.pair.from, it.pair.to))
  ranked.truncate(count)
  ranked
}
