// Rounds each entry of a scaled table up or down, without changing any stop's totals.
//
// Think of the table as a graph, with a node for each stop's boardings and another for its exits,
// and an edge for each entry that isn't whole. Every total is whole, so the edges form cycles.
// Adding the same amount to every other entry of a cycle, and taking it from the rest, changes no
// total, and the right amount makes one entry whole. That's repeated until no cycle is left.
import random
import ./scaling { is_triangle }

// An entry of the table, which is `arrivals[to][from]`.
data Ride { from: Size, to: Size }

// A node, and the edge by which a path leaves it.
data Step { node: Size, ride: Ride }

// An entry of 0.3 is rounded up three times in ten. On a quiet bus nearly all entries are under a
// half, so a rule such as "largest first" would favor some rides over others on every trip.
pub fn round(take arrivals: List<List<F64>>, seed: u64) -> List<List<F64>> {
  proved require is_triangle(arrivals, arrivals.size)
  claim is_triangle(result, (old arrivals).size)

  var rng = random.new(seed)

  // The edges that have been seen form a forest, in which each node has its edge toward the root.
  var parents: List<Ride?> = List.filled(2 * arrivals.size, none)
  for to in 0..arrivals.size {
    invariant are_inside(parents)

    for from in 0..to {
      if is_whole(arrivals[to][from]) { continue }

      add_edge(edit parents, Ride { from, to })
      cycle = cycle_through(parents, boardings_node(from)) else continue
      shift_riders(edit arrivals, cycle, rng.float())
      for step in cycle {
        if is_whole(arrivals[step.ride.to][step.ride.from]) { parents[step.node] = none }
      }
    }
  }

  // Any edges that are left come from floating-point error, so they're very nearly whole.
  arrivals.map(origins => origins.map(riders => riders.round()))
}

fn is_whole(riders: F64) -> Bool { riders == riders.floor() }

fn boardings_node(stop: Size) -> Size { 2 * stop }
fn exits_node(stop: Size) -> Size { 2 * stop + 1 }

fn Step.leaves_boardings(self) -> Bool { @node == boardings_node(@ride.from) }

fn Step.next_node(self) -> Size {
  if @leaves_boardings() { exits_node(@ride.to) } else { boardings_node(@ride.from) }
}

// Gives the ride's boardings node this edge. Its old path to the root is reversed, so that no edge
// is lost.
fn add_edge(edit parents: List<Ride?>, ride: Ride) {
  proved require are_inside(parents) and ride.is_inside(parents.size)
  claim are_inside(parents) and parents.size == old parents.size

  var node = boardings_node(ride.from), edge = ride
  for _ in 0..parents.size {
    invariant are_inside(parents) and node < parents.size and edge.is_inside(parents.size)

    edge = replace(edit parents[node], edge) else return
    node = Step { node, ride: edge }.next_node()
  }
}

// Returns the path from `start`, if it leads back there and not to a root.
fn cycle_through(parents: [Ride?], start: Size) -> List<Step>? {
  proved require are_inside(parents) and start < parents.size
  claim if result is some(cycle) {
    every step in cycle {
      step.node < parents.size and step.ride.is_inside(parents.size)
    }
  }

  var path = List<Step>(), node = start
  for _ in 0..parents.size {
    step = Step { node, ride: try parents[node] }
    path.push(step)
    node = step.next_node()
    if node == start { return path }
  }

  none
}

// Moves riders forward or backward around the cycle, until an entry is whole. `draw` is from 0 to
// 1, and picks the direction, with odds that leave each entry unchanged on average.
fn shift_riders(edit arrivals: List<List<F64>>, cycle: [Step], draw: F64) {
  proved require is_triangle(arrivals, arrivals.size)
  proved require every step in cycle { step.ride.is_inside(2 * arrivals.size) }
  claim is_triangle(arrivals, (old arrivals).size)

  var forward = 1.0, backward = 1.0
  for step in cycle {
    riders = arrivals[step.ride.to][step.ride.from]
    up = riders.ceil() - riders
    down = riders - riders.floor()
    forward = min(forward, if step.leaves_boardings() { up } else { down })
    backward = min(backward, if step.leaves_boardings() { down } else { up })
  }

  shift = if draw * (forward + backward) < backward { forward } else { -backward }
  for step in cycle {
    arrivals[step.ride.to][step.ride.from] += if step.leaves_boardings() { shift } else { -shift }
  }
}

// ## Proofs

spec fn Ride.is_inside(self, node_count: Int) -> Bool { @from < @to and 2 * @to + 1 < node_count }

spec fn are_inside(parents: [Ride?]) -> Bool {
  every parent in parents {
    if parent is some(ride) { ride.is_inside(parents.size) }
  }
}
