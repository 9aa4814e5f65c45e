// The shortest ways to drive between spots.
import ./geo { Point }
import ./network { Decimeters, Network, Spot, decimeters, opposite }

// Turning round counts as this much driving, except at a dead end. That keeps an error in a fix
// from being explained as a turn.
pub const turn_cost: Decimeters = 1_500

// A spot that a route may start from, and what it has already cost to get there.
pub data Start { spot: Spot, cost: Decimeters }

// The part of a lane that's driven.
pub data Stretch { lane: Size, from: Decimeters, to: Decimeters }

// `start` is an index in the list of starts, whose cost is included in `cost`.
pub data Route { start: Size, stretches: List<Stretch>, cost: Decimeters }

pub fn Route.length(self) -> Decimeters { @stretches.sum(stretch => stretch.to - stretch.from) }

pub const max_starts = 64

// A cost, and a node that's reached at that cost. A search's first nodes stand for the starts, and
// the rest for the beginning of each lane.
type Reached = (Decimeters, Size)

// What it costs to get somewhere, and from which node. The least way is taken, so a tie doesn't
// depend on the order in which lanes are tried.
type Way = (Decimeters, Reached)

const no_way: Way = (Int.max_value(), (0, 0))

// It's kept from one search to the next, so that each costs only as much as it visits.
pub type Search {
  ways: List<Way>,           // by node
  visited: List<Size> = [],  // the nodes that have a way
  is_target: List<Bool>,     // by lane

  // The nodes to drive on from. One that ends in a fork waits its turn, by the least that a route
  // through it can cost. Most have just one way on, and needn't.
  forks: Heap<(Decimeters, Size)> = Heap(),
  bends: List<Size> = [],

  // How many times it has looked at a lane, in all of its searches.
  pub readonly steps: Int = 0,
}

pub fn Search.new(network: Network) -> Search {
  Search {
    ways: List.filled(max_starts + network.lanes.size, no_way),
    is_target: List.filled(network.lanes.size, false),
  }
}

// The cheapest route to each target from any of the starts, or none if it would cost over
// `max_cost`. It's found by A*, which heads for the targets.
pub fn cheapest_routes(
  network: Network,
  edit search: Search,
  starts: [Start],
  targets: [Spot],
  max_cost: Decimeters,
) -> List<Route?> {
  require starts.size <= max_starts

  goal = Goal.around(targets.map(target => network.point_at(target))) else return []
  search.begin(starts)
  for target in targets { search.is_target[target.lane] = true }
  var best = List.filled(targets.size, no_way), bound = max_cost
  for i, start in starts {
    bound = min(bound, arrive(edit best, targets, start.spot, (start.cost, i)))
  }

  while search.next(bound) is some(node) {
    (here, cost) = (spot_of(starts, node), search.ways[node].0)
    exits = network.exits_of(here.lane)
    rest = network.lanes[here.lane].length - here.offset
    for exit in exits {
      // Anywhere but at a start or a target, it would have been cheaper to turn a lane sooner.
      is_turn = exit == opposite(here.lane) and exits.size > 1
      if is_turn and node >= max_starts and not search.is_target[exit] { continue }
      (next, total) = (max_starts + exit, cost + rest + if is_turn { turn_cost } else { 0 })
      if total > bound or not search.offer(next, (total, (cost, node))) { continue }
      if search.is_target[exit] {
        bound = min(bound, arrive(edit best, targets, spot_of(starts, next), (total, next)))
      }

      if network.ends_in_fork(exit) {
        lane = network.lanes[exit]
        search.forks.push((total + lane.length + goal.least_cost(lane.line.end), next), is_cheaper)
      } else {
        search.bends.push(next)
      }
    }
  }

  for target in targets { search.is_target[target.lane] = false }
  List.filled_by(targets.size, i => {
    (cost, (_, last)) = best[i]
    if cost > max_cost { return none }
    nodes = search.nodes_up_to(last)
    stretches = stretches_along(network, nodes.map(node => spot_of(starts, node)), targets[i])
    Route { start: nodes[0], stretches, cost }
  })
}

// Tries the targets that are ahead on the same lane. Returns what the dearest target now costs.
fn arrive(edit best: [Way], targets: [Spot], here: Spot, from: Reached) -> Decimeters {
  var dearest = 0
  for i, target in targets {
    if target.lane == here.lane and target.offset >= here.offset {
      best[i] = min(best[i], (from.0 + target.offset - here.offset, from))
    }

    dearest = max(dearest, best[i].0)
  }

  dearest
}

fn is_cheaper(a: (Decimeters, Size), b: (Decimeters, Size)) -> Bool { a.0 < b.0 }

fn Search.begin(edit self, starts: [Start]) {
  for node in @visited { @ways[node] = no_way }
  @visited.clear()
  @forks.clear()
  for i, start in starts {
    _ = @offer(i, (start.cost, (start.cost, i)))
    @forks.push((start.cost, i), is_cheaper)
  }
}

// The next node to drive on from, unless every route that's left would cost over `bound`.
fn Search.next(edit self, bound: Decimeters) -> Size? {
  @steps += 1
  if @bends.pop() is some(node) { return node }
  (least, node) = try @forks.pop(is_cheaper)
  if least <= bound { node } else { none }
}

// Returns whether the way is cheaper than any before it.
inline fn Search.offer(edit self, node: Size, way: Way) -> Bool {
  known = @ways[node]
  if way.0 > known.0 { return false }
  if known.0 == no_way.0 { @visited.push(node) }
  if way < known { @ways[node] = way }
  way.0 < known.0
}

fn Search.nodes_up_to(self, last: Size) -> List<Size> {
  var nodes: List<Size> = [last], node = last
  while node >= max_starts {
    (_, (_, before)) = @ways[node]
    nodes.push(before)
    node = before
  }

  nodes.reversed()
}

// The box that holds a search's targets.
data Goal { low: Point, high: Point }

fn Goal.around(points: [Point]) -> Goal? {
  (xs, ys) = (points.map(point => point.x), points.map(point => point.y))
  Goal {
    low: Point { x: try xs.min_by(x => x), y: try ys.min_by(y => y) },
    high: Point { x: try xs.max_by(x => x), y: try ys.max_by(y => y) },
  }
}

// It's a little under the straight line, since the lanes' lengths are rounded.
fn Goal.least_cost(self, point: Point) -> Decimeters {
  nearest = Point { x: point.x.clamp(@low.x, @high.x), y: point.y.clamp(@low.y, @high.y) }
  max(decimeters(0.98 * point.distance_to(nearest)) - 2, 0)
}

// The same, but each route has to drive on from the spot `via`.
pub fn cheapest_routes_via(
  network: Network,
  edit search: Search,
  starts: [Start],
  via: Spot,
  targets: [Spot],
  max_cost: Decimeters,
) -> List<Route?> {
  require starts.size <= max_starts

  there = cheapest_routes(network, edit search, starts, [via], max_cost)[0]
    else return List.filled(targets.size, none)
  step = Stretch { lane: via.lane, from: via.offset, to: via.offset + 1 }
  beyond = Start { spot: Spot { lane: via.lane, offset: step.to }, cost: there.cost + 1 }
  cheapest_routes(network, edit search, [beyond], targets, max_cost).map(found => {
    onward = try found
    stretches = copy there.stretches + [step] + copy onward.stretches
    Route { start: there.start, stretches, cost: onward.cost }
  })
}

fn spot_of(starts: [Start], node: Size) -> Spot {
  if node < max_starts { starts[node].spot } else { Spot { lane: node - max_starts, offset: 0 } }
}

fn stretches_along(network: Network, spots: [Spot], target: Spot) -> List<Stretch> {
  List.filled_by(spots.size, i => {
    Spot { lane, offset } = spots[i]
    to = if i == spots.size - 1 { target.offset } else { network.lanes[lane].length }
    Stretch { lane, from: offset, to }
  })
}
