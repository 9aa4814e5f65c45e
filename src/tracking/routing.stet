// The shortest ways to drive between spots.
import ./geo { Point }
import ./network { Decimeters, Network, Spot, decimeters, opposite }

// Turning round counts as this much driving, except at a dead end. That keeps an error in a fix
// from being explained as a turn.
pub const turn_cost: Decimeters = 1_500

// A spot that a route may start from, and what it has already cost to get there.
pub data Start { spot: Spot, cost: Decimeters }

// The part of a lane that's driven.
pub data Stretch { lane: Size, from: Decimeters, to: Decimeters }

// `start` is an index in the list of starts, whose cost is included in `cost`.
pub data Route { start: Size, stretches: List<Stretch>, cost: Decimeters }

pub fn Route.length(self) -> Decimeters { @stretches.sum(stretch => stretch.to - stretch.from) }

pub const max_starts = 64

// A node, and what it costs to get there. A search's first nodes stand for the starts, and the rest
// for the beginning of each lane.
data Reached { cost: Decimeters, node: Size }

// What it costs to get somewhere, and the node before it. Ways are ordered by their fields, and the
// least is taken, so a tie doesn't depend on the order in which lanes are tried.
data Way { cost: Decimeters, from: Reached }

Reached is Ordered
Way is Ordered

const no_way = Way { cost: Int.max_value(), from: Reached { cost: 0, node: 0 } }

// A node that ends in a fork, and the least that a route through it can cost.
data Fork { least_cost: Decimeters, node: Size }

fn is_cheaper(a: Fork, b: Fork) -> Bool { a.least_cost < b.least_cost }

// It's kept from one search to the next, so that each costs only as much as it visits.
pub type Search {
  ways: List<Way>,           // by node
  visited: List<Size> = [],  // the nodes that have a way
  is_target: List<Bool>,     // by lane

  // The nodes to drive on from. A fork waits its turn, with the cheapest first. Most nodes have
  // just one way on, and needn't.
  forks: Heap<Fork> = Heap(),
  bends: List<Size> = [],
}

pub fn Search.new(network: Network) -> Search {
  Search {
    ways: List.filled(max_starts + network.lanes.size, no_way),
    is_target: List.filled(network.lanes.size, false),
  }
}

// The cheapest route to each target from any of the starts, or none if it would cost over
// `max_cost`. It's found by A*, which heads for the targets. Each look for a lane to drive on from
// adds one to `steps`.
pub fn cheapest_routes(
  network: Network,
  edit search: Search,
  edit steps: Int,
  starts: [Start],
  targets: [Spot],
  max_cost: Decimeters,
) -> List<Route?> {
  require starts.size <= max_starts

  goal = Goal.around(targets.map(target => network.point_at(target))) else return []
  search.begin(starts)
  for target in targets { search.is_target[target.lane] = true }
  var best = List.filled(targets.size, no_way), bound = max_cost
  for i, start in starts {
    bound =
      min(bound, arrive(edit best, targets, start.spot, Reached { cost: start.cost, node: i }))
  }

  loop {
    steps += 1
    node = search.next(bound) else break
    (here, cost) = (spot_of(starts, node), search.ways[node].cost)
    exits = network.exits_of(here.lane)
    rest = network.lanes[here.lane].length - here.offset
    for exit in exits {
      // Anywhere but at a start or a target, it would have been cheaper to turn a lane sooner.
      is_turn = exit == opposite(here.lane) and exits.size > 1
      if is_turn and node >= max_starts and not search.is_target[exit] { continue }
      (next, total) = (max_starts + exit, cost + rest + if is_turn { turn_cost } else { 0 })
      way = Way { cost: total, from: Reached { cost, node } }
      if total > bound or not search.offer(next, way) { continue }
      if search.is_target[exit] {
        reached = Reached { cost: total, node: next }
        bound = min(bound, arrive(edit best, targets, spot_of(starts, next), reached))
      }

      if network.ends_in_fork(exit) {
        lane = network.lanes[exit]
        least_cost = total + lane.length + goal.least_cost(lane.line.end)
        search.forks.push(Fork { least_cost, node: next }, is_cheaper)
      } else {
        search.bends.push(next)
      }
    }
  }

  for target in targets { search.is_target[target.lane] = false }
  List.filled_by(targets.size, i => {
    Way { cost, from } = best[i]
    if cost > max_cost { return none }
    nodes = search.nodes_up_to(from.node)
    stretches = stretches_along(network, nodes.map(node => spot_of(starts, node)), targets[i])
    Route { start: nodes[0], stretches, cost }
  })
}

// Tries the targets that are ahead on the same lane. Returns what the dearest target now costs.
fn arrive(edit best: [Way], targets: [Spot], here: Spot, from: Reached) -> Decimeters {
  var dearest = 0
  for i, target in targets {
    if target.lane == here.lane and target.offset >= here.offset {
      best[i] = min(best[i], Way { cost: from.cost + target.offset - here.offset, from })
    }

    dearest = max(dearest, best[i].cost)
  }

  dearest
}

fn Search.begin(edit self, starts: [Start]) {
  for node in @visited { @ways[node] = no_way }
  @visited.clear()
  @forks.clear()
  for i, start in starts {
    _ = @offer(i, Way { cost: start.cost, from: Reached { cost: start.cost, node: i } })
    @forks.push(Fork { least_cost: start.cost, node: i }, is_cheaper)
  }
}

// The next node to drive on from, unless every route that's left would cost over `bound`.
fn Search.next(edit self, bound: Decimeters) -> Size? {
  if @bends.pop() is some(node) { return node }
  fork = try @forks.pop(is_cheaper)
  if fork.least_cost <= bound { fork.node } else { none }
}

// Returns whether the way is cheaper than any before it.
inline fn Search.offer(edit self, node: Size, way: Way) -> Bool {
  known = @ways[node]
  if way.cost > known.cost { return false }
  if known.cost == no_way.cost { @visited.push(node) }
  if way < known { @ways[node] = way }
  way.cost < known.cost
}

fn Search.nodes_up_to(self, last: Size) -> List<Size> {
  var nodes: List<Size> = [last], node = last
  while node >= max_starts {
    node = @ways[node].from.node
    nodes.push(node)
  }

  nodes.reversed()
}

// The box that holds a search's targets.
data Goal { low: Point, high: Point }

fn Goal.around(points: [Point]) -> Goal? {
  (xs, ys) = (points.map(point => point.x), points.map(point => point.y))
  Goal {
    low: Point { x: try xs.min_by(x => x), y: try ys.min_by(y => y) },
    high: Point { x: try xs.max_by(x => x), y: try ys.max_by(y => y) },
  }
}

// The search is sure to find the cheapest route only if this is never more than a route from the
// point costs. No route is shorter than the straight line, but its cost is made of rounded lengths:
// - Each whole lane loses at most half a decimeter. That's 2% of one that's 2.5 m long, and less of
//   a longer one, so they keep 0.98 of their length.
// - The part of the last lane loses at most half a decimeter, and this answer's own rounding adds
//   at most half. Taking off 2 covers those, with one to spare.
//
// So a road whose points are under 2.5 m apart can lose more than this allows for. The route that's
// found may then cost a little more than the cheapest, or one near `max_cost` may be missed.
fn Goal.least_cost(self, point: Point) -> Decimeters {
  nearest = Point { x: point.x.clamp(@low.x, @high.x), y: point.y.clamp(@low.y, @high.y) }
  max(decimeters(0.98 * point.distance_to(nearest)) - 2, 0)
}

// The same, but each route has to drive on from the spot `via`.
pub fn cheapest_routes_via(
  network: Network,
  edit search: Search,
  edit steps: Int,
  starts: [Start],
  via: Spot,
  targets: [Spot],
  max_cost: Decimeters,
) -> List<Route?> {
  require starts.size <= max_starts

  there = cheapest_routes(network, edit search, edit steps, starts, [via], max_cost)[0]
    else return List.filled(targets.size, none)
  step = Stretch { lane: via.lane, from: via.offset, to: via.offset + 1 }
  beyond = Start { spot: Spot { lane: via.lane, offset: step.to }, cost: there.cost + 1 }
  cheapest_routes(network, edit search, edit steps, [beyond], targets, max_cost).map(found => {
    onward = try found
    stretches = copy there.stretches + [step] + copy onward.stretches
    Route { start: there.start, stretches, cost: onward.cost }
  })
}

fn spot_of(starts: [Start], node: Size) -> Spot {
  if node < max_starts { starts[node].spot } else { Spot { lane: node - max_starts, offset: 0 } }
}

fn stretches_along(network: Network, spots: [Spot], target: Spot) -> List<Stretch> {
  List.filled_by(spots.size, i => {
    Spot { lane, offset } = spots[i]
    to = if i == spots.size - 1 { target.offset } else { network.lanes[lane].length }
    Stretch { lane, from: offset, to }
  })
}
