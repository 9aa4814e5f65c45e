// The shortest ways to drive between spots.
import graph
import ./network { Decimeters, Network, Spot, opposite }

// Turning round counts as this much driving, except at a dead end. That keeps an error in a fix
// from being explained as a turn.
pub const turn_cost: Decimeters = 1_500

// A spot that a route may start from, and what it has already cost to get there.
pub data Start { spot: Spot, cost: Decimeters }

// The part of a lane that's driven.
pub data Stretch { lane: Size, from: Decimeters, to: Decimeters }

// `start` is an index in the list of starts, whose cost is included in `cost`.
pub data Route { start: Size, stretches: List<Stretch>, cost: Decimeters }

pub fn Route.length(self) -> Decimeters { @stretches.sum(stretch => stretch.to - stretch.from) }

pub const max_starts = 64

// A search's first nodes stand for the starts, and the rest for the beginning of each lane.
pub fn new_search(network: Network) -> graph.Search {
  graph.Search.new(max_starts + network.lanes.size)
}

// The cheapest route to each target from any of the starts, or none if it would cost over
// `max_cost`.
pub fn cheapest_routes(
  network: Network,
  edit search: graph.Search,
  starts: [Start],
  targets: [Spot],
  max_cost: Decimeters,
) -> List<Route?> {
  require starts.size <= max_starts

  // For each target, the cost so far and the node that it's reached from.
  var best: List<(Decimeters, Size?)> = List.filled(targets.size, (max_cost + 1, none))

  // allow(slow-guard): there are at most `max_starts` to check.
  search.start(List.filled_by(starts.size, i => graph.Step { to: i, cost: u32(starts[i].cost) }))
  while search.next() is some((node, cost)) {
    if best.all(((lowest, _)) => lowest <= cost) { break }
    here = spot_of(starts, node)
    for i, target in targets {
      total = cost + target.offset - here.offset
      is_ahead = target.lane == here.lane and target.offset >= here.offset
      if is_ahead and total < best[i].0 { best[i] = (total, node) }
    }

    exits = network.exits_of(here.lane)
    rest = network.lanes[here.lane].length - here.offset
    for exit in exits {
      penalty = if exit == opposite(here.lane) and exits.size > 1 { turn_cost } else { 0 }
      _ = search.relax(graph.Step { to: max_starts + exit, cost: u32(rest + penalty) })
    }
  }

  List.filled_by(targets.size, i => {
    path = search.paths.path(try best[i].1) else panic("the search has reached that node")
    stretches = stretches_along(network, path.nodes.map(node => spot_of(starts, node)), targets[i])
    Route { start: path.nodes[0], stretches, cost: best[i].0 }
  })
}

// The same, but each route has to drive on from the spot `via`.
pub fn cheapest_routes_via(
  network: Network,
  edit search: graph.Search,
  starts: [Start],
  via: Spot,
  targets: [Spot],
  max_cost: Decimeters,
) -> List<Route?> {
  require starts.size <= max_starts

  there = cheapest_routes(network, edit search, starts, [via], max_cost)[0]
    else return List.filled(targets.size, none)
  step = Stretch { lane: via.lane, from: via.offset, to: via.offset + 1 }
  beyond = Start { spot: Spot { lane: via.lane, offset: step.to }, cost: there.cost + 1 }
  cheapest_routes(network, edit search, [beyond], targets, max_cost).map(found => {
    onward = try found
    stretches = copy there.stretches + [step] + copy onward.stretches
    Route { start: there.start, stretches, cost: onward.cost }
  })
}

fn spot_of(starts: [Start], node: Size) -> Spot {
  if node < max_starts { starts[node].spot } else { Spot { lane: node - max_starts, offset: 0 } }
}

fn stretches_along(network: Network, spots: [Spot], target: Spot) -> List<Stretch> {
  List.filled_by(spots.size, i => {
    Spot { lane, offset } = spots[i]
    to = if i == spots.size - 1 { target.offset } else { network.lanes[lane].length }
    Stretch { lane, from: offset, to }
  })
}
