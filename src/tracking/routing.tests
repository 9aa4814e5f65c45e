import graph
import random
import ./geo { Position, meters_per_degree }
import ./roads { Road }
import ./sketch { at, road }

fn network_of(roads: [Road]) -> Network {
  var network = Network.around(at(0, 0))
  for drawn in roads { network.add(drawn) }
  network
}

// The cost in meters, from a truck that's going forward at one point to any spot near another.
fn cost(roads: [Road], from: (Int, Int), to: (Int, Int)) -> Int? {
  network = network_of(roads)
  start = Start { spot: network.spots_near(network.point_of(at(from.0, from.1)))[0], cost: 0 }
  targets = network.spots_near(network.point_of(at(to.0, to.1)))
  var search = Search(network), steps = 0
  routes = cheapest_routes(network, edit search, edit steps, [start], targets, 20_000)
  (try routes.filter_map(route => route?.cost).min() + 5) / 10
}

const main_street = road([(0, 0), (500, 0), (1000, 0)])

test "roads connect where they share a point, and not where they only cross" {
  expect cost([main_street, road([(500, -500), (500, 0), (500, 500)])], (100, 10), (500, 300))
    == 700
  expect cost([main_street, road([(500, -500), (500, 500)])], (100, 10), (500, 300)) is none
}

test "turning round costs extra, except at a dead end" {
  expect cost([main_street], (400, 0), (100, 0)) == 100 + 150 + 400
  expect cost([main_street], (900, 0), (600, 0)) == 100 + 400
}

test "a one-way road is driven one way" {
  one_way = Road { ..main_street, is_one_way: true }
  expect cost([one_way], (100, 0), (900, 0)) == 800 and cost([one_way], (900, 0), (100, 0)) is none
}

test "a route that costs too much isn't found" {
  expect cost([road([(0, 0), (5000, 0)])], (0, 0), (2100, 0)) is none
}

test "a finely drawn road has one spot each way, and none from over 60 meters off" {
  network = network_of([road(List.filled_by(100, i => (i * 5, 0)))])
  expect network.spots_near(network.point_of(at(252, 59))).size == 2
  expect network.spots_near(network.point_of(at(252, 61))).size == 0
}

// A city 3 km square, with 100 m blocks and a point every 25 m. So many routes tie.
fn city_streets() -> List<Road> {
  range_of(-15, 15).flat_map(n => {
    along = range_of(-60, 60).map(step => step * 25)
    [road(along.map(x => (x, n * 100))), road(along.map(y => (n * 100, y)))]
  })
}

fn range_of(low: Int, high: Int) -> List<Int> { List.filled_by(high - low + 1, i => low + i) }

const city = network_of(city_streets())

type Meters = Int where -600 <= it <= 600

test "a search keeps to the lanes that could be on its way" (
  from: (Meters, Meters),
  to: (Meters, Meters),
) {
  (here, there) = (city.point_of(at(from.0, from.1)), city.point_of(at(to.0, to.1)))
  starts = city.spots_near(here).map(spot => Start { spot, cost: 0 })
  var search = Search(city), steps = 0
  routes = cheapest_routes(city, edit search, edit steps, starts, city.spots_near(there), 50_000)
  longest = routes.filter_map(route => route?.cost).max() else panic("the streets connect")

  // That allows for each fix being 60 m from its spots, and for a look beyond the last lanes.
  for i, lane in city.lanes {
    by_way_of_lane = here.distance_to(lane.line.start) + lane.line.start.distance_to(there)
    if search.ways[max_starts + i] != no_way {
      expect by_way_of_lane <= F64(longest) / 10.0 + 350.0
    }
  }
}

// Dijkstra's algorithm, with nothing left out. A node is a start, or the beginning of a lane.
fn plain_route(network: Network, starts: [Start], target: Spot, max_cost: Decimeters) -> Route? {
  spots = starts.map(start => start.spot)
    + List.filled_by(network.lanes.size, lane => Spot { lane, offset: 0 })
  var search = graph.Search.new(spots.size), best: (Decimeters, Size)? = none
  search.start(List.filled_by(starts.size, i => graph.Step { to: i, cost: u32(starts[i].cost) }))
  while search.next() is some((node, cost)) {
    Spot { lane, offset } = spots[node]
    total = cost + target.offset - offset
    if lane == target.lane and offset <= target.offset and total < (best?.0 else max_cost + 1) {
      best = (total, node)
    }

    for exit in network.exits_of(lane) {
      is_turn = exit == opposite(lane) and network.exits_of(lane).size > 1
      length = network.lanes[lane].length - offset + if is_turn { 1_500 } else { 0 }
      _ = search.relax(graph.Step { to: starts.size + exit, cost: u32(length) })
    }
  }

  (cost, last) = try best
  nodes = (try search.paths.path(last)).nodes
  stretches = nodes.map(node => {
    Spot { lane, offset } = spots[node]
    to = if node == last { target.offset } else { network.lanes[lane].length }
    Stretch { lane, from: offset, to }
  })

  Route { start: nodes[0], stretches, cost }
}

// A grid of blocks with some sides missing, one-way or bent, and some short dead ends.
fn rough_town(edit rng: random.Rng) -> List<Road> {
  var roads: List<Road> = [road([(0, 0), (100, 0)])]
  for x in -300..300 by 100 {
    for y in -300..300 by 100 {
      for (dx, dy) in [(1, 0), (0, 1)] {
        start = (x, y)
        end = (x + 100 * dx, y + 100 * dy)
        match rng.below(10) {
          0 => {}
          1 => roads.push(Road { ..road([start, end]), is_one_way: true })
          2 => roads.push(Road { ..road([end, start]), is_one_way: true })
          3 => roads.push(road([start, (x + 10 + rng.below(80), y + 10 + rng.below(80)), end]))
          4 => roads.push(road([start, (x + 20 * dx, y + 20 * dy)]))
          else => roads.push(road(range_of(0, 4).map(i => (x + 25 * i * dx, y + 25 * i * dy))))
        }
      }
    }
  }

  roads
}

// They're at the ends and the middles of lanes, so that costs often tie.
fn spots_around(network: Network, edit rng: random.Rng) -> List<Spot> {
  point = network.point_of(at(rng.below(601) - 300, rng.below(601) - 300))
  network.spots_near(point).map(spot => {
    Spot { ..spot, offset: network.lanes[spot.lane].length * rng.below(3) / 2 }
  })
}

test "each route is the one that a plain search finds, even where routes tie" (seed: u64) {
  var rng = random.new(seed)
  network = network_of(rough_town(edit rng))
  var search = Search(network), steps = 0
  for _ in 0..5 {
    starts = spots_around(network, edit rng).map(spot => Start { spot, cost: 250 * rng.below(8) })
    (targets, max_cost) = (spots_around(network, edit rng), 250 * rng.below(60))
    expect cheapest_routes(network, edit search, edit steps, starts, targets, max_cost)
      == targets.map(target => plain_route(network, starts, target, max_cost))
  }
}

// In millimeters. `Goal.least_cost` allows for lanes of 2.5 m and more.
type LaneLength = Int where 2_500 <= it <= 5_000
type LaneCount = Int where 1 <= it <= 200

test "a route never costs less than the search expects, however its lanes' lengths are rounded" (
  millimeters: LaneLength,
  count: LaneCount,
) {
  points = List.filled_by(count + 1, i => {
    Position { ..at(0, 0), lat: 45.0 + F64(i * millimeters) / 1_000.0 / meters_per_degree }
  })

  network = network_of([Road { name: "A road", points }])
  last = 2 * (count - 1)
  whole_lanes = range_of(0, count - 2).sum(segment => network.lanes[2 * segment].length)
  for offset in 0..=network.lanes[last].length {
    goal = Goal.around([network.point_at(Spot { lane: last, offset })]) else panic("it has a point")
    expect goal.least_cost(network.lanes[0].line.start) <= whole_lanes + offset
  }
}
