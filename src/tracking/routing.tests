import ./roads { Road }
import ./sketch { at, road }

fn network_of(roads: [Road]) -> Network {
  var network = Network.around(at(0, 0))
  for drawn in roads { network.add(drawn) }
  network
}

// The cost in meters, from a truck that's going forward at one point to any spot near another.
fn cost(roads: [Road], from: (Int, Int), to: (Int, Int)) -> Int? {
  network = network_of(roads)
  start = Start { spot: network.spots_near(network.point_of(at(from.0, from.1)))[0], cost: 0 }
  targets = network.spots_near(network.point_of(at(to.0, to.1)))
  var search = new_search(network)
  routes = cheapest_routes(network, edit search, [start], targets, 20_000)
  (try routes.filter_map(route => route?.cost).min() + 5) / 10
}

const main_street = road([(0, 0), (500, 0), (1000, 0)])

test "roads connect where they share a point, and not where they only cross" {
  expect cost([main_street, road([(500, -500), (500, 0), (500, 500)])], (100, 10), (500, 300))
    == 700
  expect cost([main_street, road([(500, -500), (500, 500)])], (100, 10), (500, 300)) is none
}

test "turning round costs extra, except at a dead end" {
  expect cost([main_street], (400, 0), (100, 0)) == 100 + 150 + 400
  expect cost([main_street], (900, 0), (600, 0)) == 100 + 400
}

test "a one-way road is driven one way" {
  one_way = Road { ..main_street, is_one_way: true }
  expect cost([one_way], (100, 0), (900, 0)) == 800 and cost([one_way], (900, 0), (100, 0)) is none
}

test "a route that costs too much isn't found" {
  expect cost([road([(0, 0), (5000, 0)])], (0, 0), (2100, 0)) is none
}

test "a finely drawn road has one spot each way, and none from over 60 meters off" {
  network = network_of([road(List.filled_by(100, i => (i * 5, 0)))])
  expect network.spots_near(network.point_of(at(252, 59))).size == 2
  expect network.spots_near(network.point_of(at(252, 61))).size == 0
}
