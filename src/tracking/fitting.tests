import ./roads { Road }
import ./sketch { at, fix, road }
import ./town_drives { Turn, drive_through_town, town }

// The site is beside the origin, on the first road.
fn fitted(roads: [Road], log: [Fix]) -> Fit {
  var network = Network.around(at(0, -5))
  for drawn in roads { network.add(drawn) }
  placement = roads[0].place(at(0, -5))
  fit(network, Gate.on(network, placement.segment, placement.fraction), log, step_limit)
}

// The directions of the passes of a truck that reports these points, `interval` seconds apart.
fn passes(roads: [Road], interval: Int, points: [(Int, Int)]) -> List<Direction> {
  log = List.filled_by(points.size, i => fix(i * interval, points[i].0, points[i].1))
  fitted(roads, log).crossings.map(crossing => crossing.direction)
}

const oak = road([(-2000, 0), (-300, 0), (20, 0), (300, 0), (2000, 0)])

test "a pass has its direction, and the fixes on either side of it" {
  log = [fix(0, -450, 9), fix(30, -150, -12), fix(60, 150, 14)]
  expect fitted([oak], log).crossings == [Crossing { direction: :forward, first: 1, last: 2 }]
  expect passes([oak], 30, [(450, 9), (150, -12), (-150, 14)]) == [:backward]
}

test "a fix exactly at the site makes one pass" {
  expect passes([oak], 10, [(-100, 0), (0, 0), (100, 0)]) == [:forward]
  expect passes([oak], 10, [(100, 0), (0, 0), (-100, 0)]) == [:backward]
}

test "a pass is found when no fix is on the site's road" {
  (birch, cedar) = (road([(-300, -900), (-300, 0)]), road([(300, 0), (300, 900)]))
  expect passes([oak, birch, cedar], 90, [(-300, -200), (300, 200)]) == [:forward]
}

test "a truck on a parallel road stays on it, though a fix is nearer to the site's" {
  frontage = road([(-2000, 0), (-1900, 50), (2000, 50)])
  points = [(-300, 48), (-200, 55), (-100, 44), (0, 10), (100, 52), (200, 47)]
  expect passes([oak, frontage], 10, points) == []
}

test "a truck on a bridge doesn't pass along the road below" {
  bridge = road([(5, -900), (5, 900)])
  expect passes([oak, bridge], 10, [(5, -200), (0, -100), (-25, 0), (12, 100), (5, 200)]) == []
}

test "a truck that turns off before the site doesn't pass it" {
  side_street = road([(20, 0), (20, 900)])
  expect passes([oak, side_street], 10, [(220, 0), (120, 0), (-10, 5), (20, 100), (20, 200)]) == []
}

test "a truck that seems to overshoot a corner has still turned there" {
  side_street = road([(-300, 900), (-300, 0), (-300, -900)])
  points = [(-400, 0), (-350, 0), (-280, 15), (-300, -65), (-300, -110)]
  log = List.filled_by(points.size, i => fix(i * 5, points[i].0, points[i].1))
  expect fitted([oak, side_street], log)
    == Fit { crossings: [], is_fitted: [false, true, true, true, true] }
}

test "a truck that turns round passes both ways" {
  expect passes([oak], 30, [(-400, 0), (-100, 0), (200, 0), (-100, 0)]) == [:forward, :backward]
}

test "a quick turn in a dense log is followed" {
  points = [(-140, 0), (-70, 0), (10, 0), (80, 0), (150, 0), (80, 0), (10, 0), (-70, 0), (-140, 0)]
  expect passes([oak], 7, points) == [:forward, :backward]
}

test "a dead end is plowed to its end" {
  lane = road([(-900, 0), (10, 0)])
  expect passes([lane], 20, [(-400, 0), (-200, 0), (-40, 0), (-200, 0)]) == [:forward, :backward]
}

test "drift while a truck waits at the site isn't a trip back" {
  waiting = List.filled_by(200, i => (if i % 2 == 0 { 25 } else { -25 }, 3))
  expect passes([oak], 20, [(400, 0), (200, 0)] + waiting + [(-200, 0), (-400, 0)]) == [:backward]
}

test "one wild fix neither hides a pass nor makes one the other way" {
  wild = each((0, 400), (9000, 9000), (-220, 0), (250, 0))
  points = [(300, 0), (200, 0), (100, 0), wild, (-100, 0), (-200, 0), (-300, 0)]
  expect passes([oak], 10, points) == [:backward]
}

test "no route is guessed across a silence, or where the roads don't connect" {
  expect fitted([oak], [fix(0, -150, 0), fix(121, 150, 0)])
    == Fit { crossings: [], is_fitted: [false, false] }

  apart = road([(-900, 200), (900, 200)])
  log = [fix(0, -300, 0), fix(10, -200, 0), fix(20, 0, 200), fix(30, 100, 200)]
  expect fitted([oak, apart], log) == Fit { crossings: [], is_fitted: [false, true, false, true] }
}

type Interval = Int where 1 <= it <= 15

test "a noisy log of any drive through a town gives the drive's passes" (
  turns: List<Turn>,
  interval: Interval,
  seed: u64,
) {
  drive = drive_through_town(turns, interval, seed)
  expect fitted(town(), drive.log).crossings.map(crossing => crossing.direction) == drive.passes
}

// A truck goes on by some meters, and then stands for some more fixes.
data Move { meters: Stride, waits: Waits }
type Stride = Int where 1 <= it <= 200
type Waits = Int where 0 <= it <= 20

test "however a truck stops and starts, its pass is timed by the fixes around the site" (
  moves: List<Move>,
  direction: Direction,
) {
  // How far past the site each fix is. None is level with it.
  var past: List<Int> = [-401]
  for move in moves {
    if past[past.size - 1] > 400 { break }
    past.grow_by(1 + move.waits, past[past.size - 1] + 2 * move.meters.ceil_div(2))
  }

  while past[past.size - 1] < 400 { past.push(past[past.size - 1] + 100) }
  sign = if direction is :forward { 1 } else { -1 }
  log = List.filled_by(past.size, i => fix(i * 10, past[i] * sign, 0))
  crossings = fitted([oak], log).crossings
  expect crossings.map(crossing => crossing.direction) == [direction]

  // Only a fix that's within its error of the site leaves any doubt about which side it's on.
  Crossing { first, last, .. } = crossings[0]
  expect past[first] < 0 < past[last]
  expect past[first + 1..last].all(meters => meters.abs() <= 60)
}

test "a pass is found between two fixes that are as far from the site as they can be" {
  (west, east) = each((-2_170, 2_170), (-4_330, 10), (-10, 4_330))
  expect passes([road([(-9000, 0), (9000, 0)])], 120, [(west, 59), (east, 59)]) == [:forward]
}
