// Simulated trucks. Each knows its own route, so a test of what it really passed doesn't depend on
// how a log is fitted.
import random
import ./logs { Fix }
import ./roads { Direction, Road }
import ./sketch { fix, road }

// A grid of streets 200 m apart, with the site halfway along a block of the first.
pub fn town() -> List<Road> {
  var roads = List<Road>()
  for row in [0, -2, -1, 1, 2] {
    roads.push(road(List.filled_by(6, i => (i * 200 - 500, row * 200))))
  }

  for column in 0..6 {
    roads.push(road(List.filled_by(5, i => (column * 200 - 500, i * 200 - 400))))
  }

  roads
}

pub type Turn = straight | left | right

// `passes` are the times that the truck really went by the origin. The drive lasts `seconds`.
pub data Drive { log: List<Fix>, passes: List<Direction>, seconds: Int }

// The truck goes 10 meters a second, and logs a noisy position every `interval` seconds.
pub fn drive_through_town(turns: [Turn], interval: Int, seed: u64) -> Drive {
  var rng = random.new(seed), log = List<Fix>(), passes = List<Direction>()
  var x = -300, y = 0, dx = 1, dy = 0, time = 0
  for turn in [Turn.straight] + turns {
    if turn is :left { (dx, dy) = (-dy, dx) } else if turn is :right { (dx, dy) = (dy, -dx) }
    while (x + 200 * dx).abs() > 500 or (y + 200 * dy).abs() > 400 { (dx, dy) = (-dy, dx) }
    for _ in 0..20 {
      if time % interval == 0 {
        log.push(fix(time, x + rng.below(41) - 20, y + rng.below(41) - 20))
      }

      (x, y, time) = (x + 10 * dx, y + 10 * dy, time + 1)
      if x == 0 and y == 0 {
        passes.push(if dx > 0 { :forward } else { :backward })
      }
    }
  }

  log.push(fix(time, x, y))
  Drive { log, passes, seconds: time }
}

// The truck goes 5 meters a second from each point to the next, and logs a noisy position every
// `interval` seconds.
pub fn drive_along(points: [(Int, Int)], interval: Int, seed: u64) -> List<Fix> {
  var rng = random.new(seed), log = List<Fix>()
  var time = rng.below(interval), clock = 0
  for i in 1..points.size {
    ((x0, y0), (x1, y1)) = (points[i - 1], points[i])
    duration = ((x1 - x0).pow(2) + (y1 - y0).pow(2)).isqrt().ceil_div(5)
    while time < clock + duration {
      (x, y) =
        (x0 + (x1 - x0) * (time - clock) / duration, y0 + (y1 - y0) * (time - clock) / duration)
      log.push(fix(time, x + rng.below(21) - 10, y + rng.below(21) - 10))
      time += interval
    }

    clock += duration
  }

  log
}
