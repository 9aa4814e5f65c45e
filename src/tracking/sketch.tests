// Helpers for drawing a map in meters east and north of one place in Minnesota.
import ./geo { Position, meters_per_degree }
import ./logs { Blade, Fix }
import ./period { Period }
import ./roads { Road }

pub fn at(x: Int, y: Int) -> Position {
  shrink = 45.0.to_radians().cos()
  Position {
    lat: 45.0 + F64(y) / meters_per_degree,
    lon: -93.0 + F64(x) / (meters_per_degree * shrink),
  }
}

pub fn road(points: [(Int, Int)]) -> Road {
  Road { name: "A road", points: points.map(((x, y)) => at(x, y)) }
}

// Counted from 2027-02-01 at 08:00 UTC.
pub fn second(n: Int) -> Moment { Moment.from_seconds(1_801_468_800 + n) }

pub fn seconds(from: Int, to: Int) -> Period { Period { from: second(from), to: second(to) } }

pub fn fix(time: Int, x: Int, y: Int, blade: Blade = :down) -> Fix {
  Fix { at: second(time), position: at(x, y), blade }
}
