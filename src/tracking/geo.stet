// Positions on the Earth, and flat geometry around one of them.
part proofs/geo

import json { Json }

pub type Latitude = F64 where -90.0 <= it <= 90.0
pub type Longitude = F64 where -180.0 <= it <= 180.0

// In degrees, as a GPS receiver gives them.
pub data Position is Json { lat: Latitude, lon: Longitude }

// Meters east and north of some origin.
pub data Point { x: F64, y: F64 }

pub const origin = Point { x: 0.0, y: 0.0 }
pub const meters_per_degree = 111_195.0

// Treats the Earth as flat around `center`, which is accurate to a few meters over a few
// kilometers.
pub fn Position.seen_from(self, center: Position) -> Point {
  degrees_east = (@lon - center.lon + 180.0).floor_mod(360.0) - 180.0
  Point {
    x: degrees_east * meters_per_degree * center.lat.to_radians().cos(),
    y: (@lat - center.lat) * meters_per_degree,
  }
}

pub fn Position.distance_to(self, other: Position) -> F64 {
  other.seen_from(self).distance_to(origin)
}

pub fn Point.distance_to(self, other: Point) -> F64 {
  (dx, dy) = (other.x - @x, other.y - @y)
  (dx * dx + dy * dy).sqrt()
}

// A straight line between two points, which are apart.
pub data Line { start: Point, end: Point }

pub fn Line.length(self) -> F64 { @start.distance_to(@end) }

pub fn Line.point_at(self, fraction: F64) -> Point {
  Point {
    x: @start.x + fraction * (@end.x - @start.x),
    y: @start.y + fraction * (@end.y - @start.y),
  }
}

// Where a line comes nearest to a point: how far along it, from 0 to 1, and how far from the point.
pub data Nearest { fraction: F64, distance: F64 }

pub fn Nearest.is_between_ends(self) -> Bool { 0.0 < @fraction < 1.0 }

pub fn Line.nearest_to(self, point: Point) -> Nearest {
  (dx, dy) = (@end.x - @start.x, @end.y - @start.y)
  projected = ((point.x - @start.x) * dx + (point.y - @start.y) * dy) / (dx * dx + dy * dy)
  fraction = projected.clamp(0.0, 1.0)
  Nearest { fraction, distance: @point_at(fraction).distance_to(point) }
}

// Whether a point is near enough to be on the Earth's flat map.
pub spec fn Point.is_on_map(self) -> Bool { @x.abs() <= 1e8 and @y.abs() <= 1e8 }

// Whether a line is on that map, and at least a millimeter long.
pub spec fn Line.is_measurable(self) -> Bool {
  @start.is_on_map() and @end.is_on_map() and @length() >= 0.001
}

// Whether a point is on the right of someone going from start to end. Going east, with x growing,
// that's where y is less.
pub spec fn Line.has_on_right(self, point: Point) -> Bool {
  (point.y - @start.y) * (@end.x - @start.x) < (point.x - @start.x) * (@end.y - @start.y)
}

pub spec fn Line.has_on_left(self, point: Point) -> Bool {
  (point.y - @start.y) * (@end.x - @start.x) > (point.x - @start.x) * (@end.y - @start.y)
}

// How far a point is to the right of someone going from start to end. It's negative on their left.
pub fn Line.offset_of(self, point: Point) -> F64 {
  spec is_measurable = @is_measurable() and point.is_on_map()
  claim if is_measurable and result >= 1.0 { @has_on_right(point) }
  claim if is_measurable and result <= -1.0 { @has_on_left(point) }

  (dx, dy) = (@end.x - @start.x, @end.y - @start.y)
  ((point.x - @start.x) * dy - (point.y - @start.y) * dx) / @length()
}

pub type Heading = north | northeast | east | southeast | south | southwest | west | northwest
pub Heading is Json

pub fn Line.heading(self) -> Heading {
  degrees = (@end.x - @start.x).atan2(@end.y - @start.y).to_degrees()
  eighths = (degrees / 45.0).round().to_int() else panic("an angle is finite")
  Heading.all[eighths.floor_mod(8)]
}

pub fn Heading.opposite(self) -> Heading { Heading.all[(Int(self) + 4) % 8] }
