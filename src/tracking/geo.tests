test "distances match the globe's" {
  place = Position { lat: 60.0, lon: 10.0 }
  expect place.distance_to(Position { lat: 60.01, lon: 10.0 }).round() == 1112.0
  expect place.distance_to(Position { lat: 60.0, lon: 10.01 }).round() == 556.0
}

test "the 180th meridian is no wall" {
  (west, east) = (Position { lat: 60.0, lon: 179.995 }, Position { lat: 60.0, lon: -179.995 })
  expect east.seen_from(west).x.round() == 556.0
}

test "a line's heading is the nearest of eight" {
  (x, y, heading) = each(
    (0.1, 5.0, Heading.north),
    (-0.1, 5.0, Heading.north),
    (5.0, 0.0, Heading.east),
    (-5.0, -5.0, Heading.southwest),
    (-0.1, -5.0, Heading.south),
  )

  expect Line { start: origin, end: Point { x, y } }.heading() == heading
  expect Line { start: Point { x, y }, end: origin }.heading() == heading.opposite()
}

// The distance along the globe, by the haversine formula.
fn great_circle(a: Position, b: Position) -> F64 {
  (north, east) = ((b.lat - a.lat).to_radians(), (b.lon - a.lon).to_radians())
  shrink = a.lat.to_radians().cos() * b.lat.to_radians().cos()
  haversine = (north / 2.0).sin().powi(2) + shrink * (east / 2.0).sin().powi(2)
  2.0 * 6_371_000.0 * haversine.sqrt().asin()
}

type SettledLatitude = Int where -70 <= it <= 70
type WholeLongitude = Int where -180 <= it <= 180

test "within 5 km, the flat map is within 3 m of the globe, and has north up and east right" (
  lat: SettledLatitude,
  lon: WholeLongitude,
) {
  center = Position { lat: F64(lat), lon: F64(lon) }
  for north in -5..=5 {
    for east in -12..=12 {
      turned = (center.lon + F64(east) / 100.0 + 180.0).floor_mod(360.0) - 180.0
      other = Position { lat: center.lat + F64(north) / 100.0, lon: turned }
      if great_circle(center, other) > 5_000.0 { continue }
      expect center.distance_to(other).is_near(great_circle(center, other), 3.0)
      point = other.seen_from(center)
      expect (point.x > 1.0) == (east > 0) and (point.x < -1.0) == (east < 0)
      expect (point.y > 1.0) == (north > 0) and (point.y < -1.0) == (north < 0)
    }
  }
}
