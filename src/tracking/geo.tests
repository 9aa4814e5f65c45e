test "distances match the globe's" {
  place = Position { lat: 60.0, lon: 10.0 }
  expect place.distance_to(Position { lat: 60.01, lon: 10.0 }).round() == 1112.0
  expect place.distance_to(Position { lat: 60.0, lon: 10.01 }).round() == 556.0
}

test "the 180th meridian is no wall" {
  (west, east) = (Position { lat: 60.0, lon: 179.995 }, Position { lat: 60.0, lon: -179.995 })
  expect east.seen_from(west).x.round() == 556.0
}

test "a line's heading is the nearest of eight" {
  (x, y, heading) = each(
    (0.1, 5.0, Heading.north),
    (-0.1, 5.0, Heading.north),
    (5.0, 0.0, Heading.east),
    (-5.0, -5.0, Heading.southwest),
    (-0.1, -5.0, Heading.south),
  )

  expect Line { start: origin, end: Point { x, y } }.heading() == heading
  expect Line { start: Point { x, y }, end: origin }.heading() == heading.opposite()
}
