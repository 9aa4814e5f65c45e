// That a straight line is the shortest way, even in rounded arithmetic.
part of geo

// Whether a point is within 10 km of the origin, both across and along.
pub spec fn Point.is_local(self) -> Bool { @x.abs() <= 1e4 and @y.abs() <= 1e4 }

// The two legs of a detour, measured along the straight line, add up to it. Neither is any shorter
// than that measure of it.
pub proof fn detour_is_no_shorter(a: Point, b: Point, c: Point) {
  require a.is_local(), b.is_local(), c.is_local()
  claim a.distance_to(c) <= a.distance_to(b) + b.distance_to(c) + 0.2

  spec (first, second, direct) = (a.distance_to(b), b.distance_to(c), a.distance_to(c))
  prove 0.0 <= first <= 3e4 and 0.0 <= second <= 3e4 and 0.0 <= direct <= 3e4
  if direct > 0.1 {
    spec (ex, ey) = ((c.x - a.x) / direct, (c.y - a.y) / direct)
    prove ex * ex + ey * ey <= 1.0 + 1e-14
    prove ex.abs() <= 2.0 and ey.abs() <= 2.0
    shadow_is_no_longer(ex, ey, b.x - a.x, b.y - a.y, first)
    shadow_is_no_longer(ex, ey, c.x - b.x, c.y - b.y, second)
    prove direct <= ex * (c.x - a.x) + ey * (c.y - a.y) + 0.001
    spec first_shadow = ex * (b.x - a.x) + ey * (b.y - a.y)
    spec second_shadow = ex * (c.x - b.x) + ey * (c.y - b.y)
    prove first_shadow <= first + 0.05 and second_shadow <= second + 0.05
    prove ex * (c.x - a.x) + ey * (c.y - a.y) <= first_shadow + second_shadow + 0.001
    prove direct <= first_shadow + second_shadow + 0.003
  }
}

// The move (x, y) goes no farther than its length in the direction of the unit vector (ex, ey).
proof fn shadow_is_no_longer(ex: F64, ey: F64, x: F64, y: F64, length: F64) {
  require ex.abs() <= 2.0, ey.abs() <= 2.0, x.abs() <= 2e4, y.abs() <= 2e4, 0.0 <= length <= 3e4
  require ex * ex + ey * ey <= 1.0 + 1e-14
  require x * x + y * y <= length * length + 1e-5
  claim ex * x + ey * y <= length + 0.05

  spec (along, across) = (ex * x + ey * y, ex * y - ey * x)
  prove across * across >= 0.0

  // The parts along the direction and across it make a right triangle with the move.
  prove (along * along + across * across - (ex * ex + ey * ey) * (x * x + y * y)).abs() <= 1e-4
  roots_keep_order(along, length)
}

proof fn roots_keep_order(a: F64, b: F64) {
  require a.abs() <= 1e5, 0.0 <= b <= 3e4, a * a <= b * b + 3e-4
  claim a <= b + 0.05
}
