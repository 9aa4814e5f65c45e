// That a truck which really came to a site is never taken to be out of reach. The figures here are
// those in README.md, and not the code's constants, so that a change to one of those is noticed.
part of gaps

// The truck was really at `start` when it logged `first`, and at `end` when it logged `second`. In
// between it came to `beside`. Those points are on the flat map around the site.
pub proof fn real_visit_is_within_reach(
  first: Fix,
  second: Fix,
  site: Position,
  radius: F64,
  start: Point,
  beside: Point,
  end: Point,
) {
  spec (logged_start, logged_end) =
    (first.position.seen_from(site), second.position.seen_from(site))
  spec seconds = (second.at - first.at).float_seconds()

  require logged_start.is_local(), start.is_local(), beside.is_local()
  require end.is_local(), logged_end.is_local()
  require 0s <= second.at - first.at <= 120s

  // Each fix is within 60 m of the truck.
  require logged_start.distance_to(start) <= 60.0, logged_end.distance_to(end) <= 60.0
  require beside.distance_to(origin) <= radius <= 100.0

  // It goes no faster than 35 m/s. The last meter is left for rounding.
  require start.distance_to(beside) + end.distance_to(beside) <= 35.0 * seconds - 1.0

  claim could_visit(first, second, site, radius)

  no_farther_than_its_way(logged_start, start, beside, radius)
  no_farther_than_its_way(logged_end, end, beside, radius)
  prove 0.0 <= seconds <= 121.0
  prove logged_start.distance_to(origin) + logged_end.distance_to(origin) - 2.0 * radius
    <= 35.0 * seconds + 119.9
}

proof fn no_farther_than_its_way(logged: Point, real: Point, beside: Point, radius: F64) {
  require logged.is_local(), real.is_local(), beside.is_local()
  require logged.distance_to(real) <= 60.0, beside.distance_to(origin) <= radius <= 100.0
  claim 0.0 <= radius and 0.0 <= real.distance_to(beside) <= 3e4
  claim 0.0 <= logged.distance_to(origin) <= real.distance_to(beside) + radius + 60.41

  detour_is_no_shorter(logged, real, origin)
  detour_is_no_shorter(real, beside, origin)
}
