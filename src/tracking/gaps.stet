// What a log can't tell. None of this depends on the map, or on fitting a log to it.
part proofs/gaps

import ./geo { Point, Position, detour_is_no_shorter, origin }
import ./logs { Excerpt, Fix }
import ./period { Period }

// Any longer between two fixes is a gap.
pub const max_silence = 2m

// A jump shows that a receiver was stuck during a period if it comes at most this long after it.
pub const look_ahead = 24h

// How far a fix may be from where the truck was, in meters.
pub const position_error = 60.0

// In meters a second. It's faster than any plow goes.
const top_speed = 35.0

// How far a truck can seem to have gone between two fixes that are this long apart, in meters.
pub fn reach(time: Duration) -> F64 { top_speed * time.float_seconds() + 2.0 * position_error }

// Whether a moment is between two fixes that are at most two minutes apart.
pub spec fn is_logged(log: [Fix], moment: Moment) -> Bool {
  any i in 1..log.size {
    log[i - 1].at <= moment < log[i].at and log[i].at - log[i - 1].at <= 120s
  }
}

pub spec fn is_fully_logged(log: [Fix], period: Period) -> Bool {
  every moment: Moment {
    if period.from <= moment < period.to { is_logged(log, moment) }
  }
}

pub spec fn is_at_zero(fix: Fix) -> Bool { fix.position.lat == 0.0 and fix.position.lon == 0.0 }

// Whether the fixes from `i - 1` on repeat one position, until a jump that comes by `deadline`.
pub spec fn is_stuck(log: [Fix], i: Int, deadline: Moment) -> Bool {
  1 <= i and any jump in i + 1..log.size {
    log[jump].at <= deadline
      and log[jump - 1].position != log[jump].position
      and is_jump(log[jump - 1], log[jump])
      and every k in i..jump { log[k - 1].position == log[k].position }
  }
}

// The parts of a period in which a truck recorded nothing. That includes the time before its log
// starts and after it ends, and all of the period if it has no log.
pub fn silences(log: [Fix], period: Period) -> List<Period> {
  claim if result.is_empty() { is_fully_logged(log, period) }

  var found = List<Period>(), logged_until = period.from
  for i in 1..log.size {
    invariant if found.is_empty() {
      every moment: Moment {
        if period.from <= moment < logged_until { is_logged(log, moment) }
      }
    }

    (from, to) = (log[i - 1].at, log[i].at)
    if to - from > max_silence or to <= logged_until or from >= period.to { continue }
    if from > logged_until { found.push(Period { from: logged_until, to: from }) }
    logged_until = to
  }

  if logged_until < period.to { found.push(Period { from: logged_until, to: period.to }) }
  found
}

// Whether two fixes are too far apart for both to be right.
pub fn is_jump(first: Fix, second: Fix) -> Bool {
  // It would have had to go over 35 m/s, even if each fix were 60 m out.
  spec seconds = (second.at - first.at).float_seconds()
  claim result == (first.position.distance_to(second.position) > 35.0 * seconds + 120.0)

  first.position.distance_to(second.position) > reach(second.at - first.at)
}

// For each fix, whether the receiver had lost its position since the one before. It then gives
// 0, 0, or repeats its last position until it jumps to the right one.
pub fn lost_legs(excerpt: Excerpt, period: Period) -> List<Bool> {
  spec fixes = excerpt.fixes
  spec whole = excerpt.with_sequel()
  claim result.size == fixes.size
  claim every i in 1..fixes.size {
    if is_at_zero(fixes[i - 1]) or is_at_zero(fixes[i]) or is_stuck(whole, i, period.to + 24h) {
      result[i]
    }
  }

  log = excerpt.fixes
  size = log.size + excerpt.sequel.size

  // `next_move` is the next fix that has a new position.
  var is_lost = List.filled(log.size, false), next_move = size
  for i in reverse 1..size {
    invariant next_move <= size
      and if next_move < size {
        i <= next_move and whole[next_move - 1].position != whole[next_move].position
      }

    invariant every k in i..next_move { whole[k - 1].position == whole[k].position }

    if excerpt.fix(i - 1).position != excerpt.fix(i).position { next_move = i }
    if i >= log.size { continue }
    is_lost[i] = log[i - 1].position == no_position
      or log[i].position == no_position
      or (i < next_move < size
        and excerpt.fix(next_move).at <= period.to + look_ahead
        and is_jump(excerpt.fix(next_move - 1), excerpt.fix(next_move)))
  }

  is_lost
}

const no_position = Position { lat: 0.0, lon: 0.0 }

// Whether a truck had time, between two fixes, to come within `radius` meters of a place. It goes
// by straight lines, so that a road that's missing from the map can't clear a truck.
pub fn could_visit(first: Fix, second: Fix, place: Position, radius: F64) -> Bool {
  // It could at 35 m/s, if each fix were 60 m out. proofs/gaps.stet shows that this misses no
  // visit.
  spec seconds = (second.at - first.at).float_seconds()
  claim result
    == (place.distance_to(first.position) + place.distance_to(second.position) - 2.0 * radius
      <= 35.0 * seconds + 120.0)

  by_way_of_place = place.distance_to(first.position) + place.distance_to(second.position)
  by_way_of_place - 2.0 * radius <= reach(second.at - first.at)
}
