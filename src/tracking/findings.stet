// What one truck's log says about one damaged object.
import json { Json }
import ./fitting { Crossing, Gate, fit, step_limit }
import ./gaps {
  could_visit, is_at_zero, is_fully_logged, is_jump, is_stuck, lost_legs, max_silence, silences,
}
import ./geo { Heading, Position }
import ./logs { Blade, Excerpt, Fix }
import ./network { Network }
import ./period { Period }
import ./roads { Direction, Placement, Side, side_when_going }

// The truck went by at some time between two of its fixes. `side` is where the object was, as the
// driver saw it. The blade is `unknown` unless all the fixes in that time agree.
pub data Pass is Json {
  from: Moment,
  to: Moment,
  direction: Direction,
  heading: Heading,
  side: Side,
  blade: Blade,
}

pub type GapKind =
  | silent    // Nothing was recorded.
  | jumped    // The fixes are too far apart to be right.
  | unfitted  // The truck was near the site, but its fixes don't fit the roads.
  | lost      // The receiver had lost its position.

pub data Gap is Json { from: Moment, to: Moment, kind: GapKind }

// The strongest case against a truck comes first.
pub type Verdict =
  | likely     // It passed with the object on its right, and its blade may have been down.
  | blade_up   // It passed with the object on its right, but only with its blade up.
  | unknown    // It wasn't seen to do either, but its log has a gap.
  | nearby     // Its log is whole, but once it came near enough to pass unseen.
  | far_side   // Its log is whole, and dense each time it came near. It had the object on its left.
  | elsewhere  // Its log is whole, and it was never within reach.

pub Verdict is Json

pub fn Verdict.is_stronger_than(self, other: Verdict) -> Bool { Int(self) < Int(other) }

pub data Finding is Json { verdict: Verdict, passes: List<Pass>, gaps: List<Gap> }

// A damaged object's place, and the roads around it. `max_steps` limits each fit of a log to them.
// Only tests set it, so that a short log can reach the limit.
pub data Scene {
  location: Position,
  placement: Placement,
  network: Network,
  gate: Gate,
  max_steps: Int = step_limit,
}

// How much of a log to look at on each side of a period. The fit needs it to tell which way a truck
// was going as the period began or ended.
pub const margin = 10m

// The fit takes the shortest way between two fixes, so it can miss a pass. To clear a truck as
// `far_side`, its fixes have to be at most this far apart wherever it was within reach.
const max_dense_interval = 20s

// Whether any of the time between two fixes is in a period.
spec fn is_during(first: Fix, second: Fix, period: Period) -> Bool {
  first.at < period.to and second.at > period.from
}

// Whether a truck was within reach between two fixes, during a period.
spec fn Scene.is_near_leg(self, first: Fix, second: Fix, period: Period) -> Bool {
  is_during(first, second, period) and could_visit(first, second, @location, @placement.setback)
}

// The same, between fixes that are over 20 seconds apart.
spec fn Scene.is_sparse_leg(self, first: Fix, second: Fix, period: Period) -> Bool {
  @is_near_leg(first, second, period) and second.at - first.at > 20s
}

// Whether two fixes that have no silence between them still can't be trusted, during a period.
spec fn Scene.is_doubtful_leg(
  self,
  first: Fix,
  second: Fix,
  is_fitted: Bool,
  period: Period,
) -> Bool {
  is_during(first, second, period)
    and second.at - first.at <= 120s
    and (is_jump(first, second) or (@is_near_leg(first, second, period) and not is_fitted))
}

// Whether the receiver didn't know where it was between the fixes at `i - 1` and `i`, which have no
// silence between them, during a period.
spec fn is_lost_leg(excerpt: Excerpt, i: Int, period: Period) -> Bool {
  log = excerpt.fixes
  1 <= i < log.size
    and is_during(log[i - 1], log[i], period)
    and log[i].at - log[i - 1].at <= 120s
    and (is_at_zero(log[i - 1])
      or is_at_zero(log[i])
      or is_stuck(excerpt.with_sequel(), i, period.to + 24h))
}

// The excerpt is in order of time, and no two of its fixes have the same time.
pub fn Scene.examine(self, excerpt: Excerpt, period: Period) -> Finding {
  spec log = excerpt.fixes

  // A gap is never proof that a truck didn't pass.
  claim if result.verdict is :far_side | :elsewhere { is_fully_logged(log, period) }

  // Nor is a truck cleared if it could have passed unseen between two fixes over 20 seconds apart.
  claim if result.verdict is :far_side | :elsewhere {
    every i in 1..log.size { not @is_sparse_leg(log[i - 1], log[i], period) }
  }

  // A jump is a gap too, and so is a stretch within reach that wasn't fitted to the roads.
  spec is_fitted = fit(@network, @gate, log, @max_steps).is_fitted
  claim every i in 1..log.size {
    if @is_doubtful_leg(log[i - 1], log[i], is_fitted.get(i) else false, period) {
      not result.gaps.is_empty()
    }
  }

  // So is any time for which the log doesn't say where the truck was.
  claim every i in 1..log.size {
    if is_lost_leg(excerpt, i, period) { not result.gaps.is_empty() }
  }

  claim if not result.gaps.is_empty() { result.verdict is :likely | :blade_up | :unknown }

  // A truck that's `elsewhere` was never within reach.
  claim if result.verdict is :elsewhere {
    result.passes.is_empty()
      and every i in 1..log.size { not @is_near_leg(log[i - 1], log[i], period) }
  }

  // The side of the road and the direction of travel always count.
  claim (result.verdict is :likely) == result.passes.any(pass => {
    ((@placement.side is :right) == (pass.direction is :forward)) and pass.blade is not :up
  })

  claim (result.verdict is :likely | :blade_up)
    == result.passes.any(pass => (@placement.side is :right) == (pass.direction is :forward))

  claim every pass in result.passes {
    (pass.side is :right) == ((@placement.side is :right) == (pass.direction is :forward))
  }

  claim every pass in result.passes { pass.from < period.to and pass.to >= period.from }

  fixes = excerpt.fixes
  fitted = fit(@network, @gate, fixes, @max_steps)
  passes = @passes_during(period, fixes, fitted.crossings)
  silent = silences(fixes, period)
  is_lost = lost_legs(excerpt, period)
  Legs { doubtful, visits, is_dense } = @check_legs(fixes, fitted.is_fitted, is_lost, period)
  has_gaps = not silent.is_empty() or not doubtful.is_empty()
  var verdict = verdict_on(passes, has_gaps, visits, is_dense)
  if verdict is :far_side and @may_have_passed_near_side(fixes, period) { verdict = :nearby }
  gaps = silent.map(gap => Gap { from: gap.from, to: gap.to, kind: :silent }) + doubtful
  Finding { verdict, passes, gaps: gaps.sorted_by(gap => gap.from) }
}

fn verdict_on(passes: [Pass], has_gaps: Bool, visits: [Period], is_dense: Bool) -> Verdict {
  claim if result is :elsewhere { is_dense and visits.is_empty() and passes.is_empty() }

  if passes.any(pass => pass.side is :right and pass.blade is not :up) { return :likely }
  if passes.any(pass => pass.side is :right) { return :blade_up }
  if has_gaps { return :unknown }
  if not is_dense { return :nearby }

  // A pass on the far side says nothing about another time that the truck came near.
  if visits.any(visit => passes.all(pass => pass.to <= visit.from or pass.from >= visit.to)) {
    return :nearby
  }

  if passes.is_empty() { :elsewhere } else { :far_side }
}

// Even a dense log may not tell which way a truck went round a small loop, or which of two roads it
// was on where they run side by side.
fn Scene.may_have_passed_near_side(self, log: [Fix], period: Period) -> Bool {
  fitted = fit(@network, @gate, log, @max_steps, suspected: @placement.near_side())
  fitted.is_cut_short
    or @passes_during(period, log, fitted.crossings).any(pass => pass.side is :right)
}

inline fn Scene.passes_during(
  self,
  period: Period,
  log: [Fix],
  crossings: [Crossing],
) -> List<Pass> {
  crossings
    .map(crossing => @pass_at(log, crossing))
    .filter(pass => pass.from < period.to and pass.to >= period.from)
}

fn Scene.pass_at(self, log: [Fix], crossing: Crossing) -> Pass {
  Crossing { direction, first, last } = crossing
  is_steady = log[first..=last].all(fix => fix.blade == log[first].blade)
  Pass {
    from: log[first].at,
    to: log[last].at,
    direction,
    heading: @placement.heading_when_going(direction),
    side: side_when_going(@placement.side, direction),
    blade: if is_steady { log[first].blade } else { :unknown },
  }
}

// What the legs of a log show. A leg is the time between one fix and the next.
data Legs {
  doubtful: List<Gap>,   // the gaps, apart from silences
  visits: List<Period>,  // the times when the truck was within reach of the site
  is_dense: Bool,        // whether every leg within reach is at most `max_dense_interval`
}

// Looks at each leg that overlaps the period.
fn Scene.check_legs(self, log: [Fix], is_fitted: [Bool], is_lost: [Bool], period: Period) -> Legs {
  claim if result.is_dense {
    every i in 1..log.size { not @is_sparse_leg(log[i - 1], log[i], period) }
  }

  claim if result.is_dense and result.visits.is_empty() {
    every i in 1..log.size { not @is_near_leg(log[i - 1], log[i], period) }
  }

  claim if result.doubtful.is_empty() {
    every i in 1..log.size {
      not @is_doubtful_leg(log[i - 1], log[i], is_fitted.get(i) else false, period)
    }
  }

  claim if result.doubtful.is_empty() {
    every i in 1..log.size {
      if is_during(log[i - 1], log[i], period) and log[i].at - log[i - 1].at <= 120s {
        is_lost.get(i) == false
      }
    }
  }

  var gaps = List<Gap>(), visits = List<Period>(), is_dense = true
  for i in 1..log.size {
    (first, second) = (log[i - 1], log[i])
    if second.at <= period.from or first.at >= period.to { continue }

    is_near = could_visit(first, second, @location, @placement.setback)
    if is_near and second.at - first.at > max_dense_interval { is_dense = false }
    if second.at - first.at > max_silence { continue }
    if is_near {
      add_visit(edit visits, Period { from: first.at, to: second.at })
    }

    kind: GapKind = if is_jump(first, second) {
      :jumped
    } else if is_near and not is_fitted[i] {
      :unfitted
    } else if is_lost[i] {
      :lost
    } else {
      continue
    }

    (from, to) = (max(first.at, period.from), min(second.at, period.to))
    if edit gaps.last() is some(latest) and latest.to == from and latest.kind == kind {
      latest.to = to
    } else {
      gaps.push(Gap { from, to, kind })
    }
  }

  Legs { doubtful: gaps, visits, is_dense }
}

// A short break doesn't end a visit, since a rough log flickers in and out of reach.
fn add_visit(edit visits: List<Period>, visit: Period) {
  if edit visits.last() is some(latest) and visit.from - latest.to <= max_silence {
    latest.to = visit.to
  } else {
    visits.push(visit)
  }
}
