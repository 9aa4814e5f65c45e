// Reading a truck's log from the store, and what each piece of one has to be like.
part of state

// A truck's fixes during a period, in order of time.
pub fn State.log_during(self, truck: Str, period: Period) -> List<Fix> {
  claim @is_log_of(truck, period, result)

  var fixes = List<Fix>()
  for piece in @logs.all().from((truck, piece_of(period.from))).before((truck, period.to)) {
    invariant @has_every_fix(truck, fixes)
    invariant every key: (Text, Moment) {
      if _rest.rows_left().get(key) is some(left) {
        key.0 == truck and identical(@logs.row(key), some(left))
      }
    }

    invariant every start: Moment {
      if period.from.round_down(10m) <= start < period.to
          and @logs.row((truck, start)) is some(saved) {
        _rest.rows_left().has((truck, start)) or misses_none(fixes, saved, period)
      }
    }

    add_fixes_during(edit fixes, piece.value(), period)
    prove identical(@logs.row((truck, piece.key().1)), some(piece.value()))
    prove every fix in piece.value() { @has_fix(truck, piece.key().1, fix) }
  }

  fixes
}

fn add_fixes_during(edit log: List<Fix>, piece: [Fix], period: Period) {
  claim every fix in log { lists(old log, fix) or lists(piece, fix) }
  claim every fix in old log { lists(log, fix) }
  claim misses_none(log, piece, period)

  for fix in piece {
    if period.from <= fix.at < period.to { log.push(fix) }
  }
}

// Whether a list has only this truck's fixes, and all of those that are in a period. It relies on
// each fix being in the right piece, which `State.rules` checks.
pub spec fn State.is_log_of(self, truck: Text, period: Period, log: [Fix]) -> Bool {
  @has_every_fix(truck, log) and every start: Moment {
    if period.from.round_down(10m) <= start < period.to
        and @logs.row((truck, start)) is some(piece) {
      misses_none(log, piece, period)
    }
  }
}

spec fn lists(fixes: [Fix], fix: Fix) -> Bool {
  any each in fixes { identical(each, fix) }
}

// Whether a fix is saved in one piece of a truck's log.
spec fn State.has_fix(self, truck: Text, piece: Moment, fix: Fix) -> Bool {
  @logs.row((truck, piece)) is some(fixes) and lists(fixes, fix)
}

spec fn State.has_every_fix(self, truck: Text, log: [Fix]) -> Bool {
  every fix in log {
    any piece: Moment { @has_fix(truck, piece, fix) }
  }
}

spec fn misses_none(log: [Fix], piece: [Fix], period: Period) -> Bool {
  every fix in piece {
    if period.from <= fix.at < period.to { lists(log, fix) }
  }
}

// Whether a piece has only the fixes of the ten minutes from `start`, in order of time.
fn is_in_order(start: Moment, piece: [Fix]) -> Bool {
  start == start.round_down(10m)
    and piece.all(fix => start <= fix.at < start + 10m)
    and every i in 1..piece.size { piece[i - 1].at < piece[i].at }
}

// Both are in order of time. `marks_late_fixes` checks the one field that may change.
fn keeps_fixes(was: [Fix], piece: [Fix]) -> Bool {
  var kept = 0
  for fix in piece {
    if was.get(kept) is some(earlier) and Fix { ..earlier, late_for: fix.late_for } == fix {
      kept += 1
    }
  }

  kept == was.size
}

// Whether each fix is still late for the same claims, or if it's new, for all that have been filed.
// A dispatcher may also make one late for none. `piece` has all of the fixes in `was`.
fn marks_late_fixes(was: [Fix], piece: [Fix], is_dispatcher: Bool, claim_count: Size) -> Bool {
  var kept = 0
  for fix in piece {
    var late_for = claim_count
    if was.get(kept) is some(earlier) and earlier.at == fix.at {
      late_for = earlier.late_for
      kept += 1
    }

    if fix.late_for != late_for and not (is_dispatcher and fix.late_for == 0) { return false }
  }

  true
}
