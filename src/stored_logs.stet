// Reading a truck's log from the store.
part of state

// Fixes, by truck and piece.
pub type Logs = store.Table<(Text, Moment), List<Fix>, store.OnDisk>

// A truck's fixes during a period, in order of time.
pub fn State.log_during(self, truck: Str, period: Period) -> List<Fix> {
  claim @is_log_of(truck, period, result)

  combined(fixes_during(@logs, truck, period), fixes_during(@vouched, truck, period))
}

// The fixes that a dispatcher's have taken the place of.
pub fn State.overruled_during(self, truck: Str, period: Period) -> List<Fix> {
  overruled(fixes_during(@logs, truck, period), fixes_during(@vouched, truck, period))
}

fn fixes_during(logs: Logs, truck: Str, period: Period) -> List<Fix> {
  claim is_read_from(logs, truck, period, result)

  var fixes = List<Fix>()
  for piece in logs.all().from((truck, piece_of(period.from))).before((truck, period.to)) {
    invariant has_every_fix(logs, truck, fixes)
    invariant every key: (Text, Moment) {
      if _rest.rows_left().get(key) is some(left) {
        key.0 == truck and identical(logs.row(key), some(left))
      }
    }

    invariant every start: Moment {
      if period.from.round_down(10m) <= start < period.to
          and logs.row((truck, start)) is some(saved) {
        _rest.rows_left().has((truck, start)) or misses_none(fixes, saved, period)
      }
    }

    add_fixes_during(edit fixes, piece.value(), period)
    prove identical(logs.row((truck, piece.key().1)), some(piece.value()))
    prove every fix in piece.value() { has_fix(logs, truck, piece.key().1, fix) }
  }

  fixes
}

fn add_fixes_during(edit log: List<Fix>, piece: [Fix], period: Period) {
  claim every fix in log { lists(old log, fix) or lists(piece, fix) }
  claim every fix in old log { lists(log, fix) }
  claim misses_none(log, piece, period)

  for fix in piece {
    if period.from <= fix.at < period.to { log.push(fix) }
  }
}

// Whether a list has only this truck's fixes, and all of those that are in a period, except where a
// dispatcher has sent one for the same time.
pub spec fn State.is_log_of(self, truck: Text, period: Period, log: [Fix]) -> Bool {
  any own: List<Fix>, vouched: List<Fix> {
    is_read_from(@logs, truck, period, own)
      and is_read_from(@vouched, truck, period, vouched)
      and is_combined(log, own, vouched)
  }
}

// The same for one table. It relies on each fix being in the right piece, which `State.rules`
// checks.
spec fn is_read_from(logs: Logs, truck: Text, period: Period, log: [Fix]) -> Bool {
  has_every_fix(logs, truck, log) and every start: Moment {
    if period.from.round_down(10m) <= start < period.to
        and logs.row((truck, start)) is some(piece) {
      misses_none(log, piece, period)
    }
  }
}

// Whether a fix is saved in one piece of a truck's log.
spec fn has_fix(logs: Logs, truck: Text, piece: Moment, fix: Fix) -> Bool {
  logs.row((truck, piece)) is some(fixes) and lists(fixes, fix)
}

spec fn has_every_fix(logs: Logs, truck: Text, log: [Fix]) -> Bool {
  every fix in log {
    any piece: Moment { has_fix(logs, truck, piece, fix) }
  }
}

spec fn misses_none(log: [Fix], piece: [Fix], period: Period) -> Bool {
  every fix in piece {
    if period.from <= fix.at < period.to { lists(log, fix) }
  }
}
