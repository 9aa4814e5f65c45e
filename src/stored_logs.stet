// A truck's log, as it's stored. It's kept in two tables, by who sent each fix:
// - `operator_fixes` has what the truck's operator sent. Each is late for the claims that had been
//   filed by then. The table also has what dispatchers sent before they had one of their own.
// - `dispatcher_fixes` has what dispatchers sent. None of those is late.
//
// The log is the fixes of both. Where both have one for the same time, the dispatcher's stands. If
// the two are the same, the dispatcher has vouched for the operator's, and otherwise overruled it.
// An upload adds only to its sender's table, so no saved fix ever changes. src/rules/logs.stet
// checks that.
part of state

// By truck, and then by the start of a piece of its log. Each piece is in order of time.
pub type FixTable = store.Table<(Text, Moment), List<Fix>, store.OnDisk>

// Makes one log of what each has sent.
fn merged_log(take operator_fixes: List<Fix>, take dispatcher_fixes: List<Fix>) -> List<Fix> {
  claim is_merged_log(result, old operator_fixes, old dispatcher_fixes)

  if dispatcher_fixes.is_empty() { return operator_fixes }
  if operator_fixes.is_empty() { return dispatcher_fixes }
  var log = List<Fix>(), next = 0
  log.reserve(operator_fixes.size + dispatcher_fixes.size)
  for fix in operator_fixes {
    while next < dispatcher_fixes.size and dispatcher_fixes[next].at <= fix.at {
      log.push(dispatcher_fixes[next])
      next += 1
    }

    if next == 0 or dispatcher_fixes[next - 1].at != fix.at { log.push(fix) }
  }

  log.extend(dispatcher_fixes[next..])
  log
}

// The operator's fixes for whose times a dispatcher has sent different ones.
fn overruled(operator_fixes: [Fix], dispatcher_fixes: [Fix]) -> List<Fix> {
  dispatcher_fixes.filter_map(fix => {
    other = try fix_at(operator_fixes, fix.at)
    if other.differs_from(fix) { other } else { none }
  })
}

// An operator's upload has to agree with the whole log. Fails with 409 if it's refused.
pub fn State.add_operator_fixes(edit self, truck: Str, take sent: List<Fix>) {
  claim_count = @cases.size()
  for edit fix in sent { fix.late_for = claim_count }
  for start, batch in sent.group_by(fix => piece_of(fix.at)) {
    (operator_fixes, dispatcher_fixes) = @piece(truck, start)
    added = admitted(merged_log(operator_fixes, dispatcher_fixes), batch)
    @operator_fixes.put((truck, start), with_additions(operator_fixes, added))
  }
}

// A dispatcher's is taken as if the late fixes had never been sent, so that those can't keep it
// out. Fails with 409 if it's refused.
pub fn State.add_dispatcher_fixes(edit self, truck: Str, sent: [Fix]) {
  for start, batch in sent.group_by(fix => piece_of(fix.at)) {
    (operator_fixes, dispatcher_fixes) = @piece(truck, start)
    never_late = operator_fixes.filter(fix => not fix.is_late_for_any())
    added = admitted(merged_log(never_late, dispatcher_fixes), batch)
    @dispatcher_fixes.put((truck, start), with_additions(dispatcher_fixes, added))
  }
}

// The operator's fixes in one piece of a log, and the dispatchers'.
fn State.piece(self, truck: Str, start: Moment) -> (List<Fix>, List<Fix>) {
  (@operator_fixes.get((truck, start)) else [], @dispatcher_fixes.get((truck, start)) else [])
}

// The fixes that are new to a piece. Fails with 409 unless they agree with it, and it has room.
fn admitted(piece: [Fix], sent: [Fix]) -> List<Fix> {
  added = additions(piece, sent) catch _ {
    fail error.conflict("The log has a different fix for one of those times.", code: "log_differs")
  }

  if not added.is_empty() and piece.size + added.size > max_fixes_per_piece {
    fail error.conflict(
      "A log holds at most {max_fixes_per_piece} fixes for each ten minutes.",
      code: "log_full",
    )
  }

  added
}

// A truck's log during a period, in order of time.
pub fn State.log_during(self, truck: Str, period: Period) -> List<Fix> {
  claim @is_log_of(truck, period, result)

  merged_log(
    fixes_during(@operator_fixes, truck, period),
    fixes_during(@dispatcher_fixes, truck, period),
  )
}

pub fn State.overruled_during(self, truck: Str, period: Period) -> List<Fix> {
  overruled(
    fixes_during(@operator_fixes, truck, period),
    fixes_during(@dispatcher_fixes, truck, period),
  )
}

fn fixes_during(stored: FixTable, truck: Str, period: Period) -> List<Fix> {
  claim is_read_from(stored, truck, period, result)

  var fixes = List<Fix>()
  for piece in stored.all().from((truck, piece_of(period.from))).before((truck, period.to)) {
    invariant are_all_stored(stored, truck, fixes)
    invariant every key: (Text, Moment) {
      if _rest.rows_left().get(key) is some(left) {
        key.0 == truck and identical(stored.row(key), some(left))
      }
    }

    invariant every start: Moment {
      if period.from.round_down(10m) <= start < period.to
          and stored.row((truck, start)) is some(saved) {
        _rest.rows_left().has((truck, start)) or misses_none(fixes, saved, period)
      }
    }

    add_fixes_during(edit fixes, piece.value(), period)
    prove identical(stored.row((truck, piece.key().1)), some(piece.value()))
    prove every fix in piece.value() { is_stored_in(stored, truck, piece.key().1, fix) }
  }

  fixes
}

fn add_fixes_during(edit log: List<Fix>, piece: [Fix], period: Period) {
  claim every fix in log { lists(old log, fix) or lists(piece, fix) }
  claim every fix in old log { lists(log, fix) }
  claim misses_none(log, piece, period)

  for fix in piece {
    if period.from <= fix.at < period.to { log.push(fix) }
  }
}

// Whether a list has only this truck's fixes, and all of those that are in a period, except where a
// dispatcher has sent one for the same time.
pub spec fn State.is_log_of(self, truck: Text, period: Period, log: [Fix]) -> Bool {
  any operator_fixes: List<Fix>, dispatcher_fixes: List<Fix> {
    is_read_from(@operator_fixes, truck, period, operator_fixes)
      and is_read_from(@dispatcher_fixes, truck, period, dispatcher_fixes)
      and is_merged_log(log, operator_fixes, dispatcher_fixes)
  }
}

// Whether a log has just the fixes that both sent, apart from the operator's for whose times a
// dispatcher has sent one.
spec fn is_merged_log(log: [Fix], operator_fixes: [Fix], dispatcher_fixes: [Fix]) -> Bool {
  every fix in log { lists(operator_fixes, fix) or lists(dispatcher_fixes, fix) }
    and every fix in dispatcher_fixes { lists(log, fix) }
    and every fix in operator_fixes {
      lists(log, fix) or any other in dispatcher_fixes { other.at == fix.at }
    }
}

// Whether a list has only fixes that one table has for this truck, and all of those that are in a
// period. It relies on each fix being in the right piece, which `check_logs` checks.
spec fn is_read_from(stored: FixTable, truck: Text, period: Period, log: [Fix]) -> Bool {
  are_all_stored(stored, truck, log) and every start: Moment {
    if period.from.round_down(10m) <= start < period.to
        and stored.row((truck, start)) is some(piece) {
      misses_none(log, piece, period)
    }
  }
}

// Whether a fix is saved in one piece of a truck's log.
spec fn is_stored_in(stored: FixTable, truck: Text, piece: Moment, fix: Fix) -> Bool {
  stored.row((truck, piece)) is some(fixes) and lists(fixes, fix)
}

spec fn are_all_stored(stored: FixTable, truck: Text, log: [Fix]) -> Bool {
  every fix in log {
    any piece: Moment { is_stored_in(stored, truck, piece, fix) }
  }
}

spec fn misses_none(log: [Fix], piece: [Fix], period: Period) -> Bool {
  every fix in piece {
    if period.from <= fix.at < period.to { lists(log, fix) }
  }
}

spec fn lists(fixes: [Fix], fix: Fix) -> Bool {
  any each in fixes { identical(each, fix) }
}
