// The rules on trucks' logs.
part of state

fn check_logs(before: State, after: State, edit tx: Tx) {
  job = before.job_of(tx.user_id)
  by_operator = after.logs.all_changes(before.logs, ((id, _), _, _) => {
    before.trucks.get(id) is some(truck) and job.speaks_for(truck.operator)
  })

  by_keeper = by_operator and after.vouched.all_changes(before.vouched, ((id, _), _, _) => {
    before.trucks.has(id) and job is :dispatcher
  })

  tx.guard_rule("only a dispatcher or its operator adds to a truck's log", by_keeper)

  keeps_fixes = only_grows(before.logs, after.logs) and only_grows(before.vouched, after.vouched)
  tx.guard_rule("a log is in order, and its fixes never change", keeps_fixes)

  spares_timely = after.vouched.all_changes(before.vouched, (key, _, saved) => {
    overruled(after.logs.get(key) else [], saved else []).all(fix => fix.is_late_for_any())
  })

  spares_vouched = after.logs.all_changes(before.logs, (key, was, saved) => {
    checked = after.vouched.get(key) else return true
    overruled(saved else [], checked) == overruled(was else [], checked)
  })

  tx.guard_rule(
    "only a late fix is overruled, and only afterward",
    spares_timely and spares_vouched,
  )
}

// `Case.is_late` compares a fix's `late_for` with a claim's `earlier_claims`. These rules keep both
// counts true, whichever route saves a fix or a claim.
fn check_lateness(before: State, after: State, edit tx: Tx) {
  claim_count = before.cases.size()
  is_marked = all_new_fixes(before.logs, after.logs, fix => fix.late_for == claim_count)
    and all_new_fixes(before.vouched, after.vouched, fix => fix.late_for == 0)
  tx.guard_rule("a fix is late for earlier claims until a dispatcher sends it", is_marked)

  is_counted = after.cases.all_changes(before.cases, (_, was, saved) => {
    saved is none or saved?.earlier_claims == (was?.earlier_claims else claim_count)
  })

  tx.guard_rule("a claim keeps its place in the order of filing", is_counted)
}

// Whether a piece has only the fixes of the ten minutes from `start`, in order of time.
fn is_in_order(start: Moment, piece: [Fix]) -> Bool {
  start == start.round_down(10m)
    and piece.all(fix => start <= fix.at < start + 10m)
    and every i in 1..piece.size { piece[i - 1].at < piece[i].at }
}

// Whether each piece that has changed is in order, and still has all of its fixes.
fn only_grows(before: Logs, after: Logs) -> Bool {
  after.all_changes(before, ((_, start), was, saved) => {
    piece = saved else return false
    is_in_order(start, piece) and (was else []).all(fix => fix_at(piece, fix.at) == fix)
  })
}

fn all_new_fixes(before: Logs, after: Logs, rule: fn(Fix) -> Bool) -> Bool {
  after.all_changes(before, (_, was, saved) => {
    (saved else []).all(fix => fix_at(was else [], fix.at) is not none or rule(fix))
  })
}
