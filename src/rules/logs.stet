// The rules on trucks' logs, whose two tables src/stored_logs.stet explains.
part of state

fn check_logs(before: State, after: State, edit tx: Tx) {
  job = before.job_of(tx.user_id)
  by_operator = after.operator_fixes.all_changes(before.operator_fixes, ((id, _), _, _) => {
    before.trucks.get(id) is some(truck) and job.speaks_for(truck.operator)
  })

  by_dispatcher = after.dispatcher_fixes.all_changes(before.dispatcher_fixes, ((id, _), _, _) => {
    before.trucks.has(id) and job is :dispatcher
  })

  tx.guard_rule(
    "only a dispatcher or its operator adds to a truck's log",
    by_operator and by_dispatcher,
  )

  keeps_fixes = only_grows(before.operator_fixes, after.operator_fixes)
    and only_grows(before.dispatcher_fixes, after.dispatcher_fixes)
  tx.guard_rule("a log is in order, and its fixes never change", keeps_fixes)

  is_late = after.dispatcher_fixes.all_changes(before.dispatcher_fixes, (key, _, saved) => {
    operator_fixes = after.operator_fixes.get(key) else []
    overruled(operator_fixes, saved else []).all(fix => fix.is_late_for_any())
  })

  is_afterward = after.operator_fixes.all_changes(before.operator_fixes, (key, was, saved) => {
    dispatcher_fixes = after.dispatcher_fixes.get(key) else return true
    overruled(saved else [], dispatcher_fixes) == overruled(was else [], dispatcher_fixes)
  })

  tx.guard_rule("only a late fix is overruled, and only afterward", is_late and is_afterward)
}

// `Case.is_timely` compares a fix's `late_for` with a claim's `earlier_claims`. These rules keep
// both counts true, whichever route saves a fix or a claim.
fn check_lateness(before: State, after: State, edit tx: Tx) {
  claim_count = before.cases.size()
  is_marked = all_new_fixes(
    before.operator_fixes,
    after.operator_fixes,
    fix => fix.late_for == claim_count,
  ) and all_new_fixes(before.dispatcher_fixes, after.dispatcher_fixes, fix => fix.late_for == 0)
  tx.guard_rule("a fix is late for earlier claims until a dispatcher sends it", is_marked)

  is_counted = after.cases.all_changes(before.cases, (_, was, saved) => {
    saved is none or saved?.earlier_claims == (was?.earlier_claims else claim_count)
  })

  tx.guard_rule("a claim keeps its place in the order of filing", is_counted)
}

// Whether a piece has only the fixes of the ten minutes from `start`, in order of time.
fn is_in_order(start: Moment, piece: [Fix]) -> Bool {
  start == start.round_down(10m)
    and piece.all(fix => start <= fix.at < start + 10m)
    and every i in 1..piece.size { piece[i - 1].at < piece[i].at }
}

// Whether each piece that has changed is in order, and still has all of its fixes.
fn only_grows(before: FixTable, after: FixTable) -> Bool {
  after.all_changes(before, ((_, start), was, saved) => {
    piece = saved else return false
    is_in_order(start, piece) and (was else []).all(fix => fix_at(piece, fix.at) == fix)
  })
}

fn all_new_fixes(before: FixTable, after: FixTable, rule: fn(Fix) -> Bool) -> Bool {
  after.all_changes(before, (_, was, saved) => {
    (saved else []).all(fix => fix_at(was else [], fix.at) is not none or rule(fix))
  })
}
