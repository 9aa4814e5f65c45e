// The rules on what a claim says, and on its history. The tests that they apply to each claim are
// in src/case_rules.stet.
part of state

fn check_reports(before: State, after: State, edit tx: Tx) {
  is_as_filed = after.cases.all_changes(before.cases, (_, was, saved) => match (was, saved) {
    (none, some(case)) => case_rules.is_new_from(case, tx.user_id)
    (some(earlier), some(case)) => case_rules.is_as_filed(earlier, case)
    (_, none) => false
  })

  kept_as_filed = tx.keeps_rule("a claim stays as its resident filed it", is_as_filed)
  proved require kept_as_filed

  is_from_register = after.all_edited_cases(before, (was, case) => {
    if case.report.property == was.report.property { return case.address == was.address }
    before.properties.get(case.report.property) is some(property)
      and case_rules.is_corrected_to(was, case, property)
  })

  kept_from_register =
    tx.keeps_rule("a correction only moves a claim to a property's own site", is_from_register)
  proved require kept_from_register
}

fn check_history(before: State, after: State, edit tx: Tx) {
  tx.guard_rule(
    "history is never rewritten",
    after.history.all_old_rows(before.history, _ => false),
  )

  is_in_history = after.cases.all_changes(before.cases, (id, was, saved) => {
    (some(earlier), some(case)) = (was, saved) else return true
    if case.report.property == earlier.report.property { return true }
    entry = after.history.get((id, before.history.count_under(id))) else return false
    case_rules.shows_correction(entry, earlier, case, tx.user_id)
  })

  kept_in_history = tx.keeps_rule("the history shows every correction", is_in_history)
  proved require kept_in_history
}

inline fn State.all_edited_cases(self, before: State, rule: fn(Case, Case) -> Bool) -> Bool {
  @cases.all_changes(before.cases, (_, was, saved) => match (was, saved) {
    (some(earlier), some(case)) => rule(earlier, case)
    else => true
  })
}
