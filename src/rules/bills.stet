// The rules on bills. The tests that they apply to each bill are in src/bill_rules.stet.
part of state

fn check_bills(before: State, after: State, edit tx: Tx) {
  is_as_issued = after.bills.all_changes(before.bills, (_, was, saved) => match (was, saved) {
    (none, _) => true
    (some(earlier), some(bill)) => bill_rules.is_as_issued(earlier, bill)
    (some(_), none) => false
  })

  kept_as_issued =
    tx.keeps_rule("a bill's lines never change, and a void bill stays void", is_as_issued)
  proved require kept_as_issued

  is_owed = after.all_new_bills(before, bill => bill.lines.all(line => {
    before.cases.get(line.case) is some(case) and bill_rules.is_owed(line, bill.operator, case)
  }))

  kept_owed =
    tx.keeps_rule("a bill charges the responsible operator no more than was paid", is_owed)
  proved require kept_owed

  is_billed_once = after.all_new_bills(before, bill => {
    bill_rules.repeats_no_claim(bill)
      and bill.lines.all(line => after.bills.count_by(it => it.live_line, line.case) == 1)
  })

  tx.guard_rule("a claim is on one live bill at most", is_billed_once)

  is_on_terms = after.all_new_bills(before, bill => {
    terms = before.operators.get(bill.operator) else return false
    if terms.kind is not :contractor { return false }
    cap = terms.storm_cap else return true
    live = after.bills.all_with_key(it => it.live_operator, bill.operator).values()
    bill_rules.is_within_cap(bill, cap, live)
  })

  tx.guard_rule("only a contractor is billed, and not past its cap", is_on_terms)

  job = before.job_of(tx.user_id)
  by_right_job = after.bills.all_changes(before.bills, (_, was, saved) => {
    bill = saved else return true
    bill_rules.is_by_right_job(was, bill, job)
      and bill.lines.all(line => before.cases.get(line.case)?.claimant != tx.user_id)
  })

  kept_right_job =
    tx.keeps_rule("a step on a bill takes the right job, and never a claimant", by_right_job)
  proved require kept_right_job
}

inline fn State.all_new_bills(self, before: State, rule: fn(Bill) -> Bool) -> Bool {
  @bills.all_changes(before.bills, (_, was, saved) => match (was, saved) {
    (none, some(bill)) => rule(bill)
    else => true
  })
}
