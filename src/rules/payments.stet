// The rules on settling a claim, and on paying once for each object.
part of state

fn check_settlements(before: State, after: State, edit tx: Tx) {
  is_final = after.all_edited_cases(before, (was, case) => case_rules.keeps_settlement(was, case))
  kept_final = tx.keeps_rule("a settlement never changes", is_final)
  proved require kept_final

  is_duplicate = after.all_edited_cases(before, (_, case) => {
    not case_rules.is_denied_as_duplicate(case) or before.paid.has(case.report.damage())
  })

  kept_duplicate =
    tx.keeps_rule("a claim is a duplicate only if its object has been paid for", is_duplicate)
  proved require kept_duplicate

  is_by_schedule = after.all_edited_cases(before, (was, case) => {
    :paid(payment) = case.outcome else return true
    was.outcome is :paid(_)
      or (before.schedule_for(case.report.storm) is some(schedule)
        and case_rules.is_within_schedule(case, payment, schedule))
  })

  kept_schedule = tx.keeps_rule("nobody is paid more than the schedule allows", is_by_schedule)
  proved require kept_schedule
}

fn check_paid_objects(before: State, after: State, edit tx: Tx) {
  // An object stays listed as paid for, unless its claim has been corrected to another.
  stays_listed = after.paid.all_changes(before.paid, (damage, listed, _) => {
    id = listed else return true
    after.cases.get(id) is some(case) and case.report.damage() != damage
  })

  is_listed = after.cases.all_changes(before.cases, (id, was, saved) => {
    damage = saved?.paid_for() else return true
    was?.paid_for() == damage or after.paid.get(damage) == some(id)
  })

  is_paid_once = stays_listed and is_listed
  kept_paid_once = tx.keeps_rule("an object is paid for at most once in a storm", is_paid_once)
  proved require kept_paid_once

  is_freed = after.cases.all_changes(before.cases, (id, was, saved) => {
    damage = was?.paid_for() else return true
    saved?.paid_for() == damage or after.paid.get(damage) != some(id)
  })

  kept_freed = tx.keeps_rule("a corrected claim's payment leaves its old object", is_freed)
  proved require kept_freed
}

// Each claim that has been paid is the one that `paid` lists for its object and storm. That's true
// of a new store, and `State.rules` has it proved for every change.
spec fn State.lists_every_payment(self) -> Bool {
  every id: Text {
    if @cases.row(id) is some(case) and case.outcome is :paid(_) {
      @paid.row(case.report.damage()) == some(id)
    }
  }
}

pub proof fn new_store_lists_every_payment() { claim State {}.lists_every_payment() }

pub proof fn no_object_is_paid_twice(state: State, first_id: Text, second_id: Text) {
  require state.lists_every_payment()
  claim if state.cases.row(first_id) is some(first)
      and state.cases.row(second_id) is some(second)
      and first.outcome is :paid(_)
      and second.outcome is :paid(_)
      and first.report.storm == second.report.storm
      and first.report.property == second.report.property
      and first.report.kind == second.report.kind {
    first_id == second_id
  }
}
