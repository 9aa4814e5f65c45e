// The rules on deciding who has to answer a claim, and on who takes each step, and when.
part of state

fn check_namings(before: State, after: State, edit tx: Tx) {
  is_near_side = after.all_edited_cases(before, (was, case) => {
    naming = case_rules.new_naming(was, case) else return true
    before.roads.get(case.site.road) is some(road)
      and case_rules.is_on_near_side(naming, case.site, road)
  })

  kept_near_side = tx.keeps_rule("a truck is named only with the object on its right", is_near_side)
  proved require kept_near_side

  is_asked = after.all_edited_cases(before, (was, case) => {
    naming = case_rules.new_naming(was, case) else return true
    before.trucks.get(naming.truck) is some(truck)
      and case_rules.asks_its_operator(naming, truck, tx.now)
  })

  kept_asked = tx.keeps_rule("a named truck's own operator is given ten days", is_asked)
  proved require kept_asked
}

fn check_turns(before: State, after: State, edit tx: Tx) {
  has_waited = after.all_edited_cases(before, (was, case) => {
    case_rules.waits_for_operator(was, case, tx.now)
      and case_rules.rules_only_on_dispute(was, case, tx.now)
  })

  kept_waiting = tx.keeps_rule("the operator gets its chance to answer", has_waited)
  proved require kept_waiting

  is_payable = after.all_edited_cases(before, (was, case) => case_rules.stays_payable(was, case))
  kept_payable = tx.keeps_rule("a dispute never holds up the resident", is_payable)
  proved require kept_payable

  job = before.job_of(tx.user_id)
  by_right_person = after.all_edited_cases(
    before,
    (was, case) => case_rules.is_by_right_person(was, case, tx.user_id, job),
  )
  kept_right_person =
    tx.keeps_rule("each step is taken by the person whose job it is", by_right_person)
  proved require kept_right_person
}
