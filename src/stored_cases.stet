// Saving a step on a claim, with its history and the object that it's for.
part of state

pub fn State.has_pending_claim(self, member: Str, damage: Damage) -> Bool {
  own = @cases.all_with_key(it => it.claimant, member).values()
  own.any(case => case.report.damage() == damage and case.outcome is :pending)
}

// Saves a claim after a step by staff or an operator, and adds the step to its history.
pub fn State.record(
  edit self,
  tx: Tx,
  id: Str,
  case: Case,
  step: Step,
  about: Naming?,
  note: Note?,
) {
  @cases.put(id, case)
  @add_to_history(tx, id, step, note, truck: about?.truck, operator: about?.operator)
}

// Saves a claim whose property has been corrected, and adds that to its history.
pub fn State.record_correction(edit self, tx: Tx, id: Str, was: Case, case: Case, note: Note) {
  @cases.put(id, case)
  @add_to_history(
    tx,
    id,
    :corrected_property,
    note,
    old_property: was.report.property,
    new_property: case.report.property,
  )
}

// A correction makes a claim one for another object. Any payment moves with it, so the old object
// can be paid for again. Fails with a Refusal if the new one would be paid for twice, or its
// resident would have two pending claims for it.
pub fn State.move_to_new_object(edit self, id: Str, was: Case, case: Case) {
  (from, to) = (was.report.damage(), case.report.damage())
  if case.outcome is :paid(_) {
    if @paid.has(to) { fail Refusal.already_paid }
    if @paid.get(from) != some(id) { panic("every payment is listed for its object") }
    @paid.remove(from)
    @paid.insert(to, id)
  } else if @has_pending_claim(case.claimant, to) {
    fail Refusal.already_filed
  }
}

fn State.add_to_history(
  edit self,
  tx: Tx,
  id: Str,
  step: Step,
  take note: Note? = none,
  take truck: Text? = none,
  take operator: Text? = none,
  take old_property: Text? = none,
  take new_property: Text? = none,
) {
  entry = Entry {
    at: tx.now,
    by: tx.user_id,
    step,
    truck,
    operator,
    note,
    old_property,
    new_property,
  }

  @history.insert((id, @history.count_under(id)), entry)
}
