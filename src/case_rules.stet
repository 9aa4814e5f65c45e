// How a stored claim may change, whichever route changes it. src/rules/ applies these to the
// claim as it was and as it would be saved. They're written apart from Case's own methods, which
// they check.
import ./cases { Case, Naming, Payment, Report }
import ./fleet { Truck }
import ./history { Entry }
import ./jobs { Job }
import ./properties { Property }
import ./schedule { Schedule }
import ./tracking/period { Period }
import ./tracking/roads { Road, Site }

pub fn is_new_from(case: Case, member: Str) -> Bool {
  case.claimant == member
    and case.outcome is :pending
    and case.responsibility is :open
    and case.released.is_empty()
}

// The property is the one part of a report that can be corrected.
pub fn is_as_filed(was: Case, case: Case) -> Bool {
  case.claimant == was.claimant
    and case.report == Report { ..was.report, property: case.report.property }
}

// A claim that's corrected to `property` starts its search for a truck again, and keeps the rest.
pub fn is_corrected_to(was: Case, case: Case, property: Property) -> Bool {
  was.outcome is :pending | :paid(_)
    and was.responsibility is :open | :no_truck
    and case.address == property.address
    and case.site == property.site
    and case.responsibility is :open
    and case.outcome == was.outcome
    and case.released == was.released
    and case.filed_at == was.filed_at
}

// `member` made the correction. An entry that names no operator is seen only by staff.
pub fn shows_correction(entry: Entry, was: Case, case: Case, member: Str) -> Bool {
  entry.step is :corrected_property
    and entry.by == member
    and entry.old_property == was.report.property
    and entry.new_property == case.report.property
    and entry.note is not none
    and entry.operator is none
}

pub fn is_within(part: Period, whole: Period) -> Bool {
  part.from >= whole.from and part.to <= whole.to
}

pub fn keeps_settlement(was: Case, case: Case) -> Bool {
  was.outcome is :pending or case.outcome == was.outcome
}

pub fn is_within_schedule(case: Case, payment: Payment, schedule: Schedule) -> Bool {
  amount = payment.amount
  amount <= case.report.amount_claimed
    and amount <= payment.assessment.repair_cost
    and match case.report.kind {
      :mailbox => amount <= schedule.mailbox_limit
      :fence => payment.assessment.fence_feet is some(feet)
        and amount <= schedule.fence_per_foot * feet
        and amount <= schedule.fence_limit
    }
}

// The naming that a change makes, if it makes one. An answer or a ruling only passes one on.
pub fn new_naming(was: Case, case: Case) -> Naming? {
  naming = try case.responsibility.naming()
  if was.responsibility.naming() == naming and was.site == case.site { none } else { naming }
}

// `road` is the site's. A site on the right of a truck going forward is on the left of one going
// backward.
pub fn is_on_near_side(naming: Naming, site: Site, road: Road) -> Bool {
  side = road.place(site.location).side catch _ { return false }
  (naming.grounds.direction is :forward) == (side is :right)
    and naming.grounds.verdict is not :elsewhere
}

// `truck` is the one that's named.
pub fn asks_its_operator(naming: Naming, truck: Truck, now: Moment) -> Bool {
  naming.operator == truck.operator and naming.answer_by == now + 240h
}

// A claim isn't settled while it's with a dispatcher for the first time, or while its first
// operator still has time to answer, unless it's denied as a duplicate.
pub fn waits_for_operator(was: Case, case: Case, now: Moment) -> Bool {
  is_settled_now = was.outcome is :pending
    and (case.outcome is :paid(_)
      or (case.outcome is :denied(denial) and denial.reason is not :already_paid))
  is_too_soon = was.released.is_empty()
    and (was.responsibility is :open
      or (was.responsibility is :asked(naming) and now < naming.answer_by))
  not (is_settled_now and is_too_soon)
}

// A ruling lets a claim be settled, so it has to wait for the operator too.
pub fn rules_only_on_dispute(was: Case, case: Case, now: Moment) -> Bool {
  is_ruled_now = case.released != was.released
    or (was.responsibility is :asked(_) and case.responsibility is :upheld(_) | :open)
  is_disputed = was.responsibility is :contested(_)
    or (was.responsibility is :asked(naming) and now >= naming.answer_by)
  is_disputed or not is_ruled_now
}

pub fn is_denied_as_duplicate(case: Case) -> Bool {
  case.outcome is :denied(denial) and denial.reason is :already_paid
}

// Once a naming has been contested or ruled on, nothing takes the claim out of an adjuster's reach.
pub fn stays_payable(was: Case, case: Case) -> Bool {
  not has_been_disputed(was) or has_been_disputed(case)
}

// `Case.pay` claims that such a claim doesn't have to wait.
fn has_been_disputed(case: Case) -> Bool {
  case.responsibility is :contested(_) | :upheld(_) or not case.released.is_empty()
}

// `member` made the change, and has the job `job`.
pub fn is_by_right_person(was: Case, case: Case, member: Str, job: Job) -> Bool {
  if member == was.claimant {
    return case.responsibility == was.responsibility
      and case.report.property == was.report.property
      and case.site == was.site
      and case.released == was.released
      and (case.outcome == was.outcome or case.outcome is :withdrawn(_))
  }

  (case.outcome == was.outcome or (job is :adjuster and case.outcome is :paid(_) | :denied(_)))
    and (case.report.property == was.report.property or job is :dispatcher)
    and (case.site == was.site or job is :dispatcher)
    and (case.released == was.released or job is :supervisor)
    and (case.responsibility == was.responsibility or may_set_responsibility(was, case, job))
}

fn may_set_responsibility(was: Case, case: Case, job: Job) -> Bool {
  match (was.responsibility, case.responsibility) {
    (:open | :no_truck, :open | :no_truck | :asked(_)) => job is :dispatcher
    (:asked(asked), :accepted(answered) | :contested(answered)) =>
      answered == asked and job.speaks_for(asked.operator)
    (:asked(disputed) | :contested(disputed), :upheld(upheld)) =>
      upheld == disputed and job is :supervisor
    (:asked(_) | :contested(_), :open) => job is :supervisor
    else => false
  }
}
