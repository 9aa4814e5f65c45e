// A resident's claim. The code calls it a case, since `claim` is a word of the language.
import json { Json }
import server/store
import ./evidence { Examination, RuledOut }
import ./jobs { Employer, Job }
import ./naming { Grounds, Proposal, grounds_for }
import ./properties { Property }
import ./refusals { Refusal }
import ./schedule { Assessment, Dollars, ObjectKind, Schedule }
import ./text { Label, Name, Note }
import ./tracking/logs { Fix }
import ./tracking/period { Period }
import ./tracking/roads { Placement, Site }

// Who to pay, and how to reach them.
pub data Payee is Json { name: Name, contact: Name }

// What the resident says. `period` is from when they last saw the object whole to when they found
// it broken. A dispatcher may correct the property. Nothing else changes, so a resident withdraws a
// report that's otherwise wrong, and files again.
pub data Report is Json {
  storm: Label,
  property: Label,
  kind: ObjectKind,
  period: Period,
  description: Note,
  amount_claimed: Dollars,
  payee: Payee,
}

// One object in one storm.
pub type Damage = (Text, Text, Text)

pub fn Report.damage(self) -> Damage { (@storm, @property, @kind.name) }

const time_to_answer = 10 * 24h

pub data Naming is Json { truck: Label, operator: Label, grounds: Grounds, answer_by: Moment }

// Who has to answer for the damage. This moves on separately from the resident's outcome.
pub type Responsibility =
  | open      // A dispatcher has yet to name a truck.
  | no_truck  // A dispatcher found none to name, so the county answers for it.
  | asked(Naming)
  | accepted(Naming)
  | contested(Naming)
  | upheld(Naming)  // by a supervisor

pub Responsibility is Json { tag = :member("status") }

pub fn Responsibility.naming(self) -> Naming? {
  match self {
    :open | :no_truck => none
    :asked(naming) | :accepted(naming) | :contested(naming) | :upheld(naming) => naming
  }
}

// An operator that lets its time run out is treated as if it had contested.
pub fn Responsibility.is_disputed(self, now: Moment) -> Bool {
  self is :contested(_) or (self is :asked(naming) and now >= naming.answer_by)
}

pub type Answer = accept | contest
pub type Ruling = uphold | release

pub data Withdrawal is Json { at: Moment }

// It keeps the schedule, so that the amount can be explained after that has changed.
pub data Payment is Json { at: Moment, amount: Dollars, assessment: Assessment, schedule: Schedule }

// The service checks the first two reasons. The others are the adjuster's own judgment.
pub type Reason = already_paid | ruled_out_by_logs | not_plow_damage | not_eligible

pub Reason is Json

pub data Denial is Json { at: Moment, reason: Reason, note: Note }

pub type Outcome = pending | paid(Payment) | denied(Denial) | withdrawn(Withdrawal)
pub Outcome is Json { tag = :member("status") }

pub type Case {
  pub readonly claimant: Text,
  pub readonly filed_at: Moment,
  pub readonly report: Report,
  pub readonly address: Name,
  pub readonly site: Site,
  pub readonly responsibility: Responsibility = :open,
  pub readonly released: List<Text> = [],  // the trucks that a supervisor has released
  pub readonly outcome: Outcome = :pending,

  // How many claims were filed before it. It's 0 for one that's older than this field, which is
  // right for `is_timely`, since every fix that has a count came after that claim.
  pub readonly earlier_claims: Size = 0,
}
  // There's no other way to be denied by the logs.
  claim every method except [deny] { @is_denied_by_logs() == (old self).is_denied_by_logs() }

spec fn Case.is_denied_by_logs(self) -> Bool {
  @outcome is :denied(denial) and denial.reason is :ruled_out_by_logs
}

pub Case is store.Row

pub fn Case.new(
  claimant: Str,
  filed_at: Moment,
  take report: Report,
  take property: Property,
  earlier_claims: Size,
) -> Case {
  Case {
    claimant,
    filed_at,
    report,
    address: property.address,
    site: property.site,
    earlier_claims,
  }
}

// A fix is late for a claim if it was first saved after that was filed, and no dispatcher has sent
// it. Any other is timely.
pub fn Case.is_timely(self, fix: Fix) -> Bool { @earlier_claims >= fix.late_for }

pub fn Case.withdraw(edit self, now: Moment) {
  if @outcome is not :pending { fail Refusal.closed }
  @outcome = :withdrawn(Withdrawal { at: now })
}

// Whether it matters who is responsible, since the claim has been paid or still may be.
fn Case.is_live(self) -> Bool { @outcome is :pending | :paid(_) }

fn Case.check_unnamed(self) {
  if not @is_live() { fail Refusal.closed }
  if @responsibility.naming() is not none { fail Refusal.already_named }
}

// `placement` is the site's, on the map as it is now.
pub fn Case.confirm(
  edit self,
  proposal: Proposal,
  operator: Label,
  examination: Examination,
  placement: Placement,
  now: Moment,
) {
  @check_unnamed()
  if examination.site != @site { fail Refusal.site_moved }
  if examination.placement != placement { fail Refusal.road_redrawn }
  if @released.has(proposal.truck) { fail Refusal.truck_released }
  grounds = grounds_for(proposal, examination)
  @responsibility =
    :asked(Naming { truck: proposal.truck, operator, grounds, answer_by: now + time_to_answer })
}

// Only a supervisor can set aside a truck that the logs make likely. A truck can still be named
// afterward, as when a log comes late.
pub fn Case.find_no_truck(edit self, examined_at: Site, likely_trucks: [Text]) {
  @check_unnamed()
  if examined_at != @site { fail Refusal.site_moved }
  if likely_trucks.any(truck => not @released.has(truck)) { fail Refusal.truck_is_likely }
  @responsibility = :no_truck
}

// The search for a truck starts again, since it was for the old site.
pub fn Case.correct_site(edit self, take site: Site) {
  @check_unnamed()
  @site = site
  @responsibility = :open
}

// Makes it a claim for the property that the register has under `id`.
pub fn Case.correct_property(edit self, id: Label, take property: Property) {
  @check_unnamed()
  if id == @report.property { fail Refusal.same_property }
  @correct_site(property.site)
  @report.property = id
  @address = property.address
}

pub fn Case.answer(edit self, answer: Answer) {
  if not @is_live() { fail Refusal.closed }
  :asked(naming) = @responsibility else fail Refusal.not_asked
  @responsibility = if answer is :accept { :accepted(naming) } else { :contested(naming) }
}

// Returns the naming that was ruled on. A release sends the claim back to the dispatcher, so that
// whoever is named next gets to answer too.
pub fn Case.rule(edit self, ruling: Ruling, now: Moment) -> Naming {
  if not @is_live() { fail Refusal.closed }
  if not @responsibility.is_disputed(now) { fail Refusal.not_disputed }
  naming = @responsibility.naming() else panic("a dispute is about a naming")
  match ruling {
    :uphold => @responsibility = :upheld(naming)
    :release => {
      @released.push(naming.truck)
      @responsibility = :open
    }
  }

  naming
}

// Whether an adjuster may settle: an operator has answered or run out of time, or there's none to
// ask. After a release that stays true, so that a dispute never makes the resident wait again.
pub fn Case.is_answered(self, now: Moment) -> Bool {
  not @released.is_empty() or match @responsibility {
    :open => false
    :asked(naming) => now >= naming.answer_by
    :no_truck | :accepted(_) | :contested(_) | :upheld(_) => true
  }
}

// `is_object_paid` says whether any claim for the same object and storm has been paid.
pub fn Case.pay(
  edit self,
  schedule: Schedule,
  assessment: Assessment,
  is_object_paid: Bool,
  now: Moment,
) {
  // A dispute never holds up the resident, whether it's waiting for a supervisor or has been ruled
  // on.
  spec is_past_operator = (old @responsibility) is :contested(_) | :upheld(_)
    or ((old @responsibility) is :asked(naming) and now >= naming.answer_by)
    or not (old @released).is_empty()
  spec due = schedule.amount_due((old @report).kind, (old @report).amount_claimed, assessment)
  claim if (old @outcome) is :pending
      and is_past_operator
      and not is_object_paid
      and due is some(owed)
      and owed > 0 {
    succeeds and @outcome is :paid(payment) and payment.amount == owed
  }

  if @outcome is not :pending { fail Refusal.closed }
  if is_object_paid { fail Refusal.already_paid }
  if not @is_answered(now) { fail Refusal.not_answered }
  amount = schedule.amount_due(@report.kind, @report.amount_claimed, assessment)
    else fail Refusal.wrong_feet
  if amount == 0 { fail Refusal.nothing_due }
  @outcome = :paid(Payment { at: now, amount, assessment, schedule })
}

// A duplicate needn't wait for an operator, since nothing that it said could get the claim paid.
pub fn Case.deny(edit self, take denial: Denial, is_object_paid: Bool, ruled_out: RuledOut?) {
  // The logs deny a claim only if they were examined for its own site and period.
  claim if @is_denied_by_logs() and not (old self).is_denied_by_logs() {
    ruled_out is some(found) and found.site == @site and found.period == @report.period
  }

  if @outcome is not :pending { fail Refusal.closed }
  match denial.reason {
    :already_paid => if not is_object_paid { fail Refusal.not_paid }
    :ruled_out_by_logs => {
      found = ruled_out else fail Refusal.not_ruled_out
      if found.site != @site or found.period != @report.period { fail Refusal.not_ruled_out }
    }
    :not_plow_damage | :not_eligible => {}
  }

  if denial.reason is not :already_paid and not @is_answered(denial.at) {
    fail Refusal.not_answered
  }

  @outcome = :denied(denial)
}

// Its object and storm, if it has been paid.
pub fn Case.paid_for(self) -> Damage? {
  if @outcome is :paid(_) { @report.damage() } else { none }
}

// If the claim has been paid and an operator is finally responsible, who that is and what was paid.
pub fn Case.debt(self) -> (Naming, Payment)? {
  match (@responsibility, @outcome) {
    (:accepted(naming) | :upheld(naming), :paid(payment)) => (naming, payment)
    else => none
  }
}

// Each job that has a step to take, and from when. One that only has to wait for time to pass is
// listed already, so nothing has to run when an answer becomes overdue.
pub fn Case.waits_for(self) -> List<(Job, Moment)> {
  var waits = List<(Job, Moment)>()
  if not @is_live() { return waits }
  match @responsibility {
    :open => waits.push((:dispatcher, @filed_at))
    :asked(naming) => {
      waits.push((:operator(Employer { operator: naming.operator }), @filed_at))
      waits.push((:supervisor, naming.answer_by))
    }
    :contested(_) => waits.push((:supervisor, @filed_at))
    :no_truck | :accepted(_) | :upheld(_) => {}
  }

  if @outcome is not :pending { return waits }
  if @is_answered(@filed_at) {
    waits.push((:adjuster, @filed_at))
  } else if @responsibility is :asked(naming) {
    waits.push((:adjuster, naming.answer_by))
  }

  waits
}
