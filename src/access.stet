// Who may do what. Handlers ask here, and don't test the caller themselves.
import error
import server/http
import server/saved_state { Tx }
import ./bills { Bill }
import ./cases { Case }
import ./history { Entry }
import ./jobs { Job }
import ./state { admin_role, State }

// Who is asking. Only this module can make one.
pub check Viewer { pub readonly id: Text, pub readonly job: Job, is_admin: Bool }

pub fn viewer_for(state: State, caller: http.SignedIn<Text>) -> Viewer {
  Viewer { id: caller.id, job: state.job_of(caller.id), is_admin: caller.role >= admin_role }
}

// The same inside a change, where it's who the rules in src/rules/ see.
pub fn writer_for(state: State, tx: Tx) -> Viewer {
  Viewer { id: tx.user_id, job: state.job_of(tx.user_id), is_admin: tx.role >= admin_role }
}

pub fn Viewer.permit(self, job: Job) { allow_if(@job == job) }

pub fn Viewer.permit_seeing_fleet(self) { allow_if(@is_admin or @job is not :resident) }

// One operator isn't shown another's terms.
pub fn Viewer.may_see_cap(self, operator: Str) -> Bool {
  @is_admin or @job.is_county_staff() or @job.speaks_for(operator)
}

// A dispatcher may upload for an operator that hands over its logs some other way.
pub fn Viewer.permit_adding_to_log(self, state: State, truck: Str) {
  allow_if(@job is :dispatcher or @runs(state, truck))
  _ = error.found(state.trucks.get(truck))
}

// Whether the fixes that the viewer sends count as on time, even for claims that are already filed.
pub fn Viewer.vouches_for_fixes(self) -> Bool { @job is :dispatcher }

pub fn Viewer.permit_seeing_log(self, state: State, truck: Str) {
  allow_if(@job.is_county_staff() or @runs(state, truck))
  _ = error.found(state.trucks.get(truck))
}

fn Viewer.runs(self, state: State, truck: Str) -> Bool {
  state.trucks.get(truck) is some(known) and @job.speaks_for(known.operator)
}

// A claim is seen only by its resident, county staff and the operator that has to answer it. This
// calls none of the code that it checks.
pub spec fn may_see(viewer: Viewer, case: Case) -> Bool {
  case.claimant == viewer.id or match viewer.job {
    :resident => false
    :dispatcher | :adjuster | :supervisor => true
    :operator(employer) => match case.responsibility {
      :open | :no_truck => false
      :asked(naming) | :accepted(naming) | :contested(naming) | :upheld(naming) =>
        naming.operator == employer.operator
    }
  }
}

// How a viewer is concerned with a claim. Staff are only claimants of their own.
pub type Standing = claimant | county | operator

pub fn Viewer.standing(self, case: Case) -> Standing? {
  if case.claimant == @id { return :claimant }
  if @job.is_county_staff() { return :county }
  naming = try case.responsibility.naming()
  if @job.speaks_for(naming.operator) { :operator } else { none }
}

pub fn Viewer.permit_listing_claims(self) { allow_if(@job is not :resident) }

pub fn Viewer.has_filed(self, case: Case) -> Bool { case.claimant == @id }

pub fn Viewer.may_review(self, case: Case) -> Bool { @standing(case) is some(:county | :operator) }

// A claim that the viewer may not see gets 404, as if it didn't exist.
pub fn Viewer.case(self, state: State, id: Str) -> Case {
  claim succeeds == (state.cases.row(id) is some(saved) and may_see(self, saved))

  case = error.found(state.cases.get(id))
  if @standing(case) is none { fail error.not_found() }
  case
}

pub fn Viewer.own_case(self, state: State, id: Str) -> Case {
  case = @case(state, id)
  allow_if(@has_filed(case))
  case
}

// A claim that the viewer has to do with because of their job, and not because it's theirs.
pub fn Viewer.case_to_review(self, state: State, id: Str) -> Case {
  case = @case(state, id)
  if case.claimant == @id {
    fail error.forbidden("That can't be done for your own claim.", code: "own_claim")
  }

  case
}

pub fn Viewer.case_for_county(self, state: State, id: Str) -> Case {
  case = @case_to_review(state, id)
  allow_if(@job.is_county_staff())
  case
}

pub fn Viewer.case_to_work_on(self, state: State, id: Str, job: Job) -> Case {
  @permit(job)
  @case_to_review(state, id)
}

pub fn Viewer.case_to_answer(self, state: State, id: Str) -> Case {
  allow_if(@job is :operator(_))
  @case_to_review(state, id)
}

// An operator sees only the steps that were about its own trucks.
pub fn Viewer.may_see_entry(self, entry: Entry) -> Bool {
  @job.is_county_staff() or (entry.operator is some(operator) and @job.speaks_for(operator))
}

pub fn Viewer.permit_seeing_costs(self) { allow_if(@job.is_county_staff()) }

pub fn Viewer.permit_listing_bills(self) { allow_if(@job is not :resident) }

// A bill is seen only by county staff and its operator, and not by anyone who filed one of its
// claims. This calls none of the code that it checks.
pub spec fn may_see_bill(viewer: Viewer, state: State, bill: Bill) -> Bool {
  is_concerned = match viewer.job {
    :resident => false
    :dispatcher | :adjuster | :supervisor => true
    :operator(employer) => employer.operator == bill.operator
  }

  is_concerned and every line in bill.lines { state.cases.row(line.case)?.claimant != viewer.id }
}

pub fn Viewer.may_read(self, state: State, bill: Bill) -> Bool {
  claim result == may_see_bill(self, state, bill)

  (@job.is_county_staff() or @job.speaks_for(bill.operator))
    and not bill.lines.any(line => state.cases.read(line.case, case => @has_filed(case)) == true)
}

// A bill that the viewer may not see gets 404, as if it didn't exist.
pub fn Viewer.bill(self, state: State, id: Str) -> Bill {
  claim succeeds == (state.bills.row(id) is some(saved) and may_see_bill(self, state, saved))
  claim if succeeds {
    state.bills.row(id) is some(saved) and identical(result, saved)
  }

  bill = error.found(state.bills.get(id))
  if not @may_read(state, bill) { fail error.not_found() }
  bill
}

pub fn Viewer.bill_to_work_on(self, state: State, id: Str, job: Job) -> Bill {
  @permit(job)
  @bill(state, id)
}

fn allow_if(is_allowed: Bool) {
  if not is_allowed {
    fail error.forbidden("That isn't part of your job.", code: "not_your_job")
  }
}
