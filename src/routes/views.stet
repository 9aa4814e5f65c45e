// What each kind of reader is shown of a claim.
import json { Json }
import /src/access { Viewer, may_see }
import /src/cases { Case, Outcome, Payee, Responsibility }
import /src/schedule { Dollars, ObjectKind }
import /src/tracking/period { Period }
import /src/tracking/roads { Site }

pub data CaseView is Json {
  id: Text,
  filed_at: Moment,
  storm: Text,
  property: Text,
  address: Text,
  kind: ObjectKind,
  site: Site,
  period: Period,
  description: Text,
  amount_claimed: Dollars,
  payee: Payee?,                    // hidden from the operator
  responsibility: Responsibility?,  // hidden from the claimant
  released_trucks: List<Text>?,     // only for county staff
  outcome: Outcome,
}

pub fn view(viewer: Viewer, id: Str, case: Case) -> CaseView {
  // Every route that shows a claim has to prove this, whether it shows one or a list.
  proved require may_see(viewer, case)

  // A resident isn't told who was named, and an operator isn't told who is to be paid.
  spec is_own = case.claimant == viewer.id
  spec is_operator = not is_own and viewer.job is :operator(_)
  claim (result.responsibility is none) == is_own
  claim (result.payee is none) == is_operator
  claim (result.released_trucks is none) == (is_own or is_operator)

  standing = viewer.standing(case) else panic("the claim was found for this viewer")
  report = case.report
  CaseView {
    id,
    filed_at: case.filed_at,
    storm: report.storm,
    property: report.property,
    address: case.address,
    kind: report.kind,
    site: case.site,
    period: report.period,
    description: report.description,
    amount_claimed: report.amount_claimed,
    payee: if standing is :operator { none } else { report.payee },
    responsibility: if standing is :claimant { none } else { case.responsibility },
    released_trucks: if standing is :county { case.released } else { none },
    outcome: case.outcome,
  }
}
