// What a reader is shown of a claim.
import json { Json }
import /src/cases { Case, Dollars, ObjectKind, Outcome, Payee }
import /src/tracking/period { Period }
import /src/tracking/roads { Site }

pub data CaseView is Json {
  id: Text,
  filed_at: Moment,
  storm: Text,
  property: Text,
  address: Text,
  kind: ObjectKind,
  site: Site,
  period: Period,
  description: Text,
  amount_claimed: Dollars,
  payee: Payee,
  outcome: Outcome,
}

pub fn view(id: Str, case: Case) -> CaseView {
  report = case.report
  CaseView {
    id,
    filed_at: case.filed_at,
    storm: report.storm,
    property: report.property,
    address: case.address,
    kind: report.kind,
    site: case.site,
    period: report.period,
    description: report.description,
    amount_claimed: report.amount_claimed,
    payee: report.payee,
    outcome: case.outcome,
  }
}
