// The record of who did what to a claim.
import json { Json }
import ./text { Note }

pub type Step =
  | corrected_site
  | found_no_truck
  | confirmed
  | accepted
  | contested
  | upheld
  | released
  | paid
  | denied
  | billed
  | bill_voided
  | corrected_property

// `truck` and `operator` are the ones that the step was about, if any. Only `corrected_property`
// has the two properties.
pub data Entry is Json {
  at: Moment,
  by: Text,
  step: Step,
  truck: Text?,
  operator: Text?,
  note: Note?,
  old_property: Text? = none,
  new_property: Text? = none,
}
