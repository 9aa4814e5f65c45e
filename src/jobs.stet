// What a member does for the county. Anyone without a job is just a resident.
import json { Json }
import ./text { Label }

pub type Job = resident | dispatcher | adjuster | supervisor | operator(Employer)
pub Job is Json { tag = :member("job") }

// The garage or contractor that a member speaks for.
pub data Employer is Json { operator: Label }

pub fn Job.is_county_staff(self) -> Bool { self is :dispatcher | :adjuster | :supervisor }

pub fn Job.speaks_for(self, operator: Str) -> Bool {
  self is :operator(employer) and employer.operator == operator
}

// Those who have the same desk share one queue of claims.
pub fn Job.desk(self) -> Text {
  match self {
    :resident => "resident"
    :dispatcher => "dispatcher"
    :adjuster => "adjuster"
    :supervisor => "supervisor"
    :operator(employer) => "operator {employer.operator}"
  }
}
