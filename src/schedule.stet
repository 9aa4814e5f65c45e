// What the county pays.
import json { Json }

pub type Usd = Decimal(2)
pub type Dollars = Usd where 0 <= it <= 1_000_000
pub type Feet = Int where 1 <= it <= 100_000

pub type ObjectKind = mailbox | fence
pub ObjectKind is Json

pub data Schedule is Json { mailbox_limit: Dollars, fence_per_foot: Dollars, fence_limit: Dollars }

// What an adjuster finds. `fence_feet` is the length that's damaged.
pub data Assessment is Json { repair_cost: Dollars, fence_feet: Feet? }

// The least of what was claimed, what the repair costs and what the schedule allows. It's none for
// a fence that has no length, or a mailbox that has one.
pub fn Schedule.amount_due(
  self,
  kind: ObjectKind,
  claimed: Dollars,
  assessment: Assessment,
) -> Dollars? {
  claim (result is not none) == ((kind is :fence) == (assessment.fence_feet is not none))
  claim if result is some(amount) {
    amount <= claimed
      and amount <= assessment.repair_cost
      and if assessment.fence_feet is some(feet) {
        amount <= @fence_limit and amount <= @fence_per_foot * feet
      } else {
        amount <= @mailbox_limit
      }
  }

  // A resident who gets less than they asked, and than the repair costs, has met a limit.
  claim if result is some(amount) and amount < claimed and amount < assessment.repair_cost {
    if assessment.fence_feet is some(feet) {
      amount == @fence_limit or amount == @fence_per_foot * feet
    } else {
      amount == @mailbox_limit
    }
  }

  allowed: Usd = match (kind, assessment.fence_feet) {
    (:mailbox, none) => @mailbox_limit
    (:fence, some(feet)) => min(@fence_limit, @fence_per_foot * feet)
    (:mailbox, some(_)) | (:fence, none) => return none
  }

  min(allowed, min(claimed, assessment.repair_cost))
}
