// Those who plow the county's roads, and their trucks.
import json { Json }
import ./schedule { Usd }
import ./text { Label, Name }

pub type OperatorKind = county_garage | contractor
pub type Cap = Usd where it >= 0, "can't be negative"

// `storm_cap` is the most that it's billed for any one storm.
pub data Operator is Json { name: Name, kind: OperatorKind, storm_cap: Cap? = none }

// A truck never changes hands, so that an old log still leads to whoever ran it then. One that's
// sold is retired, and registered again under a new id.
pub data Truck is Json { operator: Label, in_service_at: Moment? = none, retired_at: Moment? }
  where is_in_order(in_service_at, retired_at), "must go into service before it's retired"

fn is_in_order(in_service_at: Moment?, retired_at: Moment?) -> Bool {
  match (in_service_at, retired_at) {
    (some(start), some(end)) => start < end
    else => true
  }
}
