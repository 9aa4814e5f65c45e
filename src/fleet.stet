// Those who plow the county's roads.
import json { Json }
import ./text { Name }

pub type OperatorKind = county_garage | contractor
pub data Operator is Json { name: Name, kind: OperatorKind }
