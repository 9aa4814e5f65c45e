import json { Json }

// From `from` up to, but not including, `to`.
pub data Period is Json { from: Moment, to: Moment } where from < to, "must end after it starts"

pub fn Period.overlaps(self, other: Period) -> Bool { @from < other.to and other.from < @to }
pub fn Period.contains(self, other: Period) -> Bool { @from <= other.from and other.to <= @to }
