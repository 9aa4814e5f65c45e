// What the county charges a contractor for the claims that it answers for.
import json { Json }
import server/store
import ./schedule { Dollars, ObjectKind, Usd }
import ./text { Label, Name }

// One claim on a bill. Its operator is shown all of this.
pub data Line {
  case: Text,
  storm: Label,
  address: Name,
  kind: ObjectKind,
  truck: Label,
  paid: Dollars,
  amount: Dollars,
}

pub Line is Json { case as "claim" }

pub type Status = open | overdue
pub Status is Json

const time_to_repay = 30 * 24h

pub type Bill {
  pub readonly operator: Text,
  pub readonly issued_at: Moment,
  pub readonly due_at: Moment,
  pub readonly lines: List<Line>,
}

pub Bill is store.Row

pub fn Bill.new(operator: Str, take lines: List<Line>, now: Moment) -> Bill {
  Bill { operator, issued_at: now, due_at: now + time_to_repay, lines }
}

pub fn Bill.total(self) -> Usd { @lines.sum(line => line.amount) }

pub fn Bill.status(self, now: Moment) -> Status {
  if now >= @due_at { :overdue } else { :open }
}
