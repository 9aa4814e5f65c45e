// What the county charges a contractor for the claims that it answers for.
import error
import json { Json }
import server/store
import ./fleet { Cap }
import ./schedule { Dollars, ObjectKind, Usd }
import ./text { Label, Name, Note }

// One claim on a bill. Its operator is shown all of this.
pub data Line {
  case: Text,
  storm: Label,
  address: Name,
  kind: ObjectKind,
  truck: Label,
  paid: Dollars,
  amount: Dollars,
}

pub Line is Json { case as "claim" }

// Charges for each line in turn what was paid, or what's left of the cap for its storm if that's
// less. `charged` is what the operator's live bills already charge for each storm.
pub fn cut_to_cap(lines: [Line], cap: Cap, charged: Map<Text, Usd>) -> List<Line> {
  claim result.size == lines.size
  claim every i in 0..lines.size {
    result[i] == Line { ..lines[i], amount: result[i].amount } and result[i].amount <= lines[i].paid
  }

  // No storm is charged past the cap, or any more if it's past it already.
  claim every storm: Text {
    charge_for(result, storm) <= max(cap - (charged.get(storm) else 0), 0)
  }

  // Each line is cut by no more than it has to be.
  claim every i in 0..lines.size {
    result[i].amount == lines[i].paid
      or (charged.get(lines[i].storm) else 0) + charge_for(result[..i + 1], lines[i].storm) >= cap
  }

  var capped = List<Line>(), used = copy charged
  for done, line in lines {
    invariant capped.size == done
    invariant every storm: Text {
      (used.get(storm) else 0) == (charged.get(storm) else 0) + charge_for(capped, storm)
        and charge_for(capped, storm) <= max(cap - (charged.get(storm) else 0), 0)
    }

    so_far = used.get(line.storm) else 0
    amount = min(line.paid, max(cap - so_far, 0))
    used[line.storm] = so_far + amount
    capped.push(Line { ..line, amount })
  }

  capped
}

spec fn charge_for(lines: [Line], storm: Text) -> Usd {
  lines.sum(line => if line.storm == storm { line.amount } else { 0 })
}

pub type RepaidAmount = Usd where it > 0, "must be over 0"

// Who reversed a repayment or voided a bill, when and why.
pub data Cancellation is Json { at: Moment, by: Text, note: Note }

pub data Repayment is Json {
  at: Moment,
  by: Text,
  amount: RepaidAmount,
  reference: Name,
  reversed: Cancellation? = none,
}

// One that has been reversed is only listed.
fn Repayment.counts(self) -> Bool { @reversed is none }

// Why a step can't be taken on a bill. The name is the error's code.
pub table BillRefusal | message: Literal {
  bill_void           | "The bill is void."
  duplicate_reference | "The bill already has a repayment with that reference."
  over_balance        | "That's more than the bill's balance."
  no_such_repayment   | "The bill has no repayment with that reference to reverse."
  has_repayments      | "Reverse the bill's repayments before voiding it."
}

pub fn BillRefusal.error(self) -> error.Error { error.conflict("{@message}", code: "{self}") }

pub type Status = open | overdue | repaid | void
pub Status is Json

const time_to_repay = 30 * 24h

pub type Bill {
  pub readonly operator: Text,
  pub readonly issued_at: Moment,
  pub readonly due_at: Moment,
  pub readonly lines: List<Line>,
  pub readonly repayments: List<Repayment> = [],
  pub readonly voided: Cancellation? = none,
}
  // A bill is never repaid more than its total, and a void one holds none of the operator's money.
  claim @repayments.sum(each => if each.reversed is none { each.amount } else { 0 })
    <= @lines.sum(line => line.amount)
  claim @voided is none or @repayments.all(each => each.reversed is not none)

pub Bill is store.Row

pub fn Bill.new(operator: Str, take lines: List<Line>, now: Moment) -> Bill {
  Bill { operator, issued_at: now, due_at: now + time_to_repay, lines }
}

pub fn Bill.is_live(self) -> Bool { @voided is none }

pub fn Bill.total(self) -> Usd { @lines.sum(line => line.amount) }

spec fn Bill.left_to_repay(self) -> Usd {
  @lines.sum(line => line.amount)
    - @repayments.sum(each => if each.reversed is none { each.amount } else { 0 })
}

pub fn Bill.balance(self) -> Usd {
  claim result == if @voided is none { @left_to_repay() } else { 0 }
  claim result >= 0

  if not @is_live() { return 0 }
  @total() - @repayments.sum(repayment => if repayment.counts() { repayment.amount } else { 0 })
}

pub fn Bill.status(self, now: Moment) -> Status {
  if not @is_live() { return :void }
  if @balance() == 0 { return :repaid }
  if now >= @due_at { :overdue } else { :open }
}

fn Bill.find_repayment(self, reference: Str) -> Size? {
  @repayments.find_where(repayment => repayment.counts() and repayment.reference == reference)
}

pub fn Bill.repay(edit self, amount: RepaidAmount, reference: Name, by: Str, now: Moment) {
  claim succeeds
    == ((old @voided) is none
      and amount <= (old self).left_to_repay()
      and every each in old @repayments {
        each.reference != reference or each.reversed is not none
      })

  claim if succeeds { @left_to_repay() == (old self).left_to_repay() - amount }

  if not @is_live() { fail BillRefusal.bill_void }
  if @find_repayment(reference) is not none { fail BillRefusal.duplicate_reference }
  if amount > @balance() { fail BillRefusal.over_balance }
  @repayments.push(Repayment { at: now, by, amount, reference })
}

pub fn Bill.reverse_repayment(edit self, reference: Str, take reversal: Cancellation) {
  if not @is_live() { fail BillRefusal.bill_void }
  position = @find_repayment(reference) else fail BillRefusal.no_such_repayment
  @repayments[position].reversed = reversal
}

pub fn Bill.void(edit self, take voiding: Cancellation) {
  if not @is_live() { fail BillRefusal.bill_void }
  if @repayments.any(repayment => repayment.counts()) { fail BillRefusal.has_repayments }
  @voided = voiding
}
