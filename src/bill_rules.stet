// How a stored bill may be made or changed, whichever route does it. src/rules/ applies these.
// They're written apart from the code that makes bills, which they check.
import ./bills { Bill, Line }
import ./cases { Case }
import ./fleet { Cap }
import ./jobs { Job }
import ./schedule { Usd }

// A void bill is never brought back, since its claims may be on another by then.
pub fn is_as_issued(was: Bill, bill: Bill) -> Bool {
  bill.operator == was.operator
    and bill.issued_at == was.issued_at
    and bill.due_at == was.due_at
    and bill.lines == was.lines
    and (was.voided is none or bill.voided == was.voided)
}

// `case` is the line's.
pub fn is_owed(line: Line, operator: Str, case: Case) -> Bool {
  (:accepted(naming) | :upheld(naming)) = case.responsibility else return false
  :paid(payment) = case.outcome else return false
  naming.operator == operator
    and line.storm == case.report.storm
    and line.paid == payment.amount
    and line.amount <= payment.amount
}

pub fn repeats_no_claim(bill: Bill) -> Bool {
  Set.of(bill.lines.map(line => line.case)).size == bill.lines.size
}

// `live` is the operator's live bills, with this one. If the cap was lowered, the others may
// already be past it.
pub fn is_within_cap(bill: Bill, cap: Cap, live: [Bill]) -> Bool {
  Set.of(bill.lines.map(line => line.storm)).all(storm => {
    charge_for(bill, storm) == 0 or live.sum(each => charge_for(each, storm)) <= cap
  })
}

fn charge_for(bill: Bill, storm: Str) -> Usd {
  bill.lines.sum(line => if line.storm == storm { line.amount } else { 0 })
}

// An adjuster makes a bill and adds its repayments. A supervisor reverses them, and voids it.
pub fn is_by_right_job(was: Bill?, bill: Bill, job: Job) -> Bool {
  earlier = was else return job is :adjuster and bill.repayments.is_empty() and bill.voided is none
  match job {
    :adjuster => bill.voided == earlier.voided
      and bill.repayments.first_items(earlier.repayments.size) == earlier.repayments
    :supervisor => bill.repayments.size == earlier.repayments.size
    else => false
  }
}
