// Finding what to bill, and saving a bill.
part of state

// `live_line` finds the live bills that have a line for a claim.
pub data BillIndexes { live_line: store.Index<Text> }

pub BillIndexes is store.Indexes<Text, Bill> {
  fn add_keys(edit self, _id: Text, bill: Bill) {
    if not bill.is_live() { return }
    for line in bill.lines { @live_line.add(line.case) }
  }
}

// A line for each of an operator's billable claims, apart from the adjuster's own, in order of
// payment and then of filing.
pub fn State.lines_to_bill(self, operator: Str, adjuster: Str) -> List<Line> {
  if @operators.get(operator)?.kind is not some(:contractor) { return [] }

  var billable = List<(Moment, Line)>()
  for id in @cases.all_with_key(it => it.debtor, operator).keys() {
    if @bills.count_by(it => it.live_line, id) > 0 { continue }
    case = @cases.get(id) else panic("the index has it")
    if case.claimant == adjuster { continue }
    (naming, payment) = case.debt() else panic("the index has only claims with a debt")
    line = Line {
      case: id,
      storm: case.report.storm,
      address: case.address,
      kind: case.report.kind,
      truck: naming.truck,
      paid: payment.amount,
      amount: payment.amount,
    }

    billable.push((payment.at, line))
  }

  // Ids are in the order of filing, and the sort is stable.
  billable.sort_by(((paid_at, _)) => paid_at)
  billable.map(((_, line)) => line)
}

// Adds a step that was taken on a bill to the history of each of its claims. It has no note,
// since someone who can't see the bill may read that history.
pub fn State.record_for_lines(edit self, tx: Tx, bill: Bill, step: Step) {
  for line in bill.lines {
    @add_to_history(line.case, Entry {
      at: tx.now,
      by: tx.user_id,
      step,
      truck: line.truck,
      operator: bill.operator,
      note: none,
    })
  }
}
