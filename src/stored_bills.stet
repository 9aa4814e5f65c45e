// Finding what to bill, and saving a bill.
part of state

// These find only live bills: by their operator, and by the claim on any of their lines.
pub data BillIndexes { live_operator: store.Index<Text>, live_line: store.Index<Text> }

pub BillIndexes is store.Indexes<Text, Bill> {
  fn add_keys(edit self, _id: Text, bill: Bill) {
    if not bill.is_live() { return }
    @live_operator.add(bill.operator)
    for line in bill.lines { @live_line.add(line.case) }
  }
}

// The lines of the bill that an adjuster would make now. Fails with 404 for an unknown operator.
pub fn State.lines_to_bill(self, operator: Str, adjuster: Str) -> List<Line> {
  claim if succeeds {
    every line in result { @may_bill(line, operator, adjuster) }
  }

  terms = error.found(@operators.get(operator))
  if terms.kind is not :contractor { return [] }
  lines = @unbilled_lines(operator, adjuster)
  cap = terms.storm_cap else return lines
  cut_to_cap(lines, cap, @charged_by_storm(operator))
}

spec fn State.may_bill(self, line: Line, operator: Text, adjuster: Text) -> Bool {
  @cases.row(line.case) is some(case)
    and case.claimant != adjuster
    and bill_rules.is_owed(line, operator, case)
}

// An uncut line for each debt of an operator that's on no live bill, apart from the adjuster's own
// claims, in order of payment and then of filing.
fn State.unbilled_lines(self, operator: Str, adjuster: Str) -> List<Line> {
  claim every line in result { @may_bill(line, operator, adjuster) }

  var billable = List<(Moment, Line)>()
  for id in @cases.all_with_key(it => it.debtor, operator).keys() {
    invariant every (_, line) in billable { @may_bill(line, operator, adjuster) }

    if @bills.count_by(it => it.live_line, id) > 0 { continue }
    case = @cases.get(id) else panic("the index has it")
    if case.claimant == adjuster { continue }
    (naming, payment) = case.debt() else panic("the index has only claims with a debt")
    line = Line {
      case: id,
      storm: case.report.storm,
      address: case.address,
      kind: case.report.kind,
      truck: naming.truck,
      paid: payment.amount,
      amount: payment.amount,
    }

    billable.push((payment.at, line))
  }

  // Ids are in the order of filing, and the sort is stable.
  billable.sort_by(((paid_at, _)) => paid_at)
  billable.map(((_, line)) => line)
}

fn State.charged_by_storm(self, operator: Str) -> Map<Text, Usd> {
  var charged = Map<Text, Usd>()
  for row in @bills.all_with_key(it => it.live_operator, operator) {
    for line in row.value().lines { charged.get_or_insert(line.storm, 0) += line.amount }
  }

  charged
}

// Adds a step that was taken on a bill to the history of each of its claims. It has no note,
// since someone who can't see the bill may read that history.
pub fn State.record_for_lines(edit self, tx: Tx, bill: Bill, step: Step) {
  for line in bill.lines {
    @add_to_history(tx, line.case, step, truck: line.truck, operator: bill.operator)
  }
}
