// What residents were paid, split by who bears it.
import json { Json }
import ./cases { Case }
import ./schedule { Dollars, Usd }
import ./state { State }

// Where one payment stands. `billed` has its line's amount, and a cap cut the rest.
type Part =
  | no_truck
  | undecided
  | billed(operator: Text, amount: Dollars)
  | unbilled(operator: Text)
  | absorbed(operator: Text)

pub data Share is Json { operator: Text, billed: Usd = 0, unbilled: Usd = 0, absorbed: Usd = 0 }

pub type Costs {
  paid: Usd = 0,
  no_truck: Usd = 0,
  undecided: Usd = 0,
  operators: List<Share> = [],  // in order of id
}
  // Every dollar is in exactly one part.
  claim @paid
    == @no_truck
      + @undecided
      + @operators.sum(share => share.billed + share.unbilled + share.absorbed)

spec fn Share.whole(self) -> Usd { @billed + @unbilled + @absorbed }

pub Costs is Json

fn Costs.add(edit self, paid: Dollars, part: Part) {
  claim @paid == old @paid + paid

  @paid += paid
  match part {
    :no_truck => @no_truck += paid
    :undecided => @undecided += paid
    :billed(operator, amount) =>
      add_share(edit @operators, Share { operator, billed: amount, absorbed: paid - amount })
    :unbilled(operator) => add_share(edit @operators, Share { operator, unbilled: paid })
    :absorbed(operator) => add_share(edit @operators, Share { operator, absorbed: paid })
  }
}

fn add_share(edit shares: List<Share>, more: Share) {
  claim shares.sum(share => share.whole())
    == (old shares).sum(share => share.whole()) + more.whole()

  position = shares.partition_point(share => share.operator < more.operator)
  if position == shares.size or shares[position].operator != more.operator {
    return shares.insert(position, more)
  }

  edit share = shares[position]
  share.billed += more.billed
  share.unbilled += more.unbilled
  share.absorbed += more.absorbed
}

// The costs of one storm, or of all, without the claims that `member` filed.
pub fn costs_of(state: State, storm: Text?, member: Str) -> Costs {
  claim result.paid == state.cases.entries().sum(((_, case)) => cost_of(case, storm, member))

  billed = billed_amounts(state)
  var costs = Costs {}
  for done, id in state.cases.all().keys() {
    invariant costs.paid
      == state.cases.entries()[..done].sum(((_, case)) => cost_of(case, storm, member))

    case = state.cases.get(id) else panic("the table listed it")
    if case.claimant == member or (storm is not none and storm != case.report.storm) { continue }
    if case.outcome is :paid(payment) {
      costs.add(payment.amount, part_of(state, case, billed.get(id)))
    }
  }

  costs
}

spec fn cost_of(case: Case, storm: Text?, member: Text) -> Usd {
  is_wanted = case.claimant != member and (storm is none or storm == case.report.storm)
  if is_wanted and case.outcome is :paid(payment) { payment.amount } else { 0 }
}

// By claim, for those on live bills.
fn billed_amounts(state: State) -> Map<Text, Dollars> {
  var amounts = Map<Text, Dollars>()
  for row in state.bills.all_by(it => it.live_operator) {
    for line in row.value().lines { amounts[line.case] = line.amount }
  }

  amounts
}

fn part_of(state: State, case: Case, billed: Dollars?) -> Part {
  match case.responsibility {
    :no_truck => :no_truck
    :open | :asked(_) | :contested(_) => :undecided
    :accepted(naming) | :upheld(naming) => {
      if billed is some(amount) { return :billed(naming.operator, amount) }
      operator = state.operators.get(naming.operator) else panic("an operator is never removed")
      match operator.kind {
        :contractor => :unbilled(naming.operator)
        :county_garage => :absorbed(naming.operator)
      }
    }
  }
}
