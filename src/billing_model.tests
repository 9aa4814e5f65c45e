// Plays payments, disputes, corrections, caps and steps on bills in any order, and keeps a plain
// account of them that shares no code with the server. After each step, the bills and the costs
// have to match it.
import json
import random
import server/scenarios { Reply, TestClient }
import ./billing_scenes { Office, path_of, send_repayment, send_reversal, set_up_office }
import ./replies { column, outcome }
import ./scenes { hire, reasons, record_no_truck, send_correction, with_server }

with scenarios

const operators = ["acme", "birch", "garage"]
const storms = ["feb-1", "feb-9"]

data Terms { is_contractor: Bool, cap: Int? = none }

// `stage` is its responsibility's status, and `is_abes` says whether that adjuster filed it.
data PaidClaim {
  id: Text,
  house: Int,
  storm: Text,
  paid: Int,
  operator: Text,
  stage: Text,
  is_abes: Bool,
}

fn PaidClaim.is_owed_by(self, operator: Str) -> Bool {
  @operator == operator and (@stage == "accepted" or @stage == "upheld")
}

data Charge { case: PaidClaim, amount: Int }

data PlainBill {
  path: Text,
  operator: Text,
  charges: List<Charge>,
  repaid: Map<Text, Int> = Map(),  // by reference
  is_void: Bool = false,
}

fn PlainBill.balance(self) -> Int {
  if @is_void {
    0
  } else {
    @charges.sum(charge => charge.amount) - @repaid.values().sum()
  }
}

// Claims are in order of payment.
data Books { terms: Map<Text, Terms>, claims: List<PaidClaim> = [], bills: List<PlainBill> = [] }

fn Books.terms_of(self, operator: Str) -> Terms { @terms.get(operator) else panic("it's listed") }

fn Books.live_charges(self) -> List<Charge> {
  @bills.filter(bill => not bill.is_void).flat_map(bill => bill.charges)
}

fn pick(edit rng: random.Rng, choices: [Str]) -> Text { choices[rng.below(choices.size)] }

fn Books.pay_claim(edit self, office: Office, abe: TestClient, edit rng: random.Rng) {
  (storm, operator) = (pick(edit rng, storms), pick(edit rng, operators + ["acme", "acme"]))
  stage = pick(edit rng, ["accepted", "accepted", "accepted", "contested", "no_truck"])
  (paid, is_abes) = (1 + rng.below(75), rng.below(5) == 0)
  house = 100 + @claims.size
  path = office.file(house, storm: storm, by: if is_abes { abe } else { office.resident })
  if stage == "no_truck" {
    record_no_truck(office.county.dispatcher, path)
  } else {
    office.ask(path, operator, if stage == "accepted" { "accept" } else { "contest" })
  }

  office.pay(path, paid)
  @claims.push(PaidClaim {
    id: path.trim_prefix("/claims/"),
    house,
    storm,
    paid,
    operator,
    stage,
    is_abes,
  })
}

fn Books.end_dispute(edit self, office: Office, edit rng: random.Rng) {
  edit case = @claims.first_where(each => each.stage == "contested") else return
  ruling = pick(edit rng, ["uphold", "uphold", "release"])
  expect office.county.supervisor.post("/claims/{case.id}/{ruling}", reasons).status() == 200
  case.stage = if ruling == "uphold" { "upheld" } else { "open" }
}

// Each house has had a claim, so it has often been paid for in the same storm.
fn Books.correct_property(edit self, office: Office, edit rng: random.Rng) {
  if @claims.is_empty() { return }
  (chosen, house) = (rng.below(@claims.size), 100 + rng.below(@claims.size))
  case = @claims[chosen]
  expected = if case.stage != "open" and case.stage != "no_truck" {
    "409 already_named"
  } else if case.house == house {
    "409 same_property"
  } else if @claims.any(other => other.house == house and other.storm == case.storm) {
    "409 already_paid"
  } else {
    "200"
  }

  reply = send_correction(office.county.dispatcher, "/claims/{case.id}", "house-{house}")
  expect outcome(reply) == expected
  if expected == "200" { @claims[chosen] = PaidClaim { ..case, house, stage: "open" } }
}

fn Books.change_terms(edit self, office: Office, edit rng: random.Rng) {
  operator = pick(edit rng, operators + ["acme", "acme"])
  cap: Int? = if rng.below(4) == 0 { none } else { rng.below(200) }
  terms = Terms { is_contractor: rng.below(5) > 0, cap }
  kind = if terms.is_contractor { "contractor" } else { "county_garage" }
  body = json.object().put("name", operator).put("kind", kind).put("storm_cap", cap)
  expect office.county.admin.put("/operators/{operator}", body.finish()).status() == 200
  @terms[operator] = terms
}

fn Books.bill(edit self, adjuster: TestClient, is_abe: Bool, operator: Str) {
  terms = @terms_of(operator)
  var charges = List<Charge>()
  for case in @claims {
    earlier = @live_charges() + charges
    if not terms.is_contractor or not case.is_owed_by(operator) or (is_abe and case.is_abes) {
      continue
    }

    if earlier.any(charge => charge.case.id == case.id) { continue }
    used = earlier
      .filter(charge => charge.case.operator == operator and charge.case.storm == case.storm)
      .sum(charge => charge.amount)
    amount = if terms.cap is some(cap) { (cap - used).clamp(0, case.paid) } else { case.paid }
    charges.push(Charge { case, amount })
  }

  reply = adjuster.post("/operators/{operator}/bills", "")
  expect outcome(reply) == if charges.is_empty() { "409 nothing_to_bill" } else { "201" }
  if not charges.is_empty() {
    @bills.push(PlainBill { path: path_of(reply), operator, charges })
  }
}

fn PlainBill.take_step(edit self, office: Office, edit rng: random.Rng) {
  reference = pick(edit rng, ["A", "B"])
  var expected: Text = if @is_void { "409 bill_void" } else { "200" }
  reply = match rng.below(4) {
    0 | 1 => {
      amount = max(1, [10, @balance(), @balance() + 1][rng.below(3)])
      if expected == "200" and @repaid.has(reference) { expected = "409 duplicate_reference" }
      if expected == "200" and amount > @balance() { expected = "409 over_balance" }
      if expected == "200" { @repaid[reference] = amount }
      send_repayment(office.county.adjuster, @path, "{amount}", reference)
    }
    2 => {
      if expected == "200" and @repaid.swap_remove(reference) is none {
        expected = "409 no_such_repayment"
      }

      send_reversal(office.county.supervisor, @path, reference)
    }
    else => {
      if not @repaid.is_empty() { expected = "409 has_repayments" }
      if expected == "200" { @is_void = true }
      office.county.supervisor.post("{@path}/void", reasons)
    }
  }

  expect outcome(reply) == expected
}

fn Books.expect_bills(self, reader: TestClient, is_abe: Bool) {
  shown = @bills.filter(bill => not (is_abe and bill.charges.any(charge => charge.case.is_abes)))
  reply = reader.get("/bills?limit=200")
  expect column(reply, "items", "id").map(id => "/bills/{id}")
    == shown.reversed().map(bill => bill.path)
  for i, bill in shown.reversed() {
    expect column(reply, "items.{i}.lines", "claim") == bill.charges.map(charge => charge.case.id)
    expect column(reply, "items.{i}.lines", "amount")
      == bill.charges.map(charge => "{charge.amount}.00")
    expect reply.json_at("items.{i}.balance") == "{bill.balance()}.00"
    status = if bill.is_void { "void" } else if bill.balance() == 0 { "repaid" } else { "open" }
    expect reply.text_at("items.{i}.status") == status
  }
}

fn total(claims: [PaidClaim]) -> Int { claims.sum(case => case.paid) }

// An empty `storm` stands for all of them.
fn Books.expect_costs(self, reader: TestClient, is_abe: Bool, storm: Str) {
  claims =
    @claims.filter(case => not (is_abe and case.is_abes) and (storm == "" or case.storm == storm))
  reply = reader.get("/costs?storm={storm}")
  for (field, part) in [
    ("paid", claims),
    ("no_truck", claims.filter(case => case.stage == "no_truck")),
    ("undecided", claims.filter(case => case.stage == "open" or case.stage == "contested")),
  ] {
    expect reply.json_at(field) == "{total(part)}.00"
  }

  listed = operators.filter(operator => claims.any(case => case.is_owed_by(operator)))
  expect column(reply, "operators", "operator").join(" ") == listed.join(" ")
  for i, operator in listed {
    owed = claims.filter(case => case.is_owed_by(operator))
    charges = @live_charges().filter(charge => owed.has(charge.case))
    on_none = total(owed) - charges.sum(charge => charge.case.paid)
    cut = charges.sum(charge => charge.case.paid - charge.amount)
    is_contractor = @terms_of(operator).is_contractor
    for (field, dollars) in [
      ("billed", charges.sum(charge => charge.amount)),
      ("unbilled", if is_contractor { on_none } else { 0 }),
      ("absorbed", if is_contractor { cut } else { cut + on_none }),
    ] {
      expect reply.json_at("operators.{i}.{field}") == "{dollars}.00"
    }
  }
}

test "bills and costs match a plain account of them" (seed: u64) {
  set_time_limit(5m)
  with_server(() => {
    (office, abe) = (set_up_office(), hire("abe", `{"job":"adjuster"}`))
    var rng = random.new(seed), books = Books { terms: Map() }
    for id in operators { books.terms[id] = Terms { is_contractor: id != "garage" } }
    for _ in 0..150 {
      if rng.below(4) == 0 { books.correct_property(office, edit rng) }
      is_abe = rng.below(2) == 0
      adjuster = if is_abe { abe } else { office.county.adjuster }
      match rng.below(10) {
        0..=2 => books.pay_claim(office, abe, edit rng)
        3 => books.end_dispute(office, edit rng)
        4 => books.change_terms(office, edit rng)
        5 | 6 => books.bill(adjuster, is_abe, pick(edit rng, operators + ["acme"]))
        else => if not books.bills.is_empty() {
          books.bills[rng.below(books.bills.size)].take_step(office, edit rng)
        }
      }

      books.expect_bills(adjuster, is_abe)
      books.expect_costs(adjuster, is_abe, pick(edit rng, storms + [""]))
    }
  })
}
