// Files, pays, withdraws and corrects claims for a few objects in any order, and keeps a plain
// account of them that shares no code with the server. Each reply and each claim has to match it.
import random
import server/scenarios { Reply, TestClient, kill, start }
import ./replies { column, outcome }
import ./scenes {
  County, load_property, reasons, record_no_truck, report_body, send_correction, set_up_county,
  sign_up, with_server,
}
import ./tracking/roads { Site }
import ./tracking/sketch { at }

with scenarios

const houses = [12, 13, 21]

// `status` is its outcome's, and `corrections` counts them.
data PlainClaim {
  path: Text,
  resident: Int,
  house: Int,
  kind: Text,
  status: Text = "pending",
  corrections: Int = 0,
}

data Ledger { claims: List<PlainClaim> = [] }

fn Ledger.is_paid(self, house: Int, kind: Str) -> Bool {
  @claims.any(case => case.status == "paid" and case.house == house and case.kind == kind)
}

fn Ledger.is_pending(self, resident: Int, house: Int, kind: Str) -> Bool {
  @claims.any(case => {
    case.status == "pending"
      and case.resident == resident
      and case.house == house
      and case.kind == kind
  })
}

fn Ledger.file(edit self, residents: [TestClient], edit rng: random.Rng) {
  (resident, house) = (rng.below(residents.size), houses[rng.below(houses.size)])
  kind = ["mailbox", "fence"][rng.below(2)]
  reply = residents[resident].post("/claims", report_body("oak-{house}", kind))
  expect outcome(reply)
    == if @is_pending(resident, house, kind) { "409 already_filed" } else { "201" }
  if outcome(reply) == "201" {
    @claims.push(PlainClaim { path: "/claims/{reply.text_at("id")}", resident, house, kind })
  }
}

fn Ledger.pay(edit self, county: County, chosen: Int) {
  case = @claims[chosen]
  if case.status != "pending" { return }
  record_no_truck(county.dispatcher, case.path)
  feet = if case.kind == "fence" { `,"fence_feet":8` } else { "" }
  reply = county.adjuster.post("{case.path}/pay", "\{\"repair_cost\":50{feet}}")
  expect outcome(reply) == if @is_paid(case.house, case.kind) { "409 already_paid" } else { "200" }
  if outcome(reply) == "200" { @claims[chosen].status = "paid" }
}

fn Ledger.withdraw(edit self, residents: [TestClient], chosen: Int) {
  edit case = @claims[chosen]
  reply = residents[case.resident].post("{case.path}/withdraw", "")
  expect outcome(reply) == if case.status == "pending" { "200" } else { "409 closed" }
  if outcome(reply) == "200" { case.status = "withdrawn" }
}

fn Ledger.correct(edit self, county: County, chosen: Int, house: Int) {
  case = @claims[chosen]
  expected = if case.status == "withdrawn" {
    "409 closed"
  } else if case.house == house {
    "409 same_property"
  } else if case.status == "pending" and @is_pending(case.resident, house, case.kind) {
    "409 already_filed"
  } else if case.status == "paid" and @is_paid(house, case.kind) {
    "409 already_paid"
  } else {
    "200"
  }

  expect outcome(send_correction(county.dispatcher, case.path, "oak-{house}")) == expected
  if expected == "200" {
    @claims[chosen] = PlainClaim { ..case, house, corrections: case.corrections + 1 }
  }
}

fn Ledger.expect_claims(self, reader: TestClient) {
  listed = reader.get("/storms/feb-1/claims?limit=200")
  expect column(listed, "items", "property") == @claims.map(case => "oak-{case.house}")
  expect column(listed, "items", "address") == @claims.map(case => "{case.house} Oak Road")
  expect column(listed, "items", "outcome.status") == @claims.map(case => case.status)
  for case in @claims {
    steps = column(reader.get("{case.path}/history?limit=200"), "items", "step")
    expect steps.count(step => step == "corrected_property") == case.corrections
  }

  expect reader.get("/costs").json_at("paid")
    == "{50 * @claims.count(case => case.status == "paid")}.00"
}

test "corrections and payments match a plain account of them" (seed: u64) {
  set_time_limit(2m)
  with_server(() => {
    (county, residents) = (set_up_county(), [sign_up("ann"), sign_up("bo")])
    load_property(county.admin, "oak-21", "21 Oak Road", Site { road: "oak", location: at(40, 6) })
    var rng = random.new(seed), ledger = Ledger {}
    ledger.file(residents, edit rng)
    for _ in 0..60 {
      chosen = rng.below(ledger.claims.size)
      match rng.below(10) {
        0 | 1 => ledger.file(residents, edit rng)
        2..=4 => ledger.pay(county, chosen)
        5 => ledger.withdraw(residents, chosen)
        else => ledger.correct(county, chosen, houses[rng.below(houses.size)])
      }
    }

    kill()
    start([])
    ledger.expect_claims(county.dispatcher)
  })
}
