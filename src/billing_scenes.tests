// Helpers for the tests of bills and costs.
import json
import server/scenarios { Reply, TestClient, wait }
import ./replies { column }
import ./scenes {
  County, file_claim, hire, load_property, reasons, set_up_county, sign_up, storm_body,
}
import ./tracking/roads { Site }
import ./tracking/sketch { at }

// The usual county, with a second contractor, a second storm and a resident.
pub data Office { county: County, birch: TestClient, resident: TestClient }

pub fn set_up_office() -> Office {
  county = set_up_county()
  expect county.admin.put("/operators/birch", `{"name":"birch","kind":"contractor"}`).status()
    == 200
  expect county.admin.put("/trucks/birch-1", `{"operator":"birch"}`).status() == 200
  expect county.dispatcher.put("/storms/feb-9", storm_body("02-09", "02-10")).status() == 200
  birch = hire("bea", `{"job":"operator","operator":"birch"}`)
  Office { county, birch, resident: sign_up("ann") }
}

// Registers a house on Oak Road, files a claim for it, and returns the claim's path.
pub fn Office.file(
  self,
  house: Int,
  kind: Str = "mailbox",
  storm: Str = "feb-1",
  by: TestClient? = none,
) -> Text {
  site = Site { road: "oak", location: at(0, -5) }
  load_property(@county.admin, "house-{house}", "{house} Oak Road", site)
  file_claim(by else @resident, "house-{house}", kind, storm: storm, dollars: 600)
}

// Names the operator's truck, and has the operator "accept" or "contest".
pub fn Office.ask(self, path: Str, operator: Str = "acme", answer: Str = "accept") {
  naming =
    json.object().put("truck", "{operator}-1").put("direction", "forward").put("note", "No log.")
  expect @county.dispatcher.post("{path}/confirm", naming.finish()).status() == 200
  member = match operator {
    "acme" => @county.acme
    "birch" => @birch
    else => @county.garage
  }

  expect member.post("{path}/{answer}", if answer == "accept" { "" } else { reasons }).status()
    == 200
}

// No two of these payments are made at the same time.
pub fn Office.pay(self, path: Str, dollars: Int, kind: Str = "mailbox", by: TestClient? = none) {
  wait(1s)
  feet = if kind == "fence" { `,"fence_feet":48` } else { "" }
  reply = (by else @county.adjuster).post("{path}/pay", "\{\"repair_cost\":{dollars}{feet}}")
  expect reply.json_at("outcome.amount") == "{dollars}.00"
}

// A resident's claim that its operator has accepted, and that has been paid.
pub fn Office.paid_claim(
  self,
  house: Int,
  dollars: Int,
  storm: Str = "feb-1",
  operator: Str = "acme",
) -> Text {
  kind = if dollars > 75 { "fence" } else { "mailbox" }
  path = @file(house, kind, storm)
  @ask(path, operator)
  @pay(path, dollars, kind)
  path
}

pub fn Office.set_cap(self, dollars: Int) {
  terms = json.object().put("name", "acme").put("kind", "contractor").put("storm_cap", dollars)
  expect @county.admin.put("/operators/acme", terms.finish()).json_at("storm_cap") == "{dollars}.00"
}

pub fn Office.bill(self, operator: Str = "acme") -> Reply {
  @county.adjuster.post("/operators/{operator}/bills", "")
}

pub fn send_repayment(member: TestClient, path: Str, amount: Str, reference: Str) -> Reply {
  member.post("{path}/repay", "\{\"amount\":{amount},\"reference\":\"{reference}\"}")
}

pub fn send_reversal(member: TestClient, path: Str, reference: Str) -> Reply {
  member.post(
    "{path}/reverse",
    json.object().put("reference", reference).put("note", "It bounced.").finish(),
  )
}

pub fn path_of(bill: Reply) -> Text { "/bills/{bill.text_at("id")}" }

pub fn amounts(bill: Reply) -> Text { column(bill, "lines", "amount").join(" ") }

pub fn last_step(reader: TestClient, path: Str) -> Text {
  column(reader.get("{path}/history"), "items", "step").last() else panic("it has a history")
}
