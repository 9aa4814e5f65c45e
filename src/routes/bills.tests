import tasks
import server/scenarios { kill, start }
import /src/billing_scenes { Office, amounts, column, last_step, path_of, refusal, set_up_office }
import /src/scenes { hire, reasons, with_server }

with scenarios

// A fence is filed for before a mailbox, but paid after it. Returns the paths in order of payment.
fn pay_three_claims(office: Office) -> List<Text> {
  (fence, mailbox) = (office.file(1, "fence"), office.file(2))
  for path in [fence, mailbox] { office.ask(path) }
  office.pay(mailbox, 75)
  office.pay(fence, 250, "fence")
  [mailbox, fence, office.paid_claim(3, 60, "feb-9")]
}

test "a contractor is billed once for its claims, in order of payment" {
  with_server(() => {
    office = set_up_office()
    paths = pay_three_claims(office)
    bill = office.bill()
    expect bill.status() == 201
    expect amounts(bill) == "75.00 250.00 60.00"
    expect column(bill, "lines", "claim").map(id => "/claims/{id}") == paths
    expect bill.json_at("lines.1")
      == "\{\"claim\":\"{paths[1].trim_prefix("/claims/")}\","
        + `"storm":"feb-1","address":"1 Oak Road","kind":"fence","truck":"acme-1",`
        + `"paid":250.00,"amount":250.00}`
    expect bill.json_at("total") == "385.00"
    expect bill.text_at("status") == "open"
    for path in paths {
      expect last_step(each(office.county.adjuster, office.county.acme), path) == "billed"
    }

    kill()
    start([])
    expect office.county.adjuster.get(path_of(bill)).body == bill.body
    expect refusal(office.bill()) == "409 nothing_to_bill"
  })
}

test "a claim that's paid while contested is billed to whoever answers for it in the end" {
  with_server(() => {
    office = set_up_office()
    path = office.file(1)
    office.ask(path, "acme", "contest")
    office.pay(path, 75)
    expect refusal(office.bill()) == "409 nothing_to_bill"
    expect office.county.supervisor.post("{path}/release", reasons).status() == 200
    office.ask(path, "birch")
    expect refusal(office.bill()) == "409 nothing_to_bill"

    bill = office.bill("birch")
    expect column(bill, "lines", "truck") == ["birch-1"]
    seen = office.birch.get(path_of(bill))
    expect seen.body == bill.body
    for secret in ["Ann", "555-0100", office.resident.get("/me").text_at("id")] {
      expect not seen.contains(secret)
    }

    for outsider in [office.county.acme, office.resident, office.county.admin] {
      expect outsider.get(path_of(bill)).status() == 404
      expect outsider.get(path_of(bill)).body == outsider.get("/bills/none").body
    }
  })
}

test "only an adjuster bills, and only an operator that's now a contractor" {
  with_server(() => {
    office = set_up_office()
    county = office.county
    _ = office.paid_claim(1, 75, operator: "garage")
    for other in [county.dispatcher, county.supervisor, county.garage, county.admin] {
      for id in ["garage", "nobody"] {
        expect other.post("/operators/{id}/bills", "").status() == 403
      }
    }

    expect office.bill("nobody").status() == 404
    expect refusal(office.bill("garage")) == "409 nothing_to_bill"
    expect county.admin.put("/operators/garage", `{"name":"Sold","kind":"contractor"}`).status()
      == 200
    expect amounts(office.bill("garage")) == "75.00"
  })
}

test "of two adjusters who bill at once, one finds nothing to bill" {
  with_server(() => {
    office = set_up_office()
    adjusters = [office.county.adjuster, hire("abe", `{"job":"adjuster"}`)]
    _ = office.paid_claim(1, 75)
    replies = simulate(
      only: [],
      () => tasks.map_index(2, i => adjusters[i].post("/operators/acme/bills", "")),
    )
    expect replies.map(reply => reply.status()).sorted() == [201, 409]
    expect replies.any(reply => reply.contains("nothing_to_bill"))
  })
}
