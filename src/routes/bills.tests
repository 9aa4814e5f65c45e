import tasks
import server/scenarios { kill, start }
import /src/billing_scenes {
  Office, amounts, column, last_step, path_of, refusal, send_repayment, send_reversal,
  set_up_office,
}
import /src/scenes { hire, reasons, with_server }

with scenarios

// A fence is filed for before a mailbox, but paid after it. Returns the paths in order of payment.
fn pay_three_claims(office: Office) -> List<Text> {
  (fence, mailbox) = (office.file(1, "fence"), office.file(2))
  for path in [fence, mailbox] { office.ask(path) }
  office.pay(mailbox, 75)
  office.pay(fence, 250, "fence")
  [mailbox, fence, office.paid_claim(3, 60, "feb-9")]
}

test "a contractor is billed once for its claims, in order of payment" {
  with_server(() => {
    office = set_up_office()
    paths = pay_three_claims(office)
    bill = office.bill()
    expect bill.status() == 201
    expect amounts(bill) == "75.00 250.00 60.00"
    expect column(bill, "lines", "claim").map(id => "/claims/{id}") == paths
    expect bill.json_at("lines.1")
      == "\{\"claim\":\"{paths[1].trim_prefix("/claims/")}\","
        + `"storm":"feb-1","address":"1 Oak Road","kind":"fence","truck":"acme-1",`
        + `"paid":250.00,"amount":250.00}`
    for field in ["total", "balance"] { expect bill.json_at(field) == "385.00" }
    expect bill.text_at("status") == "open"
    for path in paths {
      expect last_step(each(office.county.adjuster, office.county.acme), path) == "billed"
    }

    kill()
    start([])
    expect office.county.adjuster.get(path_of(bill)).body == bill.body
    expect refusal(office.bill()) == "409 nothing_to_bill"
  })
}

test "a claim that's paid while contested is billed to whoever answers for it in the end" {
  with_server(() => {
    office = set_up_office()
    path = office.file(1)
    office.ask(path, "acme", "contest")
    office.pay(path, 75)
    expect refusal(office.bill()) == "409 nothing_to_bill"
    expect office.county.supervisor.post("{path}/release", reasons).status() == 200
    office.ask(path, "birch")
    expect refusal(office.bill()) == "409 nothing_to_bill"

    bill = office.bill("birch")
    expect column(bill, "lines", "truck") == ["birch-1"]
    seen = office.birch.get(path_of(bill))
    expect seen.body == bill.body
    for secret in ["Ann", "555-0100", office.resident.get("/me").text_at("id")] {
      expect not seen.contains(secret)
    }

    for outsider in [office.county.acme, office.resident, office.county.admin] {
      expect outsider.get(path_of(bill)).status() == 404
      expect outsider.get(path_of(bill)).body == outsider.get("/bills/none").body
    }
  })
}

test "only an adjuster bills, and only an operator that's now a contractor" {
  with_server(() => {
    office = set_up_office()
    county = office.county
    _ = office.paid_claim(1, 75, operator: "garage")
    for other in [county.dispatcher, county.supervisor, county.garage, county.admin] {
      for id in ["garage", "nobody"] {
        expect other.post("/operators/{id}/bills", "").status() == 403
      }
    }

    expect office.bill("nobody").status() == 404
    expect refusal(office.bill("garage")) == "409 nothing_to_bill"
    expect county.admin.put("/operators/garage", `{"name":"Sold","kind":"contractor"}`).status()
      == 200
    expect amounts(office.bill("garage")) == "75.00"
  })
}

test "of two adjusters who bill at once, one finds nothing to bill" {
  with_server(() => {
    office = set_up_office()
    adjusters = [office.county.adjuster, hire("abe", `{"job":"adjuster"}`)]
    _ = office.paid_claim(1, 75)
    replies = simulate(
      only: [],
      () => tasks.map_index(2, i => adjusters[i].post("/operators/acme/bills", "")),
    )
    expect replies.map(reply => reply.status()).sorted() == [201, 409]
    expect replies.any(reply => reply.contains("nothing_to_bill"))
  })
}

test "a bill is repaid in parts, and a repayment that's reversed no longer counts" {
  with_server(() => {
    office = set_up_office()
    (adjuster, supervisor) = (office.county.adjuster, office.county.supervisor)
    _ = pay_three_claims(office)
    path = path_of(office.bill())
    expect send_repayment(adjuster, path, "100", "A").json_at("balance") == "285.00"
    expect refusal(send_repayment(adjuster, path, "300", "A")) == "409 duplicate_reference"
    for amount in ["285.01", "2000000"] {
      expect refusal(send_repayment(adjuster, path, amount, "B")) == "409 over_balance"
    }

    for amount in ["0", "-1", "0.001"] {
      expect send_repayment(adjuster, path, amount, "B").status() == 400
    }

    expect send_repayment(office.county.acme, path, "285", "B").status() == 403
    expect refusal(supervisor.post("{path}/void", reasons)) == "409 has_repayments"
    expect send_repayment(adjuster, path, "285", "B").text_at("status") == "repaid"

    reopened = send_reversal(supervisor, path, "A")
    expect reopened.text_at("status") == "open"
    expect reopened.json_at("balance") == "100.00"
    expect column(reopened, "repayments", "reference") == ["A", "B"]
    expect reopened.text_at("repayments.0.by") == adjuster.get("/me").text_at("id")
    expect reopened.text_at("repayments.0.reversed.by") == supervisor.get("/me").text_at("id")
    expect reopened.text_at("repayments.0.reversed.note") == "It bounced."
    expect not reopened.json_at("repayments.1").contains("reversed")

    expect refusal(send_reversal(supervisor, path, "A")) == "409 no_such_repayment"
    expect send_repayment(adjuster, path, "100", "A").text_at("status") == "repaid"
  })
}

test "a step by the wrong job gets 403, whatever its bill or its body" {
  with_server(() => {
    office = set_up_office()
    county = office.county
    _ = office.paid_claim(1, 75)
    path = path_of(office.bill())
    for (step, right, wrong) in [
      ("repay", county.adjuster, county.supervisor),
      ("reverse", county.supervisor, county.adjuster),
      ("void", county.supervisor, county.adjuster),
    ] {
      for other in [wrong, county.dispatcher, county.acme, office.birch, office.resident] {
        for bill in [path, "/bills/none"] {
          expect other.post("{bill}/{step}", `{}`).status() == 403
        }
      }

      expect right.post("/bills/none/{step}", `{}`).status() == 404
      expect right.post("{path}/{step}", `{}`).status() == 400
    }
  })
}

test "of two repayments at once that would be too much together, one is refused" {
  with_server(() => {
    office = set_up_office()
    _ = office.paid_claim(1, 75)
    path = path_of(office.bill())
    replies = simulate(
      only: [],
      () => tasks.map_index(
        2,
        i => send_repayment(office.county.adjuster, path, "50", "check {i}"),
      ),
    )
    expect replies.map(reply => reply.status()).sorted() == [200, 409]
    expect office.county.acme.get(path).json_at("balance") == "25.00"
  })
}

test "a void bill keeps its lines, takes no more steps, and frees its claims to be billed again" {
  with_server(() => {
    office = set_up_office()
    (adjuster, supervisor) = (office.county.adjuster, office.county.supervisor)
    claim_path = office.paid_claim(1, 75)
    bill = office.bill()
    path = path_of(bill)
    expect send_repayment(adjuster, path, "75", "A").status() == 200
    expect send_reversal(supervisor, path, "A").status() == 200

    voided = supervisor.post("{path}/void", reasons)
    expect voided.text_at("status") == "void"
    for field in ["lines", "total"] { expect voided.json_at(field) == bill.json_at(field) }
    expect voided.json_at("balance") == "0.00"
    expect voided.text_at("voided.by") == supervisor.get("/me").text_at("id")
    expect voided.text_at("voided.note") == "I have my reasons."
    expect last_step(office.county.acme, claim_path) == "bill_voided"
    expect not adjuster.get("{claim_path}/history").contains("I have my reasons.")

    expect refusal(send_repayment(adjuster, path, "75", "A")) == "409 bill_void"
    expect refusal(send_reversal(supervisor, path, "A")) == "409 bill_void"
    expect refusal(supervisor.post("{path}/void", reasons)) == "409 bill_void"
    expect amounts(office.bill()) == "75.00"
    expect last_step(office.county.acme, claim_path) == "billed"
  })
}

test "of a repayment and a voiding at once, one is refused" {
  with_server(() => {
    office = set_up_office()
    _ = office.paid_claim(1, 75)
    path = path_of(office.bill())
    steps = [
      (office.county.adjuster, "repay", `{"amount":10,"reference":"A"}`),
      (office.county.supervisor, "void", reasons),
    ]

    replies = simulate(
      only: [],
      () => tasks.map_index(2, i => steps[i].0.post("{path}/{steps[i].1}", steps[i].2)),
    )
    expect replies.map(reply => reply.status()).sorted() == [200, 409]
  })
}
