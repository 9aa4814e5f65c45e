import tasks
import time
import server/scenarios { TestClient, day, kill, start, wait }
import /src/billing_scenes {
  Office, amounts, last_step, path_of, send_repayment, send_reversal, set_up_office,
}
import /src/replies { column, outcome }
import /src/scenes { hire, log_in, reasons, sign_up, with_server }

with scenarios

// A fence is filed for before a mailbox, but paid after it. Returns the paths in order of payment.
fn pay_three_claims(office: Office) -> List<Text> {
  (fence, mailbox) = (office.file(1, "fence"), office.file(2))
  for path in [fence, mailbox] { office.ask(path) }
  office.pay(mailbox, 75)
  office.pay(fence, 250, "fence")
  [mailbox, fence, office.paid_claim(3, 60, "feb-9")]
}

fn lists(member: TestClient, query: Str, bills: [scenarios.Reply]) -> Bool {
  column(member.get("/bills{query}"), "items", "id") == bills.map(bill => bill.text_at("id"))
}

test "a contractor is billed once for its claims, in order of payment" {
  with_server(() => {
    office = set_up_office()
    paths = pay_three_claims(office)
    bill = office.bill()
    expect bill.status() == 201
    expect amounts(bill) == "75.00 250.00 60.00"
    expect column(bill, "lines", "claim").map(id => "/claims/{id}") == paths
    expect bill.json_at("lines.1")
      == "\{\"claim\":\"{paths[1].trim_prefix("/claims/")}\","
        + `"storm":"feb-1","address":"1 Oak Road","kind":"fence","truck":"acme-1",`
        + `"paid":250.00,"amount":250.00}`
    for field in ["total", "balance"] { expect bill.json_at(field) == "385.00" }
    expect bill.text_at("status") == "open"
    for path in paths {
      expect last_step(each(office.county.adjuster, office.county.acme), path) == "billed"
    }

    kill()
    start([])
    expect office.county.adjuster.get(path_of(bill)).body == bill.body
    expect outcome(office.bill()) == "409 nothing_to_bill"
  })
}

test "a claim that's paid while contested is billed to whoever answers for it in the end" {
  with_server(() => {
    office = set_up_office()
    path = office.file(1)
    office.ask(path, "acme", "contest")
    office.pay(path, 75)
    expect outcome(office.bill()) == "409 nothing_to_bill"
    expect office.county.supervisor.post("{path}/release", reasons).status() == 200
    office.ask(path, "birch")
    expect outcome(office.bill()) == "409 nothing_to_bill"

    bill = office.bill("birch")
    expect column(bill, "lines", "truck") == ["birch-1"]
    seen = office.birch.get(path_of(bill))
    expect seen.body == bill.body
    for secret in ["Ann", "555-0100", office.resident.get("/me").text_at("id")] {
      expect not seen.contains(secret)
    }

    for outsider in [office.county.acme, office.resident, office.county.admin] {
      expect outsider.get(path_of(bill)).status() == 404
      expect outsider.get(path_of(bill)).body == outsider.get("/bills/none").body
    }

    expect lists(office.birch, "", [bill])
    for query in ["", "?operator=birch"] { expect lists(office.county.acme, query, []) }
    for query in ["", "?operator=nobody", "?status=lost"] {
      expect office.resident.get("/bills{query}").status() == 403
    }
  })
}

test "only an adjuster bills, and only an operator that's now a contractor" {
  with_server(() => {
    office = set_up_office()
    county = office.county
    _ = office.paid_claim(1, 75, operator: "garage")
    for other in [county.dispatcher, county.supervisor, county.garage, county.admin] {
      for id in ["garage", "nobody"] {
        expect other.post("/operators/{id}/bills", "").status() == 403
      }
    }

    expect office.bill("nobody").status() == 404
    expect outcome(office.bill("garage")) == "409 nothing_to_bill"
    expect county.admin.put("/operators/garage", `{"name":"Sold","kind":"contractor"}`).status()
      == 200
    expect amounts(office.bill("garage")) == "75.00"
  })
}

test "of two adjusters who bill at once, one finds nothing to bill" {
  with_server(() => {
    office = set_up_office()
    adjusters = [office.county.adjuster, hire("abe", `{"job":"adjuster"}`)]
    _ = office.paid_claim(1, 75)
    replies = simulate(
      only: [],
      () => tasks.map_index(2, i => adjusters[i].post("/operators/acme/bills", "")),
    )
    expect replies.map(reply => reply.status()).sorted() == [201, 409]
    expect replies.any(reply => reply.contains("nothing_to_bill"))
  })
}

test "a bill is repaid in parts, and a repayment that's reversed no longer counts" {
  with_server(() => {
    office = set_up_office()
    (adjuster, supervisor) = (office.county.adjuster, office.county.supervisor)
    _ = pay_three_claims(office)
    path = path_of(office.bill())
    expect send_repayment(adjuster, path, "100", "A").json_at("balance") == "285.00"
    expect outcome(send_repayment(adjuster, path, "300", "A")) == "409 duplicate_reference"
    for amount in ["285.01", "2000000"] {
      expect outcome(send_repayment(adjuster, path, amount, "B")) == "409 over_balance"
    }

    for amount in ["0", "-1", "0.001"] {
      expect send_repayment(adjuster, path, amount, "B").status() == 400
    }

    expect send_repayment(office.county.acme, path, "285", "B").status() == 403
    expect outcome(supervisor.post("{path}/void", reasons)) == "409 has_repayments"
    expect send_repayment(adjuster, path, "285", "B").text_at("status") == "repaid"

    reopened = send_reversal(supervisor, path, "A")
    expect reopened.text_at("status") == "open"
    expect reopened.json_at("balance") == "100.00"
    expect column(reopened, "repayments", "reference") == ["A", "B"]
    expect reopened.text_at("repayments.0.by") == adjuster.get("/me").text_at("id")
    expect reopened.text_at("repayments.0.reversed.by") == supervisor.get("/me").text_at("id")
    expect reopened.text_at("repayments.0.reversed.note") == "It bounced."
    expect not reopened.json_at("repayments.1").contains("reversed")

    expect outcome(send_reversal(supervisor, path, "A")) == "409 no_such_repayment"
    expect send_repayment(adjuster, path, "100", "A").text_at("status") == "repaid"
  })
}

test "a step by the wrong job gets 403, whatever its bill or its body" {
  with_server(() => {
    office = set_up_office()
    county = office.county
    _ = office.paid_claim(1, 75)
    path = path_of(office.bill())
    for (step, right, wrong) in [
      ("repay", county.adjuster, county.supervisor),
      ("reverse", county.supervisor, county.adjuster),
      ("void", county.supervisor, county.adjuster),
    ] {
      for other in [wrong, county.dispatcher, county.acme, office.birch, office.resident] {
        for bill in [path, "/bills/none"] {
          expect other.post("{bill}/{step}", `{}`).status() == 403
        }
      }

      expect right.post("/bills/none/{step}", `{}`).status() == 404
      expect right.post("{path}/{step}", `{}`).status() == 400
    }
  })
}

test "of two repayments at once that would be too much together, one is refused" {
  with_server(() => {
    office = set_up_office()
    _ = office.paid_claim(1, 75)
    path = path_of(office.bill())
    replies = simulate(
      only: [],
      () => tasks.map_index(
        2,
        i => send_repayment(office.county.adjuster, path, "50", "check {i}"),
      ),
    )
    expect replies.map(reply => reply.status()).sorted() == [200, 409]
    expect office.county.acme.get(path).json_at("balance") == "25.00"
  })
}

test "a void bill keeps its lines, takes no more steps, and frees its claims to be billed again" {
  with_server(() => {
    office = set_up_office()
    (adjuster, supervisor) = (office.county.adjuster, office.county.supervisor)
    claim_path = office.paid_claim(1, 75)
    bill = office.bill()
    path = path_of(bill)
    expect send_repayment(adjuster, path, "75", "A").status() == 200
    expect send_reversal(supervisor, path, "A").status() == 200

    voided = supervisor.post("{path}/void", reasons)
    expect voided.text_at("status") == "void"
    for field in ["lines", "total"] { expect voided.json_at(field) == bill.json_at(field) }
    expect voided.json_at("balance") == "0.00"
    expect voided.text_at("voided.by") == supervisor.get("/me").text_at("id")
    expect voided.text_at("voided.note") == "I have my reasons."
    expect last_step(office.county.acme, claim_path) == "bill_voided"
    expect not adjuster.get("{claim_path}/history").contains("I have my reasons.")

    expect outcome(send_repayment(adjuster, path, "75", "A")) == "409 bill_void"
    expect outcome(send_reversal(supervisor, path, "A")) == "409 bill_void"
    expect outcome(supervisor.post("{path}/void", reasons)) == "409 bill_void"
    expect amounts(office.bill()) == "75.00"
    expect last_step(office.county.acme, claim_path) == "billed"
  })
}

test "of a repayment and a voiding at once, one is refused" {
  with_server(() => {
    office = set_up_office()
    _ = office.paid_claim(1, 75)
    path = path_of(office.bill())
    steps = [
      (office.county.adjuster, "repay", `{"amount":10,"reference":"A"}`),
      (office.county.supervisor, "void", reasons),
    ]

    replies = simulate(
      only: [],
      () => tasks.map_index(2, i => steps[i].0.post("{path}/{steps[i].1}", steps[i].2)),
    )
    expect replies.map(reply => reply.status()).sorted() == [200, 409]
  })
}

test "bills are listed newest first, by operator and by status" {
  with_server(() => {
    office = set_up_office()
    reader = office.county.dispatcher
    var bills = List<scenarios.Reply>()
    for house, operator in ["acme", "birch", "acme"] {
      _ = office.paid_claim(house, 75, operator: operator)
      bills.push(office.bill(operator))
    }

    expect office.county.supervisor.post("{path_of(bills[0])}/void", reasons).status() == 200
    expect lists(reader, "?operator=&status=", bills.reversed())
    expect lists(reader, "?operator=acme", [bills[2], bills[0]])
    expect lists(office.county.acme, "", [bills[2], bills[0]])
    expect lists(reader, "?status=open", [bills[2], bills[1]])
    expect lists(reader, "?operator=acme&status=void", [bills[0]])
    expect lists(reader, "?cursor={reader.get("/bills?limit=2").text_at("next")}", [bills[0]])
    expect reader.get("/bills?operator=nobody").status() == 404
    expect reader.get("/bills?status=lost").status() == 400
  })
}

test "a bill is overdue from 30 days after it's issued, until it's repaid" {
  with_server(() => {
    office = set_up_office()
    _ = office.paid_claim(1, 75)
    bill = office.bill()
    due_at = time.parse(bill.text_at("due_at")) else panic("it's a time")
    expect time.parse(bill.text_at("issued_at")) == due_at - 30 * day

    wait(30 * day - 1m)
    adjuster = log_in("ada")
    wait(due_at - 1s - Clock.now())
    expect adjuster.get(path_of(bill)).text_at("status") == "open"
    expect lists(adjuster, "?status=overdue", [])
    wait(due_at - Clock.now())
    expect adjuster.get(path_of(bill)).text_at("status") == "overdue"
    expect lists(adjuster, "?status=overdue", [bill])
    expect send_repayment(adjuster, path_of(bill), "75", "A").text_at("status") == "repaid"
  })
}

test "an adjuster doesn't bill their own claim, or see the bill that it's on" {
  with_server(() => {
    office = set_up_office()
    (first, second) = (hire("abe", `{"job":"adjuster"}`), office.county.adjuster)
    own = office.file(1, by: first)
    office.ask(own)
    office.pay(own, 75)
    _ = office.paid_claim(2, 60)

    residents = first.post("/operators/acme/bills", "")
    expect amounts(residents) == "60.00"
    expect outcome(first.post("/operators/acme/bills", "")) == "409 nothing_to_bill"
    hidden = office.bill()
    expect amounts(hidden) == "75.00"
    expect first.get(path_of(hidden)).status() == 404
    expect send_repayment(first, path_of(hidden), "75", "A").status() == 404
    expect lists(first, "", [residents])
    expect lists(second, "", [hidden, residents])
  })
}

test "whoever filed one of a bill's claims can't see it or act on it, whatever their job" {
  with_server(() => {
    office = set_up_office()
    county = office.county
    neighbors = office.file(1, by: sign_up("bo"))
    office.ask(neighbors)
    office.pay(neighbors, 60)
    _ = office.paid_claim(2, 75)
    path = path_of(office.bill())
    expect send_repayment(county.adjuster, path, "10", "A").status() == 200

    ann = office.resident
    staff_path = "/staff/{ann.get("/me").text_at("id")}"
    for job in [`{"job":"operator","operator":"acme"}`, `{"job":"supervisor"}`] {
      expect county.admin.put(staff_path, job).status() == 200
      expect ann.get(path).status() == 404
      expect lists(ann, "", [])
    }

    expect send_reversal(ann, path, "A").status() == 404
    expect send_reversal(county.supervisor, path, "A").status() == 200
    expect ann.post("{path}/void", reasons).status() == 404
    expect county.supervisor.post("{path}/void", reasons).status() == 200
    expect ann.get(path).status() == 404
  })
}

test "a cap is for each storm, counts every live bill, and changes no bill that's been made" {
  with_server(() => {
    office = set_up_office()
    (adjuster, supervisor) = (office.county.adjuster, office.county.supervisor)
    office.set_cap(300)
    for house, (dollars, storm) in [(250, "feb-1"), (75, "feb-1"), (75, "feb-9"), (60, "feb-1")] {
      _ = office.paid_claim(house, dollars, storm)
    }

    first = office.bill()
    expect amounts(first) == "250.00 50.00 75.00 0.00"
    expect column(first, "lines", "paid") == ["250.00", "75.00", "75.00", "60.00"]
    expect first.json_at("total") == "375.00"

    _ = office.paid_claim(4, 40)
    second = office.bill()
    expect amounts(second) == "0.00"
    expect second.text_at("status") == "repaid"

    office.set_cap(400)
    for bill in [first, second] { expect adjuster.get(path_of(bill)).body == bill.body }
    voided = supervisor.post("{path_of(first)}/void", reasons)
    expect (voided.json_at("total"), voided.json_at("balance")) == ("375.00", "0.00")
    expect outcome(send_repayment(adjuster, path_of(first), "1", "A")) == "409 bill_void"
    expect outcome(supervisor.post("{path_of(first)}/void", reasons)) == "409 bill_void"

    third = office.bill()
    expect amounts(third) == "250.00 75.00 75.00 60.00"
    expect third.json_at("total") == "460.00"
  })
}

test "a cap that's lowered past what's been billed leaves lines of 0, and only for its operator" {
  with_server(() => {
    office = set_up_office()
    _ = office.paid_claim(1, 75)
    expect amounts(office.bill()) == "75.00"
    office.set_cap(each(0, 74, 75))
    _ = office.paid_claim(2, 60)
    _ = office.paid_claim(3, 60, operator: "birch")
    expect amounts(office.bill()) == "0.00"
    expect amounts(office.bill("birch")) == "60.00"
  })
}
