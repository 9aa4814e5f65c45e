import server/scenarios { TestClient }
import /src/billing_scenes { amounts, path_of, set_up_office }
import /src/replies { column, outcome }
import /src/scenes { hire, reasons, record_no_truck, with_server }

with scenarios

// The costs in one line, with each operator's billed, unbilled and absorbed dollars.
fn summary(member: TestClient, query: Str = "") -> Text {
  reply = member.get("/costs{query}")
  var parts = ["paid", "no_truck", "undecided"].map(field => "{field} {reply.json_at(field)}")
  for i, operator in column(reply, "operators", "operator") {
    share = ["billed", "unbilled", "absorbed"].map(field => reply.json_at("operators.{i}.{field}"))
    parts.push("{operator} {share.join("/")}")
  }

  parts.join(", ").replace(".00", "")
}

test "a payment is undecided until its dispute ends, and can then be billed" {
  with_server(() => {
    office = set_up_office()
    county = office.county
    (contested, no_truck, pending) = (office.file(1), office.file(2), office.file(3))
    office.ask(contested, "acme", "contest")
    record_no_truck(county.dispatcher, no_truck)
    office.ask(pending)
    for path in [contested, no_truck] { office.pay(path, 75) }
    _ = office.paid_claim(4, 75, operator: "garage")
    for id in ["acme", "garage"] { expect outcome(office.bill(id)) == "409 nothing_to_bill" }
    expect summary(county.adjuster) == "paid 225, no_truck 75, undecided 75, garage 0/0/75"

    expect county.supervisor.post("{contested}/uphold", reasons).status() == 200
    expect summary(county.adjuster)
      == "paid 225, no_truck 75, undecided 0, acme 0/75/0, garage 0/0/75"
    expect column(office.bill(), "lines", "claim") == [contested.trim_prefix("/claims/")]
  })
}

test "what a cap cuts from a live bill is absorbed" {
  with_server(() => {
    office = set_up_office()
    supervisor = office.county.supervisor
    office.set_cap(300)
    for house, (dollars, storm) in [(250, "feb-1"), (75, "feb-1"), (75, "feb-9"), (60, "feb-1")] {
      _ = office.paid_claim(house, dollars, storm)
    }

    query = "?storm=feb-1"
    expect summary(supervisor, query) == "paid 385, no_truck 0, undecided 0, acme 0/385/0"
    first = office.bill()
    expect summary(supervisor, query) == "paid 385, no_truck 0, undecided 0, acme 300/0/85"

    _ = office.paid_claim(4, 40)
    expect amounts(office.bill()) == "0.00"
    office.set_cap(400)
    expect supervisor.post("{path_of(first)}/void", reasons).status() == 200
    expect summary(supervisor, query) == "paid 425, no_truck 0, undecided 0, acme 0/385/40"
    expect office.bill().status() == 201
    expect summary(supervisor, query) == "paid 425, no_truck 0, undecided 0, acme 385/0/40"
    expect summary(supervisor) == "paid 500, no_truck 0, undecided 0, acme 460/0/40"
  })
}

test "a contractor that becomes a garage stays billed, and the rest of its claims are absorbed" {
  with_server(() => {
    office = set_up_office()
    _ = office.paid_claim(1, 75)
    expect office.bill().status() == 201
    _ = office.paid_claim(2, 60)
    garage = `{"name":"acme","kind":"county_garage"}`
    expect office.county.admin.put("/operators/acme", garage).status() == 200
    expect summary(office.county.dispatcher) == "paid 135, no_truck 0, undecided 0, acme 75/0/60"
  })
}

test "the costs leave out the caller's own claims" {
  with_server(() => {
    office = set_up_office()
    first = hire("abe", `{"job":"adjuster"}`)
    own = office.file(1, by: first)
    office.ask(own)
    office.pay(own, 75)
    expect summary(first) == "paid 0, no_truck 0, undecided 0"

    _ = office.paid_claim(2, 60)
    expect office.bill().status() == 201
    expect summary(first) == "paid 60, no_truck 0, undecided 0, acme 60/0/0"
    expect summary(office.county.adjuster) == "paid 135, no_truck 0, undecided 0, acme 135/0/0"
  })
}

test "only staff see the costs, and only of a storm that's been declared" {
  with_server(() => {
    office = set_up_office()
    for other in [office.birch, office.resident, office.county.admin] {
      for query in ["", "?storm=never"] { expect other.get("/costs{query}").status() == 403 }
    }

    expect office.county.adjuster.get("/costs?storm=never").status() == 404
    expect office.county.adjuster.get("/costs?storm=feb-9").body
      == `{"paid":0.00,"no_truck":0.00,"undecided":0.00,"operators":[]}`
  })
}
