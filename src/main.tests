// Tests of the whole server: crashes, every route as every kind of caller, and generated requests.
import json
import tasks
import server/access_test { Customer }
import server/request_search
import server/scenarios { Reply, TestClient }
import ./billing_scenes { path_of, send_repayment, send_reversal, set_up_office }
import ./replies { column }
import ./scenes {
  County, drive, file_against_acme, file_claim, load_property, log_in, reasons, record_no_truck,
  repair, report_body, send_correction, set_up_county, sign_up, with_server,
}
import ./tracking/roads { Site }
import ./tracking/sketch { at }

with scenarios

fn pay(county: County, path: Str) -> Reply {
  county.adjuster.with_header("idempotency-key", path).post("{path}/pay", repair)
}

// This runs many times, each with a different crash, power loss or disk fault.
test "whatever fails, a payment that was acknowledged is kept, and retries pay an object once" {
  set_time_limit(5m)
  with_server(() => {
    county = set_up_county()
    paths = ["ann", "bo"].map(name => file_claim(sign_up(name)))
    for path in paths { record_no_truck(county.dispatcher, path) }

    replies = simulate(() => tasks.map_index(2, i => pay(county, paths[i])))

    retries = paths.map(path => pay(county, path).status())
    expect retries.sorted() == [200, 409]
    for i, path in paths {
      if replies[i].end is :status(200) { expect retries[i] == 200 }
      is_paid = retries[i] == 200
      expect county.adjuster.get(path).text_at("outcome.status")
        == if is_paid { "paid" } else { "pending" }
      expect county.adjuster.get("{path}/history").int_at("items.size")
        == if is_paid { 2 } else { 1 }
    }
  })
}

test "whatever fails, a bill that was acknowledged is kept whole, and retries bill a claim once" {
  set_time_limit(5m)
  with_server(() => {
    office = set_up_office()
    adjuster = office.county.adjuster
    paths = [office.paid_claim(1, 75), office.paid_claim(2, 60)]
    senders = ["first", "second"].map(key => adjuster.with_header("idempotency-key", key))
    replies = simulate(() => tasks.map_index(2, i => senders[i].post("/operators/acme/bills", "")))

    retries = senders.map(sender => sender.post("/operators/acme/bills", ""))
    expect retries.map(retry => retry.status()).sorted() == [201, 409]
    for i, reply in replies {
      if reply.end is :status(201) { expect retries[i].body == reply.body }
    }

    expect column(adjuster.get("/bills"), "items", "total") == ["135.00"]
    for path in paths {
      expect column(adjuster.get("{path}/history"), "items", "step")
        == ["confirmed", "accepted", "paid", "billed"]
    }
  })
}

test "a neighbor can't tell that Ann has filed a claim, or been paid" {
  with_server(() => {
    (county, ann, bo) = (set_up_county(), sign_up("ann"), sign_up("bo"))
    path = file_against_acme(county, ann)
    expect county.acme.post("{path}/accept", "").status() == 200
    expect pay(county, path).status() == 200

    for rest in ["", "/history", "/evidence", "/evidence/acme-1"] {
      expect bo.get("{path}{rest}").body == bo.get("/claims/none{rest}").body
    }

    expect bo.post("/claims", report_body()).status() == 201
  })
}

fn with_county(scene: fn()) {
  with_server(() => {
    admin = set_up_county().admin
    site = Site { road: "oak", location: at(0, -5) }
    for house, _ in access_test.names {
      load_property(admin, "oak-{house}", "{house} Oak Road", site)
    }

    scene()
  })
}

// A resident with claims at several stages, and the staff who have worked on them.
fn set_up_resident(name: Str) -> Customer {
  same = json.object().put("old_password", "{name} password").put("new_password", "{name} password")
  expect sign_up(name).post("/password", same.finish()).status() == 200
  (resident, spare) = (log_in(name), log_in(name))
  (admin, dispatcher, adjuster) = (log_in("admin"), log_in("dana"), log_in("ada"))
  (supervisor, operator) = (log_in("sue"), log_in("al"))
  drive(operator, "acme-1", 10)
  for (minute, blade) in [(1, "up"), (2, "unknown")] {
    fix = json.object()
      .put("at", "2027-02-02T00:0{minute}:00Z")
      .put("lat", 45)
      .put("lon", -93)
      .put("blade", blade)
    expect operator.post("/trucks/acme-1/log", "\{\"fixes\":[{fix.finish()}]}").status() == 204
  }

  day = "from=2027-02-01T00:00:00Z&to=2027-02-02T00:00:00Z"
  expect operator.get("/trucks/acme-1/log?{day}").status() == 200

  confirm = `{"truck":"acme-1"}`
  deny = `{"reason":"not_eligible","note":"It isn't theirs."}`
  for steps in [
    [
      (dispatcher, "confirm", confirm),
      (operator, "contest", reasons),
      (supervisor, "uphold", reasons),
      (adjuster, "deny", deny),
    ],
    [
      (dispatcher, "confirm", confirm),
      (operator, "contest", reasons),
      (supervisor, "release", reasons),
      (resident, "withdraw", ""),
    ],
  ] {
    path = file_claim(resident, "oak-12", "fence", payee: name)
    for (person, step, body) in steps { expect person.post("{path}/{step}", body).status() == 200 }
  }

  unnamed = file_claim(resident, "oak-13", "mailbox", payee: name)
  correction = `{"site":{"road":"oak","location":{"lat":45.0001,"lon":-93}},"note":"I looked."}`
  expect dispatcher.post("{unnamed}/site", correction).status() == 200
  record_no_truck(dispatcher, unnamed)

  // The first resident gets it.
  asked = file_claim(resident, "oak-12", "mailbox", payee: name)
  expect dispatcher.post("{asked}/confirm", confirm).status() == 200

  // This is for a house of the resident's own, since an object is paid for only once.
  house = access_test.names.find_where(each => each == name) else panic("it's a customer's name")
  owed = file_claim(resident, "oak-{house}", "mailbox", payee: name)
  expect dispatcher.post("{owed}/confirm", confirm).status() == 200
  expect operator.post("{owed}/accept", "").status() == 200
  expect adjuster.post("{owed}/pay", repair).status() == 200
  take_each_billing_step(admin, adjuster, supervisor)

  // This payment moves to that house, which frees the fence at 13 for the next resident.
  slip = file_claim(resident, "oak-13", "fence", payee: name)
  record_no_truck(dispatcher, slip)
  expect adjuster.post("{slip}/pay", `{"repair_cost":95,"fence_feet":8}`).status() == 200
  expect send_correction(dispatcher, slip, "oak-{house}").status() == 200

  Customer {
    people: [resident],
    staff: [dispatcher, adjuster, supervisor, operator, admin],
    staff_only: [
      "/staff/*",
      "/operators/*",
      "/trucks/*",
      "/queue",
      "/bills/*",
      "/costs",
      "/storms/:id/*",
      "POST /roads",
      "POST /properties",
      "PUT /schedules/*",
      "/claims/:id/* except /claims/:id /claims/:id/withdraw",
    ],
    leavers: [(spare, spare.new_request("POST", "/logout", ""))],
  }
}

fn take_each_billing_step(admin: TestClient, adjuster: TestClient, supervisor: TestClient) {
  terms = `{"name":"acme","kind":"contractor","storm_cap":100}`
  expect admin.put("/operators/acme", terms).status() == 200

  bill = path_of(adjuster.post("/operators/acme/bills", ""))
  expect send_repayment(adjuster, bill, "10", "A").status() == 200
  expect send_reversal(supervisor, bill, "A").status() == 200
  expect supervisor.post("{bill}/void", reasons).status() == 200
  expect adjuster.post("/operators/acme/bills", "").status() == 201
}

test "each route keeps residents apart, and out of the staff's work" {
  set_time_limit(10m)

  // A payee's name is only text, so a resident may type one that another has used.
  access_test.run(with_county, set_up_resident, [:shared_input("POST /claims", "name")])
}

// A search takes about a minute, so all 128 seeds would take over half an hour on four cores.
// slow/search.sh runs the other 64, by changing the next line.
type SearchSeed = request_search.Seed where it < 64

// This fails if a request breaks a rule in src/rules/, causes a panic or gets a 500.
test "no sequence of requests breaks a rule" (seed: SearchSeed) {
  set_time_limit(10m)
  request_search.run(with_county, seed, set_up_resident)
}
