import json
import server/scenarios { anonymous }
import /src/billing_scenes { set_up_office }
import /src/scenes { log_in, sign_up, with_server }

with scenarios

const acme = `{"name":"Acme Plowing","kind":"contractor"}`

test "only the admin registers an operator" {
  with_server(() => {
    expect anonymous().put("/operators/acme", acme).status() == 401
    expect sign_up("ann").put("/operators/acme", acme).status() == 403
    expect log_in("admin").put("/operators/acme", acme).text_at("kind") == "contractor"
  })
}

test "a truck belongs to one registered operator for good" {
  with_server(() => {
    admin = log_in("admin")
    expect admin.put("/trucks/t1", `{"operator":"acme"}`).status() == 400
    for id in ["acme", "zenith"] { expect admin.put("/operators/{id}", acme).status() == 200 }
    expect admin.put("/trucks/t1", `{"operator":"acme"}`).status() == 200
    expect admin.put("/trucks/t1", `{"operator":"zenith"}`).text_at("error") == "other_operator"

    retired = `{"operator":"acme","retired_at":"2027-01-01T00:00:00Z"}`
    expect admin.put("/trucks/t1", retired).status() == 200
    expect admin.get("/trucks").text_at("items.0.retired_at") == "2027-01-01T00:00:00.000Z"
  })
}

test "a truck goes into service before it's retired" {
  with_server(() => {
    admin = log_in("admin")
    expect admin.put("/operators/acme", acme).status() == 200
    for (day, status) in [("01", 200), ("02", 400), ("03", 400)] {
      truck = json.object()
        .put("operator", "acme")
        .put("in_service_at", "2027-01-{day}T00:00:00Z")
        .put("retired_at", "2027-01-02T00:00:00Z")
      expect admin.put("/trucks/t1", truck.finish()).status() == status
    }

    expect admin.get("/trucks").text_at("items.0.in_service_at") == "2027-01-01T00:00:00.000Z"
  })
}

test "the fleet is listed in pages, and not to residents" {
  with_server(() => {
    admin = log_in("admin")
    for id in ["acme", "zenith"] { expect admin.put("/operators/{id}", acme).status() == 200 }
    cursor = admin.get("/operators?limit=1").text_at("next")
    expect admin.get("/operators?cursor={cursor}").text_at("items.0.id") == "zenith"

    ann = sign_up("ann")
    for path in ["/operators", "/trucks"] { expect ann.get(path).status() == 403 }
  })
}

test "an operator's cap is hidden from other operators" {
  with_server(() => {
    office = set_up_office()
    county = office.county
    office.set_cap(each(300, 2_000_000))
    for member in [county.admin, county.dispatcher, county.adjuster, county.acme] {
      expect member.get("/operators").json_at("items.0").contains("storm_cap")
    }

    for member in [office.birch, county.garage] {
      expect member.get("/operators").json_at("items.0")
        == `{"id":"acme","name":"acme","kind":"contractor"}`
    }

    negative = `{"name":"acme","kind":"contractor","storm_cap":-0.01}`
    expect county.admin.put("/operators/acme", negative).status() == 400
    expect county.admin.put("/operators/acme", acme).status() == 200
    expect not county.admin.get("/operators").contains("storm_cap")
  })
}
