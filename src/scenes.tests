// Helpers for the tests that run the real server on a simulated network, disk and clock.
import json
import server/scenarios { TestClient, anonymous, as_user }
import ./main

pub fn with_server(scene: fn()) {
  scenarios.run(main.main, settings: ["ADMIN_NAME=admin", "ADMIN_PASSWORD=admin password"], scene)
}

pub fn sign_up(name: Str) -> TestClient {
  as_user(name).with_login(anonymous().post("/join", "name={name}&password={name}+password", :form))
}

pub fn log_in(name: Str) -> TestClient {
  as_user(name)
    .with_login(anonymous().post("/login", "name={name}&password={name}+password", :form))
}

pub fn hire(name: Str, job: Str) -> TestClient {
  member = sign_up(name)
  id = member.get("/me").text_at("id")
  expect log_in("admin").put("/staff/{id}", job).status() == 200
  member
}

// A storm from one day of 2027 to another, each written as in "02-01".
pub fn storm_body(from: Str, to: Str) -> Text {
  period = json.object().put("from", "2027-{from}T00:00:00Z").put("to", "2027-{to}T00:00:00Z")
  json.object().put("name", "A storm").object("period", period).finish()
}

// Someone for each job. `acme` speaks for the contractor that runs the truck acme-1, and `garage`
// for the county garage that runs garage-1.
pub data County {
  admin: TestClient,
  dispatcher: TestClient,
  adjuster: TestClient,
  supervisor: TestClient,
  acme: TestClient,
  garage: TestClient,
}

pub fn set_up_county() -> County {
  admin = log_in("admin")
  for (id, kind) in [("acme", "contractor"), ("garage", "county_garage")] {
    operator = json.object().put("name", id).put("kind", kind).finish()
    expect admin.put("/operators/{id}", operator).status() == 200
    expect admin.put("/trucks/{id}-1", json.object().put("operator", id).finish()).status() == 200
  }

  County {
    admin,
    dispatcher: hire("dana", `{"job":"dispatcher"}`),
    adjuster: hire("ada", `{"job":"adjuster"}`),
    supervisor: hire("sue", `{"job":"supervisor"}`),
    acme: hire("al", `{"job":"operator","operator":"acme"}`),
    garage: hire("gus", `{"job":"operator","operator":"garage"}`),
  }
}
