// Helpers for the tests that run the real server on a simulated network, disk and clock.
import json
import server/scenarios { TestClient, anonymous, as_user }
import ./main

pub fn with_server(scene: fn()) {
  scenarios.run(main.main, settings: ["ADMIN_NAME=admin", "ADMIN_PASSWORD=admin password"], scene)
}

pub fn sign_up(name: Str) -> TestClient {
  as_user(name).with_login(anonymous().post("/join", "name={name}&password={name}+password", :form))
}

pub fn log_in(name: Str) -> TestClient {
  as_user(name)
    .with_login(anonymous().post("/login", "name={name}&password={name}+password", :form))
}

pub fn hire(name: Str, job: Str) -> TestClient {
  member = sign_up(name)
  id = member.get("/me").text_at("id")
  expect log_in("admin").put("/staff/{id}", job).status() == 200
  member
}

// A storm from one day of 2027 to another, each written as in "02-01".
pub fn storm_body(from: Str, to: Str) -> Text {
  period = json.object().put("from", "2027-{from}T00:00:00Z").put("to", "2027-{to}T00:00:00Z")
  json.object().put("name", "A storm").object("period", period).finish()
}
