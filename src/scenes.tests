// Helpers for the tests that run the real server on a simulated network, disk and clock.
import json
import server/scenarios { Reply, TestClient, anonymous, as_user }
import ./main
import ./tracking/logs { Fix }
import ./tracking/roads { Site }
import ./tracking/sketch { at, fix, road, second }

pub const admin_settings: [Str] = ["ADMIN_NAME=admin", "ADMIN_PASSWORD=admin password"]

pub fn with_server(scene: fn()) { scenarios.run(main.main, settings: admin_settings, scene) }

pub fn sign_up(name: Str) -> TestClient {
  as_user(name).with_login(anonymous().post("/join", "name={name}&password={name}+password", :form))
}

pub fn log_in(name: Str) -> TestClient {
  as_user(name)
    .with_login(anonymous().post("/login", "name={name}&password={name}+password", :form))
}

pub fn hire(name: Str, job: Str) -> TestClient {
  member = sign_up(name)
  id = member.get("/me").text_at("id")
  expect log_in("admin").put("/staff/{id}", job).status() == 200
  member
}

// A storm from one day of 2027 to another, each written as in "02-01".
pub fn storm_body(from: Str, to: Str) -> Text {
  period = json.object().put("from", "2027-{from}T00:00:00Z").put("to", "2027-{to}T00:00:00Z")
  json.object().put("name", "A storm").object("period", period).finish()
}

// Someone for each job. `acme` speaks for the contractor that runs the truck acme-1, and `garage`
// for the county garage that runs garage-1.
pub data County {
  admin: TestClient,
  dispatcher: TestClient,
  adjuster: TestClient,
  supervisor: TestClient,
  acme: TestClient,
  garage: TestClient,
}

pub fn set_up_county(
  trucks: [Str] = ["acme-1", "garage-1"],
  schedule_from: Str = "2026-10-01",
) -> County {
  admin = log_in("admin")
  for (id, kind) in [("acme", "contractor"), ("garage", "county_garage")] {
    operator = json.object().put("name", id).put("kind", kind).finish()
    expect admin.put("/operators/{id}", operator).status() == 200
  }

  for id in trucks {
    truck = json.object().put("operator", id.cut('-').0).finish()
    expect admin.put("/trucks/{id}", truck).status() == 200
  }

  dispatcher = hire("dana", `{"job":"dispatcher"}`)
  expect dispatcher.put("/storms/feb-1", storm_body("02-01", "02-03")).status() == 200
  expect admin.put("/schedules/{schedule_from}", usual_schedule).status() == 200
  load_map(admin)
  County {
    admin,
    dispatcher,
    adjuster: hire("ada", `{"job":"adjuster"}`),
    supervisor: hire("sue", `{"job":"supervisor"}`),
    acme: hire("al", `{"job":"operator","operator":"acme"}`),
    garage: hire("gus", `{"job":"operator","operator":"garage"}`),
  }
}

// A county whose only truck is acme-1, with number 12's mailbox 6 meters from the road.
pub fn set_up_one_truck() -> County {
  county = set_up_county(["acme-1"])
  load_property(county.admin, "oak-12", "12 Oak Road", Site { road: "oak", location: at(0, -6) })
  county
}

// Draws Oak Road again, 2 km long and `north` meters from where it was at first.
pub fn redraw_oak_road(county: County, north: Int = 0) {
  load_road(county.admin, "oak", "Oak Road", [(-1_000, north), (1_000, north)])
}

// Oak Road runs east. Number 12 is on its south side, and 13 is across from it.
fn load_map(admin: TestClient) {
  load_road(admin, "oak", "Oak Road", [(-9000, 0), (9000, 0)])
  for (number, north) in [(12, -5), (13, 5)] {
    load_property(admin, "oak-{number}", "{number} Oak Road", Site {
      road: "oak",
      location: at(0, north),
    })
  }
}

pub fn load_road(admin: TestClient, id: Str, name: Str, points: [(Int, Int)]) {
  drawn = json.object().put("id", id).put("name", name).put("points", road(points).points)
  expect admin.post("/roads", "\{\"roads\":[{drawn.finish()}]}").status() == 200
}

pub fn load_property(admin: TestClient, id: Str, address: Str, site: Site) {
  property = json.object().put("id", id).put("address", address).put("site", site)
  expect admin.post("/properties", "\{\"properties\":[{property.finish()}]}").status() == 200
}

// The day of February 2027 that a storm begins on is in its id, as in "feb-9". The period begins at
// 08:00 on that day, and lasts `until` seconds.
pub fn report_body(
  property: Str = "oak-12",
  kind: Str = "mailbox",
  until: Int = 200,
  storm: Str = "feb-1",
  dollars: Int = 120,
  payee: Str = "Ann",
  contact: Str = "555-0100",
) -> Text {
  day = storm.trim_prefix("feb-").to_int() else panic("a storm's id has its day")
  to = second(until) + 24h * (day - 1)
  """
    \{"storm":"{storm}","property":"{property}","kind":"{kind}",
     "period":\{"from":"2027-02-{day.zero_pad(2)}T08:00:00Z","to":"{to}"},
     "description":"It's in the ditch.","amount_claimed":{dollars}.00,
     "payee":\{"name":"{payee}","contact":"{contact}"}}
    """
}

// Returns the new claim's path.
pub fn file_claim(
  resident: TestClient,
  property: Str = "oak-12",
  kind: Str = "mailbox",
  until: Int = 200,
  storm: Str = "feb-1",
  dollars: Int = 120,
  payee: Str = "Ann",
) -> Text {
  report = report_body(property, kind, until, storm, dollars, payee)
  "/claims/{resident.post("/claims", report).text_at("id")}"
}

pub fn record_no_truck(dispatcher: TestClient, path: Str) {
  expect dispatcher.post("{path}/no-truck", reasons).status() == 200
}

pub fn upload_log(uploader: TestClient, truck: Str, log: [Fix]) {
  expect send_log(uploader, truck, log).status() == 204
}

pub fn send_log(uploader: TestClient, truck: Str, log: [Fix]) -> Reply {
  uploader.post("/trucks/{truck}/log", "\{\"fixes\":{fixes_json(log)}}")
}

pub fn fixes_json(log: [Fix]) -> Text {
  fixes = log.map(entry => {
    json.object()
      .put("at", entry.at)
      .put("lat", entry.position.lat)
      .put("lon", entry.position.lon)
      .put("blade", entry.blade)
      .finish()
  })

  "[{fixes.join(",")}]"
}

// Uploads a fix for every 20 seconds of the reported period. The truck goes east at `speed` meters
// a second, with its blade down, and is level with number 12 after 110 seconds.
pub fn drive(uploader: TestClient, truck: Str, speed: Int, north: Int = 0) {
  upload_log(uploader, truck, List.filled_by(11, i => fix(i * 20, (i * 20 - 110) * speed, north)))
}

// Each has a fix every minute for ten minutes. One truck stays 8 km west of number 12, and the
// other plows past it after five and a half minutes.
pub const parked_log = List.filled_by(11, i => fix(i * 60, -8_000, 0))
pub const eastbound_log = List.filled_by(11, i => fix(i * 60, i * 600 - 3_300, 0))

// A truck plows east past number 12 in the first 30 seconds.
pub const true_log = [fix(0, -150, 0), fix(30, 150, 0)]

// Files a claim for number 12, and has the dispatcher confirm acme-1.
pub fn file_against_acme(county: County, resident: TestClient, kind: Str = "mailbox") -> Text {
  drive(county.acme, "acme-1", 10)
  path = file_claim(resident, kind: kind)
  expect county.dispatcher.post("{path}/confirm", `{"truck":"acme-1"}`).status() == 200
  path
}

pub fn verdict_of(county: County, path: Str, truck: Str) -> Text {
  county.dispatcher.get("{path}/evidence/{truck}").text_at("verdict")
}

pub const correction_note = "The digits were swapped."

pub fn send_correction(member: TestClient, path: Str, property: Str) -> Reply {
  body = json.object().put("property", property).put("note", correction_note)
  member.post("{path}/property", body.finish())
}

pub const reasons = `{"note":"I have my reasons."}`

pub const denial_by_logs = `{"reason":"ruled_out_by_logs","note":"No plow came near."}`

pub const usual_schedule = `{"mailbox_limit":75,"fence_per_foot":12.50,"fence_limit":600}`

pub const repair = `{"repair_cost":95}`
