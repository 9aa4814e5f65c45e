import tasks
import server/scenarios { kill, start }
import /src/replies { column, outcome }
import /src/scenes {
  County, denial_by_logs, drive, eastbound_log, file_claim, fixes_json, parked_log, reasons,
  record_no_truck, redraw_oak_road, set_up_county, set_up_one_truck, sign_up, true_log, upload_log,
  with_server,
}
import /src/tracking/geo { Position }
import /src/tracking/logs { Fix }
import /src/tracking/sketch { fix }

with scenarios

test "each side of the road has its own likely truck" {
  with_server(() => {
    (county, ann) = (set_up_county(), sign_up("ann"))
    drive(county.acme, "acme-1", 10)
    drive(county.garage, "garage-1", -10)
    (south, north) = (file_claim(ann, "oak-12"), file_claim(ann, "oak-13"))

    for (path, heading, likely) in [(south, "east", "acme-1"), (north, "west", "garage-1")] {
      found = county.dispatcher.get("{path}/evidence")
      expect found.text_at("near_side.heading") == heading
      expect found.text_at("trucks.0.truck") == likely
        and found.text_at("trucks.0.verdict") == "likely"
      expect found.text_at("trucks.1.verdict") == "far_side"
    }

    expect county.adjuster.get("{north}/evidence/garage-1").json_at("passes.0")
      == `{"from":"2027-02-01T08:01:40.000Z","to":"2027-02-01T08:02:00.000Z","direction":"backward","heading":"west","side":"right","blade":"down"}`
  })
}

test "likely trucks go by their passes with the blade down, and then by their nearest fix" {
  with_server(() => {
    county = set_up_one_truck()
    redraw_oak_road(county)
    for truck in ["acme-2", "acme-3", "acme-4"] {
      expect county.admin.put("/trucks/{truck}", `{"operator":"acme"}`).status() == 200
    }

    upload_log(county.acme, "acme-1", true_log)
    upload_log(county.acme, "acme-2", [fix(0, -100, 0), fix(30, 100, 0)])
    upload_log(county.acme, "acme-3", true_log + [fix(1_800, -150, 0), fix(1_830, 150, 0)])
    no_blade = fixes_json([fix(0, -50, 0), fix(30, 50, 0)]).replace(`,"blade":"down"`, "")
    expect county.acme.post("/trucks/acme-4/log", "\{\"fixes\":{no_blade}}").status() == 204

    fleet = county.dispatcher.get("{file_claim(sign_up("ann"), until: 3_600)}/evidence")
    expect column(fleet, "trucks", "verdict") == ["likely", "likely", "likely", "likely"]
    expect column(fleet, "trucks", "truck") == ["acme-3", "acme-2", "acme-1", "acme-4"]
    expect column(fleet, "trucks", "blade_down_passes") == ["2", "1", "1", "0"]
    expect column(fleet, "trucks", "nearest_meters") == ["150", "100", "150", "50"]
  })
}

test "a truck with no log stays in doubt until a dispatcher sends its log" {
  with_server(() => {
    county = set_up_county()
    path = "{file_claim(sign_up("ann"))}/evidence/acme-1"
    expect county.dispatcher.get(path).text_at("verdict") == "unknown"
    drive(county.dispatcher, "acme-1", 10, north: 5000)
    expect county.dispatcher.get(path).text_at("verdict") == "elsewhere"
  })
}

test "a truck is left out only if it had been retired, and has no log" {
  with_server(() => {
    county = set_up_county()
    path = "{file_claim(sign_up("ann"))}/evidence"
    for (time, trucks) in [("08:00:01", 2), ("08:00:00", 1)] {
      retired =
        json.object().put("operator", "acme").put("retired_at", "2027-02-01T{time}Z").finish()
      expect county.admin.put("/trucks/acme-1", retired).status() == 200
      expect county.dispatcher.get(path).int_at("trucks.size") == trucks
    }

    drive(county.acme, "acme-1", 10)
    expect county.dispatcher.get(path).text_at("trucks.0.truck") == "acme-1"
  })
}

// Registers acme-2 as going into service at a time on the storm's first day, as in "08:10:00".
fn buy_truck(county: County, time: Str) {
  truck = json.object().put("operator", "acme").put("in_service_at", "2027-02-01T{time}Z")
  expect county.admin.put("/trucks/acme-2", truck.finish()).status() == 200
}

test "a truck that went into service after the period isn't a suspect" {
  with_server(() => {
    county = set_up_one_truck()
    upload_log(county.dispatcher, "acme-1", parked_log)
    buy_truck(county, "08:10:00")
    path = file_claim(sign_up("ann"), until: 600)

    expect not county.dispatcher.get("{path}/evidence").contains("acme-2")
    for refused in [
      county.dispatcher.post("{path}/confirm", witnessed.replace("acme-1", "acme-2")),
      county.dispatcher.get("{path}/evidence/acme-2"),
    ] {
      expect outcome(refused) == "409 truck_not_in_service"
    }

    record_no_truck(county.dispatcher, path)
    expect county.adjuster.post("{path}/deny", denial_by_logs).status() == 200
  })
}

test "a new truck is a suspect if it went into service before the period ended, or has a log" {
  with_server(() => {
    county = set_up_one_truck()
    path = "{file_claim(sign_up("ann"), until: 600)}/evidence/acme-2"
    buy_truck(county, "08:09:59")
    expect county.dispatcher.get(path).text_at("verdict") == "unknown"

    buy_truck(county, "08:10:00")
    upload_log(county.acme, "acme-2", eastbound_log)
    expect county.dispatcher.get(path).text_at("verdict") == "likely"
  })
}

test "a fix just outside the period makes a new truck a suspect only if it belies the register" {
  (time, status) = each((-1, 200), (659, 200), (660, 409))
  with_server(() => {
    county = set_up_one_truck()
    buy_truck(county, "08:11:00")
    upload_log(county.acme, "acme-2", [fix(time, -8_000, 0)])
    path = file_claim(sign_up("ann"), until: 600)
    expect county.dispatcher.get("{path}/evidence/acme-2").status() == status
  })
}

test "a claim's evidence is closed to its resident, even one who works for the county" {
  with_server(() => {
    county = set_up_county()
    for resident in [sign_up("ann"), county.dispatcher] {
      path = file_claim(resident)
      expect resident.get("{path}/evidence").status() == 403
      expect resident.get("{path}/evidence/acme-1").status() == 403
    }
  })
}

// Both routes give acme-1 these verdicts.
fn expect_verdict(county: County, path: Str, verdict: Str, with_late_fixes: Str? = none) {
  for (route, place) in [("evidence", "trucks.0."), ("evidence/acme-1", "")] {
    found = county.dispatcher.get("{path}/{route}")
    expect found.text_at("{place}verdict") == verdict
    if with_late_fixes is some(weaker) {
      expect found.text_at("{place}with_late_fixes") == weaker
    } else {
      expect not found.contains("with_late_fixes")
    }
  }
}

const witnessed = `{"truck":"acme-1","direction":"forward","note":"A neighbor saw it."}`

test "an operator can't clear its truck by a log that it sends after the claim is filed" {
  with_server(() => {
    county = set_up_one_truck()
    path = file_claim(sign_up("ann"), until: 600)
    upload_log(county.acme, "acme-1", parked_log)
    expect_verdict(county, path, "unknown", with_late_fixes: "elsewhere")
    expect county.dispatcher.get("{path}/evidence/acme-1").json_at("gaps")
      == `[{"from":"2027-02-01T08:00:00.000Z","to":"2027-02-01T08:10:00.000Z","kind":"silent"}]`
    expect not county.dispatcher.get("{path}/evidence").contains("nearest_meters")

    record_no_truck(county.dispatcher, path)
    refused = county.adjuster.post("{path}/deny", denial_by_logs)
    expect outcome(refused) == "409 not_ruled_out"
    expect county.dispatcher.post("{path}/confirm", witnessed).status() == 200
  })
}

test "a dispatcher vouches for a late log by sending it again" {
  with_server(() => {
    county = set_up_one_truck()
    path = file_claim(sign_up("ann"), until: 600)
    for sender in [county.acme, county.dispatcher, county.acme] {
      upload_log(sender, "acme-1", parked_log)
    }

    expect_verdict(county, path, "elsewhere")
    refused = county.dispatcher.post("{path}/confirm", witnessed)
    expect outcome(refused) == "409 truck_elsewhere"
    record_no_truck(county.dispatcher, path)
    expect county.adjuster.post("{path}/deny", denial_by_logs).status() == 200
  })
}

test "a log is late only for the claims that were filed before it, even after a restart" {
  with_server(() => {
    county = set_up_one_truck()
    first = file_claim(sign_up("ann"), until: 600)
    upload_log(county.acme, "acme-1", parked_log)
    later = file_claim(sign_up("bo"), until: 600)
    kill()
    start([])

    expect_verdict(county, first, "unknown", with_late_fixes: "elsewhere")
    expect_verdict(county, later, "elsewhere")
  })
}

test "a log that's sent as a claim is filed is late either whole or not at all" {
  with_server(() => {
    (county, ann) = (set_up_one_truck(), sign_up("ann"))
    _ = simulate(only: [], () => tasks.map_index(3, i => match i {
      0 => _ = file_claim(ann, until: 600)
      1 => upload_log(county.acme, "acme-1", parked_log)
      else => upload_log(county.dispatcher, "acme-1", parked_log[..6])
    }))

    // What the dispatcher sent is on time in any order.
    found =
      county.dispatcher.get("/claims/{ann.get("/claims").text_at("items.0.id")}/evidence/acme-1")
    expect found.body is `{"verdict":"elsewhere","passes":[],"gaps":[]}`
      | `{"verdict":"unknown","passes":[],"gaps":[{"from":"2027-02-01T08:05:00.000Z","to":"2027-02-01T08:10:00.000Z","kind":"silent"}],"with_late_fixes":"elsewhere"}`
  })
}

test "a late log still counts against its truck" {
  with_server(() => {
    county = set_up_one_truck()
    path = file_claim(sign_up("ann"), until: 600)
    upload_log(county.acme, "acme-1", eastbound_log)
    expect_verdict(county, path, "likely")
  })
}

test "an operator can't erase a pass by adding fixes after the claim is filed" {
  with_server(() => {
    county = set_up_one_truck()
    upload_log(county.acme, "acme-1", eastbound_log)
    path = file_claim(sign_up("ann"), until: 600)
    upload_log(county.acme, "acme-1", List.filled_by(5, i => fix(310 + i * 10, -8_000, 0)))

    expect_verdict(county, path, "likely", with_late_fixes: "unknown")
    found = county.dispatcher.get("{path}/evidence/acme-1")
    expect found.int_at("passes.size") == 1 and found.int_at("gaps.size") == 0
    expect found.text_at("passes.0.from") == "2027-02-01T08:05:00.000Z"
    expect found.text_at("passes.0.to") == "2027-02-01T08:06:00.000Z"
    expect county.dispatcher.get("{path}/evidence").int_at("trucks.0.blade_down_passes") == 1

    refused = county.dispatcher.post("{path}/no-truck", reasons)
    expect outcome(refused) == "409 truck_is_likely"
  })
}

// Acme-1 logs this before Ann files for the hour from 08:00, and a dispatcher finds no truck.
// Returns the claim's path.
fn file_after(county: County, log: [Fix]) -> Text {
  upload_log(county.acme, "acme-1", log)
  path = file_claim(sign_up("ann"), until: 3_600)
  record_no_truck(county.dispatcher, path)
  path
}

fn expect_gap_for_the_hour(county: County, path: Str) {
  expect_verdict(county, path, "unknown")
  found = county.dispatcher.get("{path}/evidence/acme-1")
  expect found.int_at("gaps.size") == 1
  expect found.text_at("gaps.0.from") == "2027-02-01T08:00:00.000Z"
  expect found.text_at("gaps.0.to") == "2027-02-01T09:00:00.000Z"
  expect county.adjuster.post("{path}/deny", denial_by_logs).text_at("error") == "not_ruled_out"
  expect county.dispatcher.post("{path}/confirm", witnessed).status() == 200
}

test "a receiver that logs 0, 0 all hour doesn't clear its truck" {
  lost =
    List.filled_by(361, i => Fix { ..fix(i * 10, 0, 0), position: Position { lat: 0, lon: 0 } })
  on_road = if each(false, true) { [fix(-10, -900, 0), fix(3_610, 900, 0)] } else { List<Fix>() }
  with_server(() => {
    county = set_up_one_truck()
    expect_gap_for_the_hour(county, file_after(county, lost + on_road))
  })
}

// One position, 900 m west of the mailbox, from 07:59:50 to 11:00:00.
const repeats = List.filled_by(1_082, i => fix(i * 10 - 10, -900, 0))

test "a receiver that repeats a position and then jumps doesn't clear its truck" {
  with_server(() => {
    county = set_up_one_truck()
    expect_gap_for_the_hour(county, file_after(county, repeats + [fix(10_810, 900, 0)]))
  })
}

test "a truck that repeats a position and then drives off, or logs no more, was parked" {
  next: List<Fix> = if each(false, true) { [fix(10_810, -800, 0)] } else { [] }
  with_server(() => {
    county = set_up_one_truck()
    path = file_after(county, repeats + next)
    expect_verdict(county, path, "elsewhere")
    expect county.adjuster.post("{path}/deny", denial_by_logs).status() == 200
  })
}

test "a jump that a dispatcher sends after the claim still shows that a receiver was stuck" {
  with_server(() => {
    county = set_up_one_truck()
    redraw_oak_road(county)
    path = file_after(county, repeats)
    expect_verdict(county, path, "elsewhere")

    upload_log(county.dispatcher, "acme-1", [fix(10_810, 900, 0)])
    expect_gap_for_the_hour(county, path)
    expect county.dispatcher.get("{path}/evidence/acme-1").text_at("gaps.0.kind") == "lost"
  })
}

test "a jump shows that a receiver was stuck only if it comes by a day after the period's end" {
  (delay, verdict) = each((0us, "unknown"), (1us, "elsewhere"))
  jumped = fix(90_000, 900, 0)
  log = repeats + [fix(89_990, -900, 0), Fix { ..jumped, at: jumped.at + delay }]
  with_server(() => {
    county = set_up_one_truck()
    expect_verdict(county, file_after(county, log), verdict)
  })
}

test "late fixes can't smooth over the jump that shows a receiver was stuck" {
  // The first ends the run just after the period, and the second just before the jump.
  late = each(fix(4_195, -901, 0), fix(10_801, -901, 0))
  with_server(() => {
    county = set_up_one_truck()
    path = file_after(county, repeats + [fix(10_810, 900, 0)])
    upload_log(county.acme, "acme-1", [late])
    expect_verdict(county, path, "unknown", with_late_fixes: "elsewhere")
  })
}
