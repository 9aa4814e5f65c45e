import server/scenarios
import /src/scenes { drive, file_claim, set_up_county, sign_up, with_server }

with scenarios

test "each side of the road has its own likely truck" {
  with_server(() => {
    (county, ann) = (set_up_county(), sign_up("ann"))
    drive(county.acme, "acme-1", 10)
    drive(county.garage, "garage-1", -10)
    (south, north) = (file_claim(ann, "oak-12"), file_claim(ann, "oak-13"))

    for (path, heading, likely) in [(south, "east", "acme-1"), (north, "west", "garage-1")] {
      found = county.dispatcher.get("{path}/evidence")
      expect found.text_at("near_side.heading") == heading
      expect found.text_at("trucks.0.truck") == likely
        and found.text_at("trucks.0.verdict") == "likely"
      expect found.text_at("trucks.1.verdict") == "far_side"
    }

    expect county.adjuster.get("{north}/evidence/garage-1").json_at("passes.0")
      == `{"from":"2027-02-01T08:01:40.000Z","to":"2027-02-01T08:02:00.000Z","direction":"backward","heading":"west","side":"right","blade":"down"}`
  })
}

test "a truck with no log stays in doubt until its log comes" {
  with_server(() => {
    county = set_up_county()
    path = "{file_claim(sign_up("ann"))}/evidence/acme-1"
    expect county.dispatcher.get(path).text_at("verdict") == "unknown"
    drive(county.acme, "acme-1", 10, north: 5000)
    expect county.dispatcher.get(path).text_at("verdict") == "elsewhere"
  })
}

test "a truck is left out only if it had been retired, and has no log" {
  with_server(() => {
    county = set_up_county()
    path = "{file_claim(sign_up("ann"))}/evidence"
    for (time, trucks) in [("08:00:01", 2), ("08:00:00", 1)] {
      retired =
        json.object().put("operator", "acme").put("retired_at", "2027-02-01T{time}Z").finish()
      expect county.admin.put("/trucks/acme-1", retired).status() == 200
      expect county.dispatcher.get(path).int_at("trucks.size") == trucks
    }

    drive(county.acme, "acme-1", 10)
    expect county.dispatcher.get(path).text_at("trucks.0.truck") == "acme-1"
  })
}

test "a claim's evidence is closed to its resident, even one who works for the county" {
  with_server(() => {
    county = set_up_county()
    for resident in [sign_up("ann"), county.dispatcher] {
      path = file_claim(resident)
      expect resident.get("{path}/evidence").status() == 403
      expect resident.get("{path}/evidence/acme-1").status() == 403
    }
  })
}
