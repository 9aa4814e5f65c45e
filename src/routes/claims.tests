import server/scenarios { TestClient }
import /src/scenes { file_claim, report_body, set_up_county, sign_up, storm_body, with_server }

with scenarios

test "a claim is seen by its resident and county staff, and nobody else" {
  with_server(() => {
    (county, ann, bo) = (set_up_county(), sign_up("ann"), sign_up("bo"))
    path = file_claim(ann)
    expect ann.get(path).text_at("address") == "12 Oak Road"
    expect ann.get("/claims").int_at("items.size") == 1
    expect county.adjuster.get(path).text_at("payee.name") == "Ann"

    for outsider in [bo, county.acme, county.admin] {
      expect outsider.get(path).status() == 404
      expect outsider.get("/claims").int_at("items.size") == 0
    }
  })
}

fn file_with(resident: TestClient, usual: Str, instead: Str) -> scenarios.Reply {
  resident.post("/claims", report_body().replace(usual, instead))
}

test "a claim names a known storm and property, and a past period within the storm" {
  with_server(() => {
    (county, ann) = (set_up_county(), sign_up("ann"))
    expect file_with(ann, "feb-1", "feb-2").text_at("field") == "storm"
    expect file_with(ann, "oak-12", "oak-99").text_at("field") == "property"
    expect file_with(ann, "120.00", "-1").text_at("field") == "amount_claimed"
    expect file_with(ann, "02-01T08:00", "01-31T08:00").text_at("error") == "outside_storm"

    expect county.dispatcher.put("/storms/feb-1", storm_body("02-01", "03-03")).status() == 200
    expect file_with(ann, "02-01T08:03", "03-02T08:00").text_at("error") == "in_the_future"
  })
}

test "a resident has one claim at a time for each damage, and can withdraw it" {
  with_server(() => {
    (county, ann, bo) = (set_up_county(), sign_up("ann"), sign_up("bo"))
    path = file_claim(ann)
    expect ann.post("/claims", report_body()).text_at("error") == "already_filed"
    expect ann.post("/claims", report_body(kind: "fence")).status() == 201
    expect bo.post("/claims", report_body()).status() == 201

    expect bo.post("{path}/withdraw", "").status() == 404
    expect county.adjuster.post("{path}/withdraw", "").status() == 403
    expect ann.post("{path}/withdraw", "").text_at("outcome.status") == "withdrawn"
    expect ann.post("{path}/withdraw", "").text_at("error") == "closed"
    expect ann.post("/claims", report_body()).status() == 201
  })
}

test "a storm that has claims can grow but not shrink" {
  with_server(() => {
    county = set_up_county()
    _ = file_claim(sign_up("ann"))
    expect county.dispatcher.put("/storms/feb-1", storm_body("01-31", "02-04")).status() == 200
    moved = county.dispatcher.put("/storms/feb-1", storm_body("02-02", "02-04"))
    expect moved.text_at("error") == "storm_has_claims"
  })
}
