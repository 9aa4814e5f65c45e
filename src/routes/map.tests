import json
import server/scenarios { Reply, TestClient }
import /src/scenes { log_in, sign_up, with_server }
import /src/tracking/roads { Site }
import /src/tracking/sketch { at }

with scenarios

fn oak(points: Str) -> Text {
  `{"roads":[{"id":"oak","name":"Oak Road","points":` + points + "}]}"
}

test "the admin loads roads, which any member can read" {
  with_server(() => {
    (admin, ann) = (log_in("admin"), sign_up("ann"))
    body = oak(`[{"lat":45,"lon":-93},{"lat":45,"lon":-92.99}]`)
    expect ann.post("/roads", body).status() == 403
    expect admin.post("/roads", body).int_at("saved") == 1
    expect ann.get("/roads/oak").json_at("points.1") == `{"lat":45,"lon":-92.99}`

    expect admin.post("/roads", oak(`[{"lat":45,"lon":-93}]`)).status() == 400
    expect admin.post("/roads", oak(`[{"lat":45,"lon":-93},{"lat":91,"lon":0}]`)).status() == 400
  })
}

// Each row has an id, an address and how far north of Oak Road it is.
fn load(admin: TestClient, rows: [(Str, Str, Int)]) -> Reply {
  properties = rows.map(((id, address, north)) => {
    site = Site { road: "oak", location: at(100, north) }
    SentProperty { id, property: format.Flat(Property { address, site }) }
  })

  admin.post("/properties", json.encode(SentProperties { properties }))
}

test "a property is beside a road, has its own address, and is found by the start of that" {
  with_server(() => {
    (admin, ann) = (log_in("admin"), sign_up("ann"))
    expect load(admin, [("p1", "12 Oak Rd", -5)]).text_at("error") == "unknown_road"
    expect admin.post("/roads", oak(`[{"lat":45,"lon":-93},{"lat":45,"lon":-92.99}]`)).status()
      == 200

    refused = load(admin, [("p1", "12 Oak Rd", -5), ("p2", "13 Oak Rd", 0)])
    expect refused.text_at("error") == "side_unclear"
    expect refused.text_at("field") == "properties[1].site"
    expect ann.get("/properties").int_at("items.size") == 0

    expect load(admin, [("p1", "12 Oak Rd", -5), ("p2", "13 Oak Rd", 5)]).int_at("saved") == 2
    expect load(admin, [("p3", "12 OAK RD.", -5)]).text_at("error") == "address_taken"
    found = ann.get("/properties?address=13+OAK")
    expect found.int_at("items.size") == 1 and found.text_at("items.0.id") == "p2"
  })
}

test "one house can't be registered twice, with and without the periods in its address" {
  with_server(() => {
    admin = log_in("admin")
    expect admin.post("/roads", oak(`[{"lat":45,"lon":-93},{"lat":45,"lon":-92.99}]`)).status()
      == 200
    expect load(admin, [("p1", "12 N.W. Oak Rd", -5)]).status() == 200

    refused = load(admin, [("p2", "12 NW Oak Rd", -5)])
    expect refused.status() == 409 and refused.text_at("error") == "address_taken"
    expect admin.get("/properties?address=12+nw+o").text_at("items.0.id") == "p1"
    expect load(admin, [("p1", "12 NW Oak Rd", -5)]).status() == 200
  })
}
