import server/scenarios
import /src/scenes { log_in, sign_up, with_server }

with scenarios

fn oak(points: Str) -> Text {
  `{"roads":[{"id":"oak","name":"Oak Road","points":` + points + "}]}"
}

test "the admin loads roads, which any member can read" {
  with_server(() => {
    (admin, ann) = (log_in("admin"), sign_up("ann"))
    body = oak(`[{"lat":45,"lon":-93},{"lat":45,"lon":-92.99}]`)
    expect ann.post("/roads", body).status() == 403
    expect admin.post("/roads", body).int_at("saved") == 1
    expect ann.get("/roads/oak").json_at("points.1") == `{"lat":45,"lon":-92.99}`

    expect admin.post("/roads", oak(`[{"lat":45,"lon":-93}]`)).status() == 400
    expect admin.post("/roads", oak(`[{"lat":45,"lon":-93},{"lat":91,"lon":0}]`)).status() == 400
  })
}
