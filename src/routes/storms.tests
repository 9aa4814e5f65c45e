import server/scenarios { kill, start }
import /src/scenes { hire, sign_up, storm_body, with_server }

with scenarios

test "a dispatcher declares storms, which can touch but not overlap" {
  with_server(() => {
    (dana, ann) = (hire("dana", `{"job":"dispatcher"}`), sign_up("ann"))
    expect ann.put("/storms/a", storm_body("02-01", "02-03")).status() == 403
    expect dana.put("/storms/a", storm_body("02-01", "02-03")).status() == 200
    expect dana.put("/storms/a", storm_body("02-01", "02-04")).status() == 200
    for (from, to) in [("02-03", "02-05"), ("02-02", "02-03"), ("01-30", "02-09")] {
      expect dana.put("/storms/b", storm_body(from, to)).text_at("error") == "storms_overlap"
    }

    expect dana.put("/storms/b", storm_body("02-04", "02-05")).status() == 200
    expect ann.get("/storms").text_at("items.0.id") == "b"
  })
}

test "a storm ends after it starts, and within 31 days" {
  with_server(() => {
    dana = hire("dana", `{"job":"dispatcher"}`)
    expect dana.put("/storms/a", storm_body("02-01", "02-01")).status() == 400
    expect dana.put("/storms/a", storm_body("01-01", "02-02")).status() == 400
    expect dana.put("/storms/a", storm_body("01-01", "02-01")).status() == 200
  })
}

test "a period of under a millisecond can be read back after a restart" {
  with_server(() => {
    dana = hire("dana", `{"job":"dispatcher"}`)
    period = `{"from":"2027-02-01T00:00:00.000100Z","to":"2027-02-01T00:00:00.000200Z"}`
    expect dana.put("/storms/a", `{"name":"Brief","period":` + period + "}").status() == 200
    kill()
    start([])
    expect dana.get("/storms").int_at("items.size") == 1
  })
}
