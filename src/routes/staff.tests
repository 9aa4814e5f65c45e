import server/scenarios
import /src/scenes { hire, log_in, sign_up, with_server }

with scenarios

test "the admin gives a member a job, and takes it away" {
  with_server(() => {
    (admin, dana) = (log_in("admin"), hire("dana", `{"job":"dispatcher"}`))
    id = dana.get("/me").text_at("id")
    expect dana.get("/me").text_at("job") == "dispatcher"
    expect admin.get("/staff").text_at("items.0.id") == id

    expect admin.put("/staff/{id}", `{"job":"resident"}`).status() == 200
    expect dana.get("/me").text_at("job") == "resident"
    expect admin.get("/staff").int_at("items.size") == 0
  })
}

test "a job needs the admin, a member and a registered operator" {
  with_server(() => {
    (admin, ann) = (log_in("admin"), sign_up("ann"))
    id = ann.get("/me").text_at("id")
    expect ann.put("/staff/{id}", `{"job":"adjuster"}`).status() == 403
    expect admin.put("/staff/nobody", `{"job":"adjuster"}`).status() == 404
    expect admin.put("/staff/{id}", `{"job":"operator","operator":"acme"}`).status() == 400
  })
}
