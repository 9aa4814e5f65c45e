import server/scenarios
import /src/scenes { sign_up, with_server }

test "a new password needs the old one, and ends the old sessions" with scenarios {
  with_server(() => {
    ann = sign_up("ann")
    change = `{"old_password":"ann password","new_password":"a better one"}`
    expect ann.post("/password", change.replace("ann", "bo")).status() == 403
    changed = ann.post("/password", change)
    expect ann.get("/me").status() == 401
    expect scenarios.as_user("ann").with_login(changed).get("/me").status() == 200
  })
}
