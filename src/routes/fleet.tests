import server/scenarios { anonymous }
import /src/scenes { log_in, sign_up, with_server }

with scenarios

const acme = `{"name":"Acme Plowing","kind":"contractor"}`

test "only the admin registers an operator" {
  with_server(() => {
    expect anonymous().put("/operators/acme", acme).status() == 401
    expect sign_up("ann").put("/operators/acme", acme).status() == 403
    expect log_in("admin").put("/operators/acme", acme).text_at("kind") == "contractor"
  })
}
