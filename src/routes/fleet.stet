// The register of operators.
import server/http { Request, Response, Staff }
import server/verbs { Verbs }
import /src/fleet { Operator }
import /src/state { database }
import /src/text { Label }

pub fn add_routes(edit router: http.Router<Text>) {
  // allow(mass-assignment): the admin sets every field of a register's rows.
  router.write("PUT /operators/:id", put_operator)
}

fn put_operator(admin: Staff<Text>, request: Request, id: Label, operator: Operator) -> Response {
  database.write(request, admin, (state, _) => {
    state.operators.put(id, operator)
    http.json_of(200, operator)
  })
}
