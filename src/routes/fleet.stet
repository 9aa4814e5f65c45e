// The registers of operators and trucks.
import error
import server/http { Request, Response, SignedIn, Staff }
import server/verbs { Verbs }
import /src/access
import /src/fleet { Operator, Truck }
import /src/state { database }
import /src/text { Label }
import ./paging { Listed, Page, Wanted, listed }

pub fn add_routes(edit router: http.Router<Text>) {
  router.read("GET /operators", list_operators)
  router.read("GET /trucks", list_trucks)

  // allow(mass-assignment): the admin sets every field of a register's rows.
  router.write("PUT /operators/:id", put_operator)

  // allow(mass-assignment): as above.
  router.write("PUT /trucks/:id", put_truck)
}

fn list_operators(
  caller: SignedIn<Text>,
  request: Request,
  wanted: Wanted,
) -> Page<Listed<Operator>> {
  database.read(request, state => {
    viewer = access.viewer_for(state, caller)
    viewer.permit_seeing_fleet()
    Page.of(state.operators.all().page(wanted.cursor, wanted.limit, (id, row) => {
      storm_cap = if viewer.may_see_cap(id) { row.storm_cap } else { none }
      listed(id, Operator { ..row, storm_cap })
    }))
  })
}

fn list_trucks(caller: SignedIn<Text>, request: Request, wanted: Wanted) -> Page<Listed<Truck>> {
  database.read(request, state => {
    access.viewer_for(state, caller).permit_seeing_fleet()
    Page.of(state.trucks.all().page(wanted.cursor, wanted.limit, (id, row) => listed(id, row)))
  })
}

fn put_operator(admin: Staff<Text>, request: Request, id: Label, operator: Operator) -> Response {
  database.write(request, admin, (state, _) => {
    state.operators.put(id, operator)
    http.json_of(200, listed(id, operator))
  })
}

fn put_truck(admin: Staff<Text>, request: Request, id: Label, truck: Truck) -> Response {
  database.write(request, admin, (state, _) => {
    _ = error.check_field("operator", state.operators.get(truck.operator), "isn't registered")
    if state.trucks.get(id) is some(known) and known.operator != truck.operator {
      fail error.conflict(
        "Retire this truck, and register it under a new id.",
        code: "other_operator",
      )
    }

    state.trucks.put(id, truck)
    http.json_of(200, listed(id, truck))
  })
}
