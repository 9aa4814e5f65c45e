// The county's account of what it has paid.
import error
import server/http { Later, Request, SignedIn }
import server/verbs { Verbs }
import /src/access
import /src/costs { Costs, costs_of }
import /src/state { database }

pub fn add_routes(edit router: http.Router<Text>) { router.read("GET /costs", show) }

data Filter is http.Query { storm: Text? }

fn show(caller: SignedIn<Text>, request: Request, query: Later<Filter>) -> Costs {
  database.read(request, state => {
    viewer = access.viewer_for(state, caller)
    viewer.permit_seeing_costs()
    filter = query.read()
    if filter.storm is some(storm) { _ = error.found(state.storms.get(storm)) }
    costs_of(state, filter.storm, viewer.id)
  })
}
