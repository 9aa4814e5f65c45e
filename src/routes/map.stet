// The county's map of its roads.
import error
import format
import json { Json }
import server/http { Request, Response, SignedIn, Staff }
import server/verbs { Verbs }
import /src/state { database }
import /src/text { Label }
import /src/tracking/roads { Road }
import ./paging { Listed, listed }

pub fn add_routes(edit router: http.Router<Text>) {
  router.read("GET /roads/:id", show_road)
  router.with(http.Options { max_body: 2_000_000, cpu: 2s }, group => {
    // allow(mass-assignment): the admin sets every field of a register's rows.
    group.write("POST /roads", put_roads)
  })
}

data Saved is Json { saved: Int }

fn show_road(_: SignedIn<Text>, request: Request, id: Str) -> Listed<Road> {
  database.read(request, state => listed(id, error.found(state.roads.get(id))))
}

data SentRoad { id: Label, road: format.Flat<Road> }
data SentRoads is Json { roads: List<SentRoad> }

// A road replaces any that has the same id.
fn put_roads(admin: Staff<Text>, request: Request, sent: SentRoads) -> Response {
  database.write(request, admin, (state, _) => {
    for row in sent.roads { state.roads.put(row.id, row.road.value) }
    http.json_of(200, Saved { saved: sent.roads.size })
  })
}
