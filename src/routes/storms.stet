// The storms that residents can claim for.
import error
import server/http { Request, Response, SignedIn }
import server/verbs { Verbs }
import /src/access
import /src/state { database }
import /src/storms { Storm }
import /src/text { Label }
import ./paging { Listed, Page, Wanted, listed }

pub fn add_routes(edit router: http.Router<Text>) {
  router.read("GET /storms", list_storms)

  // allow(mass-assignment): a dispatcher sets every field of a storm.
  router.write("PUT /storms/:id", put_storm)
}

// The latest comes first.
fn list_storms(_: SignedIn<Text>, request: Request, wanted: Wanted) -> Page<Listed<Storm>> {
  database.read(request, state => {
    storms = state.storms.all_by(it => it.start).reversed()
    Page.of(storms.page(wanted.cursor, wanted.limit, (id, storm) => listed(id, storm)))
  })
}

fn put_storm(caller: SignedIn<Text>, request: Request, id: Label, storm: Storm) -> Response {
  database.write(request, caller, (state, tx) => {
    access.writer_for(state, tx).permit(:dispatcher)
    if state.overlaps_other_storm(id, storm.period) {
      fail error.conflict("Another storm covers part of that period.", code: "storms_overlap")
    }

    // If it could shrink, another storm could take over the time that its claims are for.
    if state.has_claims(id)
        and state.storms.get(id) is some(known)
        and not storm.period.contains(known.period) {
      fail error.conflict("A storm that has claims can only grow.", code: "storm_has_claims")
    }

    state.save_storm(id, storm)
    http.json_of(200, listed(id, storm))
  })
}
