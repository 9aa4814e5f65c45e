// Lists of claims for those who work on them.
import error
import server/http { Request, SignedIn }
import server/verbs { Verbs }
import /src/access
import /src/state { database }
import ./paging { Page, PageSize, Wanted }
import ./views { CaseView, view }

pub fn add_routes(edit router: http.Router<Text>) {
  router.read("GET /queue", list_waiting)
  router.read("GET /storms/:id/claims", list_for_storm)
}

// The claims that are waiting for the caller's job, oldest first, apart from their own.
fn list_waiting(caller: SignedIn<Text>, request: Request, wanted: Wanted) -> Page<CaseView> {
  now = Clock.now()
  database.read(request, state => {
    viewer = access.viewer_for(state, caller)
    viewer.permit_listing_claims()
    desk = viewer.job.desk()
    waiting = state.cases.all_by(it => it.waiting).under(desk).through((desk, now))
    Page.of(waiting.page(wanted.cursor, wanted.limit, (id, case) => {
      if viewer.may_review(case) { some(view(viewer, id, case)) } else { none }
    }))
  })
}

data Filter is http.Query { property: Text?, cursor: Text = "", limit: PageSize = 50 }

// An operator gets only the claims that name one of its trucks.
fn list_for_storm(
  caller: SignedIn<Text>,
  request: Request,
  id: Str,
  filter: Filter,
) -> Page<CaseView> {
  database.read(request, state => {
    viewer = access.viewer_for(state, caller)
    viewer.permit_listing_claims()
    _ = error.found(state.storms.get(id))
    Page.of(
      state.cases
        .all_with_key(it => it.storm, id)
        .page(filter.cursor, filter.limit, (case_id, case) => {
          is_wanted = filter.property is none or filter.property == case.report.property
          if is_wanted and viewer.may_review(case) {
            some(view(viewer, case_id, case))
          } else {
            none
          }
        })
    )
  })
}
