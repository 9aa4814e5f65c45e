// Filing, reading and withdrawing a claim.
import error
import server/http { Created, Reply, Request, Response, SignedIn }
import server/verbs { Verbs }
import /src/access
import /src/cases { Case, Report }
import /src/history { Entry }
import /src/state { database, State }
import ./paging { Page, Wanted }
import ./views { CaseView, view }

pub fn add_routes(edit router: http.Router<Text>) {
  router.read("GET /claims", list_own)
  router.read("GET /claims/:id", show)
  router.read("GET /claims/:id/history", show_history)
  router.write("POST /claims/:id/withdraw", withdraw)

  // allow(mass-assignment): a Report has only what the resident says.
  router.write("POST /claims", file)
}

const max_claims_per_member = 1_000

fn file(caller: SignedIn<Text>, request: Request, report: Report) -> Response {
  database.write(request, caller, (state, tx) => {
    storm = error.check_field("storm", state.storms.get(report.storm), "isn't a declared storm")
    property =
      error.check_field("property", state.properties.get(report.property), "isn't in the register")
    error.check(
      storm.period.contains(report.period),
      "The period has to be within the storm's.",
      code: "outside_storm",
    )
    error.check(report.period.to <= tx.now, "The period hasn't ended.", code: "in_the_future")
    check_room(state, tx.user_id, report)

    (id, case) = (tx.new_id(), Case(tx.user_id, tx.now, report, property, state.cases.size()))
    state.cases.insert(id, case)
    Created(view(access.writer_for(state, tx), id, case)).respond()
  })
}

// Someone else's claim for the same object doesn't stop this one, or a stranger could shut out the
// owner by filing first.
fn check_room(state: State, member: Str, report: Report) {
  if state.has_pending_claim(member, report.damage()) {
    fail error.conflict("You already have a claim for that damage.", code: "already_filed")
  }

  if state.cases.count_by(it => it.claimant, member) >= max_claims_per_member {
    fail error.conflict("You have filed too many claims.", code: "too_many_claims")
  }
}

// The latest comes first.
fn list_own(caller: SignedIn<Text>, request: Request, wanted: Wanted) -> Page<CaseView> {
  database.read(request, state => {
    viewer = access.viewer_for(state, caller)
    own = state.cases.all_with_key(it => it.claimant, caller.id).reversed()
    Page.of(own.page(wanted.cursor, wanted.limit, (id, case) => {
      if viewer.has_filed(case) { some(view(viewer, id, case)) } else { none }
    }))
  })
}

fn show(caller: SignedIn<Text>, request: Request, id: Str) -> CaseView {
  database.read(request, state => {
    viewer = access.viewer_for(state, caller)
    view(viewer, id, viewer.case(state, id))
  })
}

fn show_history(caller: SignedIn<Text>, request: Request, id: Str, wanted: Wanted) -> Page<Entry> {
  database.read(request, state => {
    viewer = access.viewer_for(state, caller)
    _ = viewer.case_to_review(state, id)
    Page.of(state.history.all().under(id).page(wanted.cursor, wanted.limit, (_, entry) => {
      if viewer.may_see_entry(entry) { some(entry) } else { none }
    }))
  })
}

fn withdraw(caller: SignedIn<Text>, request: Request, id: Str) -> Response {
  database.write(request, caller, (state, tx) => {
    viewer = access.writer_for(state, tx)
    var case = viewer.own_case(state, id)
    case.withdraw(tx.now) catch refusal { fail refusal.error() }

    state.cases.put(id, case)
    http.json_of(200, view(viewer, id, case))
  })
}
