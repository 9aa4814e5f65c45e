// The dispatcher's steps, which decide who has to answer a claim.
import error
import server/http { Request, Response, SignedIn }
import server/verbs { Verbs }
import /src/access
import /src/evidence { examine_truck }
import /src/naming { Proposal }
import /src/state { database }
import ./evidence as evidence_routes { reads_logs }
import ./views { view }

pub fn add_routes(edit router: http.Router<Text>) {
  router.with(reads_logs, group => { group.write("POST /claims/:id/confirm", confirm) })
}

// The log is examined before the change, so that other writers don't wait for it. The change then
// checks that the site is the same.
fn confirm(caller: SignedIn<Text>, request: Request, id: Str, proposal: Proposal) -> Response {
  (truck, examination) = database.read(request, state => {
    case = access.viewer_for(state, caller).case_to_work_on(state, id, :dispatcher)
    truck = error.check_field("truck", state.trucks.get(proposal.truck), "isn't registered")
    (truck, examine_truck(state, case, proposal.truck))
  })

  database.write(request, caller, (state, tx) => {
    viewer = access.writer_for(state, tx)
    var case = viewer.case_to_work_on(state, id, :dispatcher)
    case.confirm(proposal, truck.operator, examination, tx.now) catch refusal {
      fail refusal.error()
    }

    state.record(tx, id, case, :confirmed, case.responsibility.naming(), proposal.note)
    http.json_of(200, view(viewer, id, case))
  })
}
