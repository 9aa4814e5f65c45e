// The adjuster's steps, which settle a claim.
import error
import server/http { Request, Response, SignedIn }
import server/verbs { Verbs }
import /src/access
import /src/schedule { Assessment }
import /src/state { database }
import ./views { view }

pub fn add_routes(edit router: http.Router<Text>) {
  // allow(mass-assignment): the adjuster gives the whole assessment.
  router.write("POST /claims/:id/pay", pay)
}

fn pay(caller: SignedIn<Text>, request: Request, id: Str, assessment: Assessment) -> Response {
  database.write(request, caller, (state, tx) => {
    viewer = access.writer_for(state, tx)
    var case = viewer.case_to_work_on(state, id, :adjuster)
    schedule = state.schedule_for(case.report.storm) else fail error.conflict(
      "No payment schedule was in force for that storm.",
      code: "no_schedule",
    )
    damage = case.report.damage()
    case.pay(schedule, assessment, state.paid.has(damage), tx.now) catch refusal {
      fail refusal.error()
    }

    state.paid.insert(damage, id)
    state.record(tx, id, case, :paid, none, none)
    http.json_of(200, view(viewer, id, case))
  })
}
