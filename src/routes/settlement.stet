// The adjuster's steps, which settle a claim.
import error
import json { Json }
import server/http { Request, Response, SignedIn }
import server/verbs { Verbs }
import /src/access
import /src/cases { Denial, Reason }
import /src/evidence { rule_out_fleet }
import /src/schedule { Assessment }
import /src/state { database }
import /src/text { Note }
import ./limits { reads_logs }
import ./views { view }

pub fn add_routes(edit router: http.Router<Text>) {
  // allow(mass-assignment): the adjuster gives the whole assessment.
  router.write("POST /claims/:id/pay", pay)
  router.with(reads_logs, group => group.write("POST /claims/:id/deny", deny))
}

fn pay(caller: SignedIn<Text>, request: Request, id: Str, assessment: Assessment) -> Response {
  database.write(request, caller, (state, tx) => {
    viewer = access.writer_for(state, tx)
    var case = viewer.case_to_work_on(state, id, :adjuster)
    schedule = state.schedule_for(case.report.storm) else fail error.conflict(
      "No payment schedule was in force for that storm.",
      code: "no_schedule",
    )
    damage = case.report.damage()
    case.pay(schedule, assessment, state.paid.has(damage), tx.now) catch refusal {
      fail refusal.error()
    }

    state.paid.insert(damage, id)
    state.record(tx, id, case, :paid, none, none)
    http.json_of(200, view(viewer, id, case))
  })
}

// The resident is shown the note.
data Decision is Json { reason: Reason, note: Note }

fn deny(caller: SignedIn<Text>, request: Request, id: Str, decision: Decision) -> Response {
  ruled_out = database.read(request, state => {
    case = access.viewer_for(state, caller).case_to_work_on(state, id, :adjuster)
    if decision.reason is :ruled_out_by_logs { rule_out_fleet(state, case) } else { none }
  })

  database.write(request, caller, (state, tx) => {
    viewer = access.writer_for(state, tx)
    var case = viewer.case_to_work_on(state, id, :adjuster)
    denial = Denial { at: tx.now, reason: decision.reason, note: decision.note }
    case.deny(denial, state.paid.has(case.report.damage()), ruled_out) catch refusal {
      fail refusal.error()
    }

    state.record(tx, id, case, :denied, none, decision.note)
    http.json_of(200, view(viewer, id, case))
  })
}
