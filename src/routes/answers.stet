// The operator's answer, and the supervisor's ruling if responsibility is disputed.
import server/http { Request, Response, SignedIn }
import server/verbs { Verbs }
import /src/access
import /src/cases { Answer, Ruling }
import /src/history { Step }
import /src/state { database }
import /src/text { Note }
import ./reasons { Reasons }
import ./views { view }

pub fn add_routes(edit router: http.Router<Text>) {
  router.write("POST /claims/:id/accept", accept)
  router.write("POST /claims/:id/contest", contest)
  router.write("POST /claims/:id/uphold", uphold)
  router.write("POST /claims/:id/release", release)
}

fn accept(caller: SignedIn<Text>, request: Request, id: Str) -> Response {
  give_answer(caller, request, id, :accept, none)
}

fn contest(caller: SignedIn<Text>, request: Request, id: Str, reasons: Reasons) -> Response {
  give_answer(caller, request, id, :contest, reasons.note)
}

fn give_answer(
  caller: SignedIn<Text>,
  request: Request,
  id: Str,
  answer: Answer,
  note: Note?,
) -> Response {
  database.write(request, caller, (state, tx) => {
    viewer = access.writer_for(state, tx)
    var case = viewer.case_to_answer(state, id)
    case.answer(answer) catch refusal { fail refusal.error() }
    step: Step = if answer is :accept { :accepted } else { :contested }
    state.record(tx, id, case, step, case.responsibility.naming(), note)
    http.json_of(200, view(viewer, id, case))
  })
}

fn uphold(caller: SignedIn<Text>, request: Request, id: Str, reasons: Reasons) -> Response {
  give_ruling(caller, request, id, :uphold, reasons.note)
}

fn release(caller: SignedIn<Text>, request: Request, id: Str, reasons: Reasons) -> Response {
  give_ruling(caller, request, id, :release, reasons.note)
}

fn give_ruling(
  caller: SignedIn<Text>,
  request: Request,
  id: Str,
  ruling: Ruling,
  note: Note,
) -> Response {
  database.write(request, caller, (state, tx) => {
    viewer = access.writer_for(state, tx)
    var case = viewer.case_to_work_on(state, id, :supervisor)
    naming = case.rule(ruling, tx.now) catch refusal { fail refusal.error() }
    step: Step = if ruling is :uphold { :upheld } else { :released }
    state.record(tx, id, case, step, naming, note)
    http.json_of(200, view(viewer, id, case))
  })
}
