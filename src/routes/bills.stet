// Billing a contractor, and what happens to the bill afterward.
import error
import json { Json }
import server/http { Created, Later, Reply, Request, Response, SignedIn }
import server/verbs { Verbs }
import /src/access { Viewer, may_see_bill }
import /src/bills { Bill, Cancellation, Line, RepaidAmount, Repayment, Status }
import /src/schedule { Usd }
import /src/state { database, State }
import /src/text { Name, Note }
import ./paging { Page, PageSize }
import ./reasons { Reasons }

pub fn add_routes(edit router: http.Router<Text>) {
  router.write("POST /operators/:id/bills", issue)
  router.read("GET /bills", list)
  router.read("GET /bills/:id", show)
  router.write("POST /bills/:id/repay", repay)
  router.write("POST /bills/:id/reverse", reverse_repayment)
  router.write("POST /bills/:id/void", void)
}

data BillView is Json {
  id: Text,
  operator: Text,
  issued_at: Moment,
  due_at: Moment,
  lines: List<Line>,
  total: Usd,
  repayments: List<Repayment>,
  balance: Usd,
  status: Status,
  voided: Cancellation?,
}

fn view(viewer: Viewer, state: State, id: Str, bill: Bill, now: Moment) -> BillView {
  // Every route that shows a bill has to prove this, whether it shows one or a list.
  proved require may_see_bill(viewer, state, bill)

  BillView {
    id,
    operator: bill.operator,
    issued_at: bill.issued_at,
    due_at: bill.due_at,
    lines: bill.lines,
    total: bill.total(),
    repayments: bill.repayments,
    balance: bill.balance(),
    status: bill.status(now),
    voided: bill.voided,
  }
}

fn issue(caller: SignedIn<Text>, request: Request, id: Str) -> Response {
  database.write(request, caller, (state, tx) => {
    viewer = access.writer_for(state, tx)
    viewer.permit(:adjuster)
    lines = state.lines_to_bill(id, viewer.id)
    if lines.is_empty() {
      fail error.conflict("That operator has no claim to be billed for.", code: "nothing_to_bill")
    }

    (bill_id, bill) = (tx.new_id(), Bill(id, lines, tx.now))
    state.bills.insert(bill_id, bill)
    state.record_for_lines(tx, bill, :billed)
    Created(view(viewer, state, bill_id, bill, tx.now)).respond()
  })
}

fn show(caller: SignedIn<Text>, request: Request, id: Str) -> BillView {
  now = Clock.now()
  database.read(request, state => {
    viewer = access.viewer_for(state, caller)
    view(viewer, state, id, viewer.bill(state, id), now)
  })
}

data Filter is http.Query {
  operator: Text?,
  status: Status?,
  cursor: Text = "",
  limit: PageSize = 50,
}

// The latest comes first.
fn list(caller: SignedIn<Text>, request: Request, query: Later<Filter>) -> Page<BillView> {
  now = Clock.now()
  database.read(request, state => {
    viewer = access.viewer_for(state, caller)
    viewer.permit_listing_bills()
    filter = query.read()
    if filter.operator is some(operator) { _ = error.found(state.operators.get(operator)) }
    Page.of(state.bills.all().reversed().page(filter.cursor, filter.limit, (id, bill) => {
      is_wanted = (filter.operator is none or filter.operator == bill.operator)
        and (filter.status is none or filter.status == bill.status(now))
      if is_wanted and viewer.may_read(state, bill) {
        some(view(viewer, state, id, bill, now))
      } else {
        none
      }
    }))
  })
}

data Receipt is Json { amount: RepaidAmount, reference: Name }

// These steps read their bodies `Later`, since the wrong job gets 403 whatever it sends.
fn repay(caller: SignedIn<Text>, request: Request, id: Str, body: Later<Receipt>) -> Response {
  database.write(request, caller, (state, tx) => {
    viewer = access.writer_for(state, tx)
    var bill = viewer.bill_to_work_on(state, id, :adjuster)
    receipt = body.read()
    bill.repay(receipt.amount, receipt.reference, viewer.id, tx.now) catch refusal {
      fail refusal.error()
    }

    state.bills.put(id, bill)
    http.json_of(200, view(viewer, state, id, bill, tx.now))
  })
}

data Reversal is Json { reference: Name, note: Note }

fn reverse_repayment(
  caller: SignedIn<Text>,
  request: Request,
  id: Str,
  body: Later<Reversal>,
) -> Response {
  database.write(request, caller, (state, tx) => {
    viewer = access.writer_for(state, tx)
    var bill = viewer.bill_to_work_on(state, id, :supervisor)
    reversal = body.read()
    cancellation = Cancellation { at: tx.now, by: viewer.id, note: reversal.note }
    bill.reverse_repayment(reversal.reference, cancellation) catch refusal { fail refusal.error() }
    state.bills.put(id, bill)
    http.json_of(200, view(viewer, state, id, bill, tx.now))
  })
}

fn void(caller: SignedIn<Text>, request: Request, id: Str, body: Later<Reasons>) -> Response {
  database.write(request, caller, (state, tx) => {
    viewer = access.writer_for(state, tx)
    var bill = viewer.bill_to_work_on(state, id, :supervisor)
    cancellation = Cancellation { at: tx.now, by: viewer.id, note: body.read().note }
    bill.void(cancellation) catch refusal { fail refusal.error() }
    state.bills.put(id, bill)
    state.record_for_lines(tx, bill, :bill_voided)
    http.json_of(200, view(viewer, state, id, bill, tx.now))
  })
}
