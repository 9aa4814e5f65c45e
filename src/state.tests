// These break each rule in `State.rules` on purpose. The routes never do, so nothing else would
// notice if a rule were weakened or removed.
import ./bills { Cancellation }
import ./cases { Denial, Payee, Report }
import ./evidence { Examination }
import ./jobs { Employer }
import ./naming { Proposal }
import ./schedule { Assessment }
import ./tracking/findings { Finding }
import ./tracking/sketch { at, fix, road, second, seconds }

const usual = Schedule { mailbox_limit: 75, fence_per_foot: 10, fence_limit: 600 }
const now = second(1000)

const oak_12 = Property { address: "12 Oak Road", site: Site { road: "oak", location: at(0, -5) } }
const oak_21 = Property { address: "21 Oak Road", site: Site { road: "oak", location: at(40, 5) } }

fn filed(claimant: Str, earlier_claims: Size = 0) -> Case {
  payee = Payee { name: claimant, contact: "555-0100" }
  report = Report {
    storm: "feb-1",
    property: "oak-12",
    kind: :mailbox,
    period: seconds(0, 200),
    description: "Gone.",
    amount_claimed: 120,
    payee,
  }

  Case(claimant, now, report, oak_12, earlier_claims)
}

const oak = road([(-100, 0), (100, 0)])

// Names a truck without asking whose it is, or what the county's map says.
fn asked(claimant: Str, drawn: Road = oak, truck: Str = "acme-1", when: Moment = now) -> Case {
  var case = filed(claimant)
  placement = drawn.place(case.site.location)
  examination = Examination {
    site: case.site,
    placement,
    finding: Finding { verdict: :likely, passes: [], gaps: [] },
  }

  case.confirm(
    Proposal { truck, direction: none, note: none },
    "acme",
    examination,
    placement,
    when,
  )
  case
}

fn contested(claimant: Str) -> Case {
  var case = asked(claimant)
  case.answer(:contest)
  case
}

// Pays a claim without asking whether its object has been paid for.
fn pay(edit state: State, id: Str, schedule: Schedule = usual, when: Moment = now) {
  var case = state.cases.get(id) else panic("the test added it")
  case.pay(schedule, Assessment { repair_cost: 100, fence_feet: none }, false, when)
  state.cases.put(id, case)
  if not state.paid.has(case.report.damage()) { state.paid.put(case.report.damage(), id) }
}

// A county whose one claim has the id "c".
fn county_with(case: Case) -> State {
  var state = State {}
  for (member, job) in [("dana", Job.dispatcher), ("ada", Job.adjuster), ("sue", Job.supervisor)] {
    state.jobs.put(member, job)
  }

  for operator in ["acme", "garage"] { state.jobs.put(operator, :operator(Employer { operator })) }
  state.trucks.put("acme-1", Truck { operator: "acme", retired_at: none })
  state.trucks.put("garage-1", Truck { operator: "garage", retired_at: none })
  state.roads.put("oak", oak)
  state.storms.put("feb-1", Storm { name: "A storm", period: seconds(0, 500) })
  state.schedules.put(time.date(second(0)), usual)
  state.cases.put("c", case)
  state
}

// The name of the rule that refuses an edit, or "" if none does.
fn refusal(before: State, member: Str, make_edit: fn(edit State)) -> Text {
  var after = copy before
  var tx = saved_state.fake_tx(member, now, if member == "admin" { admin_role } else { 0 })
  make_edit(edit after)
  saved_state.run_rules(before, after, edit tx)
  if tx.broken_rule is some(broken) { "{broken}" } else { "" }
}

test "an object is paid for at most once in a storm" {
  var state = county_with(contested("ann"))
  state.cases.put("twin", contested("bo"))
  expect refusal(state, "ada", after => pay(edit after, "c")) == ""
  pay(edit state, "c")
  expect refusal(state, "ada", after => pay(edit after, "twin")).contains("at most once")
  expect refusal(state, "ada", after => after.paid.clear()).contains("at most once")
}

test "nobody is paid more than the schedule allows, and a settlement never changes" {
  var state = county_with(contested("ann"))
  generous = Schedule { ..usual, mailbox_limit: 75.01 }
  expect refusal(state, "ada", after => pay(edit after, "c", generous)).contains("schedule")
  pay(edit state, "c")
  expect refusal(state, "ada", after => after.cases.put("c", contested("ann")))
    .contains("never changes")
}

test "a truck is named only with the object on its right, and its own operator gets ten days" {
  state = county_with(filed("ann"))
  expect refusal(state, "dana", after => after.cases.put("c", asked("ann"))) == ""
  for (case, rule) in [
    (asked("ann", road([(100, 0), (-100, 0)])), "on its right"),
    (asked("ann", truck: "garage-1"), "own operator"),
    (asked("ann", truck: "acme-9"), "own operator"),
    (asked("ann", when: now - 1s), "ten days"),
    (asked("ann", when: now + 1s), "ten days"),
  ] {
    expect refusal(state, "dana", after => after.cases.put("c", case)).contains(rule)
  }
}

test "a naming stands, and can be answered, after its road is redrawn the other way" {
  var state = county_with(asked("ann"))
  state.roads.put("oak", road([(100, 0), (-100, 0)]))
  expect refusal(state, "acme", after => after.cases.put("c", contested("ann"))) == ""
}

test "the operator gets its chance to answer, and its dispute doesn't hold up the resident" {
  too_soon =
    refusal(county_with(asked("ann")), "ada", after => pay(edit after, "c", when: now + 240h))
  expect too_soon.contains("chance to answer")
  reopened =
    refusal(county_with(contested("ann")), "sue", after => after.cases.put("c", filed("ann")))
  expect reopened.contains("holds up")
}

test "a supervisor can't cut short the operator's ten days by ruling" {
  for (named_at, is_overdue) in [(now - 240h, true), (now - 240h + 1ms, false)] {
    var case = asked("ann", when: named_at)
    state = county_with(case)
    _ = case.rule(each(:uphold, :release), now + 240h)
    broken = refusal(state, "sue", after => after.cases.put("c", case))
    expect if is_overdue { broken == "" } else { broken.contains("chance to answer") }
  }
}

test "a claim is denied as a duplicate only if its object has been paid for" {
  var state = county_with(filed("ann")), denied = filed("ann")
  denied.deny(Denial { at: now, reason: :already_paid, note: "Bo was paid." }, true, none)
  expect refusal(state, "ada", after => after.cases.put("c", denied)).contains("duplicate")
  state.cases.put("twin", contested("bo"))
  pay(edit state, "twin")
  expect refusal(state, "ada", after => after.cases.put("c", denied)) == ""
}

test "each step is taken by the person whose job it is, and not on their own claim" {
  for member in ["ann", "dana", "ada", "sue", "acme", "garage", "admin"] {
    expect (refusal(county_with(filed("ann")), member, after => after.cases.put("c", asked("ann")))
        == "")
      == (member == "dana")
    expect (refusal(
      county_with(asked("ann")),
      member,
      after => after.cases.put("c", contested("ann")),
    ) == "") == (member == "acme")

    disputed = county_with(contested("ann"))
    var ruled = contested("ann"), withdrawn = contested("ann")
    _ = ruled.rule(each(:uphold, :release), now)
    withdrawn.withdraw(now)
    expect (refusal(disputed, member, after => after.cases.put("c", ruled)) == "")
      == (member == "sue")
    expect (refusal(disputed, member, after => after.cases.put("c", withdrawn)) == "")
      == (member == "ann")
    expect (refusal(disputed, member, after => pay(edit after, "c")) == "") == (member == "ada")
  }

  expect refusal(county_with(contested("ada")), "ada", after => pay(edit after, "c"))
    .contains("whose job")
}

test "a claim stays as its resident filed it" {
  state = county_with(filed("ann"))
  expect refusal(state, "bo", after => after.cases.put("new", filed("bo", earlier_claims: 1))) == ""
  expect refusal(state, "bo", after => after.cases.put("new", filed("ann", earlier_claims: 1)))
    .contains("as its resident")
  expect refusal(state, "ann", after => after.cases.remove("c")).contains("as its resident")

  report = filed("ann").report
  member = each("ann", "dana")
  for changed in [
    Report { ..report, storm: "feb-9" },
    Report { ..report, kind: :fence },
    Report { ..report, period: seconds(0, 199) },
    Report { ..report, description: "Bent." },
    Report { ..report, amount_claimed: 121 },
    Report { ..report, payee: Payee { ..report.payee, contact: "555-0199" } },
  ] {
    case = Case("ann", now, changed, oak_12, 0)
    expect refusal(state, member, after => after.cases.put("c", case)).contains("as its resident")
  }
}

// Corrects the claim "c" to oak-21 as `member`, without asking about their job.
fn correct(edit state: State, member: Str, property: Property = oak_21) {
  was = state.cases.get("c") else panic("the test added it")
  var case = copy was
  case.correct_property("oak-21", property)
  state.record_correction(saved_state.fake_tx(member, now, 0), "c", was, case, "A slip.")
}

test "only a dispatcher corrects a property, and not on their own claim" {
  // The site stays as it is, so that the rule about sites doesn't decide this.
  next_door = Property { ..oak_21, site: oak_12.site }
  var state = county_with(filed("ann"))
  state.jobs.put("ann", :dispatcher)
  state.properties.put("oak-21", next_door)
  for member in ["ann", "bo", "dana", "ada", "sue", "acme", "admin"] {
    broken = refusal(state, member, after => correct(edit after, member, next_door))
    expect if member == "dana" { broken == "" } else { broken.contains("whose job") }
  }
}

test "a correction only moves a claim to a property's own site" {
  var state = county_with(filed("ann"))
  expect refusal(state, "dana", after => correct(edit after, "dana")).contains("own site")
  state.properties.put("oak-21", oak_21)
  expect refusal(state, "dana", after => correct(edit after, "dana")) == ""
  for wrong in [
    Property { ..oak_21, address: oak_12.address },
    Property { ..oak_21, site: oak_12.site },
  ] {
    expect refusal(state, "dana", after => correct(edit after, "dana", wrong)).contains("own site")
  }

  renamed = Case("ann", now, filed("ann").report, Property { ..oak_12, address: "1 Elm" }, 0)
  expect refusal(state, "dana", after => after.cases.put("c", renamed)).contains("own site")

  // It isn't corrected from a claim that's named or closed, or into one.
  var corrected = filed("ann"), withdrawn = filed("ann")
  corrected.correct_property("oak-21", oak_21)
  withdrawn.withdraw(now)
  var no_truck = copy corrected, closed = copy corrected
  no_truck.find_no_truck(no_truck.site, [])
  closed.withdraw(now)
  for (was, case) in [
    (asked("ann"), corrected),
    (withdrawn, closed),
    (filed("ann"), no_truck),
    (filed("ann"), closed),
  ] {
    state.cases.put("c", was)
    expect refusal(state, "dana", after => after.cases.put("c", case)).contains("own site")
  }
}

test "the history shows every correction" {
  var state = county_with(filed("ann"))
  state.properties.put("oak-21", oak_21)
  var corrected = copy state
  correct(edit corrected, "dana")
  case = corrected.cases.get("c") else panic("the test added it")
  entry = corrected.history.get(("c", 0)) else panic("the correction added it")
  expect refusal(state, "dana", after => after.cases.put("c", case)).contains("every correction")

  for wrong in [
    Entry { ..entry, step: :corrected_site },
    Entry { ..entry, by: "sue" },
    Entry { ..entry, old_property: "oak-21" },
    Entry { ..entry, new_property: none },
    Entry { ..entry, note: none },
    Entry { ..entry, operator: "acme" },
  ] {
    broken = refusal(state, "dana", after => {
      after.cases.put("c", case)
      after.history.put(("c", 0), wrong)
    })

    expect broken.contains("every correction")
  }

  // An earlier entry that says the same isn't enough.
  state.history.put(("c", 0), entry)
  expect refusal(state, "dana", after => after.cases.put("c", case)).contains("every correction")
}

test "the registers, the storms and the history keep their rules" {
  var state = county_with(filed("ann"))
  state.history.put(("c", 0), Entry {
    at: now,
    by: "dana",
    step: :confirmed,
    truck: none,
    operator: none,
    note: none,
  })

  expect refusal(state, "admin", after => after.history.clear()).contains("history")
  expect refusal(state, "ada", after => after.schedules.clear()).contains("only the admin")
  sold = Truck { operator: "garage", retired_at: none }
  expect refusal(state, "admin", after => after.trucks.put("acme-1", sold)).contains("stays with")

  storm = Storm { name: "The same again", period: seconds(499, 900) }
  expect refusal(state, "ada", after => after.storms.put("b", storm)).contains("only a dispatcher")
  expect refusal(state, "dana", after => after.storms.put("b", storm)).contains("overlap")
}

test "a property has an address of its own" {
  var state = county_with(filed("ann"))
  site = Site { road: "oak", location: at(0, -5) }
  state.properties.put("p1", Property { address: "12 N.W. Oak Rd", site })
  twin = Property { address: "12 NW Oak Rd", site }
  expect refusal(state, "admin", after => after.properties.put("p1", twin)) == ""
  expect refusal(state, "admin", after => after.properties.put("p2", twin)).contains("of its own")
}

const first_piece: (Text, Moment) = ("acme-1", second(0))

// Edits the dispatchers' fixes, or the operators'.
fn edit_logs(edit state: State, is_dispatchers: Bool, make_edit: fn(edit FixTable)) {
  if is_dispatchers {
    make_edit(edit state.dispatcher_fixes)
  } else {
    make_edit(edit state.operator_fixes)
  }
}

fn log_refusal(state: State, member: Str, is_dispatchers: Bool, piece: [Fix]) -> Text {
  refusal(
    state,
    member,
    after => edit_logs(edit after, is_dispatchers, fixes => fixes.put(first_piece, piece)),
  )
}

test "a log only grows, in order, and by a dispatcher or the truck's operator" {
  (is_dispatchers, keeper) = each((false, "acme"), (true, "dana"))
  var state = county_with(filed("ann"))
  state.cases.clear()  // so that no fix is late
  (first, middle, last) = (fix(0, 0, 0), fix(5, 50, 0), fix(599, 100, 0))
  edit_logs(edit state, is_dispatchers, fixes => fixes.put(first_piece, [middle]))
  for member in ["ann", "dana", "ada", "sue", "acme", "garage", "admin"] {
    expect (log_refusal(state, member, is_dispatchers, [first, middle, last]) == "")
      == (member == keeper)
  }

  spoiled: List<List<Fix>> = [
    [first, last],
    [Fix { ..middle, blade: :up }],
    [Fix { ..middle, position: last.position }],
    [Fix { ..middle, late_for: 1 }],
    [middle, first],
    [middle, middle],
    [fix(-1, 0, 0), middle],
    [middle, fix(600, 0, 0)],
  ]

  for piece in spoiled {
    expect log_refusal(state, keeper, is_dispatchers, piece).contains("in order")
  }

  removed = refusal(
    state,
    keeper,
    after => edit_logs(edit after, is_dispatchers, fixes => fixes.remove(first_piece)),
  )
  expect removed.contains("never change")
  misplaced = refusal(state, keeper, after => {
    edit_logs(edit after, is_dispatchers, fixes => fixes.put(("acme-1", second(1)), [middle]))
  })

  expect misplaced.contains("in order")
}

test "a new fix is late for every claim so far, and only a dispatcher makes one on time" {
  var state = county_with(filed("ann"))
  state.cases.put("d", filed("bo", earlier_claims: 1))
  saved = Fix { ..fix(5, 0, 0), late_for: 1 }
  state.operator_fixes.put(first_piece, [saved])

  (kept, late_for) = (each(0..4), each(0..4))
  added = Fix { ..fix(0, 0, 0), late_for }
  expect (log_refusal(state, "acme", false, [added, Fix { ..saved, late_for: kept }]) == "")
    == (late_for == 2 and kept == 1)
  broken = log_refusal(state, "dana", true, [added, Fix { ..saved, late_for: kept }])
  expect if late_for == 0 and kept == 0 {
    broken == ""
  } else {
    broken.contains("late for earlier claims")
  }
}

test "only a late fix is overruled, and only afterward" {
  (late, true_fix) = (Fix { ..fix(5, 0, 0), late_for: 1 }, fix(5, 50, 0))
  var state = county_with(filed("ann"))
  state.operator_fixes.put(first_piece, [late])
  expect log_refusal(state, "dana", true, [true_fix]) == ""
  state.operator_fixes.put(first_piece, [Fix { ..late, late_for: 0 }])
  expect log_refusal(state, "dana", true, [true_fix]).contains("overruled")

  state.operator_fixes.clear()
  state.dispatcher_fixes.put(first_piece, [true_fix])
  expect log_refusal(state, "acme", false, [late]).contains("overruled")
}

test "a claim keeps its place in the order of filing" {
  state = county_with(filed("ann"))
  for (id, earlier_claims) in [("new", 0), ("new", 2), ("c", 1)] {
    case = filed("ann", earlier_claims: earlier_claims)
    expect refusal(state, "ann", after => after.cases.put(id, case)).contains("order of filing")
  }
}

test "a claim's period is within its storm, which can't then shrink" {
  var state = county_with(filed("ann"))
  (period, holds_claim) =
    each((seconds(0, 200), true), (seconds(1, 500), false), (seconds(0, 199), false))
  shrunk = Storm { name: "A storm", period }
  expect refusal(state, "dana", after => after.storms.put("feb-1", shrunk)).contains("only grows")

  state.cases.clear()
  expect refusal(state, "dana", after => after.storms.put("feb-1", shrunk)) == ""
  state.storms.put("feb-1", shrunk)
  broken = refusal(state, "bo", after => after.cases.put("new", filed("bo")))
  expect if holds_claim { broken == "" } else { broken.contains("within its storm") }
}

test "a storm that has claims keeps its first day" {
  var state = county_with(filed("ann"))
  (grown, day_before) =
    (Storm { name: "A storm", period: seconds(-86_400, 500) }, time.date(second(-86_400)))
  expect refusal(state, "dana", after => after.storms.put("feb-1", grown)).contains("first day")
  expect refusal(state, "dana", after => after.first_days.put("feb-1", day_before))
    .contains("first day")
  expect refusal(state, "dana", after => after.save_storm("feb-1", grown)) == ""

  var unclaimed = copy state
  unclaimed.cases.clear()
  expect refusal(unclaimed, "dana", after => after.first_days.put("feb-1", day_before))
    .contains("first day")

  state.save_storm("feb-1", grown)
  expect refusal(state, "dana", after => after.first_days.remove("feb-1")).contains("first day")
}

// Days after the storm's first.
type Day = Int where -4 <= it <= 4

// The rule on payments calls `schedule_for` too, so it wouldn't notice a slip there.
test "a storm's schedule is the latest that's dated on or before its first day" (days: List<Day>) {
  var state = county_with(filed("ann"))
  midnight = second(-8 * 3_600)
  start = each(midnight, midnight + 24h - 1ms)
  state.storms.put("feb-1", Storm {
    name: "A storm",
    period: Period { from: start, to: start + 48h },
  })

  state.schedules.clear()
  for day in days {
    state.schedules.put(time.date(midnight + 24h * day), Schedule {
      ..usual,
      fence_limit: Usd(100 + day),
    })
  }

  latest = days.filter(day => day <= 0).max()
  expect state.schedule_for("feb-1")?.fence_limit == latest.map(day => Usd(100 + day))
}

// A county that has paid 75 on each of Ann's claim "c" and Bo's claim "d", which acme has accepted.
fn county_with_debts(storm_cap: Usd? = none) -> State {
  var state = county_with(filed("ann"))
  state.operators.put("acme", Operator { name: "Acme", kind: :contractor, storm_cap })
  for (id, claimant) in [("c", "ann"), ("d", "bo")] {
    var case = asked(claimant)
    case.answer(:accept)
    state.cases.put(id, case)
    pay(edit state, id)
  }

  state
}

fn line_for(case: Str, amount: Usd = 75) -> Line {
  Line {
    case,
    storm: "feb-1",
    address: "12 Oak Road",
    kind: :mailbox,
    truck: "acme-1",
    paid: 75,
    amount,
  }
}

fn billing_refusal(state: State, lines: List<Line>, operator: Str = "acme") -> Text {
  refusal(state, "ada", after => after.bills.put("new", Bill(operator, lines, now)))
}

const mistake = Cancellation { at: now, by: "sue", note: "A mistake." }

fn voided(take bill: Bill) -> Bill {
  var changed = bill
  changed.void(mistake)
  changed
}

test "a bill charges the responsible operator no more than was paid" {
  var state = county_with_debts(), unpaid = asked("cy")
  unpaid.answer(:accept)
  state.cases.put("unpaid", unpaid)
  state.cases.put("contested", contested("di"))
  pay(edit state, "contested")
  state.operators.put("birch", Operator { name: "Birch", kind: :contractor })

  expect billing_refusal(state, [line_for("c"), line_for("d")]) == ""
  expect billing_refusal(state, [line_for("c")], "birch").contains("responsible")
  for line in [
    line_for("d", 75.01),
    Line { ..line_for("d"), paid: 80 },
    Line { ..line_for("d"), storm: "feb-9" },
    line_for("unpaid"),
    line_for("contested"),
    line_for("unknown"),
  ] {
    expect billing_refusal(state, [line_for("c"), line]).contains("responsible")
  }
}

test "a claim is on one live bill at most" {
  var state = county_with_debts()
  expect billing_refusal(state, [line_for("c"), line_for("c")]).contains("one live bill")
  bill = Bill("acme", [line_for("c", 0)], now)
  state.bills.put("old", bill)
  expect billing_refusal(state, [line_for("d"), line_for("c")]).contains("one live bill")
  state.bills.put("old", voided(bill))
  expect billing_refusal(state, [line_for("d"), line_for("c")]) == ""
}

test "only a contractor is billed, and not past its cap" {
  var state = county_with_debts(100)
  expect billing_refusal(state, [line_for("c"), line_for("d", 25.01)]).contains("its cap")
  bill = Bill("acme", [line_for("c")], now)
  state.bills.put("old", bill)
  expect billing_refusal(state, [line_for("d", 25)]) == ""
  expect billing_refusal(state, [line_for("d", 25.01)]).contains("its cap")
  state.bills.put("old", voided(bill))
  expect billing_refusal(state, [line_for("d")]) == ""
  state.operators.put("acme", Operator { name: "Acme", kind: :county_garage })
  expect billing_refusal(state, [line_for("d")]).contains("only a contractor")
}

test "a bill's lines never change, and a void bill stays void" {
  var state = county_with_debts()
  bill = Bill("acme", [line_for("c")], now)
  state.bills.put("b", bill)
  for changed in [
    Bill("acme", [line_for("c", 74)], now),
    Bill("garage", bill.lines, now),
    Bill("acme", bill.lines, now + 1s),
  ] {
    expect refusal(state, "sue", after => after.bills.put("b", changed)).contains("never change")
  }

  expect refusal(state, "sue", after => after.bills.remove("b")).contains("never change")
  state.bills.put("b", voided(bill))
  expect refusal(state, "sue", after => after.bills.put("b", bill)).contains("stays void")
}

test "a step on a bill takes the right job, and never a claimant" {
  issued = Bill("acme", [line_for("c"), line_for("d")], now)
  var repaid = copy issued
  repaid.repay(10, "A", "ada", now)
  var reversed = copy repaid
  reversed.reverse_repayment("A", mistake)

  steps: List<(Bill?, Bill, Text)> = [
    (none, issued, "ada"),
    (issued, repaid, "ada"),
    (repaid, reversed, "sue"),
    (issued, voided(issued), "sue"),
  ]

  for (was, bill, right) in steps {
    var state = county_with_debts()
    state.jobs.put("bo", state.job_of(right))
    if was is some(earlier) { state.bills.put("b", earlier) }
    for member in ["ann", "bo", "dana", "ada", "sue", "acme", "admin"] {
      broken = refusal(state, member, after => after.bills.put("b", bill))
      expect if member == right { broken == "" } else { broken.contains("right job") }
    }
  }
}

// In milliseconds, and few enough that payments often tie.
type Delay = Int where 0 <= it <= 3

test "a bill's lines go in order of payment, and then of filing" (delays: List<Delay>) {
  var state = county_with_debts()
  state.cases.clear()
  payments = List.filled_by(delays.size, i => (delays[i], i.zero_pad(9)))
  for (delay, id) in payments {
    var case = asked("ann")
    case.answer(:accept)
    state.cases.put(id, case)
    pay(edit state, id, when: now + 1ms * delay)
  }

  expect state.lines_to_bill("acme", "ada").map(line => line.case)
    == payments.sorted().map(((_, id)) => id)
}

test "a corrected claim's payment moves with it, and never to an object that has been paid for" {
  var state = county_with(filed("ann")), case = filed("ann")
  state.properties.put("oak-21", oak_21)
  case.find_no_truck(case.site, [])
  state.cases.put("c", case)
  pay(edit state, "c")
  old_object: Damage = ("feb-1", "oak-12", "mailbox")
  new_object: Damage = ("feb-1", "oak-21", "mailbox")

  // Whether the old object is freed, whether the new one is listed, and the rule that's broken.
  (is_freed, is_listed, rule) = each(
    (true, true, ""),
    (true, false, "at most once"),
    (false, false, "at most once"),
    (false, true, "leaves its old object"),
  )
  broken = refusal(state, "dana", after => {
    correct(edit after, "dana")
    if is_freed { after.paid.remove(old_object) }
    if is_listed { after.paid.put(new_object, "c") }
  })

  expect if rule == "" { broken == "" } else { broken.contains(rule) }

  case.correct_property("oak-21", oak_21)
  case.find_no_truck(case.site, [])
  state.cases.put("twin", case)
  pay(edit state, "twin")
  twice = refusal(state, "dana", after => {
    correct(edit after, "dana")
    after.paid.remove(old_object)
    after.paid.put(new_object, "c")
  })

  expect twice.contains("at most once")
}
