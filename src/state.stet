// The stored data, and the rules that every change has to follow.
part stored_bills, stored_logs

import error
import time
import server/saved_state { Tx }
import server/store
import ./bill_rules
import ./bills { Bill, Line, cut_to_cap }
import ./case_rules
import ./cases { Case, Damage, Naming }
import ./fleet { Operator, Truck }
import ./history { Entry, Step }
import ./jobs { Job }
import ./properties { Property, address_key }
import ./schedule { Schedule, Usd }
import ./storms { Storm }
import ./text { Note }
import ./tracking/logs { Fix, combined, fix_at, is_combined, lists, overruled, piece_of }
import ./tracking/period { Period }
import ./tracking/roads { Placement, Road, Site }

// The admin is a role of the accounts library.
pub const admin_role = 1

pub data PropertyIndexes { address: store.Index<Text> }

pub PropertyIndexes is store.Indexes<Text, Property> {
  // A rule keeps addresses apart, and not `add_unique`, since the store has to open even if an
  // earlier release let two spellings of one in.
  fn add_keys(edit self, _id: Text, property: Property) {
    @address.add(address_key(property.address))
  }
}

pub data StormIndexes { start: store.Index<Moment> }

pub StormIndexes is store.Indexes<Text, Storm> {
  fn add_keys(edit self, _id: Text, storm: Storm) { @start.add(storm.period.from) }
}

pub data CaseIndexes {
  claimant: store.Index<Text>,
  storm: store.Index<Text>,
  waiting: store.Index<(Text, Moment)>,
  debtor: store.Index<Text>,
}

pub CaseIndexes is store.Indexes<Text, Case> {
  fn add_keys(edit self, _id: Text, case: Case) {
    claim every operator: Text {
      @debtor.has(operator)
        == ((old @debtor).has(operator)
          or (case.debt() is some((naming, _)) and naming.operator == operator))
    }

    @claimant.add(case.claimant)
    @storm.add(case.report.storm)
    if case.debt() is some((naming, _)) { @debtor.add(naming.operator) }
    for (job, since) in case.waits_for() { @waiting.add((job.desk(), since)) }
  }
}

pub type State {
  pub operators: store.Table<Text, Operator> = store.Table(),
  pub jobs: store.Table<Text, Job> = store.Table(),  // by member
  pub trucks: store.Table<Text, Truck> = store.Table(),
  pub roads: store.Table<Text, Road> = store.Table(),
  pub properties: store.Table<Text, Property, store.InMemory, PropertyIndexes> = store.Table(),
  pub storms: store.Table<Text, Storm, store.InMemory, StormIndexes> = store.Table(),
  // for each storm that has been changed since its first claim
  pub first_days: store.Table<Text, time.Date> = store.Table(),
  pub logs: Logs = store.Table(),  // from operators, and from dispatchers before `vouched` was kept
  // from dispatchers, whose uploads then never rewrite a late fix
  pub vouched: Logs = store.Table(),
  pub cases: store.Table<Text, Case, store.InMemory, CaseIndexes> = store.Table(),
  pub history: store.Table<(Text, Int), Entry> = store.Table(),  // by claim, in order
  pub schedules: store.Table<time.Date, Schedule> = store.Table(),  // by the day that each starts
  pub paid: store.Table<Damage, Text> = store.Table(),  // the claim that each was paid on
  pub bills: store.Table<Text, Bill, store.InMemory, BillIndexes> = store.Table(),
}

pub State is store.Tables

pub const database = saved_state.Database<State>.new()

pub State is saved_state.Stored {
  keeps_members = true

  // This runs after every change, whichever route made it. If a rule is broken, nothing is saved.
  fn rules(before: State, after: State, edit tx: Tx) {
    // A new table won't compile until it's listed here.
    State {
      operators,
      jobs,
      trucks,
      roads,
      properties,
      storms,
      first_days,
      logs,
      vouched,
      cases,
      history,
      schedules,
      paid,
      bills,
    } = after

    is_admin = tx.role >= admin_role
    by_admin = operators.all_changes(before.operators, (_, _, _) => is_admin)
      and trucks.all_changes(before.trucks, (_, _, _) => is_admin)
      and jobs.all_changes(before.jobs, (_, _, _) => is_admin)
      and schedules.all_changes(before.schedules, (_, _, _) => is_admin)
      and properties.all_changes(before.properties, (_, _, _) => is_admin)
      and roads.all_changes(before.roads, (_, _, _) => is_admin)
    tx.guard_rule("only the admin keeps the county's registers", by_admin)

    // Or one mailbox would be two objects, and could be paid for twice.
    have_own_addresses = properties.all_changes(before.properties, (_, _, saved) => {
      saved is some(property) and after.count_at(property.address) == 1
    })

    tx.guard_rule("a property has an address of its own", have_own_addresses)

    same_operator = trucks.all_changes(before.trucks, (_, was, now) => {
      was is none or now?.operator == was?.operator
    })

    tx.guard_rule("a truck stays with its operator", same_operator)

    job = before.job_of(tx.user_id)
    by_dispatcher = storms.all_changes(before.storms, (_, _, _) => job is :dispatcher)
    tx.guard_rule("only a dispatcher declares a storm", by_dispatcher)

    // Or the same damage could be claimed, and paid for, under each of two names.
    are_apart = storms.all_changes(before.storms, (id, _, storm) => {
      storm is some(saved) and not after.overlaps_other_storm(id, saved.period)
    })

    tx.guard_rule("storms don't overlap", are_apart)

    // With these two as well, each moment of a claim's period is in its own storm and no other.
    is_in_storm = cases.all_changes(before.cases, (_, was, saved) => match (was, saved) {
      (none, some(case)) => storms.get(case.report.storm) is some(storm)
        and case_rules.is_within(case.report.period, storm.period)
      else => true
    })

    kept_in_storm = tx.keeps_rule("a claim is filed for a time within its storm", is_in_storm)
    proved require kept_in_storm

    keeps_claims = storms.all_changes(before.storms, (id, was, saved) => match (was, saved) {
      (some(earlier), some(storm)) => before.cases.count_by(it => it.storm, id) == 0
        or case_rules.is_within(earlier.period, storm.period)
      else => true
    })

    kept_claims = tx.keeps_rule("a storm that has claims only grows", keeps_claims)
    proved require kept_claims

    // Or a dispatcher could choose which schedule pays its claims.
    keeps_day = storms.all_changes(before.storms, (id, _, _) => after.keeps_first_day(before, id))
      and first_days.all_changes(before.first_days, (id, _, _) => {
        before.has_claims(id) and after.keeps_first_day(before, id)
      })

    kept_day = tx.keeps_rule("a storm that has claims keeps its first day", keeps_day)
    proved require kept_day

    by_operator = logs.all_changes(before.logs, ((id, _), _, _) => {
      before.trucks.get(id) is some(truck) and job.speaks_for(truck.operator)
    })

    by_keeper = by_operator and vouched.all_changes(before.vouched, ((id, _), _, _) => {
      before.trucks.has(id) and job is :dispatcher
    })

    tx.guard_rule("only a dispatcher or its operator adds to a truck's log", by_keeper)

    keeps_fixes = only_grows(before.logs, logs) and only_grows(before.vouched, vouched)
    tx.guard_rule("a log is in order, and its fixes never change", keeps_fixes)

    spares_timely = vouched.all_changes(before.vouched, (key, _, saved) => {
      overruled(logs.get(key) else [], saved else []).all(fix => fix.is_late_for_any())
    })

    spares_vouched = logs.all_changes(before.logs, (key, was, saved) => {
      checked = vouched.get(key) else return true
      overruled(saved else [], checked) == overruled(was else [], checked)
    })

    tx.guard_rule(
      "only a late fix is overruled, and only afterward",
      spares_timely and spares_vouched,
    )

    // With these two, `Case.is_late` can be trusted, whichever route saves a fix or a claim.
    claim_count = before.cases.size()
    is_marked = all_new_fixes(before.logs, logs, fix => fix.late_for == claim_count)
      and all_new_fixes(before.vouched, vouched, fix => fix.late_for == 0)
    tx.guard_rule("a fix is late for earlier claims until a dispatcher sends it", is_marked)

    is_counted = cases.all_changes(before.cases, (_, was, saved) => {
      saved is none or saved?.earlier_claims == (was?.earlier_claims else claim_count)
    })

    tx.guard_rule("a claim keeps its place in the order of filing", is_counted)

    tx.guard_rule("history is never rewritten", history.all_old_rows(before.history, _ => false))

    // `keeps_rule` guards a rule, and the line after it has it proved for every route as well.
    is_as_filed = cases.all_changes(before.cases, (_, was, saved) => match (was, saved) {
      (none, some(case)) => case_rules.is_new_from(case, tx.user_id)
      (some(earlier), some(case)) => case_rules.is_as_filed(earlier, case)
      (_, none) => false
    })

    kept_as_filed = tx.keeps_rule("a claim stays as its resident filed it", is_as_filed)
    proved require kept_as_filed

    is_from_register = after.all_edited_cases(before, (was, case) => {
      if case.report.property == was.report.property { return case.address == was.address }
      before.properties.get(case.report.property) is some(property)
        and case_rules.is_corrected_to(was, case, property)
    })

    kept_from_register =
      tx.keeps_rule("a correction only moves a claim to a property's own site", is_from_register)
    proved require kept_from_register

    is_in_history = cases.all_changes(before.cases, (id, was, saved) => {
      (some(earlier), some(case)) = (was, saved) else return true
      if case.report.property == earlier.report.property { return true }
      entry = history.get((id, before.history.count_under(id))) else return false
      case_rules.shows_correction(entry, earlier, case, tx.user_id)
    })

    kept_in_history = tx.keeps_rule("the history shows every correction", is_in_history)
    proved require kept_in_history

    is_final = after.all_edited_cases(before, (was, case) => case_rules.keeps_settlement(was, case))
    kept_final = tx.keeps_rule("a settlement never changes", is_final)
    proved require kept_final

    is_near_side = after.all_edited_cases(before, (was, case) => {
      naming = case_rules.new_naming(was, case) else return true
      before.roads.get(case.site.road) is some(road)
        and case_rules.is_on_near_side(naming, case.site, road)
    })

    kept_near_side =
      tx.keeps_rule("a truck is named only with the object on its right", is_near_side)
    proved require kept_near_side

    is_asked = after.all_edited_cases(before, (was, case) => {
      naming = case_rules.new_naming(was, case) else return true
      before.trucks.get(naming.truck) is some(truck)
        and case_rules.asks_its_operator(naming, truck, tx.now)
    })

    kept_asked = tx.keeps_rule("a named truck's own operator is given ten days", is_asked)
    proved require kept_asked

    has_waited = after.all_edited_cases(before, (was, case) => {
      case_rules.waits_for_operator(was, case, tx.now)
        and case_rules.rules_only_on_dispute(was, case, tx.now)
    })

    kept_waiting = tx.keeps_rule("the operator gets its chance to answer", has_waited)
    proved require kept_waiting

    is_duplicate = after.all_edited_cases(before, (_, case) => {
      not case_rules.is_denied_as_duplicate(case) or before.paid.has(case.report.damage())
    })

    kept_duplicate =
      tx.keeps_rule("a claim is a duplicate only if its object has been paid for", is_duplicate)
    proved require kept_duplicate

    is_payable = after.all_edited_cases(before, (was, case) => case_rules.stays_payable(was, case))
    kept_payable = tx.keeps_rule("a dispute never holds up the resident", is_payable)
    proved require kept_payable

    by_right_person = after.all_edited_cases(
      before,
      (was, case) => case_rules.is_by_right_person(was, case, tx.user_id, job),
    )
    kept_right_person =
      tx.keeps_rule("each step is taken by the person whose job it is", by_right_person)
    proved require kept_right_person

    is_by_schedule = after.all_edited_cases(before, (was, case) => {
      :paid(payment) = case.outcome else return true
      was.outcome is :paid(_)
        or (before.schedule_for(case.report.storm) is some(schedule)
          and case_rules.is_within_schedule(case, payment, schedule))
    })

    kept_schedule = tx.keeps_rule("nobody is paid more than the schedule allows", is_by_schedule)
    proved require kept_schedule

    // An object stays listed as paid for, unless its claim has been corrected to another.
    stays_listed = paid.all_changes(before.paid, (damage, listed, _) => {
      id = listed else return true
      cases.get(id) is some(case) and case.report.damage() != damage
    })

    is_listed = cases.all_changes(before.cases, (id, was, saved) => {
      damage = saved?.paid_for() else return true
      was?.paid_for() == damage or paid.get(damage) == some(id)
    })

    is_paid_once = stays_listed and is_listed
    kept_paid_once = tx.keeps_rule("an object is paid for at most once in a storm", is_paid_once)
    proved require kept_paid_once

    is_freed = cases.all_changes(before.cases, (id, was, saved) => {
      damage = was?.paid_for() else return true
      saved?.paid_for() == damage or paid.get(damage) != some(id)
    })

    kept_freed = tx.keeps_rule("a corrected claim's payment leaves its old object", is_freed)
    proved require kept_freed

    is_as_issued = bills.all_changes(before.bills, (_, was, saved) => match (was, saved) {
      (none, _) => true
      (some(earlier), some(bill)) => bill_rules.is_as_issued(earlier, bill)
      (some(_), none) => false
    })

    kept_as_issued =
      tx.keeps_rule("a bill's lines never change, and a void bill stays void", is_as_issued)
    proved require kept_as_issued

    is_owed = after.all_new_bills(before, bill => bill.lines.all(line => {
      before.cases.get(line.case) is some(case) and bill_rules.is_owed(line, bill.operator, case)
    }))

    kept_owed =
      tx.keeps_rule("a bill charges the responsible operator no more than was paid", is_owed)
    proved require kept_owed

    is_billed_once = after.all_new_bills(before, bill => {
      bill_rules.repeats_no_claim(bill)
        and bill.lines.all(line => bills.count_by(it => it.live_line, line.case) == 1)
    })

    tx.guard_rule("a claim is on one live bill at most", is_billed_once)

    is_on_terms = after.all_new_bills(before, bill => {
      terms = before.operators.get(bill.operator) else return false
      if terms.kind is not :contractor { return false }
      cap = terms.storm_cap else return true
      live = bills.all_with_key(it => it.live_operator, bill.operator).values()
      bill_rules.is_within_cap(bill, cap, live)
    })

    tx.guard_rule("only a contractor is billed, and not past its cap", is_on_terms)

    by_right_job = bills.all_changes(before.bills, (_, was, saved) => {
      bill = saved else return true
      bill_rules.is_by_right_job(was, bill, job)
        and bill.lines.all(line => before.cases.get(line.case)?.claimant != tx.user_id)
    })

    kept_right_job =
      tx.keeps_rule("a step on a bill takes the right job, and never a claimant", by_right_job)
    proved require kept_right_job

    if not tx.skips_proof {
      proved require if before.lists_every_payment() { after.lists_every_payment() }
    }
  }
}

inline fn State.all_edited_cases(self, before: State, rule: fn(Case, Case) -> Bool) -> Bool {
  @cases.all_changes(before.cases, (_, was, saved) => match (was, saved) {
    (some(earlier), some(case)) => rule(earlier, case)
    else => true
  })
}

inline fn State.keeps_first_day(self, before: State, storm: Str) -> Bool {
  not before.has_claims(storm)
    or before.first_day_of(storm) is none
    or @first_day_of(storm) == before.first_day_of(storm)
}

inline fn State.all_new_bills(self, before: State, rule: fn(Bill) -> Bool) -> Bool {
  @bills.all_changes(before.bills, (_, was, saved) => match (was, saved) {
    (none, some(bill)) => rule(bill)
    else => true
  })
}

// Each claim that has been paid is the one that `paid` lists for its object and storm. That's true
// of a new store, and the rules have it proved for every change.
spec fn State.lists_every_payment(self) -> Bool {
  every id: Text {
    if @cases.row(id) is some(case) and case.outcome is :paid(_) {
      @paid.row(case.report.damage()) == some(id)
    }
  }
}

pub proof fn new_store_lists_every_payment() { claim State {}.lists_every_payment() }

pub proof fn no_object_is_paid_twice(state: State, first_id: Text, second_id: Text) {
  require state.lists_every_payment()
  claim if state.cases.row(first_id) is some(first)
      and state.cases.row(second_id) is some(second)
      and first.outcome is :paid(_)
      and second.outcome is :paid(_)
      and first.report.storm == second.report.storm
      and first.report.property == second.report.property
      and first.report.kind == second.report.kind {
    first_id == second_id
  }
}

pub fn State.job_of(self, member: Str) -> Job { @jobs.get(member) else :resident }

pub fn State.has_pending_claim(self, member: Str, damage: Damage) -> Bool {
  own = @cases.all_with_key(it => it.claimant, member).values()
  own.any(case => case.report.damage() == damage and case.outcome is :pending)
}

// How many properties have an address, however it's spelled.
pub fn State.count_at(self, address: Str) -> Int {
  @properties.count_by(it => it.address, address_key(address))
}

// Fails with 409 unless the site is clearly on one side of a road on the map.
pub fn State.place(self, site: Site) -> Placement {
  road = @roads.get(site.road)
    else fail error.conflict("That road isn't on the map.", code: "unknown_road")
  road.place(site.location) catch reason {
    fail match reason {
      :far_from_road =>
        error.conflict("The site is over 100 m from its road.", code: "far_from_road")
      :side_unclear => error.conflict(
        "The site is on its road's center line, or the road is drawn over itself there.",
        code: "side_unclear",
      )
    }
  }
}

pub fn State.overlaps_other_storm(self, id: Str, period: Period) -> Bool {
  @storms.all()
    .to_list()
    .any(((other_id, other)) => other_id != id and other.period.overlaps(period))
}

// Saves a claim after a step by staff or an operator, and adds the step to its history.
pub fn State.record(
  edit self,
  tx: Tx,
  id: Str,
  case: Case,
  step: Step,
  about: Naming?,
  note: Note?,
) {
  entry = Entry {
    at: tx.now,
    by: tx.user_id,
    step,
    truck: about?.truck,
    operator: about?.operator,
    note,
  }

  @cases.put(id, case)
  @add_to_history(id, entry)
}

// Saves a claim whose property has been corrected, and adds that to its history.
pub fn State.record_correction(edit self, tx: Tx, id: Str, was: Case, case: Case, note: Note) {
  @cases.put(id, case)
  @add_to_history(id, Entry {
    at: tx.now,
    by: tx.user_id,
    step: :corrected_property,
    truck: none,
    operator: none,
    note,
    old_property: was.report.property,
    new_property: case.report.property,
  })
}

// A claim's payment now counts for the object `to`, and `from` can be paid for again.
pub fn State.move_payment(edit self, id: Str, from: Damage, to: Damage) {
  if @paid.get(from) != some(id) { panic("every payment is listed for its object") }
  @paid.remove(from)
  @paid.insert(to, id)
}

fn State.add_to_history(edit self, id: Str, take entry: Entry) {
  @history.insert((id, @history.count_under(id)), entry)
}

pub fn State.has_claims(self, storm: Str) -> Bool { @cases.count_by(it => it.storm, storm) > 0 }

pub fn State.save_storm(edit self, id: Str, storm: Storm) {
  if @has_claims(id) and @first_day_of(id) is some(day) { @first_days.put(id, day) }
  @storms.put(id, storm)
}

// The day that a storm's schedule goes by, in UTC. Once it has a claim, that's the first day that
// it had then.
fn State.first_day_of(self, storm: Str) -> time.Date? {
  @first_days.get(storm) else time.date((try @storms.get(storm)).period.from)
}

// The schedule that was in force on a storm's first day.
pub fn State.schedule_for(self, storm: Str) -> Schedule? {
  day = @first_day_of(storm) else panic("a claim's storm is never removed")
  latest = @schedules.all().through(day).reversed().limit(1).values()
  latest.first()
}
