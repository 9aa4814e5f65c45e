// The stored data, and the rules that every change has to follow.
part stored_bills, stored_cases, stored_logs
part rules/registers, rules/storms, rules/logs, rules/claims, rules/payments, rules/steps
part rules/bills

import error
import time
import server/saved_state { Tx }
import server/store
import ./bill_rules
import ./bills { Bill, Line, cut_to_cap }
import ./case_rules
import ./cases { Case, Damage, Naming }
import ./fleet { Operator, Truck }
import ./history { Entry, Step }
import ./jobs { Job }
import ./properties { Property, address_key }
import ./refusals { Refusal }
import ./schedule { Schedule, Usd }
import ./storms { Storm }
import ./text { Note }
import ./tracking/logs { Fix, additions, fix_at, max_fixes_per_piece, piece_of, with_additions }
import ./tracking/period { Period }
import ./tracking/roads { Placement, Road, Site }

// The admin is a role of the accounts library.
pub const admin_role = 1

pub data PropertyIndexes { address: store.Index<Text> }

pub PropertyIndexes is store.Indexes<Text, Property> {
  // A rule keeps addresses apart, and not `add_unique`, since the store has to open even if an
  // earlier release let two spellings of one in.
  fn add_keys(edit self, _id: Text, property: Property) {
    @address.add(address_key(property.address))
  }
}

pub data StormIndexes { start: store.Index<Moment> }

pub StormIndexes is store.Indexes<Text, Storm> {
  fn add_keys(edit self, _id: Text, storm: Storm) { @start.add(storm.period.from) }
}

pub data CaseIndexes {
  claimant: store.Index<Text>,
  storm: store.Index<Text>,
  waiting: store.Index<(Text, Moment)>,
  debtor: store.Index<Text>,
}

pub CaseIndexes is store.Indexes<Text, Case> {
  fn add_keys(edit self, _id: Text, case: Case) {
    claim every operator: Text {
      @debtor.has(operator)
        == ((old @debtor).has(operator)
          or (case.debt() is some((naming, _)) and naming.operator == operator))
    }

    @claimant.add(case.claimant)
    @storm.add(case.report.storm)
    if case.debt() is some((naming, _)) { @debtor.add(naming.operator) }
    for (job, since) in case.waits_for() { @waiting.add((job.desk(), since)) }
  }
}

pub type State {
  pub operators: store.Table<Text, Operator> = store.Table(),
  pub jobs: store.Table<Text, Job> = store.Table(),  // by member
  pub trucks: store.Table<Text, Truck> = store.Table(),
  pub roads: store.Table<Text, Road> = store.Table(),
  pub properties: store.Table<Text, Property, store.InMemory, PropertyIndexes> = store.Table(),
  pub storms: store.Table<Text, Storm, store.InMemory, StormIndexes> = store.Table(),
  // for each storm that has been changed since its first claim
  pub first_days: store.Table<Text, time.Date> = store.Table(),
  // These two make up the trucks' logs, as stored_logs.stet explains.
  pub operator_fixes: FixTable = store.Table(),
  pub dispatcher_fixes: FixTable = store.Table(),
  pub cases: store.Table<Text, Case, store.InMemory, CaseIndexes> = store.Table(),
  pub history: store.Table<(Text, Int), Entry> = store.Table(),  // by claim, in order
  pub schedules: store.Table<time.Date, Schedule> = store.Table(),  // by the day that each starts
  pub paid: store.Table<Damage, Text> = store.Table(),  // the claim that each was paid on
  pub bills: store.Table<Text, Bill, store.InMemory, BillIndexes> = store.Table(),
}

pub State is store.Tables {
  operator_fixes as "logs"
  dispatcher_fixes as "vouched"
}

pub const database = saved_state.Database<State>.new()

pub State is saved_state.Stored {
  keeps_members = true

  // This runs after every change, whichever route made it. If a rule is broken, nothing is saved.
  // The rules are in src/rules/, by subject, and each is written in one of two ways:
  // - `guard_rule` checks it at each change.
  // - `keeps_rule` does too, and the `proved require` after it has it proved for every route.
  fn rules(before: State, after: State, edit tx: Tx) {
    // A new table won't compile until it's listed here, which is the time to give it rules.
    State {
      operators: _,
      jobs: _,
      trucks: _,
      roads: _,
      properties: _,
      storms: _,
      first_days: _,
      operator_fixes: _,
      dispatcher_fixes: _,
      cases: _,
      history: _,
      schedules: _,
      paid: _,
      bills: _,
    } = after

    check_registers(before, after, edit tx)
    check_storms(before, after, edit tx)
    check_logs(before, after, edit tx)
    check_lateness(before, after, edit tx)
    check_reports(before, after, edit tx)
    check_history(before, after, edit tx)
    check_settlements(before, after, edit tx)
    check_paid_objects(before, after, edit tx)
    check_namings(before, after, edit tx)
    check_turns(before, after, edit tx)
    check_bills(before, after, edit tx)

    // This has to stay here. The routes are asked to prove the helpers' `proved require` lines only
    // if this function has one of its own.
    if not tx.skips_proof {
      proved require if before.lists_every_payment() { after.lists_every_payment() }
    }
  }
}

pub fn State.job_of(self, member: Str) -> Job { @jobs.get(member) else :resident }

// How many properties have an address, however it's spelled.
pub fn State.count_at(self, address: Str) -> Int {
  @properties.count_by(it => it.address, address_key(address))
}

// Fails with 409 unless the site is clearly on one side of a road on the map.
pub fn State.place(self, site: Site) -> Placement {
  road = @roads.get(site.road)
    else fail error.conflict("That road isn't on the map.", code: "unknown_road")
  road.place(site.location) catch reason {
    fail match reason {
      :far_from_road =>
        error.conflict("The site is over 100 m from its road.", code: "far_from_road")
      :side_unclear => error.conflict(
        "The site is on its road's center line, or the road is drawn over itself there.",
        code: "side_unclear",
      )
    }
  }
}

pub fn State.overlaps_other_storm(self, id: Str, period: Period) -> Bool {
  @storms.all()
    .to_list()
    .any(((other_id, other)) => other_id != id and other.period.overlaps(period))
}

pub fn State.has_claims(self, storm: Str) -> Bool { @cases.count_by(it => it.storm, storm) > 0 }

pub fn State.save_storm(edit self, id: Str, storm: Storm) {
  if @has_claims(id) and @first_day_of(id) is some(day) { @first_days.put(id, day) }
  @storms.put(id, storm)
}

// The day that a storm's schedule goes by, in UTC. Once it has a claim, that's the first day that
// it had then.
fn State.first_day_of(self, storm: Str) -> time.Date? {
  @first_days.get(storm) else time.date((try @storms.get(storm)).period.from)
}

// The schedule that was in force on a storm's first day.
pub fn State.schedule_for(self, storm: Str) -> Schedule? {
  day = @first_day_of(storm) else panic("a claim's storm is never removed")
  latest = @schedules.all().through(day).reversed().limit(1).values()
  latest.first()
}
