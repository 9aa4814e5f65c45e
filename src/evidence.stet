// Tests a claim against the stored map and logs. Nothing is cached, so a log that comes late counts
// against its truck from then on.
import json { Json }
import ./cases { Case }
import ./fleet { Truck }
import ./refusals { Refusal }
import ./state { State }
import ./tracking/findings { Finding, Scene, Verdict, margin }
import ./tracking/fitting { Gate }
import ./tracking/gaps { could_visit, is_at_zero, is_fully_logged, is_jump, look_ahead }
import ./tracking/geo { Position }
import ./tracking/logs { Excerpt, Fix }
import ./tracking/network { Network }
import ./tracking/period { Period }
import ./tracking/roads { Placement, Site }

// Fails with 409 if the map has changed so that the site is no longer beside its road.
pub fn scene_of(state: State, case: Case) -> Scene {
  claim if succeeds {
    identical(result.location, case.site.location)
      and state.place(case.site) returns placed
      and identical(result.placement, placed)
  }

  placement = state.place(case.site)
  var network = Network.around(case.site.location)

  // The site's own road goes first, so its segments have the same numbers in the network.
  network.add(state.roads.get(case.site.road) else panic("the site has been placed on it"))
  for row in state.roads.all() {
    if row.key() != case.site.road { network.add(row.value()) }
  }

  gate = Gate.on(network, placement.segment, placement.fraction)
  Scene { location: case.site.location, placement, network, gate }
}

// What a truck's log says about a site.
pub data Examination {
  site: Site,
  placement: Placement,
  finding: Finding,
  nearest_meters: Int? = none,       // from the site to the nearest fix that was examined
  with_late_fixes: Verdict? = none,  // the whole log's verdict, if that's weaker than the finding's
}

// The truck has to be in the register. Fails with 409 if it was out of service.
pub fn examine_truck(state: State, case: Case, id: Str) -> Examination {
  scene = scene_of(state, case)
  truck = state.trucks.get(id) else panic("the truck is registered")
  read_and_judge(state, scene, case, id, truck) catch refusal { fail refusal.error() }
}

// Fails with a Refusal if the truck was out of service.
fn read_and_judge(state: State, scene: Scene, case: Case, id: Text, truck: Truck) -> Examination {
  claim if fails or result.finding.verdict is :elsewhere {
    is_accounted_for(state, case, id, truck, scene.location, scene.placement.setback)
  }

  fixes = fixes_around(state, id, case.report.period)
  if absence(truck, fixes, case.report.period) is some(refusal) { fail refusal }
  sequel = sequel_to(fixes, state, id, case)
  judge(scene, case, truck, Excerpt { fixes, sequel })
}

fn fixes_around(state: State, truck: Str, period: Period) -> List<Fix> {
  claim state.is_log_of(truck, period, result)

  state.log_during(truck, Period { from: period.from - margin, to: period.to + margin })
}

// Why a truck is left out of the evidence, if it is. A log counts for more than the register, which
// may have its dates wrong. What a new truck logs once it's in service casts no doubt on them.
fn absence(truck: Truck, log: [Fix], period: Period) -> Refusal? {
  if truck.retired_at is some(retired) and retired <= period.from and log.is_empty() {
    return :truck_retired
  }

  start = try truck.in_service_at
  if start >= period.to and log.all(fix => fix.at >= start) { :truck_not_in_service } else { none }
}

// The next day of a truck's log, which may show that its receiver was stuck. It's only read if
// `fixes` end on a repeated position, with or without the late ones.
fn sequel_to(fixes: [Fix], state: State, truck: Str, case: Case) -> List<Fix> {
  may_be_stuck =
    ends_on_repeat(fixes, _ => true) or ends_on_repeat(fixes, fix => case.is_timely(fix))
  if not may_be_stuck { return [] }
  end = case.report.period.to + margin
  state.log_during(truck, Period { from: end, to: end + look_ahead })
}

fn ends_on_repeat(fixes: [Fix], counts: fn(Fix) -> Bool) -> Bool {
  last = fixes.find_last_where(counts) else return false
  fixes[..last].last_where(counts)?.position == fixes[last].position
}

// Examines a log with and without its late fixes, and gives the stronger verdict, so that an
// operator can't clear its own truck once it's been claimed against. A tie uses the whole log.
fn judge(scene: Scene, case: Case, truck: Truck, log: Excerpt) -> Examination {
  // Late fixes count against a truck, and never for it. The strongest verdict is numbered 0.
  spec without_late = Excerpt { fixes: on_time(log.fixes, case), sequel: on_time(log.sequel, case) }
  claim Int(result.finding.verdict) <= Int(scene.examine(log, case.report.period).verdict)
  claim if not is_excused(truck, without_late.fixes, case.report.period) {
    Int(result.finding.verdict) <= Int(scene.examine(without_late, case.report.period).verdict)
  }

  // So a truck is `elsewhere` only if its log clears it both ways.
  spec place = scene.location
  spec radius = scene.placement.setback
  claim if result.finding.verdict is :elsewhere {
    is_alibi(log.fixes, place, radius, case.report.period)
      and (is_alibi(without_late.fixes, place, radius, case.report.period)
        or is_excused(truck, without_late.fixes, case.report.period))
  }

  whole = examine_log(scene, case, log)
  verdict = whole.finding.verdict

  // A long log near the site is slow to fit, and no verdict is stronger than `likely`.
  if verdict is :likely { return whole }
  timely_log = log.narrowed(fix => case.is_timely(fix)) else return whole
  if absence(truck, timely_log.fixes, case.report.period) is not none { return whole }
  timely = examine_log(scene, case, timely_log)
  if not timely.finding.verdict.is_stronger_than(verdict) { return whole }
  Examination { ..timely, with_late_fixes: verdict }
}

fn examine_log(scene: Scene, case: Case, log: Excerpt) -> Examination {
  nearest = log.fixes.map(fix => scene.location.distance_to(fix.position)).min_by(meters => meters)
  Examination {
    site: case.site,
    placement: scene.placement,
    finding: scene.examine(log, case.report.period),
    nearest_meters: nearest.map(meters => meters.round().to_int() else panic("it's on the Earth")),
  }
}

// A truck's examination in brief.
pub data Summary is Json {
  truck: Text,
  operator: Text,
  verdict: Verdict,
  blade_down_passes: Int,  // with the object on its right
  nearest_meters: Int?,
  with_late_fixes: Verdict?,
}

// Every truck that was in service, with the strongest case first.
pub fn examine_fleet(state: State, case: Case, scene: Scene) -> List<Summary> {
  spec place = scene.location
  spec radius = scene.placement.setback
  claim if result.all(summary => summary.verdict is :elsewhere) {
    is_fleet_accounted_for(state, case, place, radius)
  }

  var summaries = List<Summary>()
  trucks = state.trucks.all().to_list()
  for done, (id, truck) in trucks {
    invariant if summaries.all(summary => summary.verdict is :elsewhere) {
      every row in trucks[..done] { is_accounted_for(state, case, row.0, row.1, place, radius) }
    }

    if summarize(state, scene, case, id, truck) is some(summary) { summaries.push(summary) }
  }

  summaries.sorted_by(summary => {
    (Int(summary.verdict), -summary.blade_down_passes, summary.nearest_meters else Int.max_value())
  })
}

// It's none for a truck that was out of service.
fn summarize(state: State, scene: Scene, case: Case, id: Text, truck: Truck) -> Summary? {
  claim if result is none or result?.verdict is some(:elsewhere) {
    is_accounted_for(state, case, id, truck, scene.location, scene.placement.setback)
  }

  found = read_and_judge(state, scene, case, id, truck) catch Refusal(_) { return none }
  finding = found.finding
  Summary {
    truck: id,
    operator: truck.operator,
    verdict: finding.verdict,
    blade_down_passes: finding.passes.count(pass => pass.side is :right and pass.blade is :down),
    nearest_meters: found.nearest_meters,
    with_late_fixes: found.with_late_fixes,
  }
}

// That the logs rule out every truck, for this site and period. Only `rule_out_fleet` makes one.
pub type RuledOut { pub readonly site: Site, pub readonly period: Period }

// A pass on the far side isn't enough to refuse a resident, since its direction comes from a fit,
// which can be wrong. With no trucks in the register there's no evidence either way.
pub fn rule_out_fleet(state: State, case: Case) -> RuledOut? {
  claim if succeeds and result is some(found) {
    identical(found.site, case.site)
      and found.period == case.report.period
      and state.place(found.site) returns placed
      and is_fleet_accounted_for(state, case, found.site.location, placed.setback)
  }

  fleet = examine_fleet(state, case, scene_of(state, case))
  if fleet.is_empty() or fleet.any(summary => summary.verdict is not :elsewhere) { return none }
  RuledOut { site: case.site, period: case.report.period }
}

// Whether no truck in the register can have come within `radius` meters of a place in a claim's
// period.
spec fn is_fleet_accounted_for(state: State, case: Case, place: Position, radius: F64) -> Bool {
  every id: Text {
    if state.trucks.row(id) is some(truck) {
      is_accounted_for(state, case, id, truck, place, radius)
    }
  }
}

// Its own stored log clears it, both with and without the fixes that are late.
spec fn is_accounted_for(
  state: State,
  case: Case,
  id: Text,
  truck: Truck,
  place: Position,
  radius: F64,
) -> Bool {
  spec period = case.report.period
  any log: List<Fix> {
    spec timely = on_time(log, case)
    state.is_log_of(id, period, log)
      and (is_alibi(log, place, radius, period) or is_excused(truck, log, period))
      and (is_alibi(timely, place, radius, period) or is_excused(truck, timely, period))
  }
}

spec fn on_time(log: [Fix], case: Case) -> [Fix] {
  log.filter(fix => fix.late_for <= case.earlier_claims)
}

// It had been retired and logged nothing, or it went into service and began to log only afterward.
spec fn is_excused(truck: Truck, log: [Fix], period: Period) -> Bool {
  spec was_retired = truck.retired_at is some(retired) and retired <= period.from
  spec was_bought_later = truck.in_service_at is some(start) and start >= period.to
  (was_retired and log.is_empty())
    or (was_bought_later and every fix in log { fix.at >= period.to })
}

// The log has no silence, jump or fix at 0, 0 in the period, and never leaves time to get to the
// place.
spec fn is_alibi(log: [Fix], place: Position, radius: F64, period: Period) -> Bool {
  is_fully_logged(log, period) and every i in 1..log.size {
    (first, second) = (log[i - 1], log[i])
    if first.at < period.to and second.at > period.from {
      not could_visit(first, second, place, radius)
        and if second.at - first.at <= 120s {
          not is_jump(first, second) and not is_at_zero(first) and not is_at_zero(second)
        }
    }
  }
}
