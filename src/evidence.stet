// Tests a claim against the stored map and logs. Nothing is cached, so a log that comes late counts
// from then on.
import json { Json }
import ./cases { Case }
import ./naming { Examination }
import ./state { State }
import ./tracking/findings { Scene, Verdict, margin }
import ./tracking/fitting { Gate }
import ./tracking/logs { Fix }
import ./tracking/network { Network }
import ./tracking/period { Period }

// Fails with 409 if the map has changed so that the site is no longer beside its road.
pub fn scene_of(state: State, case: Case) -> Scene {
  placement = state.place(case.site)
  var network = Network.around(case.site.location)

  // The site's own road goes first, so its segments have the same numbers in the network.
  network.add(state.roads.get(case.site.road) else panic("the site has been placed on it"))
  for row in state.roads.all() {
    if row.key() != case.site.road { network.add(row.value()) }
  }

  gate = Gate.on(network, placement.segment, placement.fraction)
  Scene { location: case.site.location, placement, network, gate }
}

fn log_around(state: State, truck: Str, period: Period) -> List<Fix> {
  state.log_during(truck, Period { from: period.from - margin, to: period.to + margin })
}

pub fn examine_truck(state: State, case: Case, truck: Str) -> Examination {
  (scene, period) = (scene_of(state, case), case.report.period)
  finding = scene.examine(log_around(state, truck, period), period)
  Examination { site: case.site, placement: scene.placement, finding }
}

// A truck's finding in brief. `nearest_meters` is from the site to its nearest fix, if it has any.
pub data Summary is Json {
  truck: Text,
  operator: Text,
  verdict: Verdict,
  blade_down_passes: Int,  // with the object on its right
  nearest_meters: Int?,
}

// Every truck that was in service, with the strongest case first.
pub fn examine_fleet(state: State, case: Case, scene: Scene) -> List<Summary> {
  period = case.report.period
  var summaries = List<Summary>()
  for (id, truck) in state.trucks.all().to_list() {
    log = log_around(state, id, period)
    if log.is_empty() and truck.retired_at is some(retired) and retired <= period.from { continue }
    finding = scene.examine(log, period)
    nearest = log.map(fix => scene.location.distance_to(fix.position)).min_by(meters => meters)
    summaries.push(Summary {
      truck: id,
      operator: truck.operator,
      verdict: finding.verdict,
      blade_down_passes: finding.passes.count(pass => pass.side is :right and pass.blade is :down),
      nearest_meters: nearest.map(
        meters => meters.round().to_int() else panic("it's on the Earth")
      ),
    })
  }

  summaries.sorted_by(summary => {
    (Int(summary.verdict), -summary.blade_down_passes, summary.nearest_meters else Int.max_value())
  })
}

// A pass on the far side isn't enough to refuse a resident, since its direction comes from a fit,
// which can be wrong. With no trucks in the register there's no evidence either way.
pub fn rules_out_every_truck(fleet: [Summary]) -> Bool {
  not fleet.is_empty() and fleet.all(summary => summary.verdict is :elsewhere)
}
