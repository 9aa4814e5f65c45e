// The dispatcher's steps, which decide who has to answer a claim.
import error
import json { Json }
import server/http { Request, Response, SignedIn }
import server/verbs { Verbs }
import /src/access
import /src/evidence { examine_fleet, examine_truck, scene_of }
import /src/naming { Proposal }
import /src/state { database }
import /src/text { Label, Note }
import /src/tracking/roads { Site }
import ./limits { reads_logs }
import ./reasons { Reasons }
import ./views { view }

pub fn add_routes(edit router: http.Router<Text>) {
  // allow(mass-assignment): a dispatcher gives the whole site.
  router.write("POST /claims/:id/site", correct_site)
  router.write("POST /claims/:id/property", correct_property)
  router.with(reads_logs, group => {
    group.write("POST /claims/:id/confirm", confirm)
    group.write("POST /claims/:id/no-truck", find_no_truck)
  })
}

// The log is examined before the change, so that other writers don't wait for it. The change then
// checks that the site, and its place on the road, are the same.
fn confirm(caller: SignedIn<Text>, request: Request, id: Str, proposal: Proposal) -> Response {
  examination = database.read(request, state => {
    case = access.viewer_for(state, caller).case_to_work_on(state, id, :dispatcher)
    _ = error.check_field("truck", state.trucks.get(proposal.truck), "isn't registered")
    examine_truck(state, case, proposal.truck)
  })

  database.write(request, caller, (state, tx) => {
    viewer = access.writer_for(state, tx)
    var case = viewer.case_to_work_on(state, id, :dispatcher)
    truck = state.trucks.get(proposal.truck) else panic("a truck is never removed")
    placement = state.place(case.site)
    case.confirm(proposal, truck.operator, examination, placement, tx.now) catch refusal {
      fail refusal.error()
    }

    state.record(tx, id, case, :confirmed, case.responsibility.naming(), proposal.note)
    http.json_of(200, view(viewer, id, case))
  })
}

fn find_no_truck(caller: SignedIn<Text>, request: Request, id: Str, reasons: Reasons) -> Response {
  (site, likely) = database.read(request, state => {
    case = access.viewer_for(state, caller).case_to_work_on(state, id, :dispatcher)
    fleet = examine_fleet(state, case, scene_of(state, case))
    (case.site, fleet.filter(found => found.verdict is :likely).map(found => found.truck))
  })

  database.write(request, caller, (state, tx) => {
    viewer = access.writer_for(state, tx)
    var case = viewer.case_to_work_on(state, id, :dispatcher)
    case.find_no_truck(site, likely) catch refusal { fail refusal.error() }
    state.record(tx, id, case, :found_no_truck, none, reasons.note)
    http.json_of(200, view(viewer, id, case))
  })
}

data Correction is Json { site: Site, note: Note }

// For damage that isn't where the register has the property, such as a fence along a side road.
fn correct_site(
  caller: SignedIn<Text>,
  request: Request,
  id: Str,
  correction: Correction,
) -> Response {
  database.write(request, caller, (state, tx) => {
    viewer = access.writer_for(state, tx)
    var case = viewer.case_to_work_on(state, id, :dispatcher)
    _ = state.place(correction.site)
    case.correct_site(correction.site) catch refusal { fail refusal.error() }
    state.record(tx, id, case, :corrected_site, none, correction.note)
    http.json_of(200, view(viewer, id, case))
  })
}

data PropertyCorrection is Json { property: Label, note: Note }

// For a claim that was filed for the wrong address.
fn correct_property(
  caller: SignedIn<Text>,
  request: Request,
  id: Str,
  correction: PropertyCorrection,
) -> Response {
  database.write(request, caller, (state, tx) => {
    viewer = access.writer_for(state, tx)
    was = viewer.case_to_work_on(state, id, :dispatcher)
    property = error.check_field(
      "property",
      state.properties.get(correction.property),
      "isn't in the register",
    )
    var case = copy was
    case.correct_property(correction.property, property) catch refusal { fail refusal.error() }
    state.move_to_new_object(id, was, case) catch refusal { fail refusal.error() }
    state.record_correction(tx, id, was, case, correction.note)
    http.json_of(200, view(viewer, id, case))
  })
}
