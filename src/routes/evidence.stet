// What the logs say about a claim.
import format
import json { Json }
import server/http { Request, SignedIn }
import server/verbs { Verbs }
import /src/access
import /src/evidence { Summary, examine_fleet, examine_truck, scene_of }
import /src/state { database }
import /src/tracking/findings { Finding, Verdict }
import /src/tracking/geo { Heading }
import /src/tracking/roads { Direction }
import ./limits { reads_logs }

pub fn add_routes(edit router: http.Router<Text>) {
  router.with(reads_logs, group => {
    group.read("GET /claims/:id/evidence", show_fleet)
    group.read("GET /claims/:id/evidence/:truck", show_truck)
  })
}

// The way that a truck goes to have the object on its right.
data NearSide { direction: Direction, heading: Heading }
data Evidence is Json { near_side: NearSide, trucks: List<Summary> }

fn show_fleet(caller: SignedIn<Text>, request: Request, id: Str) -> Evidence {
  database.read(request, state => {
    case = access.viewer_for(state, caller).case_for_county(state, id)
    scene = scene_of(state, case)
    direction = scene.placement.near_side()
    Evidence {
      near_side: NearSide { direction, heading: scene.placement.heading_when_going(direction) },
      trucks: examine_fleet(state, case, scene),
    }
  })
}

data TruckEvidence is Json { finding: format.Flat<Finding>, with_late_fixes: Verdict? }

fn show_truck(caller: SignedIn<Text>, request: Request, id: Str, truck: Str) -> TruckEvidence {
  database.read(request, state => {
    viewer = access.viewer_for(state, caller)
    case = viewer.case_to_review(state, id)
    viewer.permit_seeing_log(state, truck)
    found = examine_truck(state, case, truck)
    TruckEvidence { finding: format.Flat(found.finding), with_late_fixes: found.with_late_fixes }
  })
}
