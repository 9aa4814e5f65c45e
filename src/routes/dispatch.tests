import json
import tasks
import server/scenarios
import /src/replies { outcome }
import /src/scenes {
  County, drive, file_claim, load_property, load_road, reasons, record_no_truck, redraw_oak_road,
  set_up_county, set_up_one_truck, sign_up, true_log, upload_log, verdict_of, with_server,
}
import /src/tracking/logs { Fix }
import /src/tracking/sketch { at, fix }

with scenarios

test "a dispatcher confirms the likely truck, and its operator then sees the claim" {
  with_server(() => {
    (county, ann) = (set_up_county(), sign_up("ann"))
    drive(county.acme, "acme-1", 10)
    path = file_claim(ann)
    expect county.adjuster.post("{path}/confirm", `{"truck":"acme-1"}`).status() == 403
    expect county.dispatcher.post("{path}/confirm", `{"truck":"acme-9"}`).status() == 400

    confirmed = county.dispatcher.post("{path}/confirm", `{"truck":"acme-1"}`)
    expect confirmed.text_at("responsibility.operator") == "acme"
    expect confirmed.text_at("responsibility.grounds.pass.heading") == "east"
    expect county.dispatcher.post("{path}/confirm", `{"truck":"acme-1"}`).text_at("error")
      == "already_named"

    seen = county.acme.get(path)
    expect seen.text_at("responsibility.status") == "asked" and not seen.contains("555-0100")
    expect county.acme.get("{path}/evidence/acme-1").text_at("verdict") == "likely"
    for rivals in ["evidence", "evidence/garage-1"] {
      expect county.acme.get("{path}/{rivals}").status() == 403
    }

    expect county.garage.get(path).status() == 404
    expect not ann.get(path).contains("acme")
  })
}

test "a truck can't be named for its pass on the far side, or at all if it was elsewhere" {
  with_server(() => {
    county = set_up_county()
    drive(county.acme, "acme-1", -10)
    drive(county.garage, "garage-1", 10, north: 5000)
    path = file_claim(sign_up("ann"))
    for (truck, direction, refusal) in [
      ("acme-1", "backward", "wrong_side"),
      ("garage-1", "forward", "truck_elsewhere"),
      ("garage-1", "backward", "truck_elsewhere"),
    ] {
      body = json.object().put("truck", truck).put("direction", direction).put("note", "A hunch.")
      expect county.dispatcher.post("{path}/confirm", body.finish()).text_at("error") == refusal
    }
  })
}

test "a truck with a gap can be named, given a note and a direction that puts the object on its right" {
  with_server(() => {
    county = set_up_county()
    path = file_claim(sign_up("ann"), "oak-13")
    for (body, refusal) in [
      (`{"truck":"acme-1","note":"It's their route."}`, "needs_direction"),
      (`{"truck":"acme-1","direction":"forward","note":"It's their route."}`, "wrong_side"),
      (`{"truck":"acme-1","direction":"backward"}`, "needs_note"),
    ] {
      expect county.dispatcher.post("{path}/confirm", body).text_at("error") == refusal
    }

    body = `{"truck":"acme-1","direction":"backward","note":"It's their route."}`
    expect county.dispatcher.post("{path}/confirm", body).text_at("responsibility.grounds.verdict")
      == "unknown"
    expect county.acme.get("{path}/history").text_at("items.0.note") == "It's their route."
  })
}

test "a truck that passed with its blade up can be named, given just a note" {
  with_server(() => {
    county = set_up_one_truck()
    redraw_oak_road(county)
    upload_log(county.acme, "acme-1", true_log.map(entry => Fix { ..entry, blade: :up }))
    path = file_claim(sign_up("ann"), until: 3_600)
    expect verdict_of(county, path, "acme-1") == "blade_up"
    expect outcome(county.dispatcher.post("{path}/confirm", `{"truck":"acme-1"}`))
      == "409 needs_note"

    confirmed = county.dispatcher.post("{path}/confirm", `{"truck":"acme-1","note":"It was seen."}`)
    expect confirmed.status() == 200
    expect confirmed.text_at("responsibility.grounds.verdict") == "blade_up"
    expect confirmed.text_at("responsibility.grounds.direction") == "forward"
    expect confirmed.text_at("responsibility.grounds.pass.blade") == "up"
  })
}

test "a claim can't be examined while its road is drawn too far from its site" {
  with_server(() => {
    county = set_up_one_truck()
    redraw_oak_road(county)
    upload_log(county.acme, "acme-1", true_log)
    path = file_claim(sign_up("ann"), until: 3_600)
    redraw_oak_road(county, north: 200)
    for refused in [
      county.dispatcher.get("{path}/evidence"),
      county.dispatcher.get("{path}/evidence/acme-1"),
      county.dispatcher.post("{path}/confirm", `{"truck":"acme-1"}`),
      county.dispatcher.post("{path}/no-truck", reasons),
    ] {
      expect outcome(refused) == "409 far_from_road"
    }

    redraw_oak_road(county)
    expect verdict_of(county, path, "acme-1") == "likely"
  })
}

test "a truck that had been retired can't be named, unless it has a log" {
  with_server(() => {
    county = set_up_county()
    path = file_claim(sign_up("ann"))
    retired = `{"operator":"acme","retired_at":"2026-06-01T00:00:00Z"}`
    expect county.admin.put("/trucks/acme-1", retired).status() == 200

    body = `{"truck":"acme-1","direction":"forward","note":"It's their route."}`
    refused = county.dispatcher.post("{path}/confirm", body)
    expect outcome(refused) == "409 truck_retired"
    expect county.dispatcher.get("{path}/evidence/acme-1").text_at("error") == "truck_retired"

    drive(county.acme, "acme-1", 10)
    expect county.dispatcher.post("{path}/confirm", body).status() == 200
  })
}

// A crescent leaves Oak Road at -100 meters and rejoins it at 100. Its mailbox is on the inside, so
// on an eastbound truck's right. Returns a claim for that mailbox, over 420 seconds.
fn file_on_crescent(county: County) -> Text {
  load_road(county.admin, "oak", "Oak Road", [(-9000, 0), (-100, 0), (100, 0), (9000, 0)])
  load_road(county.admin, "elm", "Elm Crescent", [(-100, 0), (-100, 100), (100, 100), (100, 0)])
  load_property(county.admin, "elm-1", "1 Elm Crescent", Site { road: "elm", location: at(0, 94) })
  file_claim(sign_up("ann"), "elm-1", until: 420)
}

test "a truck that plowed a crescent both ways, with a fix each minute, can be made to answer" {
  with_server(() => {
    county = set_up_county()
    path = file_on_crescent(county)

    // On the way back it passes between two fixes, which Oak Road joins by a shorter route.
    points = [(848, 0), (368, 0), (-12, 100), (-392, 0), (-528, 0), (-100, 52), (232, 0), (712, 0)]
    log = List.filled_by(8, i => fix(i * 60, points[i].0, points[i].1))
    upload_log(county.dispatcher, "acme-1", log)

    found = county.dispatcher.get("{path}/evidence/acme-1")
    expect found.text_at("verdict") == "nearby"
    expect found.json_at("passes")
      == `[{"from":"2027-02-01T08:01:00.000Z","to":"2027-02-01T08:02:00.000Z","direction":"backward","heading":"west","side":"left","blade":"down"}]`
    expect found.int_at("gaps.size") == 0

    // The garage's truck has no log, so it comes first.
    fleet = county.dispatcher.get("{path}/evidence")
    expect fleet.text_at("trucks.1.truck") == "acme-1"
      and fleet.text_at("trucks.1.verdict") == "nearby"

    for (body, refusal) in [
      (`{"truck":"acme-1","note":"It came back."}`, "needs_direction"),
      (`{"truck":"acme-1","direction":"forward"}`, "needs_note"),
      (`{"truck":"acme-1","direction":"backward","note":"It came back."}`, "wrong_side"),
    ] {
      expect county.dispatcher.post("{path}/confirm", body).text_at("error") == refusal
    }

    body = `{"truck":"acme-1","direction":"forward","note":"It came back."}`
    expect county.dispatcher.post("{path}/confirm", body).text_at("responsibility.grounds.verdict")
      == "nearby"
    expect county.acme.get(path).text_at("responsibility.status") == "asked"
  })
}

test "a truck that plowed round the loop at the end of a court can be made to answer" {
  with_server(() => {
    county = set_up_county()
    loop_points = [(0, 500), (12, 488), (24, 500), (12, 512), (0, 500)]
    load_road(county.admin, "ash", "Ash Court", [(-900, 500), (0, 500)])
    load_road(county.admin, "ash-loop", "Ash Court", loop_points)
    load_property(county.admin, "ash-1", "1 Ash Court", Site {
      road: "ash-loop",
      location: at(22, 490),
    })

    // It goes counterclockwise, with the mailbox on its right, and logs where it is every second.
    way_in = List.filled_by(100, i => (i * 5 - 500, 500))
    round = List.filled_by(16, i => {
      ((x0, y0), (x1, y1)) = (loop_points[i / 4], loop_points[i / 4 + 1])
      (x0 + (x1 - x0) * (i % 4) / 4, y0 + (y1 - y0) * (i % 4) / 4)
    })

    points = way_in + round + [(0, 500)] + way_in.reversed()
    log = List.filled_by(points.size, i => fix(i, points[i].0, points[i].1))
    upload_log(county.acme, "acme-1", log)

    path = file_claim(sign_up("ann"), "ash-1")
    body = `{"truck":"acme-1","direction":"forward","note":"It's their route."}`
    expect county.dispatcher.post("{path}/confirm", body).status() == 200
  })
}

test "a truck that doubled back past a mailbox can be named, though it's far_side" {
  with_server(() => {
    county = set_up_one_truck()

    // It goes from 300 meters east to 40 west, back to 40 east, and then west for good.
    upload_log(county.dispatcher, "acme-1", List.filled_by(601, i => {
      east = if i <= 68 { 300 - i * 5 } else { 40 - (i - 84).abs() * 5 }
      fix(i, east, 0)
    }))

    path = file_claim(sign_up("ann"), until: 600)
    expect county.dispatcher.get("{path}/evidence/acme-1").text_at("verdict") == "far_side"
    for (body, refusal) in [
      (`{"truck":"acme-1","note":"It came back."}`, "needs_direction"),
      (`{"truck":"acme-1","direction":"forward"}`, "needs_note"),
      (`{"truck":"acme-1","direction":"backward","note":"It came back."}`, "wrong_side"),
    ] {
      refused = county.dispatcher.post("{path}/confirm", body)
      expect outcome(refused) == "409 {refusal}"
    }

    body = `{"truck":"acme-1","direction":"forward","note":"It came back."}`
    expect county.dispatcher.post("{path}/confirm", body).status() == 200
    expect county.acme.get(path).json_at("responsibility.grounds")
      == `{"verdict":"far_side","direction":"forward"}`
    expect county.acme.post("{path}/contest", reasons).status() == 200
  })
}

test "a dispatcher can't confirm a truck for their own claim, or a withdrawn one" {
  with_server(() => {
    (county, ann) = (set_up_county(), sign_up("ann"))
    drive(county.acme, "acme-1", 10)
    (own, withdrawn) = (file_claim(county.dispatcher), file_claim(ann))
    expect ann.post("{withdrawn}/withdraw", "").status() == 200
    for (path, refusal) in [(own, "own_claim"), (withdrawn, "closed")] {
      expect county.dispatcher.post("{path}/confirm", `{"truck":"acme-1"}`).text_at("error")
        == refusal
    }
  })
}

test "a dispatcher can't pass over a likely truck, unless a supervisor has released it" {
  with_server(() => {
    county = set_up_county()
    path = file_claim(sign_up("ann"))
    expect county.dispatcher.post("{path}/no-truck", reasons).text_at("responsibility.status")
      == "no_truck"

    // The log comes late.
    drive(county.acme, "acme-1", 10)
    expect county.dispatcher.post("{path}/no-truck", reasons).text_at("error") == "truck_is_likely"
    expect county.dispatcher.post("{path}/confirm", `{"truck":"acme-1"}`).status() == 200
    expect county.acme.post("{path}/contest", reasons).status() == 200
    expect county.dispatcher.post("{path}/no-truck", reasons).text_at("error") == "already_named"
    expect county.supervisor.post("{path}/release", reasons).status() == 200
    record_no_truck(county.dispatcher, path)
  })
}

fn site_at(north: Int) -> Text {
  json.encode(Correction {
    site: Site { road: "oak", location: at(0, north) },
    note: "I went to look.",
  })
}

test "a corrected site is tested afresh, until a truck is named" {
  with_server(() => {
    county = set_up_county()
    drive(county.garage, "garage-1", -10)
    path = file_claim(sign_up("ann"), kind: "fence")
    record_no_truck(county.dispatcher, path)
    expect county.dispatcher.post("{path}/site", site_at(0)).text_at("error") == "side_unclear"
    expect county.dispatcher.post("{path}/site", site_at(8)).text_at("responsibility.status")
      == "open"
    expect county.dispatcher.post("{path}/confirm", `{"truck":"garage-1"}`).status() == 200
    expect county.dispatcher.post("{path}/site", site_at(-8)).text_at("error") == "already_named"
  })
}

test "a truck isn't confirmed by the old map while its road is redrawn the other way" {
  with_server(() => {
    county = set_up_county()
    drive(county.acme, "acme-1", 10)
    path = file_claim(sign_up("ann"))
    confirm = `{"truck":"acme-1"}`
    _ = simulate(only: [], () => tasks.map_index(2, i => {
      if i == 0 {
        return load_road(county.admin, "oak", "Oak Road", [(9000, 0), (-9000, 0)])
      }

      reply = county.dispatcher.post("{path}/confirm", confirm)
      if reply.status() == 200 { return }
      expect reply.text_at("error") == "road_redrawn"
      retry = county.dispatcher.post("{path}/confirm", confirm)
      expect retry.text_at("responsibility.grounds.direction") == "backward"
    }))

    expect county.acme.get(path).text_at("responsibility.grounds.pass.heading") == "east"
  })
}

test "a truck isn't confirmed for a site that's moved across the road at the same time" {
  with_server(() => {
    county = set_up_county()
    drive(county.acme, "acme-1", 10)
    path = file_claim(sign_up("ann"))
    steps = [("confirm", `{"truck":"acme-1"}`), ("site", site_at(8))]
    statuses = simulate(only: [], () => {
      tasks.map_index(2, i => county.dispatcher.post("{path}/{steps[i].0}", steps[i].1).status())
    })

    expect statuses.sorted() == [200, 409]
  })
}
