// Each test plays a scene in two worlds that differ in a secret. Outsiders then try every route,
// and the test fails if one of them is sent anything different.
import json
import server/scenarios { Reply, anonymous }
import server/two_worlds
import ./main as service
import ./scenes {
  County, admin_settings, file_claim, reasons, repair, report_body, send_correction, set_up_county,
  sign_up,
}

with scenarios

// two_worlds tries every word of a scene in every input. GET /trucks/:id/log has three, which makes
// more requests than a test can hold, so this leaves out the two routes for logs. They read no
// claim.
fn main() { service.serve(has_log_routes: false) }

fn without_logs(scene: fn()) { scenarios.run(main, settings: admin_settings, scene) }

// The truck has no log, so it takes a direction and a note.
fn name_truck(county: County, path: Str, truck: Str) {
  body = json.object().put("truck", truck).put("direction", "forward").put("note", "Theirs.")
  expect county.dispatcher.post("{path}/confirm", body.finish()).status() == 200
}

fn pay(county: County, path: Str) -> Reply {
  reply = county.adjuster.post("{path}/pay", repair)
  expect reply.status() == 200
  reply
}

test "a neighbor and another operator can't tell that Ann has filed a claim, or been paid" {
  set_time_limit(10m)
  two_worlds.run(without_logs, worlds => {
    (county, ann, bo) = (set_up_county(), sign_up("ann"), sign_up("bo"))
    name_truck(county, file_claim(bo, kind: "fence"), "garage-1")

    _ = worlds.secretly(owner: ann, outsiders: [bo, county.garage, anonymous()], () => {
      filed = ann.post("/claims", report_body())
      path = "/claims/{filed.text_at("id")}"
      name_truck(county, path, "acme-1")
      expect county.acme.post("{path}/contest", reasons).status() == 200
      _ = pay(county, path)
      filed
    })

    // It's for the same mailbox. Ann's claim is now between two that the outsiders can list.
    name_truck(county, file_claim(bo), "garage-1")
    worlds.also_get(["/claims?limit=1", "/queue?limit=1", "/storms/feb-1/claims?limit=1"])
  })
}

test "an operator whose truck is released can't tell what becomes of the claim" {
  set_time_limit(10m)
  two_worlds.run(without_logs, worlds => {
    (county, ann) = (set_up_county(), sign_up("ann"))
    path = file_claim(ann)
    name_truck(county, path, "acme-1")
    expect county.acme.post("{path}/contest", reasons).status() == 200
    expect county.supervisor.post("{path}/release", reasons).status() == 200

    _ = worlds.secretly(owner: ann, outsiders: [county.acme], () => {
      for property in ["oak-13", "oak-12"] {
        expect send_correction(county.dispatcher, path, property).status() == 200
      }

      name_truck(county, path, "garage-1")
      pay(county, path)
    })
  })
}

test "a resident can't tell who was named, or how they answered" {
  set_time_limit(10m)
  two_worlds.run(without_logs, worlds => {
    (county, ann) = (set_up_county(), sign_up("ann"))
    path = file_claim(ann)
    _ = worlds.secretly_either(
      owner: county.supervisor,
      outsiders: [ann],
      () => {
        name_truck(county, path, "acme-1")
        expect county.acme.post("{path}/contest", reasons).status() == 200
        county.supervisor.post("{path}/release", reasons)
      },
      () => {
        name_truck(county, path, "garage-1")
        county.garage.post("{path}/accept", "")
      },
    )

    expect ann.post("{path}/uphold", reasons).status() == 403
  })
}

test "the operator that has to answer can't tell who is to be paid" {
  set_time_limit(10m)
  two_worlds.run(without_logs, worlds => {
    (county, ann) = (set_up_county(), sign_up("ann"))
    filed = worlds.secretly_either(
      owner: ann,
      outsiders: [county.acme],
      () => ann.post("/claims", report_body()),
      () => ann.post("/claims", report_body(payee: "Ann's son", contact: "555-0199")),
    )

    path = "/claims/{filed.text_at("id")}"
    name_truck(county, path, "acme-1")
    expect county.acme.post("{path}/contest", reasons).status() == 200
    expect county.acme.post("{path}/accept", "").status() == 409
  })
}

test "a claimant and another operator can't tell that acme has been given a cap, or billed" {
  set_time_limit(10m)
  two_worlds.run(without_logs, worlds => {
    (county, ann) = (set_up_county(), sign_up("ann"))
    path = file_claim(ann)
    name_truck(county, path, "acme-1")
    expect county.acme.post("{path}/accept", "").status() == 200
    _ = pay(county, path)

    _ = worlds.secretly(owner: county.acme, outsiders: [ann, county.garage], () => {
      terms = `{"name":"acme","kind":"contractor","storm_cap":50}`
      expect county.admin.put("/operators/acme", terms).status() == 200
      county.adjuster.post("/operators/acme/bills", "")
    })

    expect county.garage.post("{path}/contest", reasons).status() == 404
    expect ann.post("{path}/contest", reasons).status() == 403
  })
}

test "a supervisor can't tell that their own claim has been billed, if it's alone on its bill" {
  set_time_limit(10m)
  two_worlds.run(without_logs, worlds => {
    county = set_up_county()
    path = file_claim(county.supervisor)
    name_truck(county, path, "acme-1")
    expect county.acme.post("{path}/accept", "").status() == 200
    _ = pay(county, path)

    _ = worlds.secretly(
      owner: county.acme,
      outsiders: [county.supervisor],
      () => county.adjuster.post("/operators/acme/bills", ""),
    )
    expect county.supervisor.post("{path}/contest", reasons).status() == 403
  })
}
