// Correcting a claim that was filed for the wrong address.
import json
import tasks
import server/scenarios { Reply, TestClient, kill, start }
import ./replies { column, outcome }
import ./scenes {
  County, correction_note, file_claim, load_property, load_road, reasons, record_no_truck,
  redraw_oak_road, repair, report_body, send_correction, set_up_one_truck, sign_up, upload_log,
  verdict_of, with_server,
}
import ./tracking/roads { Site }
import ./tracking/sketch { at, fix }

with scenarios

const site_of_12 = Site { road: "oak", location: at(0, -6) }
const site_of_21 = Site { road: "oak", location: at(40, 6) }
const hour = 3_600

// Acme-1 plows east past number 12, on its right, and then 21, on its left. Ann claims for the
// mailbox at 21. Returns the county, Ann and her claim's path.
fn set_up_slip() -> (County, TestClient, Text) {
  (county, ann) = (set_up_one_truck(), sign_up("ann"))
  redraw_oak_road(county)
  load_property(county.admin, "oak-21", "21 Oak Road", site_of_21)
  upload_log(county.acme, "acme-1", [fix(600, -150, 0), fix(630, 150, 0)])
  (county, ann, file_claim(ann, "oak-21", until: hour))
}

fn steps(reader: TestClient, path: Str) -> Text {
  column(reader.get("{path}/history"), "items", "step").join(" ")
}

fn listed(reader: TestClient, list: Str) -> List<Text> {
  column(reader.get(list), "items", "id").map(id => "/claims/{id}")
}

test "a corrected claim is for the new property and not the old, also after a restart" {
  with_server(() => {
    (county, ann, path) = set_up_slip()
    dana = county.dispatcher
    filed = ann.get(path)
    expect verdict_of(county, path, "acme-1") == "unknown"

    corrected = send_correction(dana, path, "oak-12")
    expect corrected.status() == 200
    expect corrected.text_at("property") == "oak-12"
    expect corrected.text_at("address") == "12 Oak Road"
    expect corrected.json_at("site") == json.encode(site_of_12)

    for is_restarted in [false, true] {
      if is_restarted {
        kill()
        start([])
      }

      expect dana.get(path).body == corrected.body
      expect verdict_of(county, path, "acme-1") == "likely"
      history = dana.get("{path}/history")
      expect column(history, "items", "step") == ["corrected_property"]
      expect history.text_at("items.0.note") == correction_note
      expect history.text_at("items.0.old_property") == "oak-21"
      expect history.text_at("items.0.new_property") == "oak-12"
      expect listed(dana, "/storms/feb-1/claims?property=oak-12") == [path]
      expect listed(dana, "/storms/feb-1/claims?property=oak-21").is_empty()

      // Ann sees just those three things change.
      expect ann.get(path).body
        == filed.body
          .replace("oak-21", "oak-12")
          .replace("21 Oak Road", "12 Oak Road")
          .replace(json.encode(site_of_21), json.encode(site_of_12))
      expect ann.get("{path}/history").status() == 403
    }
  })
}

test "a property isn't corrected while a truck is named, and a released truck stays released" {
  with_server(() => {
    (county, _, path) = set_up_slip()
    dana = county.dispatcher
    westbound = `{"truck":"acme-1","direction":"backward","note":"It must have come back."}`
    expect dana.post("{path}/confirm", westbound).status() == 200
    for property in ["oak-12", "oak-21"] {
      expect outcome(send_correction(dana, path, property)) == "409 already_named"
    }

    expect county.acme.post("{path}/contest", reasons).status() == 200
    expect county.supervisor.post("{path}/release", reasons).status() == 200
    expect send_correction(dana, path, "oak-12").status() == 200
    expect outcome(dana.post("{path}/confirm", `{"truck":"acme-1"}`)) == "409 truck_released"
    expect county.adjuster.post("{path}/pay", repair).json_at("outcome.amount") == "75.00"
  })
}

test "a correction takes a dispatcher, a note, another known property and a live claim" {
  with_server(() => {
    (county, ann, path) = set_up_slip()
    dana = county.dispatcher
    for member in [ann, county.adjuster, county.supervisor, county.acme, county.admin] {
      for property in ["oak-12", "oak-99"] {
        expect outcome(send_correction(member, path, property)) == "403 not_your_job"
      }
    }

    expect dana.post("{path}/property", `{"property":"oak-12"}`).status() == 400
    expect outcome(send_correction(dana, file_claim(dana, "oak-21"), "oak-12")) == "403 own_claim"
    expect send_correction(dana, "/claims/none", "oak-12").status() == 404
    unknown = send_correction(dana, path, "oak-99")
    expect unknown.status() == 400 and unknown.text_at("field") == "property"
    expect outcome(send_correction(dana, path, "oak-21")) == "409 same_property"

    expect ann.post("{path}/withdraw", "").status() == 200
    expect send_correction(dana, path, "oak-99").status() == 400
    for property in ["oak-12", "oak-21"] {
      expect outcome(send_correction(dana, path, property)) == "409 closed"
    }

    expect steps(dana, path) == ""

    // A denied claim is closed too, though its truck is still named.
    denied = file_claim(ann, until: hour)
    expect dana.post("{denied}/confirm", `{"truck":"acme-1"}`).status() == 200
    expect county.acme.post("{denied}/accept", "").status() == 200
    denial = `{"reason":"not_eligible","note":"It isn't hers."}`
    expect county.adjuster.post("{denied}/deny", denial).status() == 200
    expect outcome(send_correction(dana, denied, "oak-21")) == "409 closed"
  })
}

test "a correction doesn't give a resident two pending claims for one damage" {
  with_server(() => {
    (county, ann, path) = set_up_slip()
    second = file_claim(ann, until: hour)
    expect outcome(send_correction(county.dispatcher, path, "oak-12")) == "409 already_filed"
    expect ann.post("{second}/withdraw", "").status() == 200

    // Neither her fence nor another member's claim is in the way.
    _ = file_claim(ann, kind: "fence")
    _ = file_claim(county.dispatcher)
    expect send_correction(county.dispatcher, path, "oak-12").status() == 200
    expect outcome(ann.post("/claims", report_body("oak-12"))) == "409 already_filed"
    expect ann.post("/claims", report_body("oak-21")).status() == 201
  })
}

test "a correction replaces a corrected site, and the history has every correction in order" {
  with_server(() => {
    (county, _, path) = set_up_slip()
    dana = county.dispatcher
    moved =
      json.object().put("site", Site { road: "oak", location: at(140, 6) }).put("note", "I looked.")
    expect dana.post("{path}/site", moved.finish()).status() == 200
    expect send_correction(dana, path, "oak-12").status() == 200
    expect send_correction(dana, path, "oak-21").json_at("site") == json.encode(site_of_21)

    expect steps(dana, path) == "corrected_site corrected_property corrected_property"
    history = dana.get("{path}/history")
    for (entry, from, to) in [(1, "oak-21", "oak-12"), (2, "oak-12", "oak-21")] {
      expect history.text_at("items.{entry}.old_property") == from
      expect history.text_at("items.{entry}.new_property") == to
    }
  })
}

fn pay_with_no_truck(county: County, path: Str) -> Reply {
  record_no_truck(county.dispatcher, path)
  county.adjuster.post("{path}/pay", repair)
}

test "a corrected claim keeps its payment, and its contractor is billed with the new address" {
  with_server(() => {
    (county, _, path) = set_up_slip()
    dana = county.dispatcher
    paid = pay_with_no_truck(county, path)
    expect paid.json_at("outcome.amount") == "75.00"
    expect dana.get("/costs").json_at("no_truck") == "75.00"

    corrected = send_correction(dana, path, "oak-12")
    expect corrected.text_at("responsibility.status") == "open"
    expect corrected.json_at("outcome") == paid.json_at("outcome")
    expect listed(dana, "/queue") == [path]
    costs = dana.get("/costs")
    expect costs.json_at("undecided") == "75.00" and costs.json_at("no_truck") == "0.00"

    expect dana.post("{path}/confirm", `{"truck":"acme-1"}`).status() == 200
    expect county.acme.post("{path}/accept", "").status() == 200
    bill = county.adjuster.post("/operators/acme/bills", "")
    expect column(bill, "lines", "amount") == ["75.00"]
    expect column(bill, "lines", "address") == ["12 Oak Road"]
    expect steps(county.acme, path) == "confirmed accepted billed"
    expect steps(dana, path) == "found_no_truck paid corrected_property confirmed accepted billed"
    expect outcome(send_correction(dana, path, "oak-21")) == "409 already_named"
  })
}

const duplicate = `{"reason":"already_paid","note":"Ann was paid for it."}`

test "a corrected claim's payment counts for the new object, and the old can be paid for again" {
  with_server(() => {
    (county, ann, path) = set_up_slip()
    (dana, ada, bo) = (county.dispatcher, county.adjuster, sign_up("bo"))
    expect pay_with_no_truck(county, path).status() == 200
    denied = file_claim(bo, "oak-21")
    expect ada.post("{denied}/deny", duplicate).status() == 200

    // A pending claim of her own doesn't stop a paid one from being corrected.
    second = file_claim(ann)
    expect send_correction(dana, path, "oak-12").status() == 200
    expect outcome(pay_with_no_truck(county, second)) == "409 already_paid"
    expect ada.post("{second}/deny", duplicate).status() == 200

    expect bo.get(denied).text_at("outcome.status") == "denied"
    again = file_claim(bo, "oak-21")
    expect outcome(ada.post("{again}/deny", duplicate)) == "409 not_paid"
    expect pay_with_no_truck(county, again).status() == 200
  })
}

test "a paid claim isn't corrected to an object that has been paid for, though a pending one is" {
  with_server(() => {
    (county, ann, path) = set_up_slip()
    dana = county.dispatcher
    expect pay_with_no_truck(county, file_claim(sign_up("bo"))).status() == 200
    paid = pay_with_no_truck(county, path)
    expect outcome(send_correction(dana, path, "oak-12")) == "409 already_paid"
    expect outcome(send_correction(dana, path, "oak-21")) == "409 same_property"
    expect dana.get(path).body == paid.body and steps(dana, path) == "found_no_truck paid"

    pending = file_claim(ann, "oak-21")
    expect outcome(pay_with_no_truck(county, pending)) == "409 already_paid"
    expect send_correction(dana, pending, "oak-12").text_at("responsibility.status") == "open"
    expect outcome(pay_with_no_truck(county, pending)) == "409 already_paid"
  })
}

test "of two corrections and a payment that race for one object, just one gets it" {
  with_server(() => {
    (county, ann, path) = set_up_slip()
    (across, rival) = (file_claim(ann, "oak-13"), file_claim(sign_up("bo")))
    paths = [path, across, rival]
    for paid in paths[..2] { expect pay_with_no_truck(county, paid).status() == 200 }
    record_no_truck(county.dispatcher, rival)

    replies = simulate(only: [], () => tasks.map_index(3, i => {
      if i == 2 { return county.adjuster.post("{rival}/pay", repair) }
      send_correction(county.dispatcher, paths[i], "oak-12")
    }))

    expect replies.count(reply => reply.status() == 200) == 1
    for i, reply in replies {
      has_won = reply.status() == 200
      expect has_won or outcome(reply) == "409 already_paid"
      case = county.dispatcher.get(paths[i])
      expect has_won
        == (case.text_at("property") == "oak-12" and case.text_at("outcome.status") == "paid")
    }
  })
}
