import tasks
import server/scenarios { TestClient, day, kill, start, wait }
import /src/replies { column, outcome }
import /src/scenes {
  County, drive, file_against_acme, file_claim, hire, reasons, record_no_truck, repair, report_body,
  set_up_county, set_up_one_truck, sign_up, storm_body, usual_schedule, with_server,
}

with scenarios

test "a claim is paid by the schedule, once its operator has answered" {
  with_server(() => {
    (county, ann) = (set_up_county(), sign_up("ann"))
    unnamed = file_claim(ann, "oak-13")
    path = file_against_acme(county, ann)
    for early in [unnamed, path] {
      expect county.adjuster.post("{early}/pay", repair).text_at("error") == "not_answered"
    }

    expect county.acme.post("{path}/accept", "").status() == 200
    for other in [ann, county.supervisor] {
      expect other.post("{path}/pay", repair).status() == 403
    }

    expect county.adjuster.post("{path}/pay", repair).status() == 200
    expect ann.get(path).json_at("outcome.amount") == "75.00"

    expect county.adjuster.post("{path}/pay", repair).text_at("error") == "closed"
    expect ann.post("{path}/withdraw", "").text_at("error") == "closed"
  })
}

test "a dispute doesn't hold up the resident, and goes on after they're paid" {
  with_server(() => {
    county = set_up_county()
    path = file_against_acme(county, sign_up("ann"))
    expect county.acme.post("{path}/contest", reasons).status() == 200
    expect county.adjuster.post("{path}/pay", repair).text_at("responsibility.status")
      == "contested"
    expect county.supervisor.post("{path}/release", reasons).text_at("outcome.status") == "paid"
    record_no_truck(county.dispatcher, path)
  })
}

test "a resident doesn't wait again when a second operator is asked" {
  with_server(() => {
    county = set_up_county()
    path = file_against_acme(county, sign_up("ann"))
    expect county.acme.post("{path}/contest", reasons).status() == 200
    expect county.supervisor.post("{path}/release", reasons).status() == 200
    second = `{"truck":"garage-1","direction":"forward","note":"It has no log."}`
    expect county.dispatcher.post("{path}/confirm", second).status() == 200
    expect county.adjuster.post("{path}/pay", repair).status() == 200
  })
}

test "a silent operator holds up a resident for ten days at most" {
  with_server(() => {
    county = set_up_county()
    path = file_against_acme(county, sign_up("ann"))
    wait(10 * day - 1m)
    expect county.adjuster.post("{path}/pay", repair).text_at("error") == "not_answered"
    wait(1m)
    expect county.adjuster.post("{path}/pay", repair).status() == 200
  })
}

test "of two claims for one mailbox that are paid at the same time, one is refused" {
  with_server(() => {
    county = set_up_county()
    paths = ["ann", "bo"].map(name => file_claim(sign_up(name)))
    for path in paths { record_no_truck(county.dispatcher, path) }

    replies = simulate(
      only: [],
      () => tasks.map_index(2, i => county.adjuster.post("{paths[i]}/pay", repair)),
    )
    expect replies.map(reply => reply.status()).sorted() == [200, 409]
    expect replies.any(reply => reply.contains("already_paid"))
  })
}

test "a paid mailbox doesn't stop payment for the fence, the neighbor's mailbox or the next storm" {
  with_server(() => {
    (county, ann) = (set_up_county(), sign_up("ann"))
    expect county.dispatcher.put("/storms/feb-9", storm_body("02-09", "02-10")).status() == 200
    fence = `{"repair_cost":500,"fence_feet":8}`
    for (path, assessment, amount) in [
      (file_claim(ann), repair, "75.00"),
      (file_claim(ann, kind: "fence"), fence, "100.00"),
      (file_claim(ann, "oak-13"), `{"repair_cost":40.10}`, "40.10"),
      (file_claim(ann, storm: "feb-9"), repair, "75.00"),
    ] {
      record_no_truck(county.dispatcher, path)
      expect county.adjuster.post("{path}/pay", assessment).json_at("outcome.amount") == amount
    }
  })
}

test "a claim is paid by the schedule in force when its storm began" {
  with_server(() => {
    county = set_up_county()
    for (date, limit) in [("2027-02-01", "80"), ("2027-02-02", "85")] {
      expect county.admin.put("/schedules/{date}", usual_schedule.replace("75", limit)).status()
        == 200
    }

    path = file_claim(sign_up("ann"))
    record_no_truck(county.dispatcher, path)
    expect county.adjuster.post("{path}/pay", repair).json_at("outcome.amount") == "80.00"
  })
}

test "a claim waits for a schedule that's dated on or before its storm's first day" {
  with_server(() => {
    county = set_up_county(schedule_from: "2027-02-02")
    path = file_claim(sign_up("ann"), until: 3_600)
    record_no_truck(county.dispatcher, path)
    expect outcome(county.adjuster.post("{path}/pay", repair)) == "409 no_schedule"
    set_limit(county, "2027-02-01", "60")
    expect county.adjuster.post("{path}/pay", repair).json_at("outcome.amount") == "60.00"
  })
}

test "a mailbox isn't paid for by the foot, or paid nothing, and a refusal leaves no trace" {
  with_server(() => {
    county = set_up_one_truck()
    path = file_claim(sign_up("ann"), until: 3_600)
    record_no_truck(county.dispatcher, path)
    for (assessment, refusal) in [
      (`{"repair_cost":95,"fence_feet":3}`, "409 wrong_feet"),
      (`{"repair_cost":0}`, "409 nothing_due"),
    ] {
      expect outcome(county.adjuster.post("{path}/pay", assessment)) == refusal
    }

    expect column(county.adjuster.get("{path}/history"), "items", "step") == ["found_no_truck"]
    expect county.adjuster.post("{path}/pay", repair).json_at("outcome.amount") == "75.00"
  })
}

test "an adjuster can't pay their own claim" {
  with_server(() => {
    county = set_up_county()
    path = file_claim(county.adjuster)
    record_no_truck(county.dispatcher, path)
    expect county.adjuster.post("{path}/pay", repair).text_at("error") == "own_claim"
  })
}

fn denial(reason: Str) -> Text {
  json.object().put("reason", reason).put("note", "Sorry.").finish()
}

test "the logs deny a claim only once every truck's is whole, and rules it out" {
  with_server(() => {
    (county, ann) = (set_up_county(), sign_up("ann"))
    drive(county.acme, "acme-1", 10, north: -5000)
    path = file_claim(ann)
    record_no_truck(county.dispatcher, path)
    by_logs = denial("ruled_out_by_logs")
    expect county.adjuster.post("{path}/deny", by_logs).text_at("error") == "not_ruled_out"

    drive(county.dispatcher, "garage-1", 10, north: 5000)
    expect county.adjuster.post("{path}/deny", by_logs).status() == 200
    expect ann.get(path).text_at("outcome.reason") == "ruled_out_by_logs"
    expect county.adjuster.post("{path}/pay", repair).text_at("error") == "closed"
  })
}

test "the logs don't deny a claim if a truck came near, even on the far side" {
  north = each(0, 200)
  with_server(() => {
    county = set_up_county()
    drive(county.acme, "acme-1", -10, north)
    drive(county.garage, "garage-1", 10, north: 5000)
    path = file_claim(sign_up("ann"))
    record_no_truck(county.dispatcher, path)
    expect county.adjuster.post("{path}/deny", denial("ruled_out_by_logs")).text_at("error")
      == "not_ruled_out"
  })
}

test "a duplicate is denied at once, and any other claim after its operator has answered" {
  with_server(() => {
    county = set_up_county()
    first = file_against_acme(county, sign_up("ann"))
    second = file_claim(sign_up("bo"))
    expect county.adjuster.post("{first}/deny", denial("not_eligible")).text_at("error")
      == "not_answered"
    expect county.adjuster.post("{second}/deny", denial("already_paid")).text_at("error")
      == "not_paid"

    expect county.acme.post("{first}/accept", "").status() == 200
    expect county.adjuster.post("{first}/pay", repair).status() == 200
    expect county.adjuster.post("{first}/deny", denial("already_paid")).text_at("error") == "closed"
    expect county.adjuster.post("{second}/deny", denial("already_paid")).status() == 200
  })
}

test "denying a stranger's claim leaves the owner's to be paid" {
  with_server(() => {
    county = set_up_county()
    (strangers, owners) = (file_claim(sign_up("bo")), file_claim(sign_up("ann")))
    for path in [strangers, owners] { record_no_truck(county.dispatcher, path) }

    expect county.adjuster.post("{strangers}/deny", denial("not_eligible")).status() == 200
    expect county.adjuster.post("{owners}/pay", repair).status() == 200
  })
}

// The mailbox limit is 200 from October 1, and 75 from the storm's first day.
fn set_up_falling_limit() -> County {
  county = set_up_county()
  for (date, limit) in [("2026-10-01", "200"), ("2027-02-01", "75")] {
    set_limit(county, date, limit)
  }

  county
}

fn set_limit(county: County, date: Str, limit: Str) {
  expect county.admin.put("/schedules/{date}", usual_schedule.replace("75", limit)).status() == 200
}

fn move_start(dispatcher: TestClient, start: Str) {
  moved = storm_body("02-01", "02-03").replace("2027-02-01T00:00:00Z", start)
  expect dispatcher.put("/storms/feb-1", moved).status() == 200
}

const a_second_sooner = "2027-01-31T23:59:59Z"

// What a claim is paid for a repair of 120.
fn amount_paid(county: County, path: Str) -> Text {
  record_no_truck(county.dispatcher, path)
  county.adjuster.post("{path}/pay", `{"repair_cost":120}`).json_at("outcome.amount")
}

test "moving a storm's start changes its schedule only before anyone has filed" {
  (is_moved_first, amount) = each((false, "75.00"), (true, "120.00"))
  with_server(() => {
    (county, dee) = (set_up_falling_limit(), hire("dee", `{"job":"dispatcher"}`))
    if is_moved_first { move_start(dee, a_second_sooner) }
    expect amount_paid(county, file_claim(sign_up("ann"))) == amount
    own = file_claim(dee, "oak-13")
    move_start(dee, a_second_sooner)
    kill()
    start([])
    expect amount_paid(county, own) == amount
  })
}

test "a withdrawn claim fixes a storm's first day too, and the admin's changes still count" {
  with_server(() => {
    (county, ann) = (set_up_falling_limit(), sign_up("ann"))
    expect ann.post("{file_claim(ann)}/withdraw", "").status() == 200
    for start in [a_second_sooner, "2027-01-20T00:00:00Z"] { move_start(county.dispatcher, start) }
    set_limit(county, "2027-01-31", "100")
    expect amount_paid(county, file_claim(ann)) == "75.00"
    set_limit(county, "2027-02-01", "80")
    expect amount_paid(county, file_claim(ann, "oak-13")) == "80.00"
  })
}
