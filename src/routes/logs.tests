import tasks
import server/scenarios { Reply, TestClient, kill, start }
import /src/scenes {
  County, file_claim, fixes_json, reasons, send_log, set_up_county, set_up_one_truck, sign_up,
  true_log, upload_log, with_server,
}
import /src/tracking/sketch { fix }

with scenarios

// Each time is on the storm's first day, as in "08:59:50".
fn upload(client: TestClient, times: [Str], blade: Str = "down") -> Reply {
  fixes = times.map(
    time => "\{\"at\":\"2027-02-01T{time}Z\",\"lat\":45,\"lon\":-93,\"blade\":\"{blade}\"}"
  )
  client.post("/trucks/acme-1/log", "\{\"fixes\":[{fixes.join(",")}]}")
}

const morning = "/trucks/acme-1/log?from=2027-02-01T08:30:00Z&to=2027-02-01T10:00:00Z"

test "a log is kept in order across hours, uploads and a crash" {
  with_server(() => {
    county = set_up_county()
    expect upload(county.acme, ["09:00:10", "08:59:50", "08:00:00", "10:00:00"]).status() == 204
    expect upload(county.dispatcher, ["09:00:00", "09:00:10"]).status() == 204
    kill()
    start([])

    log = county.supervisor.get(morning)
    expect log.int_at("fixes.size") == 3
    expect log.text_at("fixes.0.at") == "2027-02-01T08:59:50.000Z"
    expect log.text_at("fixes.1.at") == "2027-02-01T09:00:00.000Z"
  })
}

test "an operator can't rewrite its log, or write it ahead of time" {
  with_server(() => {
    county = set_up_county()
    expect upload(county.acme, ["09:00:00"]).status() == 204
    expect upload(county.acme, ["08:45:00", "09:00:00"], "up").text_at("error") == "log_differs"
    expect county.acme.get(morning).int_at("fixes.size") == 1

    later = `{"fixes":[{"at":"2027-03-02T00:00:00Z","lat":45,"lon":-93}]}`
    expect county.acme.post("/trucks/acme-1/log", later).text_at("error") == "in_the_future"
  })
}

test "a log is closed to residents and other operators" {
  with_server(() => {
    county = set_up_county()
    for outsider in [county.garage, sign_up("ann")] {
      expect upload(outsider, ["09:00:00"]).status() == 403
      expect outsider.get(morning).status() == 403
    }

    expect upload(county.adjuster, ["09:00:00"]).status() == 403
  })
}

test "uploads at the same time lose no fixes" {
  with_server(() => {
    county = set_up_county()
    _ = simulate(only: [], () => tasks.map_index(3, i => upload(county.acme, ["09:00:0{i}"])))
    expect county.acme.get(morning).int_at("fixes.size") == 3
  })
}

test "a log takes two fixes a second, and no more" {
  with_server(() => {
    county = set_up_county()
    times = List.filled_by(
      1_200,
      i => "09:{(i / 120).zero_pad(2)}:{(i / 2 % 60).zero_pad(2)}.{i % 2 * 5}",
    )
    expect upload(county.acme, times.map(time => time[..])).status() == 204
    expect upload(county.acme, ["09:09:59.9"]).text_at("error") == "log_full"
    expect upload(county.acme, ["09:10:00"]).status() == 204
  })
}

test "a fix timed to the microsecond can be sent again after a restart" {
  with_server(() => {
    county = set_up_county()
    for _ in 0..2 {
      expect upload(county.acme, ["09:00:00.000100", "09:00:00.000200"]).status() == 204
      kill()
      start([])
    }

    expect county.acme.get(morning).int_at("fixes.size") == 2
  })
}

test "a log is read for up to a day, without the fix at the end of that time" {
  with_server(() => {
    county = set_up_one_truck()
    upload_log(county.acme, "acme-1", true_log)
    query = "/trucks/acme-1/log?from=2027-02-01T08:00:00Z"
    for (to, count) in [("02T08:00:00", 2), ("01T08:00:30", 1)] {
      expect county.acme.get("{query}&to=2027-02-{to}Z").json_at("fixes")
        == fixes_json(true_log[..count])
    }

    for to in ["02T08:00:01", "01T08:00:00"] {
      expect county.acme.get("{query}&to=2027-02-{to}Z").status() == 400
    }
  })
}

const false_log = [fix(0, 9_000, 0)]
const first_hour = "/trucks/acme-1/log?from=2027-02-01T08:00:00Z&to=2027-02-01T09:00:00Z"

fn expect_likely(county: County, path: Str) {
  expect county.dispatcher.get("{path}/evidence").text_at("trucks.0.verdict") == "likely"
  expect county.dispatcher.post("{path}/no-truck", reasons).text_at("error") == "truck_is_likely"
}

test "a dispatcher's fix takes the place of a late one, which is kept as a record" {
  with_server(() => {
    county = set_up_one_truck()
    path = file_claim(sign_up("ann"), until: 3_600)
    upload_log(county.acme, "acme-1", false_log)
    later = file_claim(sign_up("bo"), until: 3_600)
    upload_log(county.dispatcher, "acme-1", true_log)

    for _ in 0..2 {
      for filed in [path, later] { expect_likely(county, filed) }
      for sender in [county.acme, county.dispatcher] {
        expect send_log(sender, "acme-1", false_log).text_at("error") == "log_differs"
        expect sender.get(first_hour).json_at("fixes") == fixes_json(true_log)
        expect sender.get(first_hour).json_at("overruled") == fixes_json(false_log)
      }

      expect county.acme.get(first_hour.replace("08:00:00", "08:00:01")).json_at("overruled")
        == "[]"
      kill()
      start([])
    }
  })
}

test "a fix that came before any claim can't be overruled" {
  with_server(() => {
    county = set_up_one_truck()
    upload_log(county.acme, "acme-1", false_log)
    _ = file_claim(sign_up("ann"), until: 3_600)
    expect send_log(county.dispatcher, "acme-1", true_log).text_at("error") == "log_differs"
  })
}

// As many fixes as ten minutes may have, 9 km away, at other times than the true log's.
const full_piece =
  List.filled_by(1_200, i => Fix { ..false_log[0], at: false_log[0].at + 500ms * i + 1ms })

test "late fixes leave a dispatcher room for 1,200 more" {
  with_server(() => {
    county = set_up_one_truck()
    path = file_claim(sign_up("ann"), until: 3_600)
    upload_log(county.acme, "acme-1", full_piece)
    upload_log(county.dispatcher, "acme-1", true_log)
    expect_likely(county, path)

    // Sending a fix again takes no room.
    expect send_log(county.acme, "acme-1", [fix(60, 9_000, 0)]).text_at("error") == "log_full"
    upload_log(county.acme, "acme-1", [true_log[0], full_piece[0]])

    // A late fix counts once a dispatcher vouches for it.
    more = full_piece.map(entry => Fix { ..entry, at: entry.at + 1ms })
    upload_log(county.dispatcher, "acme-1", more[..1_197])
    upload_log(county.dispatcher, "acme-1", [full_piece[0]])
    for one_more in [more[1_197], full_piece[1]] {
      expect send_log(county.dispatcher, "acme-1", [one_more]).text_at("error") == "log_full"
    }
  })
}

test "a dispatcher's log stands, whether a false one comes before it, after it or at the same time" {
  with_server(() => {
    county = set_up_one_truck()
    path = file_claim(sign_up("ann"), until: 3_600)
    uploads = [(county.acme, false_log[..]), (county.dispatcher, true_log[..])]
    replies = simulate(
      only: [],
      () => tasks.map_index(2, i => send_log(uploads[i].0, "acme-1", uploads[i].1)),
    )

    expect replies[1].status() == 204
    expect_likely(county, path)
    expect county.acme.get(first_hour).json_at("overruled")
      == if replies[0].status() == 204 { fixes_json(false_log) } else { "[]" }
  })
}
