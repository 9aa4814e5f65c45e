import tasks
import server/scenarios { Reply, TestClient, kill, start }
import /src/scenes { set_up_county, sign_up, with_server }

with scenarios

// Each time is on the storm's first day, as in "08:59:50".
fn upload(client: TestClient, times: [Str], blade: Str = "down") -> Reply {
  fixes = times.map(
    time => "\{\"at\":\"2027-02-01T{time}Z\",\"lat\":45,\"lon\":-93,\"blade\":\"{blade}\"}"
  )
  client.post("/trucks/acme-1/log", "\{\"fixes\":[{fixes.join(",")}]}")
}

const morning = "/trucks/acme-1/log?from=2027-02-01T08:30:00Z&to=2027-02-01T10:00:00Z"

test "a log is kept in order across hours, uploads and a crash" {
  with_server(() => {
    county = set_up_county()
    expect upload(county.acme, ["09:00:10", "08:59:50", "08:00:00", "10:00:00"]).status() == 204
    expect upload(county.dispatcher, ["09:00:00", "09:00:10"]).status() == 204
    kill()
    start([])

    log = county.supervisor.get(morning)
    expect log.int_at("fixes.size") == 3
    expect log.text_at("fixes.0.at") == "2027-02-01T08:59:50.000Z"
    expect log.text_at("fixes.1.at") == "2027-02-01T09:00:00.000Z"
  })
}

test "an operator can't rewrite its log, or write it ahead of time" {
  with_server(() => {
    county = set_up_county()
    expect upload(county.acme, ["09:00:00"]).status() == 204
    expect upload(county.acme, ["08:45:00", "09:00:00"], "up").text_at("error") == "log_differs"
    expect county.acme.get(morning).int_at("fixes.size") == 1

    later = `{"fixes":[{"at":"2027-03-02T00:00:00Z","lat":45,"lon":-93}]}`
    expect county.acme.post("/trucks/acme-1/log", later).text_at("error") == "in_the_future"
  })
}

test "a log is closed to residents and other operators" {
  with_server(() => {
    county = set_up_county()
    for outsider in [county.garage, sign_up("ann")] {
      expect upload(outsider, ["09:00:00"]).status() == 403
      expect outsider.get(morning).status() == 403
    }

    expect upload(county.adjuster, ["09:00:00"]).status() == 403
  })
}

test "uploads at the same time lose no fixes" {
  with_server(() => {
    county = set_up_county()
    _ = simulate(only: [], () => tasks.map_index(3, i => upload(county.acme, ["09:00:0{i}"])))
    expect county.acme.get(morning).int_at("fixes.size") == 3
  })
}

test "a log takes two fixes a second, and no more" {
  with_server(() => {
    county = set_up_county()
    times = List.filled_by(
      1_200,
      i => "09:{(i / 120).zero_pad(2)}:{(i / 2 % 60).zero_pad(2)}.{i % 2 * 5}",
    )
    expect upload(county.acme, times.map(time => time[..])).status() == 204
    expect upload(county.acme, ["09:09:59.9"]).text_at("error") == "log_full"
    expect upload(county.acme, ["09:10:00"]).status() == 204
  })
}

test "a fix timed to the microsecond can be sent again after a restart" {
  with_server(() => {
    county = set_up_county()
    for _ in 0..2 {
      expect upload(county.acme, ["09:00:00.000100", "09:00:00.000200"]).status() == 204
      kill()
      start([])
    }

    expect county.acme.get(morning).int_at("fixes.size") == 2
  })
}
