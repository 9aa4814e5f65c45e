import server/scenarios { day, wait }
import /src/scenes {
  County, drive, file_against_acme, file_claim, reasons, repair, set_up_county, sign_up,
  with_server,
}

with scenarios

// The names of those who have something in their queue.
fn busy(county: County) -> Text {
  people = [county.dispatcher, county.acme, county.garage, county.supervisor, county.adjuster]
  people
    .filter(person => person.get("/queue").int_at("items.size") > 0)
    .map(person => person.name)
    .join(" ")
}

test "a contested claim is with the supervisor and the adjuster at once" {
  with_server(() => {
    county = set_up_county()
    drive(county.acme, "acme-1", 10)
    path = file_claim(sign_up("ann"))
    expect busy(county) == "dana"
    for (person, step, body, next) in [
      (county.dispatcher, "confirm", `{"truck":"acme-1"}`, "al"),
      (county.acme, "contest", reasons, "sue ada"),
      (county.supervisor, "release", reasons, "dana ada"),
      (county.adjuster, "pay", repair, "dana"),
      (county.dispatcher, "no-truck", reasons, ""),
    ] {
      expect person.post("{path}/{step}", body).status() == 200
      expect busy(county) == next
    }
  })
}

test "an overdue claim reaches the supervisor and the adjuster, and a withdrawn one nobody" {
  with_server(() => {
    (county, ann) = (set_up_county(), sign_up("ann"))
    path = file_against_acme(county, ann)
    wait(10 * day - 1m)
    expect busy(county) == "al"
    wait(1m)
    expect busy(county) == "al sue ada"
    expect ann.post("{path}/withdraw", "").status() == 200
    expect busy(county) == ""
  })
}

test "a storm's list has only the claims that the caller may review" {
  with_server(() => {
    (county, ann) = (set_up_county(), sign_up("ann"))
    _ = file_against_acme(county, ann)
    _ = file_claim(county.dispatcher, "oak-13")
    for (person, count) in [
      (county.adjuster, 2),
      (county.dispatcher, 1),
      (county.acme, 1),
      (county.garage, 0),
    ] {
      expect person.get("/storms/feb-1/claims").int_at("items.size") == count
    }

    expect county.adjuster.get("/storms/feb-1/claims?property=oak-13").int_at("items.size") == 1
    expect county.dispatcher.get("/queue").int_at("items.size") == 0
    for path in ["/queue", "/storms/feb-1/claims"] { expect ann.get(path).status() == 403 }
  })
}
