import server/scenarios { day, wait }
import /src/scenes { drive, file_against_acme, reasons, set_up_county, sign_up, with_server }

with scenarios

test "only the named operator answers, and only once" {
  with_server(() => {
    (county, ann) = (set_up_county(), sign_up("ann"))
    path = file_against_acme(county, ann)
    expect county.garage.post("{path}/accept", "").status() == 404
    for other in [ann, county.dispatcher] { expect other.post("{path}/accept", "").status() == 403 }

    expect county.acme.post("{path}/accept", "").text_at("responsibility.status") == "accepted"
    expect county.acme.post("{path}/contest", reasons).text_at("error") == "not_asked"
    expect county.supervisor.post("{path}/release", reasons).text_at("error") == "not_disputed"
  })
}

test "a supervisor upholds a contested naming, for good" {
  with_server(() => {
    county = set_up_county()
    path = file_against_acme(county, sign_up("ann"))
    expect county.acme.post("{path}/contest", reasons).text_at("responsibility.status")
      == "contested"
    for other in [county.acme, county.adjuster] {
      expect other.post("{path}/release", reasons).status() == 403
    }

    expect county.supervisor.post("{path}/uphold", reasons).text_at("responsibility.status")
      == "upheld"
    expect county.supervisor.post("{path}/release", reasons).text_at("error") == "not_disputed"
    expect county.acme.get("{path}/history").text_at("items.2.step") == "upheld"
  })
}

test "once a truck is released, another's operator can be asked, and doesn't see the first dispute" {
  with_server(() => {
    county = set_up_county()
    path = file_against_acme(county, sign_up("ann"))
    drive(county.garage, "garage-1", 12)
    expect county.acme.post("{path}/contest", reasons).status() == 200
    expect county.supervisor.post("{path}/release", reasons).text_at("responsibility.status")
      == "open"
    expect county.acme.get(path).status() == 404

    expect county.dispatcher.post("{path}/confirm", `{"truck":"acme-1"}`).text_at("error")
      == "truck_released"
    expect county.dispatcher.post("{path}/confirm", `{"truck":"garage-1"}`).status() == 200
    expect county.garage.get("{path}/history").int_at("items.size") == 1
    expect county.supervisor.get("{path}/history").int_at("items.size") == 4
  })
}

test "an operator has ten days before a supervisor can rule without its answer" {
  with_server(() => {
    county = set_up_county()
    path = file_against_acme(county, sign_up("ann"))
    wait(10 * day - 1m)
    expect county.supervisor.post("{path}/uphold", reasons).text_at("error") == "not_disputed"
    wait(1m)
    expect county.supervisor.post("{path}/uphold", reasons).status() == 200
  })
}
