// Plays uploads that contradict and crowd each other, with claims filed in between. They're checked
// against a plain account of the log, and against a twin truck whose operator kept quiet.
import server/scenarios { Reply, TestClient, kill, start }
import ./replies { outcome, weakness }
import ./scenes {
  County, file_claim, fixes_json, send_log, set_up_one_truck, sign_up, verdict_of, with_server,
}
import ./tracking/logs { Fix }
import ./tracking/sketch { fix }

with scenarios

// The first four have fixes at the same times, which differ. The crowds have other times, and each
// leaves room for one more fix in its ten minutes.
type Batch =
  | passing
  | passing_blade_up
  | parked
  | parked_once
  | crowd
  | other_crowd
  | stuck_until_jump

fn fixes_of(batch: Batch) -> List<Fix> {
  far = fix(0, 9_000, 0)
  match batch {
    :passing => [fix(0, -150, 0), fix(30, 150, 0)]
    :passing_blade_up => [fix(0, -150, 0, :up), fix(30, 150, 0, :up)]
    :parked => [far, fix(30, 9_000, 0)]
    :parked_once => [far]
    :crowd => List.filled_by(1_199, i => Fix { ..far, at: far.at + 500ms * i + 1ms })
    :other_crowd => List.filled_by(1_199, i => Fix { ..far, at: far.at + 500ms * i + 2ms })
    :stuck_until_jump => [fix(3_600, 9_000, 0), fix(3_601, -9_000, 0)]
  }
}

type Event = operator_sends(Batch) | dispatcher_sends(Batch) | claim_is_filed | restart
type Events = List<Event> where it.size <= 4

// `late` has the times of the fixes that are late for some claim.
data Account {
  fixes: Map<Moment, Fix> = Map(),
  late: Set<Moment> = Set(),
  overruled: List<Fix> = [],
}

// Returns the outcome that the upload should have.
fn Account.send(edit self, sent: [Fix], is_dispatcher: Bool, has_claims: Bool) -> Str {
  var after = copy self
  for entry in sent {
    if after.fixes.get(entry.at) is some(saved) and saved != entry {
      if not is_dispatcher or not after.late.has(entry.at) { return "409 log_differs" }
      after.overruled.push(saved)
    }

    if is_dispatcher {
      _ = after.late.swap_remove(entry.at)
    } else if has_claims and not after.fixes.has(entry.at) {
      after.late.add(entry.at)
    }

    after.fixes[entry.at] = entry
  }

  counted = after.fixes.count((time, _) => {
    time.round_down(10m) == sent[0].at.round_down(10m)
      and not (is_dispatcher and after.late.has(time))
  })

  if counted > 1_200 and (is_dispatcher or after.fixes.size > @fixes.size) { return "409 log_full" }
  self = after
  "204"
}

fn expect_log(reader: TestClient, account: Account) {
  log = reader.get("/trucks/acme-1/log?from=2027-02-01T08:00:00Z&to=2027-02-02T08:00:00Z")
  expect log.json_at("fixes") == fixes_json(account.fixes.values().sorted_by(entry => entry.at))
  expect log.json_at("overruled") == fixes_json(account.overruled.sorted_by(entry => entry.at))
}

// Each claim has a twin truck, which gets every upload but those of the operator after that claim.
fn play(events: [Event]) {
  with_server(() => {
    county = set_up_one_truck()
    twins = List.filled_by(events.count(event => event is :claim_is_filed), i => "twin-{i}")
    for twin in twins {
      expect county.admin.put("/trucks/{twin}", `{"operator":"acme"}`).status() == 200
    }

    var account = Account {}, claims = List<Text>()
    for event in events {
      match event {
        :operator_sends(batch) => {
          got = outcome(send_log(county.acme, "acme-1", fixes_of(batch)))
          for twin in twins[claims.size..] { _ = send_log(county.acme, twin, fixes_of(batch)) }
          expect got == account.send(fixes_of(batch), false, not claims.is_empty())
        }
        :dispatcher_sends(batch) => {
          got = outcome(send_log(county.dispatcher, "acme-1", fixes_of(batch)))
          for twin in twins {
            expect got == outcome(send_log(county.dispatcher, twin, fixes_of(batch)))
          }

          expect got == account.send(fixes_of(batch), true, not claims.is_empty())
        }
        :claim_is_filed => claims.push(file_claim(sign_up("ann{claims.size}"), until: 30))
        :restart => {
          kill()
          start([])
        }
      }
    }

    for i, path in claims {
      expect weakness(verdict_of(county, path, "acme-1"))
        <= weakness(verdict_of(county, path, twins[i]))
    }

    expect_log(county.acme, account)
  })
}

test "what an operator sends after a claim never hinders a dispatcher, or weakens a verdict" (
  before: Events,
  after: Events,
) {
  set_time_limit(5m)
  play(before + [Event.claim_is_filed] + after)
}

// A scene is only drawn a few times, so this tries each pair of uploads as well.
test "no late upload hinders any that a dispatcher sends next" {
  set_time_limit(5m)
  (late, sent) = (each(Batch.all), each(Batch.all))
  play([:claim_is_filed, :operator_sends(late), :dispatcher_sends(sent), :operator_sends(late)])
}
