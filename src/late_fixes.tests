// Plays uploads and claims in any order, and keeps a plain account of which fixes are late for
// each claim. A dispatcher then gives the log, with and without those, to two stand-in trucks. The
// real truck has to get the evidence of whichever has the stronger verdict.
import json
import server/scenarios { kill, move_clock, start }
import ./replies { weakness }
import ./scenes { County, file_claim, set_up_one_truck, sign_up, upload_log, with_server }
import ./tracking/logs { Fix }
import ./tracking/sketch { fix, second }

with scenarios

// Each has a fix every 20 seconds for ten minutes, and is `middle` meters east halfway through.
table Drive | middle: Int | speed: Int | is_plowing: Bool {
  parked    | -8_000      | 0          | true
  waiting   | -200        | 0          | true
  eastbound | 5           | 10         | true
  blade_up  | 5           | 10         | false
  westbound | 5           | -10        | true
}

type Share = whole | first_half | second_half | every_third

// No two drives have a fix at the same time, so any mix of them can be saved.
fn fixes_of(drive: Drive, share: Share) -> List<Fix> {
  steps = List.filled_by(32, i => i - 1).filter(step => match share {
    :whole => true
    :first_half => step <= 15
    :second_half => step > 15
    :every_third => step % 3 == 0
  })

  steps.map(step => {
    east = drive.middle + (step - 15) * 20 * drive.speed
    fix(step * 20 + Int(drive), east, 0, if drive.is_plowing { :down } else { :up })
  })
}

type Event =
  | operator_sends(Drive, Share)
  | dispatcher_sends(Drive, Share)
  | claim_is_filed
  | restart
  | clock_is_set_back

type Events = List<Event> where it.size <= 4

// What the two evidence routes say about a truck, with the truck's own id left out.
data Shown { verdict: Text, summary: Text, finding: Text }

// It's none if the truck is left out of the evidence.
fn shown(county: County, path: Str, truck: Str) -> Shown? {
  fleet = county.dispatcher.get("{path}/evidence")
  at = try List
    .filled_by(fleet.int_at("trucks.size"), i => "trucks.{i}")
    .first_where(place => fleet.text_at("{place}.truck") == truck)
  Shown {
    verdict: fleet.text_at("{at}.verdict"),
    summary: fleet.json_at(at).replace(truck, ""),
    finding: county.dispatcher.get("{path}/evidence/{truck}").body,
  }
}

fn with_field(object: Str, verdict: Str) -> Text {
  "{object.trim_suffix("}")},\"with_late_fixes\":\"{verdict}\"}"
}

fn stronger(whole: Shown?, timely: Shown?) -> Shown? {
  if weakness(whole?.verdict) <= weakness(timely?.verdict) { return whole }
  (weak, strong) = (try whole, try timely)
  Shown {
    verdict: strong.verdict,
    summary: with_field(strong.summary, weak.verdict),
    finding: with_field(strong.finding, weak.verdict),
  }
}

fn expect_stronger_verdicts(events: [Event], is_retired: Bool) {
  with_server(() => {
    county = set_up_one_truck()
    retired_at = second(if is_retired { -3_600 } else { 3_600 })
    registered = json.object().put("operator", "acme").put("retired_at", retired_at).finish()
    expect county.admin.put("/trucks/acme-1", registered).status() == 200

    // Each claim is kept with the fixes that had been saved when it was filed.
    var saved = List<Fix>(), vouched = List<Fix>(), claims = List<(Text, List<Fix>)>()
    for event in events {
      match event {
        :operator_sends(drive, share) => {
          upload_log(county.acme, "acme-1", fixes_of(drive, share))
          saved.extend(fixes_of(drive, share))
        }
        :dispatcher_sends(drive, share) => {
          upload_log(county.dispatcher, "acme-1", fixes_of(drive, share))
          vouched.extend(fixes_of(drive, share))
        }
        :claim_is_filed =>
          claims.push((file_claim(sign_up("ann{claims.size}"), until: 600), copy saved))
        :restart => {
          kill()
          start([])
        }
        :clock_is_set_back => move_clock(-1h)
      }
    }

    for i, (path, earlier) in claims {
      for (truck, log) in [("whole-{i}", saved + vouched), ("timely-{i}", earlier + vouched)] {
        expect county.admin.put("/trucks/{truck}", registered).status() == 200
        upload_log(county.dispatcher, truck, log)
      }

      expect shown(county, path, "acme-1")
        == stronger(shown(county, path, "whole-{i}"), shown(county, path, "timely-{i}"))
    }
  })
}

test "a truck gets the stronger of its verdicts with and without the fixes that are late" (
  before: Events,
  after: Events,
  is_retired: Bool,
) {
  set_time_limit(5m)
  expect_stronger_verdicts(before + [Event.claim_is_filed] + after, is_retired)
}

test "a log is late or not by the order that it was saved in, whatever the clock says" {
  (log, filing) = (Event.operator_sends(:parked, :whole), Event.claim_is_filed)
  expect_stronger_verdicts([filing, :clock_is_set_back, log], false)
  expect_stronger_verdicts([log, :clock_is_set_back, filing], false)
}

// A scene is only drawn a few times, so this tries each pair of drives as well.
test "no drive that's sent after a claim weakens the verdict on one that was sent before it" {
  set_time_limit(5m)
  early = Event.operator_sends(each(Drive.all), each(Share.whole, Share.first_half))
  late = Event.operator_sends(each(Drive.all), each(Share.whole, Share.second_half))
  expect_stronger_verdicts([early, :claim_is_filed, late], false)
}

test "a truck that's left out without its late fixes is judged with them" {
  expect_stronger_verdicts([:claim_is_filed, :operator_sends(each(Drive.all), :whole)], true)
}
