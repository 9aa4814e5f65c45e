// Compares a denial by the logs with a plain account of what each truck did.
import ./cases { Payee, Report }
import ./properties { Property }
import ./tracking/logs { piece_of }
import ./tracking/sketch { at, fix, road, second, seconds }

// Each truck logs every minute, from minute 0 to 40, and is parked 9 km from the site, where its
// fixes drift by a meter. Its story says what's different about that.
type Minute = Int where 0 <= it <= 40

type Story =
  | away
  | no_log
  | starts_at(Minute)
  | ends_at(Minute)
  | loses_one_at(Minute)  // which leaves two minutes between fixes
  | loses_two_at(Minute)  // that minute's and the next
  | wild_at(Minute)       // One fix is 50 km off.
  | zero_from(Minute)     // Its fixes are at 0, 0 from then on.
  | zero_until(Minute)
  | stuck_until(Minute)   // Its fixes don't drift, until one is 50 km off. So are all the rest.
  | still_until(Minute)   // Its fixes don't drift until then.
  | visits_at(Minute)     // It turns back 100 m short of the site, at 25 m/s.
  | passes_after(Minute)  // on the far side, before its next fix
  | retired_at(Minute)    // with no log
  | retired_but_visits_at(Minute)
  | bought_at(Minute)  // with no log
  | bought_and_starts_at(Minute)
  | bought_later_but_visits_at(Minute)

fn log_of(story: Story) -> List<Fix> {
  List.filled_by(41, minute => minute).filter_map(minute => {
    parked = fix(minute * 60, 9_000, minute % 2)
    at_zero = Fix { ..parked, position: Position { lat: 0, lon: 0 } }
    match story {
      :away => parked
      :no_log | :retired_at(_) | :bought_at(_) => none
      :starts_at(start) | :bought_and_starts_at(start) => if minute >= start {
        parked
      } else {
        none
      }
      :ends_at(end) => if minute <= end { parked } else { none }
      :loses_one_at(lost) => if minute == lost { none } else { parked }
      :loses_two_at(lost) => if lost <= minute <= lost + 1 { none } else { parked }
      :wild_at(wild) => if minute == wild { fix(minute * 60, 59_000, 0) } else { parked }
      :zero_from(start) => if minute >= start { at_zero } else { parked }
      :zero_until(end) => if minute <= end { at_zero } else { parked }
      :stuck_until(jump) => fix(minute * 60, if minute < jump { 9_000 } else { 59_000 }, 0)
      :still_until(end) => if minute < end { fix(minute * 60, 9_001, 0) } else { parked }
      :visits_at(there) | :retired_but_visits_at(there) | :bought_later_but_visits_at(there) =>
        fix(minute * 60, min(100 + (minute - there).abs() * 1_500, 9_000), 0)
      :passes_after(last) =>
        fix(minute * 60, (750 + (last - minute) * 1_500).clamp(-9_000, 9_000), 0)
    }
  })
}

// Whether the story leaves no doubt that the truck was away from minute `from` to minute `to`.
fn is_cleared(story: Story, from: Int, to: Int) -> Bool {
  match story {
    :away | :loses_one_at(_) | :still_until(_) => true
    :no_log => false
    :starts_at(start) => start <= from
    :ends_at(end) => end >= to
    :loses_two_at(lost) => lost + 2 <= from or lost - 1 >= to
    :zero_from(start) => start > to
    :zero_until(end) => end < from
    :stuck_until(jump) => jump <= from
    :wild_at(odd)
      | :visits_at(odd)
      | :retired_but_visits_at(odd)
      | :bought_later_but_visits_at(odd) => odd < from or odd > to
    :passes_after(last) => last + 1 < from or last >= to  // A pass lasts up to and including a fix.
    :retired_at(_) | :bought_at(_) => is_left_out(story, from, to)
    :bought_and_starts_at(start) => start <= from or is_left_out(story, from, to)
  }
}

// Whether the truck wasn't in service at any time from minute `from` to minute `to`.
fn is_left_out(story: Story, from: Int, to: Int) -> Bool {
  match story {
    :retired_at(retired) => retired <= from
    :bought_at(bought) | :bought_and_starts_at(bought) => bought >= to
    else => false
  }
}

// Each id starts with the one before, so their logs are next to each other in the store.
fn county_with(fleet: [Story]) -> State {
  var state = State {}
  state.roads.put("oak", road([(-9_500, 0), (9_500, 0)]))
  for i, story in fleet {
    retired_at = match story {
      :retired_at(minute) => some(second(minute * 60))
      :retired_but_visits_at(_) => some(second(0))
      else => none
    }

    in_service_at = match story {
      :bought_at(minute) | :bought_and_starts_at(minute) => some(second(minute * 60))
      :bought_later_but_visits_at(_) => some(second(41 * 60))
      else => none
    }

    id = "t".repeat(i + 1)
    state.trucks.put(id, Truck { operator: "acme", in_service_at, retired_at })
    for start, piece in log_of(story).group_by(entry => piece_of(entry.at)) {
      state.operator_fixes.put((id, start), piece)
    }
  }

  state
}

fn filed_for(from: Int, to: Int) -> Case {
  report = Report {
    storm: "feb-1",
    property: "oak-12",
    kind: :mailbox,
    period: seconds(from * 60, to * 60),
    description: "Gone.",
    amount_claimed: 120,
    payee: Payee { name: "Ann", contact: "555-0100" },
  }

  site = Site { road: "oak", location: at(0, -5) }
  Case("ann", second(3_000), report, Property { address: "12 Oak Road", site }, 0)
}

fn expect_ruling(fleet: [Story], from: Int, to: Int) {
  (state, case) = (county_with(fleet), filed_for(from, to))
  in_service = fleet.count(story => not is_left_out(story, from, to))
  expect examine_fleet(state, case, scene_of(state, case)).size == in_service
  expect (rule_out_fleet(state, case) is not none)
    == (in_service > 0 and fleet.all(story => is_cleared(story, from, to)))
}

test "one truck stops a denial by the logs just if its gap or visit touches the period" {
  // A piece of a log ends at minutes 10, 20 and 30.
  (from, to) = each((10, 20), (9, 21), (19, 20))
  for minute in [from - 2, from - 1, from, from + 1, to - 1, to, to + 1, to + 2] {
    stories: List<Story> = [
      :starts_at(minute),
      :ends_at(minute),
      :loses_one_at(minute),
      :loses_two_at(minute),
      :wild_at(minute),
      :zero_from(minute),
      :zero_until(minute),
      :stuck_until(minute),
      :still_until(minute),
      :visits_at(minute),
      :passes_after(minute),
      :retired_at(minute),
      :retired_but_visits_at(minute),
      :bought_at(minute),
      :bought_and_starts_at(minute),
      :bought_later_but_visits_at(minute),
    ]

    for story in stories { expect_ruling([:away, story, :away], from, to) }
  }
}

test "the logs rule nothing out if no truck was in service" {
  expect rule_out_fleet(county_with([]), filed_for(10, 20)) is none
  expect rule_out_fleet(county_with([:retired_at(0), :bought_at(20)]), filed_for(10, 20)) is none
}

type Fleet = List<Story> where it.size <= 4
type Start = Int where 1 <= it <= 20
type Length = Int where 1 <= it <= 19

test "the logs rule out a fleet just if each truck's own story clears it" (
  fleet: Fleet,
  from: Start,
  length: Length,
) {
  expect_ruling(fleet, from, from + length)
}

test "a truck gets the same verdict alone as with its fleet, and none if it's left out of that" (
  fleet: Fleet,
  from: Start,
  length: Length,
) {
  (state, case) = (county_with(fleet), filed_for(from, from + length))
  summaries = examine_fleet(state, case, scene_of(state, case))
  for id in state.trucks.all().keys() {
    alone = some(examine_truck(state, case, id).finding.verdict) catch _ { none }
    expect alone == summaries.first_where(summary => summary.truck == id)?.verdict
  }
}
