import ./tracking/logs { Blade }
import ./tracking/sketch { fix }

type Tick = Int where 0 <= it <= 9

fn fixes_at(ticks: [Int], blade: Blade = :down) -> List<Fix> {
  Set.of(ticks).keys().sorted().map(tick => fix(tick, tick, 0, blade))
}

test "of two fixes for one time, the dispatcher's stands, and overrules the other if they differ" (
  operator_ticks: List<Tick>,
  dispatcher_ticks: List<Tick>,
  blade: Blade,
) {
  operator_fixes = fixes_at(operator_ticks).map(entry => Fix { ..entry, late_for: 1 })
  dispatcher_fixes = fixes_at(dispatcher_ticks, blade)
  hidden = operator_fixes.filter(entry => dispatcher_fixes.any(other => other.at == entry.at))
  rest = operator_fixes.filter(entry => dispatcher_fixes.all(other => other.at != entry.at))

  expect merged_log(operator_fixes, dispatcher_fixes)
    == (rest + dispatcher_fixes).sorted_by(entry => entry.at)
  expect overruled(operator_fixes, dispatcher_fixes) == if blade is :down { [] } else { hidden }
}
