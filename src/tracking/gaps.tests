import ./sketch { at, fix, seconds }

fn log_at(times: [Int]) -> List<Fix> { times.map(time => fix(time, 0, 0)) }

test "a missing, late or early-ending log is a gap" {
  expect silences([], seconds(0, 600)) == [seconds(0, 600)]
  expect silences(log_at([300]), seconds(0, 600)) == [seconds(0, 600)]
  expect silences(log_at([100, 200]), seconds(0, 600)) == [seconds(0, 100), seconds(200, 600)]
}

test "two minutes between fixes isn't a gap, and any longer is" {
  expect silences(log_at([-10, 110, 230]), seconds(0, 230)) == []
  expect silences(log_at([-10, 110, 231, 240]), seconds(0, 240)) == [seconds(110, 231)]
}

type HalfMinute = Int where 0 <= it <= 30

test "a moment is in a silence unless close fixes surround it" (
  ticks: List<HalfMinute>,
  start: HalfMinute,
) {
  times = Set.of(ticks).keys().sorted().map(tick => tick * 30)
  found = silences(log_at(times), seconds(start * 30, start * 30 + 300))
  for time in -30..1300 by 15 {
    is_surrounded = times.any(a => times.any(b => a <= time < b and b - a <= 120))
    is_in_period = start * 30 <= time < start * 30 + 300
    expect found.any(gap => gap.contains(seconds(time, time + 1)))
      == (is_in_period and not is_surrounded)
  }
}

test "a truck can't outrun 35 meters a second, allowing for the error of both fixes" {
  expect not is_jump(fix(0, 0, 0), fix(10, 469, 0)) and is_jump(fix(0, 0, 0), fix(10, 471, 0))
  expect could_visit(fix(0, 0, 0), fix(10, 0, 0), at(0, 239), 5.0)
  expect not could_visit(fix(0, 0, 0), fix(10, 0, 0), at(0, 241), 5.0)
}
