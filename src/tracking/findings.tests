import ./roads { Road }
import ./sketch { at, fix, road, second, seconds }
import ./town_drives { Turn, drive_along, drive_through_town, town }

const oak = road([(-9000, 0), (9000, 0)])

// The object faces the first road.
fn scene_at(location: Position, roads: [Road]) -> Scene {
  var network = Network.around(location)
  for drawn in roads { network.add(drawn) }
  placement = roads[0].place(location)
  gate = Gate.on(network, placement.segment, placement.fraction)
  Scene { location, placement, network, gate }
}

// The object is south of the origin, so on an eastbound truck's right. The period is 200 seconds.
fn examined(log: [Fix], north: Int = -5, until: Int = 200) -> Finding {
  scene_at(at(0, north), [oak, road([(-9000, 200), (9000, 200)])])
    .examine(Excerpt { fixes: log }, seconds(0, until))
}

// A fix every 20 seconds for the whole period. The truck is level with the site at 110 seconds.
fn drive(speed: Int, north: Int = 0, blade: Blade = :down) -> List<Fix> {
  List.filled_by(11, i => fix(i * 20, (i * 20 - 110) * speed, north, blade))
}

test "a truck with the object on its right and its blade down is likely" {
  pass = Pass {
    from: second(100),
    to: second(120),
    direction: :forward,
    heading: :east,
    side: :right,
    blade: :down,
  }

  expect examined(drive(10)) == Finding { verdict: :likely, passes: [pass], gaps: [] }
}

test "changing the direction or the side changes the verdict" {
  expect examined(drive(-10)).verdict == :far_side
  expect examined(drive(10), north: 5).verdict == :far_side
  expect examined(drive(-10), north: 5).verdict == :likely
  expect examined(drive(-10), north: 5).passes[0].heading == :west
}

test "a blade only counts as up if it's up on both sides of the pass" {
  var log = drive(10, blade: :up)
  expect examined(log).verdict == :blade_up
  log[each(5, 6)].blade = each(Blade.down, Blade.unknown)
  expect examined(log).verdict == :likely and examined(log).passes[0].blade == :unknown
}

test "a pass before or after the period doesn't count" {
  shift = each(-200s, 200s)
  early_or_late = drive(10).map(entry => Fix { ..entry, at: entry.at + shift })
  expect examined(early_or_late).passes == []
}

test "a truck that waits short of the site doesn't pass it until it moves on" {
  // It waits for ten minutes with its blade resting on the road, and then lifts it and drives on.
  waiting = List.filled_by(30, i => fix(i * 20, -200, 0))
  log = waiting + List.filled_by(5, i => fix(600 + i * 20, -200 + i * 300, 0, :up))
  expect examined(log, until: 300) == Finding { verdict: :nearby, passes: [], gaps: [] }

  whole = examined(log, until: 680)
  expect whole.verdict == :blade_up
  expect whole.passes.map(pass => (pass.from, pass.to)) == [(second(600), second(620))]
}

test "a whole log clears a truck only if it was out of reach" {
  expect examined(drive(10, north: 2000)).verdict == :elsewhere
  expect examined(drive(10, north: 200)).verdict == :nearby
}

test "a pass on the far side doesn't clear a truck that came near again later" {
  // It goes west past the site, turns, comes back to within 200 meters, and turns away again.
  xs = [300, -300, -900, -1500, -1900, -2200, -1900, -1500, -900, -500, -200, -500]

  // Those are 40 seconds apart, and it also logs halfway between them.
  log = List.filled_by(2 * xs.size - 1, i => fix(i * 20, (xs[i / 2] + xs[(i + 1) / 2]) / 2, 0))
  expect examined(log, until: 200).verdict == :far_side
  expect examined(log, until: 440).verdict == :nearby
}

// The object is south of Main at 3000 meters, so on a westbound truck's left.
fn examined_on_main(log: [Fix], period: Period = seconds(0, 420)) -> Finding {
  main_road = road([(-9000, 0), (-100, 0), (100, 0), (9000, 0)])
  crescent = road([(-100, 0), (-100, 100), (100, 100), (100, 0)])
  scene_at(at(3000, -6), [main_road, crescent]).examine(Excerpt { fixes: log }, period)
}

// The truck is level with that object at 210 seconds. It logs nothing at the `lost` times.
fn westbound(interval: Int, until: Int = 420, lost: [Int] = []) -> List<Fix> {
  times = List.filled_by(until / interval + 1, i => i * interval)
  times.filter(time => not lost.has(time)).map(time => fix(time, 5100 - 10 * time, 0))
}

fn passed_on_left(verdict: Verdict, from: Int, to: Int) -> Finding {
  pass = Pass {
    from: second(from),
    to: second(to),
    direction: :backward,
    heading: :west,
    side: :left,
    blade: :down,
  }

  Finding { verdict, passes: [pass], gaps: [] }
}

test "a pass on the far side clears a truck that logs every 20 seconds, but not any less often" {
  expect examined_on_main(westbound(20)) == passed_on_left(:far_side, 200, 220)
  expect examined_on_main(westbound(21)) == passed_on_left(:nearby, 189, 210)

  var late = westbound(20)
  late[9].at += 1ms
  expect examined_on_main(late) == passed_on_left(:nearby, 200, 220)
}

test "lost fixes stop a truck being cleared only where it was within reach" {
  expect examined_on_main(westbound(20, lost: [each(180, 240)]))
    == passed_on_left(:nearby, 200, 220)
  expect examined_on_main(westbound(20, lost: [20, 40])) == passed_on_left(:far_side, 200, 220)
}

test "lost fixes stop a truck being cleared only if they reach into the period" {
  log = westbound(20, lost: [180, 240])
  expect examined_on_main(log, seconds(200, 220)) == passed_on_left(:far_side, 200, 220)
  for period in [seconds(199, 220), seconds(200, 221)] {
    expect examined_on_main(log, period) == passed_on_left(:nearby, 200, 220)
  }
}

test "no other verdict needs a fix every 20 seconds" {
  expect examined_on_main(westbound(60, until: 360)).verdict == :unknown
  for (blade, verdict) in [(Blade.down, Verdict.likely), (Blade.up, Verdict.blade_up)] {
    eastbound = List.filled_by(8, i => fix(i * 60, 900 + i * 600, 0, blade))
    expect examined_on_main(eastbound).verdict == verdict
  }

  parked = List.filled_by(5, i => fix(i * 120, -5000, 0))
  expect examined_on_main(parked).verdict == :elsewhere
}

test "a silence leaves a truck in doubt, however far away it seems to have been" {
  log = each(drive(-10), drive(10, north: 90_000))
  expect examined(log[..10]).verdict == :unknown
  expect examined(log[..10]).gaps == [Gap { from: second(180), to: second(200), kind: :silent }]
  expect examined([]).verdict == :unknown
}

test "a silence elsewhere doesn't hide a pass" {
  expect examined(drive(10)[..9]).verdict == :likely
}

test "fixes that jump, or are off the map near the site, are gaps" {
  var jumping = drive(10, north: 9000)
  jumping[3].position = at(0, 50_000)
  expect examined(jumping) == Finding {
    verdict: :unknown,
    passes: [],
    gaps: [Gap { from: second(40), to: second(80), kind: :jumped }],
  }

  off_road = examined(drive(10, north: -100))
  expect off_road.verdict == :unknown and off_road.gaps.map(gap => gap.kind) == [:unfitted]
}

type Index = Int where 0 <= it <= 10

test "losing fixes never clears a truck that passed on the object's side" (lost: List<Index>) {
  whole = drive(10)
  log = List.filled_by(11, i => i).filter(i => not lost.has(i)).map(i => whole[i])
  expect examined(log).verdict is :likely | :unknown
}

test "a truck that really passed on the object's side is never cleared, however seldom it logs" (
  turns: List<Turn>,
  seed: u64,
) {
  (north, near_side) = each((-5, Direction.forward), (5, Direction.backward))
  scene = scene_at(at(0, north), town())
  for interval in 10..=130 by 10 {
    driven = drive_through_town(turns, interval, seed)
    if driven.passes.has(near_side) {
      finding = scene.examine(Excerpt { fixes: driven.log }, seconds(0, driven.seconds))
      expect finding.verdict is not :far_side | :elsewhere
    }
  }
}

type FewSteps = Int where 0 <= it <= 10_000

test "a log that's too much to fit is a gap from then on, and keeps the passes before that" (
  turns: List<Turn>,
  seed: u64,
  max_steps: FewSteps,
) {
  // Each fix takes a step at least, so the drive back and forth is more than the limit allows.
  driven = drive_through_town(turns, 10, seed)
  flood =
    List.filled_by(max_steps + 9, i => fix(driven.seconds + 200 + i * 60, -100 - i % 2 * 90, 0))
  scene = Scene { ..scene_at(at(0, -5), town()), max_steps }
  period = Period { from: second(0), to: flood[flood.size - 1].at }
  finding = scene.examine(Excerpt { fixes: driven.log + flood }, period)

  last = finding.gaps.last() else panic("the log has a silence")
  expect last.kind == :unfitted and last.to == period.to
  if finding.gaps.all(gap => gap.kind is :silent or gap.from > second(driven.seconds)) {
    expect finding.passes.map(pass => pass.direction) == driven.passes
  }
}

type DenseInterval = Int where 1 <= it <= 20

// The verdict on a drive, for a period that its log covers. The object is south of the origin, and
// faces the first road.
fn verdict_for(roads: [Road], way: [(Int, Int)], interval: Int, seed: u64) -> Verdict {
  log = drive_along(way, interval, seed)
  scene_at(at(0, -5), roads)
    .examine(Excerpt { fixes: log }, Period { from: log[0].at, to: log[log.size - 1].at }).verdict
}

fn drawn_either_way(points: [(Int, Int)]) -> Road {
  road(if each(false, true) { points.reversed() } else { copy points })
}

type LoopSize = Int where 5 <= it <= 100

test "a truck that went round a loop with the object on its right is never cleared" (
  width: LoopSize,
  height: LoopSize,
  interval: DenseInterval,
  seed: u64,
) {
  ring = [(-width, 0), (width, 0), (width, height), (-width, height), (-width, 0)]
  way = [(-900, 0)] + copy ring[..] + [(-900, 0)]
  roads = [drawn_either_way(ring), road([(-2000, 0), (-width, 0)])]
  expect verdict_for(roads, way, interval, seed) is not :far_side | :elsewhere
}

// At 0, it's the same road under a second id.
type Offset = Int where -40 <= it <= 40

test "a road that runs beside the object's own never clears a truck that plowed that both ways" (
  north: Offset,
  is_joined: Bool,
  interval: DenseInterval,
  seed: u64,
) {
  ends = if is_joined { 0 } else { north }
  roads = [
    road([(-2000, 0), (-400, 0), (200, 0), (2000, 0)]),
    drawn_either_way([(-400, ends), (-380, north), (180, north), (200, ends)]),
  ]

  // It keeps to the right.
  way = [(-900, -2), (200, -2), (200, 2), (-900, 2)]
  expect verdict_for(roads, way, interval, seed) is not :far_side | :elsewhere
}

test "a noisy log still clears a truck that drove through a town on the far side" (
  interval: DenseInterval,
  seed: u64,
) {
  way = [(500, 400), (500, 0), (-500, 0), (-500, -400)]
  expect verdict_for(town(), way, interval, seed) == :far_side
}

// How long after the fix before it a fix comes, whether it's 10 km from where the truck is, and
// whether it has drifted by a meter.
data Report { after: Delay, is_wild: Bool, has_drifted: Bool }
type Delay = Int where 1 <= it <= 5

test "a truck that's far away has gaps just where it's silent, jumps or is stuck" (
  reports: List<Report>,
) {
  var log: List<Fix> = [fix(-30, 0, 20_000)], kinds = Map<Int, GapKind?>()
  var time = -30, was_wild = false, had_drifted = false, still_since = -30
  for report in reports {
    wait = report.after * 30
    is_wild_move = report.is_wild != was_wild
    kind: GapKind? = if wait > 120 { :silent } else if is_wild_move { :jumped } else { none }
    for covered in time..time + wait by 30 { kinds[covered] = kind }
    if is_wild_move {
      for covered in still_since..time by 30 {
        if kinds.get(covered) != some(some(:silent)) { kinds[covered] = :lost }
      }
    }

    time += wait
    if is_wild_move or report.has_drifted != had_drifted { still_since = time }
    (was_wild, had_drifted) = (report.is_wild, report.has_drifted)
    log.push(fix(time, if had_drifted { 1 } else { 0 }, if was_wild { 30_000 } else { 20_000 }))
  }

  finding = examined(log, until: 300)
  for start in -60..360 by 30 {
    expected: GapKind? = if 0 <= start < 300 { kinds.get(start) else some(:silent) } else { none }
    listed = finding.gaps.first_where(gap => gap.from <= second(start) < gap.to)
    expect listed?.kind == expected
  }

  expect finding.verdict == if finding.gaps.is_empty() { :elsewhere } else { :unknown }
}

test "only a fix at exactly 0, 0 has no position" {
  (lat, lon, verdict) = each(
    (0.0, 0.0, Verdict.unknown),
    (-0.0, -0.0, Verdict.unknown),
    (0.0, 0.000_000_1, Verdict.elsewhere),
    (0.000_000_1, 0.0, Verdict.elsewhere),
  )
  log = drive(10).map(entry => Fix { ..entry, position: Position { lat, lon } })
  expect examined(log).verdict == verdict
}

test "however soon the fit stops, a truck that passed on the object's side is never cleared" (
  seed: u64,
) {
  // It comes back between the object's road and another, so it may take a second fit to find that
  // pass.
  beside = Road { ..road([(-400, 0), (-380, 20), (2000, 20)]), is_one_way: true }
  whole = scene_at(at(0, -5), [road(List.filled_by(401, i => (i * 5 - 1000, 0))), beside])
  log = drive_along([(400, 0), (-600, 0), (-400, 18), (200, 18)], 20, seed)
  period = Period { from: log[0].at, to: log[log.size - 1].at }
  for max_steps in 0..20_000 by 250 {
    expect Scene { ..whole, max_steps }.examine(
      Excerpt { fixes: log },
      period,
    ).verdict is not :far_side | :elsewhere
  }
}
