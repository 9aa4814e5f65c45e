// The roads around one place, as a graph of lanes that a truck can drive along.
import ./gaps { position_error }
import ./geo { Line, Point, Position, origin }
import ./roads { Direction, Junction, Road }

// Lengths along a lane are whole numbers, so that a spot is exactly before or after another.
pub type Decimeters = Int

pub fn decimeters(meters: F64) -> Decimeters {
  (meters * 10.0).round().to_int() else panic("distances are on the Earth")
}

// One direction of a road's segment. Segment n has the lanes 2n, going forward, and 2n + 1. `from`
// and `to` are junctions' numbers.
pub data Lane { line: Line, length: Decimeters, from: Size, to: Size, is_legal: Bool }

pub fn lane_of(segment: Size, direction: Direction) -> Size {
  2 * segment + if direction is :forward { 0 } else { 1 }
}

pub fn opposite(lane: Size) -> Size { lane ^ 1 }

// Where a truck is, and so which way it faces.
pub data Spot { lane: Size, offset: Decimeters }

// In meters. It's farther than a truck can go between two fixes that have no gap between them.
const radius = 6_000.0

// Segments are found by the squares of this size that they pass near.
const cell_size = 200.0

pub type Network {
  center: Position,
  pub readonly lanes: List<Lane> = [],
  junctions: Map<Junction, Size> = Map(),
  exits: List<List<Size>> = [],  // by junction's number
  cells: Map<(Int, Int), List<Size>> = Map(),
}

pub fn Network.around(center: Position) -> Network { Network { center } }

pub fn Network.point_of(self, position: Position) -> Point { position.seen_from(@center) }

pub fn Network.segment_count(self) -> Size { @lanes.size / 2 }

// Adds all of a road's segments in order, or none if the whole road is far away.
pub fn Network.add(edit self, road: Road) {
  segments = road.segments(@center)
  if segments.all(segment => segment.line.nearest_to(origin).distance > radius) { return }
  for segment in segments {
    (line, from, to) = (segment.line, @number_of(segment.from), @number_of(segment.to))
    length = max(decimeters(line.length()), 1)
    back = Line { start: line.end, end: line.start }
    @add_to_cells(@segment_count(), line)
    @add_lane(Lane { line, length, from, to, is_legal: true })
    @add_lane(Lane { line: back, length, from: to, to: from, is_legal: not road.is_one_way })
  }
}

fn Network.number_of(edit self, junction: Junction) -> Size {
  number = @junctions.get_or_insert(junction, @exits.size)
  if number == @exits.size { @exits.push([]) }
  number
}

fn Network.add_lane(edit self, take lane: Lane) {
  if lane.is_legal { @exits[lane.from].push(@lanes.size) }
  @lanes.push(lane)
}

fn Network.add_to_cells(edit self, segment: Size, line: Line) {
  (west, east) = cells_between(line.start.x, line.end.x)
  (south, north) = cells_between(line.start.y, line.end.y)
  for column in west..=east {
    for row in south..=north {
      middle = Point { x: F64(column) * cell_size, y: F64(row) * cell_size }
      if line.nearest_to(middle).distance <= cell_size + position_error {
        @cells.get_or_insert((column, row), []).push(segment)
      }
    }
  }
}

// The first and last cell that are near the span between two coordinates, and within the radius.
fn cells_between(a: F64, b: F64) -> (Int, Int) {
  (
    cell_at(max(min(a, b) - position_error, -radius)),
    cell_at(min(max(a, b) + position_error, radius)),
  )
}

fn cell_at(coordinate: F64) -> Int {
  (coordinate / cell_size).round().to_int() else panic("distances are on the Earth")
}

// The lanes that a truck can take from the end of this one, including the way back.
pub fn Network.exits_of(self, lane: Size) -> [Size] { @exits[@lanes[lane].to] }

// Whether there's more than one way on from the end of a lane, apart from the way back.
pub fn Network.ends_in_fork(self, lane: Size) -> Bool {
  @exits_of(lane).size > 1 + Int(@lanes[opposite(lane)].is_legal)
}

// The same place, facing the other way. It's none on a one-way road.
pub fn Network.turned(self, spot: Spot) -> Spot? {
  lane = opposite(spot.lane)
  if @lanes[lane].is_legal {
    Spot { lane, offset: @lanes[lane].length - spot.offset }
  } else {
    none
  }
}

pub fn Network.point_at(self, spot: Spot) -> Point {
  lane = @lanes[spot.lane]
  lane.line.point_at(F64(spot.offset) / F64(lane.length))
}

pub fn Network.distance(self, spot: Spot, point: Point) -> F64 {
  @point_at(spot).distance_to(point)
}

// The segments that may be within a fix's error of a point.
pub fn Network.segments_near(self, point: Point) -> [Size] {
  @cells.get((cell_at(point.x), cell_at(point.y))) else []
}

// Where a truck may be if it reports this point: the nearest place on each stretch of road that's
// close enough, facing each legal way.
pub fn Network.spots_near(self, point: Point) -> List<Spot> {
  var spots = List<Spot>()
  for segment in @segments_near(point) {
    lane = lane_of(segment, :forward)
    nearest = @lanes[lane].line.nearest_to(point)
    if nearest.distance > position_error or @leads_nearer(lane, nearest.fraction, point) {
      continue
    }

    spot = Spot {
      lane,
      offset: min(decimeters(nearest.fraction * @lanes[lane].line.length()), @lanes[lane].length),
    }

    spots.push(spot)
    if @turned(spot) is some(back) { spots.push(back) }
  }

  spots
}

// Whether the road just bends at this end of a forward lane, and gets nearer to the point beyond
// it. Without this, a finely drawn curve would give a spot for each of its points. A fork always
// keeps its spot, since a truck that seems to be past it may have turned off there.
fn Network.leads_nearer(self, lane: Size, fraction: F64, point: Point) -> Bool {
  if fraction == 0.0 and lane >= 2 and @is_plain_bend(lane - 2) {
    return @lanes[lane - 2].line.nearest_to(point).fraction < 1.0
  }

  fraction == 1.0
    and @is_plain_bend(lane)
    and @lanes[lane + 2].line.nearest_to(point).fraction > 0.0
}

// Whether a forward lane leads on to the next segment, and to no other road.
fn Network.is_plain_bend(self, lane: Size) -> Bool {
  exits = @exits_of(lane)
  exits.has(lane + 2) and exits.all(exit => exit == lane + 2 or exit == opposite(lane))
}
