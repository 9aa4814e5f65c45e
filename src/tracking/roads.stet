// Roads, and where a mailbox or a fence stands beside one.
import json { Json }
import /src/text { Label, Name }
import ./geo { Heading, Line, Position, origin }

// Roads are connected where they share a point, to seven decimal places. Ones that only cross, as
// at a bridge, aren't.
pub type Junction = (Int, Int)

fn junction_at(position: Position) -> Junction {
  (ten_millionths(position.lat), ten_millionths(position.lon))
}

fn ten_millionths(degrees: F64) -> Int {
  (degrees * 10_000_000.0).round().to_int() else panic("degrees are in range")
}

pub type CenterLine = List<Position>
  where it.size <= 10_000 and it.any(point => junction_at(point) != junction_at(it[0])),
    "must have 2 to 10,000 points, which aren't all the same"

// A one-way road is driven in the order of its points.
pub data Road is Json { name: Name, points: CenterLine, is_one_way: Bool = false }

// `forward` is the order of a road's points.
pub type Direction = forward | backward
pub Direction is Json

pub type Side = left | right
pub Side is Json

// Given an object's side for a truck going forward, returns its side for one going in `direction`.
pub table side_when_going(side: Side, direction: Direction) -> Side {
  :right | :forward  => :right
  :left  | :backward => :right
  _      | _         => :left
}

// A straight piece of a road.
pub data Segment { line: Line, from: Junction, to: Junction }

// The road's pieces in order, as seen from `center`. A repeated point makes no piece.
pub fn Road.segments(self, center: Position) -> List<Segment> {
  var segments = List<Segment>(), last = @points[0]
  for point in @points[1..] {
    (from, to) = (junction_at(last), junction_at(point))
    if from == to { continue }
    line = Line { start: last.seen_from(center), end: point.seen_from(center) }
    segments.push(Segment { line, from, to })
    last = point
  }

  segments
}

// Where an object stands, and the road that it faces.
pub data Site is Json { road: Label, location: Position }

// Where a site is along its road, and how many meters from it. `side` and `heading` are for a truck
// going forward.
pub data Placement { segment: Size, fraction: F64, setback: F64, side: Side, heading: Heading }

pub type Misplaced = far_from_road | side_unclear

const max_setback = 100.0
const min_setback = 1.0

// Distances that differ by no more than this many meters count as equal.
const tie = 0.001

pub fn Road.place(self, location: Position) -> Placement {
  // Unless it's off the end of its piece of road, a site is on the side that a driver there sees.
  spec pieces = @segments(location)
  claim if succeeds {
    pieces.get(result.segment) is some(piece)
      and if 0.0 < result.fraction < 1.0 and piece.line.is_measurable() {
        if result.side is :right {
          piece.line.has_on_right(origin)
        } else {
          piece.line.has_on_left(origin)
        }
      }
  }

  lines = @segments(location).map(segment => segment.line)
  segment = lines.find_min_by(line => line.nearest_to(origin).distance)
    else panic("a road has two different points")
  nearest = lines[segment].nearest_to(origin)
  if nearest.distance > max_setback { fail Misplaced.far_from_road }

  tied = lines.filter(line => line.nearest_to(origin).distance.is_near(nearest.distance, tie))
  Placement {
    segment,
    fraction: nearest.fraction,
    setback: nearest.distance,
    side: if nearest.is_between_ends() {
      side_beside(lines[segment], tied)
    } else {
      side_at_bend(tied)
    },
    heading: lines[segment].heading(),
  }
}

// The origin's side of a piece that it's beside. `tied` are the pieces that are as near to it. If
// one runs the other way, as where a road is drawn out and back, neither direction is the near
// side.
fn side_beside(piece: Line, tied: [Line]) -> Side {
  offset = piece.offset_of(origin)
  is_retraced = tied.any(line => {
    line.nearest_to(origin).is_between_ends() and line.offset_of(origin) * offset < 0.0
  })

  if is_retraced { fail Misplaced.side_unclear }
  if offset >= min_setback {
    :right
  } else if offset <= -min_setback {
    :left
  } else {
    fail Misplaced.side_unclear
  }
}

// Outside a bend, two pieces are equally near. At a sharp one, either alone can give the wrong
// side. If they cancel out, the road turns straight back.
fn side_at_bend(tied: [Line]) -> Side {
  offsets = tied.map(line => line.offset_of(origin))
  if offsets.all(offset => offset.abs() < min_setback) or offsets.sum().abs() <= tie {
    fail Misplaced.side_unclear
  }

  if offsets.sum() > 0.0 { :right } else { :left }
}

pub fn Placement.heading_when_going(self, direction: Direction) -> Heading {
  if direction is :forward { @heading } else { @heading.opposite() }
}

// The direction in which a truck has the site on its right.
pub fn Placement.near_side(self) -> Direction {
  claim side_when_going(@side, result) is :right

  if @side is :right { :forward } else { :backward }
}
