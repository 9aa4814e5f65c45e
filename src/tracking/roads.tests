import ./sketch { at, road }

test "south of a road is on the right of an eastbound truck, however the road was drawn" {
  eastward = road([(0, 0), (100, 0)]).place(at(25, -5))
  expect eastward.side == :right and eastward.heading == :east
  expect eastward.fraction.is_near(0.25, 0.001)

  westward = road([(100, 0), (0, 0)]).place(at(25, -5))
  expect westward.side == :left and westward.heading_when_going(:backward) == :east
  expect side_when_going(westward.side, :backward) == :right
}

test "all around the outside of a sharp left turn is on the right" {
  hairpin = road([(0, 0), (100, 0), (100, 0), (0, 30)])
  (x, y) = each((100, -5), (105, -5), (105, 0), (105, 5), (103, 8))
  expect hairpin.place(at(x, y)).side == :right
  expect hairpin.place(at(50, 5)).side == :left
}

test "a site needs a clear side, and has to be near its road" {
  straight = road([(0, 0), (100, 0)])
  expect straight.place(at(50, 0)) fails :side_unclear
  expect straight.place(at(110, 0)) fails :side_unclear
  expect straight.place(at(50, 101)) fails :far_from_road
}

test "a road has some length" {
  expect CenterLine.of([]) is none and CenterLine.of([at(0, 0), at(0, 0)]) is none
}

test "a site has no clear side where its road is drawn out and back" {
  out_and_back = road([(0, 0), (40, 0), (40, 40), (40, 0), (0, 0)])
  (x, y) = each((5, -7), (15, 3), (45, -5), (43, 45))
  expect out_and_back.place(at(x, y)) fails :side_unclear
}

test "a site halfway between the arms of a hairpin has a side" {
  expect road([(0, 0), (100, 0), (100, 20), (0, 20)]).place(at(50, 10)).side == :left
}

// Roads are drawn on a small grid, so they often touch, cross and retrace themselves.
type Node = Int where -2 <= it <= 2
type Nodes = List<(Node, Node)> where it.size <= 6

test "a site beside a piece of any road is on the side that a driver on that piece sees it" (
  nodes: Nodes,
) {
  var points: List<(Int, Int)> = [(0, 0), (40, 0)]
  for (x, y) in nodes { points.push((x * 20, y * 20)) }
  points.dedup()
  drawn = road(points)
  for x in -45..=45 by 10 {
    for y in -47..=47 by 10 {
      placed = drawn.place(at(x, y)) catch _ { continue }
      if not 0.0 < placed.fraction < 1.0 { continue }
      ((x0, y0), (x1, y1)) = (points[placed.segment], points[placed.segment + 1])
      expect (placed.side is :left) == ((x1 - x0) * (y - y0) > (y1 - y0) * (x - x0))
    }
  }
}

type Spoke = Int where 1 <= it <= 8

// Whether a point is inside a ring, by counting the times that a ray to the east crosses it.
fn is_inside(ring: [(Int, Int)], x: Int, y: Int) -> Bool {
  crossings = List.filled_by(ring.size - 1, i => (ring[i], ring[i + 1])).count(edge => {
    ((x0, y0), (x1, y1)) = edge
    (y0 > y) != (y1 > y) and ((x1 - x0) * (y - y0) > (y1 - y0) * (x - x0)) == (y1 > y0)
  })

  crossings % 2 == 1
}

// This covers bends, sharp or not, without asking which piece is nearest.
test "going counterclockwise round any ring road, what's inside is on the left" (
  spokes: [Spoke; 8],
) {
  ways = [(1, 0), (1, 1), (0, 1), (-1, 1), (-1, 0), (-1, -1), (0, -1), (1, -1)]
  ring =
    List.filled_by(9, i => (ways[i % 8].0 * spokes[i % 8] * 6, ways[i % 8].1 * spokes[i % 8] * 6))
  (counterclockwise, clockwise) = (road(ring), road(ring.reversed()))
  var placed = 0
  for x in -55..=55 by 10 {
    for y in -52..=58 by 10 {
      side = counterclockwise.place(at(x, y)).side catch _ { continue }
      expect (side is :left) == is_inside(ring, x, y)
      expect (clockwise.place(at(x, y)).side catch _ { continue }) != side
      placed += 1
    }
  }

  expect placed >= 100  // of 144. The rest are on the road, or in line with a piece of it.
}
