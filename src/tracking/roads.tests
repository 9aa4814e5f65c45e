import ./sketch { at, road }

test "south of a road is on the right of an eastbound truck, however the road was drawn" {
  eastward = road([(0, 0), (100, 0)]).place(at(25, -5))
  expect eastward.side == :right and eastward.heading == :east
  expect eastward.fraction.is_near(0.25, 0.001)

  westward = road([(100, 0), (0, 0)]).place(at(25, -5))
  expect westward.side == :left and westward.heading_when_going(:backward) == :east
  expect side_when_going(westward.side, :backward) == :right
}

test "all around the outside of a sharp left turn is on the right" {
  hairpin = road([(0, 0), (100, 0), (100, 0), (0, 30)])
  (x, y) = each((100, -5), (105, -5), (105, 0), (105, 5), (103, 8))
  expect hairpin.place(at(x, y)).side == :right
  expect hairpin.place(at(50, 5)).side == :left
}

test "a site needs a clear side, and has to be near its road" {
  straight = road([(0, 0), (100, 0)])
  expect straight.place(at(50, 0)) fails :side_unclear
  expect straight.place(at(110, 0)) fails :side_unclear
  expect straight.place(at(50, 101)) fails :far_from_road
}

test "a road has some length" {
  expect CenterLine.of([]) is none and CenterLine.of([at(0, 0), at(0, 0)]) is none
}
