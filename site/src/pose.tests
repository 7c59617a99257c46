test "a straight road is drawn, dotted and halved between its ends" {
  path = [Point(100, 200), Point(160, 200)]
  expect outline(path) == "M 100 200 L 160 200"
  expect dots(path) == [100, 120, 140, 160].map(x => Point.nearest(F64(x), 200.0))
  expect middle(path) == Pose { x: 130.0, y: 200.0, heading: 0.0 }
}

test "an arc is drawn through its middle, and its own points are its dots" {
  path = geometry.curve(Point(100, 200), Point(300, 200), 30)
  expect outline(path) == "M 100 200 Q 200 260 300 200"
  expect dots(path) == path
  expect middle(path) == Pose { x: 200.0, y: 230.0, heading: 0.0 }
}
