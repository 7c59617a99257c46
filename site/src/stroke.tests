fn stroke_through(before: ConeLine, moves: [Point]) -> ConeLine {
  var stroke = Stroke(before)
  for move in moves { stroke.extend_to(move) }
  stroke.line
}

test "a line is carried on from up to 40 from its last cone, and not from its others" {
  line = ConeLine.through([Point(90, 365), Point(240, 365)])
  for near in [Point(240, 365), Point(280, 365), Point(240, 325), Point(216, 397)] {
    expect can_carry_on(line, near)
  }

  for far in [Point(281, 365), Point(280, 366), Point(269, 394), Point(90, 365)] {
    expect not can_carry_on(line, far)
  }
}

test "new cones go on from the last one, even if that was less than a full step" {
  before = ConeLine.through([Point(0, 5), Point(30, 5)])
  expect stroke_through(before, [Point(30, 15), Point(30, 55)]).code()
    == "0.5-22.5-30.5-30.27-30.49-30.55"
  expect stroke_through(before, [Point(30, 15), Point(30, 5)]) == before
}

test "the 40 cones are for the whole line, and a full one stays as it is" {
  nearly_full = ConeLine.through([Point(0, 0), Point(37 * 22 + 5, 0)])
  expect stroke_through(nearly_full, [Point(819, 600)]).cones
    == nearly_full.cones + [Point(819, 22)]

  // The last cone of this one would still move, if it were in the player's hand.
  full = ConeLine.through([Point(0, 0), Point(38 * 22 + 5, 0)])
  expect full.cones_left() == 0 and stroke_through(full, [Point(900, 600)]) == full
}

test "a fortieth cone that lands a full step on, just under the pointer, stays there" {
  before = ConeLine.through([Point(0, 0), Point(0, 574)])
  line = stroke_through(before, [Point(0, 310), Point(5, 113)])
  expect line.cones_left() == 0 and line.tip() == Point(0, 310)
}

test "carrying on lays the cones that a new line from the last cone would, while they last" (
  start: Point,
  end: Point,
  moves: List<Point>,
) {
  before = ConeLine.through([start, end])
  var onward = ConeLine(before.tip()), whole = before.cones
  for move in moves {
    // As in any line, the fortieth cone is put down for good once it's a full step on.
    if whole.size >= 40 and whole[38].distance_to(whole[39]) > 21.0 { break }
    onward.extend_to(move)
    whole = before.cones + onward.cones[1..]
  }

  expect stroke_through(before, moves).cones == whole[..min(whole.size, 40)]
}
