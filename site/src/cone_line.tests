test "a quick drag and a slow one lay the same cones" {
  quick = ConeLine.through([Point(0, 5), Point(50, 5)])
  expect quick.cones == [Point(0, 5), Point(22, 5), Point(44, 5), Point(50, 5)]
  expect ConeLine.through(List.filled_by(51, x => Point(x, 5))) == quick
}

test "a line stops where its cones run out" {
  var line = ConeLine.through([Point(0, 0), Point(900, 0)])
  expect line.cones_left() == 0 and line.tip() == Point(39 * 22, 0)
  line.extend_to(Point(0, 600))
  expect line.tip() == Point(39 * 22, 0)
}

test "a slow drag reaches as far as a quick one before its cones run out" {
  slow = ConeLine.through(List.filled_by(901, x => Point(x, 0)))
  expect slow.tip() == Point(39 * 22, 0)
}

test "however the pointer jumps, the line starts where it did and has no gap" (
  start: Point,
  moves: List<Point>,
) {
  line = ConeLine.through([start] + moves)
  expect line.cones[0] == start
  expect line.cones_left() == 0 or line.tip() == (moves.last() else start)
  for gap in geometry.segments(line.cones) { expect gap.start.distance_to(gap.end) < 23.0 }
}

test "at any pace, only a cone that's under the pointer is less than a full step from the last" (
  start: Point,
  corners: [Point; 4],
  moves_to_a_side: u8,
) {
  var line = ConeLine(start), from = start
  for corner in corners {
    for move in 0..=Int(moves_to_a_side) {
      share = F64(move + 1) / F64(Int(moves_to_a_side) + 1)
      pointer = from.moved(share * F64(corner.x - from.x), share * F64(corner.y - from.y))
      line.extend_to(pointer)

      // A step is 22, and rounding to whole numbers takes off less than 1.
      gaps = geometry.segments(line.cones)
      for i, gap in gaps {
        expect gap.start.distance_to(gap.end) > 21.0 or (i == gaps.size - 1 and gap.end == pointer)
      }
    }

    from = corner
  }
}

test "any line can be read back from its code" (start: Point, moves: List<Point>) {
  line = ConeLine.through([start] + moves)
  expect ConeLine.from_code(line.code()) == line
}

test "a code for a line that couldn't be drawn is refused" {
  for code in ["", "5", "5.x", "901.5", "5.5-", "5.5-50.5"] {
    expect ConeLine.from_code(code) is none
  }

  expect ConeLine.from_code("5.5" + "-5.5".repeat(max_cones)) is none
}

test "a code's cones may be 23 apart, and no more" {
  expect ConeLine.from_code("0.0-23.0-39.16") is not none
  expect ConeLine.from_code("0.0-23.1") is none
  expect ConeLine.from_code("0.0-23.0-40.16") is none
}
