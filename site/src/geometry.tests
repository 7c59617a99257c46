const street = [Point(100, 100), Point(200, 100), Point(300, 200)]

test "a line meets a street that it crosses or touches, and no other" {
  expect paths_meet([Point(150, 50), Point(150, 150)], street)
  expect paths_meet([Point(150, 50), Point(150, 100)], street)
  expect not paths_meet([Point(150, 50), Point(150, 99)], street)
  expect not paths_meet([Point(10, 100), Point(99, 100)], street)
}

test "a line can't slip through the joint between two pieces" {
  expect paths_meet([Point(200, 50), Point(200, 100), Point(200, 150)], street)
}

test "the narrowest miss across the whole map is still a miss" {
  diagonal = [Point(0, 0), Point(899, 600)]
  expect not paths_meet([Point(900, 0), Point(451, 301)], diagonal)
  expect paths_meet([Point(900, 0), Point(448, 299)], diagonal)
}

test "fewer than two points aren't a line" {
  expect not paths_meet([], street)
  expect not paths_meet([Point(150, 100)], street)
}

test "a position off the map is brought to its edge" {
  expect Point.nearest(-40.0, 7000.0) == Point(0, 600)
  expect Point.nearest(10.6, 20.4) == Point(11, 20)
}

test "a curve joins its ends, and bulges to the right" {
  arc = curve(Point(100, 100), Point(300, 100), 40)
  expect (arc[0], arc[6], arc[12]) == (Point(100, 100), Point(200, 140), Point(300, 100))
}

// On a grid of 3 by 3, two segments can only meet at a fraction of their lengths whose denominator
// is at most 8. So this model just tries all of those.
fn share_a_point(a: Point, b: Point, c: Point, d: Point) -> Bool {
  for parts in 1..=8 {
    for i in 0..=parts {
      for j in 0..=parts {
        if a.x * (parts - i) + b.x * i == c.x * (parts - j) + d.x * j
            and a.y * (parts - i) + b.y * i == c.y * (parts - j) + d.y * j {
          return true
        }
      }
    }
  }

  false
}

test "on a small grid, segments meet just when they share a point" {
  grid = List.filled_by(9, i => Point(i % 3, i / 3))
  for n in 0..9 * 9 * 9 * 9 {
    (a, b, c, d) = (grid[n % 9], grid[n / 9 % 9], grid[n / 81 % 9], grid[n / 729])
    expect paths_meet([a, b], [c, d]) == share_a_point(a, b, c, d)
  }
}

test "a point that's exactly 50 from a segment isn't within 50 of it" {
  slope = Segment { start: Point(100, 100), end: Point(500, 400) }
  for (clear, near) in [
    (Point(330, 210), Point(330, 211)), (Point(70, 60), Point(70, 61)),
    (Point(550, 400), Point(549, 400)),
  ] {
    expect not slope.passes_within(50, clear) and slope.passes_within(50, near)
  }
}

test "a segment passes near a point just when a walk along it does" (
  start: Point,
  end: Point,
  point: Point,
  reach: u8,
) {
  steps = List.filled_by(2001, step => F64(step) / 2000.0).map(share => {
    across = F64(start.x - point.x) + share * F64(end.x - start.x)
    down = F64(start.y - point.y) + share * F64(end.y - start.y)
    (across * across + down * down).sqrt()
  })

  // A step is at most 0.55 long, so the walk can miss the nearest place by half of that.
  nearest = steps.min() else panic("the walk has steps")
  if Segment { start, end }.passes_within(reach, point) {
    expect nearest < F64(reach) + 0.28
  } else {
    expect nearest > F64(reach) - 0.000001
  }
}
