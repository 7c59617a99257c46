const street = [Point(100, 100), Point(200, 100), Point(300, 200)]

test "a line meets a street that it crosses or touches, and no other" {
  expect paths_meet([Point(150, 50), Point(150, 150)], street)
  expect paths_meet([Point(150, 50), Point(150, 100)], street)
  expect not paths_meet([Point(150, 50), Point(150, 99)], street)
  expect not paths_meet([Point(10, 100), Point(99, 100)], street)
}

test "a line can't slip through the joint between two pieces" {
  expect paths_meet([Point(200, 50), Point(200, 100), Point(200, 150)], street)
}

test "the narrowest miss across the whole map is still a miss" {
  diagonal = [Point(0, 0), Point(899, 600)]
  expect not paths_meet([Point(900, 0), Point(451, 301)], diagonal)
  expect paths_meet([Point(900, 0), Point(448, 299)], diagonal)
}

test "fewer than two points aren't a line" {
  expect not paths_meet([], street)
  expect not paths_meet([Point(150, 100)], street)
}

test "a position off the map is brought to its edge" {
  expect Point.nearest(-40.0, 7000.0) == Point(0, 600)
  expect Point.nearest(10.6, 20.4) == Point(11, 20)
}

test "a curve joins its ends, and bulges to the right" {
  arc = curve(Point(100, 100), Point(300, 100), 40)
  expect (arc[0], arc[6], arc[12]) == (Point(100, 100), Point(200, 140), Point(300, 100))
}

// On a grid of 3 by 3, two segments can only meet at a fraction of their lengths whose denominator
// is at most 8. So this model just tries all of those.
fn share_a_point(a: Point, b: Point, c: Point, d: Point) -> Bool {
  for parts in 1..=8 {
    for i in 0..=parts {
      for j in 0..=parts {
        if a.x * (parts - i) + b.x * i == c.x * (parts - j) + d.x * j
            and a.y * (parts - i) + b.y * i == c.y * (parts - j) + d.y * j {
          return true
        }
      }
    }
  }

  false
}

test "on a small grid, segments meet just when they share a point" {
  grid = List.filled_by(9, i => Point(i % 3, i / 3))
  for n in 0..9 * 9 * 9 * 9 {
    (a, b, c, d) = (grid[n % 9], grid[n / 9 % 9], grid[n / 81 % 9], grid[n / 729])
    expect paths_meet([a, b], [c, d]) == share_a_point(a, b, c, d)
  }
}
