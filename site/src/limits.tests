pub fn street(name: Str, from: Size, to: Size, minutes: Int = 10) -> SketchedStreet {
  SketchedStreet { name, from, to, kind: :avenue, minutes }
}

pub fn crew(trade: Trade, size: Int, work: Size, home: Size) -> SketchedCrew {
  SketchedCrew { trade, size, work, home }
}

// A grid of 4 by 4, which is at every limit at once.
pub fn largest_town() -> Sketch {
  var streets = List<SketchedStreet>()
  for from in 0..16 {
    for to in [from + 1, from + 4] {
      if to >= 16 or (to == from + 1 and to % 4 == 0) { continue }
      name = "Longest Name Lane {streets.size.zero_pad(2)}"
      streets.push(
        if streets.size % 5 == 1 {
          street(name, from, to, minutes: 60)
        } else {
          SketchedStreet { ..street(name, from, to, minutes: 1), kind: :lane }
        }
      )
    }
  }

  Sketch {
    name: "Llanfairpwllgwyngyll",
    junctions: List.filled_by(16, i => Point(50 + i % 4 * 800 / 3, 50 + i / 4 * 500 / 3)),
    streets,
    crews: [crew(:baker, 16, 0, 15), crew(:nurse, 15, 3, 12), crew(:actor, 1, 5, 10)],
  }
}

fn breach_after(change: fn(edit Sketch)) -> Breach? {
  var sketch = largest_town()
  change(edit sketch)
  sketch.check() catch breach { return breach }
  none
}

test "a town may be at every limit, but have nothing more" {
  expect largest_town().streets.size == 24 and breach_after(_ => {}) is none
  expect breach_after(it => it.junctions.push(Point(180, 130))) == :too_many_junctions
  expect breach_after(it => it.streets.push(street("Slant", 0, 5))) == :too_many_streets
  expect breach_after(it => it.crews.push(crew(:docker, 1, 1, 2))) == :too_many_crews
  expect breach_after(it => it.crews[2].size = 2) == :drivers
}

test "junctions keep 50 from each edge, and 100 from each other" {
  for outside in [Point(49, 50), Point(50, 49), Point(851, 50), Point(50, 551)] {
    expect breach_after(it => it.junctions[0] = outside) == :near_edge
  }

  expect breach_after(it => it.junctions[1] = Point(149, 50)) == :near_junction
  expect breach_after(it => it.junctions[1] = Point(150, 50)) is none
}

test "a street joins two junctions of its own, and runs over no other" {
  expect breach_after(it => it.streets[0].to = 16) == :no_such_part
  expect breach_after(it => it.streets[0].to = 0) == :same_ends
  expect breach_after(it => it.streets[0].to = 2) == :near_street("Longest Name Lane 00")
  expect breach_after(it => it.streets[1] = street("Back", 1, 0))
    == :already_joined("Longest Name Lane 00")
  expect breach_after(it => {
    it.streets[0] = street("Down", 0, 5)
    it.streets[1] = street("Up", 4, 1)
  }) == :crossing("Up", "Down")
}

test "a name's length is in characters, and not in bytes" {
  expect breach_after(it => it.name = "é🚧".repeat(10)) is none
  for name in ["", "x".repeat(21)] {
    expect breach_after(it => it.name = copy name) == :name_length
    expect breach_after(it => it.streets[3].name = copy name) == :name_length
  }
}

test "each crew has its own trade and junctions, and a size that can be added up" {
  expect breach_after(it => it.crews[2].trade = :baker) == :trade_taken(:baker)
  expect breach_after(it => it.crews[2].home = 16) == :no_such_part
  for taken in [0, 15, 5] {
    expect breach_after(it => it.crews[2].home = taken) == :shared_junction
  }

  for size in [0, -5, Int.max_value()] {
    expect breach_after(it => it.crews[1].size = size) == :drivers
  }
}
