// Finds room for houses and trees between a town's streets. They're only decoration.
import random
import ./geometry { Point, curve, map_height, map_width }
import ./pose { Pose }
import ./signposts
import ./towns { Fixture }

pub type Look = house | tree
pub data Ornament { look: Look, pose: Pose, shade: Int }

// A river, a pond or a shore, which is drawn as a thick arc.
pub data Water { arc: List<Point>, width: F64 }

pub table water(fixture: Fixture) -> Water {
  :little_braess  => Water { arc: curve(Point(385, 372), Point(520, 368), 16), width: 56.0 }
  :twin_bridges   => Water { arc: curve(Point(0, 450), Point(900, 400), -62), width: 40.0 }
  :hubbub         => Water { arc: curve(Point(790, 600), Point(900, 500), 0), width: 130.0 }
  :gridlock_sands => Water { arc: curve(Point(880, 0), Point(880, 600), -20), width: 70.0 }
  :frostwick      => Water { arc: curve(Point(425, 400), Point(475, 375), 8), width: 66.0 }
  :great_snarl    => Water { arc: curve(Point(0, 480), Point(170, 600), -14), width: 36.0 }
}

// Nothing else may be put within `radius` of the center.
data Clearing { center: Point, radius: F64 }

fn clearings(fixture: Fixture) -> List<Clearing> {
  (plan, wet) = (fixture.town(), water(fixture))
  posts = signposts.place(plan.roads)
  around(plan.roads.flat_map(road => road.path), 31.0)
    + around(plan.junctions, 50.0)
    + around(posts.map(post => post.sign), 46.0)
    + around(posts.map(post => post.name.point()), 54.0)
    + around(wet.arc, wet.width / 2.0 + 30.0)
}

fn around(centers: [Point], radius: F64) -> List<Clearing> {
  centers.map(center => Clearing { center, radius })
}

// A town looks the same on every visit, since its place in the league seeds the choices.
pub fn ornaments(fixture: Fixture) -> List<Ornament> {
  var dice = random.new(u64(Int(fixture))), wanted = List<Ornament>()
  for road in fixture.town().roads {
    for distance in 0..pose.length(road.path).to_int_clamped(0, map_width) by 9 {
      side = if dice.below(2) == 0 { 33.0 } else { -33.0 }
      wanted.push(Ornament {
        look: :house,
        pose: pose.along(road.path, F64(distance)).moved_right(side),
        shade: dice.below(3),
      })
    }
  }

  // Trees grow in groves, which look more natural than an even scatter.
  for _ in 0..34 {
    (x, y) = (F64(dice.below(map_width)), F64(dice.below(map_height)))
    for _ in 0..9 {
      spot = Pose {
        x: x + 90.0 * (dice.float() - 0.5),
        y: y + 90.0 * (dice.float() - 0.5),
        heading: 0.0,
      }

      wanted.push(Ornament { look: :tree, pose: spot, shade: dice.below(3) })
    }
  }

  those_that_fit(wanted, clearings(fixture))
}

fn those_that_fit(wanted: [Ornament], take taken: List<Clearing>) -> List<Ornament> {
  var placed = List<Ornament>()
  for ornament in wanted {
    center = ornament.pose.point()
    if taken.any(clearing => clearing.center.distance_to(center) < clearing.radius) { continue }
    taken.push(Clearing { center, radius: if ornament.look == :house { 26.0 } else { 15.0 } })
    placed.push(ornament)
  }

  placed
}
