// Finds room for houses and trees between a town's streets. They're only decoration.
import random
import ./geometry { Point, curve, map_height, map_width }
import ./pose { Pose }
import ./signposts
import ./town { Town }
import ./towns { Fixture }

pub type Look = house | tree
pub data Ornament { look: Look, pose: Pose, shade: Int }

// A river, a pond or a shore, which is drawn as a thick arc.
pub data Water { arc: List<Point>, width: F64 }

pub data Landscape { water: Water?, ornaments: List<Ornament> }

table water(fixture: Fixture) -> Water {
  :little_braess  => Water { arc: curve(Point(385, 372), Point(520, 368), 16), width: 56.0 }
  :twin_bridges   => Water { arc: curve(Point(0, 450), Point(900, 400), -62), width: 40.0 }
  :hubbub         => Water { arc: curve(Point(790, 600), Point(900, 500), 0), width: 130.0 }
  :gridlock_sands => Water { arc: curve(Point(880, 0), Point(880, 600), -20), width: 70.0 }
  :frostwick      => Water { arc: curve(Point(425, 400), Point(475, 375), 8), width: 66.0 }
  :great_snarl    => Water { arc: curve(Point(0, 480), Point(170, 600), -14), width: 36.0 }
}

// Nothing else may be put within `radius` of the center.
data Clearing { center: Point, radius: F64 }

fn clearings(plan: Town) -> List<Clearing> {
  posts = signposts.place(plan.roads)
  around(plan.roads.flat_map(road => pose.dots(road.path)), 31.0)
    + around(plan.junctions, 50.0)
    + around(posts.map(post => post.sign), 46.0)
    + around(posts.map(post => post.name.point()), 54.0)
}

fn around(centers: [Point], radius: F64) -> List<Clearing> {
  centers.map(center => Clearing { center, radius })
}

fn Water.banks(self) -> List<Clearing> { around(@arc, @width / 2.0 + 30.0) }

// A town looks the same on every visit, since its place in the league seeds the choices.
pub fn of_league(fixture: Fixture) -> Landscape {
  (plan, wet) = (fixture.town(), water(fixture))
  var dice = random.new(u64(Int(fixture))), wanted = List<Ornament>()
  for road in plan.roads { wanted.append(houses_along(road.path, edit dice)) }
  wanted.append(groves(edit dice))
  Landscape { water: wet, ornaments: those_that_fit(wanted, clearings(plan) + wet.banks()) }
}

const pond_sites = [
  Point(770, 510), Point(130, 90), Point(130, 510), Point(770, 90), Point(570, 300),
  Point(330, 300),
]

// Each street has its own dice, so that an edit only changes the scenery that's near it.
pub fn of_built(plan: Town) -> Landscape {
  var wanted = List<Ornament>()
  for road in plan.roads {
    var dice = random.new(u64(road.path.sum(end => end.x + end.y)))
    wanted.append(houses_along(road.path, edit dice))
  }

  var tree_dice = random.new(u64(Fixture.all.size))
  wanted.append(groves(edit tree_dice))

  taken = clearings(plan)
  for site in pond_sites {
    pond = Water { arc: curve(site.moved(-45.0, 8.0), site.moved(45.0, -8.0), 12), width: 54.0 }
    if pond.arc.all(point => is_clear(point, taken, margin: pond.width / 2.0)) {
      return Landscape { water: pond, ornaments: those_that_fit(wanted, taken + pond.banks()) }
    }
  }

  Landscape { water: none, ornaments: those_that_fit(wanted, taken) }
}

fn houses_along(path: [Point], edit dice: random.Rng) -> List<Ornament> {
  var houses = List<Ornament>()
  for distance in 0..pose.length(path).to_int_clamped(0, map_width) by 9 {
    side = if dice.below(2) == 0 { 33.0 } else { -33.0 }
    houses.push(Ornament {
      look: :house,
      pose: pose.along(path, F64(distance)).moved_right(side),
      shade: dice.below(3),
    })
  }

  houses
}

// Trees grow in groves, which look more natural than an even scatter.
fn groves(edit dice: random.Rng) -> List<Ornament> {
  var trees = List<Ornament>()
  for _ in 0..34 {
    (x, y) = (F64(dice.below(map_width)), F64(dice.below(map_height)))
    for _ in 0..9 {
      spot = Pose {
        x: x + 90.0 * (dice.float() - 0.5),
        y: y + 90.0 * (dice.float() - 0.5),
        heading: 0.0,
      }

      trees.push(Ornament { look: :tree, pose: spot, shade: dice.below(3) })
    }
  }

  trees
}

fn is_clear(spot: Point, taken: [Clearing], margin: F64 = 0.0) -> Bool {
  taken.all(clearing => clearing.center.distance_to(spot) >= clearing.radius + margin)
}

fn those_that_fit(wanted: [Ornament], take taken: List<Clearing>) -> List<Ornament> {
  var placed = List<Ornament>()
  for ornament in wanted {
    center = ornament.pose.point()
    if not is_clear(center, taken) { continue }
    taken.push(Clearing { center, radius: if ornament.look == :house { 26.0 } else { 15.0 } })
    placed.push(ornament)
  }

  placed
}
