import ./blueprint { Blueprint, copy_of }
import ./edits { Edit }
import ./geometry { Segment }
import ./limits { largest_town, street }

test "every town has houses and trees, and none stands in a street" {
  for fixture in Fixture.all {
    placed = of_league(fixture).ornaments
    expect placed.any(thing => thing.look == :house) and placed.any(thing => thing.look == :tree)
    tarmac = fixture.town().roads.flat_map(road => road.path)
    for thing in placed {
      expect tarmac.all(point => point.distance_to(thing.pose.point()) > 25.0)
    }
  }
}

test "nothing stands in a built town's streets, however long they are" {
  var long_way = largest_town()
  long_way.junctions = [Point(50, 50), Point(850, 550)]
  (long_way.streets, long_way.crews) = ([street("Long Way", 0, 1)], [])

  for town in Fixture.all.map(copy_of) + [Blueprint(long_way), Blueprint(largest_town())] {
    built = of_built(town.town())
    expect built.ornaments.any(thing => thing.look == :house)
    for road in town.town().roads {
      tarmac = Segment { start: road.path[0], end: road.path[1] }
      expect not built.ornaments.any(thing => tarmac.passes_within(25, thing.pose.point()))
      expect not (built.water?.arc else []).any(point => tarmac.passes_within(45, point))
    }
  }
}

test "an edit leaves the far side of town as it was" {
  before = copy_of(:little_braess)
  after = Edit.move_junction(0, Point(60, 200)).applied_to(before)
  [east_before, east_after] = [before, after].map(
    town => of_built(town.town()).ornaments.filter(thing => thing.pose.x > 650.0)
  ) else panic("there are two towns")
  expect east_before.size > 20 and east_before == east_after
}
