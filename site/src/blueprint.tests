import ./geometry { Point }
import ./limits { largest_town }
import ./towns { Fixture }

pub fn copy_of(fixture: Fixture) -> Blueprint { Blueprint.copy_of(fixture.town()) }

pub fn line(from: Point, to: Point) -> ConeLine { ConeLine.through([from, to]) }

test "a copy of any league town has straight streets, and its original's order and evening" {
  for fixture in Fixture.all {
    (original, built) = (fixture.town(), copy_of(fixture).town())
    expect copy_of(fixture).is_finished() and built.usual_traffic() == original.usual_traffic()
    expect (built.name, built.junctions, built.crews)
      == (original.name, original.junctions, original.crews)
    expect built.roads
      == original.roads.map(road => Road { ..road, path: [road.path[0], road.path[12]] })
  }
}

test "a line has a saving only if it's played, and helps" {
  braess = copy_of(:little_braess)
  expect braess.saving(line(Point(370, 235), Point(530, 235))) == 112

  // These are on the grass, an own goal, and right across town.
  for end in [Point(250, 100), Point(250, 260), Point(250, 570)] {
    expect braess.saving(line(Point(250, 30), end)) is none
  }
}

test "a town is unfinished with no crew, or with one that has no way home" {
  expect not Blueprint.empty().is_finished() and Blueprint.empty().cut_off().is_empty()

  var sketch = largest_town()
  expect Blueprint(sketch).is_finished()
  sketch.streets.retain(street => not street.ends_at(3))
  built = Blueprint(sketch)
  expect not built.is_finished() and built.cut_off().map(crew => crew.trade) == [:nurse]
  expect built.saving(line(Point(0, 100), Point(100, 100))) is none
}
