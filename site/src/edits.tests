import ./blueprint { copy_of }
import ./limits { crew, street }
import ./streets { Kind }
import ./town { Trade }
import ./towns { Fixture }

fn zip(name: Str, minutes: Int) -> Edit {
  :change_street(4, SketchedStreet { name, from: 1, to: 2, kind: :shortcut, minutes })
}

test "in Little Braess, an edit is refused just past each limit, and accepted at it" {
  braess = copy_of(:little_braess)
  expect Edit.add_junction(Point(100, 201)).breach_in(braess) == :near_junction
  expect Edit.add_junction(Point(401, 300)).breach_in(braess) == :near_street("The Zip")
  expect Edit.add_junction(Point(49, 100)).breach_in(braess) == :near_edge
  expect Edit.add_street(street("Main", 0, 3)).breach_in(braess) == :crossing("Main", "The Zip")
  expect zip("The Zip", 0).breach_in(braess) == :minutes
  expect zip("The Zip", 61).breach_in(braess) == :minutes
  expect zip("Mill Lane", 1).breach_in(braess) == :name_taken("Mill Lane")
  expect Edit.change_crew(0, crew(:baker, 33, 0, 3)).breach_in(braess) == :drivers
  expect Edit.remove_junction(0).breach_in(braess) == :junction_in_use
  expect Edit.remove_street(5).breach_in(braess) == :no_such_part

  for at in [Point(100, 200), Point(400, 300), Point(50, 100)] {
    expect Edit.add_junction(at).breach_in(braess) is none
  }

  expect Edit.change_crew(0, crew(:baker, 32, 0, 3)).breach_in(braess) is none
  expect zip("The Zip", 60).breach_in(braess) is none
}

test "a junction takes its streets along, and can't drag one across another" {
  braess = copy_of(:little_braess)
  moved = Edit.move_junction(1, Point(500, 60)).applied_to(braess).town()
  expect moved.roads[4].path == [Point(500, 60), Point(450, 490)]
  expect Edit.move_junction(0, Point(800, 100)).breach_in(braess)
    == :crossing("South Avenue", "North Avenue")
}

test "removing a junction removes its streets, and leaves all else where it was" {
  town = copy_of(each(Fixture.all))
  before = town.town()
  for gone, spot in before.junctions {
    if before.crews.any(crew => crew.work == gone or crew.home == gone) {
      expect Edit.remove_junction(gone).breach_in(town) == :junction_in_use
      continue
    }

    after = Edit.remove_junction(gone).applied_to(town).town()
    expect after.junctions == before.junctions.filter(other => other != spot)
    expect after.roads.map(road => (road.name, road.path))
      == before.roads.filter(road => not road.path.has(spot)).map(road => (road.name, road.path))
    expect after.crews.map(crew => (after.junctions[crew.work], after.junctions[crew.home]))
      == before.crews.map(crew => (before.junctions[crew.work], before.junctions[crew.home]))
  }
}

type Few = Int where 0 <= it <= 11
type Amount = Int where 0 <= it <= 61

// An edit whose numbers are small enough that it's often accepted.
pub data LikelyEdit {
  choice: Few,
  place: Few,
  ends: (Few, Few),
  at: Point,
  kind: Kind,
  trade: Trade,
  amount: Amount,
}

pub fn LikelyEdit.made(self) -> Edit {
  (from, to) = @ends
  road = SketchedStreet { name: "Road {@at.x}", from, to, kind: @kind, minutes: @amount }
  match @choice {
    0 => :add_junction(@at)
    1 | 2 => :move_junction(@place, @at)
    3 => :remove_junction(@place)
    4 | 5 => :add_street(road)
    6 => :change_street(@place, road)
    7 => :remove_street(@place)
    8 => :add_crew(crew(@trade, @amount / 2, from, to))
    9 => :change_crew(@place / 4, crew(@trade, @amount / 2, from, to))
    10 => :remove_crew(@place / 4)
    else => :rename("x".repeat(@amount / 2))
  }
}

test "whatever is built, streets only meet at their ends, and a finished town can be played" (
  fixture: Fixture,
  steps: [LikelyEdit; 24],
  from: Point,
  to: Point,
) {
  var town = copy_of(fixture)
  for step in steps {
    town = step.made().applied_to(town) catch _ { continue }
    _ = town.saving(blueprint.line(from, to))
  }

  // This leaves off each street's two ends.
  middles =
    town.town().roads.map(road => geometry.curve(road.path[0], road.path[1], 0)[1..12].list())
  for later in 0..middles.size {
    for earlier in 0..later {
      expect not geometry.paths_meet(middles[earlier], middles[later])
    }
  }
}
