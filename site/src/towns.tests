import ./cone_line { ConeLine }

test "each town's gold line saves just what it's said to" {
  for fixture in Fixture.all {
    plan = fixture.town()
    var evening = plan.usual_traffic()
    before = evening.total_minutes()
    evening.close(plan.crossed_by(fixture.gold().line))
    evening.settle()
    expect before - evening.total_minutes() == fixture.gold().minutes
  }
}

test "streets only meet at their ends, so the map shows every junction" {
  for fixture in Fixture.all {
    middles = fixture.town().roads.map(road => road.path[1..road.path.size - 1].list())
    for later in 0..middles.size {
      for earlier in 0..later {
        expect not geometry.paths_meet(middles[earlier], middles[later])
      }
    }
  }
}

test "each street is drawn between the junctions that its drivers use" {
  for fixture in Fixture.all {
    plan = fixture.town()
    for road in plan.roads {
      expect road.path.first() == plan.junctions[road.street.from]
      expect road.path.last() == plan.junctions[road.street.to]
    }
  }
}

test "every street takes some time, as the rule for ties needs" {
  for fixture in Fixture.all {
    expect fixture.town().roads.all(road => road.street.empty_minutes > 0)
  }
}

test "a line closes each street that it crosses, however many times it does" {
  plan = Fixture.little_braess.town()
  line = ConeLine.through([Point(400, 250), Point(500, 250), Point(400, 280), Point(200, 100)])
  expect plan.street_names(plan.crossed_by(line)) == ["Mill Lane", "The Zip"]
}

fn saved_by_closing(plan: Town, street: Size) -> Int {
  var evening = plan.usual_traffic()
  before = evening.total_minutes()
  evening.close([street])
  evening.settle()
  before - evening.total_minutes()
}

fn savings_from_shortcuts(plan: Town) -> List<Int> {
  var savings = List<Int>()
  for street, road in plan.roads {
    if road.street.kind == :shortcut { savings.push(saved_by_closing(plan, street)) }
  }

  savings
}

test "the towns' stories tell the truth about their shortcuts" {
  bridges = savings_from_shortcuts(Fixture.twin_bridges.town())
  expect bridges == [80, 138]

  sands = Fixture.gridlock_sands.town()
  closed = sands.crossed_by(Fixture.gridlock_sands.gold().line)
  expect closed.all(street => sands.roads[street].street.kind != :shortcut)
}

test "the next town to win skips those that are won, and goes round after the last" {
  expect Fixture.twin_bridges.next_to_win([:twin_bridges, :hubbub]) == :gridlock_sands
  expect Fixture.great_snarl.next_to_win([:little_braess, :great_snarl]) == :twin_bridges
}
