import ./streets { Kind }

// Braess's own network. Each side has a lane and an avenue, and a shortcut joins the two lanes.
const diamond = [
  Street { from: 0, to: 1, kind: :lane, empty_minutes: 1 },
  Street { from: 1, to: 3, kind: :avenue, empty_minutes: 13 },
  Street { from: 0, to: 2, kind: :avenue, empty_minutes: 13 },
  Street { from: 2, to: 3, kind: :lane, empty_minutes: 1 },
  Street { from: 1, to: 2, kind: :shortcut, empty_minutes: 1 },
]

fn rush_hour(drivers: Size) -> Traffic {
  Traffic(diamond, List.filled(drivers, Commute { work: 0, home: 3 }))
}

test "ten drivers all take the shortcut, and are all home sooner without it" {
  var traffic = rush_hour(10)
  expect traffic.take_turn() is none
  expect traffic.counts == [10, 0, 0, 10, 10] and traffic.trip(0) == 23

  traffic.close([4])
  expect traffic.trip(0) is none
  traffic.settle()
  expect traffic.counts == [5, 5, 5, 5, 0]
  for driver in 0..10 { expect traffic.trip(driver) == 19 }
}

test "nobody switches for a tie" {
  // With eleven drivers, the shortcut takes 12 + 1 + 12 minutes, and an avenue would take 12 + 13.
  var traffic = rush_hour(11)
  expect traffic.take_turn() is none
}

test "one minute is worth switching for" {
  var traffic = rush_hour(12)
  expect traffic.take_turn()
    == Switch { driver: 0, old_route: [0, 4, 3], minutes_before: 27, minutes_after: 26 }
}

test "of two equally quick routes, a driver takes the one whose last street is listed first" {
  // The north side starts with street 0 and ends with 1, and the south side has 2 and then 3.
  var traffic = rush_hour(1)
  traffic.close([4])
  traffic.settle()
  expect traffic.routes == [[0, 1]]

  // Now the north side is 0 and then 3, and the south side is 2 and then 1.
  swapped = [diamond[0], diamond[3], diamond[2], diamond[1]]
  expect Traffic(swapped, traffic.commutes).routes == [[2, 1]]
}

test "closing both ways out of work is refused" {
  var traffic = rush_hour(2)
  expect traffic.close([0, 2]) fails Stranded { drivers: [0, 1] }
  expect traffic.closed.is_empty()
}

// The model tries every route that visits no junction twice, and counts the cars afresh each time.
fn all_routes(traffic: Traffic, visited: [Junction], home: Junction) -> List<Route> {
  here = visited[visited.size - 1]
  if here == home { return [[]] }
  var found = List<Route>()
  for index, street in traffic.streets {
    next = street.other_end(here)
    if traffic.closed.has(index) or visited.has(next) { continue }
    if street.from != here and street.to != here { continue }
    for rest in all_routes(traffic, visited + [next], home) { found.push([index] + rest) }
  }

  found
}

fn model_trip(streets: [Street], routes: [Route], driver: Size) -> Int {
  routes[driver].sum(index => {
    delay = if streets[index].kind == :lane { routes.count(route => route.has(index)) } else { 0 }
    Int(streets[index].empty_minutes) + delay
  })
}

// Every switch that anyone would make, and its new route, in the order that the rules prefer them.
fn model_switches(traffic: Traffic) -> List<(Switch, Route)> {
  var switches = List<(Switch, Route)>()
  for driver, commute in traffic.commutes {
    old_route = traffic.routes[driver]
    is_blocked = old_route.any(street => traffic.closed.has(street))
    minutes = model_trip(traffic.streets, traffic.routes, driver)
    minutes_before: Int? = if is_blocked { none } else { minutes }
    for route in all_routes(traffic, [commute.work], commute.home) {
      var routes = copy traffic.routes
      routes[driver] = route
      minutes_after = model_trip(traffic.streets, routes, driver)
      if is_blocked or minutes_after < minutes {
        switches.push((Switch { driver, old_route, minutes_before, minutes_after }, route))
      }
    }
  }

  switches.sorted_by(
    ((switch, route)) => (
      switch.minutes_before is not none,
      switch.driver,
      switch.minutes_after,
      route.reversed(),
    )
  )
}

type Corner = Int where 0 <= it < 4
type Short = Int where 0 <= it < 6

test "in any small town, drivers switch in order until no other route is quicker" (
  extra: [(Corner, Corner, Kind, Short); 4],
  trips: [(Corner, Corner); 9],
  closed: [Short; 2],
) {
  streets = diamond[..] + extra.map(((from, to, kind, minutes)) => Street {
    from,
    to,
    kind,
    empty_minutes: u8(minutes),
  })

  var traffic = Traffic(streets, trips.map(((work, home)) => Commute { work, home }))
  traffic.close(closed.map(street => Size(street))) catch Stranded(_) { return }
  loop {
    expected = model_switches(traffic)
    switch = traffic.take_turn() else break
    (best_switch, best_route) = expected[0]
    expect switch == best_switch
    if streets.all(street => street.empty_minutes > 0) {
      expect traffic.routes[switch.driver] == best_route
    }

    expect switch.minutes_after == model_trip(streets, traffic.routes, switch.driver)
  }

  for driver, commute in traffic.commutes {
    minutes = model_trip(streets, traffic.routes, driver)
    expect traffic.trip(driver) == minutes
    for route in all_routes(traffic, [commute.work], commute.home) {
      var routes = copy traffic.routes
      routes[driver] = route
      expect model_trip(streets, routes, driver) >= minutes
    }
  }
}
