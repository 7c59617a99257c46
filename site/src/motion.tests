import ./towns { Fixture }

test "in every town, each car keeps getting home without leaping across the map" {
  for fixture in Fixture.all {
    plan = fixture.town()
    evening = plan.usual_traffic()
    var cars = set_out(evening, plan.roads), arrived = Set<Int>()
    for _ in 0..800 {
      spots = cars.map(car => car.pose(plan.roads).point())
      drive(edit cars, 0.05, evening)
      for driver, car in cars {
        spot = car.pose(plan.roads).point()
        if spots[driver].distance_to(spot) < 15.0 { continue }
        commute = evening.commutes[driver]
        expect spots[driver].distance_to(plan.junctions[commute.home]) < 15.0
        expect spot == plan.junctions[commute.work]
        arrived.add(driver)
      }
    }

    expect arrived.size == cars.size
  }
}

test "a blocked car waits until its driver has switched" {
  plan = Fixture.little_braess.town()
  var evening = plan.usual_traffic()
  waiting = set_out(evening, plan.roads)
  evening.close([4])
  _ = evening.take_turn()

  var cars = copy waiting
  follow_switches(edit cars, evening, plan.roads)
  drive(edit cars, 0.05, evening)
  expect cars[0].route == evening.routes[0] and cars[1..] == waiting[1..]
}
