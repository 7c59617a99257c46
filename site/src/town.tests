fn hamlet(crews: [Crew]) -> Town {
  var plan = Town { name: "Hamlet", junctions: [Point(100, 100), Point(300, 100)], crews }

  plan.add_road("Only Lane", 0, 1, :lane, 5)
  plan
}

test "each driver has their own crew's commute, even after a crew of nobody" {
  plan = hamlet([
    Crew { trade: :baker, size: 2, work: 0, home: 1 },
    Crew { trade: :nurse, size: 0, work: 1, home: 0 },
    Crew { trade: :actor, size: 1, work: 1, home: 1 },
  ])

  expect plan.drivers().map(driver => "{driver.name} {driver.crew}") == ["Ada 0", "Bo 0", "Cleo 2"]
  usual = plan.usual_traffic()
  expect usual.commutes.map(commute => (commute.work, commute.home)) == [(0, 1), (0, 1), (1, 1)]
  expect [usual.trip(0), usual.trip(1), usual.trip(2)] == [7, 7, 0]
}
