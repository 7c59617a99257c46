import ./attempt { Attempt }
import ./cohorts
import ./cone_line { ConeLine }
import ./geometry { Point }
import ./towns { Fixture }
import ./traffic { Stranded }

expect short_list(["Ada", "Bo", "Cleo"]) == "Ada, Bo and Cleo"
expect short_list(["Ada", "Bo", "Cleo", "Dev"]) == "Ada, Bo and 2 others"
expect average(853, 20) == "42.7" and average(964, 31) == "31.1" and average(10, 3) == "3.3"
expect verdict(-1) == "Own goal. The town loses 1 minute a night."

expect new_best("Hubbub", 1) == "Your line in Hubbub saved 1 minute, and is your new best."

test "a switch names only the streets that are new to the driver" {
  switch = Switch { driver: 1, old_route: [0, 4, 3], minutes_before: 37, minutes_after: 36 }
  expect switched(Fixture.little_braess.town(), switch, [0, 1])
    == "Bo spots a quicker way by North Avenue: 37 → 36 min."
}

// Reads the names back out of "A, B and C".
fn names_in(listed: Str) -> List<Text> {
  listed.replace(" and ", ", ").split_text(", ").list().map(name => Text(name))
}

fn new_streets(plan: Town, old_route: [Size], new_route: [Size]) -> List<Text> {
  var names = List<Text>()
  for street in new_route {
    if not old_route.has(street) { names.push(plan.roads[street].name) }
  }

  names
}

test "any line's switches and report name each new street" (
  fixture: Fixture,
  from: Point,
  to: Point,
) {
  plan = fixture.town()
  var go = Attempt(plan, ConeLine.through([from, to])) catch Stranded(_) { return }
  loop {
    go.advance()
    if go.score is not none { break }
    switch = go.switches[go.switches.size - 1]
    route = go.now.routes[switch.driver]
    way = switched(plan, switch, route).cut_text(" by ").1 else ""
    expect names_in(way.cut(':').0) == new_streets(plan, switch.old_route, route)
  }

  rows = cohorts.group(plan, go, go.score else panic("the drivers have settled"))
  for driver, person in plan.drivers() {
    row = rows.first_where(row => names_in(row.names).has(person.name)) else panic("no row")
    named = if row.route.strip_prefix("Now by ") is some(way) { names_in(way) } else { [] }
    expect named == new_streets(plan, go.before.routes[driver], go.now.routes[driver])
  }
}
