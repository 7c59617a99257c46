// No line beats gold. A line's score depends only on the streets that it closes, so these tests
// cover every set of streets, whether or not 40 cones could close it.
import ./satnav { Satnav }
import ./towns { Fixture }
import ./traffic { Stranded, Traffic }

test "in each town, the best set of closures saves just what gold asks" {
  fixture = Fixture.all[each(0..Fixture.all.size)]
  usual = fixture.town().usual_traffic()
  var best_total = usual.total_minutes()
  search(usual, [], edit best_total)
  expect usual.total_minutes() - best_total == fixture.gold().minutes
}

test "in the three smallest towns, trying every set confirms gold and the search's bound" {
  fixture = each(Fixture.little_braess, Fixture.twin_bridges, Fixture.hubbub)
  plan = fixture.town()
  usual = plan.usual_traffic()
  var savings = List<Int>()
  for closed in subsets(plan.roads.size) {
    total = settled_total(usual, closed) catch Stranded(_) { continue }
    expect lower_bound(usual, closed) <= total
    savings.push(usual.total_minutes() - total)
  }

  expect savings.max() == fixture.gold().minutes
}

fn subsets(streets: Size) -> List<List<Size>> {
  if streets == 0 { return [[]] }
  smaller = subsets(streets - 1)
  smaller + smaller.map(subset => subset + [Size(streets - 1)])
}

fn settled_total(usual: Traffic, closed: [Size]) -> Int {
  var evening = copy usual
  evening.close(closed)
  evening.settle()
  evening.total_minutes()
}

// Tries `closed`, and each set that adds later streets to it. Closing more only takes routes away,
// so it can't help a stranded driver or get under the bound, and those sets are skipped.
fn search(usual: Traffic, closed: [Size], edit best_total: Int) {
  if not usual.stranded_by(closed).is_empty() or lower_bound(usual, closed) >= best_total { return }
  best_total = min(best_total, settled_total(usual, closed))
  for street in (closed.last().map(last => last + 1) else 0)..usual.streets.size {
    search(usual, closed + [Size(street)], edit best_total)
  }
}

// No choice of open routes, selfish or not, takes fewer minutes than this in all.
//
// A lane's cars lose cars² minutes between them. For any guess at their number, that's at least
// 2 × guess × cars - guess². So charge each car 2 × guess, send everyone the cheapest way, and take
// off each guess². Any guesses give a true bound, and each round only tries to improve them.
fn lower_bound(usual: Traffic, closed: [Size]) -> Int {
  var bound = 0, cars_so_far = List.filled(usual.streets.size, 0)
  for round in 0..16 {
    guesses = cars_so_far.map(cars => cars / max(round, 1))
    minutes = List.filled_by(
      guesses.size,
      street => Size(Int(usual.streets[street].empty_minutes) + 2 * guesses[street]),
    )

    var total = -guesses.sum(guess => guess * guess)
    for commute in Set.of(usual.commutes) {
      cars = usual.commutes.count(other => other == commute)
      way = Satnav { streets: usual.streets, closed, minutes }.fastest(commute.work, commute.home)
        else panic("nobody is stranded")
      total += cars * way.minutes
      for street in way.route {
        if usual.streets[street].kind == :lane { cars_so_far[street] += cars }
      }
    }

    bound = max(bound, total)
  }

  bound
}
