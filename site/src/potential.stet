// Why the drivers always stop switching. This file is only proof, and none of it runs.
//
// A switch can make the town's total time worse, so that total doesn't show it. Rosenthal's
// potential does. It charges each street what its first car would take alone, plus what its second
// would take with the first, and so on. A switch lowers it by just the minutes that the driver
// saves.
import ./streets { Street, has_no_repeats }

spec fn of_street(street: Street, cars: Size) -> Int {
  claim result >= 0

  if cars == 0 { 0 } else { of_street(street, cars - 1) + street.minutes(cars) }
}

pub spec fn of_town(streets: [Street], counts: [Size]) -> Int {
  require counts.size == streets.size
  claim result >= 0

  range_list(0, streets.size).sum(street => of_street(streets[street], counts[street]))
}

// `minutes` has what each street takes with the switching driver on it.
pub proof fn falls_by_the_saving(
  streets: [Street],
  before: [Size],
  after: [Size],
  minutes: [Size],
  left: [Size],
  taken: [Size],
) {
  require before.size == streets.size
    and after.size == streets.size
    and minutes.size == streets.size
  require has_no_repeats(left) and has_no_repeats(taken)
  require every street in 0..streets.size {
    after[street] == before[street] - Int(left.has(street)) + Int(taken.has(street))
      and if left.has(street) or taken.has(street) {
        minutes[street] == streets[street].minutes(max(before[street], after[street]))
      }
  }

  claim of_town(streets, before) - of_town(streets, after)
    == time(minutes, left) - time(minutes, taken)

  prove every end in 0..=streets.size {
    range_list(0, end).sum(street => of_street(streets[street], before[street]))
        - range_list(0, end).sum(street => of_street(streets[street], after[street]))
      == time_below(minutes, left, end) - time_below(minutes, taken, end)
  }

  // That sum goes over the streets by their numbers, and a trip goes over them as they're driven.
  adds_up_in_any_order(minutes, left)
  adds_up_in_any_order(minutes, taken)  // The same goes for the new route.
}

spec fn time(minutes: [Size], route: [Size]) -> Int {
  route.sum(street => minutes.get(street) else 0)
}

// The time that a route spends on the streets that are numbered below `end`.
spec fn time_below(minutes: [Size], route: [Size], end: Int) -> Int {
  range_list(0, end).sum(street => time_on(minutes, route, street))
}

spec fn time_on(minutes: [Size], route: [Size], street: Int) -> Int {
  if route.has(street) { minutes[street] } else { 0 }
}

proof fn adds_up_in_any_order(minutes: [Size], route: [Size]) {
  require has_no_repeats(route)
  claim time_below(minutes, route, minutes.size) == time(minutes, route)

  last = route.last() else return
  rest = route[..route.size - 1]
  adds_up_in_any_order(minutes, rest)
  if last < minutes.size {
    sum_differs_at(
      range_list(0, minutes.size),
      last,
      street => time_on(minutes, route, street),
      street => time_on(minutes, rest, street),
    )
  }
}
