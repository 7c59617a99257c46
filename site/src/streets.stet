// The street network, and what it means for a route to lead through it.

pub const max_junctions = 16

pub type Junction = Int where 0 <= it < max_junctions

// Only a lane is slowed by traffic. A shortcut is an avenue that's very quick.
pub type Kind = avenue | lane | shortcut

// Every street runs both ways. `empty_minutes` is how long it takes with nobody on it.
pub data Street { from: Junction, to: Junction, kind: Kind, empty_minutes: u8 }

pub fn Street.minutes(self, cars: Size) -> Int {
  claim if cars == 0 or @kind != :lane { result == @empty_minutes }

  Int(@empty_minutes) + (if @kind == :lane { cars } else { 0 })
}

pub proof fn each_car_slows_a_lane_by_a_minute(street: Street, cars: Size) {
  claim if street.kind == :lane and cars > 0 {
    street.minutes(cars) == street.minutes(cars - 1) + 1
  }
}

pub fn Street.other_end(self, end: Junction) -> Junction {
  claim if end == @from { result == @to }
  claim if end == @to { result == @from }

  if end == @from { @to } else { @from }
}

// The streets that a driver takes, in order. Each is known by its place in the town's list.
pub type Route = List<Size>

// Whether the route is an unbroken walk from one junction to the other.
pub spec fn leads(streets: [Street], route: [Size], from: Junction, to: Junction) -> Bool {
  claim if result {
    every street in route { street < streets.size }
  }

  last = route.last() else return from == to
  last < streets.size
    and (streets[last].from == to or streets[last].to == to)
    and leads(streets, route[..route.size - 1], from, streets[last].other_end(to))
}

pub fn avoids(route: [Size], closed: [Size]) -> Bool {
  claim result == not any street in closed { route.has(street) }

  route.all(street => not closed.has(street))
}

// Of two equally quick routes, trace both back from their end. Where they part, the one whose
// street is earlier in the town's list wins.
pub spec fn wins_tie(route: [Size], other: [Size]) -> Bool {
  last = route.last() else return true
  rival = other.last() else return false
  last < rival or (last == rival and wins_tie(route[..route.size - 1], other[..other.size - 1]))
}

pub spec fn has_no_repeats(route: [Size]) -> Bool {
  every later in 0..route.size {
    every earlier in 0..later { route[earlier] != route[later] }
  }
}
