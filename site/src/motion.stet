// Moves a car for each driver along their route, over and over. It only shows the traffic, and
// has no say in any route or score.
import ./pose { Pose }
import ./streets { Junction, Route }
import ./town { Road }
import ./traffic { Traffic }

const minutes_a_second = 3.0

// Nobody could follow a car that took a long shortcut at its true speed.
const top_speed = 260.0
const following_distance = 20.0

// One street of a route. `is_backward` says that it's driven from its `to` end.
pub data Leg { street: Size, is_backward: Bool, length: F64 }

// `distance` is how far the car has come along the leg that it's on.
pub data Car { route: Route, legs: List<Leg>, leg: Size = 0, distance: F64 = 0.0 }

fn legs_of(route: [Size], work: Junction, roads: [Road]) -> List<Leg> {
  var legs = List<Leg>(), here = work
  for street in route {
    road = roads[street]
    legs.push(Leg { street, is_backward: road.street.from != here, length: pose.length(road.path) })
    here = road.street.other_end(here)
  }

  legs
}

const golden_ratio = 0.618034

// Puts a car partway home. Steps of the golden ratio spread any run of drivers out evenly.
fn Car.new(driver: Size, evening: Traffic, roads: [Road]) -> Car {
  route = evening.routes[driver]
  var car = Car { route, legs: legs_of(route, evening.commutes[driver].work, roads) }
  steps = F64(driver + 1) * golden_ratio
  var minutes = (steps - steps.floor()) * F64(route.sum(street => evening.street_minutes(street)))
  while minutes > car.leg_minutes(evening) {
    minutes -= car.leg_minutes(evening)
    car.leg += 1
  }

  car.distance = car.legs[car.leg].length * minutes / car.leg_minutes(evening)
  car
}

fn Car.leg_minutes(self, evening: Traffic) -> F64 { F64(evening.street_minutes(@route[@leg])) }

pub fn set_out(evening: Traffic, roads: [Road]) -> List<Car> {
  List.filled_by(evening.routes.size, driver => Car(driver, evening, roads))
}

// Moves the car of anyone who has switched over to their new route.
pub fn follow_switches(edit cars: List<Car>, evening: Traffic, roads: [Road]) {
  for driver, route in evening.routes {
    if cars[driver].route != route { cars[driver] = Car(driver, evening, roads) }
  }
}

pub fn drive(edit cars: List<Car>, seconds: F64, evening: Traffic) {
  for driver in 0..cars.size {
    if evening.is_blocked(driver) { continue }
    room = room_ahead(cars, driver, evening)
    edit car = cars[driver]
    length = car.legs[car.leg].length
    speed = min(length / car.leg_minutes(evening) * minutes_a_second, top_speed)
    car.distance += min(speed * seconds, room else length)
    if car.distance >= length {
      (car.leg, car.distance) = ((car.leg + 1) % car.legs.size, 0.0)
    }
  }
}

// How far a car can go before it's too near the one in front. Blocked cars have pulled over.
fn room_ahead(cars: [Car], driver: Size, evening: Traffic) -> F64? {
  car = cars[driver]
  var room: F64? = none
  for index, other in cars {
    is_ahead = other.distance > car.distance or (other.distance == car.distance and index < driver)
    if is_ahead and other.legs[other.leg] == car.legs[car.leg] and not evening.is_blocked(index) {
      gap = max(other.distance - car.distance - following_distance, 0.0)
      room = min(gap, room else gap)
    }
  }

  room
}

// Where the car is on its street's center line.
pub fn Car.pose(self, roads: [Road]) -> Pose {
  leg = @legs[@leg]
  path = roads[leg.street].path
  if leg.is_backward {
    pose.along(path, leg.length - @distance).turned_round()
  } else {
    pose.along(path, @distance)
  }
}
