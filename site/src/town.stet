// A town is a street network with a shape on the map, names, and crews of people who drive home.
import ./cone_line { ConeLine }
import ./geometry { Point }
import ./streets { Junction, Kind, Street }
import ./traffic { Commute, Traffic }

// A street as it's drawn. A line closes it by meeting its `path`, which runs down its middle.
pub data Road { name: Text, street: Street, path: List<Point> }

pub table Trade | crew: Str  | workplace: Str {
  baker         | "Bakers"   | "Bakery"
  nurse         | "Nurses"   | "Clinic"
  docker        | "Dockers"  | "Docks"
  teacher       | "Teachers" | "School"
  welder        | "Welders"  | "Works"
  actor         | "Actors"   | "Theater"
}

// People who work in one place and live in another.
pub data Crew { trade: Trade, size: Size, work: Junction, home: Junction }

// `crew` is a place in the town's list of crews.
pub data Driver { name: Text, crew: Size }

pub data Town { name: Text, junctions: List<Point>, roads: List<Road> = [], crews: List<Crew> }

pub fn Town.add_road(
  edit self,
  name: Str,
  from: Junction,
  to: Junction,
  kind: Kind,
  empty_minutes: u8,
  bend: Int = 0,
) {
  path = geometry.curve(@junctions[from], @junctions[to], bend)
  @roads.push(Road { name, street: Street { from, to, kind, empty_minutes }, path })
}

const first_names = "Ada Bo Cleo Dev Edie Finn Gus Hana Ivo June Kofi Lena Milo Nia Otto Pia "
  + "Quinn Rosa Sami Tess Uma Vic Wren Xavi Yuki Zed Amir Bea Cal Dot Eli Fay"

pub fn names_have_run_out() -> never { panic("the town has more drivers than there are names") }

// Each crew's place in the town's list, once for each of its members.
pub spec fn Town.crew_of_each_driver(self) -> [Int] {
  claim every crew in result { 0 <= crew < @crews.size }

  range_list(0, @crews.size).flat_map(crew => range_list(0, @crews[crew].size).map(_ => crew))
}

// The drivers are in the same order as the routes of the town's traffic.
pub fn Town.drivers(self) -> List<Driver> {
  claim result.map(driver => Int(driver.crew)) == @crew_of_each_driver()
  claim every driver in result { driver.crew < @crews.size }

  names = first_names.split(' ').list()
  var drivers = List<Driver>()
  for index, crew in @crews {
    for _ in 0..crew.size {
      name = names.get(drivers.size) else names_have_run_out()
      drivers.push(Driver { name, crew: index })
    }
  }

  drivers
}

// The traffic on an evening with no cones.
pub fn Town.usual_traffic(self) -> Traffic {
  claim result.is_settled() and result.closed.is_empty()
  claim Traffic(result.streets, result.commutes).leads_to(result)
  claim result.streets == @roads.map(road => road.street)
  claim result.commutes == @crew_of_each_driver()
    .map(crew => Commute { work: @crews[crew].work, home: @crews[crew].home })

  commutes = @drivers()
    .map(driver => Commute { work: @crews[driver.crew].work, home: @crews[driver.crew].home })
  var usual = Traffic(@roads.map(road => road.street), commutes)
  usual.settle()
  usual
}

pub fn Town.crossed_by(self, line: ConeLine) -> List<Size> {
  claim every street: Size {
    result.has(street) == (street < @roads.size and line.crosses(@roads[street].path))
  }

  // They're in the town's order, so it doesn't matter in which order the line meets them.
  claim every i in 1..result.size { result[i - 1] < result[i] }

  var crossed = List<Size>()
  for street, road in @roads {
    if line.crosses(road.path) { crossed.push(street) }
  }

  crossed
}

pub fn Town.street_names(self, streets: [Size]) -> List<Text> {
  streets.map(street => @roads[street].name)
}
