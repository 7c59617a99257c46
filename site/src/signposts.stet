// Chooses which side of each road its sign goes on. The road's name goes on the other.
import ./geometry { Point, map_height, map_width }
import ./pose { Pose }
import ./town { Road }

const sign_offset = 44.0

// A large name can run under any sign that's nearer than this to its middle.
const large_name_reach = 65.0

pub data Signpost { sign: Point, name: Pose }

pub fn place(roads: [Road], has_large_names: Bool = false) -> List<Signpost> {
  var placed = List<Signpost>()
  for road in roads {
    others = roads.filter(other => other.name != road.name)
    taken = others.flat_map(other => pose.dots(other.path)) + placed.map(post => post.sign)
    names: List<Point> = if has_large_names { placed.map(post => post.name.point()) } else { [] }

    // An avenue is wide enough to touch a large name.
    name_offset = if has_large_names and road.street.kind == :avenue { 28.0 } else { 25.0 }

    middle = pose.middle(road.path)
    (left, right) =
      (middle.moved_right(-sign_offset).point(), middle.moved_right(sign_offset).point())
    placed.push(
      if room_at(right, taken, names) >= room_at(left, taken, names) {
        Signpost { sign: right, name: middle.moved_right(-name_offset) }
      } else {
        Signpost { sign: left, name: middle.moved_right(name_offset) }
      }
    )
  }

  placed
}

const margin = 30

// How far it is to the nearest thing that's in the way. There's no room by a large name, and
// the edge of the map is worse still.
fn room_at(spot: Point, taken: [Point], large_names: [Point]) -> F64 {
  is_inside = margin <= spot.x <= map_width - margin and margin <= spot.y <= map_height - margin
  if not is_inside { return -1.0 }
  if large_names.any(name => name.distance_to(spot) < large_name_reach) { return 0.0 }
  taken.map(point => point.distance_to(spot)).min() else 0.0
}
