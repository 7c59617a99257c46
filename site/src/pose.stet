// Where things go along a road. This is only for drawing, so it needn't be exact.
import math { pi }
import ./geometry { Point, map_width }

// A position and a heading, which is in radians clockwise from east.
pub data Pose { x: F64, y: F64, heading: F64 }

pub fn length(path: [Point]) -> F64 {
  var total = 0.0
  for i in 1..path.size { total += path[i - 1].distance_to(path[i]) }
  total
}

pub fn along(path: [Point], distance: F64) -> Pose {
  var left = distance, piece = 0
  while piece < path.size - 2 and left > path[piece].distance_to(path[piece + 1]) {
    left -= path[piece].distance_to(path[piece + 1])
    piece += 1
  }

  (start, end) = (path[piece], path[piece + 1])
  heading = heading_between(start, end)
  Pose { x: F64(start.x) + left * heading.cos(), y: F64(start.y) + left * heading.sin(), heading }
}

// Points all along a road, for other things to keep away from. A built road's path is just its
// ends.
pub fn dots(path: [Point]) -> List<Point> {
  [start, end] = path else return path
  steps = (length(path) / 20.0).to_int_clamped(1, map_width)
  List.filled_by(
    steps + 1,
    step => along(path, start.distance_to(end) * F64(step) / F64(steps)).point(),
  )
}

// The middle of a straight road, or of one of `geometry.curve`'s arcs, where it's parallel to the
// line between its ends.
pub fn middle(arc: [Point]) -> Pose {
  if arc.size == 2 { return along(arc, length(arc) / 2.0) }
  (start, center, end) = (arc[0], arc[arc.size / 2], arc[arc.size - 1])
  Pose { x: F64(center.x), y: F64(center.y), heading: heading_between(start, end) }
}

fn heading_between(start: Point, end: Point) -> F64 {
  F64(end.y - start.y).atan2(F64(end.x - start.x))
}

pub fn Pose.moved_right(self, distance: F64) -> Pose {
  Pose { ..self, x: @x - distance * @heading.sin(), y: @y + distance * @heading.cos() }
}

pub fn Pose.turned_round(self) -> Pose { Pose { ..self, heading: @heading + pi } }

pub fn Pose.point(self) -> Point { Point.nearest(@x, @y) }

// The SVG transform for something that's drawn at the origin, facing east.
pub fn Pose.transform(self) -> Text {
  "translate({@x.to_fixed(1)} {@y.to_fixed(1)}) rotate({(@heading * 180.0 / pi).to_fixed(0)})"
}

// The SVG path of an arc. Its points have been rounded, so joining them up would look wobbly.
pub fn outline(arc: [Point]) -> Text {
  if arc is [from, to] { return "M {from.x} {from.y} L {to.x} {to.y}" }
  (start, center, end) = (arc[0], arc[arc.size / 2], arc[arc.size - 1])
  control = "{2 * center.x - (start.x + end.x) / 2} {2 * center.y - (start.y + end.y) / 2}"
  "M {start.x} {start.y} Q {control} {end.x} {end.y}"
}
