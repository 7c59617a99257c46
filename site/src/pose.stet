// Where things go along a road. This is only for drawing, so it needn't be exact.
import math { pi }
import ./geometry { Point, map_width }

// A position and a heading, which is in radians clockwise from east.
pub data Pose { x: F64, y: F64, heading: F64 }

pub fn length(path: [Point]) -> F64 {
  var total = 0.0
  for i in 1..path.size { total += path[i - 1].distance_to(path[i]) }
  total
}

pub fn along(path: [Point], distance: F64) -> Pose {
  var left = distance, piece = 0
  while piece < path.size - 2 and left > path[piece].distance_to(path[piece + 1]) {
    left -= path[piece].distance_to(path[piece + 1])
    piece += 1
  }

  (start, end) = (path[piece], path[piece + 1])
  heading = heading_between(start, end)
  Pose { x: F64(start.x) + left * heading.cos(), y: F64(start.y) + left * heading.sin(), heading }
}

// A built road's path is just its ends. Any other path is one of `geometry.curve`'s arcs.
type Shape = straight(start: Point, end: Point) | arc(start: Point, center: Point, end: Point)

fn Shape.of(path: [Point]) -> Shape {
  if path is [start, end] { return :straight(start, end) }
  :arc(path[0], path[path.size / 2], path[path.size - 1])
}

// Points all along a road, for other things to keep away from. An arc has enough already.
pub fn dots(path: [Point]) -> List<Point> {
  :straight(start, end) = Shape.of(path) else return path
  distance = start.distance_to(end)
  steps = (distance / 20.0).to_int_clamped(1, map_width)
  List.filled_by(steps + 1, step => along(path, distance * F64(step) / F64(steps)).point())
}

// The middle of a road, where even an arc is parallel to the line between its ends.
pub fn middle(path: [Point]) -> Pose {
  match Shape.of(path) {
    :straight(start, end) => along(path, start.distance_to(end) / 2.0)
    :arc(start, center, end) => Pose {
      x: F64(center.x),
      y: F64(center.y),
      heading: heading_between(start, end),
    }
  }
}

fn heading_between(start: Point, end: Point) -> F64 {
  F64(end.y - start.y).atan2(F64(end.x - start.x))
}

pub fn Pose.moved_right(self, distance: F64) -> Pose {
  Pose { ..self, x: @x - distance * @heading.sin(), y: @y + distance * @heading.cos() }
}

pub fn Pose.turned_round(self) -> Pose { Pose { ..self, heading: @heading + pi } }

pub fn Pose.point(self) -> Point { Point.nearest(@x, @y) }

// The SVG transform for something that's drawn at the origin, facing east.
pub fn Pose.transform(self) -> Text {
  "translate({@x.to_fixed(1)} {@y.to_fixed(1)}) rotate({(@heading * 180.0 / pi).to_fixed(0)})"
}

// The path as SVG. An arc's points have been rounded, so joining them up would look wobbly.
pub fn outline(path: [Point]) -> Text {
  match Shape.of(path) {
    :straight(start, end) => "M {start.x} {start.y} L {end.x} {end.y}"
    :arc(start, center, end) => {
      control = "{2 * center.x - (start.x + end.x) / 2} {2 * center.y - (start.y + end.y) / 2}"
      "M {start.x} {start.y} Q {control} {end.x} {end.y}"
    }
  }
}
