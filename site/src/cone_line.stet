// The player's line. It's the path through its cones, in order, so it can't have a gap.
import ./geometry { Point }

pub const max_cones = 40
const spacing = 22.0

pub type ConeLine { pub readonly cones: List<Point> }
  claim 1 <= @cones.size <= max_cones

pub fn ConeLine.new(start: Point) -> ConeLine { ConeLine { cones: [start] } }

// Returns the line that's drawn by dragging from each point to the next.
pub fn ConeLine.through(points: [Point]) -> ConeLine {
  var line = ConeLine(points[0])
  for point in points[1..] { line.extend_to(point) }
  line
}

pub fn ConeLine.tip(self) -> Point { @cones[@cones.size - 1] }

pub fn ConeLine.cones_left(self) -> Int { max_cones - @cones.size }

// Lays evenly spaced cones toward the target, until they reach it or run out.
pub fn ConeLine.extend_to(edit self, target: Point) {
  if @cones_left() == 0 { return }

  // The last cone is still in the player's hand, so it moves along with them.
  if @cones.size > 1 { @cones.truncate(@cones.size - 1) }
  while @cones_left() > 0 and @tip() != target { @cones.push(@tip().toward(target, spacing)) }
}

pub fn ConeLine.crosses(self, path: [Point]) -> Bool { geometry.paths_meet(@cones, path) }
