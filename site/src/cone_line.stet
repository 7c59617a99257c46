// The player's line. It's the path through its cones, in order, so it can't have a gap.
import ./geometry { Across, Down, Point }

pub const max_cones = 40
const spacing = 22.0

// Cones stand on whole numbers, which can put two a little further apart than the spacing.
const widest_gap = spacing + 1.0

pub type ConeLine { pub readonly cones: List<Point> }
  claim 1 <= @cones.size <= max_cones

pub fn ConeLine.new(start: Point) -> ConeLine { ConeLine { cones: [start] } }

// Returns the line that's drawn by dragging from each point to the next.
pub fn ConeLine.through(points: [Point]) -> ConeLine {
  var line = ConeLine(points[0])
  for point in points[1..] { line.extend_to(point) }
  line
}

pub fn ConeLine.tip(self) -> Point { @cones[@cones.size - 1] }

pub fn ConeLine.cones_left(self) -> Int { max_cones - @cones.size }

// Lays evenly spaced cones toward the target, until they reach it or run out.
pub fn ConeLine.extend_to(edit self, target: Point) {
  if @cones_left() == 0 { return }

  // The last cone is still in the player's hand, so it moves along with them.
  if @cones.size > 1 { @cones.truncate(@cones.size - 1) }
  while @cones_left() > 0 and @tip() != target { @cones.push(@tip().toward(target, spacing)) }
}

pub fn ConeLine.crosses(self, path: [Point]) -> Bool { geometry.paths_meet(@cones, path) }

// The line as text that can be saved or put in a link, such as "10.20-32.20".
pub fn ConeLine.code(self) -> Text { @cones.map(cone => "{cone.x}.{cone.y}").join("-") }

// Anyone can edit a code, so this refuses one with too many cones, or with a gap between two.
pub fn ConeLine.from_code(code: Str) -> ConeLine? {
  var cones = List<Point>()
  for part in code.split('-') {
    (x, some(y)) = part.cut('.') else return none
    cone = Point(try Across.of(try x.to_int()), try Down.of(try y.to_int()))
    if cones.last() is some(previous) and previous.distance_to(cone) > widest_gap { return none }
    cones.push(cone)
  }

  if 1 <= cones.size <= max_cones { ConeLine { cones } } else { none }
}
