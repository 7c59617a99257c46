// The player's line. It's the path through its cones, in order, so it can't have a gap.
import ./geometry { Across, Down, Point, map_height, map_width }

pub const max_cones = 40
const spacing = 22.0

// Cones stand on whole numbers, which can put two a little further apart than the spacing.
const widest_gap = 23

pub type ConeLine { pub readonly cones: List<Point> }
  claim 1 <= @cones.size <= max_cones
  // The line is unbroken.
  claim every i in 1..@cones.size { are_neighbors(@cones[i - 1], @cones[i]) }

fn are_neighbors(first: Point, second: Point) -> Bool {
  (across, down) = (second.x - first.x, second.y - first.y)
  across * across + down * down <= widest_gap * widest_gap
}

pub fn ConeLine.new(start: Point) -> ConeLine {
  claim result.cones == [start]

  ConeLine { cones: [start] }
}

// Returns the line that's drawn by dragging from each point to the next.
pub fn ConeLine.through(points: [Point]) -> ConeLine {
  var line = ConeLine(points[0])
  for point in points[1..] { line.extend_to(point) }
  line
}

pub fn ConeLine.tip(self) -> Point { @cones[@cones.size - 1] }

pub fn ConeLine.cones_left(self) -> Int { max_cones - @cones.size }

// Lays evenly spaced cones toward the target, until they reach it or run out. The first `fixed`
// cones stay where they are.
pub fn ConeLine.extend_to(edit self, target: Point, fixed: Size = 1) {
  require 1 <= fixed <= @cones.size
  claim (old @cones)[..fixed].is_prefix_of(@cones)
  claim (old @cones)[..old @cones.size - 1].is_prefix_of(@cones)
  claim @cones.last() == target or @cones.size == max_cones
  claim terminates
  claim never panics

  if @has_run_out() { return }

  // The last cone is still in the player's hand, so it moves along with them.
  if @cones.size > fixed { @cones.truncate(@cones.size - 1) }
  while @cones_left() > 0 and @tip() != target { @cones.push(next_cone(@tip(), target)) }
}

// The final cone is only put down once it's a full step on, which rounding may shorten a little.
fn ConeLine.has_run_out(self) -> Bool {
  @cones_left() == 0 and @cones[max_cones - 2].distance_to(@tip()) > spacing - 1.0
}

// Returns the point that's `spacing` along the way to the target, or the target if that's nearer.
fn next_cone(tip: Point, target: Point) -> Point {
  claim are_neighbors(tip, result)

  (across, down) = step_along(target.x - tip.x, target.y - tip.y) else return target
  cone = tip.moved(across, down)
  proof rounding_leaves_no_gap(across, down, cone.x - tip.x, cone.y - tip.y)
  cone
}

// Shortens a move to the spacing. Returns none if it's no longer than that already.
fn step_along(across: Int, down: Int) -> (F64, F64)? {
  require -map_width <= across <= map_width, -map_height <= down <= map_height
  claim if result is none { across * across + down * down <= widest_gap * widest_gap }
  claim if result is some((x, y)) {
    x.abs() <= 22.01 and y.abs() <= 22.01 and x * x + y * y <= 484.01
  }

  length = F64(across * across + down * down).sqrt()
  proof short_root_has_small_square(across * across + down * down)
  if length <= spacing { return none }
  share = spacing / length
  (F64(across) * share, F64(down) * share)
}

pub fn ConeLine.crosses(self, path: [Point]) -> Bool {
  claim result == geometry.paths_intersect(@cones, path)

  geometry.paths_meet(@cones, path)
}

// The line as text that can be saved or put in a link, such as "10.20-32.20".
pub fn ConeLine.code(self) -> Text { @cones.map(cone => "{cone.x}.{cone.y}").join("-") }

// Anyone can edit a code, so this refuses one with too many cones, or with a gap between two.
pub fn ConeLine.from_code(code: Str) -> ConeLine? {
  var cones = List<Point>()
  for part in code.split('-') {
    (x, some(y)) = part.cut('.') else return none
    cone = Point(try Across.of(try x.to_int()), try Down.of(try y.to_int()))
    if cones.last() is some(previous) and not are_neighbors(previous, cone) { return none }
    cones.push(cone)
  }

  if 1 <= cones.size <= max_cones { ConeLine { cones } } else { none }
}

proof fn short_root_has_small_square(square: Int) {
  require 0 <= square <= map_width * map_width + map_height * map_height
  claim if F64(square).sqrt() <= spacing { square <= widest_gap * widest_gap }
}

// A step of 22 has a square of 484. Rounding adds under 22.4 for each direction, and 23² is 529.
proof fn rounding_leaves_no_gap(across: F64, down: F64, whole_across: Int, whole_down: Int) {
  require across.abs() <= 22.01, down.abs() <= 22.01, across * across + down * down <= 484.01
  require -map_width <= whole_across <= map_width, F64(whole_across).abs() <= across.abs() + 0.501
  require -map_height <= whole_down <= map_height, F64(whole_down).abs() <= down.abs() + 0.501
  claim whole_across * whole_across + whole_down * whole_down <= widest_gap * widest_gap

  prove -23 <= whole_across <= 23 and -23 <= whole_down <= 23
  prove F64(whole_across * whole_across) <= across * across + 22.4 by { cases whole_across }
  prove F64(whole_down * whole_down) <= down * down + 22.4 by { cases whole_down }
}
