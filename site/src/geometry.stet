// Places on the map. They're whole numbers, so whether two lines meet is decided exactly.
part proofs/geometry

pub const map_width = 900
pub const map_height = 600

pub type Across = Int where 0 <= it <= map_width
pub type Down = Int where 0 <= it <= map_height
pub data Point { x: Across, y: Down }

pub fn Point.new(x: Across, y: Down) -> Point { Point { x, y } }

// Returns the point of the map that's nearest to a position, which may be off its edge.
pub fn Point.nearest(x: F64, y: F64) -> Point {
  Point(x.round().to_int_clamped(0, map_width), y.round().to_int_clamped(0, map_height))
}

pub fn Point.distance_to(self, other: Point) -> F64 {
  (across, down) = (other.x - @x, other.y - @y)
  F64(across * across + down * down).sqrt()
}

// Whether the other point is less than `reach` away.
pub fn Point.is_within(self, reach: u8, other: Point) -> Bool {
  (across, down) = (other.x - @x, other.y - @y)
  across * across + down * down < Int(reach) * reach
}

pub fn Point.moved(self, across: F64, down: F64) -> Point {
  require across.abs() <= F64(map_width), down.abs() <= F64(map_height)
  claim F64(result.x - @x).abs() <= across.abs() + 0.501
  claim F64(result.y - @y).abs() <= down.abs() + 0.501

  Point.nearest(F64(@x) + across, F64(@y) + down)
}

pub data Segment { start: Point, end: Point }

// Returns 1 for a point on one side of the segment's line, -1 for the other, and 0 for one on it.
fn Segment.side_of(self, point: Point) -> Int {
  turn = (@end.x - @start.x) * (point.y - @start.y) - (@end.y - @start.y) * (point.x - @start.x)
  turn.clamp(-1, 1)
}

fn Segment.has(self, point: Point) -> Bool {
  @side_of(point) == 0
    and min(@start.x, @end.x) <= point.x <= max(@start.x, @end.x)
    and min(@start.y, @end.y) <= point.y <= max(@start.y, @end.y)
}

fn Segment.separates_ends_of(self, other: Segment) -> Bool {
  @side_of(other.start) * @side_of(other.end) < 0
}

// A place that's `part / whole` of the way along a segment.
spec data Share { part: Int, whole: Int }

spec fn Segment.is_near_at(self, at: Share, reach: Int, point: Point) -> Bool {
  across = blend(@start.x, @end.x, at.part, at.whole) - point.x * at.whole
  down = blend(@start.y, @end.y, at.part, at.whole) - point.y * at.whole
  at.whole > 0
    and 0 <= at.part <= at.whole
    and across * across + down * down < reach * reach * at.whole * at.whole
}

// Whether any part of the segment is less than `reach` from the point.
pub fn Segment.passes_within(self, reach: u8, point: Point) -> Bool {
  claim result == any at: Share { @is_near_at(at, reach, point) }
  claim never panics

  proof nearest_place_decides(self, reach, point)
  (across, down) = (@end.x - @start.x, @end.y - @start.y)
  (point_across, point_down) = (point.x - @start.x, point.y - @start.y)
  length_squared = across * across + down * down

  // Both of these are distances times the segment's length, which keeps them whole.
  along = across * point_across + down * point_down
  aside = across * point_down - down * point_across
  if along <= 0 { return @start.is_within(reach, point) }
  if along >= length_squared { return @end.is_within(reach, point) }
  aside * aside < Int(reach) * reach * length_squared
}

// A place that's `first / whole` of the way along one segment, and `second / whole` along another.
spec data Meeting { first: Int, second: Int, whole: Int }

// The segments share a point, which needn't be at whole numbers.
pub spec fn intersect(a: Segment, b: Segment) -> Bool {
  any at: Meeting { coincide(a, b, at) }
}

spec fn coincide(a: Segment, b: Segment, at: Meeting) -> Bool {
  at.whole > 0
    and 0 <= at.first <= at.whole
    and 0 <= at.second <= at.whole
    and blend(a.start.x, a.end.x, at.first, at.whole)
      == blend(b.start.x, b.end.x, at.second, at.whole)
    and blend(a.start.y, a.end.y, at.first, at.whole)
      == blend(b.start.y, b.end.y, at.second, at.whole)
}

// The number that's `part / whole` of the way from `start` to `end`, times `whole`.
spec fn blend(start: Int, end: Int, part: Int, whole: Int) -> Int {
  start * (whole - part) + end * part
}

// Touching counts, or a line could slip through the joint between two pieces of a street.
pub fn Segment.meets(self, other: Segment) -> Bool {
  claim result == intersect(self, other)

  proof meeting_is_intersecting(self, other)
  if @separates_ends_of(other) and other.separates_ends_of(self) { return true }
  @has(other.start) or @has(other.end) or other.has(@start) or other.has(@end)
}

// Returns the straight pieces of the path that joins the points in order.
pub fn segments(path: [Point]) -> List<Segment> {
  List.filled_by(max(path.size - 1, 0), i => Segment { start: path[i], end: path[i + 1] })
}

pub spec fn paths_intersect(first: [Point], second: [Point]) -> Bool {
  any i in 0..first.size - 1 {
    any j in 0..second.size - 1 {
      intersect(
        Segment { start: first[i], end: first[i + 1] },
        Segment { start: second[j], end: second[j + 1] },
      )
    }
  }
}

pub fn paths_meet(first: [Point], second: [Point]) -> Bool {
  claim result == paths_intersect(first, second)

  others = segments(second)
  segments(first).any(segment => others.any(other => segment.meets(other)))
}

const pieces_in_a_curve = 12

// Returns an arc whose middle is `bend` to the right of the straight way from `start` to `end`.
pub fn curve(start: Point, end: Point, bend: Int) -> List<Point> {
  (across, down) = (F64(end.x - start.x), F64(end.y - start.y))
  length = max(start.distance_to(end), 1.0)
  List.filled_by(pieces_in_a_curve + 1, i => {
    along = F64(i) / F64(pieces_in_a_curve)
    aside = 4.0 * along * (1.0 - along) * F64(bend) / length
    Point.nearest(
      F64(start.x) + across * along - down * aside,
      F64(start.y) + down * along + across * aside,
    )
  })
}
