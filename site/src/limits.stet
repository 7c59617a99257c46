// What a player may build. A `Sketch` is any town at all, as an edit, a link or the browser's
// storage might give it, and `check` decides whether it keeps the limits.
import ./geometry { Point, Segment, map_height, map_width }
import ./streets { Kind, max_junctions }
import ./town { Trade }

pub const max_streets = 24
pub const max_minutes = 60
pub const max_crews = 3
pub const max_drivers = 32
pub const longest_name = 20
pub const junction_gap = 100

// How far a junction keeps from the map's edge, and from streets that don't end there.
pub const clearance = 50

// Junctions are known by their place in the sketch's list.
pub data SketchedStreet { name: Text, from: Size, to: Size, kind: Kind, minutes: Int }
pub data SketchedCrew { trade: Trade, size: Int, work: Size, home: Size }

pub data Sketch {
  name: Text,
  junctions: List<Point>,
  streets: List<SketchedStreet>,
  crews: List<SketchedCrew>,
}

// Why a sketch or an edit is refused. Any text is a street's name.
pub type Breach =
  | name_length
  | too_many_junctions
  | near_edge
  | near_junction
  | near_street(Text)
  | too_many_streets
  | minutes
  | same_ends
  | already_joined(Text)
  | crossing(Text, Text)
  | name_taken(Text)
  | too_many_crews
  | drivers
  | trade_taken(Trade)
  | shared_junction
  | junction_in_use
  | no_such_part

pub fn SketchedStreet.ends_at(self, junction: Int) -> Bool { @from == junction or @to == junction }

pub fn SketchedCrew.uses(self, junction: Int) -> Bool { @work == junction or @home == junction }

pub fn Sketch.center_line(self, street: SketchedStreet) -> Segment {
  Segment { start: @junctions[street.from], end: @junctions[street.to] }
}

// The limits in the owner's words and numbers, which share nothing with the checks below.
pub spec fn Sketch.keeps_limits(self) -> Bool {
  1 <= @name.char_count() <= 20
    and junctions_keep_limits(@junctions)
    and @streets.size <= 24
    and (every street in @streets { street_keeps_limits(street, @junctions) })
    and (every later in 0..@streets.size {
      every earlier in 0..later {
        streets_keep_apart(@streets[earlier], @streets[later], @junctions)
      }
    })
    and crews_keep_limits(@crews, @junctions.size)
}

spec fn junctions_keep_limits(junctions: [Point]) -> Bool {
  junctions.size <= 16
    and (every at in junctions { 50 <= at.x <= 850 and 50 <= at.y <= 550 })
    and every later in 0..junctions.size {
      every earlier in 0..later { are_100_apart(junctions[earlier], junctions[later]) }
    }
}

spec fn are_100_apart(a: Point, b: Point) -> Bool {
  (b.x - a.x) * (b.x - a.x) + (b.y - a.y) * (b.y - a.y) >= 100 * 100
}

spec fn street_keeps_limits(street: SketchedStreet, junctions: [Point]) -> Bool {
  1 <= street.name.char_count() <= 20
    and 1 <= street.minutes <= 60
    and street.from < junctions.size
    and street.to < junctions.size
    and street.from != street.to
    and every junction, at in junctions {
      junction == street.from
        or junction == street.to
        or not straight(street, junctions).passes_within(50, at)
    }
}

// Streets that share a junction could only meet elsewhere if one ran over the other's far end.
spec fn streets_keep_apart(a: SketchedStreet, b: SketchedStreet, junctions: [Point]) -> Bool {
  shared_ends = Int(a.from == b.from or a.from == b.to) + Int(a.to == b.from or a.to == b.to)
  a.name != b.name
    and shared_ends < 2
    and (shared_ends == 1 or not geometry.intersect(straight(a, junctions), straight(b, junctions)))
}

spec fn straight(street: SketchedStreet, junctions: [Point]) -> Segment {
  Segment { start: junctions[street.from], end: junctions[street.to] }
}

spec fn crews_keep_limits(crews: [SketchedCrew], junctions: Int) -> Bool {
  crews.size <= 3
    and crews.sum(crew => crew.size) <= 32
    and (every crew in crews {
      crew.size >= 1 and crew.work < junctions and crew.home < junctions and crew.work != crew.home
    })
    and every later in 0..crews.size {
      every earlier in 0..later { crews_keep_apart(crews[earlier], crews[later]) }
    }
}

spec fn crews_keep_apart(a: SketchedCrew, b: SketchedCrew) -> Bool {
  a.trade != b.trade
    and a.work != b.work
    and a.work != b.home
    and a.home != b.work
    and a.home != b.home
}

// Fails with the first `Breach` that it finds.
pub fn Sketch.check(self) {
  claim succeeds == @keeps_limits()
  claim never panics

  check_name(@name)
  check_junctions(@junctions)
  if @streets.size > max_streets { fail Breach.too_many_streets }
  for later, street in @streets {
    invariant every earlier in 0..later { street_keeps_limits(@streets[earlier], @junctions) }

    @check_street(street)
  }

  for later, street in @streets {
    for earlier in 0..later { @check_pair(@streets[earlier], street) }
  }

  check_crews(@crews, @junctions.size)
}

fn check_name(name: Str) {
  if not (1 <= name.char_count() <= longest_name) { fail Breach.name_length }
}

fn check_junctions(junctions: [Point]) {
  claim succeeds == junctions_keep_limits(junctions)

  if junctions.size > max_junctions { fail Breach.too_many_junctions }
  for later, at in junctions {
    if min(min(at.x, map_width - at.x), min(at.y, map_height - at.y)) < clearance {
      fail Breach.near_edge
    }

    if junctions[..later].any(other => other.is_within(junction_gap, at)) {
      fail Breach.near_junction
    }
  }
}

fn Sketch.check_street(self, street: SketchedStreet) {
  claim succeeds == street_keeps_limits(street, @junctions)

  check_name(street.name)
  if not (1 <= street.minutes <= max_minutes) { fail Breach.minutes }
  if max(street.from, street.to) >= @junctions.size { fail Breach.no_such_part }
  if street.from == street.to { fail Breach.same_ends }
  for junction, at in @junctions {
    if not street.ends_at(junction) and @center_line(street).passes_within(clearance, at) {
      fail Breach.near_street(street.name)
    }
  }
}

fn Sketch.check_pair(self, earlier: SketchedStreet, later: SketchedStreet) {
  proved require street_keeps_limits(earlier, @junctions) and street_keeps_limits(later, @junctions)
  claim succeeds == streets_keep_apart(earlier, later, @junctions)
  claim never panics

  match (later.ends_at(earlier.from), later.ends_at(earlier.to)) {
    (true, true) => fail Breach.already_joined(earlier.name)
    (false, false) if @center_line(earlier).meets(@center_line(later)) =>
      fail Breach.crossing(later.name, earlier.name)
    else => if earlier.name == later.name { fail Breach.name_taken(earlier.name) }
  }
}

fn check_crews(crews: [SketchedCrew], junctions: Size) {
  claim succeeds == crews_keep_limits(crews, junctions)

  if crews.size > max_crews { fail Breach.too_many_crews }
  var drivers = 0
  for later, crew in crews {
    if not (1 <= crew.size <= max_drivers - drivers) { fail Breach.drivers }
    drivers += crew.size
    if max(crew.work, crew.home) >= junctions { fail Breach.no_such_part }
    if crew.work == crew.home { fail Breach.shared_junction }
    for other in crews[..later] {
      if other.trade == crew.trade { fail Breach.trade_taken(crew.trade) }
      if other.uses(crew.work) or other.uses(crew.home) { fail Breach.shared_junction }
    }
  }
}
