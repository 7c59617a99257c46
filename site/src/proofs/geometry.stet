part of geometry

// Why `Segment.meets` is true just when two segments share a point. None of this runs.

// Twice the signed area of the triangle that a point makes with the segment.
spec fn Segment.area_with(self, point: Point) -> Int {
  (@end.x - @start.x) * (point.y - @start.y) - (@end.y - @start.y) * (point.x - @start.x)
}

// The point is `part / whole` of the way along the segment.
spec fn Segment.reaches(self, point: Point, part: Int, whole: Int) -> Bool {
  whole > 0
    and 0 <= part <= whole
    and point.x * whole == blend(@start.x, @end.x, part, whole)
    and point.y * whole == blend(@start.y, @end.y, part, whole)
}

spec fn is_between(value: Int, start: Int, end: Int) -> Bool {
  min(start, end) <= value <= max(start, end)
}

proof fn meeting_is_intersecting(a: Segment, b: Segment) {
  claim intersect(a, b) == (cross(a, b) or touch(a, b))

  if cross(a, b) { crossing_segments_intersect(a, b) }
  touching_segments_intersect(a, b)
  touching_segments_intersect(b, a)  // The end that touches may be either segment's.
  prove every at: Meeting {
    if coincide(a, b, at) { cross(a, b) or touch(a, b) }
  } by {
    no_meeting_is_missed(a, b, at)
  }
}

spec fn cross(a: Segment, b: Segment) -> Bool { a.separates_ends_of(b) and b.separates_ends_of(a) }

spec fn touch(a: Segment, b: Segment) -> Bool {
  a.has(b.start) or a.has(b.end) or b.has(a.start) or b.has(a.end)
}

proof fn intersect_at(a: Segment, b: Segment, first: Int, second: Int, whole: Int) {
  require coincide(a, b, Meeting { first, second, whole })
  claim intersect(a, b) and intersect(b, a)

  prove coincide(b, a, Meeting { first: second, second: first, whole })
}

// Cramer's rule says where.
proof fn crossing_segments_intersect(a: Segment, b: Segment) {
  require cross(a, b)
  claim intersect(a, b)

  (first, second) = (b.area_with(a.start), -a.area_with(b.start))
  whole = b.area_with(a.start) - b.area_with(a.end)
  if whole > 0 {
    intersect_at(a, b, first, second, whole)
  } else {
    intersect_at(a, b, -first, -second, -whole)
  }
}

proof fn touching_segments_intersect(a: Segment, b: Segment) {
  claim if a.has(b.start) or a.has(b.end) { intersect(a, b) and intersect(b, a) }

  point = if a.has(b.start) { b.start } else { b.end }
  if not a.has(point) { return }
  (part, whole) = a.fraction_at(point)
  intersect_at(a, b, part, if a.has(b.start) { 0 } else { whole }, whole)
}

spec fn Segment.fraction_at(self, point: Point) -> (Int, Int) {
  claim if @has(point) { @reaches(point, result.0, result.1) }

  if @start.x != @end.x {
    return ((point.x - @start.x).abs(), (@end.x - @start.x).abs())
  }

  if @start.y != @end.y {
    return ((point.y - @start.y).abs(), (@end.y - @start.y).abs())
  }

  (0, 1)
}

// Segments that share a point do so at an end, or else cross there, or else lie along one line.
proof fn no_meeting_is_missed(a: Segment, b: Segment, at: Meeting) {
  require coincide(a, b, at)
  claim cross(a, b) or touch(a, b)

  if at.first == 0 or a.start == a.end {
    has_what_it_reaches(b, a.start, at.second, at.whole)
  } else if at.first == at.whole {
    has_what_it_reaches(b, a.end, at.second, at.whole)
  } else if at.second == 0 or b.start == b.end {
    has_what_it_reaches(a, b.start, at.first, at.whole)
  } else if at.second == at.whole {
    has_what_it_reaches(a, b.end, at.first, at.whole)
  } else {
    swapped = Meeting { first: at.second, second: at.first, whole: at.whole }
    separates_or_touches(a, b, at)  // To cross, each has to separate the other's ends.
    separates_or_touches(b, a, swapped)
  }
}

proof fn has_what_it_reaches(segment: Segment, point: Point, part: Int, whole: Int) {
  require segment.reaches(point, part, whole)
  claim segment.has(point)

  prove segment.area_with(point) * whole == 0
}

proof fn separates_or_touches(a: Segment, b: Segment, at: Meeting) {
  require coincide(a, b, at) and 0 < at.second < at.whole and a.start != a.end
  claim a.separates_ends_of(b) or touch(a, b)

  areas_balance(a, b, at)
  if a.area_with(b.start) == 0 {
    spans_overlap(a.start.x, a.end.x, b.start.x, b.end.x, at)
    spans_overlap(a.start.y, a.end.y, b.start.y, b.end.y, at)
    overlap_on_a_line_has_an_end(a, b)
  }
}

proof fn areas_balance(a: Segment, b: Segment, at: Meeting) {
  require coincide(a, b, at)
  claim blend(a.area_with(b.start), a.area_with(b.end), at.second, at.whole) == 0
}

spec fn overlap(a_start: Int, a_end: Int, b_start: Int, b_end: Int) -> Bool {
  min(a_start, a_end) <= max(b_start, b_end) and min(b_start, b_end) <= max(a_start, a_end)
}

proof fn spans_overlap(a_start: Int, a_end: Int, b_start: Int, b_end: Int, at: Meeting) {
  require at.whole > 0 and 0 <= at.first <= at.whole and 0 <= at.second <= at.whole
  require blend(a_start, a_end, at.first, at.whole) == blend(b_start, b_end, at.second, at.whole)
  claim overlap(a_start, a_end, b_start, b_end)
}

proof fn overlap_on_a_line_has_an_end(a: Segment, b: Segment) {
  require a.start != a.end and a.area_with(b.start) == 0 and a.area_with(b.end) == 0
  require overlap(a.start.x, a.end.x, b.start.x, b.end.x)
  require overlap(a.start.y, a.end.y, b.start.y, b.end.y)
  claim touch(a, b)

  line_is_shared(a, b)
  if a.start.x == a.end.x {
    prove b.start.x == a.start.x and b.end.x == a.start.x
  } else if is_between(b.start.x, a.start.x, a.end.x) {
    // The line isn't upright, so x alone says where a point is on it.
    has_what_it_spans(a, b.start)
  } else if is_between(b.end.x, a.start.x, a.end.x) {
    has_what_it_spans(a, b.end)
  } else {
    has_what_it_spans(b, a.start)  // Neither of b's ends is on a, so b covers all of a.
  }
}

proof fn line_is_shared(a: Segment, b: Segment) {
  require a.start != a.end and a.area_with(b.start) == 0 and a.area_with(b.end) == 0
  claim b.area_with(a.start) == 0

  prove b.area_with(a.start) * (a.end.x - a.start.x) == 0
  prove b.area_with(a.start) * (a.end.y - a.start.y) == 0
}

proof fn has_what_it_spans(segment: Segment, point: Point) {
  require segment.start.x != segment.end.x and segment.area_with(point) == 0
  require is_between(point.x, segment.start.x, segment.end.x)
  claim segment.has(point)
}

// Why `Segment.passes_within` only has to look at the place that's nearest the point.

spec fn Segment.length_squared(self) -> Int {
  (@end.x - @start.x) * (@end.x - @start.x) + (@end.y - @start.y) * (@end.y - @start.y)
}

// How far along the segment's line the point is, times the segment's length.
spec fn Segment.progress_of(self, point: Point) -> Int {
  (@end.x - @start.x) * (point.x - @start.x) + (@end.y - @start.y) * (point.y - @start.y)
}

spec fn Segment.nearest_is_near(self, reach: Int, point: Point) -> Bool {
  if @progress_of(point) <= 0 {
    Segment { start: @start, end: point }.length_squared() < reach * reach
  } else if @progress_of(point) >= @length_squared() {
    Segment { start: @end, end: point }.length_squared() < reach * reach
  } else {
    @area_with(point) * @area_with(point) < reach * reach * @length_squared()
  }
}

proof fn nearest_place_decides(a: Segment, reach: Int, point: Point) {
  claim a.nearest_is_near(reach, point) == any at: Share { a.is_near_at(at, reach, point) }

  (along, length) = (a.progress_of(point), a.length_squared())
  nearest = if along <= 0 {
    Share { part: 0, whole: 1 }
  } else if along >= length {
    Share { part: 1, whole: 1 }
  } else {
    Share { part: along, whole: length }
  }

  near_in_terms_of_lengths(a, nearest, reach, point)
  prove every at: Share {
    if a.is_near_at(at, reach, point) { a.nearest_is_near(reach, point) }
  } by {
    no_place_is_nearer(a, at, reach, point)
  }
}

proof fn near_in_terms_of_lengths(a: Segment, at: Share, reach: Int, point: Point) {
  spec from_start = Segment { start: a.start, end: point }.length_squared()
  spec from_end = Segment { start: a.end, end: point }.length_squared()
  spec along = a.progress_of(point)
  claim from_end == from_start - 2 * along + a.length_squared()
  claim a.area_with(point) * a.area_with(point) == from_start * a.length_squared() - along * along
  claim a.is_near_at(at, reach, point)
    == (at.whole > 0
      and 0 <= at.part <= at.whole
      and (from_start - reach * reach) * at.whole * at.whole
          - 2 * along * at.part * at.whole
          + a.length_squared() * at.part * at.part
        < 0)
}

proof fn no_place_is_nearer(a: Segment, at: Share, reach: Int, point: Point) {
  claim if a.is_near_at(at, reach, point) { a.nearest_is_near(reach, point) }

  from_start = Segment { start: a.start, end: point }.length_squared()
  if a.is_near_at(at, reach, point) {
    lowest_point_of_a_parabola(
      from_start - reach * reach,
      a.progress_of(point),
      a.length_squared(),
      at.part,
      at.whole,
    )
  }
}

proof fn lowest_point_of_a_parabola(height: Int, slope: Int, curve: Int, part: Int, whole: Int) {
  require curve >= 0 and whole > 0 and 0 <= part <= whole
  require height * whole * whole - 2 * slope * part * whole + curve * part * part < 0
  claim if slope <= 0 { height < 0 }
  claim if slope >= curve { height - 2 * slope + curve < 0 }
  claim if curve > 0 { height * curve < slope * slope }

  // This completes the square.
  value = height * whole * whole - 2 * slope * part * whole + curve * part * part
  gap = curve * part - slope * whole
  if curve > 0 {
    signs_agree(height * curve - slope * slope, whole, curve, value, gap)
  }
}

proof fn signs_agree(factor: Int, whole: Int, curve: Int, value: Int, gap: Int) {
  require curve > 0 and value < 0 and factor * (whole * whole) == curve * value - gap * gap
  claim factor < 0
}
