// Finds the fastest open route, by Dijkstra's method.
import ./streets { Junction, Route, Street, avoids, has_no_repeats, leads, max_junctions, wins_tie }

// The town as one driver sees it. `minutes` has what each street would take if they used it.
pub data Satnav { streets: [Street], closed: [Size], minutes: [Size] }
  where minutes.size == streets.size

pub data Way { route: Route, minutes: Int }

pub spec fn Satnav.allows(self, route: [Size], from: Junction, to: Junction) -> Bool {
  leads(@streets, route, from, to) and avoids(route, @closed)
}

pub spec fn Satnav.time(self, route: [Size]) -> Int {
  route.sum(street => @minutes.get(street) else 0)
}

pub spec fn Satnav.has_no_instant_street(self) -> Bool {
  every minutes in @minutes { minutes > 0 }
}

// Returns none just when there's no open route at all.
pub fn Satnav.fastest(self, from: Junction, to: Junction) -> Way? {
  claim terminates
  claim never panics
  claim if result is some(way) { way.route.size < max_junctions }
  claim if result is some(way) {
    @allows(way.route, from, to) and has_no_repeats(way.route) and way.minutes == @time(way.route)
  }

  claim every other: Route {
    if @allows(other, from, to) { result is some(way) and way.minutes <= @time(other) }
  }

  claim every other: Route {
    if @has_no_instant_street()
        and @allows(other, from, to)
        and result is some(way)
        and way.minutes == @time(other) {
      wins_tie(way.route, other)
    }
  }

  var ways = List<Way?>.filled(max_junctions, none)
  ways[from] = Way { route: [], minutes: 0 }
  loop {
    // The search grows outward from the start, and each way that it has found is final.
    invariant ways.size == max_junctions and ways[from] is some(start) and start.minutes == 0
    invariant @are_real(ways, from) and @are_nearest(ways)
    invariant are_short(ways)  // So no sum overflows.
    invariant if @has_no_instant_street() { @break_ties(ways) }
    decreases ways.count(way => way is none)

    turn = @nearest_turn(ways) else break
    so_far = ways[turn.from] else panic("a turn starts where the search has been")
    ways[turn.to] = Way { route: so_far.route + [turn.street], minutes: turn.minutes }
  }

  prove every other: Route {
    if @allows(other, from, to) { ways[to] is some(way) and way.minutes <= @time(other) }
  } by {
    nothing_is_faster(self, ways, other, from, to)
  }

  prove every other: Route {
    if @has_no_instant_street()
        and @allows(other, from, to)
        and ways[to] is some(way)
        and way.minutes == @time(other) {
      wins_tie(way.route, other)
    }
  } by {
    wins_every_tie(self, ways, other, from, to)
  }

  ways[to]
}

// A street that leads out of the part that's been searched, and the time to its far end.
data Turn { street: Size, from: Junction, to: Junction, minutes: Int }

fn Satnav.turn_into(self, street: Size, ways: [Way?]) -> Turn? {
  if @closed.has(street) { return none }
  ends = @streets[street]
  from = if ways[ends.from] is none { ends.to } else { ends.from }
  to = ends.other_end(from)
  so_far = try ways[from]
  if ways[to] is not none { return none }
  Turn { street, from, to, minutes: so_far.minutes + @minutes[street] }
}

fn Satnav.nearest_turn(self, ways: [Way?]) -> Turn? {
  proved require ways.size == max_junctions and are_short(ways)
  claim terminates
  claim never panics
  claim if result is some(turn) {
    @joins(turn.street, turn.from, turn.to)
      and ways[turn.to] is none
      and ways[turn.from] is some(way)
      and turn.minutes == way.minutes + @minutes[turn.street]
  }

  claim every street in 0..@streets.size {
    every near: Junction, far: Junction {
      if @joins(street, near, far) and ways[near] is some(way) and ways[far] is none {
        result is some(turn)
          and turn.minutes <= way.minutes + @minutes[street]
          and (turn.minutes < way.minutes + @minutes[street] or turn.street <= street)
      }
    }
  }

  var nearest: Turn? = none
  for street in 0..@streets.size {
    turn = @turn_into(street, ways) else continue
    if nearest is some(rival) and rival.minutes <= turn.minutes { continue }
    nearest = turn
  }

  nearest
}

spec fn Satnav.joins(self, street: Int, near: Junction, far: Junction) -> Bool {
  0 <= street < @streets.size
    and not @closed.has(street)
    and (@streets[street].from == near or @streets[street].to == near)
    and far == @streets[street].other_end(near)
}

// Each way that's been found leads to its junction, and stays in the part that's been searched.
spec fn Satnav.are_real(self, ways: [Way?], from: Junction) -> Bool {
  every to: Junction {
    if ways[to] is some(way) {
      @allows(way.route, from, to)
        and has_no_repeats(way.route)
        and way.minutes == @time(way.route)
        and every street in way.route {
          ways[@streets[street].from] is not none and ways[@streets[street].to] is not none
        }
    }
  }
}

// A way has fewer streets than there are junctions with a way, so its minutes can't overflow.
spec fn are_short(ways: [Way?]) -> Bool {
  every found in ways {
    if found is some(way) {
      way.route.size + ways.count(other => other is none) < max_junctions
        and 0 <= way.minutes <= way.route.size * Size.largest()
    }
  }
}

// No open street improves a way that's been found, or leads to a nearer junction that hasn't one.
spec fn Satnav.are_nearest(self, ways: [Way?]) -> Bool {
  every street in 0..@streets.size {
    every near: Junction, far: Junction, found: Junction {
      if @joins(street, near, far)
          and ways[near] is some(way)
          and ways[found] is some(rival)
          and (found == far or ways[far] is none) {
        rival.minutes <= way.minutes + @minutes[street]
      }
    }
  }
}

// Of the streets that would reach a junction equally soon, its way ends with the earliest listed.
spec fn Satnav.break_ties(self, ways: [Way?]) -> Bool {
  every street in 0..@streets.size {
    every near: Junction, far: Junction {
      if @joins(street, near, far)
          and ways[near] is some(way)
          and ways[far] is some(rival)
          and rival.minutes == way.minutes + @minutes[street] {
        rival.route.last() is some(last)
          and (last < street
            or (last == street and rival.route[..rival.route.size - 1] == way.route))
      }
    }
  }
}

// The search has ended, since no open street leads out of the part that's been searched.
spec fn Satnav.are_complete(self, ways: [Way?]) -> Bool {
  every street in 0..@streets.size {
    every near: Junction, far: Junction {
      if @joins(street, near, far) and ways[near] is not none { ways[far] is not none }
    }
  }
}

proof fn nothing_is_faster(
  satnav: Satnav,
  ways: [Way?],
  route: [Size],
  from: Junction,
  to: Junction,
) {
  require ways.size == max_junctions and ways[from] is some(start) and start.minutes == 0
  require satnav.are_nearest(ways) and satnav.are_complete(ways)

  claim if satnav.allows(route, from, to) {
    ways[to] is some(way) and way.minutes <= satnav.time(route)
  }

  if route.last() is some(last) and last < satnav.streets.size {
    nothing_is_faster(
      satnav,
      ways,
      route[..route.size - 1],
      from,
      satnav.streets[last].other_end(to),
    )
  }
}

proof fn wins_every_tie(satnav: Satnav, ways: [Way?], route: [Size], from: Junction, to: Junction) {
  require ways.size == max_junctions
    and ways[from] is some(start)
    and start.minutes == 0
    and start.route.is_empty()
  require satnav.are_nearest(ways) and satnav.are_complete(ways) and satnav.break_ties(ways)

  claim if satnav.allows(route, from, to)
      and ways[to] is some(way)
      and way.minutes == satnav.time(route) {
    wins_tie(way.route, route)
  }

  if route.last() is some(last) and last < satnav.streets.size {
    (rest, near) = (route[..route.size - 1], satnav.streets[last].other_end(to))
    nothing_is_faster(satnav, ways, rest, from, near)
    wins_every_tie(satnav, ways, rest, from, near)
  }
}
