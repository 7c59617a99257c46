// Selfish drivers on a street network. Their routes can only change through `Traffic.take_turn`.
import ./potential
import ./satnav { Satnav }
import ./streets { Junction, Route, Street, avoids, has_no_repeats, leads, max_junctions, wins_tie }

pub data Commute { work: Junction, home: Junction }

// The drivers who would have no way home. A driver is known by their place among the commutes.
pub data Stranded { drivers: List<Size> }

// One driver's change of route. `minutes_before` is none if the old route was closed.
pub data Switch { driver: Size, old_route: Route, minutes_before: Int?, minutes_after: Int }

pub type Traffic {
  pub readonly streets: List<Street>,
  pub readonly commutes: List<Commute>,
  pub readonly closed: List<Size>,
  pub readonly routes: List<Route>,
  pub readonly counts: List<Size>,
}
  claim @routes.size == @commutes.size and @counts.size == @streets.size
  // Street counts always match the drivers' routes exactly.
  claim every street, count in @counts { count == @routes.count(route => route.has(street)) }
  // Every route leads from its driver's work to their home.
  claim every driver, route in @routes {
    leads(@streets, route, @commutes[driver].work, @commutes[driver].home) and has_no_repeats(route)
  }
  // Routes are short, so a trip's minutes can't overflow.
  claim every route in @routes { route.size < max_junctions }
  // Nobody is ever left without a way home.
  claim every commute in @commutes {
    any route: Route {
      leads(@streets, route, commute.work, commute.home) and avoids(route, @closed)
    }
  }

// Everyone sets out on the route that would be fastest if the town were empty.
pub fn Traffic.new(streets: [Street], commutes: [Commute]) -> Traffic {
  claim result.streets == streets and result.commutes == commutes and result.closed.is_empty()
  claim every driver, route in result.routes {
    is_best_when_empty(streets, commutes[driver], route)
  }

  claim never panics except [town_is_not_connected]

  minutes = streets.map(street => Size(street.empty_minutes))
  empty_town = Satnav { streets, closed: [], minutes }
  var routes = List<Route>()
  for commute in commutes {
    way = empty_town.fastest(commute.work, commute.home) else town_is_not_connected()
    routes.push(way.route)
  }

  counts: List<Size> =
    List.filled_by(streets.size, street => routes.count(route => route.has(street)))
  Traffic { streets, commutes, closed: [], routes, counts }
}

spec fn is_best_when_empty(streets: [Street], commute: Commute, route: [Size]) -> Bool {
  every other: Route {
    if leads(streets, other, commute.work, commute.home) {
      is_preferred(
        streets,
        route,
        empty_minutes(streets, route),
        other,
        empty_minutes(streets, other),
      )
    }
  }
}

spec fn empty_minutes(streets: [Street], route: [Size]) -> Int {
  route.sum(street => if street < streets.size { Int(streets[street].empty_minutes) } else { 0 })
}

pub fn town_is_not_connected() -> never { panic("the town isn't connected") }

pub fn Traffic.street_minutes(self, street: Size) -> Int {
  require street < @streets.size
  claim result == @streets[street].minutes(@routes.count(route => route.has(street)))
  claim 0 <= result <= Size.largest()
  claim never panics

  @streets[street].minutes(@counts[street])
}

pub fn Traffic.is_blocked(self, driver: Size) -> Bool {
  require driver < @routes.size
  claim result == any street in @routes[driver] { @closed.has(street) }
  claim never panics

  not avoids(@routes[driver], @closed)
}

// How long the driver takes to get home. It's none while they're held up by the cones.
pub fn Traffic.trip(self, driver: Size) -> Int? {
  require driver < @routes.size
  claim @is_trip(driver, result)
  claim never panics

  if @is_blocked(driver) { return none }
  prove every end in 0..=@routes[driver].size {
    0 <= @routes[driver][..end].sum(street => @street_minutes(street)) <= end * Size.largest()
  }

  @routes[driver].sum(street => @street_minutes(street))
}

pub spec fn Traffic.is_trip(self, driver: Size, trip: Int?) -> Bool {
  minutes = trip else return @is_blocked(driver)
  not @is_blocked(driver) and minutes == @routes[driver].sum(street => @street_minutes(street))
}

// The minutes of everyone's routes together.
pub fn Traffic.total_minutes(self) -> Int {
  @routes.sum(route => route.sum(street => @street_minutes(street)))
}

pub spec fn Traffic.is_way_home(self, driver: Int, route: [Size], closed: [Size]) -> Bool {
  leads(@streets, route, @commutes[driver].work, @commutes[driver].home) and avoids(route, closed)
}

// Closes just these streets, unless that would leave anyone with no way home.
pub fn Traffic.close(edit self, closed: [Size]) {
  claim succeeds == every driver in 0..@commutes.size {
    any route: Route { @is_way_home(driver, route, closed) }
  }

  claim if fails { identical(self, old self) } else { @closed == closed }
  claim @routes == old @routes and @streets == old @streets and @commutes == old @commutes
  claim never panics

  drivers = @stranded_by(closed)
  if not drivers.is_empty() { fail Stranded { drivers } }
  @closed = closed
}

pub fn Traffic.stranded_by(self, closed: [Size]) -> List<Size> {
  claim every driver in result { driver < @commutes.size }
  claim every driver in 0..@commutes.size {
    result.has(driver) == not any route: Route { @is_way_home(driver, route, closed) }
  }

  claim never panics

  minutes = List.filled(@streets.size, Size(0))
  open_town = Satnav { streets: @streets, closed, minutes }
  var stranded = List<Size>()
  for driver, commute in @commutes {
    if open_town.fastest(commute.work, commute.home) is none { stranded.push(driver) }
  }

  stranded
}

// What the street would take with this driver on it, if nobody else changed route.
fn Traffic.minutes_with(self, driver: Size, street: Size) -> Size {
  require driver < @routes.size and street < @streets.size
  claim never panics

  @streets[street].minutes(@counts[street] + (if @routes[driver].has(street) { 0 } else { 1 }))
}

// The driver is moving, and no open route home would be quicker.
pub spec fn Traffic.is_content(self, driver: Size) -> Bool {
  not @is_blocked(driver) and every route: Route {
    if @is_way_home(driver, route, @closed) {
      @routes[driver].sum(street => @street_minutes(street))
        <= route.sum(street => @minutes_with(driver, street))
    }
  }
}

pub spec fn Traffic.is_settled(self) -> Bool {
  every driver in 0..@routes.size { @is_content(driver) }
}

// Blocked drivers go first, and then anyone who can gain. Either way, it's the first on the list.
pub spec fn Traffic.is_next(self, driver: Size) -> Bool {
  if driver >= @routes.size or @is_content(driver) { return false }
  if @is_blocked(driver) {
    every earlier in 0..driver { not @is_blocked(earlier) }
  } else {
    (every other in 0..@routes.size { not @is_blocked(other) })
      and every earlier in 0..driver { @is_content(earlier) }
  }
}

// No open route home would be quicker for the driver, and this one wins any tie.
pub spec fn Traffic.is_best_route(self, driver: Size, route: [Size]) -> Bool {
  minutes = route.sum(street => @minutes_with(driver, street))
  every other: Route {
    if @is_way_home(driver, other, @closed) {
      is_preferred(
        @streets,
        route,
        minutes,
        other,
        other.sum(street => @minutes_with(driver, street)),
      )
    }
  }
}

// If a street takes no time at all, a tie may go either way. None of the league's towns has one.
spec fn is_preferred(
  streets: [Street],
  route: [Size],
  minutes: Int,
  other: [Size],
  other_minutes: Int,
) -> Bool {
  if minutes != other_minutes { return minutes < other_minutes }
  wins_tie(route, other) or any street in streets { street.empty_minutes == 0 }
}

// Lets one driver change route.
pub fn Traffic.take_turn(edit self) -> Switch? {
  claim @streets == old @streets and @commutes == old @commutes and @closed == old @closed
  claim if result is none { identical(self, old self) and @is_settled() }
  claim if result is some(switch) { is_selfish_switch(old self, self, switch.driver) }
  claim if result is not none { is_nearer_settling(old self, self) }
  claim if result is some(switch) { (old self).is_next(switch.driver) }
  claim if result is some(switch) {
    (old self).is_best_route(switch.driver, @routes[switch.driver])
  }

  claim if result is some(switch) { switch.describes(old self, self) }
  claim terminates
  claim never panics

  for driver in 0..@routes.size {
    if @is_blocked(driver) and @reconsider(driver) is some(switch) { return switch }
  }

  for driver in 0..@routes.size {
    if @reconsider(driver) is some(switch) { return switch }
  }

  none
}

// `take_turn` in a form that a claim can call. It's optional so that a proof needn't show that it
// returns.
pub fn Traffic.after_turn(self) -> Traffic? {
  claim terminates
  claim never panics

  var next = copy self
  _ = next.take_turn()
  next
}

pub spec fn Traffic.after_turns(self, turns: Int) -> Traffic? {
  if turns <= 0 { return self }
  (try @after_turns(turns - 1)).after_turn()
}

spec data Turns { count: Int }

pub spec fn Traffic.leads_to(self, later: Traffic) -> Bool {
  any turns: Turns { turns.count >= 0 and @after_turns(turns.count) == later }
}

// Takes turns until nobody wants to change, which always happens.
pub fn Traffic.settle(edit self) {
  claim @streets == old @streets and @commutes == old @commutes and @closed == old @closed
  claim @is_settled()
  claim (old self).leads_to(self)
  claim terminates
  claim never panics

  spec var turns = Turns { count: 0 }
  loop {
    invariant turns.count >= 0 and (old self).after_turns(turns.count) == self
    decreases (@blocked_count(), @potential())

    if @take_turn() is none { return }
    spec turns = Turns { count: turns.count + 1 }
  }
}

pub spec fn Traffic.potential(self) -> Int { potential.of_town(@streets, @counts) }

pub fn Traffic.blocked_count(self) -> Int { @routes.count(route => not avoids(route, @closed)) }

// A turn either frees a blocked driver or lowers the potential, and neither can go on forever.
spec fn is_nearer_settling(before: Traffic, after: Traffic) -> Bool {
  after.blocked_count() < before.blocked_count()
    or (after.blocked_count() == before.blocked_count() and after.potential() < before.potential())
}

// Only this driver's route has changed, and their trip is strictly shorter. A trip through the
// cones never ends, so any open route is shorter than that.
pub spec fn is_selfish_switch(before: Traffic, after: Traffic, driver: Size) -> Bool {
  driver < before.routes.size
    and (every other, route in before.routes { other == driver or after.routes[other] == route })
    and not after.is_blocked(driver)
    and (before.is_blocked(driver)
      or after.routes[driver].sum(street => after.street_minutes(street))
        < before.routes[driver].sum(street => before.street_minutes(street)))
}

// What the player reads about a switch is what happened to that driver.
pub spec fn Switch.describes(self, before: Traffic, after: Traffic) -> Bool {
  before.routes.get(@driver) == @old_route
    and before.is_trip(@driver, @minutes_before)
    and after.is_trip(@driver, @minutes_after)
}

fn Traffic.reconsider(edit self, driver: Size) -> Switch? {
  require driver < @routes.size
  proved require driver < @routes.size
  claim @streets == old @streets and @commutes == old @commutes and @closed == old @closed
  claim if result is none { identical(self, old self) and @is_content(driver) }
  claim if result is some(switch) { is_selfish_switch(old self, self, switch.driver) }
  claim if result is not none { is_nearer_settling(old self, self) }
  claim if result is not none { not (old self).is_content(driver) }
  claim if result is not none { (old self).is_best_route(driver, @routes[driver]) }
  claim if result is some(switch) { switch.driver == driver and switch.describes(old self, self) }
  claim terminates
  claim never panics

  minutes = List.filled_by(@streets.size, street => @minutes_with(driver, street))
  commute = @commutes[driver]
  best = Satnav { streets: @streets, closed: @closed, minutes }.fastest(commute.work, commute.home)
    else panic("`close` leaves everyone a way home")

  minutes_before = @trip(driver)
  if minutes_before is some(current) and current <= best.minutes { return none }
  prove best.minutes == best.route.sum(street => @minutes_with(driver, street))
  prove @is_way_home(driver, best.route, @closed) and not @is_content(driver)
  prove @is_best_route(driver, best.route)
  spec counts_before = @counts
  old_route = @reroute(driver, best.route)
  prove @is_trip(driver, best.minutes)
  proof potential.falls_by_the_saving(
    @streets, counts_before, @counts, minutes, old_route, best.route,
  )

  // These two are the halves of `is_nearer_settling`, whose proof is slow without them.
  prove @blocked_count() == (old self).blocked_count() - Int(minutes_before is none)
  prove if minutes_before is some(current) {
    (old self).potential() - @potential() == current - best.minutes
  }

  Switch { driver, old_route, minutes_before, minutes_after: best.minutes }
}

// Returns the route that the driver has left.
fn Traffic.reroute(edit self, driver: Size, route: [Size]) -> Route {
  proved require driver < @routes.size and has_no_repeats(route) and route.size < max_junctions
  proved require leads(@streets, route, @commutes[driver].work, @commutes[driver].home)

  // Drivers judge a route by `minutes_with`, and this shows that it's what they really get.
  claim every street in route {
    @street_minutes(street) == (old self).minutes_with(driver, street)
  }

  old_route = replace(edit @routes[driver], route)
  @counts = List.filled_by(
    @counts.size,
    street => @counts[street] - Int(old_route.has(street)) + Int(route.has(street)),
  )
  old_route
}

pub proof fn stays_settled(start: Traffic, turns: Int, more_turns: Int) {
  claim if 0 <= turns <= more_turns
      and start.after_turns(turns) is some(settled)
      and settled.is_settled()
      and start.after_turns(more_turns) is some(later) {
    later == settled
  }

  if 0 <= turns < more_turns { stays_settled(start, turns, more_turns - 1) }
}
