// One go at a town, from the moment that the cones are down until the score is in.
import ./cone_line { ConeLine }
import ./score { Score, Trip }
import ./streets
import ./town { Town }
import ./traffic { Switch, Traffic }

pub type Attempt {
  pub readonly line: ConeLine,
  pub readonly before: Traffic,
  // The traffic just after the cones went down.
  start: ProofOnly<Traffic>,
  pub readonly now: Traffic,
  pub readonly switches: List<Switch> = [],
  pub readonly score: Score? = none,
}
  claim @before.is_settled() and @before.closed.is_empty()
  claim @now.streets == @before.streets and @now.commutes == @before.commutes
  // Nothing but the recorded turns has changed the traffic, however the attempt was played.
  claim @start.streets == @before.streets and @start.commutes == @before.commutes
  claim @start.routes == @before.routes and @start.closed == @now.closed
  claim @start.after_turns(@switches.size) == @now
  // Scoring waits until nobody wants to change, and then compares each driver's own two trips.
  claim if @score is some(final) { @now.is_settled() and compares(final, @before, @now) }

// Fails with `Stranded` if the line leaves anyone with no way home.
pub fn Attempt.new(plan: Town, line: ConeLine) -> Attempt {
  claim if succeeds {
    every street: Size {
      result.now.closed.has(street)
        == (street < plan.roads.size and line.crosses(plan.roads[street].path))
    }
  }

  claim if succeeds { result.now.closed == plan.crossed_by(line) }

  // Every line starts from the town's usual evening.
  claim if succeeds {
    result.line == line and result.before == plan.usual_traffic()
  }

  claim if succeeds {
    result.now.routes == result.before.routes
      and result.switches.is_empty()
      and result.score is none
  }

  claim succeeds == plan.usual_traffic().stranded_by(plan.crossed_by(line)).is_empty()

  // Only a faulty town can make this panic, and no line can.
  claim never panics except [traffic.town_is_not_connected, town.names_have_run_out]
  claim terminates

  before = plan.usual_traffic()
  var now = before
  now.close(plan.crossed_by(line))
  Attempt { line, before, start: proof_only(now), now }
}

// Lets one driver switch, or else gives the score.
pub fn Attempt.advance(edit self) {
  claim @line == old @line and @before == old @before and @now.closed == old @now.closed
  claim (@score is not none and @now == old @now)
    or any driver: Size { traffic.is_selfish_switch(old @now, @now, driver) }

  // Each switch is the next driver's, and goes on the end of the record just as it happened.
  claim if @score is none {
    @switches.last() is some(switch)
      and @switches == old @switches + [switch]
      and (old @now).is_next(switch.driver)
      and (old @now).is_best_route(switch.driver, @now.routes[switch.driver])
      and traffic.is_selfish_switch(old @now, @now, switch.driver)
      and switch.describes(old @now, @now)
  } else {
    @switches == old @switches
  }

  claim if old @score is not none { identical(self, old self) }
  claim never panics

  if @score is not none { return }
  match @now.take_turn() {
    some(switch) => @switches.push(switch)
    none => @score = compare(@before, @now)
  }
}

pub fn Attempt.finish(edit self) {
  claim @score is not none
  claim @line == old @line and @before == old @before and @now.closed == old @now.closed
  claim (old @switches).is_prefix_of(@switches)
  claim never panics
  claim terminates

  while @score is none {
    decreases (@now.blocked_count(), @now.potential(), Int(@score is none))

    @advance()
  }
}

// There's only one way for some closures to end, whether the player watches or skips to the score,
// and whichever line made them.
pub proof fn same_closures_score_alike(first: Attempt, second: Attempt) {
  require first.before == second.before and first.now.closed == second.now.closed
  require first.score is not none and second.score is not none
  claim first.now == second.now and first.score == second.score

  prove first.start == second.start

  traffic.stays_settled(first.start, first.switches.size, second.switches.size)
  traffic.stays_settled(first.start, second.switches.size, first.switches.size)
}

// No attempt gets under way if its closures would strand someone.
pub proof fn strands_nobody(go: Attempt) {
  claim go.before.stranded_by(go.now.closed).is_empty()

  if go.before.stranded_by(go.now.closed).first() is some(driver) {
    prove go.before.stranded_by(go.now.closed).has(driver)
  }
}

fn compare(before: Traffic, after: Traffic) -> Score {
  proved require before.is_settled() and after.is_settled() and before.commutes == after.commutes
  claim never panics

  Score {
    trips: List.filled_by(before.routes.size, driver => Trip {
      before: before.trip(driver) else panic("settled drivers aren't blocked"),
      after: after.trip(driver) else panic("settled drivers aren't blocked"),
    }),
  }
}

spec fn compares(final: Score, before: Traffic, after: Traffic) -> Bool {
  final.trips.size == before.routes.size and every driver, trip in final.trips {
    before.trip(driver) == trip.before and after.trip(driver) == trip.after
  }
}
