// Groups the drivers who had just the same evening, so that the report has one row for them all.
import fields
import ./attempt { Attempt }
import ./score { Score, Trip }
import ./streets { Route }
import ./town { Town }
import ./wording

pub data Cohort { names: Text, crew: Text, route: Text, before: Int, after: Int, change: Int }
pub Cohort is fields.Fields

pub fn group(plan: Town, go: Attempt, final: Score) -> List<Cohort> {
  var names = Map<(Size, Text, Trip), List<Text>>()
  for driver, person in plan.drivers() {
    route = route_news(plan, go.before.routes[driver], go.now.routes[driver])
    names.get_or_insert((person.crew, route, final.trips[driver]), []).push(person.name)
  }

  names.map(((crew, route, trip), members) => Cohort {
    names: members.join(", "),
    crew: plan.crews[crew].trade.crew,
    route,
    before: trip.before,
    after: trip.after,
    change: trip.change(),
  })
}

fn route_news(plan: Town, old_route: Route, new_route: Route) -> Text {
  if old_route == new_route { return "Same as before" }
  "Now by {wording.detour(plan, old_route, new_route)}"
}
