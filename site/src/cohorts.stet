// Groups the drivers who had just the same evening, so that the report has one row for them all.
import fields
import ./attempt { Attempt }
import ./score { Score, Trip }
import ./streets { Route }
import ./town { Town }
import ./wording

pub data Cohort { names: Text, crew: Text, route: Text, before: Int, after: Int, change: Int }
pub Cohort is fields.Fields

pub fn group(plan: Town, go: Attempt, final: Score) -> List<Cohort> {
  var names = Map<(Size, Route, Route, Trip), List<Text>>()
  for driver, person in plan.drivers() {
    evening = (person.crew, go.before.routes[driver], go.now.routes[driver], final.trips[driver])
    names.get_or_insert(evening, []).push(person.name)
  }

  names.map(((crew, old_route, new_route, trip), members) => Cohort {
    names: members.join(", "),
    crew: plan.crews[crew].trade.crew,
    route: if old_route == new_route {
      "Same as before"
    } else {
      "Now by {wording.detour(plan, old_route, new_route)}"
    },
    before: trip.before,
    after: trip.after,
    change: trip.change(),
  })
}
