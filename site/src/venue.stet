// The town that's on the page, and whether it's being played or built. The player gets to another
// through game.stet, which sees to their line first.
import ./challenge { Challenge }
import ./cone_line { ConeLine }
import ./gold { Gold }
import ./season
import ./town { Town }
import ./towns { Fixture }
import ./workshop

// Each venue has a tab. A challenge is gone once the player leaves it.
pub type Venue = league(Fixture) | my_town | challenge(Challenge)

pub fn Venue.title(self) -> Text {
  match self {
    :league(place) => place.town().name
    :my_town => "My town"
    :challenge(_) => "Challenge"
  }
}

pub var current = Venue.league(:little_braess)

var has_chosen_to_build = false

pub live fixture: Fixture? = if @current is :league(place) { place } else { none }

pub live plan = match @current {
  :league(place) => place.town()
  :my_town => workshop.town.town()
  :challenge(dare) => dare.town.town()
}

// An unfinished town can only be built, and has nobody on its streets.
pub live is_unfinished = @current is :my_town and not workshop.town.is_finished()
pub live is_building = @has_chosen_to_build or @is_unfinished
live peopled = if @is_unfinished { Town { ..@plan, crews: [] } } else { @plan }

pub live drivers = @peopled.drivers()
pub live usual = @peopled.usual_traffic()

pub live gold: Gold? = match @current {
  :league(place) => place.gold()
  :my_town => none
  :challenge(dare) => dare.gold
}

pub live best_line: ConeLine? = match @current {
  :league(place) => season.best_line(place)
  :my_town => workshop.best_line
  :challenge(_) => none
}

pub fn switch_to(next: Venue) { (@current, @has_chosen_to_build) = (next, false) }

pub fn start_building() { @has_chosen_to_build = true }
pub fn stop_building() { @has_chosen_to_build = false }
