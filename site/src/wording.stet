// Puts the game's facts into words.
import ./blueprint { Blueprint }
import ./limits {
  Breach, clearance, junction_gap, longest_name, max_crews, max_drivers, max_minutes, max_streets,
}
import ./streets { Kind, max_junctions }
import ./town { Driver, Town }
import ./traffic { Switch }

// Gives "A, B, C and D".
pub fn list(names: [Text]) -> Text {
  match names {
    [] => ""
    [only] => only
    else => "{names[..names.size - 1].join(", ")} and {names[names.size - 1]}"
  }
}

// Gives "A, B and C", or "A, B and 3 others" if there are more than that.
pub fn short_list(names: [Text]) -> Text {
  if names.size <= 3 { list(names) } else { "{names[0]}, {names[1]} and {names.size - 2} others" }
}

pub fn people(everyone: [Driver], chosen: [Size]) -> Text {
  short_list(chosen.map(driver => everyone[driver].name))
}

// Names the streets that a driver didn't use before.
pub fn detour(plan: Town, old_route: [Size], new_route: [Size]) -> Text {
  list(plan.street_names(new_route.filter(street => not old_route.has(street))))
}

pub fn switched(plan: Town, switch: Switch, new_route: [Size]) -> Text {
  name = plan.drivers()[switch.driver].name
  way = detour(plan, switch.old_route, new_route)
  match switch.minutes_before {
    some(before) => "{name} spots a quicker way by {way}: {before} → {switch.minutes_after} min."
    none => "{name} meets the cones, and goes by {way}: {switch.minutes_after} min."
  }
}

pub fn verdict(minutes_saved: Int) -> Text {
  minutes = minutes_saved.abs().with_noun("minute", "minutes")
  if minutes_saved > 0 { return "It helped! The town saves {minutes} a night." }
  if minutes_saved < 0 { return "Own goal. The town loses {minutes} a night." }
  "A draw. The town saves no time at all."
}

pub fn new_best(town: Str, minutes_saved: Int) -> Text {
  minutes = minutes_saved.with_noun("minute", "minutes")
  "Your line in {town} saved {minutes}, and is your new best."
}

pub fn loss(town_name: Str, best_saving: Int?) -> Text {
  best = if best_saving is some(minutes) {
    ", and its best of {minutes.with_noun("minute", "minutes")}"
  } else {
    ""
  }

  "You'd lose your town, {town_name}{best}. Undo only brings it back until you leave or reload the page."
}

pub table kind(street: Kind) -> Str {
  :avenue   => "Avenue"
  :lane     => "Lane"
  :shortcut => "Shortcut"
}

pub fn refusal(breach: Breach) -> Text {
  match breach {
    :name_length => "A name needs 1 to {longest_name} characters."
    :too_many_junctions => "A town can have up to {max_junctions} junctions."
    :near_edge => "A junction has to be at least {clearance} from the map's edge."
    :near_junction => "Junctions have to be at least {junction_gap} apart."
    :near_street(name) =>
      "{name} would pass less than {clearance} from a junction that it doesn't end at."
    :too_many_streets => "A town can have up to {max_streets} streets."
    :minutes => "A street takes 1 to {max_minutes} whole minutes."
    :same_ends => "A street joins two different junctions."
    :already_joined(name) => "{name} already joins those junctions."
    :crossing(name, other) => "{name} would cross {other}."
    :name_taken(name) => "There's already a street called {name}."
    :too_many_crews => "A town can have up to {max_crews} crews."
    :drivers =>
      "Each crew needs at least one driver, and a town can have up to {max_drivers} in all."
    :trade_taken(trade) => "There's already a crew of {trade.crew.lower_ascii()}."
    :shared_junction => "A junction can hold only one workplace or home."
    :junction_in_use => "A junction can't be removed while it holds a workplace or a home."
    :no_such_part => "That's no longer in the town."
  }
}

// Says what an unfinished town still needs.
pub fn missing(town: Blueprint) -> Text {
  if town.sketch.crews.is_empty() { return "It needs a crew, with a workplace and a home." }
  crews = town.cut_off().map(crew => "{crew.trade.crew.lower_ascii()}")
  "The {list(crews)} have no way home."
}

// This works in whole numbers, since a float would round 42.65 down.
pub fn average(total: Int, drivers: Size) -> Text {
  tenths = (20 * total + drivers) / (2 * drivers)
  "{tenths / 10}.{tenths % 10}"
}

pub fn signed(minutes: Int) -> Text {
  if minutes > 0 { "+{minutes}" } else if minutes < 0 { "−{-minutes}" } else { "0" }
}
