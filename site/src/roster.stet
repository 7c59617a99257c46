// A tile for each driver. It shows their trip, or what the line did to it once the score is in.
import ./following
import ./play
import ./pose
import ./roads { TradeIcon }
import ./score { Outcome }
import ./venue
import ./wording

pub view Roster() {
  <section class="panel" aria-label="Drivers">
    <h2>
      if play.final_score is none {
        "Each driver's minutes"
      } else {
        "Change in each driver's minutes"
      }
    </h2>
    for index, crew in venue.plan.crews key index {
      <div class="crew crew-{index}">
        <h3><TradeIcon trade={crew.trade}/>{crew.trade.crew}</h3>
        <div class="tiles">
          for driver, person in venue.drivers if person.crew == index key driver {
            <Tile driver={driver}/>
          }
        </div>
      </div>
    }
    <p class="caption">{caption()}</p>
  </section>
}

view Tile(driver: Size) {
  live change = play.final_score.map(final => final.trips[driver].change())

  <button
    class="plain tile {Outcome.of(@change else 0).name}"
    class.scored={@change is not none}
    class.stuck={is_stuck(driver)}
    aria-label={describe(driver)}
    aria-pressed={following.driver == driver}
    data-tip={describe(driver)}
    on.click={following.toggle(driver)}
  >
    if @change is some(minutes) {
      {wording.signed(minutes)}
    } else if not is_stuck(driver) and play.shown.trip(driver) is some(minutes) {
      "{minutes}"
    } else {
      "!"
    }
  </button>
}

fn is_stuck(driver: Size) -> Bool { play.stranded.has(driver) or play.shown.is_blocked(driver) }

fn describe(driver: Size) -> Text {
  name = venue.drivers[driver].name
  if play.final_score is some(final) {
    return "{name}: {final.trips[driver].before} → {final.trips[driver].after} min"
  }

  if play.stranded.has(driver) { return "{name}: no way home" }
  minutes = play.shown.trip(driver) else return "{name}: held up by the cones"
  "{name}: {minutes} min"
}

fn caption() -> Text {
  driver = following.driver else return "Pick a driver to see their route."
  route = play.shown.routes[driver]
  key = if route == venue.usual.routes[driver] { "" } else { " The old route is dotted." }
  "{describe(driver)}, by {venue.plan.street_names(route).join(", ")}.{key}"
}

// Goes on the map, over the roads.
pub view FollowedRoute() {
  driver = following.driver else return

  <g class="trace">
    <path class="old" d={outline(venue.usual.routes[driver])}/>
    <path class="edge" d={outline(play.shown.routes[driver])}/>
    <path class="current" d={outline(play.shown.routes[driver])}/>
  </g>
}

fn outline(route: [Size]) -> Text {
  route.map(street => pose.outline(venue.plan.roads[street].path)).join(" ")
}
