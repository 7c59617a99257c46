// Draws and animates the cars.
import ./following
import ./motion
import ./play
import ./roads { Upright }
import ./venue

pub var is_paused = Window.matches_media("(prefers-reduced-motion: reduce)")

pub fn toggle_pause() { @is_paused = not @is_paused }

// Each town needs its own, so draw this under a key. The cars drive beneath its children.
pub view Cars(children: view()) {
  var fleet = motion.set_out(play.shown, venue.plan.roads)

  task follow_switches {
    restart on play.shown.routes

    motion.follow_switches(edit @fleet, play.shown, venue.plan.roads)
  }

  task drive {
    run while not @is_paused

    var last_frame = await Window.next_frame()
    loop {
      now = await Window.next_frame()

      // A hidden tab gets no frames, so a long gap counts as a short one.
      motion.drive(edit @fleet, min(now - last_frame, 50.0) / 1000.0, play.shown)
      last_frame = now
    }
  }

  <g class="fleet">
    for driver, car in @fleet key driver {
      is_blocked = play.shown.is_blocked(driver)
      spot = car.pose(venue.plan.roads).moved_right(if is_blocked { 13.0 } else { 5.5 })
      <g
        class="car crew-{venue.drivers[driver].crew}"
        class.blocked={is_blocked}
        class.followed={following.driver == driver}
        transform={spot.transform()}
      >
        <circle class="hazard" r="12"/>
        <rect class="body" x="-8.5" y="-4.7" width="17" height="9.4" rx="3.2"/>
        <path
          class="glass"
          d="M 1.5 -3 l 2.6 -0.4 q 1.4 3.4 0 6.8 l -2.6 -0.4 z M -6 -3 h 1.6 v 6 h -1.6 z"
        />
      </g>
    }
  </g>
  children()
  if play.latest_switcher is some(driver) {
    <Upright at={@fleet[driver].pose(venue.plan.roads).point()}>
      <Shout key={driver} name={venue.drivers[driver].name}/>
    </Upright>
  }
}

view Shout(name: Str) {
  <g class="shout">
    <circle r="18"/>
    <path d="M 0 -12 l -6 -8 h -13 a 11 11 0 0 1 0 -22 h 38 a 11 11 0 0 1 0 22 h -13 z"/>
    <text y="-26.5">{name}</text>
  </g>
}
