// The map, as a stack of layers.
import ./cars
import ./coach
import ./cones
import ./controls
import ./cursor
import ./geometry { Point, map_height, map_width }
import ./pointer
import ./roads
import ./roster
import ./scenery
import ./survey
import ./venue

const narrow_screen = "(max-width: 600px) and (orientation: portrait)"
const phone_screen = "{narrow_screen}, (max-height: 480px) and (orientation: landscape)"

const playing_keys = "The arrow keys move a cursor. Enter starts a line of cones, and finishes it. "
  + "Near the last cone of a finished line, Enter carries that line on."

const building_keys =
  "The arrow keys move a cursor. Enter uses the tool, and Space picks up a junction."

// On a phone the map lies on its side, which makes it half as large again.
pub var is_turned = Window.matches_media(narrow_screen)

pub live view_box = if @is_turned {
  "0 0 {map_height} {map_width}"
} else {
  "0 0 {map_width} {map_height}"
}

pub live turning: Text? = if @is_turned { "translate({map_height} 0) rotate(90)" } else { none }

// Whichever way a phone is held, its map is small enough to need larger street names.
var has_large_names = Window.matches_media(phone_screen)

task follow_the_screen {
  loop {
    await Window.wait_for(["resize"])
    @is_turned = Window.matches_media(narrow_screen)
    @has_large_names = Window.matches_media(phone_screen)
  }
}

// The event gives pixels on the screen, and the map may be drawn at any size.
fn point_under(event: PointerEvent) -> Point {
  (right, down) = (event.x / event.width, event.y / event.height)
  (x, y) = if @is_turned { (down, 1.0 - right) } else { (right, down) }
  Point.nearest(x * F64(map_width), y * F64(map_height))
}

// While the pointer is down these keys do nothing, but they still mustn't scroll the page.
fn press_key(event: KeyEvent) {
  if event.alt or event.ctrl or event.meta { return }
  match event.key {
    "ArrowLeft" => nudge(-1, 0)
    "ArrowRight" => nudge(1, 0)
    "ArrowUp" => nudge(0, -1)
    "ArrowDown" => nudge(0, 1)
    "Enter" | " " => if not event.repeat and not pointer.is_down {
      controls.press_at_cursor(is_space: event.key == " ")
    }
    else => return
  }

  event.prevent_default()
}

fn nudge(right: Int, down: Int) {
  if pointer.is_down { return }
  if @is_turned { controls.move_cursor(down, -right) } else { controls.move_cursor(right, down) }
}

pub view Board() {
  // The map hears its own keys, so this click is only the end of a tap.
  <div role="presentation" on.click={pointer.click()}><Layers/></div>
}

view Layers() {
  <svg
    id="map"
    class="map town-{venue.fixture?.name else "built"}"
    class.turned={@is_turned}
    viewBox={@view_box}
    role="application"
    aria-label="Map of {venue.plan.name}"
    aria-description={if venue.is_building { building_keys } else { playing_keys }}
    tabindex="0"
    on.keydown={press_key(event)}
    on.blur={pointer.abandon()}
    on.pointerdown={if event.button == 0 { pointer.press(event, point_under(event)) }}
    on.pointermove={pointer.move(event, point_under(event))}
    on.pointerup={pointer.release(event.id)}
    on.pointerleave={pointer.hover(none)}
    on.pointercancel={pointer.interrupt(event.id)}
  >
    <g key={venue.current} transform={@turning}>
      <scenery.Scenery/>
      <roads.Roads/>
      <roster.FollowedRoute/>
      <cars.Cars key={venue.plan}>
        <roads.Places/>
        <coach.Hints/>
        <cones.Cones/>
        // The signs go over the cones, so that a line can't hide their words.
        <roads.Signs is_turned={@is_turned} has_large_names={@has_large_names}/>
      </cars.Cars>
      if venue.is_building { <roads.JunctionNumbers/><survey.Survey/> }
      <coach.Demonstration has_large_names={@has_large_names}/>
      if cursor.while_playing is some(at) { <circle class="cursor" cx={at.x} cy={at.y} r="11"/> }
    </g>
  </svg>
}
