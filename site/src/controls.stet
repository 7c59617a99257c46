// Decides what the pointer and the keys do on the map. They lay cones, or else they work the tools
// while My town is being built.
import ./cursor
import ./game
import ./geometry { Point }
import ./mode { Mode }
import ./play
import ./tools
import ./venue

pub live mode: Mode = if venue.is_building { :building } else { :playing }

// A drag is a `grab`, any number of `drag_to`s and a `let_go`. The last two are the keyboard's.
pub type Gesture =
  | hover(Point?)
  | tap(Point)
  | grab(Point)
  | drag_to(Point)
  | let_go
  | cursor_to(Point)
  | key_at(at: Point, is_space: Bool)

pub fn follow(gesture: Gesture) {
  match @mode {
    :playing => lay_cones(gesture)
    :building => work_tools(gesture)
  }
}

fn lay_cones(gesture: Gesture) {
  match gesture {
    :hover(_) | :tap(_) => {}
    :grab(at) => game.start_line(at)
    :drag_to(at) | :cursor_to(at) => play.extend_stroke(at)
    :let_go => game.finish_line()
    :key_at(_, _) if play.stage is :drawing(_, _) => game.finish_line()
    :key_at(at, _) => {
      game.start_line(at)

      // A line that's carried on may end a little way from the cursor.
      play.extend_stroke(at)
    }
  }
}

fn work_tools(gesture: Gesture) {
  match gesture {
    :hover(spot) => tools.aim_at(spot)
    :tap(at) => tools.tap(at)
    :grab(at) => tools.grab(at)
    :drag_to(at) | :cursor_to(at) => tools.aim_at(at)
    :let_go => tools.let_go()
    :key_at(at, is_space) => tools.press_key(at, picks_up: is_space)
  }
}

pub fn move_cursor(east: Int, south: Int) { follow(:cursor_to(cursor.move(@mode, east, south))) }

pub fn press_at_cursor(is_space: Bool) { follow(:key_at(cursor.show(@mode), is_space)) }

// Abandons whatever is in the player's hand, which is the cones that are being laid or the thing
// that a builder is dragging.
pub fn abandon() {
  cursor.put_away()
  tools.drop_grip()
  play.cancel_stroke()
}

// Escape leaves the cursor, but also forgets a street that's waiting for its second tap.
pub fn escape() {
  play.cancel_stroke()
  tools.cancel()
}
