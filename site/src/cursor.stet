// Where the keyboard is pointing on the map. Each mode has its own cursor, and mode.stet says
// how the two differ.
import ./geometry { Point }
import ./mode { Mode }

// A cursor only appears once a key has been used.
pub var while_playing: Point? = none
pub var while_building: Point? = none

fn place(mode: Mode) -> Point? {
  if mode == :playing { @while_playing } else { @while_building }
}

fn set_place(mode: Mode, spot: Point?) {
  if mode == :playing { @while_playing = spot } else { @while_building = spot }
}

// Shows the cursor, and returns where it is.
pub fn show(mode: Mode) -> Point { move(mode, 0, 0) }

// Returns the cursor's new place.
pub fn move(mode: Mode, east: Int, south: Int) -> Point {
  from = place(mode) else mode.cursor_home
  to = from.moved(F64(east * mode.cursor_step), F64(south * mode.cursor_step))
  set_place(mode, to)
  to
}

pub fn put_away() {
  for mode in Mode.all {
    if not mode.keeps_cursor { set_place(mode, none) }
  }
}
